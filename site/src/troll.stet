// How the troll picks his next toll.
import ./toll { Toll }

// A toll that isn't posted yet, and what it would have earned from the words so far.
pub data Prospect { key toll: Toll, coins: Int }

pub spec fn would_have_earned(toll: Toll, words: [Text]) -> Int {
  words.sum(word => toll.rate * toll.sightings(word).size)
}

// He prefers the toll that would have earned more, and in a tie the one that's listed first.
pub spec fn outranks(toll: Toll, other: Toll, words: [Text]) -> Bool {
  would_have_earned(toll, words) > would_have_earned(other, words)
    or (would_have_earned(toll, words) == would_have_earned(other, words)
      and Int(toll) < Int(other))
}

pub spec fn is_best_unused(toll: Toll, posted: [Toll], words: [Text]) -> Bool {
  not posted.has(toll) and every other in Toll.all {
    other == toll or posted.has(other) or outranks(toll, other, words)
  }
}

// The rule leaves him no choice.
pub proof fn only_one_is_best(posted: [Toll], words: [Text]) {
  claim every toll: Toll {
    every other: Toll {
      if is_best_unused(toll, posted, words) and is_best_unused(other, posted, words) {
        toll == other
      }
    }
  }
}

pub proof fn some_toll_is_unused(posted: [Toll]) {
  claim if posted.size < Toll.all.size { not Toll.all.all(toll => posted.has(toll)) }

  if Toll.all.all(toll => posted.has(toll)) { pigeonhole(Toll.all, toll => toll, posted) }
}

pub fn earnings(toll: Toll, words: [Text]) -> Int {
  claim result == would_have_earned(toll, words)

  words.sum(word => toll.charge(word))
}

// Returns none only if every toll is posted. A tie goes to the toll that's listed first.
pub fn choose(posted: [Toll], words: [Text]) -> Toll? {
  claim (result is none) == Toll.all.all(toll => posted.has(toll))
  claim if result is some(toll) { is_best_unused(toll, posted, words) }

  var best: Prospect? = none
  for at, toll in Toll.all {
    invariant if best is some(leader) {
      not posted.has(leader.toll)
        and leader.coins == would_have_earned(leader.toll, words)
        and Int(leader.toll) < at
        and every other in Toll.all[..at] {
          other == leader.toll or posted.has(other) or outranks(leader.toll, other, words)
        }
    }

    if posted.has(toll) { continue }
    coins = earnings(toll, words)
    if best is some(leader) and leader.coins >= coins { continue }
    best = Prospect { toll, coins }
  }

  best?.toll
}

// Ranks the unused tolls as `choose` does, with its choice first.
pub fn prospects(posted: [Toll], words: [Text]) -> List<Prospect> {
  claim every prospect in result {
    not posted.has(prospect.toll) and prospect.coins == would_have_earned(prospect.toll, words)
  }

  claim every toll in Toll.all {
    posted.has(toll) or any prospect in result { prospect.toll == toll }
  }

  claim every later in 0..result.size {
    every earlier in 0..later { outranks(result[earlier].toll, result[later].toll, words) }
  }

  claim if result.first() is some(top) { is_best_unused(top.toll, posted, words) }

  unused = Toll.all.filter(toll => not posted.has(toll))
  prove every later in 0..unused.size {
    every earlier in 0..later { Int(unused[earlier]) < Int(unused[later]) }
  }

  unused.map(toll => Prospect { toll, coins: earnings(toll, words) }).sorted_by(it => -it.coins)
}
