// How the troll picks his next toll.
import ./toll { Toll }

// A toll that isn't posted yet, and what it would have earned from the words so far.
pub data Prospect { key toll: Toll, coins: Int }

pub spec fn would_have_earned(toll: Toll, words: [Text]) -> Int {
  words.sum(word => toll.rate * toll.sightings(word).size)
}

pub spec fn is_best_unused(toll: Toll, posted: [Toll], words: [Text]) -> Bool {
  not posted.has(toll) and every other in Toll.all {
    posted.has(other) or would_have_earned(other, words) <= would_have_earned(toll, words)
  }
}

pub fn earnings(toll: Toll, words: [Text]) -> Int {
  claim result == would_have_earned(toll, words)

  words.sum(word => toll.charge(word))
}

// Returns none only if every toll is posted. A tie goes to the toll that's listed first.
pub fn choose(posted: [Toll], words: [Text]) -> Toll? {
  claim (result is none) == Toll.all.all(toll => posted.has(toll))
  claim if result is some(toll) { is_best_unused(toll, posted, words) }

  var best: Prospect? = none
  for at, toll in Toll.all {
    invariant if best is some(leader) {
      not posted.has(leader.toll)
        and leader.coins == would_have_earned(leader.toll, words)
        and every other in Toll.all[..at] {
          posted.has(other) or would_have_earned(other, words) <= leader.coins
        }
    }

    if posted.has(toll) { continue }
    coins = earnings(toll, words)
    if best is some(leader) and leader.coins >= coins { continue }
    best = Prospect { toll, coins }
  }

  best?.toll
}

// Ranks the unused tolls as `choose` does, with its choice first.
pub fn prospects(posted: [Toll], words: [Text]) -> List<Prospect> {
  unused = Toll.all.filter(toll => not posted.has(toll))
  unused.map(toll => Prospect { toll, coins: earnings(toll, words) }).sorted_by(it => -it.coins)
}
