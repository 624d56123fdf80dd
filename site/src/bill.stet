// What a word costs under the tolls on the signboard.
import ./toll { Toll }

pub data Charge { key toll: Toll, times: Int, coins: Int }

pub spec fn owed(posted: [Toll], word: Str) -> Int {
  posted.sum(toll => toll.rate * toll.sightings(word).size)
}

// A bill has a line for each posted toll that the word has to pay, in the signboard's order.
pub spec fn is_whole(charges: [Charge], posted: [Toll], word: Str) -> Bool {
  charges.map(charge => charge.toll) == posted.filter(toll => toll.sightings(word).size > 0)
    and charges.sum(charge => charge.coins) == owed(posted, word)
    and every charge in charges {
      charge.times == charge.toll.sightings(word).size
        and charge.coins == charge.toll.rate * charge.times
    }
}

pub fn itemize(posted: [Toll], word: Str) -> List<Charge> {
  claim is_whole(result, posted, word)
  claim every charge in result { charge.coins > 0 }

  var charges = List<Charge>()
  for at, toll in posted {
    invariant charges.sum(charge => charge.coins) == owed(posted[..at], word)
    invariant charges.map(charge => charge.toll)
      == posted[..at].filter(it => it.sightings(word).size > 0)

    times = toll.sightings(word).size
    if times > 0 {
      charges.push(Charge { toll, times, coins: toll.rate * times })
    }
  }

  charges
}

pub fn total(charges: [Charge]) -> Int { charges.sum(charge => charge.coins) }

pub fn price(posted: [Toll], word: Str) -> Int {
  claim result == owed(posted, word)

  // The troll never pays the goat.
  claim result >= 0

  posted.sum(toll => toll.charge(word))
}
