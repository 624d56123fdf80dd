// Finds the cheapest word for a crossing, for the magpie's hints and price, and for hindsight.
import ./bill
import ./bridge { Demand, crossing_count }
import ./dictionary
import ./game { Game }
import ./toll { Toll }
import ./troll

pub data Bargain { word: Text, coins: Int }

// Whether the crossing would have taken the word, from a goat who could pay for it.
pub spec fn was_playable(game: Game, crossing: Int, word: Str) -> Bool {
  0 <= crossing <= game.words.size
    and crossing < crossing_count
    and dictionary.words.has(word)
    and game.demands[crossing].is_met_by(word)
    and not game.words[..crossing].has(word)
}

// The crossing may be a past one or the next, and is judged by the signboard as it stood then.
pub fn at_crossing(game: Game, crossing: Int) -> Bargain? {
  require 0 <= crossing <= game.words.size
  spec posted = game.posted[..crossing]
  claim if result is some(best) {
    was_playable(game, crossing, best.word) and best.coins == bill.owed(posted, best.word)
  }

  claim every word in dictionary.words {
    if was_playable(game, crossing, word) {
      result is some(best) and best.coins <= bill.owed(posted, word)
    }
  }

  // Hindsight never names a word that's dearer than the one that was played.
  claim if crossing < game.words.size { result is some(best) and best.coins <= game.paid[crossing] }

  // A hint is never wasted on a word that the troll turns down, if he would take any.
  claim every word in dictionary.words {
    if crossing == game.words.size and game.allows(word) {
      result is some(best) and game.allows(best.word)
    }
  }

  demand = try game.demands.get(crossing)
  cheapest(dictionary.words, demand, game.posted[..crossing], game.words[..crossing])
}

// The cost of twenty crossings made wholly with the magpie's words.
pub fn magpies_price(number: bridge.Number) -> Int { magpies_route(number).paid.sum() }

// It's laid out as a Game is, but has no purse to run out.
data Route { words: List<Text> = [], paid: List<Int> = [], posted: List<Toll> = [] }

spec fn is_her_crossing(route: Route, demand: Demand, at: Int) -> Bool {
  is_her_word(route.words[at], demand, route.posted[..at], route.words[..at])
    and route.paid[at] == bill.owed(route.posted[..at], route.words[at])
    and troll.is_best_unused(route.posted[at], route.posted[..at], route.words[..at + 1])
}

// She takes the cheapest word, then the shortest, and then the first alphabetically.
spec fn is_her_word(word: Str, demand: Demand, posted: [Toll], played: [Text]) -> Bool {
  dictionary.words.has(word)
    and demand.is_met_by(word)
    and not played.has(word)
    and every other in dictionary.words {
      if demand.is_met_by(other) and not played.has(other) { is_as_good(word, other, posted) }
    }
}

spec fn is_as_good(word: Str, other: Str, posted: [Toll]) -> Bool {
  (bill.owed(posted, word), word.size, word) <= (bill.owed(posted, other), other.size, other)
}

fn magpies_route(number: bridge.Number) -> Route {
  claim result.words.size == result.paid.size == result.posted.size == crossing_count
  claim every at in 0..crossing_count { is_her_crossing(result, bridge.demands(number)[at], at) }

  proof dictionary.is_alphabetical()
  var route = Route {}
  demands = bridge.demands(number)
  for at, demand in demands {
    invariant route.words.size == route.paid.size == route.posted.size == at
    invariant every done in 0..at { is_her_crossing(route, demands[done], done) }

    best = cheapest(dictionary.words, demand, route.posted, route.words)
      else panic("hundreds of words meet each demand")
    route.words.push(best.word)
    route.paid.push(best.coins)
    route.posted.push(troll.choose(route.posted, route.words) else panic("he has tolls to spare"))
  }

  route
}

// Of the words that cost the same, this gives the shortest, and then the first.
fn cheapest(words: [Text], demand: Demand, posted: [Toll], played: [Text]) -> Bargain? {
  claim if result is some(best) {
    words.has(best.word)
      and demand.is_met_by(best.word)
      and not played.has(best.word)
      and best.coins == bill.owed(posted, best.word)
  }

  claim every word in words {
    if demand.is_met_by(word) and not played.has(word) {
      result is some(best) and best.coins <= bill.owed(posted, word)
    }
  }

  claim every word in words {
    if words.is_sorted() and demand.is_met_by(word) and not played.has(word) {
      result is some(best) and is_as_good(best.word, word, posted)
    }
  }

  var best: Bargain? = none
  for at, word in words {
    invariant if best is some(leader) {
      words[..at].has(leader.word) and leader.coins == bill.owed(posted, leader.word)
    }

    invariant every other in words[..at] {
      if words.is_sorted() and demand.is_met_by(other) and not played.has(other) {
        best is some(leader) and is_as_good(leader.word, other, posted)
      }
    }

    // Pricing is the slow part, and only a shorter word can beat one that's free.
    if best is some(leader) and leader.coins == 0 and word.size >= leader.word.size { continue }
    if not demand.is_met_by(word) or played.has(word) { continue }
    coins = bill.price(posted, word)
    if best is some(leader) and (leader.coins, leader.word.size) <= (coins, word.size) { continue }
    best = Bargain { word, coins }
  }

  best
}
