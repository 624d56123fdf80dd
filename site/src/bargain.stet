// Finds the cheapest word for a crossing, for the magpie's hints and price, and for hindsight.
import ./bill
import ./bridge { Demand, crossing_count }
import ./dictionary
import ./game { Game }
import ./toll { Toll }
import ./troll

pub data Bargain { word: Text, coins: Int }

// Whether the crossing would have taken the word, from a goat who could pay for it.
pub spec fn was_playable(game: Game, crossing: Int, word: Str) -> Bool {
  0 <= crossing <= game.words.size
    and crossing < crossing_count
    and dictionary.words.has(word)
    and game.demands[crossing].is_met_by(word)
    and not game.words[..crossing].has(word)
}

// The crossing may be a past one or the next, and is judged by the signboard as it stood then.
pub fn at_crossing(game: Game, crossing: Int) -> Bargain? {
  require 0 <= crossing <= game.words.size
  spec posted = game.posted[..crossing]
  claim if result is some(best) {
    was_playable(game, crossing, best.word) and best.coins == bill.owed(posted, best.word)
  }

  claim every word in dictionary.words {
    if was_playable(game, crossing, word) {
      result is some(best) and best.coins <= bill.owed(posted, word)
    }
  }

  // Hindsight never names a word that's dearer than the one that was played.
  claim if crossing < game.words.size { result is some(best) and best.coins <= game.paid[crossing] }

  // A hint is never wasted on a word that the troll turns down, if he would take any.
  claim every word in dictionary.words {
    if crossing == game.words.size and game.allows(word) {
      result is some(best) and game.allows(best.word)
    }
  }

  demand = try game.demands.get(crossing)
  cheapest(dictionary.words, demand, game.posted[..crossing], game.words[..crossing])
}

// The cost of twenty crossings made wholly with the magpie's words.
pub fn magpies_price(number: bridge.Number) -> Int { magpies_route(number).paid.sum() }

// It's laid out as a Game is, but has no purse to run out.
data Route { words: List<Text> = [], paid: List<Int> = [], posted: List<Toll> = [] }

fn magpies_route(number: bridge.Number) -> Route {
  var route = Route {}
  for demand in bridge.demands(number) {
    best = cheapest(dictionary.words, demand, route.posted, route.words)
      else panic("hundreds of words meet each demand")
    route.words.push(best.word)
    route.paid.push(best.coins)
    route.posted.push(troll.choose(route.posted, route.words) else panic("he has tolls to spare"))
  }

  route
}

// Of the words that cost the same, this gives the shortest, and then the first.
fn cheapest(words: [Text], demand: Demand, posted: [Toll], played: [Text]) -> Bargain? {
  claim if result is some(best) {
    words.has(best.word)
      and demand.is_met_by(best.word)
      and not played.has(best.word)
      and best.coins == bill.owed(posted, best.word)
  }

  claim every word in words {
    if demand.is_met_by(word) and not played.has(word) {
      result is some(best) and best.coins <= bill.owed(posted, word)
    }
  }

  var best: Bargain? = none
  for word in words {
    // Pricing is the slow part, and only a shorter word can beat one that's free.
    if best is some(leader) and leader.coins == 0 and word.size >= leader.word.size { continue }
    if not demand.is_met_by(word) or played.has(word) { continue }
    coins = bill.price(posted, word)
    if best is some(leader) and (leader.coins, leader.word.size) <= (coins, word.size) { continue }
    best = Bargain { word, coins }
  }

  best
}
