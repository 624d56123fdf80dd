// Finds the cheapest word for a crossing, for the magpie's hints and the ledger's hindsight.
import ./bill
import ./bridge { Demand }
import ./dictionary
import ./game { Game }
import ./toll { Toll }

pub data Bargain { word: Text, coins: Int }

// The crossing may be a past one or the next, and is judged by the signboard as it stood then.
pub fn at_crossing(game: Game, crossing: Int) -> Bargain? {
  require 0 <= crossing <= game.words.size

  demand = try game.demands.get(crossing)
  cheapest(dictionary.words, demand, game.posted[..crossing], game.words[..crossing])
}

// Of the words that cost the same, this gives the shortest, and then the first.
fn cheapest(words: [Text], demand: Demand, posted: [Toll], played: [Text]) -> Bargain? {
  claim if result is some(best) {
    words.has(best.word)
      and demand.is_met_by(best.word)
      and not played.has(best.word)
      and best.coins == bill.owed(posted, best.word)
  }

  claim every word in words {
    if demand.is_met_by(word) and not played.has(word) {
      result is some(best) and best.coins <= bill.owed(posted, word)
    }
  }

  var best: Bargain? = none
  for word in words {
    // Pricing is the slow part, and only a shorter word can beat one that's free.
    if best is some(leader) and leader.coins == 0 and word.size >= leader.word.size { continue }
    if not demand.is_met_by(word) or played.has(word) { continue }
    coins = bill.price(posted, word)
    if best is some(leader) and (leader.coins, leader.word.size) <= (coins, word.size) { continue }
    best = Bargain { word, coins }
  }

  best
}
