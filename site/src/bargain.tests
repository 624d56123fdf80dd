import ./helpers { magpies_words }

const g_and_t = Demand { first: 'g', second: 't' }

test "the cheapest word wins, then the shortest, and never one that's been played" {
  words: List<Text> = ["goat", "gust", "gut", "ox", "tag", "tiger"]
  expect cheapest(words, g_and_t, [], []) == Bargain { word: "gut", coins: 0 }
  expect cheapest(words, g_and_t, [], ["gut"]) == Bargain { word: "tag", coins: 0 }
  expect cheapest(words, g_and_t, [:three_letters, :four_letters], [])
    == Bargain { word: "tiger", coins: 0 }
  expect cheapest(words, g_and_t, [:letter_g, :final_t], []) == Bargain { word: "tag", coins: 2 }
  expect cheapest(["ox"], g_and_t, [], []) is none
}

test "a past crossing is judged by the signboard as it stood then" {
  var game = Game(9, :middle)
  game.cross("are")
  game.cross("stop")
  expect game.posted[0] == :three_letters
  expect at_crossing(game, 0) == Bargain { word: "are", coins: 0 }
  expect at_crossing(game, 1) == Bargain { word: "acts", coins: 0 }
}

test "the poorest goat gets across if he always finds the cheapest word" {
  var game = Game(each(1..=12), :great)
  while at_crossing(game, game.words.size) is some(best) { game.cross(best.word) }
  expect game.words.size == 20
  expect game.refusal("goat") == :game_over
}

test "the magpie's price is what her own twenty words cost" {
  (number, price) = each((8, 12), (9, 20), (10, 16), (11, 14))
  expect magpies_route(number).words.join(" ") == magpies_words(number)
  expect magpies_price(number) == price
}

test "the magpie's price is what a goat pays who takes her hint at every crossing" {
  number = each(1, 500, 99_999)
  var game = Game(number, :little)
  while at_crossing(game, game.words.size) is some(best) { game.cross(best.word) }
  expect magpies_price(number) == game.paid.sum()
}
