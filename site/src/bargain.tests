const g_and_t = Demand { first: 'g', second: 't' }

test "the cheapest word wins, then the shortest, and never one that's been played" {
  words: List<Text> = ["goat", "gust", "gut", "ox", "tag", "tiger"]
  expect cheapest(words, g_and_t, [], []) == Bargain { word: "gut", coins: 0 }
  expect cheapest(words, g_and_t, [], ["gut"]) == Bargain { word: "tag", coins: 0 }
  expect cheapest(words, g_and_t, [:three_letters, :four_letters], [])
    == Bargain { word: "tiger", coins: 0 }
  expect cheapest(words, g_and_t, [:letter_g, :final_t], []) == Bargain { word: "tag", coins: 2 }
  expect cheapest(["ox"], g_and_t, [], []) is none
}

test "a past crossing is judged by the signboard as it stood then" {
  var game = Game(9, :middle)
  game.cross("are")
  game.cross("stop")
  expect game.posted[0] == :three_letters
  expect at_crossing(game, 0) == Bargain { word: "are", coins: 0 }
  expect at_crossing(game, 1) == Bargain { word: "acts", coins: 0 }
}

test "the poorest goat gets across if he always finds the cheapest word" {
  var game = Game(each(1..=12), :great)
  while at_crossing(game, game.words.size) is some(best) { game.cross(best.word) }
  expect game.words.size == 20
  expect game.refusal("goat") == :game_over
}
