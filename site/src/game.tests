// Bridge 9 begins by demanding ER, ST, IN and LS.
fn after(words: [Str], goat: Goat = :middle) -> Game {
  var game = Game(9, goat)
  for word in words { game.cross(word) }
  game
}

test "the first crossing is free, and then the troll posts a toll" {
  game = after(["terror"])
  expect game.paid == [0] and game.purse == 70
  expect game.posted == [:letter_r]
}

test "a crossing pays the tolls that are up, and not the one that it brings on" {
  game = after(["terror", "street", "grinning"])
  expect game.posted == [:letter_r, :doubles, :opening_pair]
  expect game.paid == [0, 2, 6] and game.purse == 62
  expect game.receipt(0).is_empty()
  expect game.receipt(1) == [Charge { toll: :letter_r, times: 1, coins: 2 }]
}

test "a word is refused for its own reason" {
  game = after(["rest"])
  expect game.refusal("goat") == :missing_letters
  expect game.refusal("stxx") == :unknown_word
  expect game.refusal("rest") == :already_played
  expect game.refusal("stop") is none
}

test "the troll knows more tolls than there are crossings" { expect Toll.all.size > crossing_count }
