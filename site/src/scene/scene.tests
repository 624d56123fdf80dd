import test_tabs { css }
import ../helpers { lavish_words, open_game, play_word, play_words, text_of, turn_back }

with test_tabs

test "the picture has a plank for each toll, a coin for each one paid, and the goat on his bank" {
  tab = open_game(lavish_words, count: 3)
  expect tab.count(css(".plank")) == 3 and tab.count(css(".hoarded")) == 8
  expect tab.count(css(".traveler.east")) == 1 and tab.count(css(".traveler.crossing")) == 0
  play_word(tab, "spells")
  expect tab.count(css(".plank")) == 4 and tab.count(css(".hoarded")) == 15
  expect tab.count(css(".payment.from-east circle")) == 7
  expect tab.count(css(".traveler.east")) == 0 and tab.count(css(".traveler.crossing")) == 1
}

test "the troll greets a goat who has yet to cross" {
  expect text_of(open_game(), ".speech")
    == "Who’s that trip-trapping over my bridge? It’ll cost you a word, goat. The first one is free."
}

test "the troll sees off a goat who turns back" {
  tab = open_game()
  play_word(tab, "ARE")
  turn_back(tab)
  expect text_of(tab, ".speech") == "Lost for words? Mind the step. No refunds."
}

test "the troll tells a stranded goat that no word is left" {
  tab = open_game(goat: :great)
  play_words(tab, lavish_words)
  expect text_of(tab, ".speech")
    == "I’ve been through my whole dictionary. There isn’t one word left that you can afford."
}

test "the troll announces each toll with the words that gave him the idea" {
  tab = open_game("terror")
  play_word(tab, "street")
  expect text_of(tab, ".speech em") == "TERROR, STREET… Must you say every letter twice?"
  expect text_of(tab, ".speech strong") == "New toll: 4 coins for each double letter."
}

test "the troll gloats over a taxed word and sulks over a free one" {
  tab = open_game("terror")
  (word, expected) = each(("str", "watching"), ("street", "gloating"), ("stop", "sulking"))
  tab.type("Your word", word)
  expect tab.count(css(".troll.{expected}")) == 1
}

test "the goat's pouch shrinks as he spends" {
  full = open_game(goat: :great)
  expect full.attribute(css(".pouch"), "transform")?.contains("scale(1.1)") == true
  empty = open_game(lavish_words, goat: :great)
  expect empty.attribute(css(".pouch"), "transform")?.contains("scale(0.45)") == true
}
