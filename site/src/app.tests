import test_tabs { css, open_tab }
import ./helpers { lavish_words, open_game, play_word, text_of, thrifty_words }

with test_tabs

test "a first visit starts at the first crossing, which is free" {
  tab = open_tab("/")
  expect text_of(tab, "header dd") == "1 of 20 | 100"
  expect tab.is_focused("Your word")
  expect tab.is_visible("The first crossing is free.")
  expect tab.is_visible("None yet.")
}

test "a crossing brings new letters and a new toll" {
  tab = open_game()
  expect text_of(tab, ".letter") == "E | R"
  tab.type("Your word", " Terror ")
  tab.click("Cross for free")
  expect text_of(tab, "header dd") == "2 of 20 | 100"
  expect text_of(tab, ".letter") == "S | T"
  expect text_of(tab, ".signboard li span:not(.coins)") == "Growl Rate | each R"
  expect text_of(tab, ".signboard .coins") == "2"
  expect tab.value("Your word") == "" and tab.is_focused("Your word")
}

test "a game outlasts a reload" {
  tab = open_game(thrifty_words, count: 8)
  play_word(tab, "famine")
  tab.reload()
  expect text_of(tab, "header dd") == "10 of 20 | 98"
  expect tab.count(css(".signboard li")) == 9
}

test "two tabs take turns at one game, and each bill keeps up" {
  first = open_game()
  second = open_tab("/")
  second.type("Your word", "street")
  play_word(first, "terror")
  second.click("Pay 2 and cross")
  expect text_of(first, "header dd") == "3 of 20 | 98"
}

test "the game goes on when the browser can't save it" {
  tab = open_game()
  tab.set_storage_full(true)
  play_word(tab, "terror")
  play_word(tab, "street")
  expect text_of(tab, "header dd") == "3 of 20 | 98"
}

test "reading the rules keeps a half-typed word" {
  tab = open_game()
  tab.type("Your word", "riv")
  tab.click("How to play")
  expect tab.has_text(css("dialog"), "He knows 42 of them.")
  tab.press("escape")
  expect tab.value("Your word") == "riv" and tab.is_focused("Your word")
}

test "the page fits a phone and a tablet, with a long word's bill and at the end" {
  set_time_limit(120s)
  tab = open_game(thrifty_words, count: 19)
  tab.resize(each(340, 800), 800)
  tab.type("Your word", "misunderstanding")
  expect not tab.overflows_horizontally(css("html"))
  expect not tab.overflows_horizontally(css(".bill"))
  play_word(tab, "workmen")
  expect not tab.overflows_horizontally(css("html"))
}

test "a finished game still fits when the window narrows" {
  set_time_limit(120s)
  tab = open_game(lavish_words, goat: :great)
  expect not tab.overflows_horizontally(css("html"))
  tab.resize(340, 800)
  expect not tab.overflows_horizontally(css("html"))
}

test "a save that can't be read gives a fresh game" {
  tab = open_game("terror")
  tab.store(:local, "journey", each("not json", `{"number": 0, "goat": "little"}`))
  tab.reload()
  expect text_of(tab, "header dd") == "1 of 20 | 100"
}

test "random clicks and keys never break the page" {
  set_time_limit(120s)
  tab = open_game(thrifty_words, count: each(0, 19))
  tab.run_random_steps(60)
  expect tab.is_visible("New game") or tab.count(css("dialog")) == 1
}
