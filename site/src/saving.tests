// Keeping the game in the browser, and opening what other versions of the page have kept.
import test_tabs { css, wait }
import ./helpers {
  clock_on, magpies_words, open_game, open_save, play_word, read_bests, read_book, read_streaks,
  saved_game, text_of, thrifty_words,
}

with test_tabs

test "a game outlasts a reload" {
  tab = open_game(thrifty_words, count: 8)
  play_word(tab, "famine")
  tab.reload()
  expect text_of(tab, "header dd") == "10 of 20 | 98"
  expect tab.count(css(".signboard li")) == 9
}

test "the game goes on when the browser can't save it" {
  tab = open_game()
  tab.set_storage_full(true)
  play_word(tab, "terror")
  play_word(tab, "street")
  expect text_of(tab, "header dd") == "3 of 20 | 98"

  // Once there's room, the next move saves them all.
  tab.set_storage_full(false)
  play_word(tab, "grinning")
  tab.reload()
  expect text_of(tab, "header dd") == "4 of 20 | 92"
}

test "the player is warned when a saved word isn't in this version's dictionary" {
  tab = open_game("are acts zorbing gals fetid")
  expect text_of(tab, "header dd") == "3 of 20 | 100"
  expect text_of(tab, ".save-warning")
    == "Your saved game has 3 more crossings, which this version of the page can’t play. Try reloading, since a move here would erase the rest."
}

// A word may be unknown, lack the letters or have been played, and may come at any crossing.
test "the page warns exactly when it shows less than was saved" {
  set_time_limit(120s)
  var save = saved_game(thrifty_words, count: each(1, 2, 20))
  at = each(0, save.words.size / 2, save.words.size - 1)
  save.words[at] = each(copy save.words[at], "zorbing", "zoo", "are")
  tab = open_save(save)
  left_out = save.words.size - tab.count(css(".ledger .word"))
  expect tab.count(css(".save-warning")) == min(left_out, 1)
  if left_out > 0 {
    expect tab.has_text(css(".save-warning"), "has {left_out} more")
  }
}

test "a save that can't be read gives a fresh game" {
  tab = open_game("terror")
  tab.store(:local, "journey", each("not json", `{"number": 0, "goat": "little"}`))
  tab.reload()
  expect text_of(tab, "header dd") == "1 of 20 | 100"
  tab.click("Ask the magpie (3 left)")
  tab.press("enter")
  tab.reload()
  expect text_of(tab, "header dd") == "2 of 20 | 100"
}

test "a save that can't be read is owned up to, until a move replaces it" {
  tab = open_game(thrifty_words, count: 1)
  tab.store(:local, "journey", each("not json", `{"number": 9, "goat": "a new goat"}`))
  if each(true, false) { tab.reload() }
  expect text_of(tab, ".save-warning")
    == "Your saved game can’t be read. A move here will replace it."
  tab.click("Ask the magpie (3 left)")
  expect tab.count(css(".save-warning")) == 0 and tab.count(css(".magpie .link")) == 1
}

test "a game from before there was a book is dated when it's found" with Clock = clock_on(20) {
  tab = open_game(magpies_words(9))
  for _ in 0..2 {
    expect read_book(tab) == "2027-01-20 9 Little Gruff Across 20 20 0"
    expect read_bests(tab).starts_with("20 | Bridge 9 |") and read_streaks(tab) == "0 | 0"
    wait(24h)
    tab.reload()
  }
}
