// Keeping the game in the browser, and opening what other versions of the page have kept.
import test_tabs { css, open_tab, wait }
import ./helpers {
  clock_on, heading, magpies_words, open_game, open_save, play_word, read_bests, read_book,
  read_streaks, saved_game, text_of, thrifty_words,
}

with test_tabs

test "a game outlasts a reload" {
  tab = open_game(thrifty_words, count: 8)
  play_word(tab, "famine")
  tab.reload()
  expect text_of(tab, "header dd") == "10 of 20 | 98"
  expect tab.count(css(".signboard li")) == 9
}

test "the game goes on when the browser can't save it" {
  tab = open_game()
  tab.set_storage_full(true)
  play_word(tab, "terror")
  play_word(tab, "street")
  expect text_of(tab, "header dd") == "3 of 20 | 98"

  // Once there's room, the next move saves them all.
  tab.set_storage_full(false)
  play_word(tab, "grinning")
  tab.reload()
  expect text_of(tab, "header dd") == "4 of 20 | 92"
}

test "the player is warned when a saved word isn't in this version's dictionary" {
  tab = open_game("are acts zorbing gals fetid")
  expect text_of(tab, "header dd") == "3 of 20 | 100"
  expect text_of(tab, ".save-warning")
    == "Your saved game has 3 more crossings, which this version of the page can’t play. Try reloading, since a move here would erase the rest."
}

// A word may be unknown, lack the letters or have been played, and may come at any crossing.
test "the page warns exactly when it shows less than was saved" {
  set_time_limit(120s)
  var save = saved_game(thrifty_words, count: each(1, 2, 20))
  at = each(0, save.words.size / 2, save.words.size - 1)
  save.words[at] = each(copy save.words[at], "zorbing", "zoo", "are")
  tab = open_save(save)
  left_out = save.words.size - tab.count(css(".ledger .word"))
  expect tab.count(css(".save-warning")) == min(left_out, 1)
  if left_out > 0 {
    expect tab.has_text(css(".save-warning"), "has {left_out} more")
  }
}

test "a save that can't be read gives a fresh game" {
  tab = open_game("terror")
  tab.store(:local, "journey", each("not json", `{"number": 0, "goat": "little"}`))
  tab.reload()
  expect text_of(tab, "header dd") == "1 of 20 | 100"
  tab.click("Ask the magpie (3 left)")
  tab.press("enter")
  tab.reload()
  expect text_of(tab, "header dd") == "2 of 20 | 100"
}

test "a save that can't be read is owned up to, until a move replaces it" {
  tab = open_game(thrifty_words, count: 1)
  tab.store(:local, "journey", each("not json", `{"number": 9, "goat": "a new goat"}`))
  if each(true, false) { tab.reload() }
  expect text_of(tab, ".save-warning")
    == "Your saved game can’t be read. A move here will replace it."
  tab.click("Ask the magpie (3 left)")
  expect tab.count(css(".save-warning")) == 0 and tab.count(css(".magpie .link")) == 1
}

test "a game from before there was a book is dated when it's found" with Clock = clock_on(20) {
  tab = open_game(magpies_words(9))
  for _ in 0..2 {
    expect read_book(tab) == "2027-01-20 9 Little Gruff Across 20 20 0"
    expect read_bests(tab).starts_with("20 | Bridge 9 |") and read_streaks(tab) == "0 | 0"
    wait(24h)
    tab.reload()
  }
}

test "a record and a save that earlier versions wrote still open" with Clock = clock_on(9) {
  record = `{"id":"9-little-","order":1799490000000,"day":"2027-01-09","number":9,"goat":"little","outcome":"given_up","words":["are"],"paid":0,"hints":1,"is_practice":false}`
  waiting = `{"id":"10-a","order":1799491000000,"day":"2027-01-08","number":10,"goat":"middle","outcome":"turned_back","words":["ace"],"paid":0,"hints":0,"is_practice":false}`
  save = `{"number":10,"goat":"middle","words":["ace"],"hinted_crossings":[],"has_turned_back":true,"id":"10-a","waiting":[`
    + waiting
    + "]}"
  tab = open_tab("/")
  tab.store_file("book/9-little-", record.bytes)
  tab.store(:local, "journey", save, is_heard: false)

  // The second load would list any other record that the first had stored.
  for _ in 0..2 {
    tab.reload()
    expect heading(tab) == "Bridge 10 | 1 of 20 | 70"
    expect text_of(tab, ".finale h2") == "Turned back at crossing 2"
    expect read_book(tab)
      == "2027-01-08 10 Middle Gruff Turned back 1 0 0 | 2027-01-09 9 Little Gruff Given up 1 0 1"
    expect tab.stored_file("book/10-a")?.text() == waiting
    expect tab.stored_file("book/9-little-")?.text() == record
    expect tab.count(css(".book-warning")) == 0
  }
}
