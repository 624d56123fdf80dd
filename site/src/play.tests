import json
import test_tabs { BrowserTab, css, wait }
import ./helpers {
  clock_on, magpies_words, open_game, open_save, play_word, read_bests, read_book, read_streaks,
  save_unheard, saved_game, start_game, text_of, thrifty_words,
}

with test_tabs

// Everything that the player can do to the saved game.
type Move = cross | ask_magpie | turn_back | start

fn make(tab: BrowserTab, move: Move) {
  match move {
    :cross => play_word(tab, "stop")
    :ask_magpie => tab.click("Ask the magpie (3 left)")
    :turn_back => helpers.turn_back(tab)
    :start => {
      start_game(tab)
      tab.click("End the game")
    }
  }
}

const shown = saved_game(thrifty_words, count: 1)

test "a move is only made in the game that the player was shown" {
  set_time_limit(120s)
  move = each(Move.all)
  (newer, heading) = each(
    (saved_game(thrifty_words, count: 15), "Bridge 9 | 16 of 20 | 94"),
    // STOP would still be taken here, but the player hasn't seen its bill.
    (saved_game("rare"), "Bridge 9 | 2 of 20 | 100"),
    (Save { ..shown, hinted_crossings: [1] }, "Bridge 9 | 2 of 20 | 100"),
    (Save { ..shown, has_turned_back: true }, "Bridge 9 | 1 of 20 | 100"),
    (Save { number: 500, goat: :great }, "Bridge 500 | 1 of 20 | 45"),
  )
  tab = open_save(shown)
  save_unheard(tab, newer)
  make(tab, move)

  // The other tab's game is entered if it has ended, and the one that was shown never is.
  stored = json.decode<Progress>(tab.stored(:local, "journey") else "")
  expect Progress { ..stored, waiting: [] } == Progress(newer)
  expect stored.waiting.map(it => it.outcome.name).join(" ")
    == if newer.has_turned_back { "turned_back" } else { "" }
  expect text_of(tab, "header p, header dd") == heading
  expect tab.is_visible("The game had moved on in another tab. Here’s where it stands.")
}

test "every move is saved when no other tab has moved" {
  tab = open_save(shown)
  make(tab, each(Move.all))
  expect tab.stored(:local, "journey") != json.encode(shown)
}

test "the player is warned when a saved word isn't in this version's dictionary" {
  tab = open_game("are acts zorbing gals fetid")
  expect text_of(tab, "header dd") == "3 of 20 | 100"
  expect text_of(tab, ".save-warning")
    == "Your saved game has 3 more crossings, which this version of the page can’t play. Try reloading, since a move here would erase the rest."
}

// A word may be unknown, lack the letters or have been played, and may come at any crossing.
test "the page warns exactly when it shows less than was saved" {
  set_time_limit(120s)
  var save = saved_game(thrifty_words, count: each(1, 2, 20))
  at = each(0, save.words.size / 2, save.words.size - 1)
  save.words[at] = each(copy save.words[at], "zorbing", "zoo", "are")
  tab = open_save(save)
  left_out = save.words.size - tab.count(css(".ledger .word"))
  expect tab.count(css(".save-warning")) == min(left_out, 1)
  if left_out > 0 {
    expect tab.has_text(css(".save-warning"), "has {left_out} more")
  }
}

test "a save that can't be read is owned up to, until a move replaces it" {
  tab = open_save(shown)
  tab.store(:local, "journey", each("not json", `{"number": 9, "goat": "a new goat"}`))
  if each(true, false) { tab.reload() }
  expect text_of(tab, ".save-warning")
    == "Your saved game can’t be read. A move here will replace it."
  make(tab, :ask_magpie)
  expect tab.count(css(".save-warning")) == 0 and tab.count(css(".magpie .link")) == 1
}

test "a game from before there was a book is dated when it's found" with Clock = clock_on(20) {
  tab = open_game(magpies_words(9))
  for _ in 0..2 {
    expect read_book(tab) == "2027-01-20 9 Little Gruff Across 20 20 0"
    expect read_bests(tab).starts_with("20 | Bridge 9 |") and read_streaks(tab) == "0 | 0"
    wait(24h)
    tab.reload()
  }
}
