// Tabs that share one saved game. What they do to the toll book is in shelf.tests, and what they do
// when they can't save is in full_storage.tests.
import json
import test_tabs { BrowserTab, open_tab }
import ./helpers {
  clock_on, heading, open_game, open_save, play_word, read_book, save_unheard, saved_game,
  start_game, text_of, thrifty_words, turn_back,
}
import ./journey { Save }
import ./progress { Progress }

with test_tabs

test "two tabs take turns at one game, and each bill keeps up" {
  first = open_game()
  second = open_tab("/")
  second.type("Your word", "street")
  play_word(first, "terror")
  second.click("Pay 2 and cross")
  expect text_of(first, "header dd") == "3 of 20 | 98"
}

test "two tabs that answer the same crossing at once make it only once, and share the hints" {
  first = open_game()
  second = open_tab("/")
  first.click("Ask the magpie (3 left)")
  expect second.is_visible("ARE")
  first.type("Your word", "rest")
  second.type("Your word", "rest")
  first.press_in("Your word", "enter")
  second.press_in("Your word", "enter")
  expect text_of(second, "#verdict") == "You’ve played that one already."
  for tab in [first, second] {
    expect text_of(tab, "header dd") == "2 of 20 | 100"
    expect tab.is_visible("Ask the magpie (2 left)")
  }
}

test "a tab that's behind doesn't erase the crossings that it missed" {
  tab = open_game(thrifty_words, count: 1)
  save_unheard(tab, saved_game(thrifty_words, count: 15))
  tab.click("Ask the magpie (3 left)")
  tab.reload()
  expect text_of(tab, "header dd") == "16 of 20 | 94"
}

// Everything that the player can do to the saved game.
type Move = cross | ask_magpie | turn_back | start

fn make(tab: BrowserTab, move: Move) {
  match move {
    :cross => play_word(tab, "stop")
    :ask_magpie => tab.click("Ask the magpie (3 left)")
    :turn_back => turn_back(tab)
    :start => {
      start_game(tab)
      tab.click("End the game")
    }
  }
}

const shown = saved_game(thrifty_words, count: 1)

test "a move is only made in the game that the player was shown" {
  set_time_limit(120s)
  move = each(Move.all)
  (newer, heading) = each(
    (saved_game(thrifty_words, count: 15), "Bridge 9 | 16 of 20 | 94"),
    // STOP would still be taken here, but the player hasn't seen its bill.
    (saved_game("rare"), "Bridge 9 | 2 of 20 | 100"),
    (Save { ..shown, hinted_crossings: [1] }, "Bridge 9 | 2 of 20 | 100"),
    (Save { ..shown, has_turned_back: true }, "Bridge 9 | 1 of 20 | 100"),
    (Save { number: 500, goat: :great }, "Bridge 500 | 1 of 20 | 45"),
  )
  tab = open_save(shown)
  save_unheard(tab, newer)
  make(tab, move)

  // The other tab's game is entered if it has ended, and the one that was shown never is.
  stored = json.decode<Progress>(tab.stored(:local, "journey") else "")
  expect Progress { ..stored, waiting: [] } == Progress(newer)
  expect stored.waiting.map(it => it.outcome.name).join(" ")
    == if newer.has_turned_back { "turned_back" } else { "" }
  expect text_of(tab, "header p, header dd") == heading
  expect tab.is_visible("The game had moved on in another tab. Here’s where it stands.")
}

test "every move is saved when no other tab has moved" {
  tab = open_save(shown)
  make(tab, each(Move.all))
  expect tab.stored(:local, "journey") != json.encode(shown)
}

test "today's bridge doesn't end a game that another tab has begun" {
  tab = open_game(thrifty_words)
  save_unheard(tab, saved_game("are acts"))
  tab.click("Start today’s bridge")
  tab.reload()
  expect text_of(tab, "header p, header dd") == "Bridge 9 | 3 of 20 | 100"
}

test "a yes to turning back doesn't end a game that another tab has begun" {
  first = open_game("are")
  first.click("Turn back")
  second = open_tab("/")
  start_game(second)
  second.click("End the game")
  first.click("End the game")
  expect first.is_visible("Your word") and second.is_visible("Your word")
}

test "a yes to turning back doesn't end a new game that looks just like the old one" {
  first = open_game()
  start_game(first, number: 9)
  first.click("Turn back")
  start_game(open_tab("/"), number: 9)
  first.click("End the game")
  expect heading(first) == "Bridge 9 | 1 of 20 | 100" and first.is_visible("Your word")
}

test "a yes to starting again doesn't end a game that another tab has gone on with" {
  first = open_game("are")
  start_game(first)
  play_word(open_tab("/"), "acts")
  first.click("End the game")
  first.click("Cancel")
  expect text_of(first, "header p, header dd") == "Bridge 9 | 3 of 20 | 100"
}

test "a yes to a link doesn't end a game that another tab has gone on with" {
  first = open_game("are")
  second = open_tab("/?bridge=10")
  play_word(first, "acts")
  second.click("End the game")
  for tab in [first, second] { expect heading(tab) == "Bridge 9 | 3 of 20 | 100" }
  expect read_book(first) == ""
}

test "of two tabs that ask about their links at once, the first yes counts"
    with Clock = clock_on(9) {
  first = open_game("are")
  first.visit("/?bridge=10")
  second = open_tab("/?bridge=11")
  second.click("End the game")
  first.click("End the game")
  for tab in [first, second] { expect heading(tab) == "Bridge 11 | 1 of 20 | 100" }
  expect read_book(first) == "2027-01-09 9 Little Gruff Given up 1 0 0"
}
