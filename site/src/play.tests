import json
import test_tabs { BrowserTab }
import ./helpers {
  open_game, open_save, play_word, save_unheard, saved_game, text_of, thrifty_words,
}

with test_tabs

// Everything that the player can do to the saved game.
type Move = cross | ask_magpie | turn_back | start

fn make(tab: BrowserTab, move: Move) {
  match move {
    :cross => play_word(tab, "stop")
    :ask_magpie => tab.click("Ask the magpie (3 left)")
    :turn_back => {
      tab.click("Turn back")
      tab.click("End the game")
    }
    :start => {
      tab.click("New game")
      tab.click("Set out")
      tab.click("End the game")
    }
  }
}

const shown = saved_game(thrifty_words, count: 1)

test "a move is only made in the game that the player was shown" {
  move = each(Move.all)
  (newer, heading) = each(
    (saved_game(thrifty_words, count: 15), "Bridge 9 | 16 of 20 | 94"),
    // STOP would still be taken here, but the player hasn't seen its bill.
    (saved_game("rare"), "Bridge 9 | 2 of 20 | 100"),
    (Save { ..shown, hinted_crossings: [1] }, "Bridge 9 | 2 of 20 | 100"),
    (Save { ..shown, has_turned_back: true }, "Bridge 9 | 1 of 20 | 100"),
    (Save { number: 500, goat: :great }, "Bridge 500 | 1 of 20 | 45"),
  )
  tab = open_save(shown)
  save_unheard(tab, newer)
  make(tab, move)
  expect tab.stored(:local, "journey") == json.encode(newer)
  expect text_of(tab, "header p, header dd") == heading
  expect tab.is_visible("The game had moved on in another tab. Here’s where it stands.")
}

test "every move is saved when no other tab has moved" {
  tab = open_save(shown)
  make(tab, each(Move.all))
  expect tab.stored(:local, "journey") != json.encode(shown)
}

test "the player is warned when a saved word isn't in this version's dictionary" {
  tab = open_game("are acts zorbing gals fetid")
  expect text_of(tab, "header dd") == "3 of 20 | 100"
  expect text_of(tab, ".save-warning")
    == "Your saved game has 3 more crossings, which this version of the page can’t play. Try reloading, since a move here would erase the rest."
}
