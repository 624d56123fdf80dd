import test_tabs { css, open_blank_tab, open_tab, wait }
import ./helpers {
  clock_on, open_game, play_magpies_game, play_word, read_book, store_entry, text_of, thrifty_words,
  turn_back, won,
}

// A test's clock starts on 1 March 2027 at 09:00 UTC, which is the day of bridge 60.
with test_tabs

const offer = "Start today’s bridge"

test "today's bridge is started with the same goat, from an ending or a game that hasn't begun" {
  tab = open_game(thrifty_words, count: each(0, 20), goat: :middle)
  tab.click(offer)
  expect text_of(tab, "header p, header dd") == "Bridge 60 | 1 of 20 | 70"
  expect tab.is_focused("Your word") and not tab.is_visible(offer)
}

test "it isn't offered once it's in the book" {
  tab = open_game(thrifty_words)
  expect tab.is_visible(offer)
  store_entry(tab, won(60, 1))
  expect not tab.is_visible(offer)
}

test "it isn't offered during a game, even one that this page can't play" {
  tab = open_game(each("are", "zorbing acts"))
  expect not tab.is_visible(offer)
}

test "it appears at the player's own midnight" {
  tab = open_blank_tab()
  tab.set_time_zone("Asia/Kathmandu")
  tab.visit("/")
  wait(9h + 15m - 2s)
  expect not tab.is_visible(offer)
  wait(3s)
  expect text_of(tab, ".new-day p") == "Bridge 61 is open."

  // A game is dated by that calendar too.
  tab.click("Ask the magpie (3 left)")
  tab.press("enter")
  turn_back(tab)
  expect read_book(tab) == "2027-03-02 60 Little Gruff Turned back 1 0 1"
}

test "it's there as soon as a tab that was hidden overnight is shown" {
  tab = open_tab("/")
  tab.hide()
  wait(24h)
  tab.show()
  expect tab.is_visible(offer)
}

test "it's in sight on a phone that's scrolled down to yesterday's ending" {
  set_time_limit(120s)
  tab = open_game(thrifty_words)
  tab.resize(340, 600)
  tab.focus("Play again")
  expect tab.bounding_box(css("h1")).y < 0.0
  box = tab.bounding_box(offer)
  expect box.y >= 0.0 and box.y + box.height <= 600.0
  expect not tab.overflows_horizontally(css("html"))
}

test "it's offered the day after a win, whether or not the page was left open"
    with Clock = clock_on(9) {
  set_time_limit(120s)
  tab = open_tab("/")
  tab.click("Ask the magpie (3 left)")
  play_magpies_game(tab, 9)
  expect not tab.is_visible(offer)
  wait(24h)
  if each(true, false) { tab.reload() }
  expect tab.is_visible("Little Gruff got the better of the troll!")
  tab.click(offer)
  expect text_of(tab, "header p, header dd") == "Bridge 10 | 1 of 20 | 100"
}

test "a game under way goes on into the next day" with Clock = clock_on(9) {
  tab = open_tab("/")
  play_word(tab, "are")
  wait(24h)
  if each(true, false) { tab.reload() }
  expect not tab.is_visible(offer)
  play_word(tab, "acts")
  expect text_of(tab, "header p, .progress") == "Bridge 9 | Crossing 3 of 20"
}
