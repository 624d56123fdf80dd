// With local storage full, each tab plays its own copy of the game, and only the book is shared.
import test_tabs { BrowserTab, open_tab, wait }
import ./helpers {
  clock_on, fill_local_storage, magpies_words, open_game, play_word, play_words, read_book, text_of,
  turn_back,
}

with test_tabs, Clock = clock_on(9)

const the_win = "2027-01-09 9 Little Gruff Across 20 20 0"

fn expect_the_win_to_count(tab: BrowserTab) {
  expect read_book(tab, ".bests dd").starts_with("20 | Bridge 9 |")
  expect read_book(tab, ".streaks dd") == "1 | 1"
}

test "a second tab's game is entered after the first tab's win, as practice" {
  set_time_limit(120s)
  (first, second) = (open_tab("/"), open_tab("/"))
  fill_local_storage(first)
  play_words(first, magpies_words(9))
  wait(5s)
  play_word(second, "river")
  turn_back(second)
  first.reload()
  expect read_book(first) == "2027-01-09 Practice 9 Little Gruff Turned back 1 0 0 | {the_win}"
  expect_the_win_to_count(first)
}

test "a win stands when a tab that was left behind turns back in the same game" {
  set_time_limit(120s)
  (first, second) = (open_game(magpies_words(9), count: 5), open_tab("/"))
  fill_local_storage(first)
  play_words(first, magpies_words(9).words().list()[5..].join(" "))
  wait(1m)
  turn_back(second)
  expect text_of(second, ".finale .badge") == "Practice"
  first.reload()
  expect read_book(first) == the_win
  expect_the_win_to_count(first)
}
