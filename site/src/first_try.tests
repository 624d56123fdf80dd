// How the page marks a bridge's first try, and the practice games that come after it.
import test_tabs { BrowserTab, open_tab }
import ./helpers {
  clock_on, play_magpies_game, play_word, play_words, read_bests, read_book, read_streaks,
  start_game, text_of,
}

with test_tabs, Clock = clock_on(9)

const first_entry = "2027-01-09 9 Little Gruff Across 20 20 1"

fn third_line(tab: BrowserTab) -> Text {
  tab.click("Copy result")
  tab.copied()?.lines().get(2) else ""
}

// Gets across today's bridge for 20 coins, with one hint.
fn after_a_first_try() -> BrowserTab {
  tab = open_tab("/")
  tab.click("Ask the magpie (3 left)")
  play_magpies_game(tab, 9)
  tab
}

test "a first try is a new best, and is entered once" {
  set_time_limit(120s)
  tab = after_a_first_try()
  expect text_of(tab, ".figures div:nth-child(2), .standing div")
    == "Paid 20 | Hints used 1 | Magpie’s price 20 | Streak 1"
  expect text_of(tab, ".badge") == "New best"
  expect third_line(tab) == "First try, 1 hint. The magpie pays 20."
  tab.reload()
  tab.reload()
  for it in [tab, open_tab("/")] {
    expect read_book(it) == first_entry
    expect read_bests(it) == "20 | Bridge 9 | 1 hint | No best yet | No best yet"
  }
}

test "practice is marked throughout, and is no best" {
  set_time_limit(120s)
  tab = after_a_first_try()
  start_game(tab, number: 9)
  words = """
    ARE SWOT NAIF FLUSH DIVOT UDDER REPAYS FISHES DAMPER WEIGHTY DUSTBIN FATUOUS CUTOFFS REVELED
    BEESWAX ZONKING HACKSAW PUBERTY HOMESPUN SOMEHOW
    """
  for word in words.words() {
    expect text_of(tab, ".badge") == "Practice"
    play_word(tab, word)
  }

  expect text_of(tab, ".badge") == "Practice | Practice"
  expect read_bests(tab) == "20 | Bridge 9 | 1 hint | No best yet | No best yet"
  expect third_line(tab) == "Practice, 0 hints. The magpie pays 20."
  expect read_book(tab) == "2027-01-09 Practice 9 Little Gruff Across 20 4 0 | {first_entry}"
}

test "giving up uses the first try, but only after a yes" {
  set_time_limit(120s)
  tab = open_tab("/")
  play_words(tab, "RIVER STONE LINE SALT BIRD FOUR")
  start_game(tab, number: 9, goat: :great)
  tab.click("Keep trying")
  tab.click("Cancel")
  expect read_book(tab) == "" and text_of(tab, ".progress") == "Crossing 7 of 20"
  start_game(tab, number: 9, goat: :great)
  tab.click("End the game")
  expect read_book(tab) == "2027-01-09 9 Little Gruff Given up 6 3 0"
  play_magpies_game(tab, 9)
  expect text_of(tab, ".finale :is(h2, .badge)")
    == "Great Gruff got the better of the troll! | Practice"
  expect read_bests(tab) == "No best yet | No best yet | No best yet"
    and read_streaks(tab) == "0 | 0"
}
