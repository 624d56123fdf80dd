// The toll book's cases, as its owner gave them. Each is played on the page.
import test_tabs { BrowserTab, css, open_tab, wait }
import ./helpers {
  clock_on, costly_words, magpies_words, open_game, play_magpies_game, play_word, play_words,
  read_bests, read_book, read_streaks, start_game, text_of, turn_back,
}

with test_tabs, Clock = clock_on(9)

const offer = "Start today’s bridge"
const first_entry = "2027-01-09 9 Little Gruff Across 20 20 1"

// These beat the magpie's price, and tie with her game on bridge 8.
const twelve_coins_on_11 = "ani ate acre band fast font felon feint flows glebe famous geyser gelded rictus lockbox swimsuit psyched midwives perplex parkway"

fn third_line(tab: BrowserTab) -> Text {
  tab.click("Copy result")
  tab.copied()?.lines().get(2) else ""
}

fn after_case_1() -> BrowserTab {
  tab = open_tab("/")
  tab.click("Ask the magpie (3 left)")
  play_magpies_game(tab, 9)
  tab
}

test "1: a first try is a new best, and is entered once" {
  set_time_limit(120s)
  tab = after_case_1()
  expect text_of(tab, ".figures div:nth-child(2), .standing div")
    == "Paid 20 | Hints used 1 | Magpie’s price 20 | Streak 1"
  expect text_of(tab, ".badge") == "New best"
  expect third_line(tab) == "First try, 1 hint. The magpie pays 20."
  tab.reload()
  tab.reload()
  for it in [tab, open_tab("/")] {
    expect read_book(it) == first_entry
    expect read_bests(it) == "20 | Bridge 9 | 1 hint | No best yet | No best yet"
  }
}

test "2: practice is marked throughout, and is no best" {
  set_time_limit(120s)
  tab = after_case_1()
  start_game(tab, number: 9)
  words = """
    ARE SWOT NAIF FLUSH DIVOT UDDER REPAYS FISHES DAMPER WEIGHTY DUSTBIN FATUOUS CUTOFFS REVELED
    BEESWAX ZONKING HACKSAW PUBERTY HOMESPUN SOMEHOW
    """
  for word in words.words() {
    expect text_of(tab, ".badge") == "Practice"
    play_word(tab, word)
  }

  expect text_of(tab, ".badge") == "Practice | Practice"
  expect read_bests(tab) == "20 | Bridge 9 | 1 hint | No best yet | No best yet"
  expect third_line(tab) == "Practice, 0 hints. The magpie pays 20."
  expect read_book(tab) == "2027-01-09 Practice 9 Little Gruff Across 20 4 0 | {first_entry}"
}

test "3: giving up uses the first try, but only after a yes" {
  set_time_limit(120s)
  tab = open_tab("/")
  play_words(tab, "RIVER STONE LINE SALT BIRD FOUR")
  start_game(tab, number: 9, goat: :great)
  tab.click("Keep trying")
  tab.click("Cancel")
  expect read_book(tab) == "" and text_of(tab, ".progress") == "Crossing 7 of 20"
  start_game(tab, number: 9, goat: :great)
  tab.click("End the game")
  expect read_book(tab) == "2027-01-09 9 Little Gruff Given up 6 3 0"
  play_magpies_game(tab, 9)
  expect text_of(tab, ".finale :is(h2, .badge)")
    == "Great Gruff got the better of the troll! | Practice"
  expect read_bests(tab) == "No best yet | No best yet | No best yet"
    and read_streaks(tab) == "0 | 0"
}

test "4: turning back is entered only after a crossing, and its charges can be looked up" {
  set_time_limit(120s)
  tab = open_tab("/")
  turn_back(tab)
  expect read_book(tab) == ""
  start_game(tab, number: 9)
  play_words(tab, costly_words)
  turn_back(tab)
  expect read_book(tab) == "2027-01-09 9 Little Gruff Turned back 18 98 0"
  expect text_of(tab, ".standing div") == "Hints used 0 | Magpie’s price 20 | Streak 0"
  start_game(tab, number: 10)
  play_word(tab, "ACE")
  tab.click("Toll book")
  tab.click("2027-01-09")
  expect tab.texts(css(".past-game tbody tr")).first_where(row => row.starts_with("11 "))
    == "11 BULB Round Trip Fare 5, Four-Letter Fine 3, Thud Duty 2, Hermit Tax 2 12 Spit Tax"
  tab.click("Close")
  expect text_of(tab, "header p, .progress") == "Bridge 10 | Crossing 2 of 20"
}

test "5 and 6: a streak lapses, and yesterday's bridge can mend it" with Clock = clock_on(8) {
  set_time_limit(120s)
  tab = open_tab("/")
  tab.click("Ask the magpie (3 left)")
  play_magpies_game(tab, 8)
  wait(24h)
  tab.click(offer)
  play_magpies_game(tab, 9)
  expect read_streaks(tab) == "2 | 2" and read_bests(tab).starts_with("12 | Bridge 8 | 1 hint |")
  wait(24h)
  expect read_streaks(tab) == "2 | 2"
  wait(24h)
  expect read_streaks(tab) == "0 | 2"

  tab.click(offer)
  play_words(tab, twelve_coins_on_11)
  expect text_of(tab, ".badge") == "New best" and text_of(tab, ".standing dd") == "0 | 14 | 1"
  expect read_bests(tab).starts_with("12 | Bridge 11 | 0 hints |")
  is_late = each(false, true)
  if is_late { wait(24h) }
  start_game(tab, number: 10)
  play_magpies_game(tab, 10)
  expect read_streaks(tab) == if is_late { "1 | 2" } else { "4 | 4" }
}

test "7: the next day offers its bridge, whether or not the page was left open" {
  set_time_limit(120s)
  tab = after_case_1()
  expect not tab.is_visible(offer)
  wait(24h)
  if each(true, false) { tab.reload() }
  expect tab.is_visible("Little Gruff got the better of the troll!")
  tab.click(offer)
  expect text_of(tab, "header p, header dd") == "Bridge 10 | 1 of 20 | 100"
}

test "7: a game under way goes on into the next day" {
  tab = open_tab("/")
  play_word(tab, "are")
  wait(24h)
  if each(true, false) { tab.reload() }
  expect not tab.is_visible(offer)
  play_word(tab, "acts")
  expect text_of(tab, "header p, .progress") == "Bridge 9 | Crossing 3 of 20"
}

test "8: a game from before there was a book is dated when it's found" with Clock = clock_on(20) {
  tab = open_game(magpies_words(9))
  for _ in 0..2 {
    expect read_book(tab) == "2027-01-20 9 Little Gruff Across 20 20 0"
    expect read_bests(tab).starts_with("20 | Bridge 9 |") and read_streaks(tab) == "0 | 0"
    wait(24h)
    tab.reload()
  }
}
