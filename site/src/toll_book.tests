import test_tabs { BrowserTab, css, open_tab, wait }
import ./helpers {
  clock_on, costly_words, ill_judged_words, january, lavish_words, open_game, play_word, play_words,
  read_book, saved_game, start_game, store_entry, text_of, thrifty_words, turn_back, won,
}

with test_tabs

test "an empty book says so" {
  tab = open_game()
  tab.click("Toll book")
  expect tab.has_text(css(".games"), "None yet. A game is entered here when it ends.")
  expect text_of(tab, ".bests dd") == "No best yet | No best yet | No best yet"
}

test "the book lists its games newest first, with each goat's best" {
  tab = open_game(lavish_words, count: 8, goat: :great)
  store_entry(tab, Entry { ..won(3, 2), paid: 5 })
  store_entry(tab, Entry { ..won(3, 1), goat: :middle, hints: 2 })
  store_entry(tab, Entry { ..won(2, 3), paid: 30, hints: 1 })
  play_word(tab, "clam")
  tab.click("Open the toll book")
  expect tab.texts(css(".games tbody tr")) == [
    "2027-03-01 9 Great Gruff Stranded 9 45 0",
    "2027-01-02 2 Little Gruff Across 20 30 1",
    "2027-01-03 Practice 3 Little Gruff Across 20 5 0",
    "2027-01-03 3 Middle Gruff Across 20 16 2",
  ]
  expect tab.texts(css(".bests dl div")) == [
    "Little Gruff 30 Bridge 2 1 hint",
    "Middle Gruff 16 Bridge 3 2 hints",
    "Great Gruff No best yet",
  ]
}

test "choosing a game shows its ledger, and changes nothing in the one under way" {
  tab = open_game("terror street")
  store_entry(tab, won(9, 1))
  tab.type("Your word", "grin")
  save = tab.stored(:local, "journey")
  tab.click("Toll book")
  tab.click("2027-01-09")
  expect text_of(tab, ".past-game > :is(h3, p)")
    == "Bridge 9, 2027-01-09 | Little Gruff. Across, with 20 crossings, 16 coins paid and 0 hints."
  expect tab.texts(css(".past-game .word")).reversed().join(" ") == thrifty_words.upper_ascii()
  expect tab.count(css(".cheapest")) == 0
  tab.click("Back to all games")
  expect tab.is_focused("2027-01-09")
  tab.press("escape")
  expect tab.stored(:local, "journey") == save
  expect tab.value("Your word") == "grin" and tab.is_focused("Your word")
}

test "a game with a word that this version doesn't know is listed, and says what's missing" {
  tab = open_game()
  store_entry(tab, Entry { ..won(9, 1), words: ["are", "zorbsting"] })
  tab.click("Toll book")
  tab.click("2027-01-09")
  expect tab.is_visible("This version of the page can’t show all its words. Try reloading.")
}

test "the book and a game in it fit a phone and a tablet" {
  set_time_limit(120s)
  tab = open_game()
  for order in 1..=30 {
    store_entry(tab, Entry {
      ..won(9, order),
      number: 99_999,
      goat: :middle,
      outcome: :turned_back,
    })
  }

  store_entry(tab, Entry {
    ..won(9, 31),
    day: january(10),
    words: saved_game("{ill_judged_words} overwhelming").words,
  })

  width = each(340, 760)
  tab.resize(width, 800)
  tab.click("Toll book")
  expect_to_fit(tab, width)
  tab.click("2027-01-10")
  expect_to_fit(tab, width)
}

fn expect_to_fit(tab: BrowserTab, width: Int) {
  frame = tab.bounding_box(css("dialog"))
  expect frame.x >= 0.0 and frame.x + frame.width <= F64(width)
  expect not tab.overflows_horizontally(css("dialog"))
  for box in tab.bounding_boxes(css("dialog :is(td, button)")) {
    expect box.x + box.width <= frame.x + frame.width
  }
}

// A test's clock starts on 1 March 2027 at 09:00 UTC, which is the day of bridge 60.
test "the book's streak keeps up with the date while it's open" {
  tab = open_game()
  for number in [54, 55, 56, 58, 59] { store_entry(tab, won(number, number)) }
  tab.click("Toll book")
  wait(15h - 2s)
  expect text_of(tab, ".streaks dl div") == "Streak 2 | Longest 3"
  wait(3s)
  expect text_of(tab, ".streaks dl div") == "Streak 0 | Longest 3"
}

test "a book of 2,000 games draws one page at a time, and can reach the oldest" {
  set_time_limit(120s)
  tab = open_game()
  for number in 1..=2000 { store_entry(tab, won(number, number)) }
  tab.reload()
  tab.click("Toll book")
  expect tab.count(css(".row-link")) == 25 and text_of(tab, ".streaks dd") == "60 | 60"
  tab.click(css("dialog nav button", text: "80"))
  tab.click("2027-01-01")
  tab.click("Back to all games")
  expect tab.texts(css(".row-link")).last() == "2027-01-01"
}

test "a game that's turned back is entered only after a crossing, with its charges"
    with Clock = clock_on(9) {
  set_time_limit(120s)
  tab = open_tab("/")
  turn_back(tab)
  expect read_book(tab) == ""
  start_game(tab, number: 9)
  play_words(tab, costly_words)
  turn_back(tab)
  expect read_book(tab) == "2027-01-09 9 Little Gruff Turned back 18 98 0"
  expect text_of(tab, ".standing div") == "Hints used 0 | Magpie’s price 20 | Streak 0"
  start_game(tab, number: 10)
  play_word(tab, "ACE")
  tab.click("Toll book")
  tab.click("2027-01-09")
  expect tab.texts(css(".past-game tbody tr")).first_where(row => row.starts_with("11 "))
    == "11 BULB Round Trip Fare 5, Four-Letter Fine 3, Thud Duty 2, Hermit Tax 2 12 Spit Tax"
  tab.click("Close")
  expect text_of(tab, "header p, .progress") == "Bridge 10 | Crossing 2 of 20"
}
