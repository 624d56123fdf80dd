import test_tabs { BrowserTab, css }
import ./helpers { ill_judged_words, open_game, play_word, text_of, thrifty_words }

with test_tabs

fn ledger_column(tab: BrowserTab, number: Int) -> Text {
  text_of(tab, ".ledger tbody :is(td, th):nth-child({number})")
}

test "the ledger lists each crossing, newest first, and a new toll leaves the old ones alone" {
  tab = open_game("terror street")
  expect ledger_column(tab, 4) == "2 | 0"
  play_word(tab, "grinning")
  expect ledger_column(tab, 1) == "3 | 2 | 1"
  expect ledger_column(tab, 2) == "GRINNING | STREET | TERROR"
  expect ledger_column(tab, 3) == "Growl Rate 2, Echo Tax 4 | Growl Rate 2 | None"
  expect ledger_column(tab, 4) == "6 | 2 | 0"
  expect ledger_column(tab, 5) == "Clatter Charge | Echo Tax | Growl Rate"
  expect ledger_column(tab, 6) == ""
  tab.click("Turn back")
  tab.click("End the game")
  expect ledger_column(tab, 6) == "ANI for 0 | ITS for 0 | Yours"
}

test "the ledger sorts by number and by price as numbers" {
  tab = open_game("river stone pin seals idea four tea fish camel web bun often you")
  expect ledger_column(tab, 1).starts_with("13 | 12 | 11 | 10 | 9 |")
  tab.click("Paid")
  expect ledger_column(tab, 4).ends_with("| 7 | 7 | 8 | 11")
}

test "hindsight credits a word that cost something, if nothing was cheaper" {
  tab = open_game(thrifty_words)
  expect ledger_column(tab, 4).starts_with("2 | 2 | 4 |")
  expect ledger_column(tab, 6).starts_with("NEWSMEN for 0 | Yours | Yours |")
}

test "hindsight points out a saving of a single coin" {
  tab = open_game(ill_judged_words, count: 11)
  play_word(tab, "buffet")
  tab.click("Turn back")
  tab.click("End the game")
  expect ledger_column(tab, 4).starts_with("1 |")
  expect ledger_column(tab, 6).starts_with("FAT for 0 |")
}

test "a phone shows every charge, toll and cheapest word, with none cut off" {
  set_time_limit(120s)
  tab = open_game("{ill_judged_words} overwhelming")
  wide = text_of(tab, ".ledger .detail")
  tab.resize(340, 800)
  expect text_of(tab, ".ledger .detail") == wide and tab.count(css(".ledger .cheapest")) == 20
  frame = tab.bounding_box(css(".ledger"))
  for box in tab.bounding_boxes(css(".ledger :is(.word, .coins, .detail)")) {
    expect box.width > 0.0 and box.x + box.width <= frame.x + frame.width
  }
}
