import test_tabs { BrowserTab, css }
import ./helpers {
  costly_words, ill_judged_words, open_game, play_word, play_words, text_of, thrifty_words,
  turn_back,
}

with test_tabs

fn ledger_column(tab: BrowserTab, number: Int) -> Text {
  text_of(tab, ".ledger tbody :is(td, th):nth-child({number})")
}

test "the ledger lists each crossing, newest first, and a new toll leaves the old ones alone" {
  tab = open_game("terror street")
  expect ledger_column(tab, 4) == "2 | 0"
  play_word(tab, "grinning")
  expect ledger_column(tab, 1) == "3 | 2 | 1"
  expect ledger_column(tab, 2) == "GRINNING | STREET | TERROR"
  expect ledger_column(tab, 3) == "Growl Rate 2, Echo Tax 4 | Growl Rate 2 | None"
  expect ledger_column(tab, 4) == "6 | 2 | 0"
  expect ledger_column(tab, 5) == "Clatter Charge | Echo Tax | Growl Rate"
  expect ledger_column(tab, 6) == ""
  turn_back(tab)
  expect ledger_column(tab, 6) == "ANI for 0 | ITS for 0 | Yours"
}

test "the ledger sorts by number and by price as numbers" {
  tab = open_game("river stone pin seals idea four tea fish camel web bun often you")
  expect ledger_column(tab, 1).starts_with("13 | 12 | 11 | 10 | 9 |")
  tab.click("Paid")
  expect ledger_column(tab, 4).ends_with("| 7 | 7 | 8 | 11")
}

test "the ledger sorts by word either way, and each row keeps its own charges" {
  tab = open_game()
  play_words(tab, "TERROR STREET GRINNING SPELLS")
  tab.click("Word")
  expect ledger_column(tab, 2) == "GRINNING | SPELLS | STREET | TERROR"
  expect ledger_column(tab, 3)
    == "Growl Rate 2, Echo Tax 4 | Echo Tax 4, Clatter Charge 3 | Growl Rate 2 | None"
  tab.click("Word")
  expect ledger_column(tab, 2) == "TERROR | STREET | SPELLS | GRINNING"
  expect ledger_column(tab, 3)
    == "None | Growl Rate 2 | Echo Tax 4, Clatter Charge 3 | Growl Rate 2, Echo Tax 4"
}

test "hindsight credits a word that cost something, if nothing was cheaper" {
  tab = open_game(thrifty_words)
  expect ledger_column(tab, 4).starts_with("2 | 2 | 4 |")
  expect ledger_column(tab, 6).starts_with("NEWSMEN for 0 | Yours | Yours |")
}

test "hindsight points out a saving of a single coin" {
  tab = open_game(ill_judged_words, count: 11)
  play_word(tab, "buffet")
  turn_back(tab)
  expect ledger_column(tab, 4).starts_with("1 |")
  expect ledger_column(tab, 6).starts_with("FAT for 0 |")
}

test "a phone shows every charge, toll and cheapest word, with none cut off" {
  set_time_limit(120s)
  tab = open_game("{ill_judged_words} overwhelming")
  wide = text_of(tab, ".ledger .detail")
  tab.resize(340, 800)
  expect text_of(tab, ".ledger .detail") == wide and tab.count(css(".ledger .cheapest")) == 20
  frame = tab.bounding_box(css(".ledger"))
  for box in tab.bounding_boxes(css(".ledger :is(.word, .coins, .detail)")) {
    expect box.width > 0.0 and box.x + box.width <= frame.x + frame.width
  }
}

// A box round text that takes two lines is twice as high as one round the word "None".
fn expect_whole_charges(tab: BrowserTab, ledger: Str) {
  line = tab.bounding_boxes(css("{ledger} .charge", text: "None"))[0].height
  frame = tab.bounding_box(css("{ledger} :has(> table)"))
  for box in tab.bounding_boxes(css("{ledger} .charge")) { expect box.height < 1.5 * line }
  for box in tab.bounding_boxes(css("{ledger} :is(table, .word, .coins, .detail, .charge)")) {
    expect box.width > 0.0 and box.x >= frame.x and box.x + box.width <= frame.x + frame.width
  }

  expect not tab.overflows_horizontally(css("html"))
}

test "a charge's name and amount share a line, at the ending and in the book" {
  set_time_limit(120s)
  tab = open_game(costly_words)
  turn_back(tab)
  for ledger in ["main .ledger", "dialog .ledger"] {
    if ledger == "dialog .ledger" {
      tab.click("Toll book")
      tab.click(css(".row-link"))
    }

    for width in [340, 390, 1000, 1280] {
      tab.resize(width, 800)
      expect tab.texts(css("{ledger} tbody tr:nth-child(3) .charge")).has("Silent E Surcharge 3")
      expect tab.texts(css("{ledger} tbody tr:nth-child(1) .charge")).has("Spit Tax 4")
      expect_whole_charges(tab, ledger)
    }
  }
}

test "whole charges leave room for the other columns on a tablet and a small laptop" {
  set_time_limit(120s)
  tab = open_game("{ill_judged_words} overwhelming")
  for width in [740, 1024, 1280] {
    tab.resize(width, 700)
    expect_whole_charges(tab, ".ledger")
  }
}
