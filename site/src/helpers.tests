// Games on bridge 9, which is the bridge of 9 January 2027. It demands ER, ST, IN, LS, ID, UR, EA,
// FI, AM, WE, BU, FT, OU, VE, SW, IZ, WH, BY, PH and MW.
import clock { FakeClock }
import json
import test_tabs { BrowserTab, css, open_blank_tab }
import time
import ./bridge
import ./entry { Entry }
import ./goat { Goat }
import ./journey { Save }

// These cost 16 coins in all.
pub const thrifty_words = "are acts bind gals fetid flour fable fabric famine glowed hubbub feinted glutton grooved scowled horizon whether ladybug ketchup workmen"

// These cost 45, which is all that Great Gruff has. The next crossing needs an E, and E is taxed.
pub const lavish_words = "terror street grinning spells divided murmur please stiff clam"

// These leave 51 coins, and put up fifteen tolls that OVERWHELMING has to pay at the last crossing.
pub const ill_judged_words = "earl pst cabin belles cinched ruche rare misfit cinnamon powerhouses rebuses forgot momentum veg swag zinging howling bye heap"

// These leave Little Gruff 2 coins after 18 crossings, and many of them pay several tolls.
pub const costly_words =
  "river stone line salt bird four bean fish mask weed bulb fort hour vine swan prize when baby"

// The magpie's games on bridges 8 to 11, which cost 12, 20, 16 and 14.
pub table magpies_words(number: Int) -> Str {
  8    => "bur able ears face faint feels felts frump fewest fidget glycol gender grownup grubbed hospice horizon wingmen jinxing jukebox gazette"
  9    => "are acts bind gals fetid flour fable fabric famine glowed hubbub feinted glutton grooved newsmen horizon watched ladybug ketchup mew"
  10   => "ace able akin beat bacon faces flaps farms grubby fights finked filthy gothic fiercer geology gauzier jagging whizzed showmen homebody"
  11   => "ani ate acre band fast font felon feint flows glebe famous geyser geeked micros lockbox swimsuit psyched midwives perplex parkway"
  else => panic("her game on that bridge isn't written out")
}

pub fn saved_game(words: Str, count: Int = 20, goat: Goat = :little) -> Save {
  Save { number: 9, goat, words: words.words().list().first_items(count).map(word => "{word}") }
}

pub fn january(day: Int) -> time.Date {
  time.Date.of(2027, 1, 1)?.plus_days(day - 1) else panic("not a date")
}

pub fn clock_on(day: Int) -> FakeClock { FakeClock { ms: (january(day).start_of_day() + 9h).ms() } }

// A first try that got across on the bridge's own day.
pub fn won(number: bridge.Number, order: Int) -> Entry {
  Entry {
    id: "{number}-{order}",
    order,
    day: january(number),
    number,
    goat: :little,
    outcome: :across,
    words: saved_game(thrifty_words).words,
    paid: 16,
    hints: 0,
    is_practice: false,
  }
}

pub fn open_game(words: Str = "", count: Int = 20, goat: Goat = :little) -> BrowserTab {
  open_save(saved_game(words, count: count, goat: goat))
}

pub fn open_save(save: Save) -> BrowserTab {
  tab = open_blank_tab()
  tab.store(:local, "journey", json.encode(save))
  tab.visit("/")
  tab
}

// Saves as another tab would, but this one isn't told.
pub fn save_unheard(tab: BrowserTab, save: Save) {
  tab.store(:local, "journey", json.encode(save), is_heard: false)
}

// Stores an entry as another tab would.
pub fn store_entry(tab: BrowserTab, entry: Entry) {
  tab.store_file("book/{entry.id}", json.encode(entry).bytes)
}

// No game can be saved after this, and no tab hears from another, but the book can still be stored.
// It has to come before the page's first move, which stores a key that a test can't measure.
pub fn fill_local_storage(tab: BrowserTab) {
  used = tab.stored_keys(:local).sum(key => key.size + (tab.stored(:local, key)?.size else 0))
  tab.store(:local, "x", "x".repeat(5 * 1024 * 1024 - used - 1))
}

pub fn turn_back(tab: BrowserTab) {
  tab.click("Turn back")
  tab.click("End the game")
}

// Sets out from New game, with its own suggestion for a bridge or goat that's left out. If a game
// is under way, the caller has to answer the question.
pub fn start_game(tab: BrowserTab, number: Int? = none, goat: Goat? = none) {
  tab.click("New game")
  if goat is some(chosen) { tab.click(chosen.title) }
  if number is some(chosen) { tab.type("Bridge number", "{chosen}") }
  tab.click("Set out")
}

// Opens the book, reads what the selector matches there, and closes it.
pub fn read_book(tab: BrowserTab, selector: Str = ".games tbody tr:has(.row-link)") -> Text {
  tab.click("Toll book")
  text = text_of(tab, "dialog {selector}")
  tab.click("Close")
  text
}

pub fn read_streaks(tab: BrowserTab) -> Text { read_book(tab, ".streaks dd") }

pub fn read_bests(tab: BrowserTab) -> Text { read_book(tab, ".bests dd") }

pub fn play_word(tab: BrowserTab, word: Str) {
  tab.type("Your word", word)
  tab.press_in("Your word", "enter")
}

pub fn play_words(tab: BrowserTab, words: Str) {
  for word in words.words() { play_word(tab, word) }
}

// Plays the magpie's game on the bridge that's showing.
pub fn play_magpies_game(tab: BrowserTab, number: Int) {
  expect text_of(tab, "header p") == "Bridge {number}"
  play_words(tab, magpies_words(number))
}

// The bridge, any mark of practice, the crossing and the purse.
pub fn heading(tab: BrowserTab) -> Text { text_of(tab, ".page > header :is(p, .badge, dd)") }

// The text of each element that the selector matches, with bars between them.
pub fn text_of(tab: BrowserTab, selector: Str) -> Text { tab.texts(css(selector)).join(" | ") }
