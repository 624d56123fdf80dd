// Games on bridge 9, which is the bridge of 9 January 2027. It demands ER, ST, IN, LS, ID, UR, EA,
// FI, AM, WE, BU, FT, OU, VE, SW, IZ, WH, BY, PH and MW.
import json
import test_tabs { BrowserTab, css, open_blank_tab }
import ./goat { Goat }
import ./journey { Save }

// These cost 16 coins in all.
pub const thrifty_words = "are acts bind gals fetid flour fable fabric famine glowed hubbub feinted glutton grooved scowled horizon whether ladybug ketchup workmen"

// These cost 45, which is all that Great Gruff has. The next crossing needs an E, and E is taxed.
pub const lavish_words = "terror street grinning spells divided murmur please stiff clam"

// These leave 51 coins, and put up fifteen tolls that OVERWHELMING has to pay at the last crossing.
pub const ill_judged_words = "earl pst cabin belles cinched ruche rare misfit cinnamon powerhouses rebuses forgot momentum veg swag zinging howling bye heap"

pub fn saved_game(words: Str, count: Int = 20, goat: Goat = :little) -> Save {
  Save { number: 9, goat, words: words.words().list().first_items(count).map(word => "{word}") }
}

pub fn open_game(words: Str = "", count: Int = 20, goat: Goat = :little) -> BrowserTab {
  open_save(saved_game(words, count: count, goat: goat))
}

pub fn open_save(save: Save) -> BrowserTab {
  tab = open_blank_tab()
  tab.store(:local, "journey", json.encode(save))
  tab.visit("/")
  tab
}

// Saves as another tab would, but this one isn't told.
pub fn save_unheard(tab: BrowserTab, save: Save) {
  tab.store(:local, "journey", json.encode(save), is_heard: false)
}

pub fn play_word(tab: BrowserTab, word: Str) {
  tab.type("Your word", word)
  tab.press_in("Your word", "enter")
}

// The text of each element that the selector matches, with bars between them.
pub fn text_of(tab: BrowserTab, selector: Str) -> Text { tab.texts(css(selector)).join(" | ") }
