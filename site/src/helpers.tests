// Games on bridge 9, which is the bridge of 9 January 2027. It demands ER, ST, IN, LS, ID, UR, EA,
// FI, AM, WE, BU, FT, OU, VE, SW, IZ, WH, BY, PH and MW.
import ./goat { Goat }
import ./journey { Save }

// These cost 16 coins in all.
pub const thrifty_words = "are acts bind gals fetid flour fable fabric famine glowed hubbub feinted glutton grooved scowled horizon whether ladybug ketchup workmen"

// These cost 45, which is all that Great Gruff has. The next crossing needs an E, and E is taxed.
pub const lavish_words = "terror street grinning spells divided murmur please stiff clam"

pub fn saved_game(words: Str, count: Int = 20, goat: Goat = :little) -> Save {
  Save { number: 9, goat, words: words.words().list().first_items(count).map(word => "{word}") }
}
