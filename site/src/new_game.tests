import test_tabs { BrowserTab, css, open_blank_tab, open_tab }
import ./helpers {
  clock_on, lavish_words, magpies_words, open_game, open_save, play_word, saved_game, start_game,
  store_entry, text_of, turn_back, won,
}
import ./journey { Save }

with test_tabs

test "a new game clears the signboard, the field and the magpie's hints" {
  tab = open_game(lavish_words, count: 3)
  tab.click("Ask the magpie (3 left)")
  start_game(tab, number: 1, goat: :great)
  expect tab.is_visible("Setting out ends the game that you’re in the middle of.")
  tab.click("End the game")
  expect text_of(tab, "header p, header dd") == "Bridge 1 | 1 of 20 | 45"
  expect tab.count(css(".signboard li")) == 0 and tab.is_visible("Ask the magpie (3 left)")
  expect tab.value("Your word") == "" and tab.is_focused("Your word")
}

test "backing out of a new game, or giving it a bad number, leaves the old one alone" {
  tab = open_game(lavish_words, count: 3)
  tab.click("New game")
  tab.click("Great Gruff")
  tab.type("Bridge number", each("", "0", "100000", "troll"))
  tab.click("Set out")
  tab.click("Cancel")
  expect text_of(tab, "header p, header dd") == "Bridge 9 | 4 of 20 | 92"
}

test "a bad bridge number is told how bridges are numbered, until it's mended" {
  tab = open_game()
  tab.click("New game")
  expect tab.count(css("dialog [role=alert]")) == 0
  tab.type("Bridge number", each("", "0", "-3", "100000", "9.5", "troll", "99999999999999999999"))
  tab.click("Set out")
  expect text_of(tab, "dialog [role=alert]") == "Bridges are numbered from 1 to 99999."
  tab.type("Bridge number", " 99999 ")
  expect tab.count(css("dialog [role=alert]")) == 0
  tab.click("Set out")
  expect text_of(tab, "header p") == "Bridge 99999"
}

test "one Enter too many on New game doesn't end the game that's under way" {
  tab = open_game(lavish_words, count: 3)
  tab.press_in("New game", "enter")
  for _ in 0..each(1..=4) { tab.press("enter") }
  tab.reload()
  expect text_of(tab, "header p, header dd") == "Bridge 9 | 4 of 20 | 92"
}

test "a game that hasn't begun is replaced without a question" {
  tab = open_game()
  start_game(tab)
  expect text_of(tab, "header p") == "Bridge 60"
}

test "a first visit is on today's bridge, and the dialog can go back to it" {
  tab = open_tab("/")
  tab.click("New game")
  today = tab.value("Bridge number")
  expect text_of(tab, "header p") == "Bridge {today}"
  tab.click("Surprise me")
  expect tab.value("Bridge number") != today
  tab.click("Today’s")
  expect tab.value("Bridge number") == today
}

test "someone who has finished today's bridge is offered another" {
  tab = open_tab("/")
  turn_back(tab)
  tab.click("Play again")
  expect text_of(tab, "header p") != "Bridge {tab.value("Bridge number")}"
}

test "each goat sets out with his own purse" {
  (goat, coins) = each(("Little Gruff", 100), ("Middle Gruff", 70), ("Great Gruff", 45))
  tab = open_game("are", goat: :middle)
  tab.click("New game")
  tab.click(goat)
  tab.click("Set out")
  tab.click("End the game")
  expect text_of(tab, "header dd") == "1 of 20 | {coins}"
}

// A test's clock starts on 1 March 2027 at 09:00 UTC, when it's still February in Honolulu.
test "today's bridge goes by the player's own date" {
  (zone, number) = each(("Europe/London", 60), ("Pacific/Honolulu", 59))
  tab = open_blank_tab()
  tab.set_time_zone(zone)
  tab.visit("/")
  expect text_of(tab, "header p") == "Bridge {number}"
}

const practice = "This game would be practice, and would win no day or best."

fn says_practice(tab: BrowserTab, number: Str) -> Bool {
  tab.type("Bridge number", number)
  tab.is_visible(practice)
}

test "starting the game under way again is called practice" with Clock = clock_on(9) {
  tab = open_tab("/")
  tab.click("New game")
  expect not says_practice(tab, "9")
  tab.click("Cancel")
  play_word(tab, "ARE")
  tab.click("New game")
  expect tab.is_visible(practice)
  expect not says_practice(tab, "10") and not says_practice(tab, "") and says_practice(tab, "9")
  tab.click("Great Gruff")
  tab.click("Set out")
  expect tab.is_visible("Setting out ends the game that you’re in the middle of. {practice}")
  tab.click("End the game")
  expect text_of(tab, "header p, header .badge, .purse dd") == "Bridge 9 | Practice | 45"
}

test "a bridge that's in the book is called practice, with no question" with Clock = clock_on(9) {
  tab = open_game(magpies_words(9), count: 19)
  play_word(tab, "MEW")
  tab.click("New game")
  expect not says_practice(tab, "10") and says_practice(tab, "9")
  tab.click("Set out")
  expect tab.count(css("dialog")) == 0 and text_of(tab, "header .badge") == "Practice"
}

type Record = absent | readable | damaged

test "New game and its question say practice exactly when the game turns out to be" {
  set_time_limit(120s)
  (words, has_turned_back) = each(
    ("", false),
    ("", true),
    ("are", false),
    ("are", true),
    ("are zorbing", true),
    ("zorbing", false),
  )
  tab = open_save(Save { ..saved_game(words), has_turned_back })
  (number, record) = each((9, Record.absent), (10, :absent), (10, :readable), (10, :damaged))
  match record {
    :absent => {}
    :readable => store_entry(tab, won(10, 1))
    :damaged => tab.store_file("book/10-1", "not json".bytes)
  }

  tab.click("New game")
  was_said = says_practice(tab, "{number}")
  tab.click("Set out")
  if tab.is_visible("End the game") {
    expect tab.is_visible("Setting out ends the game that you’re in the middle of. {practice}")
      == was_said
    tab.click("End the game")
  }

  expect text_of(tab, "header p") == "Bridge {number}"
  expect was_said == (text_of(tab, "header .badge") == "Practice")
}
