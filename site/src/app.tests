import test_tabs { BrowserTab, css, open_tab }
import ./helpers { lavish_words, open_game, play_word, text_of, thrifty_words }

with test_tabs

test "a first visit starts at the first crossing, which is free" {
  tab = open_tab("/")
  expect text_of(tab, "header dd") == "1 of 20 | 100"
  expect tab.is_focused("Your word")
  expect tab.is_visible("The first crossing is free.")
  expect tab.is_visible("None yet.")
}

test "a crossing brings new letters and a new toll" {
  tab = open_game()
  expect text_of(tab, ".letter") == "E | R"
  tab.type("Your word", " Terror ")
  tab.click("Cross for free")
  expect text_of(tab, "header dd") == "2 of 20 | 100"
  expect text_of(tab, ".letter") == "S | T"
  expect text_of(tab, ".signboard li span:not(.coins)") == "Growl Rate | each R"
  expect text_of(tab, ".signboard .coins") == "2"
  expect tab.value("Your word") == "" and tab.is_focused("Your word")
}

test "every charge is itemized before the player commits, and that's what is taken" {
  tab = open_game(lavish_words, count: 3)
  tab.type("Your word", "scrollers")
  expect text_of(tab, ".bill .title") == "Growl Rate | Echo Tax | Clatter Charge"
  expect text_of(tab, ".bill .wording")
    == "each R | each double letter | starts with two consonants"
  expect text_of(tab, ".bill .sum") == "2 × 2 | 1 × 4 | 1 × 3"
  expect text_of(tab, ".bill mark") == "R | R | L | L | S | C"
  tab.type("Your word", "rollers")
  expect text_of(tab, ".bill li .coins") == "4 | 4"
  expect text_of(tab, ".bill dd") == "8 | 84"
  expect text_of(tab, ".signboard .charged .title") == "Growl Rate | Echo Tax"
  expect text_of(tab, ".purse dd") == "92"
  tab.click("Pay 8 and cross")
  expect text_of(tab, ".purse dd") == "84"
}

test "a demanded letter lights up once the word has it" {
  tab = open_game()
  tab.type("Your word", "rob")
  expect text_of(tab, ".letter.used") == "R"
}

test "a word that's refused stays in the field with a reason, and costs nothing" {
  tab = open_game("rest")
  (word, reason) = each(
    ("", "Type a word. You’ll see the bill before you pay."),
    ("café", "One word, please, in the letters A to Z."),
    ("st op", "One word, please, in the letters A to Z."),
    ("ram", "It still needs S and T."),
    ("goat", "It still needs S."),
    ("st", "It needs three letters or more."),
    ("stoatz", "That isn’t in the troll’s dictionary."),
    ("REST", "You’ve played that one already."),
  )
  play_word(tab, word)
  expect text_of(tab, "#verdict.rebuffed") == reason
  expect tab.value("Your word") == word
  expect text_of(tab, "header dd") == "2 of 20 | 100"
  tab.type("Your word", "stoat")
  expect text_of(tab, "#verdict:not(.rebuffed)") == "The troll will take that."
}

test "a word that costs more than the purse holds is refused" {
  tab = open_game(lavish_words, count: 8, goat: :great)
  play_word(tab, "blame")
  expect text_of(tab, "#verdict") == "You’re 1 coin short for that one."
  expect text_of(tab, ".bill dt") == "Total | Short by"
  expect text_of(tab, ".bill dd") == "4 | 1"
  expect text_of(tab, "header dd") == "9 of 20 | 3"
}

test "pressing Enter twice makes one crossing" {
  tab = open_game()
  play_word(tab, "rest")
  tab.press("enter")
  expect text_of(tab, ".progress dd") == "2 of 20"
}

test "a game outlasts a reload" {
  tab = open_game(thrifty_words, count: 8)
  play_word(tab, "famine")
  tab.reload()
  expect text_of(tab, "header dd") == "10 of 20 | 98"
  expect tab.count(css(".signboard li")) == 9
}

test "two tabs take turns at one game, and each bill keeps up" {
  first = open_game()
  second = open_tab("/")
  second.type("Your word", "street")
  play_word(first, "terror")
  second.click("Pay 2 and cross")
  expect text_of(first, "header dd") == "3 of 20 | 98"
}

test "the game goes on when the browser can't save it" {
  tab = open_game()
  tab.set_storage_full(true)
  play_word(tab, "terror")
  play_word(tab, "street")
  expect text_of(tab, "header dd") == "3 of 20 | 98"
}

test "the picture has a plank for each toll, a coin for each one paid, and the goat on his bank" {
  tab = open_game(lavish_words, count: 3)
  expect tab.count(css(".plank")) == 3 and tab.count(css(".hoarded")) == 8
  expect tab.count(css(".traveler.east")) == 1 and tab.count(css(".traveler.crossing")) == 0
  play_word(tab, "spells")
  expect tab.count(css(".plank")) == 4 and tab.count(css(".hoarded")) == 15
  expect tab.count(css(".payment.from-east circle")) == 7
  expect tab.count(css(".traveler.east")) == 0 and tab.count(css(".traveler.crossing")) == 1
}

test "the troll announces each toll with the words that gave him the idea" {
  tab = open_game("terror")
  play_word(tab, "street")
  expect text_of(tab, ".speech em") == "TERROR, STREET… Must you say every letter twice?"
  expect text_of(tab, ".speech strong") == "New toll: 4 coins for each double letter."
}

test "the troll gloats over a taxed word and sulks over a free one" {
  tab = open_game("terror")
  (word, mood) = each(("str", "watching"), ("street", "gloating"), ("stop", "sulking"))
  tab.type("Your word", word)
  expect tab.count(css(".troll.{mood}")) == 1
}

test "the notebook ranks the unused tolls by what they would have earned" {
  tab = open_game("terror")
  expect text_of(tab, ".notebook h2") == "The troll is eyeing"
  expect text_of(tab, ".notebook strong") == "Echo Tax | Latecomer’s Fine | Half-Dozen Duty"
  expect text_of(tab, ".notebook .coins") == "4 | 3 | 3"
}

test "the notebook foretells the toll that a word will bring on" {
  tab = open_game("terror")
  tab.type("Your word", "twists")
  expect text_of(tab, ".notebook h2") == "After twists, he’ll post"
  expect text_of(tab, ".notebook .chosen strong") == "Latecomer’s Fine"
  expect text_of(tab, ".notebook .coins") == "6 | 6 | 4"
  tab.click("Cross for free")
  expect text_of(tab, ".signboard .newest .title") == "Latecomer’s Fine"
}

test "the magpie writes in the cheapest word, and remembers it after a reload" {
  tab = open_game("are")
  tab.click("Ask the magpie (3 left)")
  expect tab.value("Your word") == "acts" and tab.is_focused("Your word")
  expect text_of(tab, ".progress dd") == "2 of 20"
  tab.reload()
  tab.click("ACTS")
  tab.click("Cross for free")
  expect tab.is_visible("Ask the magpie (2 left)")
}

test "the magpie flies off after three hints" {
  tab = open_game()
  for left in reverse 1..=3 {
    tab.click("Ask the magpie ({left} left)")
    tab.press("enter")
  }

  expect text_of(tab, "header dd") == "4 of 20 | 100"
  expect tab.is_disabled("The magpie has flown") and tab.count(css(".perch.flown")) == 1
}

test "a new game clears the signboard, the field and the magpie's hints" {
  tab = open_game(lavish_words, count: 3)
  tab.click("Ask the magpie (3 left)")
  tab.click("New game")
  expect tab.is_visible("Setting out ends the game that you’re in the middle of.")
  tab.click("Great Gruff")
  tab.type("Bridge number", "1")
  tab.click("Set out")
  expect text_of(tab, "header p, header dd") == "Bridge 1 | 1 of 20 | 45"
  expect tab.count(css(".signboard li")) == 0 and tab.is_visible("Ask the magpie (3 left)")
  expect tab.value("Your word") == "" and tab.is_focused("Your word")
}

test "backing out of a new game, or giving it a bad number, leaves the old one alone" {
  tab = open_game(lavish_words, count: 3)
  tab.click("New game")
  tab.click("Great Gruff")
  tab.type("Bridge number", each("", "0", "100000", "troll"))
  tab.click("Set out")
  tab.click("Cancel")
  expect text_of(tab, "header p, header dd") == "Bridge 9 | 4 of 20 | 92"
}

test "a first visit is on today's bridge, and the dialog can go back to it" {
  tab = open_tab("/")
  tab.click("New game")
  today = tab.value("Bridge number")
  expect text_of(tab, "header p") == "Bridge {today}"
  tab.click("Surprise me")
  expect tab.value("Bridge number") != today
  tab.click("Today’s")
  expect tab.value("Bridge number") == today
}

test "a whole game, played to the far side" {
  tab = open_game()
  for word in thrifty_words.words() { play_word(tab, word) }
  expect text_of(tab, "header dl div") == "Crossed 20 of 20 | Purse 84"
  expect tab.is_focused(css("h2", text: "Little Gruff got the better of the troll!"))
  expect tab.texts(css(".finale li")).join(" ") == "0 0 0 0 0 0 0 0 2 0 0 2 0 2 0 2 0 4 2 2"

  // Three tolls took 4 coins each, and the Baa Tax was the first of them to go up.
  expect text_of(tab, ".finale dd") == "84 | 16 | 13 | 4 Baa Tax"
  expect text_of(tab, ".speech em") == "Twenty crossings, and only 16 coins for me?"
  expect tab.count(css("#word, .way-out")) == 0
  tab.click("Play again")
  tab.click("Set out")
  expect text_of(tab, "header dd") == "1 of 20 | 100" and tab.is_focused("Your word")
}

test "a goat who can afford no word is stranded, and can tell a friend" {
  tab = open_game(lavish_words, count: 8, goat: :great)
  play_word(tab, "clam")
  expect text_of(tab, ".finale h2") == "Stranded at crossing 10"
  expect text_of(tab, ".way-out") == "The cheapest word there was AWE, at 1 coin."

  // GRINNING, SPELLS and STIFF paid the Echo Tax, but TERROR and STREET came before it.
  expect text_of(tab, ".finale dd") == "0 | 45 | 1 | 12 Echo Tax"
  tab.click("Copy result")
  expect tab.copied() == """
    The Troll’s New Tolls, bridge 9
    Great Gruff made 9 of 20 crossings and kept 0 of 45 coins.
    🟩🟨🟧🟧🟧🟧🟧🟥🟨⬛
    ⬛⬛⬛⬛⬛⬛⬛⬛⬛⬛
    """
}

test "turning back asks first, and then ends the game for good" {
  tab = open_game("are")
  tab.click("Turn back")
  tab.click("Keep trying")
  expect tab.is_visible("Your word")
  tab.click("Turn back")
  tab.click("End the game")
  tab.reload()
  expect text_of(tab, ".finale h2") == "Turned back at crossing 2"
  expect text_of(tab, ".way-out") == "The cheapest word there was ACTS, at 0 coins."
  expect text_of(tab, ".finale dt") == "Kept | Paid | Free crossings"
}

fn ledger_column(tab: BrowserTab, number: Int) -> Text {
  text_of(tab, ".ledger tbody :is(td, th):nth-child({number})")
}

test "the ledger lists each crossing, newest first, and a new toll leaves the old ones alone" {
  tab = open_game("terror street")
  expect ledger_column(tab, 4) == "2 | 0"
  play_word(tab, "grinning")
  expect ledger_column(tab, 1) == "3 | 2 | 1"
  expect ledger_column(tab, 2) == "GRINNING | STREET | TERROR"
  expect ledger_column(tab, 3) == "Growl Rate 2, Echo Tax 4 | Growl Rate 2 | None"
  expect ledger_column(tab, 4) == "6 | 2 | 0"
  expect ledger_column(tab, 5) == "Clatter Charge | Echo Tax | Growl Rate"
  expect ledger_column(tab, 6) == ""
  tab.click("Turn back")
  tab.click("End the game")
  expect ledger_column(tab, 6) == "ANI for 0 | ITS for 0 | Yours"
}

test "reading the rules keeps a half-typed word" {
  tab = open_game()
  tab.type("Your word", "riv")
  tab.click("How to play")
  expect tab.has_text(css("dialog"), "He knows 42 of them.")
  tab.press("escape")
  expect tab.value("Your word") == "riv" and tab.is_focused("Your word")
}

test "the page fits a phone and a tablet, with a long word's bill and at the end" {
  set_time_limit(120s)
  tab = open_game(thrifty_words, count: 19)
  tab.resize(each(340, 800), 800)
  tab.type("Your word", "misunderstanding")
  expect not tab.overflows_horizontally(css("html"))
  expect not tab.overflows_horizontally(css(".bill"))
  play_word(tab, "workmen")
  expect not tab.overflows_horizontally(css("html"))
}

test "a finished game still fits when the window narrows" {
  set_time_limit(120s)
  tab = open_game(lavish_words, goat: :great)
  expect not tab.overflows_horizontally(css("html"))
  tab.resize(340, 800)
  expect not tab.overflows_horizontally(css("html"))
}
