import test_tabs { css }
import ./helpers {
  ill_judged_words, lavish_words, open_game, open_save, play_word, text_of, turn_back,
}
import ./journey { Save }

with test_tabs

test "every charge is itemized before the player commits, and that's what is taken" {
  tab = open_game(lavish_words, count: 3)
  tab.type("Your word", "scrollers")
  expect text_of(tab, ".bill .title") == "Growl Rate | Echo Tax | Clatter Charge"
  expect text_of(tab, ".bill .wording")
    == "each R | each double letter | starts with two consonants"
  expect text_of(tab, ".bill .sum") == "2 × 2 | 1 × 4 | 1 × 3"
  expect text_of(tab, ".bill mark") == "R | R | L | L | S | C"
  tab.type("Your word", "rollers")
  expect text_of(tab, ".bill li .coins") == "4 | 4"
  expect text_of(tab, ".bill dd") == "8 | 84"
  expect text_of(tab, ".signboard .charged .title") == "Growl Rate | Echo Tax"
  expect text_of(tab, ".purse dd") == "92"
  tab.click("Pay 8 and cross")
  expect text_of(tab, ".purse dd") == "84"
}

test "the bill waits for a word, and then says whether any toll touches it" {
  tab = open_game()
  play_word(tab, "ARE")
  expect text_of(tab, ".bill p") == "Each charge appears here as you type."
  tab.type("Your word", "ST0P")
  expect text_of(tab, ".bill p") == "Each charge appears here as you type."
  tab.type("Your word", "STOP")
  expect text_of(tab, ".bill p") == "No toll touches this one."
  expect text_of(tab, ".pay") == "Cross for free"
  tab.type("Your word", "ITS")
  expect text_of(tab, ".bill :is(p, .title)") == "Stub Fee"
  expect text_of(tab, ".bill dl div") == "Total 4 | Leaves you 96"
}

test "a long bill shows every line, and the lines add up to what is taken" {
  tab = open_game(ill_judged_words)
  tab.type("Your word", "overwhelming")
  expect tab.texts(css(".bill li :is(.title, .sum, .coins)")).chunks(3).map(it => it.join(": "))
    == [
      "Open Mouth Levy: 1 × 3: 3",
      "Thud Duty: 1 × 2: 2",
      "ABC Assessment: 1 × 3: 3",
      "Lullaby Levy: 1 × 2: 2",
      "Gravel Tax: 1 × 3: 3",
      "Hush Money: 1 × 4: 4",
      "Growl Rate: 1 × 2: 2",
      "Ego Tax: 1 × 2: 2",
      "Nanny Goat Fee: 1 × 2: 2",
      "Long Load Levy: 5 × 2: 10",
      "E-Toll: 2 × 1: 2",
      "Hole Toll: 1 × 2: 2",
      "Zigzag Tariff: 2 × 2: 4",
      "Gargle Charge: 1 × 2: 2",
      "Running Costs: 1 × 5: 5",
    ]
  expect text_of(tab, ".bill dd") == "48 | 3"
  tab.click("Pay 48 and cross")
  expect text_of(tab, ".purse dd") == "3"
}

test "no line of a long bill is cut off, on a phone or a laptop" {
  set_time_limit(120s)
  tab = open_game(ill_judged_words)
  tab.resize(each(340, 1280), 700)
  tab.type("Your word", each("overwhelming", "wwwwmmmmwwwwmmmm"))
  last_line = tab.bounding_box(css(".bill li:last-child"))
  for frame in [".bill ul", ".bill", ".desk"] {
    box = tab.bounding_box(css(frame))
    expect last_line.y + last_line.height <= box.y + box.height + 1.0
    expect not tab.overflows_horizontally(css(frame))
  }
}

test "a demanded letter lights up once the word has it" {
  tab = open_game()
  tab.type("Your word", "rob")
  expect text_of(tab, ".letter.used") == "R"
}

test "a word that's refused stays in the field with a reason, and costs nothing" {
  tab = open_game("rest")
  (word, reason) = each(
    ("", "Type a word. You’ll see the bill before you pay."),
    ("café", "One word, please, in the letters A to Z."),
    ("st op", "One word, please, in the letters A to Z."),
    ("ram", "It still needs S and T."),
    ("goat", "It still needs S."),
    ("st", "It needs three letters or more."),
    ("stoatz", "That isn’t in the troll’s dictionary."),
    ("REST", "You’ve played that one already."),
  )
  play_word(tab, word)
  expect text_of(tab, "#verdict.rebuffed") == reason
  expect tab.value("Your word") == word
  expect text_of(tab, "header dd") == "2 of 20 | 100"
  tab.type("Your word", "stoat")
  expect text_of(tab, "#verdict:not(.rebuffed)") == "The troll will take that."
}

test "a word that costs more than the purse holds is refused" {
  tab = open_game(lavish_words, count: 8, goat: :great)
  play_word(tab, "blame")
  expect text_of(tab, "#verdict") == "You’re 1 coin short for that one."
  expect text_of(tab, ".bill dt") == "Total | Short by"
  expect text_of(tab, ".bill dd") == "4 | 1"
  expect text_of(tab, "header dd") == "9 of 20 | 3"

  // Two Rs, a double letter and two opening consonants come to 11 coins.
  play_word(tab, "grammar")
  expect text_of(tab, "#verdict") == "You’re 8 coins short for that one."
  tab.type("Your word", "clam")
  expect text_of(tab, ".bill dl div") == "Total 3 | Leaves you 0"
}

test "the longest words fit in the field" {
  tab = open_game()
  play_word(tab, "misunderstanding")
  expect text_of(tab, ".ledger .word") == "MISUNDERSTANDING"
}

test "a word that's too long isn't played as a shorter one" {
  tab = open_game()
  play_word(tab, "misunderstandings")
  expect text_of(tab, ".progress dd") == "1 of 20"
  expect text_of(tab, "#verdict.rebuffed") == "It can’t have more than 16 letters."
}

test "the word that's played is the whole of what the player wrote" {
  set_time_limit(120s)
  word = each("are", "overwhelming", "misunderstanding")
  (before, after) =
    each(("", ""), ("  ", " "), ("", "q"), ("", " tolls"), ("", "xxxxxxxxxxxxxxxxxxxxxxxxxxxxxx"))
  written = "{before}{word}{after}"
  tab = open_game()
  if each(true, false) { tab.type("Your word", written) } else { tab.paste("Your word", written) }
  expect tab.value("Your word") == written
  tab.press("enter")
  expect text_of(tab, ".ledger .word") == if after.is_blank() { word.upper_ascii() } else { "" }
}

test "pressing Enter twice makes one crossing" {
  tab = open_game()
  play_word(tab, "rest")
  tab.press("enter")
  expect text_of(tab, ".progress dd") == "2 of 20"
}

test "turning back asks first, and then ends the game for good" {
  tab = open_game("are")
  tab.click("Turn back")
  tab.click("Keep trying")
  expect tab.is_visible("Your word")
  turn_back(tab)
  tab.reload()
  expect text_of(tab, ".finale h2") == "Turned back at crossing 2"
  expect text_of(tab, ".way-out") == "The cheapest word there was ACTS, at 0 coins."
  expect text_of(tab, ".figures dt") == "Kept | Paid | Free crossings"
}

test "the troll takes ordinary endings as a first word, but not made-up ones" {
  (number, words) = each(
    (
      11,
      "TINGED MEDITATIONS ELECTRONICS DISAPPEARANCES ANTIQUITIES EXPLORATIONS DISSING FURNITURES",
    ),
    (9, "BETRAYALS OPERATIVES DISCLOSURES HEADQUARTERS CHECKERED PRESERVATIVE"),
  )
  for word in words.words() {
    tab = open_save(Save { number, goat: :little })
    play_word(tab, word)
    expect text_of(tab, ".ledger .word") == if word == "FURNITURES" { "" } else { word }
    tab.close()
  }
}
