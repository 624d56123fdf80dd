import random
import test_tabs { BrowserTab, css, open_tab }
import ./bargain
import ./bill
import ./dictionary
import ./game { Game }
import ./goat { Goat }
import ./helpers { lavish_words, open_game, open_save, play_word, text_of, thrifty_words }
import ./journey { Save }
import ./troll

with test_tabs

test "a first visit starts at the first crossing, which is free" {
  tab = open_tab("/")
  expect text_of(tab, "header dd") == "1 of 20 | 100"
  expect tab.is_focused("Your word")
  expect tab.is_visible("The first crossing is free.")
  expect tab.is_visible("None yet.")
}

test "a crossing brings new letters and a new toll" {
  tab = open_game()
  expect text_of(tab, ".letter") == "E | R"
  tab.type("Your word", " Terror ")
  tab.click("Cross for free")
  expect text_of(tab, "header dd") == "2 of 20 | 100"
  expect text_of(tab, ".letter") == "S | T"
  expect text_of(tab, ".signboard li span:not(.coins)") == "Growl Rate | each R"
  expect text_of(tab, ".signboard .coins") == "2"
  expect tab.value("Your word") == "" and tab.is_focused("Your word")
}

test "the README's example runs as shown" {
  tab = open_tab("/?bridge=9&goat=little")
  for (letters, word, lines, purse, title, terms) in [
    ("E | R", "TERROR", "", 100, "Growl Rate", "2 coins for each R"),
    ("S | T", "STREET", "Growl Rate | 2", 98, "Echo Tax", "4 coins for each double letter"),
    (
      "I | N",
      "GRINNING",
      "Growl Rate | 2 | Echo Tax | 4",
      92,
      "Clatter Charge",
      "3 coins if a word starts with two consonants",
    ),
    (
      "L | S",
      "SPELLS",
      "Echo Tax | 4 | Clatter Charge | 3",
      85,
      "Round Trip Fare",
      "5 coins if a word starts and ends with the same letter",
    ),
  ] {
    expect text_of(tab, ".letter") == letters
    tab.type("Your word", word)
    expect text_of(tab, ".bill li :is(.title, .coins)") == lines
    tab.press("enter")
    expect text_of(tab, ".purse dd") == "{purse}"
    expect text_of(tab, ".signboard .newest .title") == title
    expect text_of(tab, ".speech strong") == "New toll: {terms}."
  }
}

// The rules are proved, but no claim says what a view draws. So this plays a Game beside the page,
// and reads back every list and figure at every crossing.
test "the page shows what the rules say, all through a game" {
  set_time_limit(120s)

  // The player takes the cheapest of the few words that he thinks of.
  (number, goat, ideas) = each((1, Goat.little, 4), (500, Goat.middle, 30), (99_999, Goat.great, 2))
  var game = Game(number, goat), rng = random.new(number)
  tab = open_save(Save { number, goat })
  while game.demand() is some(demand) {
    allowed = dictionary.words.filter(word => game.refusal(word) is none)
    word = rng.sample(allowed, ideas).min_by(it => bill.price(game.posted, it)) else break
    expect text_of(tab, ".letter") == "{Char(demand.first)} | {Char(demand.second)}".upper_ascii()
    expect_notebook(tab, game)
    expect_magpie(tab, game)
    tab.type("Your word", word)
    expect_bill(tab, game, word)
    foretold = text_of(tab, ".notebook .chosen strong")
    tab.press("enter")
    game.cross(word)
    expect foretold == game.posted.last()?.title
    expect_history(tab, game)
  }

  expect text_of(tab, ".finale h2").starts_with("Stranded") == (game.words.size < 20)
  expect text_of(tab, ".progress") == "Crossed {game.words.size} of 20"
  expect tab.count(css(".troll.gloating")) == if game.words.size < 20 { 1 } else { 0 }
  expect tab.texts(css(".ledger tbody td:nth-child(6)")).reversed() == hindsight(game)
}

fn expect_notebook(tab: BrowserTab, game: Game) {
  newest = game.posted.last() else return
  expect text_of(tab, ".speech strong").ends_with(" {newest.wording}.")
  expect tab.texts(css(".notebook li"))
    == troll.prospects(game.posted, game.words)
      .first_items(3)
      .map(it => { "{it.toll.title} {it.toll.wording} {it.coins}" })
}

// The magpie says nothing until it's asked, which is at every seventh crossing.
fn expect_magpie(tab: BrowserTab, game: Game) {
  made = game.words.size
  offer = "Ask the magpie ({3 - made / 7} left)"
  expect text_of(tab, ".magpie") == offer
  if made % 7 == 6 {
    tab.click(offer)
    expect tab.value("Your word") == bargain.at_crossing(game, made)?.word
  }
}

fn hindsight(game: Game) -> List<Text> {
  List.filled_by(game.words.size, at => {
    best = bargain.at_crossing(game, at) else panic("the word that was played would do")
    if best.coins == game.paid[at] { "Yours" } else { "{best.word.upper_ascii()} for {best.coins}" }
  })
}

fn expect_bill(tab: BrowserTab, game: Game, word: Str) {
  due = game.posted.filter(toll => toll.charge(word) > 0)
  total = due.sum(toll => toll.charge(word))
  expect tab.texts(css(".bill .title")) == due.map(toll => "{toll.title}")
  expect tab.texts(css(".bill li .coins")) == due.map(toll => "{toll.charge(word)}")
  expect tab.texts(css(".signboard .charged .title")) == due.map(toll => "{toll.title}")
  expect text_of(tab, ".bill dd") == "{total} | {game.purse - total}"
  expect text_of(tab, ".pay") == if total == 0 { "Cross for free" } else { "Pay {total} and cross" }
}

fn expect_history(tab: BrowserTab, game: Game) {
  expect text_of(tab, ".purse dd") == "{game.purse}"
  expect tab.texts(css(".signboard li"))
    == game.posted.map(toll => "{toll.title} {toll.wording} {toll.rate}")
  rows = List.filled_by(game.words.size, at => {
    lines = game.receipt(at).map(charge => "{charge.toll.title} {charge.coins}")
    charges = if lines.is_empty() { "None" } else { lines.join(", ") }
    "{at + 1} | {game.words[at].upper_ascii()} | {charges} | {game.paid[at]} | {game.posted[at].title}"
  })

  expect text_of(tab, ".ledger tbody :is(td, th):nth-child(-n + 5)") == rows.reversed().join(" | ")
}

test "reading the rules keeps a half-typed word" {
  tab = open_game()
  tab.type("Your word", "riv")
  tab.click("How to play")
  expect tab.has_text(css("dialog"), "He knows 42 of them.")
  tab.press("escape")
  expect tab.value("Your word") == "riv" and tab.is_focused("Your word")
}

test "the rules explain overlaps, links and the toll book, and open at their top on a phone" {
  set_time_limit(120s)
  tab = open_game()
  tab.resize(340, 600)
  tab.click("How to play")
  for part in [
    "A toll never counts a letter twice.",
    "its link sets a friend out on the same bridge with the same goat.",
    "practice",
    "best",
    "streak",
    "magpie’s price",
  ] {
    expect tab.has_text(css("dialog"), part)
  }

  expect tab.bounding_box(css("dialog h2")).y >= 0.0
  expect not tab.overflows_horizontally(css("dialog"))
}

test "the page fits a phone and a tablet, with a long word's bill and at the end" {
  set_time_limit(120s)
  tab = open_game(thrifty_words, count: 19)
  tab.resize(each(340, 800), 800)
  tab.type("Your word", "misunderstanding")
  expect not tab.overflows_horizontally(css("html"))
  expect not tab.overflows_horizontally(css(".bill"))
  play_word(tab, "workmen")
  expect not tab.overflows_horizontally(css("html"))
}

test "a finished game still fits when the window narrows" {
  set_time_limit(120s)
  tab = open_game(lavish_words, goat: :great)
  expect not tab.overflows_horizontally(css("html"))
  tab.resize(340, 800)
  expect not tab.overflows_horizontally(css("html"))
}

test "random clicks and keys never break the page" {
  set_time_limit(120s)
  tab = open_game(thrifty_words, count: each(0, 19))
  tab.run_random_steps(60)
  expect tab.is_visible("New game") or tab.count(css("dialog")) == 1
}
