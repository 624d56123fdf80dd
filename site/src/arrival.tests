import json
import test_tabs { BrowserTab, css, open_tab }
import ./entry { Entry }
import ./helpers {
  clock_on, heading, open_game, play_magpies_game, play_word, read_book, saved_game, start_game,
  store_entry, text_of, thrifty_words, turn_back, won,
}

with test_tabs, Clock = clock_on(9)

const no_bridge = "That link names no bridge. Bridges are numbered from 1 to 99999."
const great_ending = "Great Gruff got the better of the troll!"
const great_entry = "2027-01-09 10 Great Gruff Across 20 16 0"

// Follows a link, and gets Great Gruff across bridge 10.
fn after_great_ending() -> BrowserTab {
  tab = open_tab("/?bridge=10&goat=great")
  play_magpies_game(tab, 10)
  tab
}

test "a link sets a newcomer out, ready for the first word" {
  (query, shown, letters) = each(
    ("bridge=10&goat=great", "Bridge 10 | 1 of 20 | 45", "C | E"),
    ("bridge=9&goat=middle", "Bridge 9 | 1 of 20 | 70", "E | R"),
  )
  tab = open_tab("/?{query}")
  expect heading(tab) == shown and text_of(tab, ".letter") == letters
  expect tab.is_focused("Your word") and tab.address() == "/"
  expect read_book(tab) == ""
}

test "the copied result's link takes a friend to the same bridge and goat" {
  set_time_limit(120s)
  tab = after_great_ending()
  tab.click("Copy result")
  lines = (tab.copied() else "").lines().map(line => "{line}")
  expect lines.size == 6
  expect lines[1] == "Great Gruff made 20 of 20 crossings and kept 29 of 45 coins."
  expect lines[2] == "First try, 0 hints. The magpie pays 16."
  expect lines[5] == "https://page.test/?bridge=10&goat=great"
  friend = open_tab(lines[5].replace("https://page.test", ""), browser: "friend")
  expect heading(friend) == "Bridge 10 | 1 of 20 | 45"
}

test "an ending on the same bridge stays" {
  set_time_limit(120s)
  tab = after_great_ending()
  tab.visit("/?bridge=10&goat=little")
  expect tab.is_visible(great_ending) and tab.address() == "/"
  expect read_book(tab) == great_entry
}

test "an unknown goat is the last one, and a bridge in the book is practice" {
  set_time_limit(120s)
  tab = after_great_ending()
  tab.visit("/?bridge=11&goat=troll&from=chat")
  expect heading(tab) == "Bridge 11 | 1 of 20 | 45" and text_of(tab, ".letter") == "I | N"
  expect tab.is_focused("Your word") and tab.address() == "/"
  tab.visit("/?goat=middle&bridge=10")
  expect heading(tab) == "Bridge 10 | Practice | 1 of 20 | 70"
  expect read_book(tab) == great_entry
}

test "a link to no bridge says so, and changes nothing" {
  set_time_limit(120s)
  tab = after_great_ending()
  for number in ["0", "100000", "9.5", "nine", ""] {
    tab.visit("/?bridge={number}")
    expect tab.is_visible(great_ending) and tab.is_visible(no_bridge) and tab.address() == "/"
  }

  tab.visit("/?goat=little")
  expect tab.is_visible(great_ending) and not tab.is_visible(no_bridge)
  expect tab.address() == "/?goat=little"
}

test "a reload doesn't follow the link again" {
  tab = open_tab("/?bridge=99999")
  expect heading(tab) == "Bridge 99999 | 1 of 20 | 100"
  start_game(tab, number: 11)
  tab.reload()
  expect heading(tab) == "Bridge 11 | 1 of 20 | 100"
}

test "the address keeps its path, and loses its query and fragment" {
  path = each("/index.html", "/a%20b/")
  tab = open_tab("{path}?bridge=10#top")
  expect tab.address() == path and heading(tab) == "Bridge 10 | 1 of 20 | 100"
}

test "a path that begins with two slashes still opens its link" {
  tab = open_tab("/.//?bridge=10")
  expect tab.address() == "/" and heading(tab) == "Bridge 10 | 1 of 20 | 100"
}

test "a phone shows the new bridge's number and the word field, in place of a long ending" {
  set_time_limit(120s)
  tab = open_game(thrifty_words)
  tab.resize(390, 800)
  tab.visit("/?bridge=10")
  field = tab.bounding_box("Your word")
  expect tab.bounding_box(css("h1")).y >= 0.0 and field.y + field.height <= 800.0
}

test "a screen that's too short for both shows the word field" {
  set_time_limit(120s)
  tab = open_game(thrifty_words, count: each(0, 20))
  tab.resize(340, 500)
  tab.visit("/?bridge=10")
  field = tab.bounding_box("Your word")
  expect field.y >= 0.0 and (field.y + field.height).round() <= 500.0
}

test "a game that was turned back stays for its own bridge, and makes way for another unasked" {
  tab = open_game(each("", "are"))
  turn_back(tab)
  book = read_book(tab)
  tab.visit("/?bridge=9&goat=great")
  expect text_of(tab, ".finale h2").starts_with("Turned back")
  tab.visit("/?bridge=10&goat=great")
  expect heading(tab) == "Bridge 10 | 1 of 20 | 45" and read_book(tab) == book
}

test "a game under way is only given up after a yes" {
  (number, detail, shown) = each(
    (10, "on bridge 9.", "Bridge 10 | 1 of 20 | 100"),
    (9, "The new one would be practice.", "Bridge 9 | Practice | 1 of 20 | 100"),
  )
  tab = open_game("are acts")
  tab.visit("/?bridge={number}&goat=little")
  expect tab.is_visible("Set out on bridge {number}?") and tab.has_text(css("dialog"), detail)
  tab.click("End the game")
  expect heading(tab) == shown and tab.is_focused("Your word")
  expect read_book(tab) == "2027-01-09 9 Little Gruff Given up 2 0 0"
}

test "the question names the bridge that's under way, and only calls that same one practice" {
  tab = open_tab("/")
  play_word(tab, "ARE")
  if each(false, true) { store_entry(tab, won(10, 1)) }
  tab.visit("/?bridge=9")
  expect tab.is_visible(
    "That ends the game that you’re in the middle of, on this same bridge. The new one would be practice."
  )
  tab.click("Keep trying")
  tab.visit("/?bridge=10")
  expect tab.is_visible("That ends the game that you’re in the middle of, on bridge 9.")
}

test "a no, or a reload in place of an answer, keeps the game and drops the link" {
  tab = open_game("are acts")
  tab.visit("/?bridge=10&goat=great")
  expect tab.count(css("dialog")) == 1
  if each(true, false) {
    tab.click("Keep trying")
    expect tab.is_focused("Your word")
  }

  tab.reload()
  expect tab.count(css("dialog")) == 0 and heading(tab) == "Bridge 9 | 3 of 20 | 100"
  expect read_book(tab) == ""
}

test "a save that this page can't play is only replaced after a yes" {
  save = each("not json", json.encode(saved_game("zorbing acts")))
  tab = open_game()
  tab.store(:local, "journey", save)
  tab.visit("/?bridge=10")
  expect tab.has_text(css("dialog"), "That erases your saved game")
  tab.click("Keep trying")
  expect tab.stored(:local, "journey") == save
  tab.visit("/?bridge=10")
  tab.click("End the game")
  expect heading(tab) == "Bridge 10 | 1 of 20 | 100"
}

test "an ending that a link replaces is entered after the book's games, even by a slow clock" {
  tab = open_game()
  store_entry(tab, Entry { ..won(9, 4_000_000_000_000), paid: 17 })
  tab.store(:local, "journey", json.encode(saved_game(thrifty_words)), is_heard: false)
  tab.visit("/?bridge=10")
  expect heading(tab) == "Bridge 10 | 1 of 20 | 100"
  expect read_book(tab)
    == "2027-01-09 Practice 9 Little Gruff Across 20 16 0 | 2027-01-09 9 Little Gruff Across 20 17 0"
}
