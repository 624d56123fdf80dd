import test_tabs { css, open_tab }
import ./entry { Entry }
import ./goat { Goat }
import ./helpers {
  clock_on, lavish_words, open_game, play_word, play_words, store_entry, text_of, thrifty_words,
  turn_back, won,
}

with test_tabs

test "a whole game, played to the far side" {
  tab = open_game()
  play_words(tab, thrifty_words)
  expect text_of(tab, "header dl div") == "Crossed 20 of 20 | Purse 84"
  expect tab.is_focused(css("h2", text: "Little Gruff got the better of the troll!"))
  expect tab.texts(css(".finale li")).join(" ") == "0 0 0 0 0 0 0 0 2 0 0 2 0 2 0 2 0 4 2 2"

  // Three tolls took 4 coins each, and the Baa Tax was the first of them to go up.
  expect text_of(tab, ".figures dd") == "84 | 16 | 13 | 4 Baa Tax"
  expect text_of(tab, ".speech em") == "Twenty crossings, and only 16 coins for me?"
  expect tab.count(css("#word, .way-out")) == 0
  tab.click("Play again")
  tab.click("Set out")
  expect text_of(tab, "header dd") == "1 of 20 | 100" and tab.is_focused("Your word")
}

test "a goat who can afford no word is stranded, and can tell a friend" {
  tab = open_game(lavish_words, count: 8, goat: :great)
  play_word(tab, "clam")
  expect text_of(tab, ".finale h2") == "Stranded at crossing 10"
  expect text_of(tab, ".way-out") == "The cheapest word there was AWE, at 1 coin."

  // GRINNING, SPELLS and STIFF paid the Echo Tax, but TERROR and STREET came before it.
  expect text_of(tab, ".figures dd") == "0 | 45 | 1 | 12 Echo Tax"
  expect text_of(tab, ".sting-cheap") == "2 | 3" and text_of(tab, ".sting-ruinous") == "9"
  tab.click("Copy result")
  expect tab.copied() == """
    The Troll’s New Tolls, bridge 9
    Great Gruff made 9 of 20 crossings and kept 0 of 45 coins.
    First try, 0 hints. The magpie pays 20.
    🟩🟨🟧🟧🟧🟧🟧🟥🟨⬛
    ⬛⬛⬛⬛⬛⬛⬛⬛⬛⬛
    https://page.test/?bridge=9&goat=great
    """
}

test "the page says when it has copied the result" with Clock = clock_on(9) {
  tab = open_tab("/")
  play_word(tab, "ARE")
  turn_back(tab)
  tab.click("Copy result")
  expect tab.is_visible("Copied. Send it to a friend.")
}

test "the link leaves out the address's own query and fragment" with Clock = clock_on(9) {
  path = each("/", "/index.html")
  tab = open_tab("{path}?from=chat#top")
  turn_back(tab)
  tab.click("Copy result")
  expect tab.copied()?.lines().get(5) == "https://page.test{path}?bridge=9&goat=little"
}

test "the magpie's price shows only once the game is over, however it ends" {
  tab = open_game("are", goat: each(Goat.all))
  tab.click("Ask the magpie (3 left)")
  expect not tab.has_text(css("body"), "Magpie’s price")
  turn_back(tab)
  expect text_of(tab, ".standing div") == "Hints used 1 | Magpie’s price 20 | Streak 0"
}

test "a new best has to beat the same goat's old one, and be a first try" {
  (earlier, marks) = each(
    (Entry { ..won(3, 1), paid: 17 }, "New best"),
    (Entry { ..won(3, 1), hints: 1 }, "New best"),
    (Entry { ..won(3, 1), paid: 0, goat: :great }, "New best"),
    (won(3, 1), ""),
    (Entry { ..won(9, 1), paid: 17 }, "Practice | Practice"),
  )
  tab = open_game(thrifty_words, count: 19)
  store_entry(tab, earlier)
  play_word(tab, "workmen")
  expect text_of(tab, ".badge") == marks
}
