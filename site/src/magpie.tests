import test_tabs { css }
import ./helpers { open_game, text_of }

with test_tabs

test "the magpie writes in the cheapest word, and remembers it after a reload" {
  tab = open_game("are")
  tab.click("Ask the magpie (3 left)")
  expect tab.value("Your word") == "acts" and tab.is_focused("Your word")
  expect text_of(tab, ".progress dd") == "2 of 20"
  tab.reload()
  tab.click("ACTS")
  tab.click("Cross for free")
  expect tab.is_visible("Ask the magpie (2 left)")
}

test "the magpie flies off after three hints" {
  tab = open_game()
  for left in reverse 1..=3 {
    tab.click("Ask the magpie ({left} left)")
    tab.press("enter")
  }

  expect text_of(tab, "header dd") == "4 of 20 | 100"
  expect tab.is_disabled("The magpie has flown") and tab.count(css(".perch.flown")) == 1
}
