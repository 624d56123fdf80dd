import test_tabs { BrowserTab, css, open_tab }
import ./helpers { clock_on, play_word, text_of, turn_back }

with test_tabs, Clock = clock_on(9)

fn warning(tab: BrowserTab) -> Text { text_of(tab, ".word-form .caution") }

fn start(tab: BrowserTab, number: Int) {
  tab.click("New game")
  tab.type("Bridge number", "{number}")
  tab.click("Set out")
}

test "a bridge that's tried early says so until the first crossing, and not for practice" {
  eleventh = "Bridge 11 is the daily bridge for 2027-01-11. If your first try ends before 2027-01-10, you lose that day."
  tab = open_tab("/?bridge=11")
  expect warning(tab) == eleventh
  tab.reload()
  expect warning(tab) == eleventh
  play_word(tab, "ANI")
  expect warning(tab) == "" and text_of(tab, ".progress") == "Crossing 2 of 20"
  turn_back(tab)
  start(tab, 11)
  expect warning(tab) == "" and text_of(tab, "header .badge") == "Practice"
}

test "only a bridge from 2 to 365 days ahead has the warning, which fits a phone" {
  set_time_limit(120s)
  tab = open_tab("/")
  for number in [8, 9, 10, 375, 99_999] {
    start(tab, number)
    expect text_of(tab, "header p") == "Bridge {number}" and warning(tab) == ""
  }

  start(tab, 374)
  expect warning(tab)
    == "Bridge 374 is the daily bridge for 2028-01-09. If your first try ends before 2028-01-08, you lose that day."
  tab.resize(390, 800)
  box = tab.bounding_box(css(".caution"))
  expect box.x >= 0.0 and box.x + box.width <= 390.0
  expect not tab.overflows_horizontally(css(".caution"))
    and not tab.overflows_horizontally(css("html"))
}
