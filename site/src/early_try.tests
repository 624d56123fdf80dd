import test_tabs { BrowserTab, css, open_tab, wait }
import time
import ./book { Book }
import ./bridge
import ./entry { Entry }
import ./helpers { clock_on, january, open_save, play_word, start_game, text_of, turn_back, won }
import ./journey { Save }
import ./streak

with test_tabs, Clock = clock_on(9)

fn warning(tab: BrowserTab) -> Text { text_of(tab, ".word-form .caution") }

test "a bridge that's tried early says so until the first crossing, and not for practice" {
  eleventh = "Bridge 11 is the daily bridge for 2027-01-11. If your first try ends before 2027-01-10, you lose that day."
  tab = open_tab("/?bridge=11")
  expect warning(tab) == eleventh
  tab.reload()
  expect warning(tab) == eleventh
  play_word(tab, "ANI")
  expect warning(tab) == "" and text_of(tab, ".progress") == "Crossing 2 of 20"
  turn_back(tab)
  start_game(tab, number: 11)
  expect warning(tab) == "" and text_of(tab, "header .badge") == "Practice"
}

test "only a bridge from 2 to 365 days ahead has the warning, which fits a phone" {
  set_time_limit(120s)
  tab = open_tab("/")
  for number in [8, 9, 10, 375, 99_999] {
    start_game(tab, number: number)
    expect text_of(tab, "header p") == "Bridge {number}" and warning(tab) == ""
  }

  start_game(tab, number: 374)
  expect warning(tab)
    == "Bridge 374 is the daily bridge for 2028-01-09. If your first try ends before 2028-01-08, you lose that day."
  tab.resize(390, 800)
  box = tab.bounding_box(css(".caution"))
  expect box.x >= 0.0 and box.x + box.width <= 390.0
  expect not tab.overflows_horizontally(css(".caution"))
    and not tab.overflows_horizontally(css("html"))
}

// Whether the streak counts a day if its bridge is crossed at the first try on `played`.
fn wins(day: time.Date, played: time.Date) -> Bool {
  entry = Entry { ..won(bridge.of_the_day(day), 1), day: played }
  streak.current(Book([entry]), day) == 1
}

type Way = link | new_game | save

// Day 0 has the last bridge, after which the numbers start again. Day 424 is 28 February 2028.
test "the player is warned exactly when a win today would lose a day in the coming year" {
  set_time_limit(120s)
  today = each(-2, 9, 424)
  way = each(Way.all)
  with Clock = clock_on(today) {
    for ahead in [-2, 0, 1, 2, 3, 365, 366] {
      (day, eve) = (january(today + ahead), january(today + ahead - 1))
      number = bridge.of_the_day(day)
      tab = match way {
        :link => open_tab("/?bridge={number}")
        :new_game => open_tab("/")
        :save => open_save(Save { number, goat: :great })
      }

      if way == :new_game { start_game(tab, number: number) }
      expect wins(day, eve) and not wins(day, january(today + ahead - 2))
      expect warning(tab)
        == if 0 <= ahead <= 365 and not wins(day, january(today)) {
          "Bridge {number} is the daily bridge for {day}. If your first try ends before {eve}, you lose that day."
        } else {
          ""
        }

      tab.close()
    }
  }
}

test "the warning goes at midnight on the eve of the bridge's day" {
  tab = open_tab("/?bridge=11")
  wait(15h - 2s)
  expect warning(tab) != ""
  wait(3s)
  expect warning(tab) == ""
}
