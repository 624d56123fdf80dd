// With local storage full, each tab plays its own copy of the game, and only the book is shared.
import random
import test_tabs { BrowserTab, open_tab, wait }
import ./helpers {
  clock_on, fill_local_storage, magpies_words, open_game, play_word, play_words, read_bests,
  read_book, read_streaks, saved_game, start_game, text_of, turn_back,
}

with test_tabs, Clock = clock_on(9)

const the_win = "2027-01-09 9 Little Gruff Across 20 20 0"

fn expect_the_win_to_count(tab: BrowserTab) {
  expect read_bests(tab).starts_with("20 | Bridge 9 |")
  expect read_streaks(tab) == "1 | 1"
}

test "a second tab's game is entered after the first tab's win, as practice" {
  set_time_limit(120s)
  (first, second) = (open_tab("/"), open_tab("/"))
  fill_local_storage(first)
  play_words(first, magpies_words(9))
  wait(5s)
  play_word(second, "river")
  turn_back(second)
  first.reload()
  expect read_book(first) == "2027-01-09 Practice 9 Little Gruff Turned back 1 0 0 | {the_win}"
  expect_the_win_to_count(first)
}

test "a win stands when a tab that was left behind turns back in the same game" {
  set_time_limit(120s)
  (first, second) = (open_game(magpies_words(9), count: 5), open_tab("/"))
  fill_local_storage(first)
  play_words(first, magpies_words(9).words().list()[5..].join(" "))
  wait(1m)
  turn_back(second)
  expect text_of(second, ".finale .badge") == "Practice"
  first.reload()
  expect read_book(first) == the_win
  expect_the_win_to_count(first)
}

test "New game knows of a first try that another tab has stored" {
  set_time_limit(120s)
  (first, second) = (open_tab("/"), open_tab("/"))
  fill_local_storage(first)
  is_already_open = each(false, true)
  if is_already_open { second.click("New game") }
  play_word(first, "are")
  turn_back(first)
  if is_already_open { second.type("Bridge number", "10") } else { second.click("New game") }
  second.type("Bridge number", "9")
  expect second.is_visible("This game would be practice, and would win no day or best.")
}

// What one tab is showing. Its crossings may all be ones that it loaded from the save.
data Seat { tab: BrowserTab, words: List<Text>, made: Int, has_crossed: Bool, is_over: Bool }

type Step = cross | turn_back | start | reload

fn listed(tab: BrowserTab) -> List<Text> {
  tab.reload()
  read_book(tab).split_text(" | ").list().filter(line => line != "").map(line => "{line}")
}

test "whatever two tabs do, stored entries stand, and each tab's own crossings are entered" {
  set_time_limit(120s)
  (seed, saved_count) = each((1, 0), (2, 1), (3, 1))
  var rng = random.new(seed)
  reader = open_game("are", count: saved_count)
  var seats = ["are acts bind gals", "are stone line salt"].map(words => Seat {
    tab: open_tab("/"),
    words: saved_game(words).words,
    made: saved_count,
    has_crossed: false,
    is_over: false,
  })

  fill_local_storage(reader)
  var lines = List<Text>()
  for _ in 0..30 {
    edit seat = seats[rng.below(2)]
    steps: List<Step> = if seat.is_over { [:start, :reload] } else { Step.all + [:cross, :cross] }
    step = steps[rng.below(steps.size)]
    was = copy seat
    paid = 100 - (text_of(seat.tab, ".purse dd").to_int() else panic("the purse isn't a number"))
    match step {
      :cross if seat.made < 4 => {
        play_word(seat.tab, seat.words[seat.made])
        seat.made += 1
        seat.has_crossed = true
      }
      :turn_back => {
        turn_back(seat.tab)
        seat.is_over = true
      }
      :start => {
        start_game(seat.tab, number: 9)
        if seat.made > 0 and not seat.is_over { seat.tab.click("End the game") }
        (seat.made, seat.has_crossed, seat.is_over) = (0, false, false)
      }
      :reload => {
        seat.tab.reload()
        (seat.made, seat.has_crossed, seat.is_over) = (saved_count, false, false)
      }
      else => {}
    }

    if step is not :turn_back | :start or was.is_over or was.made == 0 { continue }
    wait(1s)
    now = listed(reader)

    // The saved game may have been entered by the other tab.
    if not was.has_crossed and not lines.is_empty() and now == lines { continue }
    mark = if lines.is_empty() { "" } else { " Practice" }
    how = if step == :start { "Given up" } else { "Turned back" }
    lines.insert(0, "2027-01-09{mark} 9 Little Gruff {how} {was.made} {paid} 0")
    expect now == lines
  }

  expect lines.size >= 3
}
