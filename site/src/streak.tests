import test_tabs { open_tab, wait }
import ./entry { Outcome }
import ./helpers {
  clock_on, january, play_magpies_game, play_words, read_bests, read_streaks, start_game, text_of,
  won,
}

fn streaks(entries: [Entry], on: Int) -> (Int, Int) {
  (current(Book(entries), january(on)), longest(Book(entries), january(on)))
}

test "an empty book has no streak" { expect streaks([], 9) == (0, 0) }

test "a day is won on the day itself, the day before or the day after" {
  played = each(6..=12)
  entries = [Entry { ..won(9, 1), day: january(played) }]
  expect streaks(entries, 13).1 == if 8 <= played <= 10 { 1 } else { 0 }
}

test "the streak waits for today's bridge, but ends once its first try has failed" {
  entries: List<Entry> = [won(7, 1), won(8, 2)]
  expect streaks(entries, 9) == (2, 2) and streaks(entries, 10) == (0, 2)
  failed = Entry { ..won(9, 3), outcome: each(Outcome.stranded, :turned_back, :given_up) }
  expect streaks(entries + [failed], 9) == (0, 2)
  expect streaks(entries + [failed, won(9, 4)], 9) == (0, 2)
}

test "tomorrow's bridge isn't counted until tomorrow" {
  entries = [won(9, 1), Entry { ..won(10, 2), day: january(9) }]
  expect streaks(entries, 9) == (1, 1) and streaks(entries, 10) == (2, 2)
}

test "the longest streak may be an old one, and a gap of one day ends it" {
  expect streaks([1, 2, 3, 5, 6].map(day => won(day, day)), 6) == (2, 3)
}

test "a streak runs on where the bridges' numbers start again" {
  expect streaks([Entry { ..won(99_999, 1), day: january(0) }, won(1, 2)], 1) == (2, 2)
}

test "a game from a clock that was far ahead is no streak" {
  expect streaks([won(50_000, 1)], 9) == (0, 0)
}

// These beat the magpie's price, and tie with her game on bridge 8.
const twelve_coins_on_11 = "ani ate acre band fast font felon feint flows glebe famous geyser gelded rictus lockbox swimsuit psyched midwives perplex parkway"

test "a streak lapses, and yesterday's bridge can mend it" with test_tabs, Clock = clock_on(8) {
  set_time_limit(120s)
  tab = open_tab("/")
  tab.click("Ask the magpie (3 left)")
  play_magpies_game(tab, 8)
  wait(24h)
  tab.click("Start today’s bridge")
  play_magpies_game(tab, 9)
  expect read_streaks(tab) == "2 | 2" and read_bests(tab).starts_with("12 | Bridge 8 | 1 hint |")
  wait(24h)
  expect read_streaks(tab) == "2 | 2"
  wait(24h)
  expect read_streaks(tab) == "0 | 2"

  tab.click("Start today’s bridge")
  play_words(tab, twelve_coins_on_11)
  expect text_of(tab, ".badge") == "New best" and text_of(tab, ".standing dd") == "0 | 14 | 1"
  expect read_bests(tab).starts_with("12 | Bridge 11 | 0 hints |")
  is_late = each(false, true)
  if is_late { wait(24h) }
  start_game(tab, number: 10)
  play_magpies_game(tab, 10)
  expect read_streaks(tab) == if is_late { "1 | 2" } else { "4 | 4" }
}
