import ./entry { Outcome }
import ./helpers { january, won }

fn streaks(entries: [Entry], on: Int) -> (Int, Int) {
  (current(Book(entries), january(on)), longest(Book(entries), january(on)))
}

test "an empty book has no streak" { expect streaks([], 9) == (0, 0) }

test "a day is won on the day itself, the day before or the day after" {
  played = each(6..=12)
  entries = [Entry { ..won(9, 1), day: january(played) }]
  expect streaks(entries, 13).1 == if 8 <= played <= 10 { 1 } else { 0 }
}

test "the streak waits for today's bridge, but ends once its first try has failed" {
  entries: List<Entry> = [won(7, 1), won(8, 2)]
  expect streaks(entries, 9) == (2, 2) and streaks(entries, 10) == (0, 2)
  failed = Entry { ..won(9, 3), outcome: each(Outcome.stranded, :turned_back, :given_up) }
  expect streaks(entries + [failed], 9) == (0, 2)
  expect streaks(entries + [failed, won(9, 4)], 9) == (0, 2)
}

test "tomorrow's bridge isn't counted until tomorrow" {
  entries = [won(9, 1), Entry { ..won(10, 2), day: january(9) }]
  expect streaks(entries, 9) == (1, 1) and streaks(entries, 10) == (2, 2)
}

test "the longest streak may be an old one, and a gap of one day ends it" {
  expect streaks([1, 2, 3, 5, 6].map(day => won(day, day)), 6) == (2, 3)
}

test "a streak runs on where the bridges' numbers start again" {
  expect streaks([Entry { ..won(99_999, 1), day: january(0) }, won(1, 2)], 1) == (2, 2)
}

test "a game from a clock that was far ahead is no streak" {
  expect streaks([won(50_000, 1)], 9) == (0, 0)
}
