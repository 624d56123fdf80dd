// Days won in a row. A day here is a date's day number.
import time
import ./book { Book }
import ./bridge

pub fn current(book: Book, today: time.Date) -> Int {
  won = won_days(book)
  last = Int(today.day_number()) - if book.has_bridge(bridge.of_the_day(today)) { 0 } else { 1 }
  var length = 0
  while won.has(last - length) { length += 1 }
  length
}

// Tomorrow's bridge can be won today, but it isn't counted until then.
pub fn longest(book: Book, today: time.Date) -> Int {
  won = won_days(book)
  first = won.keys().min() else return 0
  var most = 0, length = 0
  for day in first..=today.day_number() {
    length = if won.has(day) { length + 1 } else { 0 }
    most = max(most, length)
  }

  most
}

fn won_days(book: Book) -> Set<Int> {
  var won = Set<Int>()
  for entry in book.entries {
    if not entry.counts() { continue }
    played = Int(entry.day.day_number())
    for day in played - 1..=played + 1 {
      if bridge.of_day_number(day) == entry.number { won.add(day) }
    }
  }

  won
}
