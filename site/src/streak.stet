// Days won in a row. A day here is a date's day number.
import time
import ./book { Book }
import ./bridge
import ./entry { Entry }

// A first try wins its bridge's day from this many days before it to this many after. The claims
// write the number out, so that they don't follow a slip in it.
const days_of_grace = 1

// How far ahead an early try is warned of.
const days_of_warning = 365

// A bridge's day, and the first day on which a first try can win it.
pub data DayAtRisk { day: time.Date, winnable_from: time.Date }

spec fn is_won(book: Book, day: Int) -> Bool {
  any entry in book.entries {
    not entry.is_practice
      and entry.outcome == :across
      and day - 1 <= entry.day.day_number() <= day + 1
      and entry.number == bridge.of_day_number(day)
  }
}

spec fn is_run(book: Book, last: Int, length: Int) -> Bool {
  length >= 0 and every day in last - length + 1..=last { is_won(book, day) }
}

pub fn current(book: Book, today: time.Date) -> Int {
  spec from = if book.has_bridge(bridge.of_the_day(today)) {
    today.day_number()
  } else {
    today.day_number() - 1
  }

  claim is_run(book, from, result) and not is_won(book, from - result)

  won = won_days(book)
  last = Int(today.day_number()) - if book.has_bridge(bridge.of_the_day(today)) { 0 } else { 1 }
  var length = 0
  while won.has(last - length) { length += 1 }
  length
}

// Tomorrow's bridge can be won today, but it isn't counted until then.
pub fn longest(book: Book, today: time.Date) -> Int {
  claim result == 0 or any last: Int { last <= today.day_number() and is_run(book, last, result) }
  claim every last: Int {
    if last <= today.day_number() { not is_run(book, last, result + 1) }
  }

  won = won_days(book)
  first = won.keys().min() else return 0
  var most = 0, length = 0
  for day in first..=today.day_number() {
    invariant 0 <= length <= most and is_run(book, day - 1, length)
    invariant not is_won(book, day - 1 - length)
    invariant every last: Int {
      if last < day { not is_run(book, last, most + 1) }
    }

    length = if won.has(day) { length + 1 } else { 0 }
    most = max(most, length)
  }

  most
}

// The bridge's day, if that's within a year but too far off for a game that ends today to win it.
pub fn day_at_risk(number: bridge.Number, today: time.Date) -> DayAtRisk? {
  claim if result is some(risk) {
    bridge.of_the_day(risk.day) == number
      and 2 <= risk.day.day_number() - today.day_number() <= 365
      and risk.winnable_from.day_number() == risk.day.day_number() - 1
  }

  claim every ahead in 2..=365 {
    if today.plus_days(ahead) is some(day) and bridge.of_the_day(day) == number {
      result?.day == day
    }
  }

  days = bridge.days_until(number, today)
  if days <= days_of_grace or days > days_of_warning { return none }
  DayAtRisk {
    day: try today.plus_days(days),
    winnable_from: try today.plus_days(days - days_of_grace),
  }
}

pub proof fn practice_wins_no_day(before: Book, after: Book, practice: Entry, day: Int) {
  require practice.is_practice, after.entries == before.entries + [practice]
  claim is_won(after, day) == is_won(before, day)
}

fn won_days(book: Book) -> Set<Int> {
  claim every day: Int { result.has(day) == is_won(book, day) }

  var won = Set<Int>()
  for entry in book.entries {
    if not entry.counts() { continue }
    played = Int(entry.day.day_number())
    for day in played - days_of_grace..=played + days_of_grace {
      if bridge.of_day_number(day) == entry.number { won.add(day) }
    }
  }

  won
}
