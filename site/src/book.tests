import ./entry { Outcome }
import ./helpers { won }

fn first_tries(book: Book) -> List<Text> {
  book.entries.filter(it => not it.is_practice).map(it => it.id)
}

test "only a bridge's first entry is a first try, with whichever goat and however it ended" {
  first = Entry { ..won(9, 1), goat: each(Goat.all), outcome: each(Outcome.all) }
  book = Book([won(9, 3), won(10, 2), first])
  expect book.entries.map(it => it.id) == ["9-1", "10-2", "9-3"]
  expect first_tries(book) == ["9-1", "10-2"]
}

test "an entry that's given twice is listed once, as it was first given" {
  expect Book([won(9, 1), Entry { ..won(9, 1), order: 0, paid: 3 }]).entries == [won(9, 1)]
}

test "two entries from the same moment have one first try, whichever is read first" {
  (one, other) = (won(9, 1), Entry { ..won(9, 1), id: "9-other" })
  expect first_tries(Book([one, other])) == ["9-1"] and first_tries(Book([other, one])) == ["9-1"]
}

test "a first try that can't be read is still the first try" {
  book = Book([Entry { ..won(9, 2), is_practice: true }], unreadable_ids: ["9-1", "12-1"])
  expect book.best(:little) is none
  expect book.has_bridge(12) and book.has("12-1") and not book.has_bridge(1)
}

// Few values, so that entries often share an id, a bridge or a moment.
data Sketch { is_nine: Bool, has_first_id: Bool, is_early: Bool, is_long: Bool, is_practice: Bool }

test "no admitted entry changes another, and a game is admitted once" (sketches: List<Sketch>) {
  var book = Book([])
  for it in sketches {
    number = if it.is_nine { 9 } else { 10 }
    made = Entry {
      ..won(number, if it.is_early { 1 } else { 5 }),
      id: "{number}-{if it.has_first_id { "a" } else { "b" }}",
      words: if it.is_long { ["are", "acts"] } else { ["are"] },
      is_practice: it.is_practice,
    }

    added = book.admit(made) else continue
    next = Book(book.entries + [added])
    expect next.entries.filter(other => other != added) == book.entries
    expect next.entries.has(added) and next.admit(made) is none
    book = next
  }
}

test "a best has the fewest coins, then the fewest hints, and then came first" {
  var entries: List<Entry> = [Entry { ..won(1, 1), paid: 20 }]
  expect Book(entries).best(:little)?.number == 1
  entries.push(Entry { ..won(2, 2), paid: 19, hints: 3 })
  expect Book(entries).best(:little)?.number == 2
  entries.push(Entry { ..won(4, 3), paid: 19, hints: 2 })
  entries.push(Entry { ..won(3, 4), paid: 19, hints: 2 })
  expect Book(entries).best(:little)?.number == 4
  expect Book(entries.reversed()).best(:little)?.number == 4
}

test "practice, another goat's game and one that didn't get across are no best" {
  cheaper = each(
    Entry { ..won(9, 2), paid: 0 },
    Entry { ..won(10, 2), paid: 0, goat: :great },
    Entry { ..won(10, 2), paid: 0, outcome: each(Outcome.stranded, :turned_back, :given_up) },
  )
  expect Book([won(9, 1), cheaper]).best(:little) == won(9, 1)
  expect Book([won(9, 1), cheaper]).best(:middle) is none
}

test "a new entry comes last, even if the clock has been put back" {
  now = Clock.now()
  expect Book([]).next_order(now) == now.ms() and Book([won(9, 5)]).next_order(now) == now.ms()
  expect Book([won(9, now.ms() + 7)]).next_order(now) == now.ms() + 8
}
