// The toll book: every game that has ended, and which of them are first tries and bests.
import ./bridge
import ./entry { Entry }
import ./goat { Goat }
import ./ids

pub type Book { pub readonly entries: List<Entry>, unreadable_ids: List<Text> }
  // The entries are oldest first.
  claim every later in 0..@entries.size {
    every earlier in 0..later { @entries[earlier].order <= @entries[later].order }
  }

  // No game is in it twice.
  claim every later in 0..@entries.size {
    every earlier in 0..later { @entries[earlier].id != @entries[later].id }
  }

  // Only a bridge's first entry can be a first try.
  claim every later in 0..@entries.size {
    every earlier in 0..later {
      @entries[later].is_practice or @entries[earlier].number != @entries[later].number
    }
  }

// The same entry may be given twice, and then its first copy stands. An entry that was made without
// sight of an earlier one on its bridge is marked as practice here.
pub fn Book.new(given: [Entry], unreadable_ids: [Text] = []) -> Book {
  claim every it in given {
    any kept in result.entries { kept.id == it.id }
  }

  claim every at in 0..result.entries.size {
    any it in given { result.entries[at] == marked(it, result.entries[..at]) }
  }

  sorted = once_each(given).sorted_by(it => (it.order, it.id[..]))
  var entries = List<Entry>(), tried = Set<Int>()
  for at, it in sorted {
    invariant entries.size == at
    invariant every done in 0..at { entries[done] == marked(sorted[done], entries[..done]) }
    invariant every number: Int {
      tried.has(number) == entries.any(other => other.number == number)
    }

    entries.push(Entry { ..it, is_practice: it.is_practice or tried.has(it.number) })
    tried.add(it.number)
  }

  Book { entries, unreadable_ids }
}

spec fn marked(it: Entry, earlier: [Entry]) -> Entry {
  Entry { ..it, is_practice: it.is_practice or earlier.any(other => other.number == it.number) }
}

fn once_each(given: [Entry]) -> List<Entry> {
  claim every it in given {
    any kept in result { kept.id == it.id }
  }

  claim every kept in result { given.has(kept) }
  claim every later in 0..result.size {
    every earlier in 0..later { result[earlier].id != result[later].id }
  }

  var kept = List<Entry>(), seen = Set<Text>()
  for it in given {
    if not seen.has(it.id) { kept.push(it) }
    seen.add(it.id)
  }

  kept
}

pub fn Book.entry(self, id: Str) -> Entry? { @entries.last_where(it => it.id == id) }

pub fn Book.has(self, id: Str) -> Bool {
  @entries.any(it => it.id == id) or @unreadable_ids.has(id)
}

pub fn Book.has_bridge(self, number: bridge.Number) -> Bool {
  claim if @entries.any(it => it.number == number) { result }
  claim if result and @unreadable_ids.is_empty() { @entries.any(it => it.number == number) }

  prefix = ids.prefix(number)
  @entries.any(it => it.number == number) or @unreadable_ids.any(id => id.starts_with(prefix))
}

// The id that a game goes by in this book. That's its own, unless the entry with that id lacks some
// of its crossings, and so is for another game.
pub fn Book.id_for(self, id: Str, words: [Text]) -> Text {
  is_taken = @entry(id) is some(it) and not it.words.starts_with(words)
  if is_taken { ids.forked(id, words) } else { id }
}

// What to store for an entry that may have been made without sight of this book. Returns none if
// the book has that game already.
pub fn Book.admit(self, made: Entry) -> Entry? {
  claim (result is none) == @has(@id_for(made.id, made.words))
  claim if result is some(added) {
    added == Entry { ..made, id: added.id, order: added.order, is_practice: added.is_practice }
      and added.is_practice == (made.is_practice or @has_bridge(made.number))
  }

  // It takes no stored entry's id, and no stored first try becomes practice.
  claim if result is some(added) {
    every it in @entries {
      it.id != added.id and (it.number != added.number or it.order < added.order)
    }
  }

  id = @id_for(made.id, made.words)
  if @has(id) { return none }
  latest = @entries.last_where(it => it.number == made.number)?.order
  Entry {
    ..made,
    id,
    order: if latest is some(order) { max(made.order, order + 1) } else { made.order },
    is_practice: made.is_practice or @has_bridge(made.number),
  }
}

spec fn is_contender(it: Entry, goat: Goat) -> Bool {
  it.goat == goat and not it.is_practice and it.outcome == :across
}

pub fn Book.best(self, goat: Goat) -> Entry? {
  claim (result is none) == not @entries.any(it => is_contender(it, goat))
  claim if result is some(best) {
    is_contender(best, goat) and any place in 0..@entries.size {
      @entries[place] == best and every at in 0..@entries.size {
        if is_contender(@entries[at], goat) {
          (best.paid, best.hints, place) <= (@entries[at].paid, @entries[at].hints, at)
        }
      }
    }
  }

  var best: Entry? = none
  for it in @entries {
    if it.goat != goat or not it.counts() { continue }
    if best is some(leader) and (leader.paid, leader.hints) <= (it.paid, it.hints) { continue }
    best = it
  }

  best
}

pub proof fn practice_changes_no_best(before: Book, after: Book, practice: Entry, goat: Goat) {
  require practice.is_practice, after.entries == before.entries + [practice]
  claim after.best(goat) == before.best(goat)
}

// Going by the clock keeps games in order while the book can't be read. But a clock can be put
// back.
pub fn Book.next_order(self, now: Moment) -> Int {
  claim every it in @entries { it.order < result }

  newest = @entries.last() else return now.ms()
  max(now.ms(), newest.order + 1)
}
