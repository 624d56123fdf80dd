// The toll book: every game that has ended, and which of them are first tries and bests.
import ./bridge
import ./entry { Entry }
import ./goat { Goat }

// The entries are oldest first.
pub type Book { pub readonly entries: List<Entry>, unreadable_ids: List<Text> }

// The same entry may be given twice, and then its first copy stands. An entry that was made without
// sight of an earlier one on its bridge is marked as practice here.
pub fn Book.new(given: [Entry], unreadable_ids: [Text] = []) -> Book {
  var entries = once_each(given).sorted_by(it => (it.order, it.id[..]))
  var tried = Set<Int>()
  for edit it in entries {
    if tried.has(it.number) { it.is_practice = true }
    tried.add(it.number)
  }

  Book { entries, unreadable_ids }
}

fn once_each(given: [Entry]) -> List<Entry> {
  var kept = List<Entry>(), ids = Set<Text>()
  for it in given {
    if not ids.has(it.id) { kept.push(it) }
    ids.add(it.id)
  }

  kept
}

pub fn Book.entry(self, id: Str) -> Entry? { @entries.last_where(it => it.id == id) }

pub fn Book.has(self, id: Str) -> Bool {
  @entries.any(it => it.id == id) or @unreadable_ids.has(id)
}

pub fn Book.has_bridge(self, number: bridge.Number) -> Bool {
  prefix = entry.id_prefix(number)
  @entries.any(it => it.number == number) or @unreadable_ids.any(id => id.starts_with(prefix))
}

pub fn Book.best(self, goat: Goat) -> Entry? {
  var best: Entry? = none
  for it in @entries {
    if it.goat != goat or not it.counts() { continue }
    if best is some(leader) and (leader.paid, leader.hints) <= (it.paid, it.hints) { continue }
    best = it
  }

  best
}

// Going by the clock keeps games in order while the book can't be read. But a clock can be put
// back.
pub fn Book.next_order(self, now: Moment) -> Int {
  newest = @entries.last() else return now.ms()
  max(now.ms(), newest.order + 1)
}
