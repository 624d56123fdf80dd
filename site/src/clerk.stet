// Keeps the toll book, and tells the views what it says about a game.
//
// An entry takes these steps to the disk, and is in `book` from the first of them.
//
// 1. The move that ends a game puts its entry in `Progress.waiting`. The entry is saved in the same
//    write as the ending, so a tab that closes can't keep one without the other.
// 2. `store_waiting_entries` hands it to the shelf, where it's in `shelf.queued` until it has been
//    written. It's safe there even if another tab replaces the save.
// 3. The shelf writes its record and reads that back, and it's then in `shelf.stored`.
// 4. The next move takes it out of the save, by `drop_stored_entries`.
import page
import ./book { Book }
import ./bridge
import ./play
import ./progress { Occasion, Progress }
import ./shelf
import ./summary { Attempt }
import ./today

live waiting = play.saved.waiting

// An entry can be in several of these at once, and the copy that has got furthest stands.
pub live book =
  Book(shelf.stored.entries + shelf.queued + @waiting, unreadable_ids: shelf.unreadable_ids)

task store_waiting_entries {
  run while shelf.status != :loading
  restart on play.saved, shelf.status

  enter_found_game()
  shelf.store(@waiting)

  // Tabs that can't save don't hear from each other either.
  if play.has_failed_to_save { shelf.refresh() }
}

// Takes the first step for a game that was already over when the page found it.
pub fn enter_found_game() {
  var next = copy play.saved
  next.catch_up(@book, occasion())
  if next != play.saved { _ = play.replace_save(next) }
}

pub fn drop_stored_entries(edit next: Progress) {
  next.waiting.retain(entry => not shelf.holds(entry))
}

pub fn occasion() -> Occasion {
  now = today.check_clock()
  Occasion { now, today: today.date, token: page.uuid() }
}

live entry_with_this_id = @book.entry(play.saved.game_id(@book))

// This game's entry, once it has ended. One with more words is for another tab's ending.
live own_entry = if play.ending is not none and @entry_with_this_id?.words == play.choices.words {
  @entry_with_this_id
} else {
  none
}

pub live is_practice = @own_entry?.is_practice else @book.has_bridge(play.game.number)

pub live is_new_best =
  shelf.status == :ready and @own_entry is some(it) and @book.best(it.goat) == it

// Without the book, an earlier game on the bridge can't be ruled out.
pub live attempt: Attempt = if @is_practice {
  :practice
} else if shelf.status == :ready {
  :first_try
} else {
  :unknown
}

// Whether to tell the player that a bridge's first try is still to come. That waits for the book to
// load, so as not to be taken back, but doesn't wait for a book that can't be read.
pub fn is_untried(number: bridge.Number) -> Bool {
  shelf.status != :loading and not @book.has_bridge(number)
}

// Whether a new game on this bridge would be practice.
pub fn would_be_practice(number: bridge.Number) -> Bool {
  @book.has_bridge(number) or would_be_a_restart(number)
}

// Whether starting a game on this bridge would first enter the one that's showing there.
pub fn would_be_a_restart(number: bridge.Number) -> Bool {
  number == play.game.number and not play.game.words.is_empty()
}
