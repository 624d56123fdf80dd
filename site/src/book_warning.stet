import ./shelf

pub view BookWarning() {
  live unreadable = shelf.unreadable_ids.size

  if shelf.status == :unavailable {
    <p class="book-warning" role="alert">
      "The toll book can’t be read, so it’s been left as it is. You can play on."
    </p>
  } else if @unreadable > 0 {
    <p class="book-warning" role="alert">
      "The toll book has {@unreadable.with_noun("game", "games")} that this page can’t read. "
      "Nothing’s been erased, and you can play on."
    </p>
  }
  if shelf.has_failed_to_store {
    <p class="book-warning" role="alert">
      "The toll book can’t be stored, so its newest games may be lost. You can play on."
    </p>
  }
}
