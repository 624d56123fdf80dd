// Where the browser keeps the toll book, with a record for each entry.
import storage
import ./entry { Entry }

live records = storage.records<Entry>("book", shows_notice: false)

pub live entries = @records.all.values()
pub live unreadable_ids = @records.unreadable
pub live is_loading = @records.is_loading
pub live is_unavailable = @records.is_unavailable
pub live is_read = not @is_loading and not @is_unavailable
pub live has_failed = @records.has_failed

// Whether the entry is known to be on disk.
pub fn holds(id: Str) -> Bool { @is_read and @records.is_saved and @records.all.has(id) }

// Never writes over a record, even one that can't be read.
pub fn file(waiting: [Entry]) {
  if not @is_read { return }
  for entry in waiting {
    if @unreadable_ids.has(entry.id) { continue }
    match copy @records.all.get(entry.id) {
      none => @records.set(entry.id, entry)
      // A save that failed is only tried again along with another.
      some(unsaved) if @has_failed => @records.set(entry.id, unsaved)
      some(_) => {}
    }
  }
}
