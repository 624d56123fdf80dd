// Where the browser keeps the toll book, with a record for each entry. The top of clerk.stet says
// how an entry gets here.
//
// `storage.records` hears of another tab's entries by way of local storage, so it misses them when
// that's full or turned off, and its `set` would then write over them. So it only reads the book
// here. The shelf writes each record itself, and scans the disk for those that `records` missed.
import json
import router
import storage
import ./book { Book }
import ./entry { Entry }

const folder = "book/"

pub type Status = loading | unavailable | ready

live records = storage.records<Entry>("book", shows_notice: false)

// What scans have found that `records` missed, by id. A record that can't be read is none.
var missed = Map<Text, Entry?>()
var was_scan_refused = false

pub live status: Status = if @records.is_loading {
  :loading
} else if @records.is_unavailable or @was_scan_refused {
  :unavailable
} else {
  :ready
}

// A scan only adds to what `records` has read, so nothing is scanned or stored until that's open.
// This isn't `status == :ready`, since only another scan can show that a refusal has passed.
live is_open = not @records.is_loading and not @records.is_unavailable

// The entries that are known to be on disk.
pub live stored = Book(
  @records.all.values() + @missed.values().filter_map(it => it),
  unreadable_ids: @unreadable_ids,
)

pub live unreadable_ids =
  @records.unreadable + @missed.keys().filter(id => @missed[id] is none and not is_in_records(id))

// The entries that are queued for the disk, oldest first.
pub var queued = List<Entry>()
pub var has_failed_to_store = false

// Another tab can only have ended a game while the player was away from this one.
task refresh_on_return {
  loop {
    await Window.wait_for(["focus"])
    refresh()
  }
}

task hold_the_tab_open {
  run while not @queued.is_empty()

  await router.ask_before_leaving("Leave before the toll book is stored?")
}

// Whether the entry is known to be on disk.
pub fn holds(entry: Entry) -> Bool {
  @status == :ready and @stored.entry(@stored.id_for(entry.id, entry.words)) is not none
}

// Takes in any entries that other tabs have stored.
pub action refresh() {
  restart if running

  await until @status != :loading
  if @is_open { await scan() }
}

// Queues the entries that the disk lacks, and writes them in turn. One that can't be written stays
// queued, and is tried again at the next call.
pub action store(entries: List<Entry>) {
  queue if running

  if not @is_open { return }
  for entry in entries {
    if @stored.admit(entry) is not none and not @queued.has(entry) { @queued.push(entry) }
  }

  while copy @queued.first() is some(entry) {
    @has_failed_to_store = not await store_one(entry)
    if @has_failed_to_store { return }
    @queued.remove(0)
  }
}

// Returns whether the disk now has the entry's game. The first scan finds what other tabs have
// stored, which the entry has to fit in with, and the second reads it back.
fn store_one(entry: Entry) -> Bool {
  await scan()
  if @was_scan_refused { return false }
  admitted = @stored.admit(entry) else return true
  if not await add_record(admitted) { return false }
  await scan()
  true
}

// Returns whether the disk now has a record with the entry's id.
fn add_record(entry: Entry) -> Bool {
  // No record is written over, even one that can't be read, or that this tab has missed.
  claim before Storage.set_file(key, _) { last Storage.get_file(key) returned :missing }

  key = "{folder}{entry.id}"
  record = Files.from_bytes(entry.id, "application/json", json.encode(entry))
  match await Storage.get_file(key) {
    :missing => await Storage.set_file(key, record)
    :found(_) => true
    :failed(_) => false
  }
}

fn scan() {
  files = await Storage.files(folder)
  @was_scan_refused = files is none
  for (key, record) in files else [] {
    id = key[folder.size..]
    if is_in_records(id) or @missed.has(id) { continue }
    text = await Files.read_text(record)
    @missed[id] = json.try_decode<Entry>(text else "")
  }
}

fn is_in_records(id: Str) -> Bool { @records.all.has(id) or @records.unreadable.has(id) }
