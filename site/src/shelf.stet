// Where the browser keeps the toll book, with a record for each entry.
//
// `storage.records` hears of another tab's entries by way of local storage, so it misses them when
// that's full or turned off, and its `set` would then write over them. It only reads the book here.
import json
import router
import storage
import ./book { Book }
import ./entry { Entry }

const folder = "book/"

live records = storage.records<Entry>("book", shows_notice: false)

// The records on disk that `records` hasn't heard of. One that can't be read is none.
var unheard = Map<Text, Entry?>()
var was_refused = false

// Entries on their way to the disk, oldest first.
var unstored = List<Entry>()

live shelved = Book(
  @records.all.values() + @unheard.values().filter_map(it => it),
  unreadable_ids: @unreadable_ids,
)

pub live entries = @shelved.entries + @unstored

pub live unreadable_ids =
  @records.unreadable + @unheard.keys().filter(id => @unheard[id] is none and not is_heard(id))

pub live is_loading = @records.is_loading
pub live is_unavailable = @records.is_unavailable or @was_refused
pub live is_read = not @is_loading and not @is_unavailable
pub var has_failed = false

// Another tab can only have ended a game while the player was away from this one.
task look_on_return {
  loop {
    await Window.wait_for(["focus"])
    look()
  }
}

task hold_the_tab_open {
  run while not @unstored.is_empty()

  await router.ask_before_leaving("Leave before the toll book is stored?")
}

// Whether the entry is known to be on disk.
pub fn holds(entry: Entry) -> Bool {
  @is_read and @shelved.entry(@shelved.id_for(entry.id, entry.words)) is not none
}

// Takes in any entries that other tabs have stored.
pub action look() {
  restart if running

  await until not @is_loading
  if not @records.is_unavailable { await read_unheard() }
}

// An entry that can't be stored is tried again at the next call.
pub action file(waiting: List<Entry>) {
  queue if running

  if @is_loading or @records.is_unavailable { return }
  for entry in waiting {
    if @shelved.admit(entry) is not none and not @unstored.has(entry) { @unstored.push(entry) }
  }

  while copy @unstored.first() is some(entry) {
    @has_failed = not await store(entry)
    if @has_failed { return }
    @unstored.remove(0)
  }
}

fn store(entry: Entry) -> Bool {
  await read_unheard()
  if @was_refused { return false }
  admitted = @shelved.admit(entry) else return true
  if not await add_record(admitted) { return false }
  await read_unheard()
  true
}

// Returns whether the disk now has a record with the entry's id.
fn add_record(entry: Entry) -> Bool {
  // No record is written over, even one that can't be read, or that this tab hasn't heard of.
  claim before Storage.set_file(key, _) { last Storage.get_file(key) returned :missing }

  key = "{folder}{entry.id}"
  record = Files.from_bytes(entry.id, "application/json", json.encode(entry))
  match await Storage.get_file(key) {
    :missing => await Storage.set_file(key, record)
    :found(_) => true
    :failed(_) => false
  }
}

fn is_heard(id: Str) -> Bool { @records.all.has(id) or @records.unreadable.has(id) }

fn read_unheard() {
  files = await Storage.files(folder)
  @was_refused = files is none
  for (key, record) in files else [] {
    id = key[folder.size..]
    if is_heard(id) or @unheard.has(id) { continue }
    text = await Files.read_text(record)
    @unheard[id] = json.try_decode<Entry>(text else "")
  }
}
