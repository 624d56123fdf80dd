import json
import test_tabs { BrowserTab, css, open_tab, wait }
import ./helpers { open_game, play_word, store_entry, text_of, turn_back, won }
import ./progress { Progress }

with test_tabs

// The id of `open_game("are")`.
const id = "9-little-are"

fn on_disk(tab: BrowserTab) -> Text { tab.stored_file("book/{id}")?.body.utf8_lossy() else "" }

fn waiting(tab: BrowserTab) -> List<Text> {
  json.decode<Progress>(tab.stored(:local, "journey") else "").waiting.map(entry => entry.id)
}

fn start_again(tab: BrowserTab) {
  tab.click("Play again")
  tab.click("Set out")
}

test "an entry is stored as its game ends, and leaves the save at the next move" {
  tab = open_game("are")
  expect on_disk(tab) == ""
  turn_back(tab)
  stored = on_disk(tab)
  expect json.decode<Entry>(stored).words == ["are"] and waiting(tab) == [id]
  wait(24h)
  tab.reload()
  start_again(open_tab("/"))
  expect on_disk(tab) == stored and waiting(tab).is_empty()
  expect tab.count(css(".book-warning")) == 0
}

test "a book that can't be stored says so, and catches up once there's room" {
  tab = open_game("are")
  tab.set_storage_full(true)
  turn_back(tab)
  expect text_of(tab, ".book-warning")
    == "The toll book can’t be stored, so its newest games may be lost. You can play on."
  start_again(tab)
  expect on_disk(tab) == "" and tab.is_visible("Your word")
  tab.set_storage_full(false)
  tab.click("Ask the magpie (3 left)")
  expect json.decode<Entry>(on_disk(tab)).outcome == :turned_back
  expect tab.count(css(".book-warning")) == 0
}

test "an entry that hadn't reached the book when its tab closed gets there later" {
  tab = open_game("are")
  turn_back(tab)
  (stored, save) = (on_disk(tab), tab.stored(:local, "journey"))
  start_again(tab)
  tab.store_file("book/{id}", none)
  wait(24h)
  tab.store(:local, "journey", save, is_heard: false)
  tab.reload()
  expect on_disk(tab) == stored
}

test "a record that can't be read is owned up to, and never written over" {
  tab = open_game("are")
  turn_back(tab)
  damaged = each("not json", `{"id": "9-little-are", "outcome": "flew"}`)
  tab.store_file("book/{id}", damaged.bytes)
  tab.reload()
  expect text_of(tab, ".book-warning")
    == "The toll book has 1 game that this page can’t read. Nothing’s been erased, and you can play on."
  start_again(tab)
  tab.click("Ask the magpie (3 left)")
  tab.press("enter")
  turn_back(tab)
  expect on_disk(tab) == damaged and text_of(tab, ".progress") == "Crossed 1 of 20"
}

test "an entry that's stored already isn't replaced by one that's waiting" {
  tab = open_game("are")
  turn_back(tab)
  earlier = Entry { ..won(9, 1), id }
  store_entry(tab, earlier)
  tab.reload()
  start_again(tab)
  expect on_disk(tab) == json.encode(earlier)
}
