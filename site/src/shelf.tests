import json
import random
import test_tabs { BrowserTab, css, open_tab, wait }
import ./helpers {
  clock_on, heading, january, magpies_words, open_game, play_word, read_book, start_game,
  store_entry, text_of, turn_back, won,
}
import ./progress { Progress }

with test_tabs

// The id of `open_game("are")`.
const id = "9-little-are"

fn on_disk(tab: BrowserTab) -> Text { tab.stored_file("book/{id}")?.body.utf8_lossy() else "" }

fn waiting(tab: BrowserTab) -> List<Text> {
  json.decode<Progress>(tab.stored(:local, "journey") else "").waiting.map(entry => entry.id)
}

test "an entry is stored as its game ends, and leaves the save at the next move" {
  tab = open_game("are")
  expect on_disk(tab) == ""
  turn_back(tab)
  record = on_disk(tab)
  expect json.decode<Entry>(record).words == ["are"] and waiting(tab) == [id]
  wait(24h)
  tab.reload()
  start_game(open_tab("/"))
  expect on_disk(tab) == record and waiting(tab).is_empty()
  expect tab.count(css(".book-warning")) == 0
}

test "a book that can't be stored says so, and catches up once there's room" {
  tab = open_game("are")
  tab.set_storage_full(true)
  turn_back(tab)
  expect text_of(tab, ".book-warning")
    == "The toll book can’t be stored, so its newest games may be lost. You can play on."
  start_game(tab)
  expect on_disk(tab) == "" and tab.is_visible("Your word")
  tab.set_storage_full(false)
  tab.click("Ask the magpie (3 left)")
  expect json.decode<Entry>(on_disk(tab)).outcome == :turned_back
  expect tab.count(css(".book-warning")) == 0
}

test "the browser asks before leaving only while an entry is unstored" {
  tab = open_game("are")
  is_full = each(false, true)
  tab.set_storage_full(is_full)
  turn_back(tab)
  tab.reload()
  expect tab.browser_messages().has("Leave site?") == is_full
}

test "an entry that hadn't reached the book when its tab closed gets there later" {
  tab = open_game("are")
  turn_back(tab)
  (record, save) = (on_disk(tab), tab.stored(:local, "journey"))
  start_game(tab)
  tab.store_file("book/{id}", none)
  wait(24h)
  tab.store(:local, "journey", save, is_heard: false)
  tab.reload()
  expect on_disk(tab) == record
}

test "a record that can't be read is owned up to, and never written over" {
  tab = open_game("are")
  turn_back(tab)
  damaged = each("not json", `{"id": "9-little-are", "outcome": "flew"}`)
  tab.store_file("book/{id}", damaged.bytes)
  tab.reload()
  expect text_of(tab, ".book-warning")
    == "The toll book has 1 game that this page can’t read. Nothing’s been erased, and you can play on."
  start_game(tab)
  tab.click("Ask the magpie (3 left)")
  tab.press("enter")
  turn_back(tab)
  expect on_disk(tab) == damaged and text_of(tab, ".progress") == "Crossed 1 of 20"
}

test "a record that can't be read still uses up its bridge's first try" with Clock = clock_on(9) {
  tab = open_tab("/?bridge=8")
  play_word(tab, "BUR")
  turn_back(tab)
  expect tab.is_visible("Start today’s bridge")
  for key in ["book/9-a", "book/11-a"] { tab.store_file(key, "x".bytes) }
  tab.reload()
  expect text_of(tab, ".book-warning")
    == "The toll book has 2 games that this page can’t read. Nothing’s been erased, and you can play on."
  expect not tab.is_visible("Start today’s bridge")
  tab.visit("/?bridge=11")
  expect heading(tab) == "Bridge 11 | Practice | 1 of 20 | 100" and text_of(tab, "#early-try") == ""
  tab.visit("/?bridge=12")
  expect heading(tab) == "Bridge 12 | 1 of 20 | 100"
  expect text_of(tab, "#early-try").starts_with("Bridge 12 is the daily bridge for 2027-01-12.")
}

test "an entry that's stored already isn't replaced by one that's waiting" {
  tab = open_game("are")
  turn_back(tab)
  earlier = Entry { ..won(9, 1), id }
  store_entry(tab, earlier)
  tab.reload()
  start_game(tab)
  expect on_disk(tab) == json.encode(earlier)
}

test "an entry that's stored late changes none that another tab stored meanwhile" {
  tab = open_game("are")
  tab.set_storage_full(true)
  play_word(tab, "stone")
  turn_back(tab)
  win = Entry { ..won(9, Clock.now().ms() + 60_000), id: each(id, "9-another") }
  tab.set_storage_full(false)
  store_entry(tab, win)
  start_game(tab)
  tab.reload()
  expect read_book(tab)
    == "2027-03-01 Practice 9 Little Gruff Turned back 2 0 0 | 2027-01-09 9 Little Gruff Across 20 16 0"
}

type Step = cross | turn_back | start | reload | next_day

// The first eight of the magpie's words are free on both bridges.
test "whatever two tabs do, the book has each game that ended, once and as it was" {
  set_time_limit(120s)
  var rng = random.new(each(1..=3))
  tabs = [open_game(), open_tab("/")]
  var number = 9, made = 0, is_over = false, day = 60
  var lines = List<Text>(), tried = Set<Int>()
  for _ in 0..40 {
    tab = tabs[rng.below(2)]
    step = if rng.below(3) == 0 { Step.cross } else { Step.all[rng.below(Step.all.size)] }
    if step is :turn_back | :start and made > 0 and not is_over {
      mark = if tried.has(number) { " Practice" } else { "" }
      how = if step == :start { "Given up" } else { "Turned back" }
      lines.insert(0, "{january(day)}{mark} {number} Little Gruff {how} {made} 0 0")
      tried.add(number)
    }

    match step {
      :cross if not is_over and made < 8 => {
        play_word(tab, magpies_words(number).words().list()[made])
        made += 1
      }
      :turn_back if not is_over => {
        turn_back(tab)
        is_over = true
      }
      :start => {
        number = 9 + rng.below(2)
        start_game(tab, number: number)
        if made > 0 and not is_over { tab.click("End the game") }
        (made, is_over) = (0, false)
      }
      :next_day => {
        // A hidden tab doesn't look at the clock every minute, which makes this quicker.
        for it in tabs { it.hide() }
        wait(24h)
        for it in tabs { it.show() }
        day += 1
      }
      else => tab.reload()
    }

    expect read_book(tabs[rng.below(2)]) == lines.join(" | ")
  }

  expect lines.size >= 3
}

test "two tabs that are both asked to end one game enter it once" {
  first = open_game("are")
  second = open_tab("/")
  first.click("Turn back")
  start_game(second)
  tabs = each([first, second], [second, first])
  for tab in tabs { tab.click("End the game") }
  first.reload()
  how = if tabs[0] == first { "Turned back" } else { "Given up" }
  expect read_book(first) == "2027-03-01 9 Little Gruff {how} 1 0 0"
}
