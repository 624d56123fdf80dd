// The page's state: the journey that's under way, the toll book, and the word that's being typed.
import page
import storage
import widgets/dialog
import widgets/toasts
import ./bill
import ./book { Book }
import ./bridge
import ./draft
import ./goat { Goat }
import ./journey { Journey, Save }
import ./progress { Occasion, Progress }
import ./shelf
import ./today

var first_bridge = today.number
live saved = storage.slot("journey", Progress(Save { number: @first_bridge, goat: :little }))
live choices = @saved.value.save.value
live waiting = @saved.value.waiting

pub live current = @choices.restore()
pub live game = @current.game
pub live ending = @current.ending()
pub live book = Book(shelf.stored.entries + shelf.queued + @waiting, unreadable_ids: shelf.unreadable_ids)

// This game's entry, once it has ended. One with more words is for another tab's ending.
live namesake = @book.entry(@saved.value.game_id(@book))

live entered = if @ending is not none and @namesake?.words == @choices.words {
  @namesake
} else {
  none
}

pub live is_practice = @entered?.is_practice else @book.has_bridge(@game.number)
pub live is_new_best = shelf.status == :ready and @entered is some(it) and @book.best(it.goat) == it

// Another version of the page may have saved what this one can't read or can't play.
pub live is_save_unreadable = @saved.is_unreadable
pub live crossings_left_out = @choices.words.size - @game.words.size

// Such a save may be a game under way.
pub live is_save_unplayable = @is_save_unreadable or @crossings_left_out > 0

pub var typed = ""
pub live word = draft.tidy(@typed)
pub live verdict = draft.judge(@game, @word)
pub live charges = draft.charges(@game, @word)
pub live price = bill.total(@charges)

// True from when the troll turns a word down until it's changed.
pub var is_rebuffed = false

// The goat trots over for a crossing that's made here, but not for one that's loaded.
pub var has_just_crossed = false

task keep_book {
  run while shelf.status != :loading
  restart on @saved.value, shelf.status

  enter_found_game()
  shelf.store(@waiting)

  // Tabs that can't save don't hear from each other either.
  if @saved.has_failed { shelf.refresh() }
}

fn occasion() -> Occasion {
  now = today.check_clock()
  Occasion { now, today: today.date, token: page.uuid() }
}

// Whether a new game would cut this one short.
pub fn is_under_way() -> Bool { @ending is none and not @game.words.is_empty() }

// Whether a new game on this bridge would be practice. Starting one enters the game that's showing,
// if it has a crossing.
pub fn would_be_practice(number: bridge.Number) -> Bool {
  @book.has_bridge(number) or (number == @game.number and not @game.words.is_empty())
}

pub fn agrees_to_end(question: Str, detail: Str) -> Bool {
  asked_about = copy @saved.value
  is_sure = await dialog.confirm(
    question,
    detail: detail,
    accept: "End the game",
    decline: "Keep trying",
    is_destructive: true,
  )

  // Another tab may have gone on, or begun a new game, while the question was open.
  is_sure and @saved.value == asked_about
}

pub fn start(number: bridge.Number, goat: Goat) {
  var next = copy @saved.value
  next.start(number, goat, @book, occasion())
  if not keep(next) { return }
  @has_just_crossed = false
  retype("")
}

pub fn retype(text: Str) {
  @typed = text
  @is_rebuffed = false
}

pub fn focus_word() {
  if @ending is none { Window.focus("word") }
}

pub fn cross() {
  var next = copy @current
  next.cross(@word) catch _ {
    @is_rebuffed = true
    return
  }

  if not advance(next) { return }
  retype("")
  @has_just_crossed = true
}

pub fn ask_magpie() {
  var next = copy @current
  next.ask_magpie()
  _ = advance(next)
}

pub fn turn_back() {
  var next = copy @current
  next.turn_back()
  if not advance(next) { return }
  retype("")
}

pub fn enter_found_game() {
  var next = copy @saved.value
  next.catch_up(@book, occasion())
  if next != @saved.value { _ = replace_shown(next) }
}

fn advance(journey: Journey) -> Bool {
  var next = copy @saved.value
  next.advance(journey, @book, occasion())
  keep(next)
}

// Returns false if another tab has saved a move that this one hadn't shown. That move stands, and
// this one is dropped, since the player chose it for a game that's gone.
fn keep(take next: Progress) -> Bool {
  next.waiting.retain(entry => not shelf.holds(entry))
  is_kept = replace_shown(next)
  if not is_kept {
    toasts.show("The game had moved on in another tab. Here’s where it stands.")
  }

  is_kept
}

fn replace_shown(next: Progress) -> Bool {
  shown = copy @saved.value
  @saved.change(newest => {
    if newest != shown { return false }
    newest = next
    true
  })
}
