// The page's state: the journey that's under way, and the word that's being typed.
import locale
import storage
import widgets/dialog
import widgets/toasts
import ./bill
import ./bridge
import ./draft
import ./goat { Goat }
import ./journey { Journey, Save }

var first_bridge = todays_bridge()
live saved = storage.slot("journey", Save { number: @first_bridge, goat: :little })

pub live current = @saved.value.restore()
pub live game = @current.game
pub live ending = @current.ending()

// Another version of the page may have saved what this one can't read or can't play.
pub live is_save_unreadable = @saved.is_unreadable
pub live crossings_left_out = @saved.value.words.size - @game.words.size

pub var typed = ""
pub live word = draft.tidy(@typed)
pub live verdict = draft.judge(@game, @word)
pub live charges = draft.charges(@game, @word)
pub live price = bill.total(@charges)

// True from when the troll turns a word down until it's changed.
pub var is_rebuffed = false

// The goat trots over for a crossing that's made here, but not for one that's loaded.
pub var has_just_crossed = false

pub fn todays_bridge() -> bridge.Number {
  locale.local_date(Clock.now()).map(bridge.of_the_day) else 1
}

// Whether a new game would cut this one short.
pub fn is_under_way() -> Bool { @ending is none and not @game.words.is_empty() }

pub fn agrees_to_end(question: Str, detail: Str) -> Bool {
  asked_about = copy @saved.value
  is_sure = await dialog.confirm(
    question,
    detail: detail,
    accept: "End the game",
    decline: "Keep trying",
    is_destructive: true,
  )

  // Another tab may have gone on, or begun a new game, while the question was open.
  is_sure and @saved.value == asked_about
}

pub fn start(number: bridge.Number, goat: Goat) {
  if not keep(Save { number, goat }) { return }
  @has_just_crossed = false
  retype("")
}

pub fn retype(text: Str) {
  @typed = text
  @is_rebuffed = false
}

pub fn focus_word() {
  if @ending is none { Window.focus("word") }
}

pub fn cross() {
  var next = copy @current
  next.cross(@word) catch _ {
    @is_rebuffed = true
    return
  }

  if not keep(next.save()) { return }
  retype("")
  @has_just_crossed = true
}

pub fn ask_magpie() {
  var next = copy @current
  next.ask_magpie()
  _ = keep(next.save())
}

pub fn turn_back() {
  var next = copy @current
  next.turn_back()
  if not keep(next.save()) { return }
  retype("")
}

// Returns false if another tab has saved a move that this one hadn't shown. That move stands, and
// this one is dropped, since the player chose it for a game that's gone.
fn keep(next: Save) -> Bool {
  shown = copy @saved.value
  is_kept = @saved.change(newest => {
    if newest != shown { return false }
    newest = next
    true
  })

  if not is_kept {
    toasts.show("The game had moved on in another tab. Here’s where it stands.")
  }

  is_kept
}
