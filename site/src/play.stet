// The page's state: the journey that's under way, and the word that's being typed.
import locale
import storage
import ./bill
import ./bridge
import ./draft
import ./goat { Goat }
import ./journey { Journey, Save }

var first_bridge = todays_bridge()
live saved = storage.slot("journey", Save { number: @first_bridge, goat: :little })

pub live current = @saved.value.restore()
pub live game = @current.game
pub live ending = @current.ending()

pub var typed = ""
pub live word = draft.tidy(@typed)
pub live verdict = draft.judge(@game, @word)
pub live charges = draft.charges(@game, @word)
pub live price = bill.total(@charges)

// True from when the troll turns a word down until it's changed.
pub var is_rebuffed = false

// The goat trots over for a crossing that's made here, but not for one that's loaded.
pub var has_just_crossed = false

pub fn todays_bridge() -> bridge.Number {
  locale.local_date(Clock.now()).map(bridge.of_the_day) else 1
}

pub fn start(number: bridge.Number, goat: Goat) {
  @saved.set(Save { number, goat })
  @has_just_crossed = false
  retype("")
}

pub fn retype(text: Str) {
  @typed = text
  @is_rebuffed = false
}

pub fn focus_word() {
  if @ending is none { Window.focus("word") }
}

pub fn cross() {
  var next = copy @current
  next.cross(@word) catch _ {
    @is_rebuffed = true
    return
  }

  keep(next)
  retype("")
  @has_just_crossed = true
}

pub fn ask_magpie() {
  var next = copy @current
  next.ask_magpie()
  keep(next)
}

pub fn turn_back() {
  var next = copy @current
  next.turn_back()
  keep(next)
  retype("")
}

fn keep(next: Journey) { @saved.set(next.save()) }
