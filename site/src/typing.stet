// The word that's being typed, and what the troll would make of it.
import ./bill
import ./draft
import ./play

pub var text = ""
pub live word = draft.tidy(@text)
pub live verdict = draft.judge(play.game, @word)
pub live charges = draft.charges(play.game, @word)
pub live price = bill.total(@charges)

// True from when the troll turns a word down until it's changed.
pub var is_rebuffed = false

pub fn retype(typed: Str) {
  @text = typed
  @is_rebuffed = false
}

pub fn rebuff() { @is_rebuffed = true }

pub fn focus() {
  if play.ending is none { Window.focus("word") }
}
