// All that the player can do to the saved game.
import widgets/dialog
import widgets/toasts
import ./bridge
import ./clerk
import ./goat { Goat }
import ./journey { Journey }
import ./play
import ./progress { Progress }
import ./typing

// The goat trots over for a crossing that's made here, but not for one that's loaded.
pub var has_just_crossed = false

pub fn agrees_to_end(question: Str, detail: Str) -> Bool {
  asked_about = copy play.saved
  is_sure = await dialog.confirm(
    question,
    detail: detail,
    accept: "End the game",
    decline: "Keep trying",
    is_destructive: true,
  )

  // Another tab may have gone on, or begun a new game, while the question was open.
  is_sure and play.saved == asked_about
}

pub fn start(number: bridge.Number, goat: Goat) {
  var next = copy play.saved
  next.start(number, goat, clerk.book, clerk.occasion())
  if not save_move(next) { return }
  @has_just_crossed = false
  typing.retype("")
}

pub fn cross() {
  var next = copy play.current
  next.cross(typing.word) catch _ {
    typing.rebuff()
    return
  }

  if not advance(next) { return }
  typing.retype("")
  @has_just_crossed = true
}

pub fn ask_magpie() {
  var next = copy play.current
  next.ask_magpie()
  _ = advance(next)
}

pub fn turn_back() {
  var next = copy play.current
  next.turn_back()
  if not advance(next) { return }
  typing.retype("")
}

fn advance(journey: Journey) -> Bool {
  var next = copy play.saved
  next.advance(journey, clerk.book, clerk.occasion())
  save_move(next)
}

// Returns false if another tab has saved a move that this one hadn't shown. That move stands, and
// this one is dropped, since the player chose it for a game that's gone.
fn save_move(take next: Progress) -> Bool {
  clerk.drop_stored_entries(edit next)
  is_saved = play.replace_save(next)
  if not is_saved {
    toasts.show("The game had moved on in another tab. Here’s where it stands.")
  }

  is_saved
}
