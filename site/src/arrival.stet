// What the page does when it's opened by a link to a bridge.
import router
import widgets/toasts
import ./bridge
import ./clerk
import ./goat { Goat }
import ./link
import ./moves
import ./play
import ./shelf
import ./typing

pub fn follow_link() {
  address = Window.address()
  found = link.parse(address) else return

  // This comes before any wait, so that a reload never finds the link. A path that begins with two
  // slashes would be taken for another site.
  router.replace(Href.on_this_site(link.bare(address)) else "/")
  if found is :to(number, goat) {
    await set_out(number, goat)
  } else {
    toasts.show("That link names no bridge. {bridge.numbering}", kind: :warning, duration: 0s)
  }
}

pub fn set_out(number: bridge.Number, goat: Goat?) {
  // The game that's replaced has to be entered after those in the book.
  await until shelf.status != :loading
  if play.ending is not none and play.game.number == number { return }
  if play.may_be_under_way() {
    if not await moves.agrees_to_end("Set out on bridge {number}?", warning(number)) { return }
  }

  moves.start(number, goat else play.game.goat)
  await next_draw()

  // A phone will have scrolled down to the old game's ending.
  Window.scroll("html", 0, 0)
  Window.scroll_into_view("word")
  typing.focus()
}

// This says only what a yes would lose. So unlike New game, it speaks of practice only when ending
// this game is the cause, and not for another bridge that's in the book already.
fn warning(number: bridge.Number) -> Text {
  if play.is_save_unplayable {
    "That erases your saved game, which this version of the page can’t play."
  } else if clerk.would_be_a_restart(number) {
    "That ends the game that you’re in the middle of, on this same bridge. The new one would be practice."
  } else {
    "That ends the game that you’re in the middle of, on bridge {play.game.number}."
  }
}
