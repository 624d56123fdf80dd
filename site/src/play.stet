// The game that's showing, which is kept in the browser's save and shared by its tabs.
import storage
import ./journey { Save }
import ./progress { Progress }
import ./today

var first_bridge = today.number
live slot = storage.slot("journey", Progress(Save { number: @first_bridge, goat: :little }))

pub live saved = @slot.value
pub live has_failed_to_save = @slot.has_failed

pub live choices = @saved.save.value
pub live current = @choices.restore()
pub live game = @current.game
pub live ending = @current.ending()

// Another version of the page may have saved what this one can't read or can't play.
pub live is_save_unreadable = @slot.is_unreadable
pub live crossings_left_out = @choices.words.size - @game.words.size
pub live is_save_unplayable = @is_save_unreadable or @crossings_left_out > 0

// Whether a new game would cut this one short.
pub fn is_under_way() -> Bool { @ending is none and not @game.words.is_empty() }

// A save that this page can't play may be a game under way too, so a link asks first and today's
// bridge isn't offered. New game goes by `is_under_way` alone, and leaves that to the banner.
pub fn may_be_under_way() -> Bool { is_under_way() or @is_save_unplayable }

// Returns false, and writes nothing, if another tab has saved something that this one hasn't shown.
pub fn replace_save(next: Progress) -> Bool {
  shown = copy @saved
  @slot.change(newest => {
    if newest != shown { return false }
    newest = next
    true
  })
}
