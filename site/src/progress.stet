// All that a move saves, and when a game is entered in the toll book.
//
// The book is stored apart from the game, and a moment later, so an entry waits here until the book
// is known to have it. The top of clerk.stet has its whole way to the disk.
import format
import json { Json }
import time
import ./book { Book }
import ./bridge
import ./entry { Entry, Outcome }
import ./goat { Goat }
import ./ids
import ./journey { Ending, Journey, Save }

// A Save from before there was a book reads as one of these.
pub data Progress { save: format.Flat<Save>, id: Text? = none, waiting: List<Entry> = [] }

pub Progress is Json

// What a move needs from the outside world. The token is one that has never been used.
pub data Occasion { now: Moment, today: time.Date, token: Text }

pub fn Progress.new(save: Save) -> Progress { Progress { save: format.Flat(save) } }

// The id of the game that's saved. ids.stet has its forms.
pub fn Progress.game_id(self, book: Book) -> Text {
  book.id_for(@id else ids.from_words(@save.value), @save.value.words)
}

// Whether the saved game has its entry, in the book or waiting here.
fn Progress.is_entered(self, book: Book) -> Bool {
  id = @game_id(book)
  book.has(id) or @waiting.any(it => it.id == id)
}

// Whether the next move keeps the game's id. It doesn't before the first crossing, since tabs that
// each make one are playing two games. Nor does it once the game is entered: a browser can lose its
// latest saves and keep the book, and to play on from there is another game.
fn Progress.keeps_id(self, book: Book) -> Bool {
  not @save.value.words.is_empty() and not @is_entered(book)
}

// Saves a crossing, a hint or a turning back.
pub fn Progress.advance(edit self, next: Journey, book: Book, occasion: Occasion) {
  spec was = old self
  claim @save.value == next.save()
  claim if was.keeps_id(book) { @id == was.game_id(book) }
  claim if next.ending() is none {
    @waiting == was.waiting
  } else {
    enters(Progress { ..self, waiting: was.waiting }, @waiting, next, book, occasion)
  }

  @id = if @keeps_id(book) { @game_id(book) } else { ids.fresh(next.game.number, occasion.token) }
  @save = format.Flat(next.save())
  if next.ending() is some(ending) { @enter(next, outcome(ending), book, occasion) }
}

pub fn Progress.start(
  edit self,
  number: bridge.Number,
  goat: Goat,
  book: Book,
  occasion: Occasion,
) {
  claim @save.value == Save { number, goat }
  claim enters(old self, @waiting, (old @save).value.restore(), book, occasion)

  last = @save.value.restore()
  @enter(last, outcome(last.ending()), book, occasion)
  @save = format.Flat(Save { number, goat })

  // No entry gets this id, since the first move replaces it. It makes the save differ from the last
  // even on the same bridge with the same goat, so other tabs can tell that their game has gone.
  @id = ids.fresh(number, occasion.token)
}

// Enters a game that ended before there was a book. One that's been cut short is left for a version
// of the page that can play all of it.
pub fn Progress.catch_up(edit self, book: Book, occasion: Occasion) {
  spec game = (old @save).value.restore()
  claim @save == old @save and @id == old @id
  claim if game.ending() is none or game.game.words != @save.value.words {
    @waiting == old @waiting
  } else {
    enters(old self, @waiting, game, book, occasion)
  }

  found = @save.value.restore()
  if found.game.words.size < @save.value.words.size { return }
  if found.ending() is some(ending) { @enter(found, outcome(ending), book, occasion) }
}

// Whether the journey gained one true entry, or none if it made no crossing or has one already.
spec fn enters(
  before: Progress,
  waiting: [Entry],
  ended: Journey,
  book: Book,
  occasion: Occasion,
) -> Bool {
  id = before.game_id(book)
  game = ended.game
  if game.words.is_empty() or book.has(id) or before.waiting.any(it => it.id == id) {
    return waiting == before.waiting
  }

  it = waiting.last() else return false
  waiting == before.waiting + [it]
    and it.id == id
    and it.day == occasion.today
    and (it.number, it.goat) == (game.number, game.goat)
    and it.words == game.words
    and it.paid == game.goat.coins - game.purse
    and it.hints == ended.hinted_crossings.size
    and (it.outcome == :across) == (game.words.size == bridge.crossing_count)
    and (it.outcome == :stranded) == (ended.ending() == :stranded)
    and (it.outcome == :turned_back) == (ended.ending() == :turned_back)
    and it.is_practice == book.has_bridge(game.number)
    and every earlier in book.entries { earlier.order < it.order }
}

fn Progress.enter(edit self, ended: Journey, how: Outcome, book: Book, occasion: Occasion) {
  game = ended.game
  if game.words.is_empty() or @is_entered(book) { return }
  @waiting.push(Entry {
    id: @game_id(book),
    order: book.next_order(occasion.now),
    day: occasion.today,
    number: game.number,
    goat: game.goat,
    outcome: how,
    words: game.words,
    paid: game.paid.sum(),
    hints: ended.hinted_crossings.size,
    is_practice: book.has_bridge(game.number),
  })
}

table outcome(ending: Ending?) -> Outcome {
  some(:across)      => :across
  some(:stranded)    => :stranded
  some(:turned_back) => :turned_back
  none               => :given_up
}
