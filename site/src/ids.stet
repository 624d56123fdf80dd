// Which game is which. Two saves or entries are of the same game when they have the same id.
//
// A game's id is also its entry's id, and the key of its record on disk, so these three forms can't
// change. `Progress.game_id` gives the id of the game that's saved.
import ./bridge
import ./journey { Save }

// The usual form, such as "9-5f0c…", where the token has never been used before. Every move takes a
// fresh id, up to and including the first crossing. The game then keeps that one until it's
// entered, and to play on after that is another game (`Progress.keeps_id`).
pub fn fresh(number: bridge.Number, token: Str) -> Text { "{prefix(number)}{token}" }

// For a save that has no id, as one from before there was a book hasn't. It goes by its words, as
// in "9-little-are-acts", so that every tab gives it the same id.
pub fn from_words(save: Save) -> Text {
  "{prefix(save.number)}{save.goat.name}-{save.words.join("-")}"
}

// For a game whose id has been taken, such as "9-5f0c…-are-stone". Tabs that can't save may each
// play on from one game, and all keep its id. Once one of them is in the book, another that has
// crossings of its own gets this form (`Book.id_for`).
pub fn forked(id: Str, words: [Text]) -> Text { "{id}-{words.join("-")}" }

// Every id begins with its bridge, so that an entry which can't be read still uses up the first
// try.
pub fn prefix(number: bridge.Number) -> Text { "{number}-" }
