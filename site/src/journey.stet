// A game as a person plays it, with the magpie's hints, the ways that it ends, and its saved form.
import json { Json }
import ./bridge
import ./dictionary
import ./game { Game, Refusal }
import ./goat { Goat }

pub const hints_allowed = 3

pub type Ending = across | stranded | turned_back

pub type Journey {
  pub readonly game: Game,
  pub readonly hinted_crossings: List<Int> = [],
  has_turned_back: Bool = false,
}
  claim @hinted_crossings.size <= hints_allowed

// Only the player's choices are saved. The tolls and the purse come from playing them again, so
// a saved game can't break the rules, whoever wrote it.
pub data Save {
  number: bridge.Number,
  goat: Goat,
  words: List<Text> = [],
  hinted_crossings: List<Int> = [],
  has_turned_back: Bool = false,
}

pub Save is Json

// If a saved word is refused, the game goes on from the crossing before it.
pub fn Save.restore(self) -> Journey {
  var game = Game(@number, @goat)
  for word in @words {
    game.cross(word) catch _ { break }
  }

  Journey {
    game,
    hinted_crossings: @hinted_crossings.first_items(hints_allowed),
    has_turned_back: @has_turned_back,
  }
}

pub fn Journey.save(self) -> Save {
  Save {
    number: @game.number,
    goat: @game.goat,
    words: @game.words,
    hinted_crossings: @hinted_crossings,
    has_turned_back: @has_turned_back,
  }
}

// Returns none while there's a crossing to make.
pub fn Journey.ending(self) -> Ending? {
  if @game.demand() is none { return :across }
  if @has_turned_back { return :turned_back }
  if dictionary.words.any(word => @game.refusal(word) is none) { none } else { :stranded }
}

pub fn Journey.cross(edit self, word: Str) {
  if @has_turned_back { fail Refusal.game_over }
  @game.cross(word)
}

pub fn Journey.turn_back(edit self) { @has_turned_back = true }

pub fn Journey.hints_left(self) -> Int { hints_allowed - @hinted_crossings.size }

pub fn Journey.has_hint(self) -> Bool { @hinted_crossings.has(@game.words.size) }

// Asking again at the same crossing costs nothing.
pub fn Journey.ask_magpie(edit self) {
  if @hints_left() > 0 and not @has_hint() { @hinted_crossings.push(@game.words.size) }
}
