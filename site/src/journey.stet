// A game as a person plays it, with the magpie's hints, the ways that it ends, and its saved form.
import json { Json }
import ./bridge { crossing_count }
import ./dictionary
import ./game { Game, Refusal }
import ./goat { Goat }

pub const hints_allowed = 3

pub type Ending = across | stranded | turned_back

pub type Journey {
  pub readonly game: Game,
  pub readonly hinted_crossings: List<Int> = [],
  has_turned_back: Bool = false,
}
  claim @hinted_crossings.size <= hints_allowed

// Only the player's choices are saved. The tolls and the purse come from playing them again, so
// a saved game can't break the rules, whoever wrote it.
pub data Save {
  number: bridge.Number,
  goat: Goat,
  words: List<Text> = [],
  hinted_crossings: List<Int> = [],
  has_turned_back: Bool = false,
}

pub Save is Json

// If a saved word is refused, the game goes on from the crossing before it.
pub fn Save.restore(self) -> Journey {
  claim result.game.number == @number and result.game.goat == @goat
  claim result.game.words.is_prefix_of(@words)
  claim if @words.get(result.game.words.size) is some(next) { not result.game.allows(next) }
  claim result.hinted_crossings == @hinted_crossings.first_items(hints_allowed)
  claim result.has_turned_back == @has_turned_back

  var game = Game(@number, @goat)
  for at, word in @words {
    invariant game.words == @words[..at] and game.number == @number and game.goat == @goat

    game.cross(word) catch _ { break }
  }

  Journey {
    game,
    hinted_crossings: @hinted_crossings.first_items(hints_allowed),
    has_turned_back: @has_turned_back,
  }
}

pub fn Journey.save(self) -> Save {
  Save {
    number: @game.number,
    goat: @game.goat,
    words: @game.words,
    hinted_crossings: @hinted_crossings,
    has_turned_back: @has_turned_back,
  }
}

// The page keeps only the save, so this is what it sees after each move and each reload.
pub proof fn comes_back_as_saved(journey: Journey) {
  claim if journey.save().restore() returns restored { restored == journey }

  if journey.save().restore() returns restored { game.replay_keeps_up(restored.game, journey.game) }
}

// Returns none while there's a crossing to make.
pub fn Journey.ending(self) -> Ending? {
  spec is_across = @game.words.size == crossing_count
  spec has_a_word = any word in dictionary.words { @game.allows(word) }
  claim (result == :across) == is_across
  claim (result == :turned_back) == (not is_across and @has_turned_back)
  claim (result == :stranded) == (not is_across and not @has_turned_back and not has_a_word)

  if @game.demand() is none { return :across }
  if @has_turned_back { return :turned_back }
  if dictionary.words.any(word => @game.refusal(word) is none) { none } else { :stranded }
}

pub fn Journey.cross(edit self, word: Str) {
  spec was = old self
  claim succeeds == (not was.has_turned_back and was.game.allows(word))
  claim if fails { identical(self, was) } else { @game.words == was.game.words + [word] }
  claim @game.number == was.game.number and @game.goat == was.game.goat
  claim @hinted_crossings == was.hinted_crossings and @has_turned_back == was.has_turned_back

  // No game is called over while a word would still get the goat across.
  claim if succeeds { was.ending() is none }

  if @has_turned_back { fail Refusal.game_over }
  @game.cross(word)
}

pub fn Journey.turn_back(edit self) {
  claim identical(self, Journey { ..old self, has_turned_back: true })

  @has_turned_back = true
}

pub fn Journey.hints_left(self) -> Int { hints_allowed - @hinted_crossings.size }

pub fn Journey.has_hint(self) -> Bool { @hinted_crossings.has(@game.words.size) }

// Asking again at the same crossing costs nothing.
pub fn Journey.ask_magpie(edit self) {
  spec hinted = old @hinted_crossings
  spec crossing = (old @game).words.size
  spec uses_a_hint = hinted.size < hints_allowed and not hinted.has(crossing)
  claim @hinted_crossings == if uses_a_hint { hinted + [crossing] } else { hinted }
  claim @has_hint() == (uses_a_hint or hinted.has(crossing))
  claim identical(self, Journey { ..old self, hinted_crossings: @hinted_crossings })

  if @hints_left() > 0 and not @has_hint() { @hinted_crossings.push(@game.words.size) }
}
