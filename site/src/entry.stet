// What the toll book keeps of one game.
import json { Json }
import time
import ./bridge
import ./game { Game }
import ./goat { Goat }
import ./journey { Save }

pub table Outcome | title: Str {
  across          | "Across"
  stranded        | "Stranded"
  turned_back     | "Turned back"
  given_up        | "Given up"
}

// The charges and tolls come from playing the words again. The total is kept as well, so that the
// book can be listed without playing every game in it.
pub data Entry {
  // See ids.stet.
  key id: Text,
  // A later game has a higher one.
  order: Int,
  day: time.Date,
  number: bridge.Number,
  goat: Goat,
  outcome: Outcome,
  words: List<Text>,
  paid: Int,
  hints: Int,
  is_practice: Bool,
}

pub Entry is Json

pub fn Entry.replay(self) -> Game {
  Save { number: @number, goat: @goat, words: @words }.restore().game
}

// Only a first try that got across can be a best or win a day.
pub fn Entry.counts(self) -> Bool { not @is_practice and @outcome == :across }
