// The figures for the end of a game.
import ./bill
import ./bridge { crossing_count }
import ./game { Game }
import ./link
import ./toll { Toll }

// How much a crossing hurt.
pub table Sting | square: Str {
  free          | "🟩"
  cheap         | "🟨"
  dear          | "🟧"
  ruinous       | "🟥"
}

pub table sting(coins: Int) -> Sting {
  0     => :free
  1..=3 => :cheap
  4..=7 => :dear
  else  => :ruinous
}

pub data Takings { toll: Toll, coins: Int }

// What the toll at this place on the signboard took from the crossings that came after it.
pub spec fn taken_by(game: Game, place: Int) -> Int {
  game.words[place + 1..].sum(word => bill.owed([game.posted[place]], word))
}

// Returns the toll that took the most, or none if nothing was paid.
pub fn dearest_toll(game: Game) -> Takings? {
  claim every place in 0..game.posted.size { taken_by(game, place) <= (result?.coins else 0) }
  claim if result is some(dearest) {
    dearest.coins > 0 and any place in 0..game.posted.size {
      game.posted[place] == dearest.toll and taken_by(game, place) == dearest.coins
    }
  }

  var dearest: Takings? = none
  for at, toll in game.posted {
    // The toll went up after crossing `at`, so only the later words paid it.
    coins = game.words[at + 1..].sum(word => toll.charge(word))
    if coins > (dearest?.coins else 0) { dearest = Takings { toll, coins } }
  }

  dearest
}

// How a result's third line begins.
pub table Attempt | opening: Str {
  first_try       | "First try, "
  practice        | "Practice, "
  unknown         | ""
}

// A result to send to a friend, which gives away none of the words.
pub fn boast(game: Game, attempt: Attempt, hints: Int, magpies_price: Int, address: Str) -> Text {
  claim result.ends_with("\n{link.write(address, game.number, game.goat)}")

  made = game.paid.size
  squares =
    game.paid.map(coins => "{sting(coins).square}") + List.filled(crossing_count - made, "⬛")
  [
    "The Troll’s New Tolls, bridge {game.number}",
    "{game.goat.title} made {made} of {crossing_count} crossings and kept {game.purse} of {game.goat.coins} coins.",
    "{attempt.opening}{hints.with_noun("hint", "hints")}. The magpie pays {magpies_price}.",
    squares[..crossing_count / 2].join(""),
    squares[crossing_count / 2..].join(""),
    link.write(address, game.number, game.goat),
  ].join("\n")
}

// Games that paid alike give the same result, link and all, whatever their words.
pub proof fn gives_away_no_words(
  one: Game,
  other: Game,
  attempt: Attempt,
  hints: Int,
  magpies_price: Int,
  address: Str,
) {
  require one.number == other.number, one.goat == other.goat, one.paid == other.paid
  claim boast(one, attempt, hints, magpies_price, address)
    == boast(other, attempt, hints, magpies_price, address)
}
