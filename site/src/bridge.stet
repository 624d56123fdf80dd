// A bridge's number decides the letters that it demands, so friends can play the same one.
import random
import time

pub const crossing_count = 20

const highest_number = 99_999
pub type Number = Int where 1 <= it <= highest_number
pub const numbering = "Bridges are numbered from 1 to {highest_number}."

// The two letters that a crossing's word has to contain, in either order.
pub data Demand { first: u8, second: u8 }

pub fn Demand.letters(self) -> [u8; 2] { [@first, @second] }

pub fn Demand.is_met_by(self, word: Str) -> Bool {
  claim result == every wanted in [@first, @second] {
    any letter in word.bytes { letter == wanted }
  }

  word.has(@first) and word.has(@second)
}

// The letters get harder as the day goes on. Changing a list changes every numbered bridge.
const gentle = read_tier("er es et ea in st ar de le ot an or al on it ls ur ap id ce")

const awkward =
  read_tier("ng pe cr dr am mo th bl ou ga ch ey we fi ck up ow gh ay kn bu ve dg ly sw ft")

const cruel = read_tier("ph dy wh mb dv cf ze ex qu wg uk by az fy hk ix ox ja ju kp mw vy iz pw")

pub fn demands(number: Number) -> List<Demand> {
  claim result.size == crossing_count

  var rng = random.new(number)
  var dealt = rng.sample(gentle, 7)
  dealt.append(rng.sample(awkward, 8))
  dealt.append(rng.sample(cruel, 5))
  dealt
}

fn read_tier(tier: Str) -> List<Demand> {
  tier.words().list().map(pair => Demand { first: pair[0], second: pair[1] })
}

// Bridge 1 belongs to the first day of 2027, and each day after has the next.
const opening_day: Int = time.Date.parse("2027-01-01")?.day_number() else panic("not a date")

pub fn of_day_number(day: Int) -> Number { (day - opening_day).floor_mod(highest_number) + 1 }

pub fn of_the_day(day: time.Date) -> Number { of_day_number(day.day_number()) }

// How long it is until the bridge is next the daily one, which is 0 on its own day.
pub fn days_until(number: Number, today: time.Date) -> Int {
  (number - of_the_day(today)).floor_mod(highest_number)
}

pub fn at_random() -> Number { Random.below(highest_number) + 1 }
