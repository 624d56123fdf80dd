import ./dictionary

fn spelled(dealt: [Demand]) -> Text {
  dealt.map(demand => "{Char(demand.first)}{Char(demand.second)}").join(" ")
}

test "a bridge has twenty demands, no two of them for the same letters" (number: Number) {
  dealt = demands(number)
  expect dealt.size == crossing_count
  expect Set.of(dealt.map(demand => demand.letters().sorted())).size == crossing_count
}

test "a bridge keeps its letters, which saved games and friends rely on" {
  expect spelled(demands(9)) == "er st in ls id ur ea fi am we bu ft ou ve sw iz wh by ph mw"
  expect demands(10) != demands(9)
}

// One bridge uses only some of the pairs, so a change to any other would get past the test above.
test "the first thousand bridges keep their letters too" {
  var digest = 0
  for number in 1..=1000 {
    for letter in spelled(demands(number)).bytes { digest = (digest * 31 + letter) % 1_000_000_007 }
  }

  expect digest == 359_213_330
}

test "every demand is for two different letters, which hundreds of words have" {
  for demand in gentle + awkward + cruel {
    expect demand.first != demand.second
    expect dictionary.words.count(word => demand.is_met_by(word)) >= 200
  }
}

test "a word meets a demand only with both letters, in either order" {
  demand = Demand { first: 'g', second: 't' }
  expect demand.is_met_by(each("goat", "tug"))
  expect not demand.is_met_by(each("gag", "toll", ""))
}

fn number_on(day: Str) -> Number { of_the_day(time.Date.parse(day) else panic("not a date")) }

test "each day has its own bridge, even on a clock that's wrong" {
  expect number_on("2027-01-01") == 1
  expect number_on("2027-02-01") == 32
  expect number_on("2026-12-31") == 99_999
}
