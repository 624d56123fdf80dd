import ./dictionary

test "he takes the toll that would have earned the most" {
  expect choose([], ["balloon"]) == :doubles
  expect earnings(:doubles, ["balloon", "goat", "troll"]) == 12
}

test "he studies every word, and not just the last" {
  expect choose([], ["jazz"]) == :oddities
  expect choose([], ["balloon", "jazz"]) == :doubles
}

test "he passes over a toll that's posted, and a tie goes to the one listed first" {
  // The Hole Toll and the Lullaby Levy would each have earned 4.
  expect choose([:doubles], ["balloon"]) == :letter_o
  expect choose([:doubles, :letter_o], ["balloon"]) == :letter_l
}

test "he has nothing to add to a full signboard" { expect choose(Toll.all, ["goat"]) is none }

test "his notebook begins with his choice" (posted: List<Toll>, picks: List<u16>) {
  words = picks.map(pick => dictionary.words[Int(pick) % dictionary.words.size])
  ranked = prospects(posted, words)
  expect ranked.first()?.toll == choose(posted, words)
  expect ranked.is_sorted_by(it => -it.coins)
  expect ranked.all(it => not posted.has(it.toll))
}
