import ./dictionary

// Gives the word with a capital for each letter that the toll points at, and then the charge.
fn marked(toll: Toll, word: Str) -> Text {
  places = toll.sightings(word).flat_map(sighting => sighting.places)
  var text = ""
  for at in 0..word.size {
    letter = word[at..at + 1]
    text.add(if places.has(at) { letter.upper_ascii() } else { letter })
  }

  "{text} {toll.charge(word)}"
}

// Each toll has words that pay it and a near miss that doesn't, all worked out by hand.
table examples(toll: Toll) -> Str {
  :doubles          => "baLLOOn 8, bRRr 4, banana 0"
  :final_e          => "bridgE 3, trees 0"
  :opening_pair     => "TRoll 3, STrap 3, GYm 3, toll 0, ask 0"
  :closing_pair     => "troLL 2, ciTY 2, goat 0"
  :opening_vowel    => "Oak 3, yak 0"
  :vowel_pair       => "gOAt 3, qUEUE 6, bEAuty 3, day 0"
  :three_consonants => "STReNGTh 6, RHYTHM 6, troll 0"
  :final_s          => "goatS 3, horse 0"
  :final_ed         => "taxED 4, edge 0"
  :final_ing        => "singING 5, ingot 0"
  :final_er         => "rivER 4, rivers 0"
  :final_y          => "billY 3, yak 0"
  :final_t          => "goaT 3, tote 0"
  :final_vowel      => "llamA 4, skI 4, zoO 4, emU 4, toe 0"
  :opening_s        => "Sass 3, ask 0"
  :opening_late     => "Toll 3, Urn 3, Vex 3, Wax 3, Xenon 3, Yak 3, Zoo 3, sty 0"
  :opening_early    => "Ask 2, Baa 2, Cud 2, Dab 2, ebb 0"
  :three_letters    => "KID 4, kids 0"
  :four_letters     => "GOAT 3, kid 0, goats 0"
  :five_letters     => "TROLL 3, toll 0, bridge 0"
  :six_letters      => "BRIDGE 3, troll 0, bridges 0"
  :long_load        => "crossinG 2, footbriDGE 6, bridges 0"
  :lone_vowel       => "trOll 2, dAy 2, goat 0, gym 0, level 0"
  :seesaw           => "BANANA 3, OPERA 3, goat 0, opens 0"
  :bookends         => "GoinG 5, goat 0"
  :neighbors        => "DEfroST 6, fiRSt 3, fed 0"
  :hush             => "CHurCH 8, PHew 4, SHeaTH 8, WHy 4, ghost 0"
  :oddities         => "JaZZ 9, QuiXotic 6, kayak 0"
  :letter_a         => "bAA 4, bee 0"
  :letter_i         => "skIIng 4, sky 0"
  :letter_o         => "hOOf 4, half 0"
  :letter_u         => "UsUal 4, oval 0"
  :letter_e         => "gEEsE 3, goat 0"
  :letter_r         => "RiveR 4, level 0"
  :letter_l         => "troLL 4, trot 0"
  :letter_n         => "NaNNy 6, mummy 0"
  :letter_t         => "TroT 2, rod 0"
  :letter_g         => "GaG 4, jab 0"
  :b_and_p          => "BumP 4, dud 0"
  :c_and_k          => "KiCK 6, quit 0"
  :f_and_v          => "FiVe 4, wipe 0"
  :m_and_w          => "WorM 4, nun 0"
}

test "each toll charges what its wording says, and points at the right letters" {
  for toll in Toll.all {
    for example in examples(toll).split_text(", ") {
      expect marked(toll, example.cut(' ').0.lower_ascii()) == example
    }
  }
}

test "no two tolls share a title or a wording" {
  expect Set.of(Toll.all.map(toll => toll.title)).size == Toll.all.size
  expect Set.of(Toll.all.map(toll => toll.wording)).size == Toll.all.size
}

// A saved game is played again when it's loaded, so moving a row could change what it has paid.
test "the tolls keep their order, which breaks the troll's ties" {
  listed = """
    doubles final_e opening_pair closing_pair opening_vowel vowel_pair three_consonants final_s
    final_ed final_ing final_er final_y final_t final_vowel opening_s opening_late opening_early
    three_letters four_letters five_letters six_letters long_load lone_vowel seesaw bookends
    neighbors hush oddities letter_a letter_i letter_o letter_u letter_e letter_r letter_l letter_n
    letter_t letter_g b_and_p c_and_k f_and_v m_and_w
    """
  expect Toll.all.map(toll => toll.name).join(" ") == listed.replace("\n", " ")
}

test "a toll points only at letters that are there, and at each one once" (
  toll: Toll,
  typed: Text,
) {
  places = toll.sightings(typed).flat_map(sighting => sighting.places)
  expect places.all(at => 0 <= at < typed.size)
  expect Set.of(places).size == places.size
}

test "every toll catches some words and spares others" {
  for toll in Toll.all {
    expect dictionary.words.any(word => toll.charge(word) > 0)
    expect dictionary.words.any(word => toll.charge(word) == 0)
  }
}

// A slow model that goes by the wording on the signboard alone. It never looks at a toll's habit,
// and shares no code with habit.stet. `named` holds the letters that the wording has in capitals.
fn times_by_wording(wording: Str, named: [Text], word: Str) -> Int {
  last = word.size - 1
  if wording.starts_with("each") { return count_each(wording, named, word) }
  is_so = match wording {
    "starts with a vowel" => is_vowel(word[0])
    "starts with two consonants" => not is_vowel(word[0]) and not is_vowel(word[1])
    "ends in two consonants" => not is_vowel(word[last - 1]) and not is_vowel(word[last])
    "starts and ends with the same letter" => word[0] == word[last]
    "has exactly three letters" => word.size == 3
    "has exactly four letters" => word.size == 4
    "has exactly five letters" => word.size == 5
    "has exactly six letters" => word.size == 6
    "has just one vowel" => word.bytes.count(is_vowel) == 1
    "alternates vowels and consonants" =>
      runs(word, (a, b) => is_vowel(a) == is_vowel(b)).size == word.size
    _ if wording.starts_with("starts with") => named.any(part => word.starts_with(part))
    _ if wording.starts_with("ends in") => named.any(part => word.ends_with(part))
    else => panic("the model can't read this wording")
  }

  if is_so { 1 } else { 0 }
}

// No letter counts twice, so a run of five letters holds two pairs.
fn count_each(wording: Str, named: [Text], word: Str) -> Int {
  match wording {
    "each double letter" => runs(word, (a, b) => a == b).sum(size => size / 2)
    "each pair of vowels in a row" =>
      runs(word, (a, b) => is_vowel(a) and is_vowel(b)).sum(size => size / 2)
    "each three consonants in a row" =>
      runs(word, (a, b) => not is_vowel(a) and not is_vowel(b)).sum(size => size / 3)
    "each alphabet step, like DE or ST" => runs(word, (a, b) => b == a + 1).sum(size => size / 2)
    "each letter after the seventh" => max(0, word.size - 7)
    else => named.sum(part => (word.size - word.replace(part, "").size) / part.size)
  }
}

fn is_vowel(letter: u8) -> Bool { "aeiou".has(letter) }

// Cuts the word between each two letters that don't go together, and gives the pieces' sizes.
fn runs(word: Str, go_together: fn(u8, u8) -> Bool) -> List<Int> {
  var sizes: List<Int> = [1]
  for at in 1..word.size {
    if go_together(word[at - 1], word[at]) { sizes[sizes.size - 1] += 1 } else { sizes.push(1) }
  }

  sizes
}

// "each CH, PH or WH" names ch, ph and wh.
fn named_in(wording: Str) -> List<Text> {
  parts = wording.replace(",", "").words().list().map(part => "{part}")
  parts.filter(part => part == part.upper_ascii()).map(part => part.lower_ascii())
}

// Only a built-in word can be paid for, so this covers every charge that a goat can ever pay.
test "each toll charges every word in the dictionary just as its wording says" {
  toll = each(Toll.all)
  named = named_in(toll.wording)
  misread = dictionary.words.first_where(word => {
    toll.charge(word) != toll.rate * times_by_wording(toll.wording, named, word)
  })

  expect misread is none
}

test "no toll counts a letter twice in any word of the dictionary" {
  toll = each(Toll.all)
  overcounted = dictionary.words.first_where(word => {
    places = toll.sightings(word).flat_map(sighting => sighting.places)
    places.any(at => places.count(other => other == at) > 1)
  })

  expect overcounted is none
}
