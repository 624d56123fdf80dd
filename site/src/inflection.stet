// Spells the forms of a word from its entry in one of the lists in words/.
//
// An entry is a stem, then any marks, then any irregular forms with a slash before each:
//
//     admit+           The last letter doubles, though the stem has more than one syllable.
//     bake*            A verb also has a doer (baker, bakers), and another word has an -ly form.
//     sing*/sang/sung  These take the place of a verb's -ed form, or of a noun's plural.
//     shy/shyer/shyest An adjective has these beside its regular forms.
//
// A stem that's spelled two ways, as in traveled and travelled, can have an entry for each.

pub type Kind = noun | verb | adjective | other

type Entry { stem: Str, doubles: Bool, is_starred: Bool, irregular: List<Text> }

pub fn forms(line: Str, kind: Kind) -> List<Text> {
  entry = read_entry(line)
  var found: List<Text> = [entry.stem]
  found.extend(entry.irregular)
  is_regular = entry.irregular.is_empty()
  match kind {
    :noun => if is_regular { found.push(with_s(entry.stem)) }
    :verb => {
      found.extend([with_s(entry.stem), with_ing(entry)])
      if is_regular { found.push(with_ending(entry, "ed")) }
      if entry.is_starred {
        found.extend([with_ending(entry, "er"), with_ending(entry, "ers")])
      }
    }
    :adjective => {
      found.extend([with_ending(entry, "er"), with_ending(entry, "est")])
      if entry.is_starred { found.push(with_ly(entry.stem)) }
    }
    :other => if entry.is_starred { found.push(with_ly(entry.stem)) }
  }

  found
}

fn read_entry(line: Str) -> Entry {
  parts = line.split('/').list()
  head = parts[0]
  Entry {
    stem: head.trim_suffix("*").trim_suffix("+"),
    doubles: head.has('+'),
    is_starred: head.has('*'),
    irregular: parts[1..].map(part => "{part}"),
  }
}

fn with_s(stem: Str) -> Text {
  if ends_with_any(stem, ["s", "x", "z", "ch", "sh"]) { return "{stem}es" }
  if ends_in_consonant_y(stem) { return "{without_last(stem)}ies" }
  "{stem}s"
}

fn with_ing(entry: Entry) -> Text {
  if entry.stem.strip_suffix("ie") is some(start) { return "{start}ying" }
  if ends_with_any(entry.stem, ["y", "ee", "oe", "ye"]) { return "{entry.stem}ing" }
  with_ending(entry, "ing")
}

// Adds an ending that begins with a vowel.
fn with_ending(entry: Entry, ending: Str) -> Text {
  stem = entry.stem
  if stem.ends_with("e") { return "{without_last(stem)}{ending}" }
  if ends_in_consonant_y(stem) { return "{without_last(stem)}i{ending}" }
  if entry.doubles or doubles_by_rule(stem) { return "{stem}{stem.last_bytes(1)}{ending}" }
  "{stem}{ending}"
}

fn with_ly(stem: Str) -> Text {
  if ends_with_any(stem, ["ble", "dle", "ple", "tle"]) { return "{without_last(stem)}y" }
  if ends_in_consonant_y(stem) and count_vowels(stem) > 1 { return "{without_last(stem)}ily" }
  "{stem}ly"
}

// A word such as "stop" has one vowel, with a single consonant after it.
fn doubles_by_rule(stem: Str) -> Bool {
  count_vowels(stem) == 1
    and sounds_as_vowel(stem, stem.size - 2)
    and not ends_with_any(stem, ["w", "x", "y"])
}

fn ends_in_consonant_y(stem: Str) -> Bool {
  stem.ends_with("y") and not sounds_as_vowel(stem, stem.size - 2)
}

fn count_vowels(stem: Str) -> Int {
  var count = 0
  for at in 0..stem.size {
    if sounds_as_vowel(stem, at) { count += 1 }
  }

  count
}

// The U of "quit" and the Y of "yap" behave as consonants.
fn sounds_as_vowel(stem: Str, at: Int) -> Bool {
  match stem[at] {
    'a' | 'e' | 'i' | 'o' => true
    'u' => at == 0 or stem[at - 1] != 'q'
    'y' => at > 0
    else => false
  }
}

fn ends_with_any(stem: Str, endings: [Str]) -> Bool { endings.any(it => stem.ends_with(it)) }

fn without_last(stem: Str) -> Str { stem.first_bytes(stem.size - 1) }
