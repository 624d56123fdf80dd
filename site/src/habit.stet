// The spelling habits that a troll can notice, and where each one shows in a word.

// A habit that holds text lists its choices with spaces between them, as in "ch sh th".
pub type Habit =
  | anywhere(Str)
  | starting(Str)
  | ending(Str)
  // These three take a shape, in which C is any consonant and V is any vowel.
  | shape_anywhere(Str)
  | shape_starting(Str)
  | shape_ending(Str)
  | length(Int)
  | letters_after(Int)
  | double_letter
  | alphabet_neighbors
  | bookends
  | lone_vowel
  | seesaw

// One showing of a habit, as the positions of the letters that make it.
pub data Sighting { places: List<Int> }

pub fn Habit.sightings(self, word: Str) -> List<Sighting> {
  if word.is_empty() { return [] }
  whole = run(0, word.size)
  match self {
    :anywhere(choices) => choices.words().list().flat_map(part => find_each(word, part))
    :starting(choices) => choices.words().list().flat_map(part => find_at_start(word, part))
    :ending(choices) => choices.words().list().flat_map(part => find_at_end(word, part))
    :shape_anywhere(part) => find_each(shape(word), part)
    :shape_starting(part) => find_at_start(shape(word), part)
    :shape_ending(part) => find_at_end(shape(word), part)
    :length(size) => once_if(word.size == size, whole)
    :letters_after(size) => whole.places.filter(at => at >= size).map(at => run(at, 1))
    :double_letter => find_pairs(word, (left, right) => right == left)
    :alphabet_neighbors => find_pairs(word, (left, right) => Int(right) == Int(left) + 1)
    :bookends => {
      last = word.size - 1
      once_if(last > 0 and word[0] == word[last], Sighting { places: [0, last] })
    }
    :lone_vowel => {
      vowels = find_each(shape(word), "V")
      if vowels.size == 1 { vowels } else { [] }
    }
    :seesaw => once_if(find_pairs(shape(word), (left, right) => right == left).is_empty(), whole)
  }
}

// A troll counts Y as a consonant wherever it stands.
fn shape(word: Str) -> Text {
  var letters = ""
  for letter in word.bytes {
    letters.push(if letter is 'a' | 'e' | 'i' | 'o' | 'u' { 'V' } else { 'C' })
  }

  letters
}

// Sightings never share a letter, so "queue" has two pairs of vowels and not three.
fn find_each(word: Str, part: Str) -> List<Sighting> {
  var found = List<Sighting>(), at = 0
  while at < word.size {
    if word.bytes[at..].starts_with(part.bytes) {
      found.push(run(at, part.size))
      at += part.size
    } else {
      at += 1
    }
  }

  found
}

fn find_pairs(word: Str, is_pair: fn(u8, u8) -> Bool) -> List<Sighting> {
  var found = List<Sighting>(), at = 0
  while at + 1 < word.size {
    if is_pair(word[at], word[at + 1]) {
      found.push(run(at, 2))
      at += 2
    } else {
      at += 1
    }
  }

  found
}

fn find_at_start(word: Str, part: Str) -> List<Sighting> {
  if word.starts_with(part) { [run(0, part.size)] } else { [] }
}

fn find_at_end(word: Str, part: Str) -> List<Sighting> {
  if word.ends_with(part) { [run(word.size - part.size, part.size)] } else { [] }
}

fn once_if(is_seen: Bool, sighting: Sighting) -> List<Sighting> {
  if is_seen { [sighting] } else { [] }
}

fn run(start: Int, size: Size) -> Sighting {
  Sighting { places: List.filled_by(size, offset => start + offset) }
}
