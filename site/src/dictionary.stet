// The built-in words.
import ./inflection { Kind }

pub const shortest = 3
pub const longest = 16

const nouns: Str = embed "words/nouns.txt"
const verbs: Str = embed "words/verbs.txt"
const adjectives: Str = embed "words/adjectives.txt"
const others: Str = embed "words/others.txt"

// Every word appears once, in lower case and in alphabetical order.
pub const words: List<Text> = gather()

// The build works these out, since a proof can't go through so long a list.
const is_in_order: Bool = words.is_sorted()
const is_all_letters: Bool = words.all(word => is_letters(word))
const is_all_short: Bool = words.all(word => word.size <= longest)

pub fn is_letters(text: Str) -> Bool {
  text.size > 0 and text.bytes.all(letter => letter is 'a'..='z')
}

pub proof fn holds_only_typable_words(text: Str) {
  claim if words.has(text) { is_letters(text) and text.size <= longest }

  prove is_all_letters
  prove is_all_short
  prove every word in words { is_letters(word) }
  prove every word in words { word.size <= longest }
}

pub proof fn is_alphabetical() {
  claim words.is_sorted()

  prove is_in_order
}

pub fn has(word: Str) -> Bool {
  claim result == words.has(word)

  prove is_in_order  // The search needs the words to be sorted.
  is_among(words, word)
}

fn is_among(sorted: [Text], word: Str) -> Bool {
  proved require sorted.is_sorted()
  claim result == sorted.has(word)

  at = sorted.partition_point(other => other < word)
  at < sorted.size and sorted[at] == word
}

fn gather() -> List<Text> {
  all = expand(nouns, :noun)
    + expand(verbs, :verb)
    + expand(adjectives, :adjective)
    + expand(others, :other)
  var distinct = List<Text>()
  for word in all.sorted() {
    if word.size >= shortest and distinct.last() != word { distinct.push(word) }
  }

  distinct
}

fn expand(list: Str, kind: Kind) -> List<Text> {
  list.words().list().flat_map(entry => inflection.forms(entry, kind))
}
