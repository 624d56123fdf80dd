// The built-in words.
import ./inflection { Kind }

pub const shortest = 3
pub const longest = 16

const nouns: Str = embed "words/nouns.txt"
const verbs: Str = embed "words/verbs.txt"
const adjectives: Str = embed "words/adjectives.txt"
const others: Str = embed "words/others.txt"

// Every word appears once, in lower case and in alphabetical order.
pub const words: List<Text> = gather()

// The build works this out, since a proof can't go through so long a list.
const is_in_order: Bool = words.is_sorted()

pub fn has(word: Str) -> Bool {
  claim result == words.has(word)

  prove is_in_order
  is_among(words, word)
}

fn is_among(sorted: [Text], word: Str) -> Bool {
  proved require sorted.is_sorted()
  claim result == sorted.has(word)

  at = sorted.partition_point(other => other < word)
  at < sorted.size and sorted[at] == word
}

fn gather() -> List<Text> {
  all = expand(nouns, :noun)
    + expand(verbs, :verb)
    + expand(adjectives, :adjective)
    + expand(others, :other)
  var distinct = List<Text>()
  for word in all.sorted() {
    if word.size >= shortest and distinct.last() != word { distinct.push(word) }
  }

  distinct
}

fn expand(list: Str, kind: Kind) -> List<Text> {
  list.words().list().flat_map(entry => inflection.forms(entry, kind))
}
