// The built-in words.
import ./inflection { Kind }

pub const shortest = 3
pub const longest = 16

const nouns: Str = embed "words/nouns.txt"
const verbs: Str = embed "words/verbs.txt"
const adjectives: Str = embed "words/adjectives.txt"
const others: Str = embed "words/others.txt"

// Every word appears once, in lower case and in alphabetical order.
pub const words: List<Text> = gather()

pub fn has(word: Str) -> Bool {
  at = words.partition_point(other => other < word)
  at < words.size and words[at] == word
}

fn gather() -> List<Text> {
  all = expand(nouns, :noun)
    + expand(verbs, :verb)
    + expand(adjectives, :adjective)
    + expand(others, :other)
  var distinct = List<Text>()
  for word in all.sorted() {
    if word.size >= shortest and distinct.last() != word { distinct.push(word) }
  }

  distinct
}

fn expand(list: Str, kind: Kind) -> List<Text> {
  list.words().list().flat_map(entry => inflection.forms(entry, kind))
}
