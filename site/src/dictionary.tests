test "the words are sorted, distinct and spelled in lower case letters" {
  expect words.size > 40_000
  for at, word in words {
    expect shortest <= word.size <= longest
    expect word.bytes.all(letter => letter is 'a'..='z')
    expect at == 0 or words[at - 1] < word
  }
}

test "every word is found" { expect words.all(word => has(word)) }

test "all four lists are there, with their forms" {
  expect has(each("trolls", "crossed", "gruffest", "beneath"))
}

test "other text isn't a word" {
  expect not has(each("", "up", "goa", "goatz", "GOAT", "zzzz", "bake*"))
}
