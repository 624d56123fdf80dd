test "he quotes the latest two words that gave him the idea" {
  expect evidence(:doubles, ["terror", "goat", "street", "toll", "kid"]) == "STREET, TOLL… "
  expect evidence(:doubles, ["goat"]) == ""
}

test "a toll's terms read as a sentence" {
  expect terms(:letter_e) == "1 coin for each E"
  expect terms(:final_ing) == "5 coins if a word ends in ING"
}
