import ./helpers { saved_game }

test "each form of id is spelled as it is in the books that are already stored" {
  expect fresh(9, "5f0c") == "9-5f0c"
  expect from_words(saved_game("are acts", goat: :great)) == "9-great-are-acts"
  expect from_words(saved_game("")) == "9-little-"
  expect forked("9-5f0c", ["are", "stone"]) == "9-5f0c-are-stone"
}
