test "a bill has a line for each posted toll that the word pays" {
  charges = itemize([:letter_o, :final_e, :doubles], "balloon")
  expect charges == [
    Charge { toll: :letter_o, times: 2, coins: 4 },
    Charge { toll: :doubles, times: 2, coins: 8 },
  ]
  expect total(charges) == 12
}

test "a bare signboard charges nothing" {
  expect itemize([], "balloon").is_empty()
  expect price([], "balloon") == 0
}
