fn spelled(line: Str, kind: Kind) -> Text { forms(line, kind).join(" ") }

test "nouns take a plural" {
  expect spelled("goat", :noun) == "goat goats"
  expect spelled("church", :noun) == "church churches"
  expect spelled("penny", :noun) == "penny pennies"
  expect spelled("donkey", :noun) == "donkey donkeys"
  expect spelled("soliloquy", :noun) == "soliloquy soliloquies"
  expect spelled("wolf/wolves", :noun) == "wolf wolves"
}

test "verbs take their endings" {
  expect spelled("bleat", :verb) == "bleat bleats bleating bleated"
  expect spelled("bake*", :verb) == "bake bakes baking baked baker bakers"
  expect spelled("carry", :verb) == "carry carries carrying carried"
  expect spelled("tie", :verb) == "tie ties tying tied"
  expect spelled("tiptoe", :verb) == "tiptoe tiptoes tiptoeing tiptoed"
  expect spelled("sing*/sang/sung", :verb) == "sing sang sung sings singing singer singers"
}

test "the last letter doubles after a lone short vowel, or when the entry says so" {
  expect spelled("trot", :verb) == "trot trots trotting trotted"
  expect spelled("quip", :verb) == "quip quips quipping quipped"
  expect spelled("yap", :verb) == "yap yaps yapping yapped"
  expect spelled("tax", :verb) == "tax taxes taxing taxed"
  expect spelled("visit", :verb) == "visit visits visiting visited"
  expect spelled("admit+", :verb) == "admit admits admitting admitted"
}

test "adjectives compare, and starred words make adverbs" {
  expect spelled("big", :adjective) == "big bigger biggest"
  expect spelled("greedy*", :adjective) == "greedy greedier greediest greedily"
  expect spelled("noble*", :adjective) == "noble nobler noblest nobly"
  expect spelled("wry*", :adjective) == "wry wrier wriest wryly"
  expect spelled("shy/shyer/shyest", :adjective) == "shy shyer shyest shier shiest"
  expect spelled("careful*", :other) == "careful carefully"
  expect spelled("across", :other) == "across"
}
