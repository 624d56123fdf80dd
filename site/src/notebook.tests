import test_tabs { css }
import ./helpers { open_game, text_of }

with test_tabs

test "the notebook is empty before any word" {
  expect text_of(open_game(), ".notebook p") == "Nothing yet. He’s waiting to see how you spell."
}

test "the notebook ranks the unused tolls by what they would have earned" {
  tab = open_game("terror")
  expect text_of(tab, ".notebook h2") == "The troll is eyeing"
  expect text_of(tab, ".notebook strong") == "Echo Tax | Latecomer’s Fine | Half-Dozen Duty"
  expect text_of(tab, ".notebook .coins") == "4 | 3 | 3"
  expect tab.attribute(css(".notebook li:last-child"), "style")?.contains("75% 100%") == true
}

test "the notebook foretells the toll that a word will bring on" {
  tab = open_game("terror")
  tab.type("Your word", "twists")
  expect text_of(tab, ".notebook h2") == "After twists, he’ll post"
  expect text_of(tab, ".notebook .chosen strong") == "Latecomer’s Fine"
  expect text_of(tab, ".notebook .coins") == "6 | 6 | 4"
  tab.click("Cross for free")
  expect text_of(tab, ".signboard .newest .title") == "Latecomer’s Fine"
}
