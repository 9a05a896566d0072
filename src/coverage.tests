import ./fixtures { animals }

test "the level is the easiest that reaches the target, even exactly" {
  text = animals("cat ".repeat(18) + "fox yak")
  expect level_needed(text, 3, 90) == 0
  expect level_needed(text, 3, 90.1) == 1
  expect level_needed(text, 3, 95) == 1
  expect level_needed(text, 3, 100) == 2
}

test "a text that just falls short isn't rounded up" {
  text = animals("cat ".repeat(1899) + "wombat ".repeat(100))
  expect percent(known_count(text, 2), text.word_count) == 94.9
  expect level_needed(text, 3, 95) is none
}

test "names are known at every level, and unlisted words at none" {
  text = animals("cat, Anna, wombat, sea lion")
  expect [known_count(text, 0), known_count(text, 1), known_count(text, 2)] == [2, 4, 4]
}
