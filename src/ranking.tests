import ./fixtures { animals }

test "texts go by level, then by what the class knows, then by title" {
  var texts = [
    ("beyond", "cat wombat"),
    ("hard", "cat cat cat yak"),
    ("mostly new", "cat fox fox"),
    ("mostly old", "cat cat fox"),
    ("easy b", "cat"),
    ("easy a", "dog"),
  ].map(((title, text)) => assess(title, animals(text), 3, Knowledge { level: 0 }, 95))

  expect ranks(texts) == [6, 5, 4, 3, 2, 1]
  rank(edit texts)
  expect texts.map(text => text.title)
    == ["easy a", "easy b", "mostly old", "mostly new", "hard", "beyond"]
}
