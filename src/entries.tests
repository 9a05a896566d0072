fn spellings(text: Str) -> List<Text> {
  Line { number: 7, text }.entry().map(term => term.spelling)
}

test "blank lines and comments are skipped, and lines keep their numbers" {
  expect lines("\u{feff}# A1\r\ncat \r\n\r\ndog # a pet")
    == [Line { number: 2, text: "cat" }, Line { number: 4, text: "dog" }]
}

test "an entry is a headword and its members" {
  expect spellings("Happy : unhappy,happiness,") == ["happy", "unhappy", "happiness"]
  expect spellings("in  spite of") == ["in spite of"]
  expect spellings("email: e-mail") == ["email", "e-mail"]
  expect spellings("well\u{2011}known: well known") == ["well-known", "well known"]
  expect spellings("a.m.: Mr., o’clock") == ["a.m", "mr", "o'clock"]
}

test "what could never match a text is refused" {
  text = each("cat, dog", "bank (n.)", "bank\t412", "1 bank", ": cat", "a: b: c", "a/an", "-ing")
  expect spellings(text) fails Mistake { line_number: 7, problem: :bad_term }
}
