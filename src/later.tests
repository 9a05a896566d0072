import ./fixtures { graded, profiled }

// Gives the count for each name and family of the lesson at `at`.
fn later_at(at: Int, lessons: [Text]) -> List<Int> {
  lexicon = graded(["the; give", "mark; give up"])
  texts = lessons.map(text => profiled(text, lexicon))
  tags = texts.map(text => teaching.text_tags(text, lexicon))
  later = counts(texts.map(text => text), tags)[at]
  texts[at].usages.map(usage => later[usage.group])
}

test later_at {
  0, ["mark, emu", "marks, marked", "emus", "marks"] => [2, 1]
  1, ["mark, emu", "mark, emu", "emus"]              => [0, 1]
  0, ["gave up", "give", "giving up"]                => [1]
  0, ["mark, emu", "the Mark the Emu."]              => [0, 0]
  0, ["the Anna.", "the Anna.", "anna"]              => [1, 0]
  0, ["leaves", "leaf, leave"]                       => [1]
  0, ["leave, leaves", "leaf"]                       => [1]
  0, ["leave", "leaf", "leaves"]                     => [1]
}

test "lessons are counted however many there are" {
  lessons: List<Text> = List.filled_by(200, at => if at % 3 == 0 { "emus, mark" } else { "emu" })
  expect later_at(0, lessons) == [199, 66]
  expect later_at(129, lessons) == [70, 23]
  expect later_at(199, lessons) == [0]
}
