import ./fixtures { graded }

fn Lexicon.headword(self, spelling: Str) -> Text { @listed_family(spelling)?.headword else "-" }

test "corner never becomes corn" {
  lexicon = graded(["corn", "corner"])
  expect lexicon.headword(each("corner", "corners", "cornered", "corner's")) == "corner"
  expect lexicon.headword("corns") == "corn"
}

test "regular forms find their families" {
  lexicon =
    graded(["hop; hope; car; care; us; use; be; bee; sing; singe; study; box; big; knife; I"])
  for (form, headword) in [
    ("hopped", "hop"),
    ("hoped", "hope"),
    ("caring", "care"),
    ("cars", "car"),
    ("uses", "use"),
    ("using", "use"),
    ("being", "be"),
    ("singing", "sing"),
    ("studied", "study"),
    ("boxes", "box"),
    ("biggest", "big"),
    ("knives", "knife"),
    ("i'm", "I"),
    ("carelessnesses", "care"),
    ("is", "be"),
    ("carpet", "-"),
  ] {
    expect lexicon.headword(form) == headword
  }
}

test "a member's forms are in its family" {
  expect graded(["happy: unhappy"]).headword("unhappily") == "happy"
}

test "endings that lead in a circle, or grow, still end" {
  lexicon = Lexicon { ..graded(["cat"]), endings: endings.read("a -> o\no -> a\na -> aa") }
  expect lexicon.headword("panda") == "-"
}

test "irregular forms find their families, with or without an ending" {
  lexicon = graded(["go; child; be; will; bet"])
  expect ["went", "children's", "weren't", "won't", "better"].map(form => lexicon.headword(form))
    == ["go", "child", "be", "will", "-"]
}

test "a listed word keeps its family even if it's an irregular form" {
  lexicon = graded(["see", "saw"])
  expect lexicon.headword(each("saw", "saws")) == "saw"
  expect lexicon.headword("seen") == "see"
}

test "small words and irregular forms take no endings" {
  lexicon = graded(["of; but; to; bear; rise; find; we"])
  form = each("offer", "butter", "toes", "bored", "roses", "founder's", "uses")
  expect lexicon.headword(form) == "-"
}
