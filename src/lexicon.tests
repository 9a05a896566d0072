import ./fixtures { graded }

fn Lexicon.headword(self, spelling: Str) -> Text { @listed_family(spelling)?.headword else "-" }

test "corner never becomes corn" {
  lexicon = graded(["corn", "corner"])
  expect lexicon.headword(each("corner", "corners", "cornered", "corner's")) == "corner"
  expect lexicon.headword("corns") == "corn"
}

test "regular forms find their families" {
  lexicon =
    graded(["hop; hope; car; care; us; use; be; bee; sing; singe; study; box; big; knife; I"])
  for (form, headword) in [
    ("hopped", "hop"),
    ("hoped", "hope"),
    ("caring", "care"),
    ("cars", "car"),
    ("uses", "use"),
    ("using", "use"),
    ("being", "be"),
    ("singing", "sing"),
    ("studied", "study"),
    ("boxes", "box"),
    ("biggest", "big"),
    ("knives", "knife"),
    ("i'm", "I"),
    ("carelessnesses", "care"),
    ("is", "be"),
    ("carpet", "-"),
  ] {
    expect lexicon.headword(form) == headword
  }
}

test "a member's forms are in its family" {
  expect graded(["happy: unhappy"]).headword("unhappily") == "happy"
}

test "endings that lead in a circle, or grow, still end" {
  lexicon = Lexicon { ..graded(["cat"]), endings: endings.read("a -> o\no -> a\na -> aa") }
  expect lexicon.headword("panda") == "-"
}

test "irregular forms find their families, with or without an ending" {
  lexicon = graded(["go; child; be; will; bet"])
  expect ["went", "children's", "weren't", "won't", "better"].map(form => lexicon.headword(form))
    == ["go", "child", "be", "will", "-"]
}

test "a listed word keeps its family even if it's an irregular form" {
  lexicon = graded(["see", "saw"])
  expect lexicon.headword(each("saw", "saws")) == "saw"
  expect lexicon.headword("seen") == "see"
}

test "small words and irregular forms take no endings" {
  lexicon = graded(["of; but; to; bear; rise; find; we"])
  form = each("offer", "butter", "toes", "bored", "roses", "founder's", "uses")
  expect lexicon.headword(form) == "-"
}

type Suffix = s | er | ers | ness | ly
type Suffixes = List<Suffix> where it.size <= 4
type TableRows = List<Suffix> where it.size <= 8

fn corn_with(suffixes: [Suffix]) -> Text { "corn" + suffixes.map(suffix => suffix.name).join("") }

// Tries every way to take off exactly `steps` endings, with the shorter ones first. A plural's s
// only comes off the whole word.
fn listed_after(
  steps: Int,
  word: Str,
  listed: [Text],
  endings: [Suffix],
  is_whole: Bool = false,
) -> Text? {
  if steps == 0 {
    return if listed.has(word) { word } else { none }
  }

  for ending in endings.sorted_by(ending => ending.name.size) {
    stem = word.strip_suffix(ending.name) else continue
    if ending is :s and (stem.ends_with("s") or not is_whole) { continue }
    if listed_after(steps - 1, stem, listed, endings) is some(found) { return found }
    is_doubled = ending is :er | :ers and stem.ends_with("ss")
    if is_doubled
        and listed_after(steps - 1, stem[..stem.size - 1], listed, endings) is some(found) {
      return found
    }
  }

  none
}

test "with any lists and endings, a word joins the nearest listed one" (
  word: Suffixes,
  table_rows: TableRows,
  unrelated: (Suffixes, Suffixes),
) {
  // Each bit of `choice` says whether one of the words on the way down to "corn" is listed.
  for choice in 0..(1 << (word.size + 1)) {
    var listed = [unrelated.0, unrelated.1].map(suffixes => corn_with(suffixes))
    for size in 0..=word.size {
      if ((choice >> size) & 1) == 1 { listed.push(corn_with(word[..size])) }
    }

    var lists = Lists()
    lists.add_level("A1", listed.join("\n"))
    lexicon = Lexicon {
      lists,
      endings: endings.read(table_rows.map(ending => ending.name).join("\n")),
      irregular: irregular.read(""),
    }

    spelling = corn_with(word)
    nearest = [0, 1, 2, 3].filter_map(
      steps => listed_after(steps, spelling, listed, table_rows, is_whole: true)
    )
    expect lexicon.headword(spelling) == (nearest.first() else "-")
  }
}

test "teased isn't tea, and skies isn't ski" {
  lexicon = graded(["tea; ski; sky"])
  expect ["teased", "skies"].map(form => lexicon.headword(form)) == ["-", "sky"]
}

// Adds endings as English does, which is the other way from the code.
fn inflected(word: Str) -> List<Text> {
  if word.strip_suffix("y") is some(stem) { return ["{stem}ies", "{word}ing", "{word}'s"] }
  ["{word}s", "{word}d", "{word.trim_suffix("e")}ing", "{word}'s", "{word}s'll"]
}

test "a word's forms go where it goes, whatever shorter word is listed" {
  (short, word) = each(
    ("tea", "tease"),
    ("do", "dose"),
    ("no", "nose"),
    ("ten", "tense"),
    ("era", "erase"),
    ("brow", "browse"),
    ("ski", "sky"),
  )

  for lexicon in [graded([short]), graded([short, word])] {
    for form in inflected(word) { expect lexicon.headword(form) == lexicon.headword(word) }
  }
}

test "-es comes off only after the letters that take it" {
  for last in "bcdfgiklmnprtuvwy".chars {
    expect graded(["plan{last}"]).headword("plan{last}es") == "-"
  }

  lexicon = graded(["bus; box; quiz; church; dish; hero; breath"])
  forms = ["buses", "boxes", "quizzes", "churches", "dishes", "heroes", "breathes"]
  expect forms.map(form => lexicon.headword(form))
    == ["bus", "box", "quiz", "church", "dish", "hero", "-"]
}

test "TVs is a form of TV" { expect graded(["TV"]).headword("tvs") == "TV" }

test "any abbreviation takes a plural, though Mrs isn't one" {
  letters = "abcdefghijklmnpqrtuvwxyz".char_list()
  listed = letters.flat_map(letter => ["c{letter}", "{letter}vd"])
  lexicon = graded([listed.join(";"), "Mr"])
  for word in listed { expect lexicon.headword("{word}s") == word }
  expect lexicon.headword("mrs") == "-"
}
