fn spellings(text: Str) -> Text { split(text).map(word => word.spelling).join(" ") }

// The words whose capital isn't explained by where they stand.
fn telling(text: Str) -> Text {
  split(text)
    .filter(word => word.place is not :opening and word.casing is :capital)
    .map(word => word.written)
    .join(" ")
}

fn joins(text: Str) -> Text {
  split(text)
    .map(word => if word.is_joined { "+{word.written}" } else { " {word.written}" })
    .join("")
}

test "punctuation and numbers aren't words" {
  expect spellings("\u{feff}Well—it's 3.5 (or 1,000) o’clock…") == "well it's or o'clock"
  expect spellings("the 3rd mp3, the 1990's") == "the mp3 the"
  expect spellings("'the boys' ball' well-known") == "the boys ball well known"
  expect spellings("At 9 a.m. in the U.S.A.It ended.So") == "at a.m in the u.s.a it ended so"
  expect spellings(" \n?! 42 ʼ") == ""
}

test "a word of one letter isn't lost in the number before it" {
  expect spellings("1.A cat sat.\n2.I was 5.I ran.") == "a cat sat i was i ran"
}

test "a word has one spelling however it was typed" {
  expect spellings("Café CAFE\u{301} ﬁsh ex\u{ad}am donʼt") == "café café fish exam don't"
}

test "an accent or an opening quote that stands for an apostrophe doesn't part a word" {
  expect spellings("I don´t, I don‘t") == "i don't i don't"
}

test "a capital inside a sentence is noticed" {
  expect telling("We met Anna, Tom and Mary-Jane; Bo left.") == "Anna Tom Mary Jane Bo"
  expect telling("\"Hello,\" Anna said. In 1999, Tom left.") == "Anna Tom"
  expect telling("Mr. Brown met Dr. Lee.") == "Brown Dr Lee"
  expect telling("Mr.\u{a0}Brown met\nDr. Lee.") == "Brown Lee"
  expect telling("Hello, Anna!") == "Anna"
}

test "a capital where a sentence may begin is passed over" {
  before = each(
    "",
    "it ends. ",
    "it ends.",
    "does it? ",
    "no! ",
    "so… ",
    "note: ",
    "he said, \"",
    "he said “",
    "he said '",
    "\"go.\" ",
    "(it ends.) ",
    "so (",
    "a title\n",
    "a title\r\n\r\n",
    "a title\r",
    "1. ",
    "a) ",
    "12 ",
    "- ",
    "so — ",
    "so - ",
    "• ",
    "cell\t",
    "it took 5 ms. ",
    "it was 1999. ",
  )
  expect telling("{before}Wombats dig.") == ""
}

test "a title with no name after it can end a sentence" {
  expect telling("It is on Elm Dr. Wombats dig there.") == "Elm Dr"
  expect telling("We asked the Prof. Suddenly he left.") == "Prof"
  expect telling("We asked the\nProf. Suddenly he left.") == ""
  expect telling("It is on Elm\nDr. Wombats dig there.") == "Elm"
}

test "the capitals of a heading are passed over" {
  expect telling("The Keeper of the Light\nHe met Anna") == "Anna"
  expect telling("## Where Do Wombats Live?") == ""
  expect telling("  1. Source Code.\n# Hello, Wombats!") == ""
}

test "only a space, a hyphen or a wrapped line joins two words" {
  expect joins("give up, give-up. give  \n up") == " give+up give+up give+up"
  expect joins("give\n\nup give 2 up give\nUp give\tup") == " give up+give up+give Up+give up"
}

test "any text splits into words that it holds" (text: Text) {
  for word in split(text) {
    expect not word.spelling.is_empty() and text.contains(word.written)
  }
}

table Gap       | text: Str {
  space         | " "
  stop          | ". "
  line          | "\n"
  hyphen        | "-"
  quote         | " '"
  closing_quote | "’ "
  dash          | "—"
  number        | " 12 "
  item          | "\n1."
}

table Sample  | text: Str {
  plain       | "cat"
  capital     | "Mr"
  contraction | "don’t"
  accented    | "élan"
  short       | "an"
  letter      | "I"
}

test "no word is lost, cut or doubled" (pieces: List<(Sample, Gap)>) {
  text = pieces.map(((sample, gap)) => "{sample.text}{gap.text}").join("")
  expect split(text).map(word => word.written) == pieces.map(((sample, _)) => sample.text)
}

// All that's noted of each word.
fn notes(text: Str) -> List<(Text, Casing, Place, [Bool; 2])> {
  split(text).map(word => {
    (word.spelling, word.casing, word.place, [word.is_joined, word.follows_hyphen])
  })
}

test "digits before a capital and a small letter are read as if a space followed them" (
  pieces: List<(Sample, Gap)>,
) {
  before = pieces.last_items(3).map(((sample, gap)) => "{sample.text}{gap.text}").join("")
  for number in ["1", "407", "1,000", "2.5", "٣", "12\u{2060}"] {
    for word in ["The", "It’s", "McCoy", "Mp3", "Élan", "E\u{301}lan", "A\u{ad}way", "Dr. Lee"] {
      expect notes("{before}{number}{word} left.") == notes("{before}{number} {word} left.")
    }
  }
}

test "an opening quote doesn't tie such a word to the digits" {
  expect spellings("It sat.12{each("'", "‘", "`")}The dog left.") == "it sat the dog left"
}

test "other letters after digits are part of the number" {
  expect spellings("3rd 3pm 3D 3PM 3D's 5kWh 1990'S") == ""
  expect spellings("the mp3Player") == "the mp3player"
}

table Part    | text: Str   | takes_next: Bool {
  small       | "e"         | true
  capital     | "T"         | true
  greek       | "β"         | true
  accented    | "A\u{301}"  | true
  joiner      | "x\u{2060}" | true
  a           | "a"         | false
  capital_a   | "A"         | false
  i           | "i"         | false
  capital_i   | "I"         | false
  word        | "ray"       | false
  with_digit  | "B2"        | false
  contraction | "it’s"      | false
  initials    | "U.S"       | false
}

table Link        | text: Str  | is_hyphen: Bool | ends_in_hyphen: Bool {
  hyphen          | "-"        | true            | true
  typeset_hyphen  | "\u{2010}" | true            | true
  hard_hyphen     | "\u{2011}" | true            | true
  wrapped_hyphen  | "-\n"      | false           | true
  double_hyphen   | "--"       | false           | true
  hyphened_number | "-52-"     | false           | true
  number          | "-52 "     | false           | false
  open_hyphen     | "- "       | false           | false
  dash            | "–"        | false           | false
  space           | " "        | false           | false
  line            | "\n"       | false           | false
}

test "just a letter with no hyphen before it takes a hyphen and the next word" (
  pieces: List<(Part, Link)>,
) {
  var expected = List<Text>(), word = ""
  for at, (part, link) in pieces {
    word.add(part.text)
    follows_hyphen = at > 0 and pieces[at - 1].1.ends_in_hyphen
    if part.takes_next and link.is_hyphen and not follows_hyphen and at + 1 < pieces.size {
      word.add(link.text)
    } else {
      expected.push(replace(edit word, ""))
    }
  }

  text = pieces.map(((part, link)) => "{part.text}{link.text}").join("")
  expect split(text).map(found => "{found.written}") == expected
}

// Every character of Unicode but the letters and digits.
fn all_marks() -> List<Char> {
  var marks = List<Char>()
  for code in 0..=0xe01ef {
    c = Char.of(u32(code)) else continue
    if unicode.category(c) is :unassigned | :private_use { continue }
    if not unicode.is_letter(c) and not unicode.is_digit(c) { marks.push(c) }
  }

  marks
}

fn initials(text: Str) -> Text { split(text).map(word => word.written[..1]).join("") }

test "no mark loses or doubles a word, wherever it stands" {
  for mark in all_marks() {
    expect initials("{mark}fish {mark} chips{mark} {mark}cost {mark}5{mark} tax{mark}\n{mark}\nnow")
      == "fcctn"

    stays_in_word =
      unicode.category(mark) is :nonspacing_mark | :format or "'’‘´`′＇".chars.has(mark)
    expect initials("fish{mark}chips")
      == if stays_in_word and mark != '\u{200b}' { "f" } else { "fc" }
  }
}

test "nor does any run of marks" (pieces: List<(Sample, Text)>) {
  var text = ""
  for (sample, drawn) in pieces {
    text.add(" {sample.text} ")
    for c in drawn.chars {
      if not unicode.is_letter(c) and not unicode.is_digit(c) { text.push_char(c) }
    }
  }

  expect split(text).map(word => word.written) == pieces.map(((sample, _)) => sample.text)
}

type Pieces = List<(Sample, Gap)> where it.size <= 3

fn written_out(pieces: Pieces) -> Text {
  pieces.map(((sample, gap)) => "{sample.text}{gap.text}").join("")
}

test "a time of day is read the same with or without the full stop inside it" (
  before: Pieces,
  gap: Gap,
  after: Pieces,
) {
  for number in ["7", "7.30", "11:05", "6h30", "٣", "7\u{2060}"] {
    for half in ["a.m", "p.m.", "A.M.", "P.M", "a.M.", "a\u{ad}.m\u{200e}."] {
      (start, end) = (written_out(before) + number, gap.text + written_out(after))
      (letter, rest) = half.cut('.')
      expect notes("{start}{half}{end}") == notes("{start}{letter}{rest else ""}{end}")
    }
  }
}

test "a time of day takes no other word with it" {
  expect spellings("7a.m.I ran. 9P.m.We sat. 7a.m.-9p.m.a day") == "i ran we sat a day"
  expect spellings("1a.Many 2p.men 3b.m 4a.I 5pa.m 6a. m") == "many men m i m m"
  expect spellings("7 a.m. 7.p.m. 1.A cat") == "a.m p.m a cat"
}
