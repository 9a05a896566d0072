import ./endings
import ./fixtures { graded }

// Gives each word's phrase, or a dash.
fn phrases_in(text: Str) -> Text {
  lexicon = graded([
    "give; corn; corner; take: took; as well; of course; coop: co-op",
    "give up; up to; as well as; bus stop; corn field; take off; eke out",
  ])

  find(words.split(text), lexicon).map(phrase => phrase?.family.headword else "-").join("|")
}

test "the first phrase wins, and then the longest" {
  expect phrases_in("Give up to ten") == "give up|give up|-|-"
  expect phrases_in("as well as well") == "as well as|as well as|as well as|-"
  expect phrases_in("tea as well") == "-|as well|as well"
}

test "a phrase is found in its other forms" {
  expect phrases_in("gave up, giving up") == "give up|give up|give up|give up"
  expect phrases_in("took off, eked out") == "take off|take off|eke out|eke out"
  expect phrases_in("bus stops, co-ops") == "bus stop|bus stop|coop|coop"
  expect phrases_in("of courses") == "-|-"
}

test "a listed word isn't stripped down to fit a phrase" {
  expect phrases_in("corner field") == "-|-"
}

test "nor is a form of one, though it may be read as another word altogether" {
  lexicon = Lexicon {
    ..graded(["corn; corner; suit; suite; leaf; leave", "corn field; law suit; tea leaf"]),
    endings: endings.read("s\nes\ners\nves -> f"),
  }

  expect find(words.split(each("corners field", "law suites")), lexicon) == [none, none]
  expect find(words.split("tea leaves"), lexicon)[0]?.family.headword == "tea leaf"
}

test "a word fits a phrase as it's written, even if its listed base is longer" {
  lexicon = graded(["bite; bit by bit"])
  expect find(words.split("bit by bit"), lexicon).all(phrase => phrase is not none)
}

test "a phrase crosses a wrapped line, but not punctuation or a paragraph" {
  expect phrases_in("give\nup") == "give up|give up"
  expect phrases_in(each("give. Up", "give, up", "give\n\nup", "give 2 up", "give—up")) == "-|-"
}

// `base` is what a word can be read as, at an end of a phrase.
table Sample | base: Str {
  give       | "give"
  gave       | "give"
  up         | "up"
  to         | "to"
  as         | "as"
  well       | "well"
  corn       | "corn"
  corns      | "corn"
  corner     | "corner"
  corners    | "corner"
  field      | "field"
  fields     | "field"
}

table Gap | text: Str | joins: Bool {
  space   | " "       | true
  hyphen  | "-"       | true
  wrap    | "\n"      | true
  comma   | ", "      | false
  number  | " 2 "     | false
}

// Runs in which phrases overlap or nearly fit, since words drawn singly would seldom make one.
const runs: List<List<Sample>> = [
  [:give],
  [:gave, :up],
  [:up, :to],
  [:to],
  [:as, :well],
  [:as],
  [:well],
  [:corn, :field],
  [:corns, :fields],
  [:corner, :field],
  [:corners, :field],
  [:corn],
]

const longest_first: List<Text> = ["as well as", "as well", "give up", "up to", "corn field"]

// Whether the first two words are a listed phrase that's written as one word, such as "up-to".
fn starts_with_compound(drawn: [(Gap, Sample)]) -> Bool {
  drawn is [(before, first), (:hyphen, second), ..]
    and before is not :hyphen
    and longest_first.has("{first.name} {second.base}")
}

type RunNumber = Size where it < 12

test "drawn words make just the phrases that a plain search finds" (
  picks: List<(RunNumber, Gap, Gap)>,
) {
  var drawn = List<(Gap, Sample)>()
  for (number, before, inside) in picks {
    for at, sample in runs[number] {
      drawn.push((if at == 0 { before } else { inside }, sample))
    }
  }

  var expected = List<Text>()
  while expected.size < drawn.size {
    rest = drawn[expected.size..]
    fitting = longest_first.first_where(phrase => {
      run = rest.first_items(phrase.count(" ") + 1)
      run.map(((_, sample)) => sample.base).join(" ") == phrase
        and run[1..].all(((gap, _)) => gap.joins)
        and not starts_with_compound(rest[run.size - 1..])
    })

    found: Str = fitting else "-"
    expected.grow_by(found.count(" ") + 1, found)
  }

  text = drawn.map(((gap, sample)) => "{gap.text}{sample.name}").join("")
  expect phrases_in(text) == expected.join("|")
}

test "a phrase doesn't take half of a listed word with a hyphen" {
  found = find(words.split("go on-line"), graded(["go on", "on-line"]))
  expect found.map(phrase => phrase?.family.headword else "-") == ["-", "on-line", "on-line"]
}

test "a listed word with a hyphen stays whole, in any form and after any word" {
  compounds = ["on-line", "up-to-date", "well-being", "by-product", "in-law"]
  lexicon = graded(["go on; keep up; keep up to; as well; go by; go in", compounds.join(";")])
  for compound in compounds {
    for before in ["the", "go", "kept", "as"] {
      for ending in ["", "s", "'s"] {
        found = find(words.split("{before} {compound}{ending}"), lexicon)
        for phrase in found[1..] { expect phrase?.family.headword == compound }
      }
    }
  }
}

test "a phrase may still end at the hyphen of a word that isn't listed" {
  expect phrases_in("bus stop-like") == "bus stop|bus stop|-"
}

// What can part two words of a text, and how a phrase's form shows it, if a phrase can cross it.
table Parting     | text: Str         | shown: Str? {
  space           | " "               | " "
  wide_space      | " \u{a0}"         | " "
  wrap            | "\n"              | " "
  hyphen          | "-"               | "-"
  typeset_hyphen  | "\u{2010}"        | "-"
  hard_hyphen     | "\u{2011}"        | "-"
  wrapped_hyphen  | "-\n"             | "-"
  indented_hyphen | "\u{2010} \r\n  " | "-"
  dash            | " - "             | none
  wrapped_dash    | " -\n"            | none
  paragraph       | "-\n\n"           | none
}

table Link    | text: Str {
  space       | " "
  hyphen      | "-"
  hard_hyphen | "\u{2011}"
}

// Ways to list "fox owl yak", each at its own level.
type Listings = List<(Link, Link)> where it.size <= 5

test "of the entries whose hyphens the text has, the one with most wins, and then the first" (
  listings: Listings,
  is_plural: Bool,
) {
  listed = listings.map(((first, second)) => "fox{first.text}owl{second.text}yak")
  lexicon = graded(listed.map(entry => entry[..]))
  last = if is_plural { "yaks" } else { "yak" }
  for before in Parting.all {
    for after in Parting.all {
      var expected: Phrase? = none, most_hyphens = -1
      for level, (first, second) in listings {
        (some(left), some(right)) = (before.shown, after.shown) else break
        fits = (first is :space or left == "-") and (second is :space or right == "-")
        hyphens = [first, second].count(link => link is not :space)
        if fits and hyphens > most_hyphens {
          most_hyphens = hyphens
          family = Family { headword: listed[level], level }
          expected = Phrase { family, form: "fox{left}owl{right}{last}" }
        }
      }

      text = "fox{before.text}owl{after.text}{last}"
      expect find(words.split(text), lexicon) == [expected, expected, expected]
    }
  }
}

test "a listed word stays whole across a hyphen that ends a line" {
  lexicon = graded(["go on; go by", "on-line; by-product"])
  (text, compound) = each(("go on-\nline", "on-line"), ("go by-\nproducts", "by-product"))
  expect find(words.split(text), lexicon).map(phrase => phrase?.family.headword else "-")
    == ["-", compound, compound]
}

test "a capital after a line break breaks a phrase, even after a hyphen" {
  lexicon = graded(["Anglo-Saxon"])
  expect find(words.split("Anglo-\nSaxon"), lexicon) == [none, none]
  whole = each("Anglo-Saxon", "Anglo-\nsaxon")
  expect find(words.split(whole), lexicon).all(phrase => phrase is not none)
}
