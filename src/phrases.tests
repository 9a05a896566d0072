import ./endings
import ./fixtures { graded }

// Gives each word's phrase, or a dash.
fn phrases_in(text: Str) -> Text {
  lexicon = graded([
    "give; corn; corner; take: took; as well; of course; email: e-mail",
    "give up; up to; as well as; bus stop; corn field; take off; eke out",
  ])

  find(words.split(text), lexicon).map(phrase => phrase?.family.headword else "-").join("|")
}

test "the first phrase wins, and then the longest" {
  expect phrases_in("Give up to ten") == "give up|give up|-|-"
  expect phrases_in("as well as well") == "as well as|as well as|as well as|-"
  expect phrases_in("tea as well") == "-|as well|as well"
}

test "a phrase is found in its other forms" {
  expect phrases_in("gave up, giving up") == "give up|give up|give up|give up"
  expect phrases_in("took off, eked out") == "take off|take off|eke out|eke out"
  expect phrases_in("bus stops, e-mails") == "bus stop|bus stop|email|email"
  expect phrases_in("of courses") == "-|-"
}

test "a listed word isn't stripped down to fit a phrase" {
  expect phrases_in("corner field") == "-|-"
}

test "nor is a form of one, though it may be read as another word altogether" {
  lexicon = Lexicon {
    ..graded(["corn; corner; suit; suite; leaf; leave", "corn field; law suit; tea leaf"]),
    endings: endings.read("s\nes\ners\nves -> f"),
  }

  expect find(words.split(each("corners field", "law suites")), lexicon) == [none, none]
  expect find(words.split("tea leaves"), lexicon)[0]?.family.headword == "tea leaf"
}

test "a word fits a phrase as it's written, even if its listed base is longer" {
  lexicon = graded(["bite; bit by bit"])
  expect find(words.split("bit by bit"), lexicon).all(phrase => phrase is not none)
}

test "a phrase crosses a wrapped line, but not punctuation or a paragraph" {
  expect phrases_in("give\nup") == "give up|give up"
  expect phrases_in(each("give. Up", "give, up", "give\n\nup", "give 2 up", "give—up")) == "-|-"
}
