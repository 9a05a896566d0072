// Compares the whole pipeline with a model. A story is generated as pieces whose meaning is known,
// so the model needs none of the code's parsing.
import ./fixtures { graded }
import ./knowledge { Knowledge }
import ./profile
import ./ranking
import ./coverage { Percent }
import ./words

// No two pieces make a phrase between them. A level of 9 stands for an unlisted family.
table Piece | text: Str     | headword: Str | level: Int | size: Int {
  corn      | "corn"        | "corn"        | 0          | 1
  corns     | "corns"       | "corn"        | 0          | 1
  corner    | "corner"      | "corner"      | 1          | 1
  cornered  | "cornered"    | "corner"      | 1          | 1
  gave      | "gave"        | "give"        | 0          | 1
  gave_up   | "gave up"     | "give up"     | 1          | 2
  spite     | "in spite of" | "in spite of" | 2          | 3
  unhappily | "unhappily"   | "happy"       | 2          | 1
  wombat    | "wombat’s"    | "wombat"      | 9          | 1
  anna      | "Anna"        | "Anna"        | 9          | 1
}

table Gap   | text: Str | starts_sentence: Bool {
  space     | " "       | false
  comma     | ", "      | false
  stop      | ". "      | true
  speech    | ", “"     | true
  paragraph | "!\n\n"   | true
}

type Class = Size where it < 3

fn write(story: [(Gap, Piece)]) -> Text {
  var text = "Corn"
  for (gap, piece) in story {
    initial = if gap.starts_sentence { piece.text[..1].upper_ascii() } else { piece.text[..1] }
    text.add("{gap.text}{initial}{piece.text[1..]}")
  }

  text + "."
}

test "a story is profiled as its pieces say" (
  story: List<(Gap, Piece)>,
  class: Class,
  target: Percent,
) {
  pieces: List<Piece> = [Piece.corn] + story.map(((_, piece)) => piece)
  anna_is_name = story.any(((gap, piece)) => piece is :anna and not gap.starts_sentence)
  total = pieces.sum(piece => piece.size)
  known_at = [0, 1, 2].map(level => {
    pieces
      .filter(piece => piece.level <= level or (piece is :anna and anna_is_name))
      .sum(piece => piece.size)
  })

  var counts = Map<Text, Int>()
  for piece in pieces {
    headword: Text = if piece is :anna and not anna_is_name { "anna" } else { piece.headword }
    counts.get_or_insert(headword, 0) += piece.size
  }

  lexicon = graded(["corn; give; up; in; of", "corner; give up", "in spite of; happy: unhappy"])
  text = profile.of(words.split(write(story)), lexicon)
  assessed = ranking.assess("story", text, 3, Knowledge { level: class }, target)
  expect text.word_count == total
  expect Map.of(text.usages, usage => (usage.headword(), Int(usage.count))) == counts
  expect assessed.class_knows.units == known_at[class] * 1000 / total
  expect assessed.level == known_at.find_where(known => known * 1000 >= target.units * total)
}
