// Compares a story's counts and level with a model. The story is generated as pieces whose meaning
// is known, so the model needs none of the code's parsing.
import ./fixtures { graded }
import ./knowledge { Knowledge }
import ./names { Given }
import ./names_file
import ./profile
import ./ranking
import ./coverage { Percent }
import ./words

// No two pieces make a phrase between them. A level of 9 stands for an unlisted family.
table Piece | text: Str     | headword: Str | level: Int | size: Int {
  corn      | "corn"        | "corn"        | 0          | 1
  corns     | "corns"       | "corn"        | 0          | 1
  corner    | "corner"      | "corner"      | 1          | 1
  cornered  | "cornered"    | "corner"      | 1          | 1
  gave      | "gave"        | "give"        | 0          | 1
  gave_up   | "gave up"     | "give up"     | 1          | 2
  spite     | "in spite of" | "in spite of" | 2          | 3
  unhappily | "unhappily"   | "happy"       | 2          | 1
  wombat    | "wombat’s"    | "wombat"      | 9          | 1
  anna      | "Anna"        | "Anna"        | 9          | 1
}

table Gap   | text: Str | starts_sentence: Bool {
  space     | " "       | false
  comma     | ", "      | false
  stop      | ". "      | true
  speech    | ", “"     | true
  paragraph | "!\n\n"   | true
}

type ClassLevel = Size where it < 3

fn with_capital(text: Str) -> Text { text[..1].upper_ascii() + text[1..] }

fn write(story: [(Gap, Piece)]) -> Text {
  var text = "Corn"
  for (gap, piece) in story {
    text.add(gap.text)
    text.add(if gap.starts_sentence { with_capital(piece.text) } else { piece.text })
  }

  text + "."
}

test "a story is profiled as its pieces say" (
  story: List<(Gap, Piece)>,
  class_level: ClassLevel,
  target: Percent,
  given: List<Piece>,
) {
  placed: List<(Gap, Piece)> = [(Gap.stop, Piece.corn)] + story
  anna_is_shown = story.any(((gap, piece)) => piece is :anna and not gap.starts_sentence)
  wombat_is_in_lower_case =
    story.any(((gap, piece)) => piece is :wombat and not gap.starts_sentence)
  uses = placed.map(((gap, piece)) => {
    has_capital = gap.starts_sentence or piece is :anna
    is_ordinary = piece.level != 9 or (piece is :wombat and wombat_is_in_lower_case)
    is_given = given.has(piece) and has_capital and not is_ordinary
    (piece, is_given or (piece is :anna and anna_is_shown))
  })

  total = placed.sum(((_, piece)) => piece.size)
  known_at = [0, 1, 2].map(level => {
    uses
      .filter(((piece, is_name)) => piece.level <= level or is_name)
      .sum(((piece, _)) => piece.size)
  })

  var counts = Map<Text, Int>()
  for (piece, is_name) in uses {
    headword = if is_name {
      with_capital(piece.text.trim_suffix("’s"))
    } else {
      piece.headword.lower_ascii()
    }

    counts.get_or_insert(headword, 0) += piece.size
  }

  lexicon = graded(["corn; give; up; in; of", "corner; give up", "in spite of; happy: unhappy"])
  var given_names = Given()
  _ = names_file.add_names(edit given_names, given.map(piece => piece.text).join("\n"))
  text = profile.of(words.split(write(story)), lexicon, given_names)
  assessed = ranking.assess("story", text, 3, Knowledge { level: class_level }, target)
  expect text.word_count == total
  expect Map.of(text.usages, usage => (usage.headword(), Int(usage.count))) == counts
  expect assessed.class_knows.units == known_at[class_level] * 1000 / total
  expect assessed.level == known_at.find_where(known => known * 1000 >= target.units * total)
}
