// The table of irregular forms.
import ./entries

// A form can have several bases, as "better" has "good" and "well". They're in the table's order.
pub type Irregular { pub readonly bases: Map<Text, List<Text>> }
  // No word is an irregular form of itself, which would stop it from taking endings.
  claim every form, its_bases in @bases { not its_bases.has(form) }

pub fn read(text: Str) -> Irregular {
  var bases = Map<Text, List<Text>>()
  for line in entries.lines(text) {
    entry = line.entry() catch _ { fail line.mistake(:bad_irregular) }
    if entry.size < 2 or entry.any(term => term.is_phrase) { fail line.mistake(:bad_irregular) }
    base = entry[0].spelling
    for form in entry[1..] {
      if form.spelling != base { bases.get_or_insert(form.spelling, []).push_unique(base) }
    }
  }

  Irregular { bases }
}

test "a form keeps each of its bases" {
  expect read("good: better, best\nwell: better").bases
    == Map.of_pairs([("better", ["good", "well"]), ("best", ["good"])])
}

test "a line has to give one word and its forms" {
  line = each("went", "go went", "went -> go", "go: went gone", "go, went", "passer-by: passers-by")
  expect read(line) fails entries.Mistake { line_number: 1, problem: :bad_irregular }
}

test "a letter, a hyphen and a word are one word here too" {
  expect read("e-mouse: e-mice").bases == Map.of_pairs([("e-mice", ["e-mouse"])])
}

test "a table is the same without the forms that repeat their line's base" (
  lines: List<(u8, u8, List<u8>)>,
) {
  spellings = ["cut", "lie", "lay", "can't"]
  var repeating = "", plain = ""
  for (base, first, more) in lines {
    headword = spellings[base % 4]
    forms = ([first] + more).map(form => spellings[form % 4])
    repeating.add("{headword}: {forms.join(", ").upper_ascii().replace("'", "’")}\n")
    others = forms.filter(form => form != headword)
    if not others.is_empty() { plain.add("{headword}: {others.join(", ")}\n") }
  }

  expect read(repeating).bases == read(plain).bases
}
