// Reads the lines of word lists and tables. They share comments, and the form "go: went, gone".
import unicode
import ./words

pub table Problem | message: Str {
  bad_term        | "expected a word or phrase, or a family such as \"happy: unhappy, happiness\""
  bad_ending      | "expected an ending such as \"ing\", or one with its replacement, such as \"ies -> y\""
  bad_irregular   | "expected a word and its forms, such as \"go: went, gone\""
}

pub data Mistake { line_number: Int, problem: Problem }

pub data Line { number: Int, text: Str }

// A word or a set phrase. A phrase's spelling has one space or hyphen between its words.
pub data Term { written: Text, spelling: Text, has_capital: Bool, is_phrase: Bool }

// A term that's well formed, but that its kind of file has no use for.
pub data Ignored { line_number: Int, written: Text }

// The headword comes first.
pub type Entry = List<Term> where it.size > 0

// Leaves out blank lines, and comments that start with #.
pub fn lines(text: Str) -> List<Line> {
  var found = List<Line>()
  for index, line in words.lines_of(text) {
    content = unicode.trim(line.cut('#').0)
    if not content.is_empty() { found.push(Line { number: index + 1, text: content }) }
  }

  found
}

pub fn Line.mistake(self, problem: Problem) -> Mistake { Mistake { line_number: @number, problem } }

pub fn Line.entry(self) -> Entry {
  (headword, members) = @text.cut(':')
  var terms: List<Term> = [read_term(headword) else fail @mistake(:bad_term)]
  if members is some(list) {
    for member in list.split(',') {
      if not member.is_blank() { terms.push(read_term(member) else fail @mistake(:bad_term)) }
    }
  }

  terms
}

// Refuses what could never match a text, such as "bank (n.)" or "bank 412".
fn read_term(text: Str) -> Term? {
  written = unicode.trim(text)
  parts = words.split(written)
  first = try parts.first()
  last = try parts.last()
  is_bare = written.starts_with(first.written)
    and unicode.trim_where(written, c => c is '.' | '!' | '?').ends_with(last.written)
  if not is_bare or not parts[1..].all(part => part.is_joined) { return none }
  Term {
    written,
    spelling: words.spell_run(parts),
    has_capital: first.casing is not :lower,
    is_phrase: parts.size > 1,
  }
}
