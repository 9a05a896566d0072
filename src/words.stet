// Splits a text into words, and notes what the punctuation around each one says about it.
import unicode
import ./characters {
  is_accent_or_invisible, is_apostrophe, is_hyphen, is_inside_word, is_invisible,
  is_letter_or_digit, is_space,
}
import ./spelling { Casing, casing_of, is_single_letter, is_small_word, spell, without_contraction }

part words/capitals, words/cutting, words/joins, words/spec, proofs/words

pub data Word {
  written: Str,
  // The form that words are compared by: in lower case, and with a plain apostrophe or hyphen.
  spelling: Text,
  casing: Casing,
  place: Place,
  // Only a space or a hyphen parts it from the word before, so the two can be in one phrase.
  is_joined: Bool,
  follows_hyphen: Bool,  // which may end the line before
  // What its line has between the word before and this one: a gap, or gaps with numbers between.
  lead: ProofOnly<List<Text>>,
}

// What comes just before a gap. It's all that has to be remembered from one gap to the next.
type Behind = line_break(LineEnd) | word(FullStop) | number(is_in_sentence: Bool)

pub fn Word.bare(self) -> Str { without_contraction(@spelling) }

// What comes before the word in a phrase.
pub fn Word.link(self) -> Str {
  if @follows_hyphen { "-" } else { " " }
}

// Spells words that are side by side, with one space or hyphen between each two.
pub fn spell_run(run: [Word]) -> Text {
  run[0].spelling + run[1..].map(word => word.link() + word.spelling).join("")
}

// Besides LF and CR LF, old Macs end a line with CR alone, and word processors with the others.
pub fn lines_of(text: Str) -> List<Str> {
  text.lines().flat_map(line => {
    unicode.split_where(
      line,
      c => c is '\r' | '\u{b}' | '\u{c}' | '\u{85}' | '\u{2028}' | '\u{2029}',
    )
  })
}

pub fn split(text: Str) -> List<Word> {
  // No word is lost or found twice.
  claim fills_lines(result, lines_of(text))

  claim every at in 0..result.size { is_read_rightly(result, at, lines_of(text)) }
  claim every word in result { is_doubted_rightly(word) }

  var found = List<Word>(), line_end = LineEnd.stops
  for done, line in lines_of(text) {
    // The words so far are just those of the lines so far.
    invariant fills_lines(found, lines_of(text)[..done])

    // A later line, even a heading, never changes the words before it.
    invariant every at in 0..found.size { is_read_rightly(found, at, lines_of(text)) }

    first = found.size
    spec earlier = found
    line_end = add_line(edit found, line, line_end)
    spec added = found
    if is_heading(line, found[first..]) {
      for edit word in found[first..] { word.place = :opening }
    }

    proof fills_the_same(added[first..], found[first..], line)
    proof fills_one_more(earlier, found, lines_of(text), done)
    prove every at in 0..found.size { is_read_rightly(found, at, lines_of(text)) } by {
      if at < first { stays_read_rightly(earlier, found, at, lines_of(text)) }
    }
  }

  found
}

// Adds a line's words, reading a gap and then a word or a number by turns.
fn add_line(edit found: List<Word>, line: Str, last_line: LineEnd) -> LineEnd {
  from line
  claim (old found).is_prefix_of(found)
  claim every at in old found.size..found.size {
    if found[at].place is not :opening {
      at > old found.size and goes_on(found[at].lead, found[at - 1].written)
    }
  }

  claim every at in old found.size..found.size { is_doubted_rightly(found[at]) }
  claim fills_line(found[old found.size..], line)

  line_start = found.size
  var rest = unicode.trim(line), behind = Behind.line_break(last_line)
  spec var lead: List<Text> = []
  loop {
    invariant lead.size % 2 == 0 and is_wordless(lead)
    invariant is_remembered_rightly(behind, found[old found.size..], lead)
    invariant all_printed(found[old found.size..], lead) + rest.bytes == unicode.trim(line).bytes

    (gap, after_gap) = split_gap(rest)
    if after_gap.is_empty() {
      proof ends_line(found[old found.size..], Tail { pieces: lead + [gap] }, line)
      return end_of_line(behind, gap)
    }

    has_hyphen = is_after_hyphen(behind, gap)
    (written, after_written) = if has_hyphen {
      split_word(after_gap)
    } else {
      split_compound(after_gap)
    }

    prove if is_in_sentence(behind, gap) {
      found.size > old found.size and goes_on(lead + [gap], found[found.size - 1].written)
    }

    if is_number(written) {
      behind = :number(is_in_sentence(behind, gap))
      proof stays_wordless(lead + [gap], written)
      proof prints_number(found[old found.size..], lead, gap, written)
      spec lead = lead + [gap] + [written]
    } else {
      casing = casing_of(written)
      is_joined = can_join(behind, gap, casing)
      word = Word {
        written,
        spelling: spell(written),
        casing,
        place: place_after(behind, gap, found[line_start..]),
        is_joined,
        follows_hyphen: is_joined and has_hyphen,
        lead: proof_only(lead + [gap]),
      }

      behind = :word(full_stop_after(word, behind, gap, found))
      spec run = found[old found.size..]
      found.push(word)
      proof prints_word(run, lead, gap, found[old found.size..])
      spec lead = []
    }

    rest = after_written
  }
}
