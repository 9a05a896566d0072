// Splits a text into words, and notes what the punctuation around each one says about it.
import unicode
import ./characters {
  is_accent_or_invisible, is_apostrophe, is_hyphen, is_inside_word, is_invisible,
  is_letter_or_digit, is_space,
}
import ./spelling { Casing, casing_of, is_single_letter, is_small_word, spell, without_contraction }

part words/capitals, words/cutting, words/spec, proofs/words

pub data Word {
  written: Str,
  // The form that words are compared by: in lower case, and with a plain apostrophe or hyphen.
  spelling: Text,
  casing: Casing,
  place: Place,
  // Only a space or a hyphen parts it from the word before, so the two can be in one phrase.
  is_joined: Bool,
  follows_hyphen: Bool,  // which may end the line before
  // What its line has between the word before and this one: a gap, or gaps with numbers between.
  lead: ProofOnly<List<Text>>,
}

// Whether a line ends with a word that a phrase can run on from, with such a word and a hyphen,
// with a comma, or in another way.
type LineEnd = runs_on | hyphen | pauses | stops

pub fn Word.bare(self) -> Str { without_contraction(@spelling) }

// What comes before the word in a phrase.
pub fn Word.link(self) -> Str {
  if @follows_hyphen { "-" } else { " " }
}

// Spells words that are side by side, with one space or hyphen between each two.
pub fn spell_run(run: [Word]) -> Text {
  run[0].spelling + run[1..].map(word => word.link() + word.spelling).join("")
}

// Besides LF and CR LF, old Macs end a line with CR alone, and word processors with the others.
pub fn lines_of(text: Str) -> List<Str> {
  text.lines().flat_map(line => {
    unicode.split_where(
      line,
      c => c is '\r' | '\u{b}' | '\u{c}' | '\u{85}' | '\u{2028}' | '\u{2029}',
    )
  })
}

pub fn split(text: Str) -> List<Word> {
  // No word is lost or found twice.
  claim fills_lines(result, lines_of(text))

  claim every at in 0..result.size { is_read_rightly(result, at, lines_of(text)) }
  claim every word in result { is_doubted_rightly(word) }

  var found = List<Word>(), line_end = LineEnd.stops
  for done, line in lines_of(text) {
    // The words so far are just those of the lines so far.
    invariant fills_lines(found, lines_of(text)[..done])

    // A later line, even a heading, never changes the words before it.
    invariant every at in 0..found.size { is_read_rightly(found, at, lines_of(text)) }

    first = found.size
    spec earlier = found
    line_end = add_line(edit found, line, line_end)
    spec added = found
    if is_heading(line, found[first..]) {
      for edit word in found[first..] { word.place = :opening }
    }

    proof fills_the_same(added[first..], found[first..], line)
    proof fills_one_more(earlier, found, lines_of(text), done)
    prove every at in 0..found.size { is_read_rightly(found, at, lines_of(text)) } by {
      if at < first { stays_read_rightly(earlier, found, at, lines_of(text)) }
    }
  }

  found
}

// Any line may begin a sentence, since titles, list items and verses often end without a full stop.
fn add_line(edit found: List<Word>, line: Str, last_line: LineEnd) -> LineEnd {
  from line
  claim (old found).is_prefix_of(found)
  claim every at in old found.size..found.size {
    if found[at].place is not :opening {
      at > old found.size and goes_on(found[at].lead, found[at - 1].written)
    }
  }

  claim every at in old found.size..found.size { is_doubted_rightly(found[at]) }
  claim fills_line(found[old found.size..], line)

  line_start = found.size
  var rest = unicode.trim(line), is_first = true, is_mid_sentence = false, follows_word = false
  var last_is_adjacent = false, last_is_inside = false
  spec var lead: List<Text> = []
  loop {
    invariant lead.size % 2 == 0 and is_wordless(lead)
    invariant if follows_word { lead.size == 0 and found.size > old found.size }
    invariant if is_mid_sentence {
      found.size > old found.size and goes_on(lead, found[found.size - 1].written)
    }

    invariant all_printed(found[old found.size..], lead) + rest.bytes == unicode.trim(line).bytes

    (gap, after_gap) = split_gap(rest)
    if after_gap.is_empty() {
      proof ends_line(found[old found.size..], Tail { pieces: lead + [gap] }, line)
      return end_of_line(gap, follows_word)
    }

    is_after_hyphen =
      ends_with_hyphen(gap) or (is_first and gap.is_empty() and last_line is :hyphen)
    (written, after_word) = if is_after_hyphen {
      split_word(after_gap)
    } else {
      split_compound(after_gap)
    }

    casing = casing_of(written)
    is_adjacent = if is_first {
      last_line is :runs_on | :hyphen and gap.is_empty()
    } else {
      follows_word and (is_one_hyphen(gap) or gap.chars.all(is_space))
    }

    is_joined = is_adjacent and not (is_first and casing is :capital)
    follows_title = follows_word and is_full_stop(gap) and ends_with_title(found, last_is_adjacent)
    is_in_doubt = gap.has(',')
      or not follows_word
      or (follows_title and last_is_inside and found.last()?.written is some("Dr" | "Prof"))
    is_mid_sentence = (is_mid_sentence and stays_in_sentence(gap)) or follows_title
    last_is_inside = is_mid_sentence or (is_first and last_line is not :stops)
    last_is_adjacent = is_adjacent
    may_follow_label = ends_with_two_spaces(gap)
      or (follows_word and is_label(found[line_start..]) and is_one_space(gap))
    prove if is_mid_sentence {
      found.size > old found.size and goes_on(lead + [gap], found[found.size - 1].written)
    }

    follows_word = not is_number(written)
    if follows_word {
      place: Place = if not is_mid_sentence {
        :opening
      } else if may_follow_label {
        :after_label
      } else if is_in_doubt {
        :in_doubt
      } else {
        :mid_sentence
      }

      spec run = found[old found.size..]
      found.push(Word {
        written,
        spelling: spell(written),
        casing,
        place,
        is_joined,
        follows_hyphen: is_joined and is_after_hyphen,
        lead: proof_only(lead + [gap]),
      })

      proof prints_word(run, lead, gap, found[old found.size..])
      is_mid_sentence = true
      spec lead = []
    } else {
      proof stays_wordless(lead + [gap], written)
      proof prints_number(found[old found.size..], lead, gap, written)
      spec lead = lead + [gap] + [written]
    }

    rest = after_word
    is_first = false
  }
}

fn end_of_line(gap: Str, follows_word: Bool) -> LineEnd {
  if follows_word and gap.is_empty() { return :runs_on }
  if follows_word and is_one_hyphen(gap) { return :hyphen }
  if gap == "," { :pauses } else { :stops }
}

fn is_one_hyphen(gap: Str) -> Bool {
  gap.bytes.decode_char(0) is some((c, size)) and size == gap.size and is_hyphen(c)
}

fn ends_with_hyphen(gap: Str) -> Bool {
  not unicode.split_suffix_where(gap, is_hyphen).1.is_empty()
}
