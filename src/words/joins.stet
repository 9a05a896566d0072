// Works out which words stand side by side, across spaces, hyphens and line breaks.
part of words

// Whether a line ends with a word that a phrase can run on from, with such a word and a hyphen,
// with a comma, or in another way.
type LineEnd = runs_on | hyphen | pauses | stops

fn end_of_line(behind: Behind, gap: Str) -> LineEnd {
  if behind is :word(_) and gap.is_empty() { return :runs_on }
  if behind is :word(_) and is_one_hyphen(gap) { return :hyphen }
  if gap == "," { :pauses } else { :stops }
}

// Whether the word after this gap can be in one phrase with the word before. A line that starts
// with a capital may start a sentence, unless that word is all capitals.
fn can_join(behind: Behind, gap: Str, casing: Casing) -> Bool {
  is_side_by_side(behind, gap) and not (behind is :line_break(_) and casing is :capital)
}

fn is_side_by_side(behind: Behind, gap: Str) -> Bool {
  match behind {
    :line_break(end) => end is :runs_on | :hyphen and gap.is_empty()
    :word(_) => gap.chars.all(is_space) or is_one_hyphen(gap)
    :number(_) => false
  }
}

// The hyphen may end the line before.
fn is_after_hyphen(behind: Behind, gap: Str) -> Bool {
  ends_with_hyphen(gap) or (behind is :line_break(:hyphen) and gap.is_empty())
}

fn is_one_hyphen(gap: Str) -> Bool {
  gap.bytes.decode_char(0) is some((c, size)) and size == gap.size and is_hyphen(c)
}

fn ends_with_hyphen(gap: Str) -> Bool {
  not unicode.split_suffix_where(gap, is_hyphen).1.is_empty()
}
