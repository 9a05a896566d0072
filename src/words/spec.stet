// What the claims mean by splitting a text rightly. None of this is run.
part of words

// Whether these are the words of each line in turn, and no others.
spec fn fills_lines(found: [Word], lines: [Str]) -> Bool {
  last = lines.last() else return found.is_empty()
  any first in 0..=found.size {
    fills_lines(found[..first], lines[..lines.size - 1]) and fills_line(found[first..], last)
  }
}

// Whether the line is just these words, with only gaps and numbers around them.
spec fn fills_line(run: [Word], line: Str) -> Bool {
  opaque

  (every word in run { is_wordless(word.lead) }) and any tail: Tail {
    is_wordless(tail.pieces) and all_printed(run, tail.pieces) == unicode.trim(line).bytes
  }
}

// What a line has after its last word.
spec data Tail { pieces: List<Text> }

// Whether these are gaps and numbers by turns.
spec fn is_wordless(pieces: [Text]) -> Bool {
  opaque

  every at, piece in pieces {
    if at % 2 == 0 { is_gap(piece.bytes) } else { is_one_number(piece) }
  }
}

spec fn is_one_number(piece: Str) -> Bool {
  opaque

  piece.size <= Size.max_items() and is_unbroken(piece.bytes) and not starts_with_letter(piece)
}

// It has no space, and no punctuation but apostrophes and full stops.
spec fn is_unbroken(piece: [u8]) -> Bool {
  opaque

  every c: Char {
    if has_char(piece, c) { is_inside_word(c) or is_apostrophe(c) or c == '.' }
  }
}

// It has no letter or digit, though Unicode calls one of the apostrophes a letter.
spec fn is_gap(piece: [u8]) -> Bool {
  opaque

  every c: Char {
    if has_char(piece, c) {
      is_apostrophe(c) or not (unicode.is_letter(c) or unicode.is_digit(c))
    }
  }
}

spec fn has_char(text: [u8], c: Char) -> Bool { utf8_chars(text).has(Int(c)) }

spec fn all_printed(run: [Word], tail: [Text]) -> [u8] {
  opaque

  run.flat_map(word => as_printed(word)) + tail.flat_map(piece => piece.bytes)
}

spec fn as_printed(word: Word) -> [u8] {
  word.lead.flat_map(piece => piece.bytes) + word.written.bytes
}

// The word stands in a line of the text, and is an opening unless it goes on from the word before
// it in that line.
spec fn is_read_rightly(found: [Word], at: Int, lines: [Str]) -> Bool {
  opaque

  0 <= at < found.size and any first in 0..=at {
    any end in at + 1..=found.size {
      (any line in lines { fills_line(found[first..end], line) })
        and (found[at].place is :opening
          or (first < at and goes_on(found[at].lead, found[at - 1].written)))
    }
  }
}

// Whether no sentence can start in this lead, given the word before it.
spec fn goes_on(lead: [Text], before: Str) -> Bool {
  every at in 0..lead.size by 2 {
    is_inner_gap(lead[at]) or (at == 0 and is_after_title(lead[at], before))
  }
}

// Nothing, a hyphen, a slash or a comma alone, or else spaces after any commas, semicolons and
// closing quotes. A quote needs a comma or a semicolon with it, since speech may end its sentence.
spec fn is_inner_gap(gap: Str) -> Bool {
  opaque

  gap is "" | "-" | "\u{2010}" | "\u{2011}" | "/" | "," or any marks: Text, spaces: Text {
    gap.bytes == marks.bytes + spaces.bytes
      and (every c in marks.chars { c is ',' | ';' | '"' | '”' | '\'' | '’' | 'ʼ' })
      and (marks.size == 0 or any c in marks.chars { c is ',' | ';' })
      and spaces.size > 0
      and is_spaces(spaces)
  }
}

spec fn is_after_title(gap: Str, before: Str) -> Bool {
  opaque

  before is "Mr" | "Mrs" | "Ms" | "Dr" | "Prof"
    and any spaces: Text { gap.bytes == ['.'] + spaces.bytes and is_spaces(spaces) }
}

spec fn is_spaces(text: Str) -> Bool {
  every c in text.chars { unicode.category(c) is :space_separator }
}

// A comma or a number before a word leaves it in doubt.
spec fn is_doubted_rightly(word: Word) -> Bool {
  word.place is not :mid_sentence or (word.lead.size == 1 and not word.lead[0].has(','))
}
