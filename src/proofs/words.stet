// Why what holds for the words of each line holds for a whole text.
part of words

// What `behind` says of a line's words so far, and of the gaps and numbers since the last one.
spec fn is_remembered_rightly(behind: Behind, run: [Word], lead: [Text]) -> Bool {
  last = run.last() else return behind is :line_break(_) | :number(false)
  match behind {
    :line_break(_) => false
    :word(stop) => lead.is_empty()
      and (stop is :ends_sentence or last.written is "Mr" | "Mrs" | "Ms" | "Dr" | "Prof")
    :number(is_inside) => not is_inside or goes_on(lead, last.written)
  }
}

proof fn ends_line(run: [Word], tail: Tail, line: Str) {
  require is_wordless(tail.pieces), every word in run { is_wordless(word.lead) }
  require all_printed(run, tail.pieces) == unicode.trim(line).bytes
  claim fills_line(run, line)
}

proof fn fills_one_more(before: [Word], after: [Word], lines: [Str], done: Int) {
  require 0 <= done < lines.size, before.is_prefix_of(after)
  require fills_lines(before, lines[..done]), fills_line(after[before.size..], lines[done])
  claim fills_lines(after, lines[..done + 1])
}

proof fn fills_the_same(run: [Word], other: [Word], line: Str) {
  require fills_line(run, line), run.size == other.size
  require every at in 0..run.size {
    run[at].written == other[at].written and run[at].lead == other[at].lead
  }

  claim fills_line(other, line)

  printed_the_same(run, other)
}

proof fn printed_the_same(run: [Word], other: [Word]) {
  require run.size == other.size
  require every at in 0..run.size { as_printed(run[at]) == as_printed(other[at]) }
  claim run.flat_map(word => as_printed(word)) == other.flat_map(word => as_printed(word))

  if run.size > 0 { printed_the_same(run[..run.size - 1], other[..run.size - 1]) }
}

proof fn stays_read_rightly(before: [Word], after: [Word], at: Int, lines: [Str]) {
  require before.is_prefix_of(after), is_read_rightly(before, at, lines)
  claim is_read_rightly(after, at, lines)
}

proof fn prints_word(run: [Word], lead: [Text], gap: Text, longer: [Word]) {
  require run.is_prefix_of(longer), longer.size == run.size + 1
  require longer[run.size].lead == lead + [gap]
  claim all_printed(longer, [])
    == all_printed(run, lead) + gap.bytes + longer[run.size].written.bytes
}

proof fn prints_number(run: [Word], lead: [Text], gap: Text, number: Text) {
  claim all_printed(run, lead + [gap] + [number])
    == all_printed(run, lead) + gap.bytes + number.bytes
}

proof fn stays_wordless(pieces: [Text], next: Text) {
  require is_wordless(pieces)
  require if pieces.size % 2 == 0 { is_gap(next.bytes) } else { is_one_number(next) }
  claim is_wordless(pieces + [next])
}

proof fn stays_unbroken(text: Str, size: Int, more: Str) {
  require 0 <= size and size + more.size <= text.size and text.is_boundary(size)
  require text.bytes[size..size + more.size] == more.bytes
  require is_unbroken(text.bytes[..size]), is_unbroken(more.bytes)
  claim is_unbroken(text.bytes[..size + more.size])

  utf8_chars_join(text.bytes[..size], more.bytes)
}

proof fn reads_one_more(text: Str, size: Int, c: Char) {
  require 0 <= size and size + c.utf8_size() <= text.size and text.is_boundary(size)
  require text.bytes[size..size + c.utf8_size()] == utf8_of(Int(c))
  claim utf8_chars(text.bytes[..size + c.utf8_size()]) == utf8_chars(text.bytes[..size]) + [Int(c)]

  utf8_push(text.bytes[..size], Int(c))
}
