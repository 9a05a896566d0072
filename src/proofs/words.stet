// Why what holds for the words of each line holds for a whole text.
part of words

proof fn opens_the_same(run: [Word], other: [Word], line: Str) {
  require opens_line(run, line), run.size == other.size
  require every at in 0..run.size {
    run[at].written == other[at].written and run[at].lead == other[at].lead
  }

  claim opens_line(other, line)

  printed_the_same(run, other)
}

proof fn printed_the_same(run: [Word], other: [Word]) {
  require run.size == other.size
  require every at in 0..run.size { as_printed(run[at]) == as_printed(other[at]) }
  claim run.flat_map(word => as_printed(word)) == other.flat_map(word => as_printed(word))

  if run.size > 0 { printed_the_same(run[..run.size - 1], other[..run.size - 1]) }
}

proof fn stays_read_rightly(before: [Word], after: [Word], at: Int, lines: [Str]) {
  require before.is_prefix_of(after), is_read_rightly(before, at, lines)
  claim is_read_rightly(after, at, lines)
}
