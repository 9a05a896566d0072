// Splits a text into words, and notes what the punctuation around each one says about it.
import unicode
import ./characters {
  is_accent_or_invisible, is_apostrophe, is_hyphen, is_inside_word, is_invisible,
  is_letter_or_digit, is_space,
}
import ./spelling { Casing, casing_of, is_single_letter, is_small_word, spell, without_contraction }

part proofs/words

pub data Word {
  written: Str,
  // The form that words are compared by: in lower case, and with a plain apostrophe or hyphen.
  spelling: Text,
  casing: Casing,
  // False wherever a sentence may begin, and in headings, since any word gets a capital there.
  is_mid_sentence: Bool,
  // A sentence may begin here after all, since it follows a comma, a number, or a title as in
  // "Thanks, Prof.".
  is_in_doubt: Bool,
  // What comes before it may be a label, as in "TOM Climb", though no punctuation says so.
  may_follow_label: Bool,
  // Only a space or a hyphen parts it from the word before, so the two can be in one phrase.
  is_joined: Bool,
  follows_hyphen: Bool,  // which may end the line before
  // What its line has between the word before and this one: a gap, or gaps with numbers between.
  lead: ProofOnly<List<Text>>,
}

// Whether a line ends with a word that a phrase can run on from, with such a word and a hyphen,
// with a comma, or in another way.
type LineEnd = runs_on | hyphen | pauses | stops

pub fn Word.bare(self) -> Str { without_contraction(@spelling) }

// What comes before the word in a phrase.
pub fn Word.link(self) -> Str {
  if @follows_hyphen { "-" } else { " " }
}

// Spells words that are side by side, with one space or hyphen between each two.
pub fn spell_run(run: [Word]) -> Text {
  run[0].spelling + run[1..].map(word => word.link() + word.spelling).join("")
}

// A heading may leave these in lower case too.
const linking_words: Set<Text> = Set.of([
  "above", "across", "after", "against", "along", "among", "around", "before", "behind", "below",
  "beneath", "beside", "between", "beyond", "down", "during", "inside", "near", "off", "onto",
  "out", "outside", "over", "per", "than", "through", "throughout", "toward", "towards", "under",
  "until", "up", "upon", "versus", "via", "vs", "within", "without",
])

// The full stop after one of these doesn't end a sentence.
const titles: Set<Text> = Set.of(["Mr", "Mrs", "Ms", "Dr", "Prof"])

spec fn is_spaces(text: Str) -> Bool {
  every c in text.chars { unicode.category(c) is :space_separator }
}

// Nothing, a hyphen, a slash or a comma alone, or else spaces after any commas, semicolons and
// closing quotes. A quote needs a comma or a semicolon with it, since speech may end its sentence.
spec fn is_inner_gap(gap: Str) -> Bool {
  opaque

  gap is "" | "-" | "\u{2010}" | "\u{2011}" | "/" | "," or any marks: Text, spaces: Text {
    gap.bytes == marks.bytes + spaces.bytes
      and (every c in marks.chars { c is ',' | ';' | '"' | '”' | '\'' | '’' | 'ʼ' })
      and (marks.size == 0 or any c in marks.chars { c is ',' | ';' })
      and spaces.size > 0
      and is_spaces(spaces)
  }
}

spec fn is_after_title(gap: Str, before: Str) -> Bool {
  opaque

  before is "Mr" | "Mrs" | "Ms" | "Dr" | "Prof"
    and any spaces: Text { gap.bytes == ['.'] + spaces.bytes and is_spaces(spaces) }
}

// Whether no sentence can start in this lead, given the word before it.
spec fn goes_on(lead: [Text], before: Str) -> Bool {
  every at in 0..lead.size by 2 {
    is_inner_gap(lead[at]) or (at == 0 and is_after_title(lead[at], before))
  }
}

// A comma or a number before a word leaves it in doubt.
spec fn is_doubted_rightly(word: Word) -> Bool {
  word.is_in_doubt or (word.lead.size == 1 and not word.lead[0].has(','))
}

spec fn as_printed(word: Word) -> [u8] {
  word.lead.flat_map(piece => piece.bytes) + word.written.bytes
}

spec fn all_printed(run: [Word], tail: [Text]) -> [u8] {
  opaque

  run.flat_map(word => as_printed(word)) + tail.flat_map(piece => piece.bytes)
}

spec fn has_char(text: [u8], c: Char) -> Bool { utf8_chars(text).has(Int(c)) }

// It has no letter or digit, though Unicode calls one of the apostrophes a letter.
spec fn is_gap(piece: [u8]) -> Bool {
  opaque

  every c: Char {
    if has_char(piece, c) {
      is_apostrophe(c) or not (unicode.is_letter(c) or unicode.is_digit(c))
    }
  }
}

// It has no space, and no punctuation but apostrophes and full stops.
spec fn is_unbroken(piece: [u8]) -> Bool {
  opaque

  every c: Char {
    if has_char(piece, c) { is_inside_word(c) or is_apostrophe(c) or c == '.' }
  }
}

spec fn is_one_number(piece: Str) -> Bool {
  opaque

  piece.size <= Size.max_items() and is_unbroken(piece.bytes) and not starts_with_letter(piece)
}

// Whether these are gaps and numbers by turns.
spec fn is_wordless(pieces: [Text]) -> Bool {
  opaque

  every at, piece in pieces {
    if at % 2 == 0 { is_gap(piece.bytes) } else { is_one_number(piece) }
  }
}

// What a line has after its last word.
spec data Tail { pieces: List<Text> }

// Whether the line is just these words, with only gaps and numbers around them.
spec fn fills_line(run: [Word], line: Str) -> Bool {
  opaque

  (every word in run { is_wordless(word.lead) }) and any tail: Tail {
    is_wordless(tail.pieces) and all_printed(run, tail.pieces) == unicode.trim(line).bytes
  }
}

// Whether these are the words of each line in turn, and no others.
spec fn fills_lines(found: [Word], lines: [Str]) -> Bool {
  last = lines.last() else return found.is_empty()
  any first in 0..=found.size {
    fills_lines(found[..first], lines[..lines.size - 1]) and fills_line(found[first..], last)
  }
}

// The word stands in a line of the text, and is only mid-sentence if it goes on from the word
// before it in that line.
spec fn is_read_rightly(found: [Word], at: Int, lines: [Str]) -> Bool {
  opaque

  0 <= at < found.size and any first in 0..=at {
    any end in at + 1..=found.size {
      (any line in lines { fills_line(found[first..end], line) })
        and (not found[at].is_mid_sentence
          or (first < at and goes_on(found[at].lead, found[at - 1].written)))
    }
  }
}

// Besides LF and CR LF, old Macs end a line with CR alone, and word processors with the others.
pub fn lines_of(text: Str) -> List<Str> {
  text.lines().flat_map(line => {
    unicode.split_where(
      line,
      c => c is '\r' | '\u{b}' | '\u{c}' | '\u{85}' | '\u{2028}' | '\u{2029}',
    )
  })
}

pub fn split(text: Str) -> List<Word> {
  // No word is lost or found twice.
  claim fills_lines(result, lines_of(text))

  claim every at in 0..result.size { is_read_rightly(result, at, lines_of(text)) }
  claim every word in result { is_doubted_rightly(word) }

  var found = List<Word>(), line_end = LineEnd.stops
  for done, line in lines_of(text) {
    // The words so far are just those of the lines so far.
    invariant fills_lines(found, lines_of(text)[..done])

    // A later line, even a heading, never changes the words before it.
    invariant every at in 0..found.size { is_read_rightly(found, at, lines_of(text)) }

    first = found.size
    spec earlier = found
    line_end = add_line(edit found, line, line_end)
    spec added = found
    if is_heading(line, found[first..]) {
      for edit word in found[first..] { word.is_mid_sentence = false }
    }

    proof fills_the_same(added[first..], found[first..], line)
    proof fills_one_more(earlier, found, lines_of(text), done)
    prove every at in 0..found.size { is_read_rightly(found, at, lines_of(text)) } by {
      if at < first { stays_read_rightly(earlier, found, at, lines_of(text)) }
    }
  }

  found
}

// Any line may begin a sentence, since titles, list items and verses often end without a full stop.
fn add_line(edit found: List<Word>, line: Str, last_line: LineEnd) -> LineEnd {
  from line
  claim (old found).is_prefix_of(found)
  claim every at in old found.size..found.size {
    if found[at].is_mid_sentence {
      at > old found.size and goes_on(found[at].lead, found[at - 1].written)
    }
  }

  claim every at in old found.size..found.size { is_doubted_rightly(found[at]) }
  claim fills_line(found[old found.size..], line)

  line_start = found.size
  var rest = unicode.trim(line), is_first = true, is_mid_sentence = false, follows_word = false
  var last_is_adjacent = false, last_is_inside = false
  spec var lead: List<Text> = []
  loop {
    invariant lead.size % 2 == 0 and is_wordless(lead)
    invariant if follows_word { lead.size == 0 and found.size > old found.size }
    invariant if is_mid_sentence {
      found.size > old found.size and goes_on(lead, found[found.size - 1].written)
    }

    invariant all_printed(found[old found.size..], lead) + rest.bytes == unicode.trim(line).bytes

    (gap, after_gap) = split_gap(rest)
    if after_gap.is_empty() {
      proof ends_line(found[old found.size..], Tail { pieces: lead + [gap] }, line)
      return end_of_line(gap, follows_word)
    }

    is_after_hyphen =
      ends_with_hyphen(gap) or (is_first and gap.is_empty() and last_line is :hyphen)
    (written, after_word) = if is_after_hyphen {
      split_word(after_gap)
    } else {
      split_compound(after_gap)
    }

    casing = casing_of(written)
    is_adjacent = if is_first {
      last_line is :runs_on | :hyphen and gap.is_empty()
    } else {
      follows_word and (is_one_hyphen(gap) or gap.chars.all(is_space))
    }

    is_joined = is_adjacent and not (is_first and casing is :capital)
    follows_title = follows_word and is_full_stop(gap) and ends_with_title(found, last_is_adjacent)
    is_in_doubt = gap.has(',')
      or not follows_word
      or (follows_title and last_is_inside and found.last()?.written is some("Dr" | "Prof"))
    is_mid_sentence = (is_mid_sentence and stays_in_sentence(gap)) or follows_title
    last_is_inside = is_mid_sentence or (is_first and last_line is not :stops)
    last_is_adjacent = is_adjacent
    may_follow_label = ends_with_two_spaces(gap)
      or (follows_word and is_label(found[line_start..]) and is_one_space(gap))
    prove if is_mid_sentence {
      found.size > old found.size and goes_on(lead + [gap], found[found.size - 1].written)
    }

    follows_word = not is_number(written)
    if follows_word {
      spec run = found[old found.size..]
      found.push(Word {
        written,
        spelling: spell(written),
        casing,
        is_mid_sentence,
        is_in_doubt,
        may_follow_label,
        is_joined,
        follows_hyphen: is_joined and is_after_hyphen,
        lead: proof_only(lead + [gap]),
      })

      proof prints_word(run, lead, gap, found[old found.size..])
      is_mid_sentence = true
      spec lead = []
    } else {
      proof stays_wordless(lead + [gap], written)
      proof prints_number(found[old found.size..], lead, gap, written)
      spec lead = lead + [gap] + [written]
    }

    rest = after_word
    is_first = false
  }
}

fn end_of_line(gap: Str, follows_word: Bool) -> LineEnd {
  if follows_word and gap.is_empty() { return :runs_on }
  if follows_word and is_one_hyphen(gap) { return :hyphen }
  if gap == "," { :pauses } else { :stops }
}

// Like split_word, but a single letter keeps a hyphen and the word after it, as in "T-shirt".
fn split_compound(text: Str) -> (Str, Str) {
  claim result.0.bytes + result.1.bytes == text.bytes
  claim is_unbroken(result.0.bytes) or starts_with_letter(result.0)

  (first, after) = split_word(text)
  (mark, size) = after.bytes.decode_char(0) else return (first, after)
  if not (is_hyphen(mark) and is_prefix_letter(first) and starts_with_letter(after[size..])) {
    return (first, after)
  }

  end = first.size + size + split_word(after[size..]).0.size
  (text[..end], text[end..])
}

// "a" and "I" are words themselves, so "I-I" is two.
fn is_prefix_letter(written: Str) -> Bool {
  spelling = spell(written)
  not is_number(written) and is_single_letter(spelling) and spelling is not "a" | "i"
}

// Splits off the word or number that `text` starts with. It keeps the apostrophe in "don't", and
// the inner full stop in "a.m." and "7a.m.". A footnote's number ends before the next word, as in
// "12The".
fn split_word(text: Str) -> (Str, Str) {
  claim result.0.bytes + result.1.bytes == text.bytes
  claim is_unbroken(result.0.bytes)

  (digits, after_digits) = split_while(text, c => unicode.is_digit(c) or is_invisible(c))
  if not digits.is_empty() and starts_like_sentence(after_digits) { return (digits, after_digits) }

  var size = 0, is_initials = starts_with_letter(text)
  loop {
    (part, after) = split_while(text[size..], is_inside_word)
    proof stays_unbroken(text, size, part)
    size += part.size
    is_initials = is_initials and part.size == 1
    (marks, beyond) = split_while(after, c => is_apostrophe(c) or c == '.')
    has_more = if marks == "." {
      (is_initials and starts_with_initial(beyond)) or is_inside_time(part, beyond)
    } else {
      marks.char_count() == 1 and starts_with_letter(beyond)
    }

    if not has_more { break }
    proof stays_unbroken(text, size, marks)
    size += marks.size
  }

  (text[..size], text[size..])
}

fn split_gap(text: Str) -> (Str, Str) {
  claim result.0.bytes + result.1.bytes == text.bytes and is_gap(result.0.bytes)

  split_while(text, c => not is_letter_or_digit(c))
}

// Like unicode.split_prefix_where, which claims nothing about what's in the prefix.
fn split_while(text: Str, test: pure fn(Char) -> Bool) -> (Str, Str) {
  from text
  claim result.0.bytes + result.1.bytes == text.bytes
  claim every c: Char {
    if has_char(result.0.bytes, c) { test(c) }
  }

  var size = 0
  for next in text.chars {
    invariant text[size..] == _rest

    if not test(next) { break }
    proof reads_one_more(text, size, next)
    size += next.utf8_size()
  }

  (text[..size], text[size..])
}

fn starts_with_letter(text: Str) -> Bool {
  text.bytes.decode_char(0) is some((c, _)) and unicode.is_letter(c)
}

// With a capital and then a small letter, after any opening quote.
fn starts_like_sentence(text: Str) -> Bool {
  (_, unquoted) = unicode.split_prefix_where(text, is_apostrophe)
  (first, size) = unquoted.bytes.decode_char(0) else return false
  (_, rest) = unicode.split_prefix_where(unquoted[size..], is_accent_or_invisible)
  unicode.is_upper(first)
    and rest.bytes.decode_char(0) is some((second, _))
    and unicode.is_lower(second)
}

fn starts_with_initial(text: Str) -> Bool {
  starts_with_letter(text) and unicode.split_prefix_where(text, is_inside_word).0.size == 1
}

// Whether a full stop between these is the inner one of "7a.m." or "9P.M.".
fn is_inside_time(before: Str, after: Str) -> Bool {
  spell(unicode.split_prefix_where(after, is_inside_word).0) == "m"
    and spell(before).char_list() is [.., digit, 'a' | 'p']
    and unicode.is_digit(digit)
}

fn is_number(written: Str) -> Bool { not starts_with_letter(written) }

fn is_one_hyphen(gap: Str) -> Bool {
  gap.bytes.decode_char(0) is some((c, size)) and size == gap.size and is_hyphen(c)
}

fn ends_with_hyphen(gap: Str) -> Bool {
  not unicode.split_suffix_where(gap, is_hyphen).1.is_empty()
}

// Names what can't begin a sentence, so that unfamiliar punctuation never makes a name. A quote
// closes speech if a space follows it, and then ends the sentence unless it has a comma or a
// semicolon. The empty gap in "1999Okafor" stands for a space.
fn stays_in_sentence(gap: Str) -> Bool {
  claim if result { is_inner_gap(gap) }

  (marks, spaces) = unicode.split_prefix_where(gap, c => not is_space(c))
  if spaces.is_empty() { return is_one_hyphen(gap) or gap is "" | "," | "/" }
  marks.chars.all(c => c is ',' | ';' | '"' | '”' | '\'' | '’' | 'ʼ')
    and (marks.is_empty() or marks.chars.any(c => c is ',' | ';'))
    and spaces.chars.all(is_space)
}

fn is_one_space(gap: Str) -> Bool { gap.char_count() == 1 and gap.chars.all(is_space) }

fn ends_with_two_spaces(gap: Str) -> Bool {
  unicode.split_suffix_where(gap, is_space).1.char_count() >= 2
}

// Whether a line's words so far are just one like "b", "TOM" or "Q1".
fn is_label(so_far: [Word]) -> Bool {
  so_far is [word] and (word.casing is :all_capitals or is_single_letter(word.spelling))
}

fn is_full_stop(gap: Str) -> Bool {
  gap.strip_prefix(".") is some(spaces) and spaces.chars.all(is_space)
}

// In "Elm Dr." or "the Prof." no name follows, and the full stop may well end the sentence. That's
// so even if the line wraps before the title.
fn ends_with_title(found: [Word], last_is_adjacent: Bool) -> Bool {
  claim if result {
    found.last() is some(last) and last.written is "Mr" | "Mrs" | "Ms" | "Dr" | "Prof"
  }

  last = found.last() else return false
  if not titles.has(last.written) { return false }
  before = found.get(found.size - 2) else return true
  is_street = last.written == "Dr" and before.is_mid_sentence and before.casing is :capital
  is_noun = before.spelling is "a" | "the" | "my" | "your" | "his" | "our" | "their"
  not (last_is_adjacent and (is_street or is_noun))
}

// Punctuation at the end, as in "Hello, Anna!", shows a sentence, unless the line is numbered or
// starts with #.
fn is_heading(line: Str, words: [Word]) -> Bool {
  (_, ending) = unicode.split_suffix_where(line, c => not is_letter_or_digit(c))
  is_marked = unicode.trim(line).get(0) is some('0'..='9' | '#')
  (is_marked or not ending.chars.any(c => c is '.' | '!' | ',' | ';'))
    and words.all(
      word => word.casing is not :lower
        or is_small_word(word.spelling)
        or linking_words.has(word.spelling)
    )
}
