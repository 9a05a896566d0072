// Works out where a word stands among sentences, titles, labels and headings.
part of words

// Where a word stands, which decides what a capital on it shows.
pub type Place =
  | opening      // where a sentence may begin, or in a heading, so any word could have a capital
  | after_label  // after what may be a label, as in "TOM Climb", though no punctuation says so
  | in_doubt     // after a comma, a number or a title, where a sentence sometimes begins
  | mid_sentence

// A heading may leave these in lower case too.
const linking_words: Set<Text> = Set.of([
  "above", "across", "after", "against", "along", "among", "around", "before", "behind", "below",
  "beneath", "beside", "between", "beyond", "down", "during", "inside", "near", "off", "onto",
  "out", "outside", "over", "per", "than", "through", "throughout", "toward", "towards", "under",
  "until", "up", "upon", "versus", "via", "vs", "within", "without",
])

// The full stop after one of these needn't end a sentence.
const titles: Set<Text> = Set.of(["Mr", "Mrs", "Ms", "Dr", "Prof"])

// Names what can't begin a sentence, so that unfamiliar punctuation never makes a name. A quote
// closes speech if a space follows it, and then ends the sentence unless it has a comma or a
// semicolon. The empty gap in "1999Okafor" stands for a space.
fn stays_in_sentence(gap: Str) -> Bool {
  claim if result { is_inner_gap(gap) }

  (marks, spaces) = unicode.split_prefix_where(gap, c => not is_space(c))
  if spaces.is_empty() { return is_one_hyphen(gap) or gap is "" | "," | "/" }
  marks.chars.all(c => c is ',' | ';' | '"' | '”' | '\'' | '’' | 'ʼ')
    and (marks.is_empty() or marks.chars.any(c => c is ',' | ';'))
    and spaces.chars.all(is_space)
}

// Whether a line's words so far are just one like "b", "TOM" or "Q1".
fn is_label(so_far: [Word]) -> Bool {
  so_far is [word] and (word.casing is :all_capitals or is_single_letter(word.spelling))
}

fn is_one_space(gap: Str) -> Bool { gap.char_count() == 1 and gap.chars.all(is_space) }

fn ends_with_two_spaces(gap: Str) -> Bool {
  unicode.split_suffix_where(gap, is_space).1.char_count() >= 2
}

fn is_full_stop(gap: Str) -> Bool {
  gap.strip_prefix(".") is some(spaces) and spaces.chars.all(is_space)
}

// In "Elm Dr." or "the Prof." no name follows, and the full stop may well end the sentence. That's
// so even if the line wraps before the title.
fn ends_with_title(found: [Word], last_is_adjacent: Bool) -> Bool {
  claim if result {
    found.last() is some(last) and last.written is "Mr" | "Mrs" | "Ms" | "Dr" | "Prof"
  }

  last = found.last() else return false
  if not titles.has(last.written) { return false }
  before = found.get(found.size - 2) else return true
  is_street = last.written == "Dr" and before.place is not :opening and before.casing is :capital
  is_noun = before.spelling is "a" | "the" | "my" | "your" | "his" | "our" | "their"
  not (last_is_adjacent and (is_street or is_noun))
}

// Punctuation at the end, as in "Hello, Anna!", shows a sentence, unless the line is numbered or
// starts with #.
fn is_heading(line: Str, words: [Word]) -> Bool {
  (_, ending) = unicode.split_suffix_where(line, c => not is_letter_or_digit(c))
  is_marked = unicode.trim(line).get(0) is some('0'..='9' | '#')
  (is_marked or not ending.chars.any(c => c is '.' | '!' | ',' | ';'))
    and words.all(
      word => word.casing is not :lower
        or is_small_word(word.spelling)
        or linking_words.has(word.spelling)
    )
}
