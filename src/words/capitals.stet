// Works out where a word stands among sentences, titles, labels and headings.
part of words

// Where a word stands, which decides what a capital on it shows.
pub type Place =
  | opening      // where a sentence may begin, or in a heading, so any word could have a capital
  | after_label  // after what may be a label, as in "TOM Climb", though no punctuation says so
  | in_doubt     // after a comma, a number or a title, where a sentence sometimes begins
  | mid_sentence

// What a full stop would do after a word. It ends the sentence unless that word is a title.
type FullStop = ends_sentence | may_end_sentence | leads_to_name

// The place of the word after this gap, given its line's words so far. Whether the line is a
// heading can only be told once it ends.
fn place_after(behind: Behind, gap: Str, so_far: [Word]) -> Place {
  if not is_in_sentence(behind, gap) { return :opening }
  if is_after_label(behind, gap, so_far) { return :after_label }
  if is_in_doubt(behind, gap) { :in_doubt } else { :mid_sentence }
}

// Any line may begin a sentence, since headings, list items and verses often end without a full
// stop.
fn is_in_sentence(behind: Behind, gap: Str) -> Bool {
  match behind {
    :line_break(_) => false
    :word(:ends_sentence) => stays_in_sentence(gap)
    :word(:may_end_sentence | :leads_to_name) => is_full_stop(gap) or stays_in_sentence(gap)
    :number(was_in_sentence) => was_in_sentence and stays_in_sentence(gap)
  }
}

// Names what can't begin a sentence, so that unfamiliar punctuation never makes a name. A quote
// closes speech if a space follows it, and then ends the sentence unless it has a comma or a
// semicolon. The empty gap in "1999Okafor" stands for a space.
fn stays_in_sentence(gap: Str) -> Bool {
  claim if result { is_inner_gap(gap) }

  (marks, spaces) = unicode.split_prefix_where(gap, c => not is_space(c))
  if spaces.is_empty() { return is_one_hyphen(gap) or gap is "" | "," | "/" }
  marks.chars.all(c => c is ',' | ';' | '"' | '”' | '\'' | '’' | 'ʼ')
    and (marks.is_empty() or marks.chars.any(c => c is ',' | ';'))
    and spaces.chars.all(is_space)
}

fn is_in_doubt(behind: Behind, gap: Str) -> Bool {
  gap.has(',') or behind is :number(_) or (behind is :word(:may_end_sentence) and is_full_stop(gap))
}

fn is_full_stop(gap: Str) -> Bool {
  gap.strip_prefix(".") is some(spaces) and spaces.chars.all(is_space)
}

// `behind` and `gap` are what came before the word. Dr. and Prof. can end a sentence that they
// don't open, as in "Thanks, Prof.".
fn full_stop_after(word: Word, behind: Behind, gap: Str, earlier: [Word]) -> FullStop {
  if word.written is not "Mr" | "Mrs" | "Ms" | "Dr" | "Prof" { return :ends_sentence }
  if is_side_by_side(behind, gap) and earlier.last() is some(before) and is_noun(word, before) {
    return :ends_sentence
  }

  is_wrapped = behind is :line_break(:runs_on | :hyphen | :pauses)
  opens_sentence = word.place is :opening and not is_wrapped
  if word.written is "Dr" | "Prof" and not opens_sentence {
    :may_end_sentence
  } else {
    :leads_to_name
  }
}

// In "Elm Dr." or "the Prof." no name follows.
fn is_noun(title: Word, before: Word) -> Bool {
  is_street = title.written == "Dr" and before.place is not :opening and before.casing is :capital
  is_street or before.spelling is "a" | "the" | "my" | "your" | "his" | "our" | "their"
}

fn is_after_label(behind: Behind, gap: Str, so_far: [Word]) -> Bool {
  ends_with_two_spaces(gap) or (behind is :word(_) and is_label(so_far) and is_one_space(gap))
}

// Whether a line's words so far are just one like "b", "TOM" or "Q1".
fn is_label(so_far: [Word]) -> Bool {
  so_far is [word] and (word.casing is :all_capitals or is_single_letter(word.spelling))
}

fn is_one_space(gap: Str) -> Bool { gap.char_count() == 1 and gap.chars.all(is_space) }

fn ends_with_two_spaces(gap: Str) -> Bool {
  unicode.split_suffix_where(gap, is_space).1.char_count() >= 2
}

// A heading may leave these in lower case too.
const linking_words: Set<Text> = Set.of([
  "above", "across", "after", "against", "along", "among", "around", "before", "behind", "below",
  "beneath", "beside", "between", "beyond", "down", "during", "inside", "near", "off", "onto",
  "out", "outside", "over", "per", "than", "through", "throughout", "toward", "towards", "under",
  "until", "up", "upon", "versus", "via", "vs", "within", "without",
])

// Punctuation at the end, as in "Hello, Anna!", shows a sentence, unless the line is numbered or
// starts with #.
fn is_heading(line: Str, words: [Word]) -> Bool {
  (_, ending) = unicode.split_suffix_where(line, c => not is_letter_or_digit(c))
  is_marked = unicode.trim(line).get(0) is some('0'..='9' | '#')
  (is_marked or not ending.chars.any(c => c is '.' | '!' | ',' | ';'))
    and words.all(
      word => word.casing is not :lower
        or is_small_word(word.spelling)
        or linking_words.has(word.spelling)
    )
}
