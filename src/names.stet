// Decides which words of a text are likely to be names.
import ./lexicon { Lexicon }
import ./lists { Lists }
import ./phrases { Phrase }
import ./spelling { is_small_word }
import ./words { Word }

// The spellings of the names that the teacher gives.
pub type Given = Set<Text>

// The word is in a listed family, or the text also has it in lower case.
pub spec fn is_ordinary(word: Word, text: [Word], lexicon: Lexicon) -> Bool {
  lexicon.listed_family(word.spelling) is not none
    or lexicon.listed_family(word.bare()) is not none
    or any other in text { other.casing is :lower and other.bare() == word.bare() }
}

// The capital is in the middle of a sentence and after no label. If that's in doubt, the word is in
// no listed family.
pub spec fn has_telling_capital(word: Word, name: Str, lexicon: Lexicon) -> Bool {
  word.place is :mid_sentence | :in_doubt
    and word.casing is :capital
    and word.bare() == name
    and if word.place is :in_doubt {
      lexicon.listed_family(word.spelling) is none and lexicon.listed_family(name) is none
    }
}

pub spec fn is_given_with_capital(
  word: Word,
  text: [Word],
  given: Given,
  lexicon: Lexicon,
) -> Bool {
  word.casing is :capital | :all_capitals
    and given.has(word.bare())
    and can_be_name(word.bare(), lexicon.lists)
    and not is_ordinary(word, text, lexicon)
}

// Returns whether each word is a name, either because the text shows it or because it's given.
pub fn find(text: [Word], in_phrase: [Phrase?], lexicon: Lexicon, given: Given) -> List<Bool> {
  require in_phrase.size == text.size
  claim result.size == text.size
  claim every at in 0..text.size {
    result[at]
      == (find_shown(text, in_phrase, lower_case_words(text), lexicon)[at]
        or (in_phrase[at] is none and is_given_with_capital(text[at], text, given, lexicon)))
  }

  // Whatever is given, a capital at the start of a sentence never makes a name of an ordinary word.
  // Nor does one after a comma or a number, if the word is in a listed family.
  claim every at in 0..text.size {
    if result[at] and (is_ordinary(text[at], text, lexicon) or not given.has(text[at].bare())) {
      any other in 0..text.size {
        result[other] and has_telling_capital(text[other], text[at].bare(), lexicon)
      }
    }
  }

  // Whatever is given, a word in lower case, like "T-shirt" or in a listed phrase is no name.
  claim every at in 0..text.size {
    if text[at].casing is :lower or text[at].bare().has('-') or in_phrase[at] is not none {
      not result[at]
    }
  }

  in_lower_case = lower_case_words(text)
  is_shown = find_shown(text, in_phrase, in_lower_case, lexicon)
  List.filled_by(text.size, at => {
    is_shown[at] or (in_phrase[at] is none and is_given(text[at], given, in_lower_case, lexicon))
  })
}

fn lower_case_words(text: [Word]) -> Set<Text> {
  claim every bare: Text {
    result.has(bare) == any word in text { word.casing is :lower and word.bare() == bare }
  }

  var found = Set<Text>()
  for word in text {
    if word.casing is :lower { found.add(word.bare()) }
  }

  found
}

// Returns whether the text itself shows each word to be a name. A capital in the middle of a
// sentence shows one. Any other capital needs the text to show the same name elsewhere, and never
// to write it in lower case. A word of a listed phrase is no name, and shows none.
fn find_shown(
  text: [Word],
  in_phrase: [Phrase?],
  in_lower_case: Set<Text>,
  lexicon: Lexicon,
) -> List<Bool> {
  require in_phrase.size == text.size
  claim result.size == text.size

  var shown = Set<Text>()
  is_shown_at = List.filled_by(text.size, at => {
    in_phrase[at] is none and shows_name(text[at], in_lower_case, lexicon)
  })

  for at, word in text {
    invariant every name in shown {
      any other in 0..text.size {
        is_shown_at[other] and has_telling_capital(text[other], name, lexicon)
      }
    }

    invariant every name in shown { not name.has('-') }

    if is_shown_at[at] { shown.add(word.bare()) }
  }

  List.filled_by(text.size, at => {
    word = text[at]
    is_shown_at[at]
      or (in_phrase[at] is none
        and word.casing is not :lower
        and shown.has(word.bare())
        and not in_lower_case.has(word.bare()))
  })
}

// A word in all capitals may only be stressed, so it shows nothing. Nor does any word after a
// label, or an ordinary word where a sentence may have begun.
fn shows_name(word: Word, in_lower_case: Set<Text>, lexicon: Lexicon) -> Bool {
  if word.casing is not :capital { return false }
  is_telling = match word.place {
    :opening | :after_label => false
    :in_doubt => not is_ordinary_word(word, in_lower_case, lexicon)
    :mid_sentence => true
  }

  is_telling and can_be_name(word.bare(), lexicon.lists)
}

// A name that's also an ordinary word, as "Will" is, has to be shown by the text.
fn is_given(word: Word, given: Given, in_lower_case: Set<Text>, lexicon: Lexicon) -> Bool {
  word.casing is not :lower
    and given.has(word.bare())
    and can_be_name(word.bare(), lexicon.lists)
    and not is_ordinary_word(word, in_lower_case, lexicon)
}

// Claims use `is_ordinary` and the code uses this, so that a slip in one can't change both. A list
// may have "let's" without "let", and a table of endings may leave out 's.
fn is_ordinary_word(word: Word, in_lower_case: Set<Text>, lexicon: Lexicon) -> Bool {
  in_lower_case.has(word.bare())
    or lexicon.listed_family(word.spelling) is not none
    or lexicon.listed_family(word.bare()) is not none
}

// Words such as "T-shirt", "The" and "May" are never names.
fn can_be_name(bare: Str, lists: Lists) -> Bool {
  not bare.has('-') and not is_small_word(bare) and not takes_capital(bare, lists)
}

// English gives these a capital, but a learner still has to learn them.
const always_capital: Set<Text> = Set.of([
  "i", "monday", "tuesday", "wednesday", "thursday", "friday", "saturday", "sunday", "january",
  "february", "march", "april", "may", "june", "july", "august", "september", "october",
  "november", "december",
])

// A plural takes one if its singular does. No other ending comes off, or "Mayer" would be "May".
fn takes_capital(spelling: Str, lists: Lists) -> Bool {
  [("", ""), ("s", ""), ("ses", "s"), ("men", "man")].any(((ending, replacement)) => {
    stem = spelling.strip_suffix(ending) else return false
    singular = stem + replacement
    always_capital.has(singular) or lists.with_capital.has(singular)
  })
}
