// Decides which words of a text are likely to be names.
import ./lexicon { Lexicon }
import ./lists { Lists }
import ./words { Word }

// English gives these a capital, but a learner still has to learn them.
const always_capital: Set<Text> = Set.of([
  "i", "monday", "tuesday", "wednesday", "thursday", "friday", "saturday", "sunday", "january",
  "february", "march", "april", "may", "june", "july", "august", "september", "october",
  "november", "december",
])

// Returns whether each word is a name. A capital in the middle of a sentence shows one. Any other
// capital needs the text to show the same name elsewhere, and never to write it in lower case.
pub fn find(text: [Word], lexicon: Lexicon) -> List<Bool> {
  claim result.size == text.size

  // A capital at the start of a sentence never makes a word a name by itself.
  claim every at in 0..text.size {
    if result[at] {
      any other in 0..text.size {
        result[other] and is_capital_mid_sentence(text[other], text[at].bare())
      }
    }
  }

  claim every at in 0..text.size {
    if text[at].casing is :lower { not result[at] }
  }

  var shown = Set<Text>(), in_lower_case = Set<Text>()
  for word in text {
    if word.casing is :lower { in_lower_case.add(word.bare()) }
  }

  for word in text {
    invariant every name in shown {
      any other in text {
        is_capital_mid_sentence(other, name) and shows_name(other, in_lower_case, lexicon)
      }
    }

    if shows_name(word, in_lower_case, lexicon) { shown.add(word.bare()) }
  }

  text.map(word => {
    shows_name(word, in_lower_case, lexicon)
      or (word.casing is not :lower
        and shown.has(word.bare())
        and not in_lower_case.has(word.bare()))
  })
}

pub spec fn is_capital_mid_sentence(word: Word, name: Str) -> Bool {
  word.is_mid_sentence and word.casing is :capital and word.bare() == name
}

// A word in all capitals may only be stressed, so it shows nothing. Nor does an ordinary word where
// a sentence may have begun.
fn shows_name(word: Word, in_lower_case: Set<Text>, lexicon: Lexicon) -> Bool {
  if not word.is_mid_sentence or word.casing is not :capital { return false }
  bare = word.bare()
  if word.is_in_doubt and (in_lower_case.has(bare) or lexicon.listed_family(bare) is not none) {
    return false
  }

  not words.is_small_word(bare) and not takes_capital(bare, lexicon.lists)
}

// A plural takes one if its singular does. No other ending comes off, or "Mayer" would be "May".
fn takes_capital(spelling: Str, lists: Lists) -> Bool {
  [("", ""), ("s", ""), ("ses", "s"), ("men", "man")].any(((ending, replacement)) => {
    stem = spelling.strip_suffix(ending) else return false
    singular = stem + replacement
    always_capital.has(singular) or lists.with_capital.has(singular)
  })
}
