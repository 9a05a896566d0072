// How one word is spelled, whatever stands around it and however it was typed.
import unicode
import ./characters { is_apostrophe, is_hyphen, is_invisible, is_letter_or_digit }

pub type Casing = lower | capital | all_capitals

// These take no endings, and stay in lower case even in a heading.
const small_words: Set<Text> = Set.of([
  "a", "about", "an", "and", "as", "at", "but", "by", "for", "from", "in", "into", "nor", "of",
  "on", "or", "the", "to", "with",
])

// NFKC joins accents to their letters, and undoes the ligatures in text that came from a PDF.
pub fn spell(written: Str) -> Text {
  if written.is_ascii() and not written.has('`') { return written.lower_ascii() }
  unicode.lower(unicode.nfkc(plainly_typed(written)))
}

// Gives a word plain apostrophes and hyphens, and leaves out its invisible marks.
pub fn plainly_typed(written: Str) -> Text {
  var plain = ""
  for c in written.chars {
    if not is_invisible(c) {
      plain.push_char(if is_apostrophe(c) { '\'' } else if is_hyphen(c) { '-' } else { c })
    }
  }

  plain
}

// Turns "Anna's" and "Anna'll" into "Anna", but leaves "O'Brien" whole.
pub fn without_contraction(spelling: Str) -> Str {
  (before, after) = spelling.cut_last('\'')
  if after is some("s" | "d" | "m" | "ll" | "re" | "ve") { before } else { spelling }
}

// "DVDs" and "DVD's" are in capitals, as "DVD" is.
pub fn casing_of(written: Str) -> Casing {
  if not (written.bytes.decode_char(0) is some((c, _)) and unicode.is_upper(c)) { return :lower }
  plain = plainly_typed(written)
  stem = without_contraction(plain).trim_suffix("s")
  is_shouted = stem.char_count() > 1 and not stem.chars.any(unicode.is_lower)
  if is_shouted { :all_capitals } else { :capital }
}

pub fn is_small_word(spelling: Str) -> Bool { small_words.has(spelling) }

pub fn is_single_letter(spelling: Str) -> Bool {
  spelling.char_list().count(is_letter_or_digit) == 1
}
