// The kinds of character that words, and the gaps between them, are made of.
import unicode

pub fn is_letter_or_digit(c: Char) -> Bool {
  (unicode.is_letter(c) or unicode.is_digit(c)) and not is_apostrophe(c)
}

pub fn is_inside_word(c: Char) -> Bool { is_letter_or_digit(c) or is_accent_or_invisible(c) }

pub fn is_accent_or_invisible(c: Char) -> Bool {
  is_invisible(c) or unicode.category(c) is :nonspacing_mark
}

// Soft hyphens, joiners and the like. A space of no width still parts two words.
pub fn is_invisible(c: Char) -> Bool { unicode.category(c) is :format and c != '\u{200b}' }

// Between letters, keyboards and word processors give any of these for one.
pub fn is_apostrophe(c: Char) -> Bool { c is '\'' | '’' | 'ʼ' | '‘' | '´' | '`' | '′' | '＇' }

// A tab isn't one, since it parts the cells of a table.
pub fn is_space(c: Char) -> Bool { unicode.category(c) is :space_separator }

pub fn is_hyphen(c: Char) -> Bool { c is '-' | '\u{2010}' | '\u{2011}' }
