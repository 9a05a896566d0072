// Finds where each gap, word and number of a line ends.
part of words

fn split_gap(text: Str) -> (Str, Str) {
  claim result.0.bytes + result.1.bytes == text.bytes and is_gap(result.0.bytes)

  split_while(text, c => not is_letter_or_digit(c))
}

// Like split_word, but a single letter keeps a hyphen and the word after it, as in "T-shirt".
fn split_compound(text: Str) -> (Str, Str) {
  claim result.0.bytes + result.1.bytes == text.bytes
  claim is_unbroken(result.0.bytes) or starts_with_letter(result.0)

  (first, after) = split_word(text)
  (mark, size) = after.bytes.decode_char(0) else return (first, after)
  if not (is_hyphen(mark) and is_prefix_letter(first) and starts_with_letter(after[size..])) {
    return (first, after)
  }

  end = first.size + size + split_word(after[size..]).0.size
  (text[..end], text[end..])
}

// "a" and "I" are words themselves, so "I-I" is two.
fn is_prefix_letter(written: Str) -> Bool {
  spelling = spell(written)
  not is_number(written) and is_single_letter(spelling) and spelling is not "a" | "i"
}

// Splits off the word or number that `text` starts with. It keeps the apostrophe in "don't", and
// the inner full stop in "a.m." and "7a.m.". A footnote's number ends before the next word, as in
// "12The".
fn split_word(text: Str) -> (Str, Str) {
  claim result.0.bytes + result.1.bytes == text.bytes
  claim is_unbroken(result.0.bytes)

  (digits, after_digits) = split_while(text, c => unicode.is_digit(c) or is_invisible(c))
  if not digits.is_empty() and starts_like_sentence(after_digits) { return (digits, after_digits) }

  var size = 0, is_initials = starts_with_letter(text)
  loop {
    (part, after) = split_while(text[size..], is_inside_word)
    proof stays_unbroken(text, size, part)
    size += part.size
    is_initials = is_initials and part.size == 1
    (marks, beyond) = split_while(after, c => is_apostrophe(c) or c == '.')
    has_more = if marks == "." {
      (is_initials and starts_with_initial(beyond)) or is_inside_time(part, beyond)
    } else {
      marks.char_count() == 1 and starts_with_letter(beyond)
    }

    if not has_more { break }
    proof stays_unbroken(text, size, marks)
    size += marks.size
  }

  (text[..size], text[size..])
}

// With a capital and then a small letter, after any opening quote.
fn starts_like_sentence(text: Str) -> Bool {
  (_, unquoted) = unicode.split_prefix_where(text, is_apostrophe)
  (first, size) = unquoted.bytes.decode_char(0) else return false
  (_, rest) = unicode.split_prefix_where(unquoted[size..], is_accent_or_invisible)
  unicode.is_upper(first)
    and rest.bytes.decode_char(0) is some((second, _))
    and unicode.is_lower(second)
}

fn starts_with_initial(text: Str) -> Bool {
  starts_with_letter(text) and unicode.split_prefix_where(text, is_inside_word).0.size == 1
}

// Whether a full stop between these is the inner one of "7a.m." or "9P.M.".
fn is_inside_time(before: Str, after: Str) -> Bool {
  spell(unicode.split_prefix_where(after, is_inside_word).0) == "m"
    and spell(before).char_list() is [.., digit, 'a' | 'p']
    and unicode.is_digit(digit)
}

// Like unicode.split_prefix_where, which claims nothing about what's in the prefix.
fn split_while(text: Str, test: pure fn(Char) -> Bool) -> (Str, Str) {
  from text
  claim result.0.bytes + result.1.bytes == text.bytes
  claim every c: Char {
    if has_char(result.0.bytes, c) { test(c) }
  }

  var size = 0
  for next in text.chars {
    invariant text[size..] == _rest

    if not test(next) { break }
    proof reads_one_more(text, size, next)
    size += next.utf8_size()
  }

  (text[..size], text[size..])
}

fn is_number(written: Str) -> Bool { not starts_with_letter(written) }

fn starts_with_letter(text: Str) -> Bool {
  text.bytes.decode_char(0) is some((c, _)) and unicode.is_letter(c)
}
