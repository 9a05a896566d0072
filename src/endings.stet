// The table of endings, and the rules of English spelling for taking one off.
import unicode
import ./entries
import ./spelling { spell }

data Ending { suffix: Text, replacement: Text }

pub type Endings { shortest_first: List<Ending> }

const vowels = ascii_set("aeiouy")

pub fn read(text: Str) -> Endings {
  rows = entries.lines(text).map(line => read_ending(line.text) else fail line.mistake(:bad_ending))
  Endings { shortest_first: rows.sorted_by(ending => ending.suffix.size) }
}

fn read_ending(line: Str) -> Ending? {
  (suffix, replacement) = line.cut_text("->")
  ending = Ending {
    suffix: try read_letters(suffix),
    replacement: try read_letters(replacement else ""),
  }

  if ending.suffix.is_empty() { none } else { ending }
}

// Dictionaries write an ending with a dash before it, so that's allowed.
fn read_letters(text: Str) -> Text? {
  letters = spell(unicode.trim(text).trim_prefix("-"))
  if letters.chars.all(c => unicode.is_letter(c) or c == '\'') { letters } else { none }
}

// Returns what a word could be without one ending. Shorter endings come first, so "corners" gives
// "corner" before "corn".
pub fn Endings.stems(self, spelling: Str) -> List<Text> {
  var stems = List<Text>()
  for ending in @shortest_first {
    rest = spelling.strip_suffix(ending.suffix) else continue
    if not is_enough_left(rest, ending) { continue }
    if not ending.replacement.is_empty() {
      stems.push(rest + ending.replacement)
      continue
    }

    if ending.suffix == "es" and not takes_es(rest) { continue }
    if can_take(rest, ending.suffix) { stems.push(rest) }
    if starts_with_vowel(ending.suffix) and undoubled(rest) is some(stem) { stems.push(stem) }
  }

  stems
}

// Keeps "as" from "a", and "wing" from "we", but allows "I'm" and "tries". A plural such as "TVs"
// needs no vowel, though "Mrs" isn't one.
fn is_enough_left(rest: Str, ending: Ending) -> Bool {
  if rest.is_empty() { return false }
  if ending.suffix.starts_with("'") or ending.replacement is not "" | "e" { return true }
  if ending.suffix == "s" and rest.size >= 2 { return rest != "mr" }
  rest.size + ending.replacement.size >= 2 and rest.find_in(vowels) is not none
}

// Whether English would add this ending with no change to the stem. It wouldn't write "hiss" for
// "his", "bees" for "be" or "caring" for "car".
fn can_take(stem: Str, suffix: Str) -> Bool {
  if stem.ends_with("s") and suffix is "s" | "es" { return suffix == "es" }
  if stem.ends_with("e") and suffix.starts_with("e") { return false }
  not (starts_with_vowel(suffix) and doubles_its_consonant(stem))
}

// Other words take a plain s, so "skies" isn't from "ski".
fn takes_es(stem: Str) -> Bool {
  ["s", "x", "z", "ch", "sh", "o"].any(end => stem.ends_with(end))
}

// True of a single syllable that ends in one vowel and one consonant, such as "hop".
fn doubles_its_consonant(stem: Str) -> Bool {
  stem.find_in(vowels) == stem.size - 2
    and stem.bytes.last() is some(last)
    and is_consonant(last)
    and last is not 'w' | 'x'
}

// Turns the "hopp" of "hopping" into "hop".
fn undoubled(rest: Str) -> Str? {
  last = try rest.bytes.last()
  if is_consonant(last) and rest.get(rest.size - 2) == last { rest[..rest.size - 1] } else { none }
}

fn is_consonant(byte: u8) -> Bool { byte.is_letter() and not vowels.has(byte) }

fn starts_with_vowel(suffix: Str) -> Bool { suffix.find_in(vowels) == 0 }
