// Finds the family that a word belongs to.
import ./endings { Endings }
import ./irregular { Irregular }
import ./lists { Family, Lists }
import ./words

// Enough for "care-less-ness-es". A table whose endings lead in a circle needs some limit.
const max_endings = 3

pub data Lexicon { lists: Lists, endings: Endings, irregular: Irregular }

// Returns none if neither the word nor any base of it is listed.
pub fn Lexicon.listed_family(self, spelling: Str) -> Family? {
  // A listed word is never stripped down to another family.
  claim if @lists.families.has(spelling) { result == @lists.families.get(spelling) }

  for form in @forms(spelling) {
    if @lists.families.get(form) is some(family) { return family }
  }

  none
}

// Returns the word and then what it may be a form of, likeliest first. It takes off no more endings
// than it needs to reach a listed word.
pub fn Lexicon.forms(self, spelling: Str) -> List<Text> {
  claim if @lists.families.has(spelling) { result == [spelling] }

  var forms: List<Text> = [spelling], newest = 0
  if @lists.families.has(spelling) { return forms }
  for _ in 0..max_endings {
    bases = forms[newest..].flat_map(form => @bases(form))
    newest = forms.size
    for base in take bases { forms.push_unique(base) }
    if forms[newest..].any(form => @lists.families.has(form)) { break }
  }

  forms
}

// An irregular form has no ending to take off, so "better" doesn't come from "bet".
fn Lexicon.bases(self, spelling: Str) -> List<Text> {
  @irregular.bases.get(spelling)
    else @endings.stems(spelling).filter(stem => spelling.has('\'') or @takes_endings(stem))
}

// Small words and irregular forms only take contractions, as in "weren't". So "offer" doesn't come
// from "of", nor "bored" from "bear" by way of "bore".
fn Lexicon.takes_endings(self, stem: Str) -> Bool {
  not words.is_small_word(stem) and (@lists.families.has(stem) or not @irregular.bases.has(stem))
}
