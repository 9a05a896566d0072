// Finds the family that a word belongs to.
import ./endings { Endings }
import ./irregular { Irregular }
import ./lists { Family, Lists }
import ./spelling { is_small_word }

// Enough for "care-less-ness-es". A table whose endings lead in a circle needs some limit.
const max_endings = 3

pub data Lexicon { lists: Lists, endings: Endings, irregular: Irregular }

// Returns none if neither the word nor any base of it is listed.
pub fn Lexicon.listed_family(self, spelling: Str) -> Family? {
  // A listed word is never stripped down to another family.
  claim if @lists.families.has(spelling) { result == @lists.families.get(spelling) }

  // A form stops at the first listed word that's one step away, so "corners" stays with "corner".
  claim if not @lists.families.has(spelling)
      and @bases(spelling).first_where(base => @lists.families.has(base)) is some(base) {
    result == @lists.families.get(base)
  }

  claim match @forms(spelling).first_where(form => @lists.families.has(form)) {
    some(form) => result == @lists.families.get(form)
    none => result is none
  }

  for form in @forms(spelling) {
    if @lists.families.get(form) is some(family) { return family }
  }

  none
}

// Returns the word and then what it may be a form of, likeliest first. It takes off no more endings
// than it needs to reach a listed word.
pub fn Lexicon.forms(self, spelling: Str) -> List<Text> {
  claim if @lists.families.has(spelling) { result == [spelling] }
  claim result.first() == spelling
  claim if not @lists.families.has(spelling) {
    result.first_where(form => @lists.families.has(form))
        == @bases(spelling).first_where(base => @lists.families.has(base))
      or not @bases(spelling).any(base => @lists.families.has(base))
  }

  // Nothing is reached by way of a listed word.
  claim every form in result {
    form == spelling
      or any longer in result { not @lists.families.has(longer) and @bases(longer).has(form) }
  }

  var forms: List<Text> = [spelling], newest = 0
  if @lists.families.has(spelling) { return forms }
  for step in 0..max_endings {
    invariant every form in forms { not @lists.families.has(form) }
    invariant if step == 0 {
      forms == [spelling] and newest == 0
    } else {
      not @bases(spelling).any(base => @lists.families.has(base))
    }

    bases = forms[newest..].flat_map(form => {
      @bases(form).filter(base => not is_inner_plural(base, form, spelling))
    })

    newest = forms.size
    spec earlier = forms
    spec added = bases
    for at, base in take bases {
      invariant earlier.is_prefix_of(forms)
      invariant every form in forms { earlier.has(form) or added.has(form) }
      invariant forms.first_where(form => @lists.families.has(form))
        == added[..at].first_where(form => @lists.families.has(form))

      forms.push_unique(base)
    }

    prove if step == 0 { added == @bases(spelling) }
    prove every base in added {
      any longer in earlier { @bases(longer).has(base) }
    }

    if forms[newest..].any(form => @lists.families.has(form)) { break }
  }

  forms
}

// An irregular form has no ending to take off, so "better" doesn't come from "bet". A list's space
// matches a hyphen, so the word "e-mail" comes from a listed "e mail".
fn Lexicon.bases(self, spelling: Str) -> List<Text> {
  if spelling.has('-') {
    spaced = spelling.replace("-", " ")
    if @lists.families.has(spaced) { return [spaced] }
  }

  @irregular.bases.get(spelling)
    else @endings.stems(spelling).filter(stem => spelling.has('\'') or @takes_endings(stem))
}

// Only a contraction can follow a plural ending, so "teased" doesn't come from "tea" by way of
// "teas".
fn is_inner_plural(base: Str, form: Str, spelling: Str) -> Bool {
  form != spelling
    and (form.ends_with("es") or form.strip_suffix("s") == base)
    and not spelling.starts_with("{form}'")
    and not spelling.starts_with("{form}n't")
}

// Small words and irregular forms only take contractions, as in "weren't". So "offer" doesn't come
// from "of", nor "bored" from "bear" by way of "bore".
fn Lexicon.takes_endings(self, stem: Str) -> Bool {
  not is_small_word(stem) and (@lists.families.has(stem) or not @irregular.bases.has(stem))
}
