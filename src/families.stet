// Sorts the words of one text into families, including those that no list holds.
import ./lexicon { Lexicon }
import ./lists { Family }
import ./spelling { without_contraction }

// A word belongs to the family that lists it, or else to that of its nearest listed base. Failing
// that it's unlisted, and its family never bears the name of a listed word, which a class may know.
pub spec fn belongs_to(spelling: Str, family: Family, lexicon: Lexicon) -> Bool {
  opaque

  if lexicon.lists.families.get(spelling) is some(listed) { return family == listed }
  if lexicon.listed_family(spelling) is some(listed) { return family == listed }
  family.level is none and not lexicon.lists.families.has(family.headword)
}

// Returns the family of each spelling. Unlisted words are one family if they share a stem, as
// "wandered" and "wandering" do.
pub fn assign(spellings: Set<Text>, lexicon: Lexicon) -> Map<Text, Family> {
  claim every spelling, family in result { belongs_to(spelling, family, lexicon) }

  // A word's level doesn't depend on the other words.
  claim every spelling, family in result { family.level == lexicon.listed_family(spelling)?.level }

  var families = Map<Text, Family>(), headwords_by_stem = Map<Text, Text>()
  for spelling in spellings.keys().sorted_by(spelling => (spelling.size, spelling[..])) {
    invariant every _, headword in headwords_by_stem { not lexicon.lists.families.has(headword) }

    families[spelling] = lexicon.listed_family(spelling) else Family {
      headword: join_unlisted(edit headwords_by_stem, spelling, lexicon),
      level: none,
    }
  }

  families
}

// Whether two unlisted words would be one family, were they alone in a text.
pub spec fn are_akin(first: Str, second: Str, lexicon: Lexicon) -> Bool {
  own_headword(first, lexicon) == own_headword(second, lexicon)
    or any stem in lexicon.forms(first) { lexicon.forms(second).has(stem) }
}

// Returns the headword of the family that the word joins or starts.
fn join_unlisted(edit headwords_by_stem: Map<Text, Text>, spelling: Str, lexicon: Lexicon) -> Text {
  forms = lexicon.forms(spelling)
  headword: Text = if forms.first_where(form => headwords_by_stem.has(form)) is some(stem) {
    headwords_by_stem[stem]
  } else {
    own_headword(spelling, lexicon)
  }

  for form in forms {
    if not headwords_by_stem.has(form) { headwords_by_stem[form] = headword }
  }

  headword
}

// Names the family that an unlisted word starts. A stem may be no word at all, so a family is named
// after its shortest word, unless the table of irregular forms knows better.
pub fn own_headword(spelling: Str, lexicon: Lexicon) -> Text {
  bare = without_contraction(spelling)
  base: Text = lexicon.irregular.bases.get(bare)?.first() else bare

  // If the teacher's endings leave out 's, then "cat's" is unlisted though "cat" is listed.
  if lexicon.lists.families.has(base) { spelling } else { base }
}
