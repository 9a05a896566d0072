// Counts the words of a text by name and by family.
import ./families
import ./lexicon { Lexicon }
import ./lists { Family, Level }
import ./names { Given }
import ./phrases { Phrase }
import ./spelling { casing_of, plainly_typed, spell, without_contraction }
import ./words { Word }

// What a word is counted as.
pub type Group = name(Text) | family(Family)

// `forms` are the ways in which the text has it. A phrase's `count` is of words, not of uses.
pub data Usage { group: Group, count: Size, forms: Set<Text> }

pub fn Usage.is_name(self) -> Bool { @group is :name(_) }

pub fn Usage.headword(self) -> Text {
  match @group {
    :name(name) => as_shown(name, @forms)
    :family(family) => family.headword
  }
}

// Small letters sort after capitals, so a name is shown as "Anna" even if the text has "ANNA" too.
// A given name may be in capitals throughout, and then "ANNA'S" is shown as "ANNA".
fn as_shown(name: Str, forms: Set<Text>) -> Text {
  form = forms.keys().max() else panic("a usage has at least one form")
  is_only_in_capitals = forms.all(each => casing_of(each) is :all_capitals)
  has_contraction = spell(form) != name
  if is_only_in_capitals and has_contraction { form.cut_last('\'').0 } else { form }
}

// Names and unlisted families have none.
pub fn Usage.level(self) -> Level? {
  if @group is :family(family) { family.level } else { none }
}

pub fn word_count(usages: [Usage]) -> Int { usages.sum(usage => usage.count) }

pub type Profile {
  pub readonly word_count: Size,
  pub readonly usages: List<Usage>,
  pub readonly counted_as: ProofOnly<List<Group>>,  // for each word of the text, in order
}
  // Every word is counted once.
  claim @usages.sum(usage => usage.count) == @word_count and @counted_as.size == @word_count

  // Each name and family has one count, which is of its own words and no others.
  claim @usages.all_distinct(usage => usage.group)
  claim every usage in @usages { 0 < usage.count == @counted_as.count_of(usage.group) }
  claim every group in @counted_as { @usages.any(usage => usage.group == group) }

pub spec fn Profile.is_within(self, level_count: Int) -> Bool {
  every usage in @usages {
    if usage.group is :family(family) and family.level is some(level) { level < level_count }
  }
}

// How one word is counted.
data Reading { group: Group, form: Text }

// Whether the word at `at` is one of a run that spells a phrase, and is all counted for that
// phrase.
pub spec fn is_counted_in_phrase(groups: [Group], at: Int, text: [Word], lexicon: Lexicon) -> Bool {
  groups.get(at) is some(:family(family)) and any start in 0..=at {
    any end in at + 1..=min(text.size, groups.size) {
      phrases.spells(text[start..end], family, lexicon)
        and every other in start..end { groups[other] == groups[at] }
    }
  }
}

// Each name is counted at least once for a capital in the middle of a sentence, unless it's given
// and is no ordinary word. Any other word is counted in its own family, or for a phrase that it's
// part of.
pub spec fn is_counted_rightly(
  groups: [Group],
  at: Int,
  text: [Word],
  lexicon: Lexicon,
  given: Given,
) -> Bool {
  word = text.get(at) else return false
  match groups.get(at) {
    some(:name(name)) => name == word.bare()
      and word.casing is not :lower
      and ((given.has(name) and not names.is_ordinary(word, text, lexicon))
        or any other in 0..min(text.size, groups.size) {
          names.has_telling_capital(text[other], name, lexicon) and groups[other] == groups[at]
        })
    some(:family(family)) => families.belongs_to(word.spelling, family, lexicon)
      or is_counted_in_phrase(groups, at, text, lexicon)
    none => false
  }
}

// A word is counted as a name just if it's found to be one. Any other has the level of its phrase
// or of its listed family.
pub spec fn is_graded_rightly(
  group: Group,
  is_name: Bool,
  in_phrase: Phrase?,
  listed: Family?,
) -> Bool {
  match group {
    :name(_) => is_name
    :family(family) => not is_name
      and family.level
        == if in_phrase is some(phrase) { phrase.family.level } else { listed?.level }
  }
}

pub fn of(text: [Word], lexicon: Lexicon, given: Given) -> Profile {
  claim result.word_count == text.size
  claim every at in 0..text.size {
    is_counted_rightly(result.counted_as, at, text, lexicon, given)
  }

  // Outside names and phrases, a listed word is counted in the family that lists it.
  claim every at, word in text {
    if lexicon.lists.families.get(word.spelling) is some(listed) {
      result.counted_as[at] is :name(_)
        or result.counted_as[at] == :family(listed)
        or is_counted_in_phrase(result.counted_as, at, text, lexicon)
    }
  }

  // Names change no other word's level. A proof that compares two calls needs to know that these
  // searches return.
  claim phrases.find(text, lexicon) returns _
    and names.find(text, phrases.find(text, lexicon), lexicon, given) returns _
  claim every at in 0..text.size {
    is_graded_rightly(
      result.counted_as[at],
      names.find(text, phrases.find(text, lexicon), lexicon, given)[at],
      phrases.find(text, lexicon)[at],
      lexicon.listed_family(text[at].spelling),
    )
  }

  // No family has a level beyond the lists.
  claim result.is_within(lexicon.lists.levels.size)

  tally(read_each(text, lexicon, given))
}

// Giving names never decides whether an ordinary word is a name.
pub proof fn names_hide_no_ordinary_word(text: [Word], at: Int, lexicon: Lexicon, given: Given) {
  require 0 <= at < text.size
  claim if of(text, lexicon, Given()) returns without {
    if of(text, lexicon, given) returns named {
      if names.is_ordinary(text[at], text, lexicon) {
        (named.counted_as[at] is :name(_)) == (without.counted_as[at] is :name(_))
      }
    }
  }
}

fn tally(readings: [Reading]) -> Profile {
  claim result.counted_as == readings.map(reading => reading.group)

  spec groups = readings.map(reading => reading.group)
  var usages = Map<Group, Usage>()
  for at, reading in readings {
    invariant every group, usage in usages {
      usage.group == group and 0 < usage.count == groups[..at].count_of(group)
    }

    invariant every group in groups[..at] { usages.has(group) }

    edit usage = usages.get_or_insert_by(reading.group, () => {
      Usage { group: reading.group, count: 0, forms: Set() }
    })

    usage.count += 1
    usage.forms.add(reading.form)
  }

  Profile { word_count: readings.size, usages: usages.values(), counted_as: proof_only(groups) }
}

// A phrase comes before a name, so that a listed "United Kingdom" is vocabulary.
fn read_each(text: [Word], lexicon: Lexicon, given: Given) -> List<Reading> {
  // These repeat the claims of `of`, which can't be proved without them.
  claim result.size == text.size
  claim every at in 0..text.size {
    is_counted_rightly(result.map(reading => reading.group), at, text, lexicon, given)
  }

  claim phrases.find(text, lexicon) returns _
    and names.find(text, phrases.find(text, lexicon), lexicon, given) returns _
  claim every at in 0..text.size {
    is_graded_rightly(
      result[at].group,
      names.find(text, phrases.find(text, lexicon), lexicon, given)[at],
      phrases.find(text, lexicon)[at],
      lexicon.listed_family(text[at].spelling),
    )
  }

  in_phrase = phrases.find(text, lexicon)
  is_name = names.find(text, in_phrase, lexicon, given)
  var spellings = Set<Text>()
  for at, word in text {
    if in_phrase[at] is none and not is_name[at] { spellings.add(word.spelling) }
  }

  family_of = families.assign(spellings, lexicon)
  List.filled_by(text.size, at => {
    word = text[at]
    if in_phrase[at] is some(phrase) {
      Reading { group: :family(phrase.family), form: phrase.form }
    } else if is_name[at] {
      form = without_contraction(plainly_typed(word.written))
      Reading { group: :name(word.bare()), form }
    } else {
      Reading { group: :family(family_of[word.spelling]), form: word.spelling }
    }
  })
}
