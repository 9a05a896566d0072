// The graded word lists.
import unicode
import ./entries { Entry }

const links = ascii_set(" -")

// The position of a list, where 0 is the easiest.
pub type Level = Size

// Words that a learner is taken to know together. One that no list holds has no level.
pub data Family { headword: Text, level: Level? }

pub type Lists {
  pub readonly levels: List<Grade> = [],
  pub readonly families: Map<Text, Family> = Map(),  // by the spelling of each word and phrase
  pub readonly with_capital: Set<Text> = Set(),      // spellings such as "english"
  // Spaces and hyphens cut a phrase into parts. For each first part, the most that a phrase has.
  most_parts: Map<Text, Int> = Map(),
  // The phrases that differ only in hyphens, in the order listed, by their spelling with spaces.
  alike: Map<Text, List<Text>> = Map(),
}
  claim every _, family in @families { family.level is some(level) and level < @levels.size }

pub data Grade { name: Text, family_count: Int }

pub fn Lists.new() -> Lists { Lists {} }

pub fn Lists.find_level(self, name: Str) -> Level? {
  @levels.find_where(grade => unicode.name_key(grade.name) == unicode.name_key(name))
}

// The most words that a phrase can have if it starts with this one, or none if no phrase can.
pub fn Lists.longest_phrase(self, first: Str) -> Int? { @most_parts.get(first.cut('-').0) }

// A list's space matches a space or a hyphen in the text. All else, even a hyphen, matches only
// itself.
pub spec fn matches(phrase: [u8], in_text: [u8]) -> Bool {
  opaque

  phrase.size == in_text.size and every at in 0..phrase.size {
    phrase[at] == in_text[at] or (phrase[at] == ' ' and in_text[at] == '-')
  }
}

// Looks up words that are spelled with the text's spaces and hyphens. Of the phrases that match,
// the one with the most hyphens wins, and then the first listed.
pub fn Lists.phrase_family(self, in_text: Str) -> Family? {
  claim if result is some(family) {
    any phrase, listed in @families { listed == family and matches(phrase.bytes, in_text.bytes) }
  }

  if not in_text.has('-') { return @families.get(in_text) }
  alike = try @alike.get(in_text.replace("-", " "))
  fitting = alike.filter(phrase => fits(phrase, in_text))
  @families[try fitting.max_by(phrase => phrase.count("-"))]
}

fn fits(phrase: Str, in_text: Str) -> Bool {
  require phrase.size == in_text.size

  for at, byte in phrase.bytes {
    if byte != in_text[at] and (byte, in_text[at]) is not (' ', '-') { return false }
  }

  true
}

spec fn are_on_one_line(spelling: Str, family: Family, entry: Entry) -> Bool {
  (any term in entry { term.spelling == spelling })
    and any head in entry { head.written == family.headword }
}

// Adds a list that's harder than all those before it.
pub fn Lists.add_level(edit self, name: Str, text: Str) {
  // A harder list never takes a word from an easier one.
  claim every spelling, family in old @families { @families.get(spelling) == family }

  // Every word that it reads is listed, and those that are new have this list's level.
  claim if succeeds {
    @levels.size == old @levels.size + 1 and every line in entries.lines(text) {
      every term in line.entry() { @families.has(term.spelling) }
    }
  }

  claim every spelling, family in @families {
    (old @families).has(spelling) or family.level == old @levels.size
  }

  // A new word is only ever put with a headword from its own line.
  claim if succeeds {
    every spelling, family in @families {
      (old @families).has(spelling)
        or any line in entries.lines(text) { are_on_one_line(spelling, family, line.entry()) }
    }
  }

  new_entries = entries.lines(text).map(line => line.entry())
  var family_count = 0
  for at, entry in new_entries {
    invariant every done in new_entries[..at] {
      every term in done { @families.has(term.spelling) }
    }

    invariant every spelling, family in @families {
      (old @families).has(spelling)
        or any other in new_entries { are_on_one_line(spelling, family, other) }
    }

    if add_family(edit @families, entry, @levels.size) { family_count += 1 }
    for term in entry {
      if term.has_capital { @with_capital.add(term.spelling) }

      // One word such as "X-ray" is a phrase too, where a line ends after its hyphen.
      if term.spelling.find_in(links) is not none {
        parts = term.spelling.split_in(links).list()
        edit most = @most_parts.get_or_insert(parts[0], 0)
        most = max(most, parts.size)
        @alike.get_or_insert(parts.join(" "), []).push_unique(term.spelling)
      }
    }
  }

  prove every at, line in entries.lines(text) { line.entry() == new_entries[at] }
  @levels.push(Grade { name, family_count })
}

// The first line that lists a word keeps it, and the rest of this line become a family. Returns
// false if there are none left.
fn add_family(edit families: Map<Text, Family>, entry: Entry, level: Level) -> Bool {
  claim every spelling, family in old families { families.get(spelling) == family }
  claim every spelling, family in families { (old families).has(spelling) or family.level == level }
  claim every term in entry {
    (old families).has(term.spelling)
      or (families.get(term.spelling) is some(family) and family.level == level)
  }

  claim every spelling, family in families {
    (old families).has(spelling) or are_on_one_line(spelling, family, entry)
  }

  head = entry.first_where(term => not families.has(term.spelling)) else return false
  family = Family { headword: head.written, level }
  for term in entry {
    if not families.has(term.spelling) { families[term.spelling] = family }
  }

  true
}
