// Remembers the families that a class has been taught.
import ./coverage
import ./entries { Term }
import ./families
import ./knowledge { Knowledge }
import ./lexicon { Lexicon }
import ./lists { Level }
import ./phrases
import ./profile { Profile, Usage }
import ./teaching { Tag, TextTags }
import ./words

pub type Taught { pub readonly lexicon: read Lexicon, tags: Set<Tag> = Set() }

// A phrase of a taught file that isn't a listed one, and so teaches nothing.
pub data UnlistedPhrase { line_number: Int, written: Text }

pub fn Taught.new(lexicon: Lexicon) -> Taught { Taught { lexicon } }

pub fn Taught.add(edit self, usage: Usage) { @tags.extend(teaching.tags(usage, @lexicon)) }

// Adds each word and phrase of a file that's written like a word list.
pub fn Taught.add_file(edit self, text: Str) -> List<UnlistedPhrase> {
  var unlisted = List<UnlistedPhrase>()
  for line in entries.lines(text) {
    for term in line.entry() {
      if counted_alone(term, @lexicon) is some(usage) {
        @add(usage)
      } else {
        unlisted.push(UnlistedPhrase { line_number: line.number, written: term.written })
      }
    }
  }

  unlisted
}

// How a word or phrase would be counted, alone in a text in lower case. Returns none for a phrase
// that isn't, as a whole, a listed one.
fn counted_alone(term: Term, lexicon: Lexicon) -> Usage? {
  parts = words.split(term.written)
  forms = Set.of([term.spelling])
  family = if term.is_phrase {
    phrase = try phrases.find(parts, lexicon)[0]
    if phrase.form != term.spelling { return none }
    phrase.family
  } else {
    families.assign(forms, lexicon)[term.spelling]
  }

  Usage { group: :family(family), count: parts.size, forms }
}

// What a class that knows the lists up to `level` now knows of a text.
pub fn Taught.knowledge(self, text: Profile, level: Level) -> Knowledge {
  if @tags.is_empty() { return Knowledge { level } }  // Finding a text's tags takes time.
  @knowledge_by_tags(text, teaching.text_tags(text, @lexicon), level)
}

pub fn Taught.knowledge_by_tags(self, text: Profile, tags: TextTags, level: Level) -> Knowledge {
  var class = Knowledge { level }
  for at, usage in text.usages {
    if not coverage.is_known(usage, level) and tags[at].any(tag => @tags.has(tag)) {
      class.taught.add(usage.group)
    }
  }

  class
}
