// Remembers the families that a class has been taught.
import ./coverage
import ./entries { Ignored, Term }
import ./families
import ./knowledge { Knowledge }
import ./lexicon { Lexicon }
import ./lists { Level }
import ./phrases
import ./profile { Group, Profile, Usage }
import ./teaching { Tag, TextTags }
import ./words

part proofs/taught

pub type Taught {
  pub readonly lexicon: read Lexicon,
  pub readonly usages: ProofOnly<List<Usage>> = proof_only([]),  // all that's been added
  tags: Set<Tag> = Set(),
}
  claim every tag: Tag {
    @tags.has(tag) == any usage in @usages { teaching.has_tag(usage, tag, @lexicon) }
  }

pub fn Taught.new(lexicon: Lexicon) -> Taught { Taught { lexicon } }

pub fn Taught.add(edit self, usage: Usage) {
  claim identical(@usages, old @usages + [usage]) and identical(@lexicon, old @lexicon)

  @tags.extend(teaching.tags(usage, @lexicon))
  @usages = proof_only(@usages + [usage])
}

// Adds each word and phrase of a file that's written like a word list. Returns the phrases that
// aren't listed ones, and so teach nothing.
pub fn Taught.add_file(edit self, text: Str) -> List<Ignored> {
  claim identical(@lexicon, old @lexicon)

  // It adds what each of them stands for, and nothing else.
  claim if succeeds {
    identical(
      @usages,
      old @usages + entries.lines(text).flat_map(line => all_counted(line.entry(), @lexicon)),
    )
  }

  var unlisted = List<Ignored>()
  lines = entries.lines(text)
  for done, line in lines {
    invariant identical(
      @usages,
      old @usages + lines[..done].flat_map(each => all_counted(each.entry(), @lexicon)),
    )

    entry = line.entry()
    spec before = @usages
    for at, term in entry {
      invariant identical(@usages, before + all_counted(entry[..at], @lexicon))

      if counted_alone(term, @lexicon) is some(usage) {
        @add(usage)
      } else {
        unlisted.push(Ignored { line_number: line.number, written: term.written })
      }
    }
  }

  unlisted
}

spec fn all_counted(terms: [Term], lexicon: Lexicon) -> [Usage] {
  terms.filter_map(term => counted_alone(term, lexicon))
}

// How a word or phrase would be counted, alone in a text in lower case. Returns none for a phrase
// that isn't, as a whole, a listed one.
fn counted_alone(term: Term, lexicon: Lexicon) -> Usage? {
  claim term.is_phrase or result is not none
  claim if result is some(usage) {
    usage.forms.keys() == [term.spelling]
      and usage.group is :family(family)
      and if term.is_phrase {
        phrases.spells(words.split(term.written), family, lexicon)
      } else {
        families.belongs_to(term.spelling, family, lexicon)
      }
  }

  parts = words.split(term.written)
  forms = Set.of([term.spelling])
  family = if term.is_phrase {
    try phrases.whole(parts, lexicon)
  } else {
    families.assign(forms, lexicon)[term.spelling]
  }

  Usage { group: :family(family), count: parts.size, forms }
}

pub spec fn is_taught(usage: Usage, taught: [Usage], lexicon: Lexicon) -> Bool {
  any earlier in taught { teaching.teaches(earlier, usage, lexicon) }
}

// Beyond its lists, the class is credited with just the families that something taught teaches.
pub spec fn is_credited_rightly(
  knowledge: Knowledge,
  text: Profile,
  taught: [Usage],
  lexicon: Lexicon,
) -> Bool {
  every usage in text.usages {
    knowledge.taught.has(usage.group)
      == (not coverage.knows(knowledge.level, usage.group) and is_taught(usage, taught, lexicon))
  }
}

// What a class that knows the lists up to `level` now knows of a text.
pub fn Taught.knowledge(self, text: Profile, level: Level) -> Knowledge {
  claim result.level == level and is_credited_rightly(result, text, @usages, @lexicon)

  prove every usage in text.usages {
    if @tags.is_empty() { not is_taught(usage, @usages, @lexicon) }
  } by {
    finds_by_tags(self, usage)
  }

  if @tags.is_empty() { return Knowledge { level } }  // Finding a text's tags takes time.
  @knowledge_by_tags(text, teaching.text_tags(text, @lexicon), level)
}

pub fn Taught.knowledge_by_tags(self, text: Profile, tags: TextTags, level: Level) -> Knowledge {
  proved require teaching.are_text_tags(tags, text, @lexicon)
  claim result.level == level and is_credited_rightly(result, text, @usages, @lexicon)

  var taught = Set<Group>()
  for at, usage in text.usages {
    invariant every other, each in text.usages {
      taught.has(each.group)
        == (other < at
          and not coverage.knows(level, each.group)
          and is_taught(each, @usages, @lexicon))
    }

    proof finds_by_tags(self, usage)
    prove tags[at].any(tag => @tags.has(tag)) == is_taught(usage, @usages, @lexicon)
    if not coverage.is_known(usage, level) and tags[at].any(tag => @tags.has(tag)) {
      taught.add(usage.group)
    }
  }

  Knowledge { level, taught }
}
