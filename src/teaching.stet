// Tells whether teaching a family in one text also teaches a family in another.
import ./families
import ./lexicon { Lexicon }
import ./lists { Family }
import ./profile { Profile, Usage }

part proofs/teaching

// A listed family teaches only itself. An unlisted one teaches another if a word of each would be
// in one family, were those two alone in a text. A name neither teaches nor is taught.
pub spec fn teaches(taught: Usage, other: Usage, lexicon: Lexicon) -> Bool {
  opaque

  (:family(first), :family(second)) = (taught.group, other.group) else return false
  if first.level is not none or second.level is not none { return first == second }
  any word in taught.forms {
    any other_word in other.forms { families.are_akin(word, other_word, lexicon) }
  }
}

// One family teaches another just if they share a tag, so it can be looked up and not searched for.
pub type Tag = listed(Family) | stem(Text) | headword(Text)

pub spec fn has_tag(usage: Usage, tag: Tag, lexicon: Lexicon) -> Bool {
  opaque

  :family(family) = usage.group else return false
  if family.level is not none { return tag == :listed(family) }
  any word in usage.forms { is_tag_of_word(tag, word, lexicon) }
}

spec fn is_tag_of_word(tag: Tag, word: Str, lexicon: Lexicon) -> Bool {
  match tag {
    :listed(_) => false
    :stem(stem) => lexicon.forms(word).has(stem)
    :headword(headword) => headword == families.own_headword(word, lexicon)
  }
}

pub spec fn are_tags_of(found: [Tag], usage: Usage, lexicon: Lexicon) -> Bool {
  every tag: Tag { found.has(tag) == has_tag(usage, tag, lexicon) }
}

pub fn tags(usage: Usage, lexicon: Lexicon) -> List<Tag> {
  claim are_tags_of(result, usage, lexicon)

  :family(family) = usage.group else return []
  if family.level is not none { return [:listed(family)] }
  var found = List<Tag>()
  for word in usage.forms {
    invariant every tag: Tag {
      found.has(tag)
        == any done in usage.forms { not _rest.has(done) and is_tag_of_word(tag, done, lexicon) }
    }

    found.push(:headword(families.own_headword(word, lexicon)))
    for stem in take lexicon.forms(word) { found.push(:stem(stem)) }
  }

  found
}

// The tags of each of a text's usages. Finding them is slow, so a course only does it once.
pub type TextTags = List<List<Tag>>

pub spec fn are_text_tags(found: TextTags, text: Profile, lexicon: Lexicon) -> Bool {
  found.size == text.usages.size
    and every at, usage in text.usages { are_tags_of(found[at], usage, lexicon) }
}

pub fn text_tags(text: Profile, lexicon: Lexicon) -> TextTags {
  claim are_text_tags(result, text, lexicon)

  text.usages.map(usage => tags(usage, lexicon))
}
