// Tells whether teaching a family in one text also teaches a family in another.
import ./families
import ./lexicon { Lexicon }
import ./lists { Family }
import ./profile { Profile, Usage }

// A listed family teaches only itself. An unlisted one teaches another if a word of each would be
// in one family, were those two alone in a text. A name neither teaches nor is taught.
pub spec fn teaches(taught: Usage, other: Usage, lexicon: Lexicon) -> Bool {
  (:family(first), :family(second)) = (taught.group, other.group) else return false
  if first.level is not none or second.level is not none { return first == second }
  any word in taught.forms {
    any other_word in other.forms { families.are_akin(word, other_word, lexicon) }
  }
}

// One family teaches another just if they share a tag, so it can be looked up and not searched for.
pub type Tag = listed(Family) | stem(Text) | headword(Text)

pub fn tags(usage: Usage, lexicon: Lexicon) -> List<Tag> {
  :family(family) = usage.group else return []
  if family.level is not none { return [:listed(family)] }
  var found = List<Tag>()
  for word in usage.forms {
    found.push(:headword(families.own_headword(word, lexicon)))
    for stem in take lexicon.forms(word) { found.push(:stem(stem)) }
  }

  found
}

// The tags of each of a text's usages. Finding them is slow, so a course only does it once.
pub type TextTags = List<List<Tag>>

pub fn text_tags(text: Profile, lexicon: Lexicon) -> TextTags {
  text.usages.map(usage => tags(usage, lexicon))
}
