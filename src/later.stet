// Counts how many later lessons each family would help with.
import bitset { BitSet }
import ./profile { Group, Profile }
import ./teaching { Tag, TextTags }

// For each family of a lesson's text, how many later lessons have a family that it would teach.
pub type Later = Map<Group, Int>

// Works back from the last lesson, and notes which lessons have each tag.
pub fn counts(texts: [read Profile], tags: [TextTags]) -> List<Later> {
  var found = List.filled(texts.size, Later()), lessons_with = Map<Tag, BitSet>()
  for lesson, text in reverse texts {
    for at, usage in text.usages {
      found[lesson][usage.group] = count_with_any(tags[lesson][at], lessons_with)
    }

    for own in tags[lesson] {
      for tag in own {
        lessons_with.get_or_insert_by(tag, () => BitSet()).add(lesson)
      }
    }
  }

  found
}

// A lesson that has several of the tags counts once.
fn count_with_any(tags: [Tag], lessons_with: Map<Tag, BitSet>) -> Int {
  var found = BitSet()
  for tag in tags {
    if lessons_with.get(tag) is some(lessons) { found.add_all(lessons) }
  }

  found.count()
}
