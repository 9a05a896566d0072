// Chooses the fewest families that would unlock a text for a class.
import ./coverage { Percent, percent, reaches }
import ./knowledge { Knowledge }
import ./later { Later }
import ./profile { Group, Profile, Usage }

part proofs/short_list

// Whether a class would reach the target if it were also taught these families.
pub spec fn unlocks(chosen: [Group], text: Profile, knowledge: Knowledge, target: Percent) -> Bool {
  known = text.usages.sum(usage => {
    if knowledge.knows(usage.group) or chosen.has(usage.group) { usage.count } else { 0 }
  })

  reaches(known, text.word_count, target)
}

// It has nothing that the class knows, it unlocks the text, and no shorter list of any kind would.
pub spec fn is_shortest(
  list: [Usage],
  text: Profile,
  knowledge: Knowledge,
  target: Percent,
) -> Bool {
  (every usage in list { text.usages.has(usage) and not knowledge.knows(usage.group) })
    and unlocks(list.map(usage => usage.group), text, knowledge, target)
    and every other: List<Group> {
      if unlocks(other, text, knowledge, target) { other.size >= list.size }
    }
}

// Returns the families to teach, most useful first. No word is in two families, so taking the most
// frequent ones gives the shortest list. Only a course has later lessons.
pub fn choose(
  text: Profile,
  knowledge: Knowledge,
  target: Percent,
  later: Later = Later(),
) -> List<Usage> {
  require text.word_count > 0
  claim is_shortest(result, text, knowledge, target)

  // It repeats no family.
  claim result.all_distinct(usage => usage.group)

  // Teaching it unlocks the text, and stopping any sooner wouldn't.
  claim reaches(
    knowledge.words_known(text) + result.sum(usage => usage.count),
    text.word_count,
    target,
  )
  claim every size in 0..result.size {
    not reaches(
      knowledge.words_known(text) + result[..size].sum(usage => usage.count),
      text.word_count,
      target,
    )
  }

  // Nothing that's left out is more frequent than something in it.
  claim every other in text.usages {
    knowledge.knows(other.group)
      or result.has(other)
      or every usage in result { usage.count >= other.count }
  }

  unknown = most_useful_first(text.usages.filter(usage => not knowledge.is_known(usage)), later)
  var known = knowledge.known_count(text), size = 0
  while percent(known, text.word_count) < target {
    known += unknown[size].count
    size += 1
  }

  proof same_gain(unknown[..size].map(usage => usage.group), unknown, text, knowledge)
  proof gain_of_prefix(unknown, size)

  // This list gains just what the loop added up, and that reaches the target.
  prove unlocks(unknown[..size].map(usage => usage.group), text, knowledge, target)

  // A shorter list gains no more than this one without its last family, and that falls short.
  prove every other: List<Group> {
    if unlocks(other, text, knowledge, target) { other.size >= size }
  } by {
    // Any other list can only gain from the same unknown families.
    same_gain(other, unknown, text, knowledge)
    if other.size < size { no_choice_gains_more(other, unknown, size - 1) }
  }

  unknown[..size]
}

// Of two families that are equally frequent, the one that more later lessons have comes first.
// Failing that, the one on the easier list is likelier to come up again. After that, they stay in
// the order in which the reader meets them.
pub fn most_useful_first(usages: [Usage], later: Later = Later()) -> List<Usage> {
  claim is_permutation(result, usages) and is_most_frequent_first(result)

  usages.sorted_by(usage => {
    (-usage.count, -(later.get(usage.group) else 0), usage.level() is none, usage.level() else 0)
  })
}
