// Why a reader knows at least as much of a text once names are given.
part of coverage

// A name stays a name, and any other word becomes one or keeps its level.
proof fn stays_known(text: [Word], lexicon: Lexicon, given: Given, at: Int, level: Level) {
  require 0 <= at < text.size
  claim if profile.of(text, lexicon, Given()) returns without {
    if profile.of(text, lexicon, given) returns named {
      if knows(level, without.counted_as[at]) { knows(level, named.counted_as[at]) }
    }
  }

  if profile.of(text, lexicon, Given()) returns without {
    if profile.of(text, lexicon, given) returns named {
      in_phrase = phrases.find(text, lexicon)
      prove if names.find(text, in_phrase, lexicon, Given())[at] {
        names.find(text, in_phrase, lexicon, given)[at]
      }

      prove if without.counted_as[at] is :name(_) { named.counted_as[at] is :name(_) }
    }
  }
}

// Adding up the known names and families is the same as counting the known words.
proof fn knows_word_by_word(text: Profile, level: Level) {
  claim words_known(text, level) == text.counted_as.count(group => knows(level, group))

  adds_up_by_group(text.usages, text.counted_as, level)
}

proof fn adds_up_by_group(usages: [Usage], groups: [Group], level: Level) {
  require usages.all_distinct(usage => usage.group)
  require every usage in usages { usage.count == groups.count_of(usage.group) }
  claim usages.sum(usage => if knows(level, usage.group) { usage.count } else { 0 })
    == groups.count(group => knows(level, group) and usages.any(usage => usage.group == group))

  if not usages.is_empty() { adds_up_by_group(usages[..usages.size - 1], groups, level) }
}

proof fn knows_no_fewer(before: [Group], after: [Group], level: Level) {
  require before.size == after.size
  require every at in 0..before.size {
    if knows(level, before[at]) { knows(level, after[at]) }
  }

  claim before.count(group => knows(level, group)) <= after.count(group => knows(level, group))

  if not before.is_empty() {
    knows_no_fewer(before[..before.size - 1], after[..after.size - 1], level)
  }
}
