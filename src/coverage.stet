// Works out how much of a text a reader knows, and the level that the text demands.
import ./lexicon { Lexicon }
import ./lists { Level }
import ./names { Given }
import ./phrases
import ./profile { Group, Profile, Usage }
import ./words { Word }

part proofs/coverage

pub type Tenths = Decimal(1)
pub type Percent = Tenths where 0 <= it <= 100

// A reader at a level knows that list and all the easier ones, and needn't learn names. Claims use
// this and the code uses `is_known`, so that a slip in one can't change both.
pub spec fn knows(level: Level, group: Group) -> Bool {
  group is :name(_) or (group is :family(family) and any list in 0..=level { family.level == list })
}

pub spec fn words_known(text: Profile, level: Level) -> Int {
  text.usages.sum(usage => if knows(level, usage.group) { usage.count } else { 0 })
}

pub fn is_known(usage: Usage, level: Level) -> Bool {
  claim result == knows(level, usage.group)

  match usage.group {
    :name(_) => true
    :family(family) => family.level is some(listed_at) and listed_at <= level
  }
}

pub fn known_count(text: Profile, level: Level) -> Int {
  claim result == words_known(text, level)
  claim 0 <= result <= text.word_count

  text.usages.filter(usage => is_known(usage, level)).sum(usage => usage.count)
}

pub spec fn is_rounded_down(share: Percent, count: Int, total: Int) -> Bool {
  share.units * total <= count * 1000 < (share.units + 1) * total
}

// Rounds down, so a text that falls short of a target never looks as if it had reached it.
pub fn percent(count: Int, total: Int) -> Percent {
  require 0 <= count <= total and total > 0
  claim is_rounded_down(result, count, total)

  Tenths.units(Int(i128(count) * 1000 / total))
}

// The exact comparison, with no rounding.
pub spec fn reaches(count: Int, total: Int, target: Percent) -> Bool {
  count * 1000 >= target.units * total
}

// It reaches the target, and no easier level does. It's none only if no level does.
pub spec fn is_level_needed(
  needed: Level?,
  text: Profile,
  level_count: Size,
  target: Percent,
) -> Bool {
  (needed is none
      or (needed is some(level)
        and level < level_count
        and reaches(words_known(text, level), text.word_count, target)))
    and every easier in 0..(needed else level_count) {
      not reaches(words_known(text, easier), text.word_count, target)
    }
}

// Returns none if even the hardest list isn't enough.
pub fn level_needed(text: Profile, level_count: Size, target: Percent) -> Level? {
  require text.word_count > 0
  claim is_level_needed(result, text, level_count, target)

  for level in 0..level_count {
    if percent(known_count(text, level), text.word_count) >= target { return level }
  }

  none
}

// A reader never loses by learning another list.
pub proof fn harder_level_knows_more(text: Profile, easier: Level, harder: Level) {
  require easier <= harder
  claim words_known(text, easier) <= words_known(text, harder)
}

// Giving names never changes a text's number of words, and never makes it need a harder level.
pub proof fn names_never_make_it_harder(
  text: [Word],
  lexicon: Lexicon,
  given: Given,
  level_count: Size,
  target: Percent,
) {
  require text.size > 0
  claim if profile.of(text, lexicon, Given()) returns without {
    if profile.of(text, lexicon, given) returns named {
      named.word_count == without.word_count
        and if level_needed(without, level_count, target) is some(before) {
          level_needed(named, level_count, target) is some(after) and after <= before
        }
    }
  }

  if profile.of(text, lexicon, Given()) returns without {
    if profile.of(text, lexicon, given) returns named {
      if level_needed(without, level_count, target) is some(level) {
        prove every at in 0..text.size {
          if knows(level, without.counted_as[at]) { knows(level, named.counted_as[at]) }
        } by {
          stays_known(text, lexicon, given, at, level)
        }

        // No known word becomes unknown, so there are no fewer of them.
        knows_no_fewer(without.counted_as, named.counted_as, level)

        // Each profile's total is just the count of its known words.
        knows_word_by_word(without, level)
        knows_word_by_word(named, level)
      }
    }
  }
}
