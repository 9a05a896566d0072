// Works out how much of a text a reader knows, and the level that the text demands.
import ./lists { Level }
import ./profile { Profile, Usage }

pub type Tenths = Decimal(1)
pub type Percent = Tenths where 0 <= it <= 100

// A reader at a level knows that list and all the easier ones, and needn't learn names.
pub fn is_known(usage: Usage, level: Level) -> Bool {
  match usage.group {
    :name(_) => true
    :family(family) => family.level is some(listed_at) and listed_at <= level
  }
}

pub fn known_count(text: Profile, level: Level) -> Int {
  claim result == text.usages.sum(usage => if is_known(usage, level) { usage.count } else { 0 })
  claim 0 <= result <= text.word_count

  text.usages.filter(usage => is_known(usage, level)).sum(usage => usage.count)
}

// Rounds down, so a text that falls short of a target never looks as if it had reached it.
pub fn percent(count: Int, total: Int) -> Percent {
  require 0 <= count <= total and total > 0
  claim result.units * total <= count * 1000 < (result.units + 1) * total

  Tenths.units(Int(i128(count) * 1000 / total))
}

// The exact comparison, with no rounding.
pub spec fn reaches(count: Int, total: Int, target: Percent) -> Bool {
  count * 1000 >= target.units * total
}

// Returns none if even the hardest list isn't enough.
pub fn level_needed(text: Profile, level_count: Size, target: Percent) -> Level? {
  require text.word_count > 0
  claim if result is some(level) {
    level < level_count and reaches(known_count(text, level), text.word_count, target)
  }

  claim every easier in 0..(result else level_count) {
    not reaches(known_count(text, easier), text.word_count, target)
  }

  for level in 0..level_count {
    if percent(known_count(text, level), text.word_count) >= target { return level }
  }

  none
}

// A reader never loses by learning another list.
pub proof fn harder_level_knows_more(text: Profile, easier: Level, harder: Level) {
  require easier <= harder
  claim known_count(text, easier) <= known_count(text, harder)
}
