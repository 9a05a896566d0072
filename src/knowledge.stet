// What a class knows of one text, from its lists and from being taught.
import ./coverage
import ./lists { Level }
import ./profile { Group, Profile, Usage }

// The class knows the lists up to `level`. `taught` has those of the text's other families that it
// has been taught.
pub data Knowledge { level: Level, taught: Set<Group> = Set() }

// Claims use this and the code uses `is_known`, so that a slip in one can't change both.
pub spec fn Knowledge.knows(self, group: Group) -> Bool {
  coverage.knows(@level, group) or @taught.has(group)
}

pub spec fn Knowledge.words_known(self, text: Profile) -> Int {
  text.usages.sum(usage => if @knows(usage.group) { usage.count } else { 0 })
}

pub fn Knowledge.is_known(self, usage: Usage) -> Bool {
  claim result == @knows(usage.group)

  coverage.is_known(usage, @level) or @taught.has(usage.group)
}

pub fn Knowledge.known_count(self, text: Profile) -> Int {
  claim result == @words_known(text)
  claim 0 <= result <= text.word_count

  text.usages.sum(usage => if @is_known(usage) { usage.count } else { 0 })
}
