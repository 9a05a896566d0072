// Why no list that's shorter than the most frequent families unlocks a text.
part of short_list

// The words that a class gains by learning `chosen`.
spec fn gain(chosen: [Group], unknown: [Usage]) -> Int {
  unknown.sum(usage => if chosen.has(usage.group) { usage.count } else { 0 })
}

spec fn is_most_frequent_first(usages: [Usage]) -> Bool {
  every later in 0..usages.size {
    every earlier in 0..later { usages[earlier].count >= usages[later].count }
  }
}

proof fn same_gain(chosen: [Group], unknown: [Usage], text: Profile, knowledge: Knowledge) {
  require is_permutation(unknown, text.usages.filter(usage => not knowledge.knows(usage.group)))
  claim knowledge.words_known(text) + gain(chosen, unknown) == text.usages.sum(usage => {
    if knowledge.knows(usage.group) or chosen.has(usage.group) { usage.count } else { 0 }
  })
}

proof fn gain_of_prefix(unknown: [Usage], size: Int) {
  require 0 <= size <= unknown.size, unknown.all_distinct(usage => usage.group)
  claim gain(unknown[..size].map(usage => usage.group), unknown)
    == unknown[..size].sum(usage => usage.count)
}

proof fn no_choice_gains_more(chosen: [Group], unknown: [Usage], size: Int) {
  require chosen.size <= size <= unknown.size
  require is_most_frequent_first(unknown), unknown.all_distinct(usage => usage.group)
  claim gain(chosen, unknown) <= unknown[..size].sum(usage => usage.count)

  pigeonhole(unknown.filter(usage => chosen.has(usage.group)), usage => usage.group, chosen)
  first_ones_gain_most(chosen, unknown)
}

proof fn first_ones_gain_most(chosen: [Group], unknown: [Usage]) {
  require is_most_frequent_first(unknown)
  claim gain(chosen, unknown)
    <= unknown[..unknown.count(usage => chosen.has(usage.group))].sum(usage => usage.count)

  if unknown.size > 0 { first_ones_gain_most(chosen, unknown[..unknown.size - 1]) }
}
