// Why no list that's shorter than the most frequent families unlocks a text.
part of lesson

// The words that a class gains by learning `taught`.
spec fn gain(taught: [Group], unknown: [Usage]) -> Int {
  unknown.sum(usage => if taught.has(usage.group) { usage.count } else { 0 })
}

spec fn is_most_frequent_first(usages: [Usage]) -> Bool {
  every later in 0..usages.size {
    every earlier in 0..later { usages[earlier].count >= usages[later].count }
  }
}

proof fn same_gain(taught: [Group], unknown: [Usage], text: Profile, class: Knowledge) {
  require is_permutation(unknown, text.usages.filter(usage => not class.knows(usage.group)))
  claim class.words_known(text) + gain(taught, unknown) == text.usages.sum(usage => {
    if class.knows(usage.group) or taught.has(usage.group) { usage.count } else { 0 }
  })
}

proof fn gain_of_prefix(unknown: [Usage], size: Int) {
  require 0 <= size <= unknown.size, unknown.all_distinct(usage => usage.group)
  claim gain(unknown[..size].map(usage => usage.group), unknown)
    == unknown[..size].sum(usage => usage.count)
}

proof fn no_choice_gains_more(taught: [Group], unknown: [Usage], size: Int) {
  require taught.size <= size <= unknown.size
  require is_most_frequent_first(unknown), unknown.all_distinct(usage => usage.group)
  claim gain(taught, unknown) <= unknown[..size].sum(usage => usage.count)

  pigeonhole(unknown.filter(usage => taught.has(usage.group)), usage => usage.group, taught)
  first_ones_gain_most(taught, unknown)
}

proof fn first_ones_gain_most(taught: [Group], unknown: [Usage]) {
  require is_most_frequent_first(unknown)
  claim gain(taught, unknown)
    <= unknown[..unknown.count(usage => taught.has(usage.group))].sum(usage => usage.count)

  if unknown.size > 0 { first_ones_gain_most(taught, unknown[..unknown.size - 1]) }
}
