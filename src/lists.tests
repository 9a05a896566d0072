fn two_levels(easy: Str, hard: Str) -> Lists {
  var lists = Lists()
  lists.add_level("easy", easy)
  lists.add_level("hard", hard)
  lists
}

test "a member has its headword's family and level" {
  lists = two_levels("cat\nMonday", "happy: unhappy")
  expect lists.families.get("monday") == Family { headword: "Monday", level: 0 }
  expect lists.families.get("unhappy") == Family { headword: "happy", level: 1 }
  expect lists.levels.map(grade => grade.family_count) == [2, 1]
}

test "a word that's listed twice stays at the easier level, and takes no others with it" {
  lists = two_levels("book\ncat\ncat", "cat\nbook: booking, bookable")
  expect lists.families.get("book") == Family { headword: "book", level: 0 }
  expect lists.families.get("bookable") == Family { headword: "booking", level: 1 }
  expect lists.levels.map(grade => grade.family_count) == [2, 1]
}
