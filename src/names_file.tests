test "each entry with a space or a hyphen gives no name, and is given back with its line" {
  var given = Given()
  file = "# Places\nNew York: NYC, Big\u{a0}Apple\n\nAnne-Marie\nJ-Lo\nJ\u{2011}Lo\n"
  expect add_names(edit given, file).map(entry => "{entry.line_number} {entry.written}")
    == ["2 New York", "2 Big\u{a0}Apple", "4 Anne-Marie", "5 J-Lo", "6 J\u{2011}Lo"]
  expect given.keys() == ["nyc"]
}

test "a names file is refused where a list would be" {
  var given = Given()
  bad = each("Anna (girl)", "Anna, Ben", "St. Louis", "12")
  expect add_names(edit given, "Tom\n{bad}") fails entries.Mistake {
    line_number: 2,
    problem: :bad_term,
  }
}
