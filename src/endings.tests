test "an ending is taken off or replaced, shortest first" {
  expect read("ers\n-IES -> -y\ns\n’s").stems("corners") == ["corner", "corn"]
  expect read("ers\n-IES -> -y\ns\n’s").stems("tries") == ["trie", "try"]
  expect read("’s").stems("it's") == ["it"]
}

test "spelling decides between a plain stem, a silent e and a doubled consonant" {
  endings = read("ing\ning -> e\nes")
  expect endings.stems("hoping") == ["hope"]
  expect endings.stems("hopping") == ["hopp", "hop", "hoppe"]
  expect endings.stems("fixing") == ["fix", "fixe"]
  expect endings.stems("buses") == ["bus"]
}

test "a word that only looks as if it had an ending is left whole" {
  expect read("s\nes\ning\ning -> e").stems(each("as", "s", "wing", "hiss", "ing")) == []
  expect read("es").stems(each("bees", "planes")) == []
}

test "a line that isn't an ending is refused" {
  line = each("ies y", "-> y", "-", "s, es", "a -> b -> c")
  expect read("s\n{line}") fails entries.Mistake { line_number: 2, problem: :bad_ending }
}

test "any word can be tried" (spelling: Text) {
  for stem in read("s\ned\ned -> e\n'm").stems(spelling + each("s", "ed", "'m")) {
    expect not stem.is_empty()
  }
}
