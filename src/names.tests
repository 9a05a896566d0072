import ./fixtures { graded }

fn names_in(text: Str) -> Text {
  all = words.split(text)
  var names = List<Str>()
  for at, is_name in find(all, graded(["rose; brown; will; English; American"]).lists) {
    if is_name { names.push(all[at].written) }
  }

  names.join(" ")
}

test "a capital at the start of a sentence isn't enough, however often it comes" {
  expect names_in("Wombats dig. Wombats sleep! He said, \"Wombats bite.\"\nWombats") == ""
}

test "a name that's shown inside a sentence is also one at the start" {
  expect names_in("Anna ran. We saw Anna's dog. ANNA! Tom hid.") == "Anna Anna's ANNA"
  expect names_in("O'Brien ran. We saw O’Brien and O'Hara.") == "O'Brien O’Brien O'Hara"
}

test "a listed word can be a name" {
  expect names_in("Rose met Mr. Brown, who likes Rose.") == "Rose Mr Brown Rose"
}

test "a word that's also in lower case is only a name inside a sentence" {
  expect names_in("Will you ask Will? I will.") == "Will"
}

test "words that always take a capital aren't names" {
  expect names_in("So I'm told that I teach Americans English on Mondays in May.") == ""
}

test "headings and stressed words aren't names" {
  expect names_in("The Old Lighthouse\nIt was ENORMOUS, like The Hague.") == "Hague"
}

table Start | text: Str {
  stop      | ". "
  question  | "?\" "
  speech    | ", “"
  colon     | ": "
  line      | "\n"
  item      | "\n3) "
}

table Plain | lower: Str | capital: Str {
  wombat    | "wombat"   | "Wombat"
  rose      | "rose"     | "Rose"
  anna      | "anna's"   | "Anna's"
}

test "a text whose only capitals start sentences has no names" (
  sentences: List<(Start, Plain, List<Plain>)>,
) {
  var text = ""
  for (start, first, rest) in sentences {
    text.add("{start.text}{first.capital}")
    for word in rest { text.add(" {word.lower}") }
  }

  expect names_in(text) == ""
}
