import ./fixtures { graded }
import ./names_file

fn names_in(text: Str, given: Given = Given()) -> Text {
  all = words.split(text)
  var names = List<Str>()
  lexicon = graded(["rose; brown; will; let's; English; Englishman; American; Christmas"])
  for at, is_name in find(all, phrases.find(all, lexicon), lexicon, given) {
    if is_name { names.push(all[at].written) }
  }

  names.join(" ")
}

test "a capital at the start of a sentence isn't enough, however often it comes" {
  expect names_in("Wombats dig. Wombats sleep! He said, \"Wombats bite.\"\nWombats") == ""
}

test "a name that's shown inside a sentence is also one at the start" {
  expect names_in("Anna ran. We saw Anna's dog. ANNA! Tom hid.") == "Anna Anna's ANNA"
  expect names_in("O'Brien ran. We saw O’Brien and O'Hara.") == "O'Brien O’Brien O'Hara"
}

test "a listed word can be a name" {
  expect names_in("Rose met Mr. Brown, who likes Rose.") == "Rose Mr Brown Rose"
}

test "a word that's also in lower case is only a name inside a sentence" {
  expect names_in("Will you ask Will? I will.") == "Will"
}

test "words that always take a capital aren't names" {
  expect names_in("So I'm told that I teach Americans English on Mondays in May.") == ""
}

test "headings and stressed words aren't names" {
  expect names_in("The Old Lighthouse\nIt was ENORMOUS, like The Hague.") == "Hague"
}

test "a heading may leave a long preposition in lower case" {
  expect names_in("A Walk through the Forest\nIt was dark.") == ""
}

test "no linking word or indent makes names of a heading's words" {
  links = "of and after against among before behind between down near off out over than through"
    + " under until up upon vs without"
  indent = each("", " ", "\t", "\u{a0}", "\u{3000}")
  (opening, closing) = each(("", ""), ("2. ", "."), ("# ", "!"))
  text = links.words().map(link => "{indent}{opening}Wild Wombats {link} the Rose{closing}\n")
  expect names_in(text.join("")) == ""
}

test "a title after a heading starts a name, and doesn't end a street's" {
  expect names_in("Life on Elm\nDr. Lee came.") == "Lee"
}

// How a sentence can end, with the mark or space that follows it.
table End       | text: Str {
  stop          | ". "
  tight_stop    | "."
  question      | "? "
  shout         | "! "
  dots          | "... "
  ellipsis      | "… "
  colon         | ": "
  speech        | ", “"
  dash          | " — "
  double_quoted | "?\" "
  single_quoted | ".' "
  curly_quoted  | "!’ "
  bracketed     | ".) "
  footnote      | ".12 "
  year          | " 1999. "
  time          | " at 9 a.m. "
  unit          | " in 5 ms. "
  noun_title    | " the Prof. "
  wrapped_title | " the\nProf. "
  street        | " on Elm Dr. "
  wrapped_road  | " lives on Elm\nDr. "
  title_line    | " Mr.\n"
  title_cell    | " Mr.\t"
  title_return  | " Mr.\r"
  line          | "\n"
  comma_line    | ",\r\n"
  cell          | "\t"
  heading       | ".\nThe Rose and the Wombat\n"
  marked        | ".\n## Is Anna a Wombat?\n\n"
  numbered      | ".\n2. Wild Rose.\n"
}

// What can stand before a sentence's first word.
table Opening   | text: Str {
  nothing       | ""
  double_quote  | "\""
  single_quote  | "'"
  curly_double  | "“"
  curly_single  | "‘"
  nested_quotes | "\"'"
  guillemet     | "« "
  round_bracket | "("
  square        | "["
  emphasis      | "*"
  bullet        | "- "
  item          | "3) "
}

table Plain | lower: Str | capital: Str {
  wombat    | "wombat"   | "Wombat"
  rose      | "rose"     | "Rose"
  anna      | "anna's"   | "Anna's"
}

// "Elm Dr" and the titles have capitals inside their sentences.
fn other_names_in(text: Str, given: Given = Given()) -> List<Text> {
  names_in(text, given)
    .words()
    .filter(name => name is not "Elm" | "Dr" | "Mr" | "Prof")
    .map(name => "{name}")
}

test "no way to end one sentence and open the next makes a name" {
  end = each(End.all)
  for opening in Opening.all {
    expect other_names_in("they saw it{end.text}{opening.text}Wombats dig.") == []
  }
}

test "nor does it of a given name that's listed, or that's also in lower case" {
  end = each(End.all)
  for opening in Opening.all {
    for word in ["Will", "Browner", "Emus"] {
      text = "emus saw it{end.text}{opening.text}{word} dig."
      expect other_names_in(text, Set.of([word.lower_ascii()])) == []
    }
  }
}

test "nor does speech that opens inside a sentence" {
  before = each(" ", ", ", "; ", ",")
  for opening in Opening.all[1..] {
    expect names_in("he said{before}{opening.text}Wombats dig.") == ""
  }
}

test "a text whose only capitals start sentences has no names" (
  sentences: List<(Opening, Plain, List<Plain>, End)>,
) {
  var text = ""
  for (opening, first, rest, end) in sentences {
    text.add("{opening.text}{first.capital}")
    for word in rest { text.add(" {word.lower}") }
    text.add(end.text)
  }

  expect other_names_in(text) == []

  // Giving them changes nothing if they're listed, as "rose" is, or are also in lower case.
  in_lower_case = sentences.flat_map(((_, _, rest, _)) => rest.map(word => "{word.name}"))
  expect other_names_in(text, Set.of(in_lower_case + ["rose"])) == []
}

test "a name inside a sentence is found, whatever comes before that sentence" {
  end = each(End.all)
  for opening in Opening.all {
    text = "they saw it{end.text}{opening.text}Wombats met Tom there."
    expect other_names_in(text) == ["Tom"]
  }
}

test "speech that ends with only its closing quote may end the sentence" {
  expect names_in("The sign said \"keep out\" Suddenly he left.") == ""
}

test "a title after a day isn't a street" {
  expect other_names_in("On Monday Mr. Okafor came.") == ["Okafor"]
}

test "a title that can't be a street leads to its name, with or without a capital before it" {
  title = each("Mr", "Mrs", "Ms", "Prof")
  for before in ["", "Then ", "we met ", "on Monday ", "in May\n", "in English ", "in London "] {
    expect other_names_in("{before}{title}. Okafor came.").has("Okafor")
  }
}

test "a listed word that follows \"Thanks, Prof.\" starts a sentence" {
  expect other_names_in("Thanks, Prof. Will you come?") == []
}

test "whatever leads up to Dr. or Prof., an ordinary word after it is no name" (
  first: Plain,
  rest: List<Plain>,
) {
  sentence = first.capital + rest.map(word => " {word.lower}").join("")
  var text = ""
  for gap in [" ", ", ", "\n", ",\n", "\nElm "] {
    for title in ["Dr", "Prof"] {
      // A listed word, a form of one, and a word that the text has in lower case.
      for next in ["Will", "Browner", "Emus"] { text.add("{sentence}{gap}{title}. {next} emus.\n") }
    }
  }

  expect other_names_in(text) == []
  expect other_names_in(text, Set.of(["will", "browner", "emus"])) == []
}

test "a title that opens its sentence, or can't end one, makes a name even of a listed word" {
  text = each("Dr. Brown came.", "It ended.\nProf. Brown came.", "We met Mr. Brown.")
  expect other_names_in(text) == ["Brown"]
  expect names_in("We met Mrs. Brown.") == "Mrs Brown"
  expect other_names_in("Dr. Brown came. Thanks, Dr. Brown.") == ["Brown", "Brown"]
  expect other_names_in("Thanks, Prof. Lee.") == ["Lee"]
}

test "the plural of a word in capitals isn't a name" { expect names_in("We sell DVDs.") == "" }

test "a word's plural and possessive are names just if the word is" {
  (word, plural) = each(
    ("Smith", "Smiths"),
    ("Li", "Lis"),
    ("Monday", "Mondays"),
    ("American", "Americans"),
    ("Christmas", "Christmases"),
    ("Englishman", "Englishmen"),
    ("TV", "TVs"),
    ("WOMBAT", "WOMBATS"),
  )

  for form in [word, plural, "{word}'s", "{word}’s"] {
    expect (names_in("we like {form}.") == form) == (word is "Smith" | "Li")
  }
}

// Every way to put a comma, a number or both between two words of a sentence.
fn commas_and_numbers() -> List<Text> {
  gaps = [" ", "\u{a0}", "-", "/", "; ", ",", ", ", ",\" ", "’, "]
  var leads = List<Text>()
  for before in gaps {
    if before.has(',') { leads.push(before) }
    for number in ["1", "3rd", "1,000", "2 3"] {
      for after in gaps { leads.push("{before}{number}{after}") }
    }
  }

  leads
}

test "no comma or number makes a name of a word that's listed, or that's also in lower case" {
  word = each("Will", "Browner", "Rose's", "Won't", "Let's", "Emus")
  text = commas_and_numbers().map(lead => "we left{lead}{word} emus.\n").join("")
  var given = Given()
  _ = names_file.add_names(edit given, each("", word))
  expect names_in(text, given).words().first() is none
}

test "no comma or number hides a name that's unlisted, shown elsewhere or a word further on" {
  (between, name, elsewhere) =
    each(("", "Tom", "Tom hid."), ("", "Rose", "ask Rose."), ("and ", "Rose", "Rose hid."))
  leads = commas_and_numbers()
  text = leads.map(lead => "we left{lead}{between}{name} sat.\n").join("") + elsewhere
  expect names_in(text) == List.filled(leads.size + 1, name).join(" ")
}

test "a semicolon alone leaves no doubt" { expect names_in("we left; Rose sat.") == "Rose" }

// A label, and whether one space after it is enough to tell that it's one.
table Label    | text: Str     | is_plain: Bool {
  capital      | "A"           | true
  small        | "b"           | true
  accented     | "E\u{301}"    | true
  soft_hyphen  | "c\u{ad}"     | true
  speaker      | "TOM"         | true
  possessive   | "TOM’s"       | true
  question     | "Q1"          | true
  after_number | "3. B"        | true
  after_bullet | "- ANNA"      | true
  word         | "Example"     | false
  roman        | "ii"          | false
  two_words    | "OLD MAN"     | false
  with_title   | "Mr Brown"    | false
  with_number  | "Exercise 1"  | false
  with_comma   | "Dear Anna,"  | false
  title        | "Mrs."        | false
  whole_clause | "so we left;" | false
}

table Space | text: Str {
  plain     | " "
  no_break  | "\u{a0}"
  wide      | "\u{3000}"
}

test "a text has the same names whether spaces or a colon follow its labels" (
  lines: List<(Label, Space, List<Space>, Plain, List<(Plain, Bool)>)>,
) {
  var spaced = "", with_colons = ""
  for (label, space, more, first, rest) in lines {
    gap = space.text.repeat(if label.is_plain { 1 } else { 2 }) + more.map(it => it.text).join("")
    others = rest.map(((word, is_name)) => " {if is_name { word.capital } else { word.lower }}")
    sentence = "{first.capital}{others.join("")} sat.\n"
    spaced.add("{label.text}{gap}{sentence}")
    with_colons.add("{label.text}: {sentence}")
  }

  expect names_in(spaced) == names_in(with_colons)
}

test "one space hides no name, unless a line's first word is a single letter or all capitals" {
  before = each("We", "I'm", "As", "Example", "q1", "so I", "A BBC", "Go. A", "TOM,", "A 1")
  expect names_in("{before}{each(Space.all).text}Okafor sat.") == "Okafor"
}

test "a label before a title or a street never makes a name of the next sentence's first word" {
  text = each("on  Elm Dr. Wombats", "b Elm\nDr. Wombats", "Thanks,  Prof. Will", "TOM Dr. Will")
  expect other_names_in("{text} dig.") == []
}

test "a given name needs only a capital, wherever it stands" {
  expect names_in("Tom and the Wombat\nTOM: Tom's here. TOM'S HERE! Anna hid.", Set.of(["tom"]))
    == "Tom TOM Tom's TOM'S"
}

test "a given name is found however its sentence starts" {
  end = each(End.all)
  for opening in Opening.all {
    text = "they saw it{end.text}{opening.text}Tom sat."
    expect names_in(text, Set.of(["tom"])).words().last() == "Tom"
  }
}

test "a given name that's listed or also in lower case is a name only if the text shows it" {
  given: Given = Set.of(["rose", "tom", "let"])
  expect names_in("Rose had a rose. Hello, Rose. Tom's tom. Let's go.", given) == ""
  expect names_in("We met Rose. Rose sat. Tom met Tom's tom.", given) == "Rose Rose Tom's"
}

test "a given name has no forms but its contractions" {
  expect names_in("Toms ran. Don't go. Don'll go. O'Don hid.", Set.of(["tom", "don"])) == "Don'll"
}

test "words that are never names stay so when they're given" {
  word = each("I", "May", "Mondays", "The", "English", "Americans", "Englishmen", "T-shirt")
  text = "{word} came. We saw {word}'s dog. {word.upper_ascii()}!"
  expect names_in(text, Set.of([word.lower_ascii()])) == ""
}

test "a name that isn't given still has to be shown by the text" {
  expect names_in("Anna ran. Tom met Anna. Pedro hid.", Set.of(["tom"])) == "Anna Tom Anna"
}

fn names_from(file: Str, text: Str) -> Text {
  var given = Given()
  _ = names_file.add_names(edit given, file)
  names_in(text, given)
}

test names_from {
  "", "Tom ran."                                       => ""
  "tom\nANNA # not Ben", "Tom ran. Anna ran. Ben ran." => "Tom Anna"
  "Thomas: Tom, Tommy", "Tommy ran. Thomas ran. Tom ran." => "Tommy Thomas Tom"
  "New York: Gotham", "New cats ran. York ran. Gotham ran." => "Gotham"
  "Anne-Marie\nAnne", "Marie ran. Anne ran."           => "Anne"
  "McDonald’s", "McDonald's shut. McDonald ran."       => "McDonald's McDonald"
  "o’brien", "O'Brien ran. Brien ran."                 => "O'Brien"
  "ZOE\u{308}", "Zoë ran. Zoe ran."                    => "Zoë"
  "\u{feff}An\u{ad}na", "Anna ran."                    => "Anna"
}
