import ./fixtures { graded, profiled }

fn school() -> Lexicon {
  graded([
    "the; up",
    "climb; corn; corner; give; mark; happy: unhappy; give up; make-up; e mail; United Kingdom",
  ])
}

// The families of a text that a class knows only from a taught file.
fn credited(file: Str, text: Str) -> Text {
  lexicon = school()
  var taught = Taught(lexicon)
  _ = taught.add_file(file)
  counted = profiled(text, lexicon)
  knowledge = taught.knowledge(counted, 0)
  counted.usages
    .filter(usage => knowledge.taught.has(usage.group))
    .map(usage => usage.headword())
    .join(", ")
}

test credited {
  "", "climb"                                 => ""
  "the", "the corn"                           => ""
  "CLIMBED # not corn", "climbs, corn"        => "climb"
  "corn: unhappily, emu", "happy, emus, corn" => "happy, emus, corn"
  "corners", "corn, corner"                   => "corner"
  "gave up", "give, give up"                  => "give up"
  "give\nup", "give, give up"                 => "give"
  "give up corn", "give, give up, corn"       => ""
  "give up give up", "give up"                => ""
  "make up", "make-up, make"                  => ""
  "make-up", "make-up, make up"               => "make-up"
  "e-mails", "e mail"                         => "e mail"
  "united kingdom", "the United Kingdom."     => "United Kingdom"
  "Mark\nAnna", "the Mark, the Anna."         => ""
  "Mark\nAnna", "the mark. Anna climbs."      => "mark, anna"
  "wandered", "wandering, wonder"             => "wandering"
  "leaf", "leave"                             => ""
  "leaf", "leave, leaves"                     => "leave"
}

test "each phrase that isn't listed as a whole is given back with its line" {
  lexicon = school()
  var taught = Taught(lexicon)
  unlisted = taught.add_file("# Week 1\ngave up: Give in, emu\n\nwell-known\nbye bye\nT-shirt\n")
  expect unlisted.map(phrase => "{phrase.line_number} {phrase.written}")
    == ["2 Give in", "4 well-known", "5 bye bye"]
}

test "a taught file is refused where a list would be" {
  lexicon = school()
  var taught = Taught(lexicon)
  expect taught.add_file("corn\n{each("bank (n.)", "corn, emu", "12")}") fails entries.Mistake {
    line_number: 2,
    problem: :bad_term,
  }
}
