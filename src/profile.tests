import ./fixtures { graded, profiled }

fn counts(text: Str, given: Given = Given()) -> Text {
  lexicon = graded(["give; up; the; corn; to", "corner; give up; up to; United Kingdom"])
  of(words.split(text), lexicon, given).usages.map(describe).join(", ")
}

fn describe(usage: Usage) -> Text {
  match usage.group {
    :name(name) => "name {name} {usage.count}"
    :family(family) => "{family.headword}@{family.level else -1} {usage.count}"
  }
}

test "the words of a phrase count for the phrase alone" {
  expect counts("Give up to Anna, giving up the corners. Give wombats, Anna’s wombat.")
    == "give up@1 4, to@0 1, name anna 2, the@0 1, corner@1 1, give@0 1, wombat@-1 2"
}

test "a listed phrase isn't a name" {
  expect counts("to the United Kingdom.") == "to@0 1, the@0 1, United Kingdom@1 2"
}

test "a listed phrase wins over a given name" {
  given: Given = Set.of(["kingdom"])
  expect counts("United Kingdom. Kingdom.", given) == "United Kingdom@1 2, name kingdom 1"
  expect counts("United Kingdom. Kingdom, kingdom.", given) == "United Kingdom@1 2, kingdom@-1 2"
}

test "a text may have no words" { expect counts("1, 2, 3!") == "" }

fn rows(text: Str) -> List<(Text, Int, Set<Text>)> {
  profiled(text, graded(["do; fish"])).usages
    .map(usage => (usage.headword(), Int(usage.count), usage.forms))
}

test "no shape of apostrophe, and no invisible mark, changes how a word is counted or shown" {
  apostrophe = each("'", "’", "ʼ", "‘", "´", "`", "′", "＇")
  mark = each("", "\u{ad}", "\u{200c}", "\u{200d}", "\u{200e}", "\u{2060}", "\u{feff}")
  text = "we don't fi|sh with An|na's wom|bat, or O'Brien."
  expect rows(text.replace("'", apostrophe).replace("|", mark)) == rows(text.replace("|", ""))
}

test "a capital in a listed phrase doesn't make a sentence's first word a name" {
  expect counts("to the United Kingdom. United wombats.")
    == "to@0 1, the@0 1, United Kingdom@1 2, united@-1 1, wombats@-1 1"
}

test "with any letter and hyphen before it, a word has one family for its forms, and is no name" {
  hyphen = each("-", "\u{2010}", "\u{2011}")
  lexicon = graded(["the; ray", "T{hyphen}ray; e-ray"])
  for letter in "bcdefghjklmnopqrstuvwxyz".chars {
    capital = "{letter}".upper_ascii()
    text = "the {capital}-ray the {capital}-Rays the {capital}-ray's the {letter}-rayed."
    usages = profiled(text.replace("-", hyphen), lexicon).usages
    expect usages.map(usage => usage.count) == [4, 4]
    usage = usages[1]
    expect not usage.is_name()
    expect usage.level() == if letter is 't' | 'e' { 1 } else { none }
    expect usage.forms.keys() == ["", "s", "'s", "ed"].map(ending => "{letter}-ray{ending}")
  }
}

fn counts_with(list: Str, text: Str) -> Text {
  profiled(text, graded([list])).usages.map(describe).join(", ")
}

// Such a word follows the rules for a list's hyphens and spaces, alone or in a phrase.
test counts_with {
  "e-mail", "e mail"                              => "e@-1 1, mail@-1 1"
  "e-mail", "e-\nmails"                           => "e-mail@0 2"
  "X-ray", "anti-X-ray"                           => "anti@-1 1, X-ray@0 2"
  "e mail", "e-mail, e-mails, e mail"             => "e mail@0 4"
  "e mail; e-mail", "e-mails, e mails"            => "e-mail@0 1, e mail@0 2"
  "e-mail address", "e-mail addresses"            => "e-mail address@0 2"
  "e mail address", "e-mail address"              => "e mail address@0 2"
  "e-mail address", "e mail address"              => "e@-1 1, mail@-1 1, address@-1 1"
  "chest X-ray; X-ray", "chest X-rays"            => "chest X-ray@0 2"
  "A-level", "A-levels, a level"                  => "A-level@0 2, a@-1 1, level@-1 1"
  "red T-shirt; T-shirt-like", "red T-shirt-like" => "red@-1 1, T-shirt-like@0 2"
}

fn names_shown(text: Str) -> Text {
  of(words.split(text), graded(["the"]), Set.of(["tom", "o'brien"])).usages
    .filter(usage => usage.is_name())
    .map(usage => usage.headword())
    .join(", ")
}

test names_shown {
  "TOM: Hello.\nTOM'S MOTHER: Hello." => "TOM"
  "TOM’S DOG"                         => "TOM"
  "TOM'S DOG\nTom's dog ran."         => "Tom"
  "O'BRIEN"                           => "O'BRIEN"
  "O'BRIEN'S DOG"                     => "O'BRIEN"
}
