import ./fixtures { graded }

fn counts(text: Str) -> Text {
  lexicon = graded(["give; up; the; corn; to", "corner; give up; up to; United Kingdom"])
  of(words.split(text), lexicon).usages.map(describe).join(", ")
}

fn describe(usage: Usage) -> Text {
  match usage.group {
    :name(name) => "name {name} {usage.count}"
    :family(family) => "{family.headword}@{family.level else -1} {usage.count}"
  }
}

test "the words of a phrase count for the phrase alone" {
  expect counts("Give up to Anna, giving up the corners. Give wombats, Anna’s wombat.")
    == "give up@1 4, to@0 1, name anna 2, the@0 1, corner@1 1, give@0 1, wombat@-1 2"
}

test "a listed phrase isn't a name" {
  expect counts("to the United Kingdom.") == "to@0 1, the@0 1, United Kingdom@1 2"
}

test "a text may have no words" { expect counts("1, 2, 3!") == "" }

fn rows(text: Str) -> List<(Text, Int, Set<Text>)> {
  of(words.split(text), graded(["do; fish"])).usages
    .map(usage => (usage.headword(), Int(usage.count), usage.forms))
}

test "no shape of apostrophe, and no invisible mark, changes how a word is counted or shown" {
  apostrophe = each("'", "’", "ʼ", "‘", "´", "`", "′", "＇")
  mark = each("", "\u{ad}", "\u{200c}", "\u{200d}", "\u{200e}", "\u{2060}", "\u{feff}")
  text = "we don't fi|sh with An|na's wom|bat, or O'Brien."
  expect rows(text.replace("'", apostrophe).replace("|", mark)) == rows(text.replace("|", ""))
}

test "a capital in a listed phrase doesn't make a sentence's first word a name" {
  expect counts("to the United Kingdom. United wombats.")
    == "to@0 1, the@0 1, United Kingdom@1 2, united@-1 1, wombats@-1 1"
}
