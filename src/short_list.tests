import ./fixtures { animals }
import ./lists { Level }

fn to_teach(text: Str, level: Level, target: Percent) -> Text {
  choose(animals(text), Knowledge { level }, target).map(usage => usage.forms.keys()[0]).join(", ")
}

test "the most frequent families come first, and the list stops at the target" {
  text = "cat cat cat dog fox wombat wombats wombat yak yaks"
  expect to_teach(text, 0, 40) == ""
  expect to_teach(text, 0, 70) == "wombat"
  expect to_teach(text, 0, 70.1) == "wombat, yak"
  expect to_teach(text, 0, 100) == "wombat, yak, fox"
  expect to_teach(text, 2, 100) == "wombat"
}

test "a tie goes to the easier list, and then to the word that comes first" {
  expect to_teach("wombat emu yak owl fox", 0, 100) == "owl, fox, yak, wombat, emu"
}

test "in a course, a tie goes first to the family that more later lessons have" {
  text = animals("owl owl wombat emu yak fox")
  later = Map.of(text.usages, usage => (usage.group, if usage.headword() == "emu" { 3 } else { 0 }))
  expect choose(text, Knowledge { level: 0 }, 100, later).map(usage => usage.headword())
    == ["owl", "emu", "fox", "yak", "wombat"]
  expect choose(text, Knowledge { level: 0 }, 50, later).map(usage => usage.headword())
    == ["owl", "emu"]
}

test "a phrase is worth all its words, and a name isn't taught" {
  expect to_teach("fox, Anna, Anna, Anna, sea lion", 0, 100) == "sea lion, fox"
}

test "a family that's been taught counts toward the target, and isn't taught again" {
  text = animals("fox fox fox yak yak owl")
  knowledge = Knowledge { level: 0, taught: Set.of([text.usages[0].group]) }
  expect choose(text, knowledge, 50).is_empty()
  expect choose(text, knowledge, 100).map(usage => usage.headword()) == ["yak", "owl"]
}

type Animal = cat | fox | owl | yak | emu | wombat
type ClassLevel = Size where it < 3

test "no other choice of fewer words unlocks the text" (
  first: Animal,
  rest: List<Animal>,
  level: ClassLevel,
  earlier: List<Animal>,
  target: Percent,
) {
  text = [first] + rest
  listed: List<Animal> = [:cat, :fox, :owl, :yak]
  known = earlier + listed[..[1, 3, 4][level]]
  var fewest = Animal.all.size
  for choice in 0..(1 << 6) {
    chosen = Animal.all.filter(animal => ((choice >> Int(animal)) & 1) == 1)
    covered = text.count(animal => known.has(animal) or chosen.has(animal))
    if covered * 1000 >= target.units * text.size { fewest = min(fewest, chosen.size) }
  }

  groups = earlier.map(animal => animals(animal.name).usages[0].group)
  knowledge = Knowledge { level, taught: Set.of(groups) }
  expect choose(animals(text.map(animal => animal.name).join(" ")), knowledge, target).size
    == fewest
}
