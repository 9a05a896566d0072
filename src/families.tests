import ./endings
import ./fixtures { graded }

fn headwords(spellings: List<Text>) -> List<Text> {
  families = assign(Set.of(spellings), graded(["corn", "corner"]))
  spellings.map(spelling => families[spelling].headword)
}

test "unlisted words that share a stem are one family, named after the shortest" {
  expect headwords(["dragons", "dragon", "corners"]) == ["dragon", "dragon", "corner"]
  expect headwords(["gliding", "glided"]) == ["glided", "glided"]
  expect headwords(["pining", "pinning"]) == ["pining", "pinning"]
}

test "a headword is never a made-up stem" {
  expect headwords(["herring", "wombat's"]) == ["herring", "wombat"]
}

test "an unlisted irregular form goes under its base" {
  expect headwords(["swam", "swimming", "swum"]) == ["swim", "swim", "swim"]
}

test "a form that the tables can't reach isn't named after a listed word" {
  lexicon = Lexicon { ..graded(["cat; child"]), endings: endings.read("s") }
  spelling = each("cat's", "children's")
  expect assign(Set.of([spelling]), lexicon)[spelling] == Family { headword: spelling, level: none }
}
