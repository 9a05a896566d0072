// Helpers that the tests of several modules share.
import ./endings
import ./irregular
import ./lexicon { Lexicon }
import ./lists { Lists }
import ./names { Given }
import ./profile { Profile }
import ./words

const english_endings: Str = embed "../english/endings.txt"
const english_irregular: Str = embed "../english/irregular.txt"

// Makes a lexicon with the English tables. Each list has semicolons between its lines.
pub fn graded(levels: [Str]) -> Lexicon {
  var lists = Lists()
  for index, text in levels { lists.add_level("L{index + 1}", text.replace(";", "\n")) }
  Lexicon {
    lists,
    endings: endings.read(english_endings),
    irregular: irregular.read(english_irregular),
  }
}

// Profiles a text with no names given.
pub fn profiled(text: Str, lexicon: Lexicon) -> Profile {
  profile.of(words.split(text), lexicon, Given())
}

// Profiles a text against three small lists.
pub fn animals(text: Str) -> Profile {
  profiled(text, graded(["cat; dog", "fox; owl; sea lion", "yak"]))
}
