// Recognizes the set phrases of the word lists in a text.
import ./lexicon { Lexicon }
import ./lists { Family }
import ./words { Word }

// `form` is the phrase as the text has it, such as "gave up".
pub data Phrase { family: Family, form: Text }

data Match { family: Family, word_count: Int }

// Returns the phrase that each word is in. Where phrases overlap, the one that starts first wins,
// and then the longest.
pub fn find(text: [Word], lexicon: Lexicon) -> List<Phrase?> {
  claim result.size == text.size

  var phrases = List<Phrase?>(), known_variants = Map<Text, List<Text>>()
  while phrases.size < text.size {
    rest = text[phrases.size..]
    first = rest[0].spelling
    openings = known_variants.get_or_insert_by(first, () => {
      variants(first, lexicon).filter(variant => lexicon.lists.longest_phrase.has(variant))
    })

    if longest_match(rest, openings, lexicon) is some(found) {
      form = rest[..found.word_count].map(word => word.spelling).join(" ")
      phrases.grow_by(found.word_count, Phrase { family: found.family, form })
    } else {
      phrases.push(none)
    }
  }

  phrases
}

// Finds a phrase at the start of `text`, whose first word may be read as any of `openings`. The
// last word may change too, as in "bus stops", unless the phrase starts with a small word: "of
// courses" isn't "of course".
fn longest_match(text: [Word], openings: [Text], lexicon: Lexicon) -> Match? {
  claim if result is some(found) { 2 <= found.word_count <= text.size }

  var best: Match? = none
  for opening in openings {
    var so_far = copy opening
    for at in 1..min(lexicon.lists.longest_phrase[opening], text.size) {
      word = text[at]
      if not word.is_joined { break }
      closings: List<Text> = if words.is_small_word(opening) {
        [word.spelling]
      } else {
        variants(word.spelling, lexicon)
      }

      for closing in closings {
        family = lexicon.lists.families.get("{so_far} {closing}") else continue
        if at + 1 > (best?.word_count else 0) { best = Match { family, word_count: at + 1 } }
      }

      so_far.add(" {word.spelling}")
    }
  }

  best
}

// The spellings that a word may stand for in a phrase. A listed word never leaves its family, so a
// "corner field" isn't a "corn field". Nor is a form of one cut any shorter, even by a table that
// has "ers", but "tea leaves" is a "tea leaf" though "leave" is listed.
fn variants(spelling: Str, lexicon: Lexicon) -> List<Text> {
  var forms = lexicon.forms(spelling)
  listed: Text = forms.first_where(form => lexicon.lists.families.has(form)) else return forms
  forms.retain(form => form == listed or not listed.starts_with(form))
  forms.push_unique(words.spell(lexicon.lists.families[listed].headword))
  forms
}
