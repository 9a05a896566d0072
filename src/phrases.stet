// Recognizes the set phrases of the word lists in a text.
import ./lexicon { Lexicon }
import ./lists { Family }
import ./spelling { is_small_word, spell }
import ./words { Word }

part proofs/phrases

// `form` is the phrase as the text has it, such as "gave up".
pub data Phrase { family: Family, form: Text }

data Match { family: Family, word_count: Int }

// What a word may be read as at either end of a phrase. A listed word is only ever itself or its
// family's headword, and a form of one is never a shorter part of it.
pub spec fn stands_for(spelling: Str, form: Str, lexicon: Lexicon) -> Bool {
  opaque

  if form == spelling { return true }
  listed = lexicon.lists.families
  if listed.get(spelling) is some(family) { return form == spell(family.headword) }

  forms = lexicon.forms(spelling)
  base = forms.first_where(each => listed.has(each)) else return forms.has(form)
  form == base
    or form == spell(listed[base].headword)
    or (forms.has(form) and not base.starts_with(form))
}

spec fn link_before(word: Word) -> [u8] {
  if word.follows_hyphen { ['-'] } else { [' '] }
}

spec fn inner_words(run: [Word]) -> [u8] {
  run.flat_map(word => link_before(word) + word.spelling.bytes)
}

// Whether these words, side by side and with none left over, spell a phrase of that family.
pub spec fn spells(run: [Word], family: Family, lexicon: Lexicon) -> Bool {
  opaque

  run.size >= 2
    and (every word in run[1..] { word.is_joined })
    and any opening: Text, closing: Text {
      stands_for(run[0].spelling, opening, lexicon)
        and stands_for(run[run.size - 1].spelling, closing, lexicon)
        and any phrase, listed in lexicon.lists.families {
          listed == family
            and lists.matches(
              phrase.bytes,
              opening.bytes
                + inner_words(run[1..run.size - 1])
                + link_before(run[run.size - 1])
                + closing.bytes,
            )
        }
    }
}

// If the word at `at` is given a phrase, then so is a whole run around it that spells that phrase.
pub spec fn is_whole_phrase_or_none(
  phrases: [Phrase?],
  at: Int,
  text: [Word],
  lexicon: Lexicon,
) -> Bool {
  phrase = phrases.get(at) else return true
  found = phrase else return true
  any start in 0..=at {
    any end in at + 1..=min(text.size, phrases.size) {
      spells(text[start..end], found.family, lexicon)
        and every other in start..end { phrases[other] == phrase }
    }
  }
}

// Returns the phrase that each word is in. Where phrases overlap, the one that starts first wins,
// and then the longest.
pub fn find(text: [Word], lexicon: Lexicon) -> List<Phrase?> {
  claim result.size == text.size

  // A phrase takes in all of its own words, and no others.
  claim every at in 0..text.size { is_whole_phrase_or_none(result, at, text, lexicon) }

  var phrases = List<Phrase?>(), known_variants = Map<Text, List<Text>>()
  while phrases.size < text.size {
    invariant every spelling, forms in known_variants {
      every form in forms { stands_for(spelling, form, lexicon) }
    }

    invariant every at in 0..phrases.size { is_whole_phrase_or_none(phrases, at, text, lexicon) }

    spec before = phrases
    rest = text[phrases.size..]
    first = rest[0].spelling
    openings = known_variants.get_or_insert_by(first, () => {
      variants(first, lexicon).filter(variant => lexicon.lists.longest_phrase(variant) is not none)
    })

    if longest_match(rest, openings, lexicon) is some(found) {
      form = words.spell_run(rest[..found.word_count])
      phrases.grow_by(found.word_count, Phrase { family: found.family, form })
      prove every at in before.size..phrases.size {
        is_whole_phrase_or_none(phrases, at, text, lexicon)
      }
    } else {
      phrases.push(none)
    }

    prove every at in 0..before.size { is_whole_phrase_or_none(phrases, at, text, lexicon) } by {
      stays_whole(before, phrases, at, text, lexicon)
    }
  }

  phrases
}

// Returns the family of the phrase that these words make, with none left over.
pub fn whole(run: [Word], lexicon: Lexicon) -> Family? {
  require run.size > 0
  claim if result is some(family) { spells(run, family, lexicon) }

  found = try longest_match(run, variants(run[0].spelling, lexicon), lexicon)
  if found.word_count == run.size { found.family } else { none }
}

// Finds a phrase at the start of `text`, whose first word may be read as any of `openings`. The
// last word may change too, as in "bus stops", unless the phrase starts with a small word: "of
// courses" isn't "of course". After a hyphen it always may, as in "by-products".
fn longest_match(text: [Word], openings: [Text], lexicon: Lexicon) -> Match? {
  proved require text.size > 0
    and every opening in openings { stands_for(text[0].spelling, opening, lexicon) }
  claim if result is some(found) { 2 <= found.word_count <= text.size }
  claim if result is some(found) { spells(text[..found.word_count], found.family, lexicon) }

  var best: Match? = none
  for opening in openings {
    var so_far = copy opening
    longest = lexicon.lists.longest_phrase(opening) else continue
    for at in 1..min(longest, text.size) {
      invariant so_far.bytes == opening.bytes + inner_words(text[1..at])
      invariant every word in text[1..at] { word.is_joined }

      word = text[at]
      if not word.is_joined { break }
      closings: List<Text> = if is_small_word(opening) and not word.follows_hyphen {
        [word.spelling]
      } else {
        variants(word.spelling, lexicon)
      }

      prove every closing in closings { stands_for(word.spelling, closing, lexicon) }
      for closing in closings {
        family = lexicon.lists.phrase_family("{so_far}{word.link()}{closing}") else continue
        if ends_inside_listed_word(text, at, lexicon) { continue }
        if at + 1 > (best?.word_count else 0) { best = Match { family, word_count: at + 1 } }
      }

      so_far.add("{word.link()}{word.spelling}")
    }
  }

  best
}

// Whether a phrase from the start of `text` to `last` would cut a listed word at its hyphen, as "go
// on" would in "go on-line".
fn ends_inside_listed_word(text: [Word], last: Int, lexicon: Lexicon) -> Bool {
  start = text[..=last].find_last_where(word => not word.follows_hyphen) else return false
  longest = lexicon.lists.longest_phrase(text[start].spelling) else return false
  for end in last + 1..min(start + longest, text.size) {
    if not text[end].follows_hyphen { break }
    forms = lexicon.forms(words.spell_run(text[start..=end]))
    if forms.any(form => lexicon.lists.phrase_family(form) is not none) { return true }
  }

  false
}

// The spellings that a word may stand for in a phrase. A listed word never leaves its family, so a
// "corner field" isn't a "corn field". Nor is a form of one cut any shorter, even by a table that
// has "ers", but "tea leaves" is a "tea leaf" though "leave" is listed.
fn variants(spelling: Str, lexicon: Lexicon) -> List<Text> {
  claim every form in result { stands_for(spelling, form, lexicon) }

  var forms = lexicon.forms(spelling)
  listed: Text = forms.first_where(form => lexicon.lists.families.has(form)) else return forms
  forms.retain(form => form == spelling or form == listed or not listed.starts_with(form))
  forms.push_unique(spell(lexicon.lists.families[listed].headword))
  forms
}
