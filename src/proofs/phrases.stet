// Why the words that are counted for a phrase are those that spell it.
part of phrases

proof fn spelled_by(
  run: [Word],
  opening: Text,
  closing: Text,
  phrase: Text,
  family: Family,
  lexicon: Lexicon,
) {
  require run.size >= 2, every word in run[1..] { word.is_joined }
  require stands_for(run[0].spelling, opening, lexicon)
  require stands_for(run[run.size - 1].spelling, closing, lexicon)
  require phrase.bytes == opening.bytes + inner_words(run[1..run.size - 1]) + [' '] + closing.bytes
  require lexicon.lists.families.get(phrase) == family
  claim spells(run, family, lexicon)
}

proof fn stays_whole(before: [Phrase?], after: [Phrase?], at: Int, text: [Word], lexicon: Lexicon) {
  require before.is_prefix_of(after), 0 <= at < before.size
  require is_whole_phrase_or_none(before, at, text, lexicon)
  claim is_whole_phrase_or_none(after, at, text, lexicon)
}
