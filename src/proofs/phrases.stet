// Why the words that are counted for a phrase are those that spell it.
part of phrases

proof fn stays_whole(before: [Phrase?], after: [Phrase?], at: Int, text: [Word], lexicon: Lexicon) {
  require before.is_prefix_of(after), 0 <= at < before.size
  require is_whole_phrase_or_none(before, at, text, lexicon)
  claim is_whole_phrase_or_none(after, at, text, lexicon)
}
