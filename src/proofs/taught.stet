// Why one set of tags stands for all that's been taught.
part of taught

proof fn finds_by_tags(taught: Taught, usage: Usage) {
  claim is_taught(usage, taught.usages, taught.lexicon)
    == any tag in taught.tags { teaching.has_tag(usage, tag, taught.lexicon) }

  prove every earlier in taught.usages {
    teaching.teaches(earlier, usage, taught.lexicon)
      == teaching.share_a_tag(earlier, usage, taught.lexicon)
  } by {
    teaching.teaches_by_tag(earlier, usage, taught.lexicon)
  }
}
