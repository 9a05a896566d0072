// Works out the running shares that the report prints for a text.
import ./coverage { Percent, is_rounded_down, known_count, percent, words_known }
import ./knowledge { Knowledge }
import ./lists { Level }
import ./profile { Group, Profile, Usage }

pub type Kind = names | listed(Level) | unlisted

// A text's words of one kind. `so_far` is their share together with all the easier kinds.
pub data Band { kind: Kind, usages: List<Usage>, count: Int, share: Percent, so_far: Percent }

pub spec fn is_of_kind(group: Group, kind: Kind) -> Bool {
  match kind {
    :names => group is :name(_)
    :listed(level) => group is :family(family) and family.level == level
    :unlisted => group is :family(family) and family.level is none
  }
}

// At a level, "so far" is what a reader at that level knows. With the unlisted words it's 100%.
pub spec fn is_right(band: Band, text: Profile) -> Bool {
  so_far = match band.kind {
    :names => band.count
    :listed(level) => words_known(text, level)
    :unlisted => text.word_count
  }

  identical(band.usages, text.usages.filter(usage => is_of_kind(usage.group, band.kind)))
    and band.count == band.usages.sum(usage => usage.count)
    and is_rounded_down(band.share, band.count, text.word_count)
    and is_rounded_down(band.so_far, so_far, text.word_count)
}

// Sorts a text's usages into names, each level in turn, and the unlisted ones. Leaves out the kinds
// that it doesn't have.
pub fn bands(text: Profile, level_count: Size) -> List<Band> {
  require text.word_count > 0
  claim every band in result { is_right(band, text) }

  // No word is in two rows, or in none.
  claim result.all_distinct(band => band.kind)
  claim if text.is_within(level_count) {
    every usage in text.usages {
      any band in result { is_of_kind(usage.group, band.kind) }
    }
  }

  all = kinds(level_count)
  prove if text.is_within(level_count) {
    every usage in text.usages { all.has(kind_of(usage)) }
  } by {
    prove every usage in text.usages { all.has(kind_of(usage)) } by {
      if kind_of(usage) is :listed(level) { prove all[level + 1] == :listed(level) }
    }
  }

  present = all.filter(kind => text.usages.any(usage => kind_of(usage) == kind))
  prove present.all_distinct(kind => kind)
  present.map(kind => band_of(kind, text))
}

fn kinds(level_count: Size) -> List<Kind> {
  claim result.all_distinct(kind => kind)
  claim result.has(:names) and result.has(:unlisted)
  claim result.size == level_count + 2
  claim every level in 0..level_count { result[level + 1] == :listed(level) }

  [Kind.names] + List.filled_by(level_count, level => Kind.listed(level)) + [Kind.unlisted]
}

fn band_of(kind: Kind, text: Profile) -> Band {
  require text.word_count > 0
  claim result.kind == kind and is_right(result, text)

  usages = text.usages.filter(usage => kind_of(usage) == kind)
  count = profile.word_count(usages)
  total = text.word_count
  so_far = match kind {
    :names => count
    :listed(level) => known_count(text, level)
    :unlisted => total
  }

  Band { kind, usages, count, share: percent(count, total), so_far: percent(so_far, total) }
}

fn kind_of(usage: Usage) -> Kind {
  claim is_of_kind(usage.group, result)

  if usage.is_name() { return :names }
  if usage.level() is some(level) { :listed(level) } else { :unlisted }
}

// The share that the class reaches as it learns each family of a short list in turn.
pub fn progress(text: Profile, knowledge: Knowledge, to_teach: [Usage]) -> List<Percent> {
  require text.word_count > 0
  claim result.size == to_teach.size
  claim every at, share in result {
    is_rounded_down(
      share,
      knowledge.words_known(text) + to_teach[..=at].sum(usage => usage.count),
      text.word_count,
    )
  }

  var shares = List<Percent>(), known = knowledge.known_count(text)
  for usage in to_teach {
    known += usage.count
    shares.push(percent(known, text.word_count))
  }

  shares
}
