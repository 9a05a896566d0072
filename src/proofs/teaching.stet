// Why looking up tags finds just the families that one teaches.
part of teaching

pub proof fn teaches_by_tag(taught: Usage, other: Usage, lexicon: Lexicon) {
  claim teaches(taught, other, lexicon) == share_a_tag(taught, other, lexicon)

  :family(first) = taught.group else return
  :family(second) = other.group else return
  if first.level is not none or second.level is not none {
    prove if first == second {
      has_tag(taught, :listed(first), lexicon) and has_tag(other, :listed(first), lexicon)
    }

    return
  }

  prove every word in taught.forms {
    every other_word in other.forms {
      if families.are_akin(word, other_word, lexicon) { share_a_tag(taught, other, lexicon) }
    }
  } by {
    stem = lexicon.forms(word).first_where(form => lexicon.forms(other_word).has(form))
    tag: Tag = if stem is some(shared) {
      :stem(shared)
    } else {
      :headword(families.own_headword(word, lexicon))
    }

    prove has_tag(taught, tag, lexicon) and has_tag(other, tag, lexicon)
  }
}

pub spec fn share_a_tag(first: Usage, second: Usage, lexicon: Lexicon) -> Bool {
  any tag: Tag {
    has_tag(first, tag, lexicon) and has_tag(second, tag, lexicon)
  }
}
