// Assesses texts for a class, and puts them in order.
import ./coverage { Percent, percent }
import ./knowledge { Knowledge }
import ./later { Later }
import ./lists { Level }
import ./profile { Profile, Usage }
import ./short_list

// The class knows the lists up to `class_level`, and should know `target` of a text's words.
pub data Goal { class_level: Level, target: Percent }

pub data Assessment {
  title: Text,
  text: Profile,
  level: Level?,  // none if the text is beyond the lists
  knowledge: Knowledge,
  class_knows: Percent,
  to_teach: List<Usage>,  // the whole short list, before --teach cuts it
}

// The share and the short list are those of a class with its knowledge.
pub spec fn is_right_for_class(item: Assessment, target: Percent) -> Bool {
  coverage.is_rounded_down(
    item.class_knows,
    item.knowledge.words_known(item.text),
    item.text.word_count,
  ) and short_list.is_shortest(item.to_teach, item.text, item.knowledge, target)
}

pub fn assess(
  title: Str,
  take text: Profile,
  level_count: Size,
  take knowledge: Knowledge,
  target: Percent,
) -> Assessment {
  require text.word_count > 0
  claim result.title == title
    and identical(result.text, old text)
    and identical(result.knowledge, old knowledge)
  claim coverage.is_level_needed(result.level, result.text, level_count, target)
  claim is_right_for_class(result, target)

  level = coverage.level_needed(text, level_count, target)
  Assessment(title, text, level, knowledge, target, Later())
}

// Works out all that depends on the class. A course does that again as each lesson starts.
pub fn Assessment.new(
  title: Str,
  take text: Profile,
  level: Level?,
  take knowledge: Knowledge,
  target: Percent,
  later: Later,
) -> Assessment {
  require text.word_count > 0
  claim result.title == title and identical(result.text, old text) and result.level == level
  claim identical(result.knowledge, old knowledge) and is_right_for_class(result, target)

  Assessment {
    title,
    level,
    class_knows: percent(knowledge.known_count(text), text.word_count),
    to_teach: short_list.choose(text, knowledge, target, later),
    knowledge,
    text,
  }
}

pub fn rank(edit texts: List<Assessment>) {
  claim is_permutation(texts, old texts)
  claim is_easiest_first(texts)

  texts.sort_by(order)
}

// The place that `rank` would give each text, counting from 1.
pub fn ranks(texts: [Assessment]) -> List<Int> {
  var places = List.filled(texts.size, 0)
  for place, at in texts.sorted_indexes((first, second) => order(first) < order(second)) {
    places[at] = place + 1
  }

  places
}

// Within a level, the text that the class knows more of comes first.
fn order(text: Assessment) -> (Bool, Level, Int, Str) {
  (text.level is none, text.level else 0, -text.class_knows.units, text.title[..])
}

pub spec fn is_easiest_first(texts: [Assessment]) -> Bool {
  every later in 0..texts.size {
    every earlier in 0..later { not is_harder(texts[earlier].level, texts[later].level) }
  }
}

spec fn is_harder(first: Level?, second: Level?) -> Bool {
  second is some(low) and (first is none or (first is some(high) and high > low))
}
