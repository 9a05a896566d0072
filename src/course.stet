// Plans a course, in which each lesson builds on what the earlier ones teach.
import ./coverage { Percent, percent }
import ./later { Later }
import ./lexicon { Lexicon }
import ./profile { Usage }
import ./ranking { Assessment, Goal }
import ./taught { Taught, is_credited_rightly }
import ./teaching

part proofs/course

pub data Lesson {
  assessed: Assessment,  // for the class as the lesson starts
  rank: Int,             // which the text has outside a course
  later: Later,
  teaches: List<Usage>,  // as much of the short list as is shown
  reaches: Percent,      // the share that the class knows afterward
}

// The lesson's text, how its words are counted and the level that it needs are as they were.
spec fn is_about(lesson: Lesson, item: Assessment) -> Bool {
  lesson.assessed.title == item.title
    and identical(lesson.assessed.text, item.text)
    and lesson.assessed.level == item.level
}

// The class starts with its lists and with `taught`, and nothing else. The short list is the
// shortest for that class, and the lesson teaches as much of it as may be shown.
spec fn is_planned_rightly(
  lesson: Lesson,
  taught: [Usage],
  lexicon: Lexicon,
  goal: Goal,
  max_to_teach: Int,
) -> Bool {
  opaque

  assessed = lesson.assessed
  known = assessed.knowledge.words_known(assessed.text) + lesson.teaches.sum(usage => usage.count)
  assessed.knowledge.level == goal.class_level
    and is_credited_rightly(assessed.knowledge, assessed.text, taught, lexicon)
    and ranking.is_right_for_class(assessed, goal.target)
    and identical(lesson.teaches, assessed.to_teach.first_items(max_to_teach))
    and coverage.is_rounded_down(lesson.reaches, known, assessed.text.word_count)
}

spec fn repeats_nothing(lesson: Lesson, taught: [Usage], lexicon: Lexicon) -> Bool {
  every usage in lesson.assessed.to_teach {
    every earlier in taught {
      not teaching.teaches(earlier, usage, lexicon)
        and (usage.level() is none or usage.group != earlier.group)
    }
  }
}

spec fn all_taught(lessons: [Lesson]) -> [Usage] { lessons.flat_map(lesson => lesson.teaches) }

// Makes a lesson of each text in turn. They come assessed for the class as the course starts.
pub fn plan(
  take texts: List<Assessment>,
  take taught: Taught,
  goal: Goal,
  max_to_teach: Int,
) -> List<Lesson> {
  require max_to_teach >= 0
  claim result.size == old texts.size
  claim every at, lesson in result {
    is_about(lesson, (old texts)[at])
      and is_planned_rightly(
        lesson,
        old taught.usages + all_taught(result[..at]),
        old taught.lexicon,
        goal,
        max_to_teach,
      )
  }

  // No short list has a family that's been taught, before the course or in it.
  claim every at, lesson in result {
    repeats_nothing(lesson, old taught.usages + all_taught(result[..at]), old taught.lexicon)
  } by {
    never_repeats(
      lesson,
      old taught.usages + all_taught(result[..at]),
      old taught.lexicon,
      goal,
      max_to_teach,
    )
  }

  ranks = ranking.ranks(texts)
  tags = texts.map(item => teaching.text_tags(item.text, taught.lexicon))
  var counts = later.counts(texts.map(item => item.text), tags)
  var lessons = List<Lesson>()
  for at, item in take texts {
    invariant lessons.size == at and identical(taught.lexicon, old taught.lexicon)
    invariant identical(taught.usages, old taught.usages + all_taught(lessons))

    knowledge = taught.knowledge_by_tags(item.text, tags[at], goal.class_level)
    later_counts = replace(edit counts[at], Later())
    assessed = Assessment(item.title, item.text, item.level, knowledge, goal.target, later_counts)
    teaches: List<Usage> = assessed.to_teach.first_items(max_to_teach)
    known = assessed.knowledge.known_count(assessed.text) + profile.word_count(teaches)
    reaches = percent(known, assessed.text.word_count)
    spec before = taught.usages
    for added, usage in teaches {
      invariant identical(taught.usages, before + teaches[..added])

      taught.add(usage)
    }

    lessons.push(Lesson { assessed, rank: ranks[at], later: later_counts, teaches, reaches })
  }

  lessons
}
