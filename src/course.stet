// Plans a course, in which each lesson builds on what the earlier ones teach.
import ./coverage { Percent, percent }
import ./later { Later }
import ./lesson
import ./profile { Usage }
import ./ranking { Assessment, Goal }
import ./taught { Taught }
import ./teaching

pub data Lesson {
  assessed: Assessment,  // for the class as the lesson starts
  rank: Int,             // which the text has outside a course
  later: Later,
  teaches: List<Usage>,  // as much of the short list as is shown
  reaches: Percent,      // the share that the class knows afterward
}

// Makes a lesson of each text in turn. They come assessed for the class as the course starts.
pub fn plan(
  take texts: List<Assessment>,
  take taught: Taught,
  goal: Goal,
  max_to_teach: Int,
) -> List<Lesson> {
  ranks = ranking.ranks(texts)
  tags = texts.map(item => teaching.text_tags(item.text, taught.lexicon))
  var counts = later.counts(texts.map(item => item.text), tags)
  var lessons = List<Lesson>()
  for at, item in take texts {
    class = taught.knowledge_by_tags(item.text, tags[at], goal.class)
    later_counts = replace(edit counts[at], Later())
    assessed = item.for_class(class, goal.target, later_counts)
    teaches: List<Usage> = assessed.lesson.first_items(max_to_teach)
    known = assessed.class.known_count(assessed.text) + lesson.word_count(teaches)
    reaches = percent(known, assessed.text.word_count)
    for usage in teaches { taught.add(usage) }
    lessons.push(Lesson { assessed, rank: ranks[at], later: later_counts, teaches, reaches })
  }

  lessons
}
