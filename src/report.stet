// Lays out the results for a terminal.
import printf
import unicode { Align }
import unicode/wrapping
import ./course { Lesson }
import ./coverage { Percent }
import ./figures { Kind }
import ./later { Later }
import ./lists { Grade, Level }
import ./profile { Profile, Usage }
import ./ranking { Assessment, Goal }
import ./short_list { most_useful_first }

const line_width = 75.0
const headword_width = 60
const unlisted = "unlisted"

const ranking_headers: List<Text> = [
  "Rank", "Text", "Words", "Level needed", "Vocabulary", "Class knows", "To teach",
]

const ranking_alignments: List<Align> = [:right, :left, :right, :left, :right, :right, :right]

pub data Report { levels: [Grade], goal: Goal, max_to_teach: Int, shows_all_words: Bool }

// What a report shows of one text. Only a course has `later`.
data Section { assessed: read Assessment, teach_first: [Usage], later: read Later? }

pub fn Report.text(self, ranked: [Assessment]) -> Text {
  proved require ranking.is_easiest_first(ranked)

  sections = ranked.map(assessed => {
    Section { assessed, teach_first: assessed.to_teach.first_items(@max_to_teach), later: none }
  })

  @whole([@ranking(ranked)], sections)
}

pub fn Report.course_text(self, lessons: [Lesson]) -> Text {
  sections = lessons.map(lesson => {
    Section { assessed: lesson.assessed, teach_first: lesson.teaches, later: lesson.later }
  })

  @whole([@lesson_table(lessons), @totals(lessons)], sections)
}

fn Report.whole(self, summary: [Text], sections: [Section]) -> Text {
  var parts = [@heading()] + summary
  for index, section in sections { parts.push(@section(index + 1, section)) }
  parts.join("\n")
}

fn Report.section(self, number: Int, section: Section) -> Text {
  assessed = section.assessed
  var parts: List<Text> = [
    "{number}. {shown(assessed.title)}\n{indented(@breakdown(assessed.text))}",
  ]
  names = assessed.text.usages.filter(usage => usage.is_name())
  if not names.is_empty() { parts.push(indented(word_list("Likely names", names))) }
  taught = assessed.text.usages.filter(usage => assessed.knowledge.taught.has(usage.group))
  if not taught.is_empty() { parts.push(indented(word_list("Already taught", taught))) }
  parts.push(indented(@short_list(assessed, section.teach_first, section.later)))
  if @shows_all_words { parts.push(indented(@all_words(assessed.text))) }
  parts.join("\n")
}

fn Report.heading(self) -> Text {
  names = @levels.map(grade => shown(grade.name)).join(", ")
  target = @goal.target.text().without_trailing_zeros()
  "Levels, easiest first: {names}\n"
    + "Goal: know {target}% of a text's words. The class knows up to {@level_name(@goal.class_level)}.\n"
}

fn Report.ranking(self, ranked: [Assessment]) -> Text {
  var rows: List<List<Text>> = [ranking_headers]
  for index, assessed in ranked { rows.push(@ranking_row(index + 1, assessed)) }
  unicode.format_table(rows, ranking_alignments)
}

fn Report.lesson_table(self, lessons: [Lesson]) -> Text {
  var rows: List<List<Text>> = [["Lesson"] + ranking_headers + ["Reaches"]]
  for index, lesson in lessons {
    cells = @ranking_row(lesson.rank, lesson.assessed)
    rows.push(["{index + 1}"] + cells + [with_sign(lesson.reaches)])
  }

  unicode.format_table(rows, [Align.right] + ranking_alignments + [Align.right])
}

fn Report.ranking_row(self, rank: Int, assessed: Assessment) -> List<Text> {
  hardest = @levels.size - 1
  (level, vocabulary) = if assessed.level is some(needed) {
    (@level_name(needed), @vocabulary_size(needed).with_commas())
  } else {
    ("beyond {@level_name(hardest)}", "over {@vocabulary_size(hardest).with_commas()}")
  }

  [
    "{rank}",
    assessed.title,
    assessed.text.word_count.with_commas(),
    level,
    vocabulary,
    with_sign(assessed.class_knows),
    assessed.to_teach.size.with_commas(),
  ]
}

fn Report.totals(self, lessons: [Lesson]) -> Text {
  family_count = lessons.sum(lesson => lesson.teaches.size)
  reaching = lessons.count(lesson => lesson.reaches >= @goal.target)
  "Families to teach: {family_count.with_commas()}\n"
    + "Texts that reach the goal: {reaching.with_commas()} of {lessons.size.with_commas()}\n"
}

fn Report.breakdown(self, text: Profile) -> Text {
  var rows: List<List<Text>> = [["Level", "Families", "Words", "Share", "So far"]]
  for band in figures.bands(text, @levels.size) {
    rows.push([
      @label(band.kind),
      band.usages.size.with_commas(),
      band.count.with_commas(),
      with_sign(band.share),
      with_sign(band.so_far),
    ])
  }

  unicode.format_table(rows, [:left, :right, :right, :right, :right])
}

fn Report.label(self, kind: Kind) -> Text {
  match kind {
    :names => "names"
    :listed(level) => @level_name(level)
    :unlisted => unlisted
  }
}

// Shows the `first` families of the list. Says so if that cuts it short, since it then won't unlock
// the text.
fn Report.short_list(self, assessed: Assessment, first: [Usage], later: read Later?) -> Text {
  if assessed.to_teach.is_empty() { return "The class can read this now.\n" }
  reached = figures.progress(assessed.text, assessed.knowledge, first)
  var headers: List<Text> = ["Teach first", "Level", "Words", "Reaches"]
  var alignments: List<Align> = [:left, :left, :right, :right]
  if later is not none {
    headers.push("Later")
    alignments.push(:right)
  }

  var rows: List<List<Text>> = [headers + ["In the text"]]
  for at, usage in first {
    var cells: List<Text> = [
      headword(usage),
      if usage.level() is some(level) { @level_name(level) } else { unlisted },
      usage.count.with_commas(),
      with_sign(reached[at]),
    ]

    if later is some(counts) { cells.push(counts[usage.group].with_commas()) }
    rows.push(cells + [forms(usage)])
  }

  rest = assessed.to_teach.size - first.size
  unicode.format_table(rows, alignments)
    + if rest > 0 { "It takes {rest.with_commas()} more to reach the goal.\n" } else { "" }
}

// Lets a teacher check how each word was counted.
fn Report.all_words(self, text: Profile) -> Text {
  var rows: List<List<Text>> = [["All words", "Level", "Words", "In the text"]]
  for band in figures.bands(text, @levels.size) {
    label = @label(band.kind)
    for usage in most_useful_first(band.usages) {
      rows.push([headword(usage), label, usage.count.with_commas(), forms(usage)])
    }
  }

  unicode.format_table(rows, [:left, :left, :right])
}

// Every row is padded to the widest headword, so pasted data mustn't set that width. The forms come
// last, and can be whole.
fn headword(usage: Usage) -> Text { unicode.truncate(usage.headword(), headword_width) }

fn forms(usage: Usage) -> Text { usage.forms.keys().sorted().join(", ") }

fn word_list(label: Str, usages: [Usage]) -> Text {
  line = "{label}: {most_useful_first(usages).map(usage => usage.headword()).join(", ")}"
  wrapping.at_spaces(line, line_width, word => F64(unicode.display_width(word))).join("\n  ")
}

fn indented(block: Str) -> Text { block.lines().map(line => "   {line}\n").join("") }

fn Report.level_name(self, level: Level) -> Text { shown(@levels[level].name) }

// The number of families that a reader at this level knows.
fn Report.vocabulary_size(self, level: Level) -> Int {
  @levels[..=level].sum(grade => grade.family_count)
}

fn with_sign(share: Percent) -> Text { "{share}%" }

// A file's name may hold anything, including codes that a terminal would act on.
fn shown(name: Str) -> Text { printf.replace_control_chars(name) }
