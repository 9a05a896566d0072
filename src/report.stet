// Lays out the results for a terminal.
import printf
import unicode
import ./coverage { Percent }
import ./lists { Grade, Level }
import ./ranking { Assessment, Goal }

pub data Report { levels: [Grade], goal: Goal }

pub fn Report.text(self, ranked: [Assessment]) -> Text { "{@heading()}\n{@ranking(ranked)}" }

fn Report.heading(self) -> Text {
  names = @levels.map(grade => shown(grade.name)).join(", ")
  target = @goal.target.text().without_trailing_zeros()
  "Levels, easiest first: {names}\n"
    + "Goal: know {target}% of a text's words. The class knows up to {@level_name(@goal.class)}.\n"
}

fn Report.ranking(self, ranked: [Assessment]) -> Text {
  var rows: List<List<Text>> = [
    ["Rank", "Text", "Words", "Level needed", "Vocabulary", "Class knows", "To teach"],
  ]

  for index, each_text in ranked {
    hardest = @levels.size - 1
    (level, vocabulary) = if each_text.level is some(needed) {
      (@level_name(needed), @vocabulary_size(needed).with_commas())
    } else {
      ("beyond {@level_name(hardest)}", "over {@vocabulary_size(hardest).with_commas()}")
    }

    rows.push([
      "{index + 1}",
      each_text.title,
      each_text.text.word_count.with_commas(),
      level,
      vocabulary,
      with_sign(each_text.class_knows),
      each_text.lesson.size.with_commas(),
    ])
  }

  unicode.format_table(rows, [:right, :left, :right, :left, :right, :right, :right])
}

fn Report.level_name(self, level: Level) -> Text { shown(@levels[level].name) }

// The number of families that a reader at this level knows.
fn Report.vocabulary_size(self, level: Level) -> Int {
  @levels[..=level].sum(grade => grade.family_count)
}

fn with_sign(share: Percent) -> Text { "{share}%" }

// A file's name may hold anything, including codes that a terminal would act on.
fn shown(name: Str) -> Text { printf.replace_control_chars(name) }
