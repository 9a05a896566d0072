// Assesses the texts that the command line names, and prints the report.
import cli
import io
import ./course
import ./coverage
import ./inputs
import ./lexicon { Lexicon }
import ./lists { Level, Lists }
import ./loading
import ./messages { Unusable, complain }
import ./names { Given }
import ./options { Options }
import ./profile
import ./ranking { Assessment, Goal }
import ./report { Report }
import ./roles
import ./short_list
import ./taught { Taught, is_credited_rightly }
import ./words

fn main() -> u8 {
  options = cli.read<Options>("vocab-load") catch e { return cli.report(e) }
  run(options) catch e {
    complain(match e {
      Unusable(problem) => problem.message
      io.Error(error) => error.unquoted()
    })

    2
  }
}

// Returns 1 if a text had to be left out.
fn run(options: Options) -> u8 {
  claim if succeeds { (result == 0) == (leave_out.calls.size == 0) }
  claim before assess_each(text_files, _, _, _, _) {
    any roles.files_in(_, _) returned found {
      text_files.map(file => file.name) == found.map(file => file.name)
    }
  }

  // Only a table, a taught file or a names file is skipped among the texts.
  claim before roles.files_in(_, skipped) {
    every file in skipped {
      options.endings == file
        or options.irregular == file
        or options.taught.has(file)
        or options.names.has(file)
    }
  }

  claim before Report.text(_, ranked) {
    any assess_each(_, _, _, _, _) returned assessed { is_permutation(ranked, assessed) }
  }

  // The class starts with what the taught files gave, in a course or not.
  claim before assess_each(_, _, _, already_taught, _) {
    any loading.read_taught(_, _) returned loaded { identical(already_taught, loaded) }
  }

  claim before course.plan(_, already_taught, _, _) {
    any loading.read_taught(_, _) returned loaded { identical(already_taught, loaded) }
  }

  // Every text is counted with what the names files gave.
  claim before assess_each(_, _, given_names, _, _) {
    any loading.read_names(_) returned loaded { identical(given_names, loaded) }
  }

  // A course is planned from just the assessed texts, and is reported as it was planned.
  claim before course.plan(texts, _, _, _) {
    any assess_each(_, _, _, _, _) returned assessed { identical(texts, assessed) }
  }

  claim before Report.course_text(_, reported) {
    any course.plan(_, _, _, _) returned planned { identical(reported, planned) }
  }

  lexicon = loading.read_lexicon(options)
  levels = lexicon.lists.levels
  class_level = level_of_class(options.class, lexicon.lists)
  goal = Goal { class_level, target: options.coverage }
  taught = loading.read_taught(options.taught, lexicon)
  given_names = loading.read_names(options.names)
  files = roles.files_in(options.texts, options.tables() + options.taught + options.names)
  var assessed = assess_each(files, lexicon, given_names, taught, goal)
  if assessed.is_empty() { fail Unusable { message: "there is no text to profile" } }
  is_complete = assessed.size == files.size
  layout = Report { levels, goal, max_to_teach: options.teach, shows_all_words: options.words }
  output = if options.course {
    layout.course_text(course.plan(assessed, taught, goal, options.teach))
  } else {
    ranking.rank(edit assessed)
    layout.text(assessed)
  }

  io.with_stdout(add => add(output))
  if is_complete { 0 } else { 1 }
}

fn level_of_class(name: Text?, lists: Lists) -> Level {
  wanted = name else return 0
  choices = lists.levels.map(grade => grade.name).join(", ")
  lists.find_level(wanted) else fail Unusable { message: "--class has to be one of {choices}" }
}

fn assess_each(
  files: [inputs.File],
  lexicon: Lexicon,
  given_names: Given,
  taught: Taught,
  goal: Goal,
) -> List<Assessment> {
  // Each file is assessed, or else the user is told that it was left out.
  claim result.size + leave_out.calls.size == files.size
  claim every item in result {
    (any file in files { file.name == item.title })
      and item.text.is_within(lexicon.lists.levels.size)
      and coverage.is_level_needed(item.level, item.text, lexicon.lists.levels.size, goal.target)
      and item.knowledge.level == goal.class_level
      and is_credited_rightly(item.knowledge, item.text, taught.usages, taught.lexicon)
      and short_list.is_shortest(item.to_teach, item.text, item.knowledge, goal.target)
  }

  // All that's read from a file is split into words, and all of those are counted.
  claim before words.split(text) { last inputs.read returned contents and text == contents }
  claim before profile.of(counted, _, _) {
    last words.split returned found and identical(counted, found)
  }

  claim before profile.of(_, _, given) { identical(given, given_names) }

  var assessed = List<Assessment>()
  for file in files {
    contents = inputs.read(file.path) catch e {
      leave_out(e.unquoted())
      continue
    }

    text = profile.of(words.split(contents), lexicon, given_names)
    if text.word_count == 0 {
      leave_out("{file.path}: it has no words")
      continue
    }

    knowledge = taught.knowledge(text, goal.class_level)
    assessed.push(
      ranking.assess(file.name, text, lexicon.lists.levels.size, knowledge, goal.target)
    )
  }

  assessed
}

fn leave_out(file_and_reason: Str) {
  claim Log.line called

  complain("left out {file_and_reason}")
}
