// Reads the lists, tables and texts that the command line names, and prints the report.
import cli
import io
import unicode
import ./course
import ./coverage
import ./endings
import ./entries
import ./inputs
import ./irregular
import ./lesson
import ./lexicon { Lexicon }
import ./lists { Level, Lists }
import ./messages { Unusable, complain }
import ./names { Given }
import ./options { Options }
import ./profile
import ./ranking { Assessment, Goal }
import ./report { Report }
import ./roles
import ./taught { Taught, is_credited_rightly }
import ./words

const english_endings: Str = embed "../english/endings.txt"
const english_irregular: Str = embed "../english/irregular.txt"

fn main() -> u8 {
  options = cli.read<Options>("vocab-load") catch e { return cli.report(e) }
  run(options) catch e {
    complain(match e {
      Unusable(problem) => problem.message
      io.Error(error) => error.unquoted()
    })

    2
  }
}

// Returns 1 if a text had to be left out.
fn run(options: Options) -> u8 {
  claim if succeeds { (result == 0) == (leave_out.calls.size == 0) }
  claim before assess_each(given, _, _, _, _) {
    any roles.files_in(_, _) returned found {
      given.map(file => file.name) == found.map(file => file.name)
    }
  }

  // Only a table, a taught file or a names file is skipped among the texts.
  claim before roles.files_in(_, skipped) {
    every file in skipped {
      options.endings == file
        or options.irregular == file
        or options.taught.has(file)
        or options.names.has(file)
    }
  }

  claim before Report.text(_, ranked) {
    any assess_each(_, _, _, _, _) returned assessed { is_permutation(ranked, assessed) }
  }

  // The class starts with what the taught files gave, in a course or not.
  claim before assess_each(_, _, _, given, _) {
    any read_taught(_, _) returned taught { identical(given, taught) }
  }

  claim before course.plan(_, given, _, _) {
    any read_taught(_, _) returned taught { identical(given, taught) }
  }

  // Every text is counted with what the names files gave.
  claim before assess_each(_, _, given, _, _) {
    any read_names(_) returned read_in { identical(given, read_in) }
  }

  // A course is planned from just the assessed texts, and is reported as it was planned.
  claim before course.plan(given, _, _, _) {
    any assess_each(_, _, _, _, _) returned assessed { identical(given, assessed) }
  }

  claim before Report.course_text(_, given) {
    any course.plan(_, _, _, _) returned lessons { identical(given, lessons) }
  }

  lexicon = read_lexicon(options)
  levels = lexicon.lists.levels
  goal = Goal { class: class_level(options.class, lexicon.lists), target: options.coverage }
  taught = read_taught(options.taught, lexicon)
  given_names = read_names(options.names)
  files = roles.files_in(options.texts, options.tables() + options.taught + options.names)
  var assessed = assess_each(files, lexicon, given_names, taught, goal)
  if assessed.is_empty() { fail Unusable { message: "there is no text to profile" } }
  is_complete = assessed.size == files.size
  layout = Report { levels, goal, max_to_teach: options.teach, shows_all_words: options.words }
  output = if options.course {
    layout.course_text(course.plan(assessed, taught, goal, options.teach))
  } else {
    ranking.rank(edit assessed)
    layout.text(assessed)
  }

  io.with_stdout(add => add(output))
  if is_complete { 0 } else { 1 }
}

fn assess_each(
  files: [inputs.File],
  lexicon: Lexicon,
  given_names: Given,
  taught: Taught,
  goal: Goal,
) -> List<Assessment> {
  // Each file is assessed, or else the user is told that it was left out.
  claim result.size + leave_out.calls.size == files.size
  claim every item in result {
    (any file in files { file.name == item.title })
      and item.text.is_within(lexicon.lists.levels.size)
      and coverage.is_level_needed(item.level, item.text, lexicon.lists.levels.size, goal.target)
      and item.class.level == goal.class
      and is_credited_rightly(item.class, item.text, taught.usages, taught.lexicon)
      and lesson.is_shortest(item.lesson, item.text, item.class, goal.target)
  }

  // All that's read from a file is split into words, and all of those are counted.
  claim before words.split(given) { last inputs.read returned contents and given == contents }
  claim before profile.of(counted, _, _) {
    last words.split returned found and identical(counted, found)
  }

  claim before profile.of(_, _, given) { identical(given, given_names) }

  var assessed = List<Assessment>()
  for file in files {
    contents = inputs.read(file.path) catch e {
      leave_out(e.unquoted())
      continue
    }

    text = profile.of(words.split(contents), lexicon, given_names)
    if text.word_count == 0 {
      leave_out("{file.path}: it has no words")
      continue
    }

    class = taught.knowledge(text, goal.class)
    assessed.push(ranking.assess(file.name, text, lexicon.lists.levels.size, class, goal.target))
  }

  assessed
}

fn leave_out(file_and_reason: Str) {
  claim Log.line called

  complain("left out {file_and_reason}")
}

fn read_lexicon(options: Options) -> Lexicon {
  // Only a table is skipped among the lists, so no other file can take a level away.
  claim before roles.files_in(_, skipped) {
    every file in skipped { options.endings == file or options.irregular == file }
  }

  var lists = Lists()
  for place in options.lists {
    for file in roles.files_in(place, options.tables()) {
      roles.refuse_second_role(file, options)
      name = inputs.without_extension(file.name)
      if find_level(name, lists) is not none {
        fail Unusable { message: "two word lists are named {name}" }
      }

      parse_file(file.path, text => lists.add_level(name, text))
    }
  }

  Lexicon {
    lists,
    endings: read_table(options.endings, english_endings, endings.read),
    irregular: read_table(options.irregular, english_irregular, irregular.read),
  }
}

fn read_taught(files: [cli.File], lexicon: Lexicon) -> Taught {
  from lexicon

  var taught = Taught(lexicon)
  for file in files {
    for phrase in parse_file(file.path(), text => taught.add_file(text)) {
      place = "{file.text()}:{phrase.line_number}"
      complain("{place}: \"{phrase.written}\" isn't a listed phrase, so it teaches nothing")
    }
  }

  taught
}

fn read_names(files: [cli.File]) -> Given {
  var given = Given()
  for file in files {
    for entry in parse_file(file.path(), text => names.add_file(edit given, text)) {
      place = "{file.text()}:{entry.line_number}"
      complain("{place}: \"{entry.written}\" has a space or a hyphen, so it gives no name")
    }
  }

  given
}

fn read_table<T: Owned>(
  file: cli.File?,
  built_in: Str,
  parse: fn(Str) -> T fails entries.Mistake,
) -> T {
  if file is some(named) { return parse_file(named.path(), parse) }
  parse(built_in) catch _ { panic("the built-in tables are well formed") }
}

fn parse_file<T: Owned>(path: Path, parse: fn(Str) -> T fails entries.Mistake) -> T {
  text = inputs.read(path)
  parse(text) catch mistake {
    fail Unusable { message: "{path}:{mistake.line_number}: {mistake.problem.message}" }
  }
}

fn class_level(name: Text?, lists: Lists) -> Level {
  wanted = name else return 0
  choices = lists.levels.map(grade => grade.name).join(", ")
  find_level(wanted, lists) else fail Unusable { message: "--class has to be one of {choices}" }
}

fn find_level(name: Str, lists: Lists) -> Level? {
  lists.levels.find_where(grade => unicode.name_key(grade.name) == unicode.name_key(name))
}
