// Reads the files that the texts are measured by: the lists, tables, taught files and names files.
import cli
import ./endings
import ./entries { Ignored }
import ./inputs
import ./irregular
import ./lexicon { Lexicon }
import ./lists { Lists }
import ./messages { Unusable, complain }
import ./names { Given }
import ./names_file
import ./options { Options }
import ./roles
import ./taught { Taught }

const english_endings: Str = embed "../english/endings.txt"
const english_irregular: Str = embed "../english/irregular.txt"

pub fn read_lexicon(options: Options) -> Lexicon {
  // Only a table is skipped among the lists, so no other file can take a level away.
  claim before roles.files_in(_, skipped) {
    every file in skipped { options.endings == file or options.irregular == file }
  }

  var lists = Lists()
  for place in options.lists {
    for file in roles.files_in(place, options.tables()) {
      roles.refuse_second_role(file, options)
      name = inputs.without_extension(file.name)
      if lists.find_level(name) is not none {
        fail Unusable { message: "two word lists are named {name}" }
      }

      parse_file(file.path, text => lists.add_level(name, text))
    }
  }

  Lexicon {
    lists,
    endings: read_table(options.endings, english_endings, endings.read),
    irregular: read_table(options.irregular, english_irregular, irregular.read),
  }
}

fn read_table<T: Owned>(
  file: cli.File?,
  built_in: Str,
  parse: fn(Str) -> T fails entries.Mistake,
) -> T {
  if file is some(named) { return parse_file(named.path(), parse) }
  parse(built_in) catch _ { panic("the built-in tables are well formed") }
}

pub fn read_taught(files: [cli.File], lexicon: Lexicon) -> Taught {
  from lexicon

  var taught = Taught(lexicon)
  add_each(files, "isn't a listed phrase, so it teaches nothing", text => taught.add_file(text))
  taught
}

pub fn read_names(files: [cli.File]) -> Given {
  var given = Given()
  add_each(files, "has a space or a hyphen, so it gives no name", text => {
    names_file.add_names(edit given, text)
  })

  given
}

// Passes each file's text to `add`, and tells the user about each entry that it ignores.
fn add_each(
  files: [cli.File],
  why_ignored: Str,
  add: fn(Str) -> List<Ignored> fails entries.Mistake,
) {
  for file in files {
    for entry in parse_file(file.path(), add) {
      complain("{file.text()}:{entry.line_number}: \"{entry.written}\" {why_ignored}")
    }
  }
}

fn parse_file<T: Owned>(path: Path, parse: fn(Str) -> T fails entries.Mistake) -> T {
  text = inputs.read(path)
  parse(text) catch mistake {
    fail Unusable { message: "{path}:{mistake.line_number}: {mistake.problem.message}" }
  }
}
