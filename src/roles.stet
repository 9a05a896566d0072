// Decides which files are word lists or texts, since a file with another role may be kept among
// them. It's skipped there, unless that could take a level away, and then it's refused.
import cli
import io
import ./inputs { File }
import ./messages { Unusable, complain }
import ./options { Options }

// Returns the lists or texts in a place, and fails if it has none. `skipped` are the files with
// another role that may be kept there.
pub fn files_in(place: cli.File, skipped: [cli.File]) -> List<File> {
  // It drops no file but one that it has found to be one of those, and adds none.
  claim if succeeds {
    any inputs.find(_, _) returned listed {
      result.size <= listed.files.size
        and (result.size == listed.files.size or is_same(_, _) returned true)
        and every file in listed.files { result.has(file) or is_found_skipped(file, skipped) }
    }
  }

  // There's a message for each name that's passed over.
  claim if succeeds {
    any inputs.find(_, _) returned listed { complain.calls.size == listed.passed_over.size }
  }

  found = inputs.find(place.path(), place.text())
  report_passed_over(found.passed_over, place)
  files = without(found.files, skipped)
  if files.is_empty() {
    fail Unusable { message: "{place.text()}: {why_empty(place, found.files, skipped)}" }
  }

  files
}

fn report_passed_over(names: [Text], place: cli.File) {
  claim complain.calls.size == names.size

  for name in names {
    complain("passed over {name} in {place.text()}: not a .txt file")
  }
}

fn without(files: [File], skipped: [cli.File]) -> List<File> {
  claim result.size <= files.size and (result.size == files.size or is_same(_, _) returned true)
  claim every file in files { result.has(file) or is_found_skipped(file, skipped) }

  var kept = List<File>()
  for file in files {
    if not is_among(file.path, skipped) { kept.push(file) }
  }

  kept
}

fn why_empty(place: cli.File, found: [File], skipped: [cli.File]) -> Str {
  if found.is_empty() {
    "it has no .txt files"
  } else if is_among(place.path(), skipped) {
    "it's also given as a table, a taught file or a names file"
  } else {
    "it has no .txt files besides tables, taught files and names files"
  }
}

pub fn refuse_second_role(list: File, options: Options) {
  role = if is_among(list.path, options.taught) {
    "a taught file"
  } else if is_among(list.path, options.names) {
    "a names file"
  } else {
    return
  }

  fail Unusable { message: "{list.path}: it's both a word list and {role}" }
}

fn is_among(path: Path, files: [cli.File]) -> Bool { files.any(named => is_same(named, path)) }

spec fn is_found_skipped(file: File, skipped: [cli.File]) -> Bool {
  any named in skipped { is_same(named, file.path) returned true }
}

// A file that can't be looked at is reported when it's read.
fn is_same(named: cli.File, path: Path) -> Bool {
  claim if result { io.is_same_file(named.path(), path) returned true }

  io.is_same_file(named.path(), path) catch _ { false }
}
