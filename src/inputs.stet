// Finds and reads the files that the command line names.
import io
import unicode

pub data File { name: Text, path: Path }

// `passed_over` names what's in a folder besides its .txt files and hidden ones.
pub data Found { files: List<File>, passed_over: List<Text> = [] }

// Returns the .txt files in a folder, with 2.txt before 10.txt, or else the one file that's named.
pub fn find(place: Path, as_given: Str) -> Found {
  // Only a hidden file is dropped without a word.
  claim if succeeds {
    every io.list_names(_) returned names {
      every name in names {
        name.starts_with(".")
          or result.passed_over.has(name)
          or result.files.any(file => file.name == name)
      }
    }
  }

  // Unless it's the one file, the folder is really listed.
  claim if succeeds { result.files.size == 1 or io.list_names(_) returned _ }

  if io.stat(place)?.kind != :folder {
    _ = io.stat(place) else fail io.error(place, :missing)
    return Found { files: [File { name: as_given.cut_last('/').1 else as_given, path: place }] }
  }

  var found = Found { files: [] }
  for name in io.list_names(place).sorted_by(name => sort_key(without_extension(name))) {
    if name.starts_with(".") { continue }
    if without_extension(name) == name {
      found.passed_over.push(name)
    } else {
      found.files.push(File { name, path: "{place}/{name}" })
    }
  }

  found
}

pub fn without_extension(name: Str) -> Str {
  (stem, extension) = name.cut_last('.')
  if extension is some(letters) and letters.equals_no_case_ascii("txt") { stem } else { name }
}

// Puts each number's length before it, so that longer numbers sort later.
fn sort_key(name: Str) -> Text {
  var key = "", rest = name
  while not rest.is_empty() {
    (letters, after) = unicode.split_prefix_where(rest, c => not c.is_digit())
    (digits, beyond) = unicode.split_prefix_where(after, c => c.is_digit())
    (_, number) = unicode.split_prefix_where(digits, c => c == '0')
    key.add(unicode.lower(letters))
    if not digits.is_empty() { key.add("{number.size.zero_pad(3)}{number}") }
    rest = beyond
  }

  key
}

// UTF-16 can pass for UTF-8 with a zero after each letter, which would make each letter a word.
pub fn read(path: Path) -> Text {
  text = io.read_text(path)
  if text.has(0) { fail io.error(path, :not_utf8) }
  text
}

test "numbers in names sort by value" {
  names = ["10", "A2+", "2", "b1", "01", "A2", "level 10", "level 9"]
  expect names.sorted_by(name => sort_key(name))
    == ["01", "2", "10", "A2", "A2+", "b1", "level 9", "level 10"]
}
