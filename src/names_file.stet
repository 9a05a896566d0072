// Reads the names that the teacher gives.
import ./entries { Ignored, Term }
import ./names { Given }
import ./spelling { without_contraction }

// Adds each name of a file that's written like a word list. As in a text, "Tom's" is the name
// "Tom". Returns the entries that have a space or a hyphen, and so give no name.
pub fn add_names(edit given: Given, text: Str) -> List<Ignored> {
  // It adds what each entry gives, and nothing else.
  claim if succeeds {
    every name: Text {
      given.has(name)
        == ((old given).has(name) or any line in entries.lines(text) {
          any term in line.entry() { gives(term, name) }
        })
    }
  }

  var ignored = List<Ignored>()
  for line in entries.lines(text) {
    for term in line.entry() {
      if term.spelling.has(' ') or term.spelling.has('-') {
        ignored.push(Ignored { line_number: line.number, written: term.written })
      } else {
        given.add(without_contraction(term.spelling))
      }
    }
  }

  ignored
}

spec fn gives(term: Term, name: Str) -> Bool {
  not term.spelling.has(' ')
    and not term.spelling.has('-')
    and name == without_contraction(term.spelling)
}
