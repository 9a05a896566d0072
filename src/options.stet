// The command line. The comments on Options are what --help prints.
import cli
import ./coverage { Percent }

// Ranks reading texts by the vocabulary that they demand, and says which words to teach first.
// TEXTS is a folder of .txt files, or one file.
pub data Options {
  texts: cli.File,
  lists: List<cli.File>,  // a word list or a folder of them, easiest first
  endings: cli.File?,  // a table of endings, in place of the built-in one
  irregular: cli.File?,  // a table of irregular forms, in place of the built-in one
  names: List<cli.File>,  // a file of names, for those that a text's capitals don't show
  coverage: Percent = 95,  // the share of a text's words that a reader has to know
  class: Text?,  // the hardest list that the class knows (default: the easiest)
  taught: List<cli.File>,  // a file of words that the class has been taught
  teach: ListSize = 10,  // the most families to list for each text
  course: Bool,  // make each text a lesson, in order of name, and remember what it teaches
  words: Bool,  // also list every family in each text
} where lists.size > 0, "--lists is needed"

pub type ListSize = Int where it >= 1

Options is cli.Cli {
  texts as "TEXTS",
  lists as "-l --lists PATH",
  names as "--names FILE",
  coverage as "-c --coverage PERCENT",
  class as "--class LEVEL",
  taught as "--taught FILE",
  teach as "-t --teach COUNT"
}

pub fn Options.tables(self) -> List<cli.File> { [@endings, @irregular].filter_map(file => file) }
