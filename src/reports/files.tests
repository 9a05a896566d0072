// Examples of which files are taken as lists and as texts.
import server/scenarios
import ./command { printed, refusal, run }

test "a file that isn't a .txt file is passed over, and a hidden one is skipped" with scenarios {
  result = run("texts --lists lists", [
    ("lists/A1.txt", "we\nmeet\nand\ndog\n"),
    (
      "texts/story.txt",
      "We met Alexandra, Bartholomew, Christopher, Evangeline, Maximilian, Nathaniel, Penelope and Penelope's dog.\n",
    ),
    ("texts/story.docx", "cat\n"),
    ("texts/.draft.txt", "cat\n"),
  ])

  report = """
    Levels, easiest first: A1
    Goal: know 95% of a text's words. The class knows up to A1.

    Rank  Text       Words  Level needed  Vocabulary  Class knows  To teach
       1  story.txt     12  A1                     4       100.0%         0

    1. story.txt
       Level  Families  Words  Share  So far
       names         7      8  66.6%   66.6%
       A1            4      4  33.3%  100.0%

       Likely names: Penelope, Alexandra, Bartholomew, Christopher, Evangeline,
         Maximilian, Nathaniel

       The class can read this now.
    """
  message = "passed over story.docx in texts: not a .txt file"
  expect result == printed(report, [message])
}

test "a folder whose only .txt file is a taught file has no texts" with scenarios {
  result = run("texts --lists lists --taught texts/week.txt", [
    ("lists/A1.txt", "the\nsit\n"),
    ("texts/week.txt", "dog\n"),
  ])

  expect result
    == refusal("texts: it has no .txt files besides tables, taught files and names files")
}
