// Examples of which files are taken as lists and as texts.
import server/scenarios
import ./command { printed, refusal, run }

test "a file that isn't a .txt file is passed over, and a hidden one is skipped" with scenarios {
  result = run("texts --lists lists", [
    ("lists/A1.txt", "we\nmeet\nand\ndog\n"),
    (
      "texts/story.txt",
      "We met Alexandra, Bartholomew, Christopher, Evangeline, Maximilian, Nathaniel, Penelope and Penelope's dog.\n",
    ),
    ("texts/story.docx", "cat\n"),
    ("texts/.draft.txt", "cat\n"),
  ])

  report = """
    Levels, easiest first: A1
    Goal: know 95% of a text's words. The class knows up to A1.

    Rank  Text       Words  Level needed  Vocabulary  Class knows  To teach
       1  story.txt     12  A1                     4       100.0%         0

    1. story.txt
       Level  Families  Words  Share  So far
       names         7      8  66.6%   66.6%
       A1            4      4  33.3%  100.0%

       Likely names: Penelope, Alexandra, Bartholomew, Christopher, Evangeline,
         Maximilian, Nathaniel

       The class can read this now.
    """
  message = "passed over story.docx in texts: not a .txt file"
  expect result == printed(report, [message])
}

test "a folder whose only .txt file is a taught file has no texts" with scenarios {
  result = run("texts --lists lists --taught texts/week.txt", [
    ("lists/A1.txt", "the\nsit\n"),
    ("texts/week.txt", "dog\n"),
  ])

  expect result
    == refusal("texts: it has no .txt files besides tables, taught files and names files")
}

test "the texts on both sides of a table are ranked" with scenarios {
  result = run("texts --lists lists --words --irregular texts/irregular.txt", [
    ("lists/A1.txt", "the\ncat\nsit\n"),
    ("lists/A2.txt", "dog\n"),
    ("texts/a.txt", "The cat sat.\n"),
    ("texts/z.txt", "The dog sat.\n"),
    ("texts/irregular.txt", "sit: sat\n"),
  ])

  expect result == printed("""
    Levels, easiest first: A1, A2
    Goal: know 95% of a text's words. The class knows up to A1.

    Rank  Text   Words  Level needed  Vocabulary  Class knows  To teach
       1  a.txt      3  A1                     3       100.0%         0
       2  z.txt      3  A2                     4        66.6%         1

    1. a.txt
       Level  Families  Words   Share  So far
       A1            3      3  100.0%  100.0%

       The class can read this now.

       All words  Level  Words  In the text
       the        A1         1  the
       cat        A1         1  cat
       sit        A1         1  sat

    2. z.txt
       Level  Families  Words  Share  So far
       A1            2      2  66.6%   66.6%
       A2            1      1  33.3%  100.0%

       Teach first  Level  Words  Reaches  In the text
       dog          A2         1   100.0%  dog

       All words  Level  Words  In the text
       the        A1         1  the
       sit        A1         1  sat
       dog        A2         1  dog
    """)
}

test "a list that's given as a taught file is refused" with scenarios {
  result = run("texts --lists lists --taught lists/A2.txt", [
    ("lists/A1.txt", "the\nsit\n"),
    ("lists/A2.txt", "dog\n"),
    ("lists/B1.txt", "storm\n"),
    ("texts/story.txt", "The dog sat.\n"),
  ])

  expect result == refusal("lists/A2.txt: it's both a word list and a taught file")
}

test "a list that's named directly, and given as a names file, is refused" with scenarios {
  result = run("texts --lists lists/A1.txt --lists lists/A2.txt --names lists/A2.txt", [
    ("lists/A1.txt", "the\nsit\n"),
    ("lists/A2.txt", "dog\n"),
    ("texts/story.txt", "The dog sat.\n"),
  ])

  expect result == refusal("lists/A2.txt: it's both a word list and a names file")
}
