// Examples of the names that a text's capitals show.
import server/scenarios
import ./command { printed, run }

test "headings, titles and words in capitals each have their rule" with scenarios {
  result = run("texts --lists lists --words", [
    ("lists/A1.txt", "the\nold\nmeet\non\nwe\nsell\nbook\nEnglish\nMonday\nbrown\n"),
    ("lists/A2.txt", "rose\ndig\n"),
    (
      "texts/story.txt",
      "The Old Wombat\n\nDr. Brown met Prof. Rose on Elm\nDr. Wombats dig on Mondays. We sell DVDs; Lee sells English books.\n",
    ),
  ])

  expect result == printed("""
    Levels, easiest first: A1, A2
    Goal: know 95% of a text's words. The class knows up to A1.

    Rank  Text       Words  Level needed  Vocabulary  Class knows  To teach
       1  story.txt     22  beyond A2        over 12        68.1%         4

    1. story.txt
       Level     Families  Words  Share  So far
       names            4      4  18.1%   18.1%
       A1               9     11  50.0%   68.1%
       A2               2      2   9.0%   77.2%
       unlisted         3      5  22.7%  100.0%

       Likely names: Brown, Prof, Elm, Lee

       Teach first  Level     Words  Reaches  In the text
       wombat       unlisted      2    77.2%  wombat, wombats
       dr           unlisted      2    86.3%  dr
       rose         A2            1    90.9%  rose
       dig          A2            1    95.4%  dig

       All words  Level     Words  In the text
       Brown      names         1  Brown
       Prof       names         1  Prof
       Elm        names         1  Elm
       Lee        names         1  Lee
       on         A1            2  on
       sell       A1            2  sell, sells
       the        A1            1  the
       old        A1            1  old
       meet       A1            1  met
       Monday     A1            1  mondays
       we         A1            1  we
       English    A1            1  english
       book       A1            1  books
       rose       A2            1  rose
       dig        A2            1  dig
       wombat     unlisted      2  wombat, wombats
       dr         unlisted      2  dr
       dvds       unlisted      1  dvds
    """)
}

test "a listed word that starts a sentence after a comma or a number is no name" with scenarios {
  result = run("texts --lists lists --words", [
    ("lists/A1.txt", "dear\nhow\nbe\nyou\nit\n"),
    ("lists/A2.txt", "exercise\ndescribe\n"),
    ("texts/story.txt", "Dear Anna, How are you?\nExercise 1 Describe it.\n"),
  ])

  expect result == printed("""
    Levels, easiest first: A1, A2
    Goal: know 95% of a text's words. The class knows up to A1.

    Rank  Text       Words  Level needed  Vocabulary  Class knows  To teach
       1  story.txt      8  A2                     7        75.0%         2

    1. story.txt
       Level  Families  Words  Share  So far
       names         1      1  12.5%   12.5%
       A1            5      5  62.5%   75.0%
       A2            2      2  25.0%  100.0%

       Likely names: Anna

       Teach first  Level  Words  Reaches  In the text
       exercise     A2         1    87.5%  exercise
       describe     A2         1   100.0%  describe

       All words  Level  Words  In the text
       Anna       names      1  Anna
       dear       A1         1  dear
       how        A1         1  how
       be         A1         1  are
       you        A1         1  you
       it         A1         1  it
       exercise   A2         1  exercise
       describe   A2         1  describe
    """)
}

test "a name after a comma or a number is found if it's unlisted, or shown elsewhere"
    with scenarios {
  result = run("texts --lists lists --words", [
    ("lists/A1.txt", "hello\nwe\nmeet\nin\nleave\n"),
    ("lists/A2.txt", "rose\nmark\n"),
    ("texts/story.txt", "Hello, Rose. We met Rose. In 1999 Okafor left. Hello, Mark.\n"),
  ])

  expect result == printed("""
    Levels, easiest first: A1, A2
    Goal: know 95% of a text's words. The class knows up to A1.

    Rank  Text       Words  Level needed  Vocabulary  Class knows  To teach
       1  story.txt     10  A2                     7        90.0%         1

    1. story.txt
       Level  Families  Words  Share  So far
       names         2      3  30.0%   30.0%
       A1            5      6  60.0%   90.0%
       A2            1      1  10.0%  100.0%

       Likely names: Rose, Okafor

       Teach first  Level  Words  Reaches  In the text
       mark         A2         1   100.0%  mark

       All words  Level  Words  In the text
       Rose       names      2  Rose
       Okafor     names      1  Okafor
       hello      A1         2  hello
       we         A1         1  we
       meet       A1         1  met
       in         A1         1  in
       leave      A1         1  left
       mark       A2         1  mark
    """)
}

test "a sentence's first word is no name after a paragraph's label" with scenarios {
  result = run("texts --lists lists --words", [
    ("lists/A1.txt", "a\ncome\nat\nnight\nevery\nyear\nto\nexample\n"),
    ("lists/B1.txt", "flood\nriver\n"),
    (
      "texts/exam.txt",
      "A  Floods come at night. Floods come every year.\nB Wombats come at night.\nExample  Rivers come to Lima.\n",
    ),
  ])

  expect result == printed("""
    Levels, easiest first: A1, B1
    Goal: know 95% of a text's words. The class knows up to A1.

    Rank  Text      Words  Level needed  Vocabulary  Class knows  To teach
       1  exam.txt     19  beyond B1        over 10        73.6%         4

    1. exam.txt
       Level     Families  Words  Share  So far
       names            1      1   5.2%    5.2%
       A1               8     13  68.4%   73.6%
       B1               2      3  15.7%   89.4%
       unlisted         2      2  10.5%  100.0%

       Likely names: Lima

       Teach first  Level     Words  Reaches  In the text
       flood        B1            2    84.2%  floods
       river        B1            1    89.4%  rivers
       b            unlisted      1    94.7%  b
       wombats      unlisted      1   100.0%  wombats

       All words  Level     Words  In the text
       Lima       names         1  Lima
       come       A1            4  come
       at         A1            2  at
       night      A1            2  night
       a          A1            1  a
       every      A1            1  every
       year       A1            1  year
       example    A1            1  example
       to         A1            1  to
       flood      B1            2  floods
       river      B1            1  rivers
       b          unlisted      1  b
       wombats    unlisted      1  wombats
    """)
}

test "a sentence's first word is no name after a speaker's label" with scenarios {
  result = run("texts --lists lists --names names.txt", [
    ("lists/A1.txt", "the\ntree\ndog\nman\nMr\nbrown\n"),
    ("lists/A2.txt", "climb\n"),
    ("lists/B1.txt", "protect\nwarn\n"),
    ("texts/play.txt", "TOM  Climb the tree.\nANNA Protect the dog.\nMr Brown  Warn the man.\n"),
    ("names.txt", "Tom\nAnna\n"),
  ])

  expect result == printed("""
    Levels, easiest first: A1, A2, B1
    Goal: know 95% of a text's words. The class knows up to A1.

    Rank  Text      Words  Level needed  Vocabulary  Class knows  To teach
       1  play.txt     13  B1                     9        76.9%         3

    1. play.txt
       Level  Families  Words  Share  So far
       names         3      3  23.0%   23.0%
       A1            5      7  53.8%   76.9%
       A2            1      1   7.6%   84.6%
       B1            2      2  15.3%  100.0%

       Likely names: TOM, ANNA, Brown

       Teach first  Level  Words  Reaches  In the text
       climb        A2         1    84.6%  climb
       protect      B1         1    92.3%  protect
       warn         B1         1   100.0%  warn
    """)
}
