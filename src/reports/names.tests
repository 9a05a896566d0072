// Examples of the names that a text's capitals show.
import server/scenarios
import ./command { printed, run }

test "headings, titles and words in capitals each have their rule" with scenarios {
  result = run("texts --lists lists --words", [
    ("lists/A1.txt", "the\nold\nmeet\non\nwe\nsell\nbook\nEnglish\nMonday\nbrown\n"),
    ("lists/A2.txt", "rose\ndig\n"),
    (
      "texts/story.txt",
      "The Old Wombat\n\nDr. Brown met Prof. Rose on Elm\nDr. Wombats dig on Mondays. We sell DVDs; Lee sells English books.\n",
    ),
  ])

  expect result == printed("""
    Levels, easiest first: A1, A2
    Goal: know 95% of a text's words. The class knows up to A1.

    Rank  Text       Words  Level needed  Vocabulary  Class knows  To teach
       1  story.txt     22  beyond A2        over 12        68.1%         4

    1. story.txt
       Level     Families  Words  Share  So far
       names            4      4  18.1%   18.1%
       A1               9     11  50.0%   68.1%
       A2               2      2   9.0%   77.2%
       unlisted         3      5  22.7%  100.0%

       Likely names: Brown, Prof, Elm, Lee

       Teach first  Level     Words  Reaches  In the text
       wombat       unlisted      2    77.2%  wombat, wombats
       dr           unlisted      2    86.3%  dr
       rose         A2            1    90.9%  rose
       dig          A2            1    95.4%  dig

       All words  Level     Words  In the text
       Brown      names         1  Brown
       Prof       names         1  Prof
       Elm        names         1  Elm
       Lee        names         1  Lee
       on         A1            2  on
       sell       A1            2  sell, sells
       the        A1            1  the
       old        A1            1  old
       meet       A1            1  met
       Monday     A1            1  mondays
       we         A1            1  we
       English    A1            1  english
       book       A1            1  books
       rose       A2            1  rose
       dig        A2            1  dig
       wombat     unlisted      2  wombat, wombats
       dr         unlisted      2  dr
       dvds       unlisted      1  dvds
    """)
}
