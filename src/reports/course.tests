// Examples of courses.
import server/scenarios
import ./command { printed, run }

test "lessons go in order of name, and teach first what later ones need" with scenarios {
  result = run("texts --lists lists --course --coverage 80", [
    ("lists/A1.txt", "the\nand\n"),
    ("lists/A2.txt", "lamp\nrock\n"),
    ("lists/B1.txt", "island\ncoast\n"),
    ("texts/1.txt", "The lamp, the rock and the island.\n"),
    ("texts/2.txt", "The islands and the coast.\n"),
    ("texts/10.txt", "The island and the rocks and the coast.\n"),
  ])

  expect result == printed("""
    Levels, easiest first: A1, A2, B1
    Goal: know 80% of a text's words. The class knows up to A1.

    Lesson  Rank  Text    Words  Level needed  Vocabulary  Class knows  To teach  Reaches
         1     1  1.txt       7  A2                     4        57.1%         2    85.7%
         2     3  2.txt       5  B1                     6        80.0%         0    80.0%
         3     2  10.txt      8  B1                     6        87.5%         0    87.5%

    Families to teach: 2
    Texts that reach the goal: 3 of 3

    1. 1.txt
       Level  Families  Words  Share  So far
       A1            2      4  57.1%   57.1%
       A2            2      2  28.5%   85.7%
       B1            1      1  14.2%  100.0%

       Teach first  Level  Words  Reaches  Later  In the text
       island       B1         1    71.4%      2  island
       rock         A2         1    85.7%      1  rock

    2. 2.txt
       Level  Families  Words  Share  So far
       A1            2      3  60.0%   60.0%
       B1            2      2  40.0%  100.0%

       Already taught: island

       The class can read this now.

    3. 10.txt
       Level  Families  Words  Share  So far
       A1            2      5  62.5%   62.5%
       A2            1      1  12.5%   75.0%
       B1            2      2  25.0%  100.0%

       Already taught: rock, island

       The class can read this now.
    """)
}

test "a lesson doesn't teach what --teach cuts off" with scenarios {
  result = run("texts --lists lists --course --teach 1", [
    ("lists/A1.txt", "the\nand\n"),
    ("lists/A2.txt", "storm\nship\nrock\nlamp\n"),
    ("texts/1.txt", "The storm, the storm, the ship and the rock.\n"),
    ("texts/2.txt", "The storm and the ship.\n"),
    ("texts/3.txt", "The rock, the ship and the lamp.\n"),
  ])

  expect result == printed("""
    Levels, easiest first: A1, A2
    Goal: know 95% of a text's words. The class knows up to A1.

    Lesson  Rank  Text   Words  Level needed  Vocabulary  Class knows  To teach  Reaches
         1     3  1.txt      9  A2                     6        55.5%         3    77.7%
         2     1  2.txt      5  A2                     6        80.0%         1   100.0%
         3     2  3.txt      7  A2                     6        71.4%         2    85.7%

    Families to teach: 3
    Texts that reach the goal: 1 of 3

    1. 1.txt
       Level  Families  Words  Share  So far
       A1            2      5  55.5%   55.5%
       A2            3      4  44.4%  100.0%

       Teach first  Level  Words  Reaches  Later  In the text
       storm        A2         2    77.7%      1  storm
       It takes 2 more to reach the goal.

    2. 2.txt
       Level  Families  Words  Share  So far
       A1            2      3  60.0%   60.0%
       A2            2      2  40.0%  100.0%

       Already taught: storm

       Teach first  Level  Words  Reaches  Later  In the text
       ship         A2         1   100.0%      1  ship

    3. 3.txt
       Level  Families  Words  Share  So far
       A1            2      4  57.1%   57.1%
       A2            3      3  42.8%  100.0%

       Already taught: ship

       Teach first  Level  Words  Reaches  Later  In the text
       rock         A2         1    85.7%      0  rock
       It takes 1 more to reach the goal.
    """)
}

test "a course remembers unlisted families, and never counts a name" with scenarios {
  result = run("texts --lists lists --course", [
    ("lists/A1.txt", "the\nto\nwe\nmeet\nand\n"),
    ("lists/A2.txt", "mark\n"),
    ("texts/1.txt", "The wombats wandered to the mark.\n"),
    ("texts/2.txt", "We met Mark and the wandering wombat.\n"),
    ("texts/3.txt", "We mark the wombat's burrow.\n"),
  ])

  expect result == printed("""
    Levels, easiest first: A1, A2
    Goal: know 95% of a text's words. The class knows up to A1.

    Lesson  Rank  Text   Words  Level needed  Vocabulary  Class knows  To teach  Reaches
         1     2  1.txt      6  beyond A2         over 6        50.0%         3   100.0%
         2     1  2.txt      7  beyond A2         over 6       100.0%         0   100.0%
         3     3  3.txt      5  beyond A2         over 6        80.0%         1   100.0%

    Families to teach: 4
    Texts that reach the goal: 3 of 3

    1. 1.txt
       Level     Families  Words  Share  So far
       A1               2      3  50.0%   50.0%
       A2               1      1  16.6%   66.6%
       unlisted         2      2  33.3%  100.0%

       Teach first  Level     Words  Reaches  Later  In the text
       wombats      unlisted      1    66.6%      2  wombats
       mark         A2            1    83.3%      1  mark
       wandered     unlisted      1   100.0%      1  wandered

    2. 2.txt
       Level     Families  Words  Share  So far
       names            1      1  14.2%   14.2%
       A1               4      4  57.1%   71.4%
       unlisted         2      2  28.5%  100.0%

       Likely names: Mark

       Already taught: wandering, wombat

       The class can read this now.

    3. 3.txt
       Level     Families  Words  Share  So far
       A1               2      2  40.0%   40.0%
       A2               1      1  20.0%   60.0%
       unlisted         2      2  40.0%  100.0%

       Already taught: mark, wombat

       Teach first  Level     Words  Reaches  Later  In the text
       burrow       unlisted      1   100.0%      0  burrow
    """)
}

test "a course starts from the taught files, and has no lesson for a text that's left out"
    with scenarios {
  result = run("texts --lists lists --taught 'texts/2 taught.txt' --taught none.txt --course", [
    ("lists/A1.txt", "we\nthe\n"),
    ("lists/A2.txt", "give\ngive up\nlamp\n"),
    ("texts/1.txt", "We gave up the lamp.\n"),
    ("texts/2.txt", "1 2 3\n"),
    ("texts/3.txt", "We give the lamps. We give up.\n"),
    ("texts/2 taught.txt", "lamp\n"),
    ("none.txt", ""),
  ])

  report = """
    Levels, easiest first: A1, A2
    Goal: know 95% of a text's words. The class knows up to A1.

    Lesson  Rank  Text   Words  Level needed  Vocabulary  Class knows  To teach  Reaches
         1     1  1.txt      5  A2                     5        60.0%         1   100.0%
         2     2  3.txt      7  A2                     5        85.7%         1   100.0%

    Families to teach: 2
    Texts that reach the goal: 2 of 2

    1. 1.txt
       Level  Families  Words  Share  So far
       A1            2      2  40.0%   40.0%
       A2            2      3  60.0%  100.0%

       Already taught: lamp

       Teach first  Level  Words  Reaches  Later  In the text
       give up      A2         2   100.0%      1  gave up

    2. 3.txt
       Level  Families  Words  Share  So far
       A1            2      3  42.8%   42.8%
       A2            3      4  57.1%  100.0%

       Already taught: give up, lamp

       Teach first  Level  Words  Reaches  Later  In the text
       give         A2         1   100.0%      0  give
    """
  message = "left out texts/2.txt: it has no words"
  expect result == printed(report, [message], exit_code: 1)
}
