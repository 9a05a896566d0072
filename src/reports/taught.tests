// Examples of taught files.
import server/scenarios
import ../entries
import ./command { printed, refusal, run }

test "taught families are known, and change the order within a level" with scenarios {
  result = run("texts --lists lists --taught week1.txt --taught week2.txt", [
    ("lists/A1.txt", "the\ncat\nsee\nin\nthen\nand\nhit\n"),
    ("lists/A2.txt", "ship\ncorn\ncorner\nclimb\nstorm\nlamp\nrock\n"),
    ("texts/a.txt", "The cat saw the ship in the corner.\n"),
    ("texts/b.txt", "Then Anna climbs. The storm hit the lamp, the lamps and the rock.\n"),
    ("week1.txt", "# Week 1\nclimbed\nStorm: lamp\n"),
    ("week2.txt", "corn\ncat\n"),
  ])

  expect result == printed("""
    Levels, easiest first: A1, A2
    Goal: know 95% of a text's words. The class knows up to A1.

    Rank  Text   Words  Level needed  Vocabulary  Class knows  To teach
       1  b.txt     13  A2                    14        92.3%         1
       2  a.txt      8  A2                    14        75.0%         2

    1. b.txt
       Level  Families  Words  Share  So far
       names         1      1   7.6%    7.6%
       A1            4      7  53.8%   61.5%
       A2            4      5  38.4%  100.0%

       Likely names: Anna

       Already taught: lamp, climb, storm

       Teach first  Level  Words  Reaches  In the text
       rock         A2         1   100.0%  rock

    2. a.txt
       Level  Families  Words  Share  So far
       A1            4      6  75.0%   75.0%
       A2            2      2  25.0%  100.0%

       Teach first  Level  Words  Reaches  In the text
       ship         A2         1    87.5%  ship
       corner       A2         1   100.0%  corner
    """)
}

test "a taught phrase teaches only itself, and only if it's listed" with scenarios {
  result = run("texts --lists lists --taught taught.txt --words", [
    ("lists/A1.txt", "we\nthey\ntea\nthe\nrain\nin\nof\nup\n"),
    ("lists/A2.txt", "give\ngive up\ntake\noff\n"),
    ("lists/B1.txt", "in spite of\nspite\n"),
    ("texts/story.txt", "We give up. They give us tea in spite of the rain. We take off.\n"),
    ("taught.txt", "gave up\nspite\ntake off\n"),
  ])

  report = """
    Levels, easiest first: A1, A2, B1
    Goal: know 95% of a text's words. The class knows up to A1.

    Rank  Text       Words  Level needed  Vocabulary  Class knows  To teach
       1  story.txt     15  B1                    14        60.0%         4

    1. story.txt
       Level  Families  Words  Share  So far
       A1            5      7  46.6%   46.6%
       A2            4      5  33.3%   80.0%
       B1            1      3  20.0%  100.0%

       Already taught: give up

       Teach first  Level  Words  Reaches  In the text
       in spite of  B1         3    80.0%  in spite of
       give         A2         1    86.6%  give
       take         A2         1    93.3%  take
       off          A2         1   100.0%  off

       All words    Level  Words  In the text
       we           A1         3  us, we
       they         A1         1  they
       tea          A1         1  tea
       the          A1         1  the
       rain         A1         1  rain
       give up      A2         2  give up
       give         A2         1  give
       take         A2         1  take
       off          A2         1  off
       in spite of  B1         3  in spite of
    """
  message = "taught.txt:3: \"take off\" isn't a listed phrase, so it teaches nothing"
  expect result == printed(report, [message])
}

test "a taught file with a bad line is refused" with scenarios {
  result = run("texts --lists lists --taught taught.txt", [
    ("lists/A1.txt", "the\ncat\nsit\n"),
    ("texts/story.txt", "The cat sat.\n"),
    ("taught.txt", "lamp\nbank (n.)\n"),
  ])

  expect result == refusal("taught.txt:2: {entries.Problem.bad_term.message}")
}
