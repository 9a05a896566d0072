// Examples of the levels, the class and the order of the texts.
import server/scenarios
import ./command { printed, refusal, run }

test "levels go by number, a share isn't rounded up, and tied texts go by name" with scenarios {
  result = run("texts --lists lists --class 2K --coverage 66.7", [
    ("lists/1k.txt", "the\ncat\nsee\nand\n"),
    ("lists/2k.txt", "fox\n"),
    ("lists/10k.txt", "owl\nyak\n"),
    ("texts/a.txt", "The cat saw the fox, the owl, the yak.\n"),
    ("texts/b.txt", "The fox saw yaks and owls.\n"),
    ("texts/c.txt", "The fox saw the yak, the yak, the owl.\n"),
  ])

  expect result == printed("""
    Levels, easiest first: 1k, 2k, 10k
    Goal: know 66.7% of a text's words. The class knows up to 2k.

    Rank  Text   Words  Level needed  Vocabulary  Class knows  To teach
       1  a.txt      9  2k                     5        77.7%         0
       2  b.txt      6  10k                    7        66.6%         1
       3  c.txt      9  10k                    7        66.6%         1

    1. a.txt
       Level  Families  Words  Share  So far
       1k            3      6  66.6%   66.6%
       2k            1      1  11.1%   77.7%
       10k           2      2  22.2%  100.0%

       The class can read this now.

    2. b.txt
       Level  Families  Words  Share  So far
       1k            3      3  50.0%   50.0%
       2k            1      1  16.6%   66.6%
       10k           2      2  33.3%  100.0%

       Teach first  Level  Words  Reaches  In the text
       yak          10k        1    83.3%  yaks

    3. c.txt
       Level  Families  Words  Share  So far
       1k            2      5  55.5%   55.5%
       2k            1      1  11.1%   66.6%
       10k           2      3  33.3%  100.0%

       Teach first  Level  Words  Reaches  In the text
       yak          10k        2    88.8%  yak
    """)
}

test "a class has to be one of the levels" with scenarios {
  result = run("texts --lists lists --class B2", [
    ("lists/A1.txt", "the\nsit\n"),
    ("lists/A2.txt", "dog\n"),
    ("texts/story.txt", "The dog sat.\n"),
  ])

  expect result == refusal("--class has to be one of A1, A2")
}
