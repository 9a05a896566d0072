// Examples of where a word or a number starts and ends.
import server/scenarios
import ./command { printed, run }

test "a word that's stuck to a footnote's number is counted" with scenarios {
  result = run("texts --lists lists --words", [
    ("lists/A1.txt", "the\ncat\nsit\ndog\nleave\nat\non\nshe\nsee\nit\nin\n"),
    ("texts/story.txt", "The cat sat.12The dog left at 3pm on the 3rd. 13She saw it in 3D.\n"),
  ])

  expect result == printed("""
    Levels, easiest first: A1
    Goal: know 95% of a text's words. The class knows up to A1.

    Rank  Text       Words  Level needed  Vocabulary  Class knows  To teach
       1  story.txt     13  A1                    11       100.0%         0

    1. story.txt
       Level  Families  Words   Share  So far
       A1           11     13  100.0%  100.0%

       The class can read this now.

       All words  Level  Words  In the text
       the        A1         3  the
       cat        A1         1  cat
       sit        A1         1  sat
       dog        A1         1  dog
       leave      A1         1  left
       at         A1         1  at
       on         A1         1  on
       she        A1         1  she
       see        A1         1  saw
       it         A1         1  it
       in         A1         1  in
    """)
}

test "a letter, a hyphen and a word are one word" with scenarios {
  result = run("texts --lists lists --words", [
    ("lists/A1.txt", "I\na\nget\n"),
    ("lists/A2.txt", "T-shirt\nemail: e-mail\n"),
    ("texts/story.txt", "My T-shirts got an X-ray. I-I got e-mails.\n"),
  ])

  expect result == printed("""
    Levels, easiest first: A1, A2
    Goal: know 95% of a text's words. The class knows up to A1.

    Rank  Text       Words  Level needed  Vocabulary  Class knows  To teach
       1  story.txt      9  beyond A2         over 5        66.6%         3

    1. story.txt
       Level     Families  Words  Share  So far
       A1               3      6  66.6%   66.6%
       A2               2      2  22.2%   88.8%
       unlisted         1      1  11.1%  100.0%

       Teach first  Level     Words  Reaches  In the text
       T-shirt      A2            1    77.7%  t-shirts
       email        A2            1    88.8%  e-mails
       x-ray        unlisted      1   100.0%  x-ray

       All words  Level     Words  In the text
       I          A1            3  i, my
       get        A1            2  got
       a          A1            1  an
       T-shirt    A2            1  t-shirts
       email      A2            1  e-mails
       x-ray      unlisted      1  x-ray
    """)
}

test "the words around signs such as & are counted" with scenarios {
  result = run("texts --lists lists --words", [
    ("lists/A1.txt", "fish\nchip\ncost\n"),
    ("lists/A2.txt", "tax\n"),
    ("texts/story.txt", "Fish & chips cost £5 + tax.\n"),
  ])

  expect result == printed("""
    Levels, easiest first: A1, A2
    Goal: know 95% of a text's words. The class knows up to A1.

    Rank  Text       Words  Level needed  Vocabulary  Class knows  To teach
       1  story.txt      4  A2                     4        75.0%         1

    1. story.txt
       Level  Families  Words  Share  So far
       A1            3      3  75.0%   75.0%
       A2            1      1  25.0%  100.0%

       Teach first  Level  Words  Reaches  In the text
       tax          A2         1   100.0%  tax

       All words  Level  Words  In the text
       fish       A1         1  fish
       chip       A1         1  chips
       cost       A1         1  cost
       tax        A2         1  tax
    """)
}

test "a.m. or p.m. straight after a digit belongs to the number" with scenarios {
  result = run("texts --lists lists --words", [
    ("lists/A1.txt", "we\nget up\nat\nand\neat\nsleep\nnot\n"),
    ("lists/A2.txt", "p.m.\n"),
    (
      "texts/story.txt",
      "We get up at 7a.m. and eat at 7.30a.m. We sleep at 9P.M. and not at 10 p.m.\n",
    ),
  ])

  expect result == printed("""
    Levels, easiest first: A1, A2
    Goal: know 95% of a text's words. The class knows up to A1.

    Rank  Text       Words  Level needed  Vocabulary  Class knows  To teach
       1  story.txt     14  A2                     8        92.8%         1

    1. story.txt
       Level  Families  Words  Share  So far
       A1            7     13  92.8%   92.8%
       A2            1      1   7.1%  100.0%

       Teach first  Level  Words  Reaches  In the text
       p.m.         A2         1   100.0%  p.m

       All words  Level  Words  In the text
       at         A1         4  at
       we         A1         2  we
       get up     A1         2  get up
       and        A1         2  and
       eat        A1         1  eat
       sleep      A1         1  sleep
       not        A1         1  not
       p.m.       A2         1  p.m
    """)
}
