// Examples of the families and phrases that words are counted in.
import server/scenarios
import ./command { printed, run }

test "a table of endings replaces the built-in one" with scenarios {
  result = run("texts --lists lists --words --endings lists/endings.txt", [
    ("lists/A1.txt", "the\ncat\nbe\n"),
    ("lists/A2.txt", "jump\nfly\n"),
    ("texts/story.txt", "The cats jumped. The cat's flies are jumping.\n"),
    ("lists/endings.txt", "s\nies -> y\ning\n"),
  ])

  expect result == printed("""
    Levels, easiest first: A1, A2
    Goal: know 95% of a text's words. The class knows up to A1.

    Rank  Text       Words  Level needed  Vocabulary  Class knows  To teach
       1  story.txt      8  beyond A2         over 5        50.0%         4

    1. story.txt
       Level     Families  Words  Share  So far
       A1               3      4  50.0%   50.0%
       A2               2      2  25.0%   75.0%
       unlisted         2      2  25.0%  100.0%

       Teach first  Level     Words  Reaches  In the text
       fly          A2            1    62.5%  flies
       jump         A2            1    75.0%  jumping
       jumped       unlisted      1    87.5%  jumped
       cat's        unlisted      1   100.0%  cat's

       All words  Level     Words  In the text
       the        A1            2  the
       cat        A1            1  cats
       be         A1            1  are
       fly        A2            1  flies
       jump       A2            1  jumping
       jumped     unlisted      1  jumped
       cat's      unlisted      1  cat's
    """)
}

test "the phrase that starts first wins, and then the longest" with scenarios {
  result = run("texts --lists lists --words", [
    ("lists/A1.txt", "we\ngive\nup\nto\nten\nit\ngo\ncorn\ncorner\nfield\nas well\n"),
    ("lists/A2.txt", "give up\nup to\nas well as\nbus stop\ncorn field\ngo on\n"),
    ("lists/B1.txt", "on-line\n"),
    (
      "texts/story.txt",
      "We gave\nup to ten bus stops, as well as corner fields. Give it up. Go on-line.\n",
    ),
  ])

  expect result == printed("""
    Levels, easiest first: A1, A2, B1
    Goal: know 95% of a text's words. The class knows up to A1.

    Rank  Text       Words  Level needed  Vocabulary  Class knows  To teach
       1  story.txt     18  B1                    18        50.0%         4

    1. story.txt
       Level  Families  Words  Share  So far
       A1            9      9  50.0%   50.0%
       A2            3      7  38.8%   88.8%
       B1            1      2  11.1%  100.0%

       Teach first  Level  Words  Reaches  In the text
       as well as   A2         3    66.6%  as well as
       give up      A2         2    77.7%  gave up
       bus stop     A2         2    88.8%  bus stops
       on-line      B1         2   100.0%  on-line

       All words   Level  Words  In the text
       we          A1         1  we
       to          A1         1  to
       ten         A1         1  ten
       corner      A1         1  corner
       field       A1         1  fields
       give        A1         1  give
       it          A1         1  it
       up          A1         1  up
       go          A1         1  go
       as well as  A2         3  as well as
       give up     A2         2  gave up
       bus stop    A2         2  bus stops
       on-line     B1         2  on-line
    """)
}

test "a listed word keeps its family, and an unlisted one joins the nearest" with scenarios {
  result = run("texts --lists lists --words", [
    ("lists/A1.txt", "he\na\nand\nthey\nhave\nsee\nbook\ncorn\n"),
    ("lists/A2.txt", "saw\nbook: booking, bookable\n"),
    (
      "texts/story.txt",
      "He saw a saw. He has seen bookings, books and bookable corners. They swam, swimming.\n",
    ),
  ])

  expect result == printed("""
    Levels, easiest first: A1, A2
    Goal: know 95% of a text's words. The class knows up to A1.

    Rank  Text       Words  Level needed  Vocabulary  Class knows  To teach
       1  story.txt     15  beyond A2        over 10        60.0%         3

    1. story.txt
       Level     Families  Words  Share  So far
       A1               8      9  60.0%   60.0%
       A2               2      4  26.6%   86.6%
       unlisted         1      2  13.3%  100.0%

       Teach first  Level     Words  Reaches  In the text
       saw          A2            2    73.3%  saw
       booking      A2            2    86.6%  bookable, bookings
       swim         unlisted      2   100.0%  swam, swimming

       All words  Level     Words  In the text
       he         A1            2  he
       a          A1            1  a
       have       A1            1  has
       see        A1            1  seen
       book       A1            1  books
       and        A1            1  and
       corn       A1            1  corners
       they       A1            1  they
       saw        A2            2  saw
       booking    A2            2  bookable, bookings
       swim       unlisted      2  swam, swimming
    """)
}

test "a list's hyphen matches only a hyphen, and its space matches either" with scenarios {
  result = run("texts --lists lists --words", [
    ("lists/A1.txt", "a\nwould\nbe\nactor\nstory\nin\nmake\nup\nbus stop\n"),
    ("lists/A2.txt", "make up\nwell-known: well known\n"),
    ("lists/C1.txt", "would-be\nmake-up\n"),
    (
      "texts/story.txt",
      "A would-be actor would be well known. Actors make up a bus-stop story in make-\nup.\n",
    ),
  ])

  expect result == printed("""
    Levels, easiest first: A1, A2, C1
    Goal: know 95% of a text's words. The class knows up to A1.

    Rank  Text       Words  Level needed  Vocabulary  Class knows  To teach
       1  story.txt     18  C1                    13        55.5%         4

    1. story.txt
       Level  Families  Words  Share  So far
       A1            7     10  55.5%   55.5%
       A2            2      4  22.2%   77.7%
       C1            2      4  22.2%  100.0%

       Teach first  Level  Words  Reaches  In the text
       well-known   A2         2    66.6%  well known
       make up      A2         2    77.7%  make up
       would-be     C1         2    88.8%  would-be
       make-up      C1         2   100.0%  make-up

       All words   Level  Words  In the text
       a           A1         2  a
       actor       A1         2  actor, actors
       bus stop    A1         2  bus-stop
       would       A1         1  would
       be          A1         1  be
       story       A1         1  story
       in          A1         1  in
       well-known  A2         2  well known
       make up     A2         2  make up
       would-be    C1         2  would-be
       make-up     C1         2  make-up
    """)
}

test "a verb's forms stay one family when its table repeats the base" with scenarios {
  result = run("texts --lists lists --taught taught.txt --irregular irregular.txt", [
    ("lists/A1.txt", "they\nhe\nit\nbe\ntree\n"),
    ("lists/B1.txt", "cut down\n"),
    (
      "texts/story.txt",
      "They cut it. He cuts it. He is cutting it. He cuts down trees. They overcame it. He overcomes it.\n",
    ),
    ("taught.txt", "cut\n"),
    ("irregular.txt", "be: is\ncut: cut, cut\novercome: overcame, overcome\n"),
  ])

  expect result == printed("""
    Levels, easiest first: A1, B1
    Goal: know 95% of a text's words. The class knows up to A1.

    Rank  Text       Words  Level needed  Vocabulary  Class knows  To teach
       1  story.txt     20  beyond B1         over 6        80.0%         2

    1. story.txt
       Level     Families  Words  Share  So far
       A1               5     13  65.0%   65.0%
       B1               1      2  10.0%   75.0%
       unlisted         2      5  25.0%  100.0%

       Already taught: cut

       Teach first  Level     Words  Reaches  In the text
       cut down     B1            2    90.0%  cuts down
       overcome     unlisted      2   100.0%  overcame, overcomes
    """)
}
