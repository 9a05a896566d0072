// Examples of names files.
import server/scenarios
import ../entries
import ./command { printed, refusal, run }

test "a given name that only starts sentences is a name" with scenarios {
  result = run("texts --lists lists --names names.txt", [
    ("lists/A1.txt", "have\na\ndog\nand\nthe\nrun\nto\n"),
    ("lists/A2.txt", "farm\n"),
    ("texts/story.txt", "Tom had a dog. Tom and the dog ran to the farm.\n"),
    ("names.txt", "Tom\nAnna\n"),
  ])

  expect result == printed("""
    Levels, easiest first: A1, A2
    Goal: know 95% of a text's words. The class knows up to A1.

    Rank  Text       Words  Level needed  Vocabulary  Class knows  To teach
       1  story.txt     12  A2                     8        91.6%         1

    1. story.txt
       Level  Families  Words  Share  So far
       names         1      2  16.6%   16.6%
       A1            7      9  75.0%   91.6%
       A2            1      1   8.3%  100.0%

       Likely names: Tom

       Teach first  Level  Words  Reaches  In the text
       farm         A2         1   100.0%  farm
    """)
}

test "a given name counts in a heading, a label and a possessive" with scenarios {
  result = run("texts --lists lists --names girls.txt --names boys.txt --words", [
    ("lists/A1.txt", "and\nthe\nwhere\nbe\nit\n"),
    ("lists/A2.txt", "train\nlate\n"),
    (
      "texts/play.txt",
      "Maria and the Train\nMARIA: Where is the train?\nTom: It is late.\nMaria: Tom's train is late.\nPedro: It is.\n",
    ),
    ("girls.txt", "# Girls\nmaria\n"),
    ("boys.txt", "Thomas: Tom\n"),
  ])

  expect result == printed("""
    Levels, easiest first: A1, A2
    Goal: know 95% of a text's words. The class knows up to A1.

    Rank  Text      Words  Level needed  Vocabulary  Class knows  To teach
       1  play.txt     21  A2                     7        71.4%         2

    1. play.txt
       Level     Families  Words  Share  So far
       names            2      5  23.8%   23.8%
       A1               5     10  47.6%   71.4%
       A2               2      5  23.8%   95.2%
       unlisted         1      1   4.7%  100.0%

       Likely names: Maria, Tom

       Teach first  Level  Words  Reaches  In the text
       train        A2         3    85.7%  train
       late         A2         2    95.2%  late

       All words  Level     Words  In the text
       Maria      names         3  MARIA, Maria
       Tom        names         2  Tom
       be         A1            4  is
       the        A1            2  the
       it         A1            2  it
       and        A1            1  and
       where      A1            1  where
       train      A2            3  train
       late       A2            2  late
       pedro      unlisted      1  pedro
    """)
}

test "a phrase wins over a given name, and a month or a word in lower case is none" with scenarios {
  result = run("texts --lists lists --names names.txt --words", [
    ("lists/A1.txt", "we\nmeet\nin\nshe\nhave\na\n"),
    ("lists/A2.txt", "rose\nMay\n"),
    ("lists/B1.txt", "New Zealand\n"),
    ("texts/story.txt", "We met Rose in May. She had a rose in New Zealand.\n"),
    ("names.txt", "Rose\nMay\nZealand\n"),
  ])

  expect result == printed("""
    Levels, easiest first: A1, A2, B1
    Goal: know 95% of a text's words. The class knows up to A1.

    Rank  Text       Words  Level needed  Vocabulary  Class knows  To teach
       1  story.txt     12  B1                     9        66.6%         3

    1. story.txt
       Level  Families  Words  Share  So far
       names         1      1   8.3%    8.3%
       A1            6      7  58.3%   66.6%
       A2            2      2  16.6%   83.3%
       B1            1      2  16.6%  100.0%

       Likely names: Rose

       Teach first  Level  Words  Reaches  In the text
       New Zealand  B1         2    83.3%  new zealand
       May          A2         1    91.6%  may
       rose         A2         1   100.0%  rose

       All words    Level  Words  In the text
       Rose         names      1  Rose
       in           A1         2  in
       we           A1         1  we
       meet         A1         1  met
       she          A1         1  she
       have         A1         1  had
       a            A1         1  a
       May          A2         1  may
       rose         A2         1  rose
       New Zealand  B1         2  new zealand
    """)
}

test "a given name doesn't hide a listed word" with scenarios {
  result = run("texts --lists lists --names names.txt", [
    ("lists/A1.txt", "you\ncome\nthe\nanswer\nI\nyes\n"),
    ("lists/A2.txt", "will\nmark\n"),
    ("texts/story.txt", "Will you come? Yes, I will. Mark the answer. Yes, Mark the answer.\n"),
    ("names.txt", "Will\nMark\n"),
  ])

  expect result == printed("""
    Levels, easiest first: A1, A2
    Goal: know 95% of a text's words. The class knows up to A1.

    Rank  Text       Words  Level needed  Vocabulary  Class knows  To teach
       1  story.txt     13  A2                     8        69.2%         2

    1. story.txt
       Level  Families  Words  Share  So far
       A1            6      9  69.2%   69.2%
       A2            2      4  30.7%  100.0%

       Teach first  Level  Words  Reaches  In the text
       will         A2         2    84.6%  will
       mark         A2         2   100.0%  mark
    """)
}

test "a given name that's listed, or also in lower case, is found as if it weren't given"
    with scenarios {
  result = run("texts --lists lists --names names.txt --words", [
    ("lists/A1.txt", "we\nmeet\nhave\na\ndog\nthe\nman\n"),
    ("lists/A2.txt", "rose\n"),
    ("texts/story.txt", "We met Rose. Rose had a dog. Bill the man. Tom had the bill.\n"),
    ("names.txt", "Rose\nBill\nTom\n"),
  ])

  expect result == printed("""
    Levels, easiest first: A1, A2
    Goal: know 95% of a text's words. The class knows up to A1.

    Rank  Text       Words  Level needed  Vocabulary  Class knows  To teach
       1  story.txt     14  beyond A2         over 8        85.7%         1

    1. story.txt
       Level     Families  Words  Share  So far
       names            2      3  21.4%   21.4%
       A1               7      9  64.2%   85.7%
       unlisted         1      2  14.2%  100.0%

       Likely names: Rose, Tom

       Teach first  Level     Words  Reaches  In the text
       bill         unlisted      2   100.0%  bill

       All words  Level     Words  In the text
       Rose       names         2  Rose
       Tom        names         1  Tom
       have       A1            2  had
       the        A1            2  the
       we         A1            1  we
       meet       A1            1  met
       a          A1            1  a
       dog        A1            1  dog
       man        A1            1  man
       bill       unlisted      2  bill
    """)
}

test "an entry with a space gives no name, and is reported" with scenarios {
  result = run("texts --lists lists --names names.txt", [
    ("lists/A1.txt", "be\nold\n"),
    ("texts/story.txt", "York is old. Lima is old.\n"),
    ("names.txt", "New York\nLima\n"),
  ])

  report = """
    Levels, easiest first: A1
    Goal: know 95% of a text's words. The class knows up to A1.

    Rank  Text       Words  Level needed  Vocabulary  Class knows  To teach
       1  story.txt      6  beyond A1         over 2        83.3%         1

    1. story.txt
       Level     Families  Words  Share  So far
       names            1      1  16.6%   16.6%
       A1               2      4  66.6%   83.3%
       unlisted         1      1  16.6%  100.0%

       Likely names: Lima

       Teach first  Level     Words  Reaches  In the text
       york         unlisted      1   100.0%  york
    """
  message = "names.txt:1: \"New York\" has a space or a hyphen, so it gives no name"
  expect result == printed(report, [message])
}

test "a names file with a bad line is refused" with scenarios {
  result = run("texts --lists lists --names names.txt", [
    ("lists/A1.txt", "sit\n"),
    ("texts/story.txt", "Tom sat.\n"),
    ("names.txt", "Tom\nAnna (girl)\n"),
  ])

  expect result == refusal("names.txt:2: {entries.Problem.bad_term.message}")
}

test "a course has the given names, and a names file is no text" with scenarios {
  result = run(
    "texts --lists lists --names texts/names.txt --names none.txt --taught taught.txt --course",
    [
      ("lists/A1.txt", "see\nthe\n"),
      ("lists/A2.txt", "lamp\nship\nstorm\n"),
      ("texts/1.txt", "Tom saw the lamp. Tom saw the ship.\n"),
      ("texts/2.txt", "Anna saw the ship. Tom saw the storm.\n"),
      ("texts/names.txt", "Tom\nAnna\n"),
      ("none.txt", ""),
      ("taught.txt", "Tom\nstorm\n"),
    ],
  )

  expect result == printed("""
    Levels, easiest first: A1, A2
    Goal: know 95% of a text's words. The class knows up to A1.

    Lesson  Rank  Text   Words  Level needed  Vocabulary  Class knows  To teach  Reaches
         1     2  1.txt      8  A2                     5        75.0%         2   100.0%
         2     1  2.txt      8  A2                     5       100.0%         0   100.0%

    Families to teach: 2
    Texts that reach the goal: 2 of 2

    1. 1.txt
       Level  Families  Words  Share  So far
       names         1      2  25.0%   25.0%
       A1            2      4  50.0%   75.0%
       A2            2      2  25.0%  100.0%

       Likely names: Tom

       Teach first  Level  Words  Reaches  Later  In the text
       ship         A2         1    87.5%      1  ship
       lamp         A2         1   100.0%      0  lamp

    2. 2.txt
       Level  Families  Words  Share  So far
       names         2      2  25.0%   25.0%
       A1            2      4  50.0%   75.0%
       A2            2      2  25.0%  100.0%

       Likely names: Anna, Tom

       Already taught: ship, storm

       The class can read this now.
    """)
}
