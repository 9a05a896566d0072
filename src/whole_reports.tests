// The owner's examples, each run through the real main and compared with its whole report.
import server/scenarios { CommandResult, run_command, write_file }
import ./main

fn printed(report: Str) -> CommandResult { CommandResult { exit_code: 0, stdout: "{report}\n" } }

test "a listed word that starts a sentence after a comma or a number is no name" with scenarios {
  scenarios.run(main.main, autostart: false, () => {
    write_file("lists/A1.txt", "dear\nhow\nbe\nyou\nit\n")
    write_file("lists/A2.txt", "exercise\ndescribe\n")
    write_file("texts/story.txt", "Dear Anna, How are you?\nExercise 1 Describe it.\n")
    expect run_command("texts --lists lists --words") == printed("""
      Levels, easiest first: A1, A2
      Goal: know 95% of a text's words. The class knows up to A1.

      Rank  Text       Words  Level needed  Vocabulary  Class knows  To teach
         1  story.txt      8  A2                     7        75.0%         2

      1. story.txt
         Level  Families  Words  Share  So far
         names         1      1  12.5%   12.5%
         A1            5      5  62.5%   75.0%
         A2            2      2  25.0%  100.0%

         Likely names: Anna

         Teach first  Level  Words  Reaches  In the text
         exercise     A2         1    87.5%  exercise
         describe     A2         1   100.0%  describe

         All words  Level  Words  In the text
         Anna       names      1  Anna
         dear       A1         1  dear
         how        A1         1  how
         be         A1         1  are
         you        A1         1  you
         it         A1         1  it
         exercise   A2         1  exercise
         describe   A2         1  describe
      """)
  })
}

test "a name after a comma or a number is found if it's unlisted, or shown elsewhere"
    with scenarios {
  scenarios.run(main.main, autostart: false, () => {
    write_file("lists/A1.txt", "hello\nwe\nmeet\nin\nleave\n")
    write_file("lists/A2.txt", "rose\nmark\n")
    write_file("texts/story.txt", "Hello, Rose. We met Rose. In 1999 Okafor left. Hello, Mark.\n")
    expect run_command("texts --lists lists --words") == printed("""
      Levels, easiest first: A1, A2
      Goal: know 95% of a text's words. The class knows up to A1.

      Rank  Text       Words  Level needed  Vocabulary  Class knows  To teach
         1  story.txt     10  A2                     7        90.0%         1

      1. story.txt
         Level  Families  Words  Share  So far
         names         2      3  30.0%   30.0%
         A1            5      6  60.0%   90.0%
         A2            1      1  10.0%  100.0%

         Likely names: Rose, Okafor

         Teach first  Level  Words  Reaches  In the text
         mark         A2         1   100.0%  mark

         All words  Level  Words  In the text
         Rose       names      2  Rose
         Okafor     names      1  Okafor
         hello      A1         2  hello
         we         A1         1  we
         meet       A1         1  met
         in         A1         1  in
         leave      A1         1  left
         mark       A2         1  mark
      """)
  })
}

test "a word that's stuck to a footnote's number is counted" with scenarios {
  scenarios.run(main.main, autostart: false, () => {
    write_file("lists/A1.txt", "the\ncat\nsit\ndog\nleave\nat\non\nshe\nsee\nit\nin\n")
    write_file(
      "texts/story.txt",
      "The cat sat.12The dog left at 3pm on the 3rd. 13She saw it in 3D.\n",
    )
    expect run_command("texts --lists lists --words") == printed("""
      Levels, easiest first: A1
      Goal: know 95% of a text's words. The class knows up to A1.

      Rank  Text       Words  Level needed  Vocabulary  Class knows  To teach
         1  story.txt     13  A1                    11       100.0%         0

      1. story.txt
         Level  Families  Words   Share  So far
         A1           11     13  100.0%  100.0%

         The class can read this now.

         All words  Level  Words  In the text
         the        A1         3  the
         cat        A1         1  cat
         sit        A1         1  sat
         dog        A1         1  dog
         leave      A1         1  left
         at         A1         1  at
         on         A1         1  on
         she        A1         1  she
         see        A1         1  saw
         it         A1         1  it
         in         A1         1  in
      """)
  })
}

test "a list's hyphen matches only a hyphen, and its space matches either" with scenarios {
  scenarios.run(main.main, autostart: false, () => {
    write_file("lists/A1.txt", "a\nwould\nbe\nactor\nstory\nin\nmake\nup\nbus stop\n")
    write_file("lists/A2.txt", "make up\nwell-known: well known\n")
    write_file("lists/C1.txt", "would-be\nmake-up\n")
    write_file(
      "texts/story.txt",
      "A would-be actor would be well known. Actors make up a bus-stop story in make-\nup.\n",
    )
    expect run_command("texts --lists lists --words") == printed("""
      Levels, easiest first: A1, A2, C1
      Goal: know 95% of a text's words. The class knows up to A1.

      Rank  Text       Words  Level needed  Vocabulary  Class knows  To teach
         1  story.txt     18  C1                    13        55.5%         4

      1. story.txt
         Level  Families  Words  Share  So far
         A1            7     10  55.5%   55.5%
         A2            2      4  22.2%   77.7%
         C1            2      4  22.2%  100.0%

         Teach first  Level  Words  Reaches  In the text
         well-known   A2         2    66.6%  well known
         make up      A2         2    77.7%  make up
         would-be     C1         2    88.8%  would-be
         make-up      C1         2   100.0%  make-up

         All words   Level  Words  In the text
         a           A1         2  a
         actor       A1         2  actor, actors
         bus stop    A1         2  bus-stop
         would       A1         1  would
         be          A1         1  be
         story       A1         1  story
         in          A1         1  in
         well-known  A2         2  well known
         make up     A2         2  make up
         would-be    C1         2  would-be
         make-up     C1         2  make-up
      """)
  })
}

test "a letter, a hyphen and a word are one word" with scenarios {
  scenarios.run(main.main, autostart: false, () => {
    write_file("lists/A1.txt", "I\na\nget\n")
    write_file("lists/A2.txt", "T-shirt\nemail: e-mail\n")
    write_file("texts/story.txt", "My T-shirts got an X-ray. I-I got e-mails.\n")
    expect run_command("texts --lists lists --words") == printed("""
      Levels, easiest first: A1, A2
      Goal: know 95% of a text's words. The class knows up to A1.

      Rank  Text       Words  Level needed  Vocabulary  Class knows  To teach
         1  story.txt      9  beyond A2         over 5        66.6%         3

      1. story.txt
         Level     Families  Words  Share  So far
         A1               3      6  66.6%   66.6%
         A2               2      2  22.2%   88.8%
         unlisted         1      1  11.1%  100.0%

         Teach first  Level     Words  Reaches  In the text
         T-shirt      A2            1    77.7%  t-shirts
         email        A2            1    88.8%  e-mails
         x-ray        unlisted      1   100.0%  x-ray

         All words  Level     Words  In the text
         I          A1            3  i, my
         get        A1            2  got
         a          A1            1  an
         T-shirt    A2            1  t-shirts
         email      A2            1  e-mails
         x-ray      unlisted      1  x-ray
      """)
  })
}

test "the words around signs such as & are counted" with scenarios {
  scenarios.run(main.main, autostart: false, () => {
    write_file("lists/A1.txt", "fish\nchip\ncost\n")
    write_file("lists/A2.txt", "tax\n")
    write_file("texts/story.txt", "Fish & chips cost £5 + tax.\n")
    expect run_command("texts --lists lists --words") == printed("""
      Levels, easiest first: A1, A2
      Goal: know 95% of a text's words. The class knows up to A1.

      Rank  Text       Words  Level needed  Vocabulary  Class knows  To teach
         1  story.txt      4  A2                     4        75.0%         1

      1. story.txt
         Level  Families  Words  Share  So far
         A1            3      3  75.0%   75.0%
         A2            1      1  25.0%  100.0%

         Teach first  Level  Words  Reaches  In the text
         tax          A2         1   100.0%  tax

         All words  Level  Words  In the text
         fish       A1         1  fish
         chip       A1         1  chips
         cost       A1         1  cost
         tax        A2         1  tax
      """)
  })
}

test "the texts on both sides of a table are ranked" with scenarios {
  scenarios.run(main.main, autostart: false, () => {
    write_file("lists/A1.txt", "the\ncat\nsit\n")
    write_file("lists/A2.txt", "dog\n")
    write_file("texts/a.txt", "The cat sat.\n")
    write_file("texts/z.txt", "The dog sat.\n")
    write_file("texts/irregular.txt", "sit: sat\n")
    expect run_command("texts --lists lists --words --irregular texts/irregular.txt") == printed("""
      Levels, easiest first: A1, A2
      Goal: know 95% of a text's words. The class knows up to A1.

      Rank  Text   Words  Level needed  Vocabulary  Class knows  To teach
         1  a.txt      3  A1                     3       100.0%         0
         2  z.txt      3  A2                     4        66.6%         1

      1. a.txt
         Level  Families  Words   Share  So far
         A1            3      3  100.0%  100.0%

         The class can read this now.

         All words  Level  Words  In the text
         the        A1         1  the
         cat        A1         1  cat
         sit        A1         1  sat

      2. z.txt
         Level  Families  Words  Share  So far
         A1            2      2  66.6%   66.6%
         A2            1      1  33.3%  100.0%

         Teach first  Level  Words  Reaches  In the text
         dog          A2         1   100.0%  dog

         All words  Level  Words  In the text
         the        A1         1  the
         sit        A1         1  sat
         dog        A2         1  dog
      """)
  })
}

test "a sentence's first word is no name after a paragraph's label" with scenarios {
  scenarios.run(main.main, autostart: false, () => {
    write_file("lists/A1.txt", "a\ncome\nat\nnight\nevery\nyear\nto\nexample\n")
    write_file("lists/B1.txt", "flood\nriver\n")
    write_file(
      "texts/exam.txt",
      "A  Floods come at night. Floods come every year.\nB Wombats come at night.\nExample  Rivers come to Lima.\n",
    )
    expect run_command("texts --lists lists --words") == printed("""
      Levels, easiest first: A1, B1
      Goal: know 95% of a text's words. The class knows up to A1.

      Rank  Text      Words  Level needed  Vocabulary  Class knows  To teach
         1  exam.txt     19  beyond B1        over 10        73.6%         4

      1. exam.txt
         Level     Families  Words  Share  So far
         names            1      1   5.2%    5.2%
         A1               8     13  68.4%   73.6%
         B1               2      3  15.7%   89.4%
         unlisted         2      2  10.5%  100.0%

         Likely names: Lima

         Teach first  Level     Words  Reaches  In the text
         flood        B1            2    84.2%  floods
         river        B1            1    89.4%  rivers
         b            unlisted      1    94.7%  b
         wombats      unlisted      1   100.0%  wombats

         All words  Level     Words  In the text
         Lima       names         1  Lima
         come       A1            4  come
         at         A1            2  at
         night      A1            2  night
         a          A1            1  a
         every      A1            1  every
         year       A1            1  year
         example    A1            1  example
         to         A1            1  to
         flood      B1            2  floods
         river      B1            1  rivers
         b          unlisted      1  b
         wombats    unlisted      1  wombats
      """)
  })
}

test "a verb's forms stay one family when its table repeats the base" with scenarios {
  scenarios.run(main.main, autostart: false, () => {
    write_file("lists/A1.txt", "they\nhe\nit\nbe\ntree\n")
    write_file("lists/B1.txt", "cut down\n")
    write_file(
      "texts/story.txt",
      "They cut it. He cuts it. He is cutting it. He cuts down trees. They overcame it. He overcomes it.\n",
    )
    write_file("taught.txt", "cut\n")
    write_file("irregular.txt", "be: is\ncut: cut, cut\novercome: overcame, overcome\n")
    expect run_command("texts --lists lists --taught taught.txt --irregular irregular.txt")
      == printed("""
        Levels, easiest first: A1, B1
        Goal: know 95% of a text's words. The class knows up to A1.

        Rank  Text       Words  Level needed  Vocabulary  Class knows  To teach
           1  story.txt     20  beyond B1         over 6        80.0%         2

        1. story.txt
           Level     Families  Words  Share  So far
           A1               5     13  65.0%   65.0%
           B1               1      2  10.0%   75.0%
           unlisted         2      5  25.0%  100.0%

           Already taught: cut

           Teach first  Level     Words  Reaches  In the text
           cut down     B1            2    90.0%  cuts down
           overcome     unlisted      2   100.0%  overcame, overcomes
        """)
  })
}

test "a.m. or p.m. straight after a digit belongs to the number" with scenarios {
  scenarios.run(main.main, autostart: false, () => {
    write_file("lists/A1.txt", "we\nget up\nat\nand\neat\nsleep\nnot\n")
    write_file("lists/A2.txt", "p.m.\n")
    write_file(
      "texts/story.txt",
      "We get up at 7a.m. and eat at 7.30a.m. We sleep at 9P.M. and not at 10 p.m.\n",
    )
    expect run_command("texts --lists lists --words") == printed("""
      Levels, easiest first: A1, A2
      Goal: know 95% of a text's words. The class knows up to A1.

      Rank  Text       Words  Level needed  Vocabulary  Class knows  To teach
         1  story.txt     14  A2                     8        92.8%         1

      1. story.txt
         Level  Families  Words  Share  So far
         A1            7     13  92.8%   92.8%
         A2            1      1   7.1%  100.0%

         Teach first  Level  Words  Reaches  In the text
         p.m.         A2         1   100.0%  p.m

         All words  Level  Words  In the text
         at         A1         4  at
         we         A1         2  we
         get up     A1         2  get up
         and        A1         2  and
         eat        A1         1  eat
         sleep      A1         1  sleep
         not        A1         1  not
         p.m.       A2         1  p.m
      """)
  })
}
