// The owner's examples, each run through the real main and compared with its whole report.
import server/scenarios { CommandResult, run_command, write_file }
import ./main

fn printed(report: Str) -> CommandResult { CommandResult { exit_code: 0, stdout: "{report}\n" } }

test "a listed word that starts a sentence after a comma or a number is no name" with scenarios {
  scenarios.run(main.main, autostart: false, () => {
    write_file("lists/A1.txt", "dear\nhow\nbe\nyou\nit\n")
    write_file("lists/A2.txt", "exercise\ndescribe\n")
    write_file("texts/story.txt", "Dear Anna, How are you?\nExercise 1 Describe it.\n")
    expect run_command("texts --lists lists --words") == printed("""
      Levels, easiest first: A1, A2
      Goal: know 95% of a text's words. The class knows up to A1.

      Rank  Text       Words  Level needed  Vocabulary  Class knows  To teach
         1  story.txt      8  A2                     7        75.0%         2

      1. story.txt
         Level  Families  Words  Share  So far
         names         1      1  12.5%   12.5%
         A1            5      5  62.5%   75.0%
         A2            2      2  25.0%  100.0%

         Likely names: Anna

         Teach first  Level  Words  Reaches  In the text
         exercise     A2         1    87.5%  exercise
         describe     A2         1   100.0%  describe

         All words  Level  Words  In the text
         Anna       names      1  Anna
         dear       A1         1  dear
         how        A1         1  how
         be         A1         1  are
         you        A1         1  you
         it         A1         1  it
         exercise   A2         1  exercise
         describe   A2         1  describe
      """)
  })
}

test "a name after a comma or a number is found if it's unlisted, or shown elsewhere"
    with scenarios {
  scenarios.run(main.main, autostart: false, () => {
    write_file("lists/A1.txt", "hello\nwe\nmeet\nin\nleave\n")
    write_file("lists/A2.txt", "rose\nmark\n")
    write_file("texts/story.txt", "Hello, Rose. We met Rose. In 1999 Okafor left. Hello, Mark.\n")
    expect run_command("texts --lists lists --words") == printed("""
      Levels, easiest first: A1, A2
      Goal: know 95% of a text's words. The class knows up to A1.

      Rank  Text       Words  Level needed  Vocabulary  Class knows  To teach
         1  story.txt     10  A2                     7        90.0%         1

      1. story.txt
         Level  Families  Words  Share  So far
         names         2      3  30.0%   30.0%
         A1            5      6  60.0%   90.0%
         A2            1      1  10.0%  100.0%

         Likely names: Rose, Okafor

         Teach first  Level  Words  Reaches  In the text
         mark         A2         1   100.0%  mark

         All words  Level  Words  In the text
         Rose       names      2  Rose
         Okafor     names      1  Okafor
         hello      A1         2  hello
         we         A1         1  we
         meet       A1         1  met
         in         A1         1  in
         leave      A1         1  left
         mark       A2         1  mark
      """)
  })
}

test "the texts on both sides of a table are ranked" with scenarios {
  scenarios.run(main.main, autostart: false, () => {
    write_file("lists/A1.txt", "the\ncat\nsit\n")
    write_file("lists/A2.txt", "dog\n")
    write_file("texts/a.txt", "The cat sat.\n")
    write_file("texts/z.txt", "The dog sat.\n")
    write_file("texts/irregular.txt", "sit: sat\n")
    expect run_command("texts --lists lists --words --irregular texts/irregular.txt") == printed("""
      Levels, easiest first: A1, A2
      Goal: know 95% of a text's words. The class knows up to A1.

      Rank  Text   Words  Level needed  Vocabulary  Class knows  To teach
         1  a.txt      3  A1                     3       100.0%         0
         2  z.txt      3  A2                     4        66.6%         1

      1. a.txt
         Level  Families  Words   Share  So far
         A1            3      3  100.0%  100.0%

         The class can read this now.

         All words  Level  Words  In the text
         the        A1         1  the
         cat        A1         1  cat
         sit        A1         1  sat

      2. z.txt
         Level  Families  Words  Share  So far
         A1            2      2  66.6%   66.6%
         A2            1      1  33.3%  100.0%

         Teach first  Level  Words  Reaches  In the text
         dog          A2         1   100.0%  dog

         All words  Level  Words  In the text
         the        A1         1  the
         sit        A1         1  sat
         dog        A2         1  dog
      """)
  })
}

test "a sentence's first word is no name after a paragraph's label" with scenarios {
  scenarios.run(main.main, autostart: false, () => {
    write_file("lists/A1.txt", "a\ncome\nat\nnight\nevery\nyear\nto\nexample\n")
    write_file("lists/B1.txt", "flood\nriver\n")
    write_file(
      "texts/exam.txt",
      "A  Floods come at night. Floods come every year.\nB Wombats come at night.\nExample  Rivers come to Lima.\n",
    )
    expect run_command("texts --lists lists --words") == printed("""
      Levels, easiest first: A1, B1
      Goal: know 95% of a text's words. The class knows up to A1.

      Rank  Text      Words  Level needed  Vocabulary  Class knows  To teach
         1  exam.txt     19  beyond B1        over 10        73.6%         4

      1. exam.txt
         Level     Families  Words  Share  So far
         names            1      1   5.2%    5.2%
         A1               8     13  68.4%   73.6%
         B1               2      3  15.7%   89.4%
         unlisted         2      2  10.5%  100.0%

         Likely names: Lima

         Teach first  Level     Words  Reaches  In the text
         flood        B1            2    84.2%  floods
         river        B1            1    89.4%  rivers
         b            unlisted      1    94.7%  b
         wombats      unlisted      1   100.0%  wombats

         All words  Level     Words  In the text
         Lima       names         1  Lima
         come       A1            4  come
         at         A1            2  at
         night      A1            2  night
         a          A1            1  a
         every      A1            1  every
         year       A1            1  year
         example    A1            1  example
         to         A1            1  to
         flood      B1            2  floods
         river      B1            1  rivers
         b          unlisted      1  b
         wombats    unlisted      1  wombats
      """)
  })
}
