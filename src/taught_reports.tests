// The owner's examples of taught files and of courses, each run through the real main.
import server/scenarios { CommandResult, run_command, write_file }
import ./entries
import ./main

fn printed(report: Str) -> CommandResult { CommandResult { exit_code: 0, stdout: "{report}\n" } }

test "taught families are known, and change the order within a level" with scenarios {
  scenarios.run(main.main, autostart: false, () => {
    write_file("lists/A1.txt", "the\ncat\nsee\nin\nthen\nand\nhit\n")
    write_file("lists/A2.txt", "ship\ncorn\ncorner\nclimb\nstorm\nlamp\nrock\n")
    write_file("texts/a.txt", "The cat saw the ship in the corner.\n")
    write_file("texts/b.txt", "Then Anna climbs. The storm hit the lamp, the lamps and the rock.\n")
    write_file("week1.txt", "# Week 1\nclimbed\nStorm: lamp\n")
    write_file("week2.txt", "corn\ncat\n")
    expect run_command("texts --lists lists --taught week1.txt --taught week2.txt") == printed("""
      Levels, easiest first: A1, A2
      Goal: know 95% of a text's words. The class knows up to A1.

      Rank  Text   Words  Level needed  Vocabulary  Class knows  To teach
         1  b.txt     13  A2                    14        92.3%         1
         2  a.txt      8  A2                    14        75.0%         2

      1. b.txt
         Level  Families  Words  Share  So far
         names         1      1   7.6%    7.6%
         A1            4      7  53.8%   61.5%
         A2            4      5  38.4%  100.0%

         Likely names: Anna

         Already taught: lamp, climb, storm

         Teach first  Level  Words  Reaches  In the text
         rock         A2         1   100.0%  rock

      2. a.txt
         Level  Families  Words  Share  So far
         A1            4      6  75.0%   75.0%
         A2            2      2  25.0%  100.0%

         Teach first  Level  Words  Reaches  In the text
         ship         A2         1    87.5%  ship
         corner       A2         1   100.0%  corner
      """)
  })
}

test "a taught phrase teaches only itself, and only if it's listed" with scenarios {
  scenarios.run(main.main, autostart: false, () => {
    write_file("lists/A1.txt", "we\nthey\ntea\nthe\nrain\nin\nof\nup\n")
    write_file("lists/A2.txt", "give\ngive up\ntake\noff\n")
    write_file("lists/B1.txt", "in spite of\nspite\n")
    write_file(
      "texts/story.txt",
      "We give up. They give us tea in spite of the rain. We take off.\n",
    )
    write_file("taught.txt", "gave up\nspite\ntake off\n")
    result = run_command("texts --lists lists --taught taught.txt --words")
    expect result.exit_code == 0
    expect result.stderr
      == "vocab-load: taught.txt:3: \"take off\" isn't a listed phrase, so it teaches nothing\n"
    expect result.stdout == """
      Levels, easiest first: A1, A2, B1
      Goal: know 95% of a text's words. The class knows up to A1.

      Rank  Text       Words  Level needed  Vocabulary  Class knows  To teach
         1  story.txt     15  B1                    14        60.0%         4

      1. story.txt
         Level  Families  Words  Share  So far
         A1            5      7  46.6%   46.6%
         A2            4      5  33.3%   80.0%
         B1            1      3  20.0%  100.0%

         Already taught: give up

         Teach first  Level  Words  Reaches  In the text
         in spite of  B1         3    80.0%  in spite of
         give         A2         1    86.6%  give
         take         A2         1    93.3%  take
         off          A2         1   100.0%  off

         All words    Level  Words  In the text
         we           A1         3  us, we
         they         A1         1  they
         tea          A1         1  tea
         the          A1         1  the
         rain         A1         1  rain
         give up      A2         2  give up
         give         A2         1  give
         take         A2         1  take
         off          A2         1  off
         in spite of  B1         3  in spite of

      """
  })
}

test "a taught file with a bad line is refused" with scenarios {
  scenarios.run(main.main, autostart: false, () => {
    write_file("lists/A1.txt", "the\ncat\nsit\n")
    write_file("texts/story.txt", "The cat sat.\n")
    write_file("taught.txt", "lamp\nbank (n.)\n")
    result = run_command("texts --lists lists --taught taught.txt")
    expect result.exit_code == 2
    expect result.stderr == "vocab-load: taught.txt:2: {entries.Problem.bad_term.message}\n"
    expect result.stdout == ""
  })
}

test "lessons go in order of name, and teach first what later ones need" with scenarios {
  scenarios.run(main.main, autostart: false, () => {
    write_file("lists/A1.txt", "the\nand\n")
    write_file("lists/A2.txt", "lamp\nrock\n")
    write_file("lists/B1.txt", "island\ncoast\n")
    write_file("texts/1.txt", "The lamp, the rock and the island.\n")
    write_file("texts/2.txt", "The islands and the coast.\n")
    write_file("texts/10.txt", "The island and the rocks and the coast.\n")
    expect run_command("texts --lists lists --course --coverage 80") == printed("""
      Levels, easiest first: A1, A2, B1
      Goal: know 80% of a text's words. The class knows up to A1.

      Lesson  Rank  Text    Words  Level needed  Vocabulary  Class knows  To teach  Reaches
           1     1  1.txt       7  A2                     4        57.1%         2    85.7%
           2     3  2.txt       5  B1                     6        80.0%         0    80.0%
           3     2  10.txt      8  B1                     6        87.5%         0    87.5%

      Families to teach: 2
      Texts that reach the goal: 3 of 3

      1. 1.txt
         Level  Families  Words  Share  So far
         A1            2      4  57.1%   57.1%
         A2            2      2  28.5%   85.7%
         B1            1      1  14.2%  100.0%

         Teach first  Level  Words  Reaches  Later  In the text
         island       B1         1    71.4%      2  island
         rock         A2         1    85.7%      1  rock

      2. 2.txt
         Level  Families  Words  Share  So far
         A1            2      3  60.0%   60.0%
         B1            2      2  40.0%  100.0%

         Already taught: island

         The class can read this now.

      3. 10.txt
         Level  Families  Words  Share  So far
         A1            2      5  62.5%   62.5%
         A2            1      1  12.5%   75.0%
         B1            2      2  25.0%  100.0%

         Already taught: rock, island

         The class can read this now.
      """)
  })
}

test "a lesson doesn't teach what --teach cuts off" with scenarios {
  scenarios.run(main.main, autostart: false, () => {
    write_file("lists/A1.txt", "the\nand\n")
    write_file("lists/A2.txt", "storm\nship\nrock\nlamp\n")
    write_file("texts/1.txt", "The storm, the storm, the ship and the rock.\n")
    write_file("texts/2.txt", "The storm and the ship.\n")
    write_file("texts/3.txt", "The rock, the ship and the lamp.\n")
    expect run_command("texts --lists lists --course --teach 1") == printed("""
      Levels, easiest first: A1, A2
      Goal: know 95% of a text's words. The class knows up to A1.

      Lesson  Rank  Text   Words  Level needed  Vocabulary  Class knows  To teach  Reaches
           1     3  1.txt      9  A2                     6        55.5%         3    77.7%
           2     1  2.txt      5  A2                     6        80.0%         1   100.0%
           3     2  3.txt      7  A2                     6        71.4%         2    85.7%

      Families to teach: 3
      Texts that reach the goal: 1 of 3

      1. 1.txt
         Level  Families  Words  Share  So far
         A1            2      5  55.5%   55.5%
         A2            3      4  44.4%  100.0%

         Teach first  Level  Words  Reaches  Later  In the text
         storm        A2         2    77.7%      1  storm
         It takes 2 more to reach the goal.

      2. 2.txt
         Level  Families  Words  Share  So far
         A1            2      3  60.0%   60.0%
         A2            2      2  40.0%  100.0%

         Already taught: storm

         Teach first  Level  Words  Reaches  Later  In the text
         ship         A2         1   100.0%      1  ship

      3. 3.txt
         Level  Families  Words  Share  So far
         A1            2      4  57.1%   57.1%
         A2            3      3  42.8%  100.0%

         Already taught: ship

         Teach first  Level  Words  Reaches  Later  In the text
         rock         A2         1    85.7%      0  rock
         It takes 1 more to reach the goal.
      """)
  })
}

test "a course remembers unlisted families, and never counts a name" with scenarios {
  scenarios.run(main.main, autostart: false, () => {
    write_file("lists/A1.txt", "the\nto\nwe\nmeet\nand\n")
    write_file("lists/A2.txt", "mark\n")
    write_file("texts/1.txt", "The wombats wandered to the mark.\n")
    write_file("texts/2.txt", "We met Mark and the wandering wombat.\n")
    write_file("texts/3.txt", "We mark the wombat's burrow.\n")
    expect run_command("texts --lists lists --course") == printed("""
      Levels, easiest first: A1, A2
      Goal: know 95% of a text's words. The class knows up to A1.

      Lesson  Rank  Text   Words  Level needed  Vocabulary  Class knows  To teach  Reaches
           1     2  1.txt      6  beyond A2         over 6        50.0%         3   100.0%
           2     1  2.txt      7  beyond A2         over 6       100.0%         0   100.0%
           3     3  3.txt      5  beyond A2         over 6        80.0%         1   100.0%

      Families to teach: 4
      Texts that reach the goal: 3 of 3

      1. 1.txt
         Level     Families  Words  Share  So far
         A1               2      3  50.0%   50.0%
         A2               1      1  16.6%   66.6%
         unlisted         2      2  33.3%  100.0%

         Teach first  Level     Words  Reaches  Later  In the text
         wombats      unlisted      1    66.6%      2  wombats
         mark         A2            1    83.3%      1  mark
         wandered     unlisted      1   100.0%      1  wandered

      2. 2.txt
         Level     Families  Words  Share  So far
         names            1      1  14.2%   14.2%
         A1               4      4  57.1%   71.4%
         unlisted         2      2  28.5%  100.0%

         Likely names: Mark

         Already taught: wandering, wombat

         The class can read this now.

      3. 3.txt
         Level     Families  Words  Share  So far
         A1               2      2  40.0%   40.0%
         A2               1      1  20.0%   60.0%
         unlisted         2      2  40.0%  100.0%

         Already taught: mark, wombat

         Teach first  Level     Words  Reaches  Later  In the text
         burrow       unlisted      1   100.0%      0  burrow
      """)
  })
}

test "a course starts from the taught files, and has no lesson for a text that's left out"
    with scenarios {
  scenarios.run(main.main, autostart: false, () => {
    write_file("lists/A1.txt", "we\nthe\n")
    write_file("lists/A2.txt", "give\ngive up\nlamp\n")
    write_file("texts/1.txt", "We gave up the lamp.\n")
    write_file("texts/2.txt", "1 2 3\n")
    write_file("texts/3.txt", "We give the lamps. We give up.\n")
    write_file("texts/2 taught.txt", "lamp\n")
    write_file("none.txt", "")
    result =
      run_command("texts --lists lists --taught 'texts/2 taught.txt' --taught none.txt --course")
    expect result.exit_code == 1
    expect result.stderr == "vocab-load: left out texts/2.txt: it has no words\n"
    expect result.stdout == """
      Levels, easiest first: A1, A2
      Goal: know 95% of a text's words. The class knows up to A1.

      Lesson  Rank  Text   Words  Level needed  Vocabulary  Class knows  To teach  Reaches
           1     1  1.txt      5  A2                     5        60.0%         1   100.0%
           2     2  3.txt      7  A2                     5        85.7%         1   100.0%

      Families to teach: 2
      Texts that reach the goal: 2 of 2

      1. 1.txt
         Level  Families  Words  Share  So far
         A1            2      2  40.0%   40.0%
         A2            2      3  60.0%  100.0%

         Already taught: lamp

         Teach first  Level  Words  Reaches  Later  In the text
         give up      A2         2   100.0%      1  gave up

      2. 3.txt
         Level  Families  Words  Share  So far
         A1            2      3  42.8%   42.8%
         A2            3      4  57.1%  100.0%

         Already taught: give up, lamp

         Teach first  Level  Words  Reaches  Later  In the text
         give         A2         1   100.0%      0  give

      """
  })
}
