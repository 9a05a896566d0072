// These tests run the real main on a simulated machine.
import server/scenarios { CommandResult, run_command, start_command, write_file }
import ./entries
import ./reports/command { refusal }

fn with_tool(scene: fn()) {
  files: List<(Str, [u8])> = [
    ("lists/1k.txt", "a\nthe\nbe\ncat\ncorn\ngive\nin\nsee\n"),
    ("lists/2k.txt", "corner\ngive up\n"),
    ("lists/10k.txt", "burrow\n"),
    ("texts/cat.txt", "The cat saw Anna in the corn."),
    ("texts/corner.txt", "The cats in the corner gave up."),
    ("texts/a wombat.txt", "Wombats burrow. A wombat is in the burrow."),
  ]

  scenarios.run(main, autostart: false, files: files, scene)
}

// The rows of the ranking, with single spaces between their cells.
fn ranked(arguments: Str) -> List<Text> {
  table_text = run_command(arguments).stdout.split_text("\n\n").get(1) else return []
  table_text.lines()[1..].map(line => line.words().list().join(" "))
}

test "a folder of texts is ranked" with scenarios {
  with_tool(() => {
    result = run_command("texts --lists lists")
    expect result.exit_code == 0 and result.stderr == ""
    expect result.stdout.starts_with("""
      Levels, easiest first: 1k, 2k, 10k
      Goal: know 95% of a text's words. The class knows up to 1k.

      Rank  Text          Words  Level needed  Vocabulary  Class knows  To teach
         1  cat.txt           7  1k                     8       100.0%         0
         2  corner.txt        7  2k                    10        57.1%         2
         3  a wombat.txt      8  beyond 10k       over 11        50.0%         2
      """)
  })
}

test "each text has its levels, its names and a short list" with scenarios {
  with_tool(() => {
    write_file("story.txt", "ANNA! Anna's wombats gave up. A wombat saw Tom, Anna and the corner.")
    expect run_command("story.txt -l lists -c 90").stdout.ends_with("""
      1. story.txt
         Level     Families  Words  Share  So far
         names            2      4  30.7%   30.7%
         1k               3      3  23.0%   53.8%
         2k               2      3  23.0%   76.9%
         unlisted         2      3  23.0%  100.0%

         Likely names: Anna, Tom

         Teach first  Level     Words  Reaches  In the text
         give up      2k            2    69.2%  gave up
         wombat       unlisted      2    84.6%  wombat, wombats
         corner       2k            1    92.3%  corner

      """)
    expect run_command("story.txt -l lists -c 90 --teach 1").stdout
      .ends_with("gave up\n   It takes 2 more to reach the goal.\n")
    expect run_command("story.txt -l lists -c 50").stdout
      .ends_with("Tom\n\n   The class can read this now.\n")
  })
}

test "--words shows how each word was counted" with scenarios {
  with_tool(() => {
    expect run_command("texts/corner.txt -l lists --words").stdout.ends_with("""
      corner       2k         1   100.0%  corner

         All words  Level  Words  In the text
         the        1k         2  the
         cat        1k         1  cats
         in         1k         1  in
         give up    2k         2  gave up
         corner     2k         1  corner

      """)
  })
}

test "the teacher chooses the share, the class and the order of the lists" with scenarios {
  with_tool(() => {
    expect ranked("texts/corner.txt -l lists -c 57.1") == ["1 corner.txt 7 1k 8 57.1% 0"]
    expect ranked("texts/corner.txt -l lists -c 57.2") == ["1 corner.txt 7 2k 10 57.1% 1"]
    expect ranked("texts/corner.txt -l lists --class 2K") == ["1 corner.txt 7 2k 10 100.0% 0"]
    expect ranked("texts/corner.txt -l lists/2k.txt -l lists/1k.txt")
      == ["1 corner.txt 7 1k 10 42.8% 3"]
  })
}

test "the teacher's tables replace the built-in ones, and aren't lists or texts" with scenarios {
  with_tool(() => {
    write_file("lists/endings.txt", "ing\n")
    write_file("texts/irregular.txt", "cat: wombat\n")
    expect ranked("texts -l lists --endings lists/endings.txt --irregular texts/irregular.txt") == [
      "1 cat.txt 7 beyond 10k over 11 85.7% 1",
      "2 a wombat.txt 8 beyond 10k over 11 50.0% 3",
      "3 corner.txt 7 beyond 10k over 11 42.8% 4",
    ]
  })
}

test "a text that can't be used is named, and the rest are ranked" with scenarios {
  with_tool(() => {
    whole_report = run_command("texts -l lists").stdout
    write_file("texts/.hidden.txt", "cat")
    write_file("texts/empty.txt", "1. 2. 3.")
    write_file("texts/latin.TXT", [0x63, 0xe9])
    write_file("texts/story.docx", "cat")
    write_file("texts/wide.txt", [0x63, 0, 0x61, 0])
    expect run_command("texts -l lists") == CommandResult {
      exit_code: 1,
      stdout: whole_report,
      stderr: """
        vocab-load: passed over story.docx in texts: not a .txt file
        vocab-load: left out texts/empty.txt: it has no words
        vocab-load: left out texts/latin.TXT: it isn't UTF-8 text
        vocab-load: left out texts/wide.txt: it isn't UTF-8 text

        """,
    }
  })
}

test "input that can't be used stops the run" with scenarios {
  with_tool(() => {
    write_file("bad.txt", "cat\n\nbank (n.)\n")
    write_file("other/.hidden", "")
    expect run_command("missing -l lists") == refusal("missing: no such file or folder")
    expect run_command("other -l lists") == refusal("other: it has no .txt files")
    expect run_command("texts -l other") == refusal("other: it has no .txt files")
    expect run_command("texts -l lists -l lists") == refusal("two word lists are named 1k")
    expect run_command("texts -l lists --class B2")
      == refusal("--class has to be one of 1k, 2k, 10k")
    expect run_command("texts -l bad.txt")
      == refusal("bad.txt:3: {entries.Problem.bad_term.message}")
    expect run_command("texts -l lists --endings bad.txt")
      == refusal("bad.txt:3: {entries.Problem.bad_ending.message}")
    expect run_command("texts -l lists --irregular bad.txt")
      == refusal("bad.txt:1: {entries.Problem.bad_irregular.message}")
    for options in [
      "", "-l lists -c 100.1", "-l lists -c 95.55", "-l lists -c many", "-l lists -t 0",
    ] {
      result = run_command("texts {options}")
      expect result.exit_code == 2 and result.stdout == ""
    }
  })
}

test "a reader that goes away ends the tool with 141" with scenarios {
  with_tool(() => {
    process = start_command("texts -l lists")
    process.close_output()
    expect process.wait_for_exit(1m) == 141
  })
}

test "a list and a text may end their lines with CR alone" with scenarios {
  with_tool(() => {
    write_file("A1.txt", "# A1\rthe\rcat\r")
    write_file("story.txt", "The Old Wombat\rthe cat.\r")
    expect ranked("story.txt -l A1.txt") == ["1 story.txt 5 beyond A1 over 2 60.0% 2"]
  })
}

test "how the files end their lines makes no difference to the report" with scenarios {
  with_tool(() => {
    reports = ["\n", "\r\n", "\r", "\u{b}", "\u{c}", "\u{85}", "\u{2028}", "\u{2029}"].map(end => {
      write_file("A1.txt", "# A1|the|cat # a pet|give up|".replace("|", end))
      write_file("endings.txt", "# Endings|s|ing".replace("|", end))
      write_file("forms.txt", "# Verbs|give: gave|".replace("|", end))
      write_file("story.txt", "The Old Wombat|The cats gave|up, giving||up.".replace("|", end))
      run_command("story.txt -l A1.txt --endings endings.txt --irregular forms.txt --words")
    })

    expect reports[0].exit_code == 0
    for other in reports { expect other == reports[0] }
  })
}

test "one very long word doesn't widen every row" with scenarios {
  with_tool(() => {
    write_file("story.txt", "the cat " + "ff00".repeat(250))
    report = run_command("story.txt -l lists --words").stdout
    expect report.lines().filter(line => line.starts_with("   cat ")).map(line => line.size < 100)
      == [true]
  })
}

test "a long word of any kind only adds a few times its size to the report" with scenarios {
  with_tool(() => {
    long = "ff00".repeat(2500)
    others = List.filled_by(50, number => "word{number}").join(" ")
    write_file("lists/20k.txt", "b{long}")
    for word in ["a{long}", "b{long}", "C{long}"] {
      write_file("story.txt", "the {word} {others}.")
      report = run_command("story.txt -l lists -c 100 -t 100 --words").stdout
      expect report.size < 5 * long.size
      expect report.contains(word)
    }
  })
}

test "wherever the tables are kept, every list is read and every text is ranked" with scenarios {
  with_tool(() => {
    // A text is no table just because it has a table's name or contents.
    write_file("texts/irregular.txt", "give: gave")
    write_file("endings.txt", "s")
    write_file("irregular.txt", "give: gave")
    expect ranked("texts -l lists --endings endings.txt --irregular irregular.txt").size == 4
    apart = run_command("texts -l lists --endings endings.txt --irregular irregular.txt")

    // These come first, in the middle and last in each folder.
    places = ["texts/0", "texts/b", "texts/z", "lists/0", "lists/3", "lists/z"]
    (endings_path, irregular_path) = ("{each(places)}e.txt", "{each(places)}i.txt")
    write_file(endings_path, "s")
    write_file(irregular_path, "give: gave")
    expect run_command("texts -l lists --endings {endings_path} --irregular {irregular_path}")
      == apart
  })
}

// A file of entries that isn't a list, and where the report shows an entry of it.
table Role | option: Str | noun: Str       | entry: Str | shown_under: Str {
  taught   | "--taught"  | "a taught file" | "wombat"   | "Already taught"
  names    | "--names"   | "a names file"  | "Wombats"  | "Likely names"
}

test "a taught file or a names file is no text, wherever it's kept among them, and may be empty"
    with scenarios {
  with_tool(() => {
    role = each(Role.all)
    write_file("week.txt", role.entry)
    apart = run_command("texts -l lists {role.option} week.txt")
    expect apart.stdout.contains("{role.shown_under}: {role.entry}")

    places = ["texts/0", "texts/b", "texts/z"]
    (week, empty) = ("{each(places)}w.txt", "{each(places)}e.txt")
    write_file(week, role.entry)
    write_file(empty, "")
    expect run_command("texts -l lists {role.option} ./{week} {role.option} {empty}") == apart
  })
}

test "a taught file or a names file that can't be read is refused as a list is" with scenarios {
  with_tool(() => {
    write_file("latin.txt", [0x63, 0xe9])
    write_file("wide.txt", [0x63, 0, 0x61, 0])
    file = each("missing.txt", "latin.txt", "wide.txt")
    result = run_command("texts -l lists {each(Role.all).option} {file}")
    expect result.exit_code == 2 and result == run_command("texts -l {file}")
  })
}

test "what's already taught comes after the names, and wraps as they do" with scenarios {
  with_tool(() => {
    unlisted = List.filled_by(12, number => "word{number}")
    write_file("week.txt", "burrow: give up, the, Anna, " + unlisted.join(", "))
    write_file("story.txt", "{unlisted.join(" ")} the burrow, Anna, word11, gave up.")
    expect run_command("story.txt -l lists --taught week.txt").stdout.ends_with("""
      100.0%

         Likely names: Anna

         Already taught: give up, word11, burrow, word0, word1, word2, word3, word4,
           word5, word6, word7, word8, word9, word10

         The class can read this now.

      """)
  })
}

test "--teach may be any size in a course too" with scenarios {
  with_tool(() => {
    expect run_command("texts -l lists --course --teach {Int.max_value()}")
      == run_command("texts -l lists --course")
  })
}

// A file that may be given in a role, and whether giving the folder of lists makes it a list.
table Candidate | path: Str          | in_folder: Bool {
  easiest       | "lists/1k.txt"     | true
  hardest       | "lists/10k.txt"    | true
  capitals      | "lists/20k.TXT"    | true
  hidden        | "lists/.week.txt"  | false
  not_txt       | "lists/week.lst"   | false
  below         | "lists/old/2k.txt" | false
  among_texts   | "texts/week.txt"   | false
  same_name     | "1k.txt"           | false
}

type Roles = List<(Role, Candidate, Detour)> where 1 <= it.size <= 3

table Detour | prefix: Str {
  straight   | ""
  dot        | "./"
  back       | "texts/../"
}

test "a taught file or a names file is refused if it's a list, and else changes no level" (
  roles: Roles,
  named_directly: Candidate?,
) with scenarios {
  with_tool(() => {
    for file in Candidate.all { write_file(file.path, "wombat") }
    lists = "texts -l {named_directly?.path else "lists"}"
    options = roles.map(((role, file, detour)) => " {role.option} {detour.prefix}{file.path}")
    result = run_command(lists + options.join(""))
    clashes = roles.filter(((_, file, _)) => {
      if named_directly is some(list) { file == list } else { file.in_folder }
    })

    if clashes.is_empty() {
      expect result.exit_code == 0
      expect result.stdout.lines()[0] == run_command(lists).stdout.lines()[0]
    } else {
      expect result.exit_code == 2 and result.stdout == ""
      expect clashes.any(((role, file, _)) => {
        result.stderr.ends_with("vocab-load: {file.path}: it's both a word list and {role.noun}\n")
      })
    }
  })
}

test "a table among the lists is skipped, even if it's a taught file or a names file too"
    with scenarios {
  with_tool(() => {
    write_file("lists/forms.txt", "give: gave")
    option = each(Role.all).option
    result = run_command("texts -l lists --irregular lists/forms.txt {option} lists/forms.txt")
    expect result.exit_code == 0
    expect result.stdout.starts_with("Levels, easiest first: 1k, 2k, 10k\n")
  })
}

test "a place whose only files are skipped isn't just said to have no .txt files" with scenarios {
  with_tool(() => {
    write_file("other/forms.txt", "give: gave")
    arguments = each(
      "PLACE -l lists --taught other/forms.txt",
      "PLACE -l lists --names other/forms.txt",
      "PLACE -l lists --irregular other/forms.txt",
      "texts -l PLACE --irregular other/forms.txt",
    )

    expect run_command(arguments.replace("PLACE", "other/forms.txt"))
      == refusal("other/forms.txt: it's also given as a table, a taught file or a names file")
    expect run_command(arguments.replace("PLACE", "other"))
      == refusal("other: it has no .txt files besides tables, taught files and names files")
  })
}
