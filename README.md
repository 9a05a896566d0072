# Vocabulary Load Profile

`vocab-load` tells a teacher of English whether a class can read a text without constant help. It compares a folder of texts with graded word lists, and ranks the texts by the level that a reader needs to know a chosen share of their words. Each text gets a short list of words to teach first. Words are grouped into families, set phrases are recognized, and likely names are set apart.

## Ranking your texts
Build the program, and run it on the sample:

    stet build
    tmp/main sample/texts --lists sample/lists

The report begins with the ranking:

    Levels, easiest first: A1, A2, B1
    Goal: know 95% of a text's words. The class knows up to A1.

    Rank  Text            Words  Level needed  Vocabulary  Class knows  To teach
       1  farm.txt           51  A1                   101        98.0%         0
       2  lighthouse.txt     71  B1                   144        57.7%        13
       3  mangroves.txt      51  beyond B1       over 144        47.0%        18

*Vocabulary* is the number of families in the lists up to that level, and *To teach* is the fewest families that would bring the class to the goal. Each text then has its words by level, its likely names and its short list. For a stronger class and a higher goal, this command ends with a list of two:

    tmp/main sample/texts/lighthouse.txt --lists sample/lists --class A2 --coverage 98

       Teach first  Level     Words  Reaches  In the text
       in spite of  B1            3    97.1%  in spite of
       lighthouse   unlisted      2   100.0%  lighthouse

| Option | Meaning |
|-|-|
| `--lists PATH` | This is a word list, or a folder of them. Repeat it from easiest to hardest. |
| `--coverage PERCENT` | A reader has to know this share of the words, to one decimal place. The default is 95. |
| `--class LEVEL` | The class knows the lists up to this one. The default is the easiest. |
| `--teach COUNT` | A short list shows at most this many families. The default is 10. |
| `--words` | The report also shows how each word was counted. |
| `--names FILE` | These names need only a capital, even at the start of a sentence. It may be repeated. |
| `--taught FILE` | The class also knows these words and phrases. It may be repeated. |
| `--course` | Each text is a lesson, and later lessons count its short list, as shown, as taught. |
| `--endings PATH`, `--irregular PATH` | Your own tables replace the built-in ones from english/. |

You can try names, taught words and a course on the sample too:

    tmp/main sample/tom.txt --lists sample/lists --names sample/names.txt
    tmp/main sample/texts/lighthouse.txt --lists sample/lists --taught sample/taught.txt
    tmp/main sample/texts --lists sample/lists --course --teach 15

In a course, *Class knows* and *To teach* are for the class as the lesson starts, and *Reaches* is what it knows afterward. *Rank* is the text's rank without `--course`. *Later* is how many later lessons have the family.

The program exits with 0, with 1 if a text was left out because it couldn't be read or had no words, or with 2 if it couldn't make a report. It says why on standard error.

## The files
All files are UTF-8. From a folder it takes the .txt files, and doesn't look in subfolders. A folder's lists, and a course's lessons, go in order of name, with 2.txt before 10.txt. In any file but a text, `#` starts a comment.

**A word list** is one level, named after its file. Each line is a family: a word or a set phrase, with any other members after a colon. Give a capital to a word that always has one, so that it isn't taken for a name.

    corner
    English
    happy: unhappy, happiness
    give up

A hyphen in a list matches only a hyphen in the text, and a space matches either, so `well-known: well known` accepts both spellings. A listed word keeps its own family. If "found" is listed, it's never a form of "find", and to recognize "found out" you'd list `find out: found out`.

**A names file** is written like a word list, in any case, and may be empty. Each entry is a name of its own, so `Thomas: Tom` gives two. An entry with a space or a hyphen gives none, and standard error says so.

**A taught file** is written like a word list too, and may be empty. Any form of a word will do. A phrase teaches nothing unless it's a listed one, and standard error names any that isn't.

**The table of endings** has one on each line, such as `ing`, or `ies -> y` if something takes its place. Doubled consonants, as in "hopping", need no lines of their own.

**The table of irregular forms** has lines such as `go: went, gone` or `cut: cut, cut`.

A table may be kept among the lists or the texts. A taught file or a names file may be kept among the texts, but is refused if it would also be a list. NOTES.md has the finer rules.

## Where it can be wrong
Look over *Likely names* and *Already taught*, since both count as known, and use `--words` to check the rest.

A word can be taken for a name:
- A heading such as "Why the Sea is Dark" or "The Wombat Strikes Back!" isn't taken for one. Starting its line with # or a number mends the second.
- Even a listed word is taken for a name in "Yes, Mrs. Warn them", "Wait-Protect" and, with one space after its label, "Example Warn the man". Give a label a colon.
- An unlisted word is taken for one in "Thanks, Prof. Wombats dig" and "Exercise 1 Underline it", and in "Bill the man" if you give the name Bill. List the word.

A name can be missed:
- It's missed after "St." or an initial, in a line that starts "A London bus", and if it only starts sentences or is only in a heading. Give it with `--names`.
- If it's also a listed word, it's missed in "Hello, Mark" and "We met Dr. Brown", even if you give it. The text has to show it elsewhere, as in "We met Mark", and never have it in lower case.
- A given "Frances" counts as a listed "France", "Carter" as "cart", and "Turner on" as "turn on".

A word can be counted wrongly:
- An unlisted word joins one that it only looks like, so "corner" counts as a listed "corn", a taught "wand" teaches "wander", and "thank your mother" has "thank you". Give the word its own line in a list.
- "united" goes to "unit" even if "unite" is listed. An unlisted "lay" is split from "lays".
- "(b)", "friend(s)", "storm1" and web addresses leave scraps to teach, and "12I" loses its word. A word that's broken across lines counts as two.

A list can be misread:
- "dog n." is read as a phrase, and members that are indented under a headword each become a family.
- Lists that are kept among the texts are taken for texts.

## What's proved and what's tested
The proofs cover every run that finishes. They show that the figures are right for the words as they were counted, so the mistakes above can still happen. Reading the command line and the files' entries, telling where a line or a word ends, telling a capital, and printing the report are only tested.

- **Counting.** It's proved that no word is skipped, and that each is counted once: as a name, in its own family, or for a listed phrase that it helps to spell. It's only tested that every phrase is found, and that the right one wins where two match.
- **Families.** It's proved that a listed word has the level of the easiest list that has it, and is never stripped down to another family. The rules of English spelling, and which unlisted words make one family, are only tested.
- **Names.** It's proved that a word in lower case is never a name, that your names file never makes a name of a word in a listed family, and that giving names never makes a text need a harder level. It's only tested that real names are found.
- **A sentence's first capital.** The rule that it never makes a name is only partly proved. Unless you gave it, a name must once have a capital after another word in its line, with nothing between them but spaces, numbers, a comma or a semicolon with any closing quote, a hyphen, a slash or a title's full stop. But a sentence can start there too, and headings, labels and a title that ends its sentence are only tested.
- **The level.** It's proved to be the easiest that reaches the goal, with no rounding. The shares are proved to be the true ones, rounded down. *Vocabulary* is only tested.
- **The short list.** It's proved to have nothing that the class knows, to reach the goal, and to be as short as any list that would. That's the whole list, before `--teach` cuts it.
- **What's taught.** It's proved that, beyond its lists, the class is credited with just what the taught files and the earlier lessons teach, and that no lesson repeats any of it. The order of lessons, *Rank*, *Later* and a course's totals are only tested.
- **The ranking.** It's proved that the texts in the report and those reported as left out add up to the number taken from the folder, and that outside a course the easiest come first. Which files are taken as lists and texts, and the order of ties, are only tested.

`stet prove` checks the proofs, and `stet test --scripts` runs the tests. They compare the program with separate models on random input, and with the whole reports in src/reports/. A script also runs it on 30,000 families and three million words, which takes about five seconds and 500 MB.
