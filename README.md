# Vocabulary Load Profile

`vocab-load` profiles a folder of reading texts against graded word lists. It ranks the texts by the level that a reader needs to know a chosen share of their words, and gives each a short list of words to teach first.

## Running it
Build it with `stet build`, which writes tmp/main, and try it on the sample:

    tmp/main sample/texts --lists sample/lists

The report begins with the ranking:

    Rank  Text            Words  Level needed  Vocabulary  Class knows  To teach
       1  farm.txt           51  A1                   101        98.0%         0
       2  lighthouse.txt     71  B1                   144        57.7%        13
       3  mangroves.txt      51  beyond B1       over 144        47.0%        18

*Vocabulary* is the number of families in the lists up to that level. *To teach* is the fewest families that would bring the class to the goal. Each text then has its words by level, its likely names and its short list. Here's one text, for a stronger class and a higher goal:

    tmp/main sample/texts/lighthouse.txt --lists sample/lists --class A2 --coverage 98

       Teach first  Level     Words  Reaches  In the text
       in spite of  B1            3    97.1%  in spite of
       lighthouse   unlisted      2   100.0%  lighthouse

| Option | Meaning |
|-|-|
| `--lists PATH` | A word list, or a folder of them. Repeat it from easiest to hardest. |
| `--coverage PERCENT` | The share of a text's words that a reader has to know, to one decimal place. The default is 95. |
| `--class LEVEL` | The hardest list that the class knows. The default is the easiest. |
| `--taught FILE` | Words and phrases that you've taught the class. It may be repeated. |
| `--names FILE` | Names that count as names wherever they have a capital. It may be repeated. |
| `--course` | Make each text a lesson, and remember what each one teaches. |
| `--teach COUNT` | The most families in a short list. The default is 10. |
| `--endings PATH`, `--irregular PATH` | Your own tables, in place of the built-in ones from english/. |
| `--words` | Also list every family in each text, to check how it was counted. |

It exits with 0, with 1 if a text was left out because it couldn't be read or had no words, or with 2 if it couldn't make a report. It says why on standard error.

## Your own names
A capital at the start of a sentence doesn't show a name, so "Tom had a dog. Tom and the dog ran to the farm." comes out beyond the lists, with "tom" to teach. To mend that, keep your first names and places in a file:

    tmp/main sample/tom.txt --lists sample/lists --names sample/names.txt

    Rank  Text     Words  Level needed  Vocabulary  Class knows  To teach
       1  tom.txt     12  A1                   101       100.0%         0

       Likely names: Tom

A names file is written like a word list, in any case, and may be empty. Each entry is a name of its own, so `Thomas: Tom` gives two. An entry with a space or a hyphen, such as "New York", gives none, and standard error says so.

Your names count wherever a text has them with a capital, including a heading, a speaker's label, "TOM" and "Tom's". A word in lower case is never a name, and a listed phrase still wins. Days, months, small words and words that a list writes with a capital are never names either. Names that aren't in your file are found as usual.

## What you've taught
A taught file is written like a word list, and may be empty. Any form will do, so sample/taught.txt has "climbed", "storm", "ships" and "gave up":

    tmp/main sample/texts/lighthouse.txt --lists sample/lists --taught sample/taught.txt

    Rank  Text            Words  Level needed  Vocabulary  Class knows  To teach
       1  lighthouse.txt     71  B1                   144        69.0%         9

       Already taught: climb, ship, storm, give up

The class knows those families, which changes *Class knows*, the order within a level, and the short list. It doesn't change how words are counted, or the level that a text needs. A phrase teaches nothing unless it's a listed one, and standard error names any that isn't.

## A course
With `--course`, the texts are lessons in order of name, with 2.txt before 10.txt. Each lesson teaches the families that its short list shows, and later lessons count them as taught. Add `--taught` to start from what the class has had already.

    tmp/main sample/texts --lists sample/lists --course --teach 15

    Lesson  Rank  Text            Words  Level needed  Vocabulary  Class knows  To teach  Reaches
         1     1  farm.txt           51  A1                   101        98.0%         0    98.0%
         2     2  lighthouse.txt     71  B1                   144        57.7%        13    95.7%
         3     3  mangroves.txt      51  beyond B1       over 144        50.9%        16    94.1%

    Families to teach: 28
    Texts that reach the goal: 2 of 3

*Class knows* and *To teach* are for the class as the lesson starts, and *Reaches* is what it knows afterward. *Rank* is the text's rank without `--course`. In a short list, *Later* is how many later lessons have the family, and it decides between equally frequent ones. Lesson 2's list begins:

       Teach first  Level     Words  Reaches  Later  In the text
       lamp         A2            3    61.9%      0  lamp
       in spite of  B1            3    66.1%      0  in spite of
       storm        A2            2    69.0%      1  storm
       keep         A2            2    71.8%      0  keeper, kept

## The files
All files are UTF-8. From a folder it takes the .txt files, and doesn't look in subfolders. In lists, tables, taught files and names files, `#` starts a comment.

**A word list** is one level, named after its file. A folder's lists go in order of name, with 2.txt before 10.txt, and the report's first line shows that order. Each line is a family: a word or a set phrase, with any other members after a colon. Give a capital to a word that always has one, so that it isn't taken for a name.

    corner
    English
    happy: unhappy, happiness
    give up

A hyphen in a list matches only a hyphen in the text, and a space matches either. So `make up` and `make-up` can each have a level, and `well-known: well known` accepts both spellings. A single letter other than a or i makes one word with its hyphen and what follows, as in "T-shirt" and "e-mail".

**The table of endings** has one on each line, such as `ing`, or `ies -> y` if something takes its place. Doubled consonants, as in "hopping", need no lines of their own.

**The table of irregular forms** has lines such as `go: went, gone`.

A listed word keeps its own family. So if "found" is listed, it's never a form of "find", and to recognize "found out" you'd list `find out: found out`. NOTES.md has the finer rules.

## Where it can be wrong
`--words` shows how each word was counted.

- **A name that's also a listed word can be missed.** A sentence may start after a comma, a number, or a Dr. or Prof. that doesn't open its sentence. So a capital there shows a name only if the word is in no listed family, and the text never has it in lower case. "Hello, Mark" counts as the listed "mark", and "We met Dr. Brown" as "brown". To mend that, give the name with `--names`.
- **A name that you give can hide an ordinary word.** If your file has "Will", then "Will you come?" has a name, which counts as known. Look over *Likely names*, and leave such a word out of the file.
- **An unlisted word can be taken for a name** where a sentence starts after a title, a comma or a number, as in "Thanks, Prof. Wombats dig" or "Exercise 1 Underline it". It then counts as known, so look over *Likely names*. List the word, or start its sentence on a new line.
- **A heading's capitals show no names,** so a name that's only in a heading is missed unless you give it. But a heading that ends like a sentence is read as one, so "The Wombat Strikes Back!" gives three names. Start its line with # or a number.
- **An unlisted word joins a listed one that it only looks like.** If no list has "corner", it counts as "corn". Give the word its own line in a list.
- **A taught word teaches an unlisted one that it only looks like.** If no list has either, "wand" teaches "wander". Look over *Already taught*, and give each word its own line in a list.
- **A phrase's first and last words may be in any form,** so "thank your mother" has "thank you". Giving "your" its own line stops that too.
- **A word that's broken across lines counts as two,** as "vocab-" and "ulary" do. Join it up in the text.

## What's proved and what's tested
The proofs cover every run that finishes. Each says where it stops.

**Counting.** All that's read from a file is split into words. Each line is just its words in order, with numbers and with marks that have no letter between and around them, so no word is skipped or found twice. A number there doesn't start with a letter, and has no space, nor any punctuation but apostrophes and full stops. Each word that's found is counted once: as a name, in its own family, or for a phrase. Each name and family has one count, which is of its own words and no others. Cutting a text into lines, which characters a word can hold, and where a word or a number ends, as in "T-shirt" and "12The", are only tested. So are which unlisted words make one family, and the forms shown under *In the text*.

**Phrases.** A word counts for a phrase only if it's in a run of words that spells a listed one, and then the whole run counts for it. A listed hyphen never matches where the words were read as parted by a space. In that run, a listed word stands only for itself or its family's headword, so "corner field" isn't "corn field". A form of a listed word isn't read as a shorter part of that word, unless that's the headword. It's only tested that hyphens are read as hyphens in lists and texts, that punctuation breaks a run, that every phrase is found, that a listed word stays whole across its hyphens, and which of two matching ones wins.

**Families.** Each word read from a list has that list's level, and a headword from its own line, unless an easier list has it already. Outside names and phrases, a listed word is counted in the family that lists it. An unlisted one goes to the first listed word that's one step away, if there is one, so "corners" stays with "corner". Every base that's tried is one step from an unlisted word, and not from a listed one. Reading the lines of lists and tables, what one step can be, and the choice among words that are further away are only tested.

**Names.** A word is a name only if it has a capital, whatever names you give. Unless you gave it, that name is counted at least once for a capital in the middle of a sentence. There it has to follow another word in the same line, across nothing but spaces, numbers, commas, semicolons, closing quotes beside one of those two, a hyphen, a slash, or the full stop of Mr, Mrs, Ms, Dr or Prof. If a comma or a number is among those, the word is in no listed family. A word like "T-shirt" is never a name. Where lines end, telling capitals and numbers, headings, a title that ends its sentence, the rule on words that are also in lower case, and that real names are found, are only tested.

**The names that you give.** A names file adds the name of each entry that has no space or hyphen, and nothing else. The names in a text are just those that it has without your files, and yours wherever they have a capital, outside listed phrases and apart from the words that are never names. Giving names never changes a text's number of words, and with the same lists it never makes the text need a harder level. Which words are never names, how case and contractions come off an entry, that what's added is just the files that you name, the messages, and how a name is shown are only tested.

**The level.** A reader at a level knows the names, that list and the easier ones, and nothing else. The level needed is the easiest that reaches the goal, with no rounding, and a text is beyond the lists only if none does. A harder level never knows less.

**The short list.** It has only families of the text that the class doesn't know, and no unlisted one goes by the name of a listed word. They're the most frequent, they reach the goal, and no shorter list of any families would. That's the whole list, before `--teach` cuts it.

**What's taught.** Beyond its lists, the class is credited with just those of a text's families that something taught teaches, and never with a name. A listed family teaches only itself. An unlisted one teaches another if a word of each shares a stem or would give its family the same name. A taught file adds what its words and phrases stand for, and nothing else. A word stands for its own family, and a phrase only for a listed one that it spells as a whole. The claims on counting and on the level hold whatever is taught. It's only tested that what's added is just the files that you name, that every listed phrase in one is found and any other named, and that this rule for unlisted words is the same as being one family in a text.

**The course.** There's one lesson for each assessed text, in the order given, with the same counts and the same level as outside a course. The class starts each with just its lists, the taught files and what the earlier lessons teach. The short list is the shortest for that class, and has nothing that any of those teaches. A lesson teaches just the start of its list, up to the limit that it's given, and its *Reaches* is the true share after that, rounded down. The order of the files' names, that the limit is `--teach`, *Rank*, *Later* and the two totals are only tested.

**The figures.** *Class knows*, *Share*, *So far* and *Reaches* are the true shares, rounded down. *So far* at a level is what a reader at that level knows, and each word is in one row of a text's levels. *Vocabulary*, "It takes N more", and that each figure is printed in its place are only tested.

**The ranking.** Every file of a folder is found or passed over, unless it's hidden, and there are as many messages as files passed over. Each file that's found is taken, unless it's the same file as one of your tables, taught files or names files. The texts that are assessed and those reported as left out add up to the number taken, and the exit code is 0 only if none was left out. The report is given just the assessed texts, and outside a course never one before another that needs an easier level. Telling a folder from a file, that a table, a taught file or a names file isn't taken for a text, that each message is printed with the right name, and the order of ties are only tested.

The command line and reading files are only tested too. Tests compare these with separate models, on drawn input: the family that a form joins, the phrases in a text, the counts of a story, what a lesson's forms teach, and the program's whole report and messages for a folder, with taught files, with names files and as a course too. A script runs the program on 30,000 families and three million words. That takes about five seconds, and 500 MB for its text of two million words. It also runs that text in capitals, with 50,000 given names. Another runs a course of 1,000 short texts, which takes about 1.7 times as long as ranking them, and fails if that's over three times.
