# Vocabulary Load Profile

`vocab-load` profiles a folder of reading texts against graded word lists. It ranks the texts by the level that a reader needs to know a chosen share of their words, and gives each a short list of words to teach first.

## Running it
Build it with `stet build`, which writes tmp/main, and try it on the sample:

    tmp/main sample/texts --lists sample/lists

The report begins with the ranking:

    Rank  Text            Words  Level needed  Vocabulary  Class knows  To teach
       1  farm.txt           51  A1                   101        98.0%         0
       2  lighthouse.txt     71  B1                   144        57.7%        13
       3  mangroves.txt      51  beyond B1       over 144        47.0%        18

*Vocabulary* is the number of families in the lists up to that level. *To teach* is the fewest families that would bring the class to the goal. Each text then has its words by level, its likely names and its short list. Here's one text, for a stronger class and a higher goal:

    tmp/main sample/texts/lighthouse.txt --lists sample/lists --class A2 --coverage 98

       Teach first  Level     Words  Reaches  In the text
       in spite of  B1            3    97.1%  in spite of
       lighthouse   unlisted      2   100.0%  lighthouse

| Option | Meaning |
|-|-|
| `--lists PATH` | A word list, or a folder of them. Repeat it from easiest to hardest. |
| `--coverage PERCENT` | The share of a text's words that a reader has to know, to one decimal place. The default is 95. |
| `--class LEVEL` | The hardest list that the class knows. The default is the easiest. |
| `--taught FILE` | Words and phrases that you've taught the class. It may be repeated. |
| `--names FILE` | Names that need only a capital, unless they're also ordinary words. It may be repeated. |
| `--course` | Make each text a lesson, and remember what each one teaches. |
| `--teach COUNT` | The most families in a short list. The default is 10. |
| `--endings PATH`, `--irregular PATH` | Your own tables, in place of the built-in ones from english/. |
| `--words` | Also list every family in each text, to check how it was counted. |

It exits with 0, with 1 if a text was left out because it couldn't be read or had no words, or with 2 if it couldn't make a report. It says why on standard error.

## Your own names
A capital at the start of a sentence doesn't show a name, so "Tom had a dog. Tom and the dog ran to the farm." comes out beyond the lists, with "tom" to teach. To mend that, keep your first names and places in a file:

    tmp/main sample/tom.txt --lists sample/lists --names sample/names.txt

    Rank  Text     Words  Level needed  Vocabulary  Class knows  To teach
       1  tom.txt     12  A1                   101       100.0%         0

       Likely names: Tom

A names file is written like a word list, in any case, and may be empty. Each entry is a name of its own, so `Thomas: Tom` gives two. An entry with a space or a hyphen, such as "New York", gives none, and standard error says so.

Your names count wherever a text has them with a capital, including a heading, a speaker's label, "TOM" and "Tom's". A word in lower case is never a name, and a listed phrase still wins. Days, months, small words and words that a list writes with a capital are never names either. Names that aren't in your file are found as usual.

A name of yours that's in a listed family, or that the text also has in lower case, is found just as if you hadn't given it. If "will" and "rose" are listed, then "Will you come?" has no name even if you give Will, and "We met Rose. Rose had a dog." has Rose twice whether you give it or not.

## What you've taught
A taught file is written like a word list, and may be empty. Any form will do, so sample/taught.txt has "climbed", "storm", "ships" and "gave up":

    tmp/main sample/texts/lighthouse.txt --lists sample/lists --taught sample/taught.txt

    Rank  Text            Words  Level needed  Vocabulary  Class knows  To teach
       1  lighthouse.txt     71  B1                   144        69.0%         9

       Already taught: climb, ship, storm, give up

The class knows those families, which changes *Class knows*, the order within a level, and the short list. It doesn't change how words are counted, or the level that a text needs. A phrase teaches nothing unless it's a listed one, and standard error names any that isn't.

## A course
With `--course`, the texts are lessons in order of name, with 2.txt before 10.txt. Each lesson teaches the families that its short list shows, and later lessons count them as taught. Add `--taught` to start from what the class has had already.

    tmp/main sample/texts --lists sample/lists --course --teach 15

    Lesson  Rank  Text            Words  Level needed  Vocabulary  Class knows  To teach  Reaches
         1     1  farm.txt           51  A1                   101        98.0%         0    98.0%
         2     2  lighthouse.txt     71  B1                   144        57.7%        13    95.7%
         3     3  mangroves.txt      51  beyond B1       over 144        50.9%        16    94.1%

    Families to teach: 28
    Texts that reach the goal: 2 of 3

*Class knows* and *To teach* are for the class as the lesson starts, and *Reaches* is what it knows afterward. *Rank* is the text's rank without `--course`. In a short list, *Later* is how many later lessons have the family, and it decides between equally frequent ones. Lesson 2's list begins:

       Teach first  Level     Words  Reaches  Later  In the text
       lamp         A2            3    61.9%      0  lamp
       in spite of  B1            3    66.1%      0  in spite of
       storm        A2            2    69.0%      1  storm
       keep         A2            2    71.8%      0  keeper, kept

## The files
All files are UTF-8. From a folder it takes the .txt files, and doesn't look in subfolders. In lists, tables, taught files and names files, `#` starts a comment.

A table may be kept among the lists or the texts, and a taught file or a names file among the texts. But a taught file or a names file that would be one of the lists is refused, so keep it out of their folder. To say that the class knows a whole list, use `--class`.

**A word list** is one level, named after its file. A folder's lists go in order of name, with 2.txt before 10.txt, and the report's first line shows that order. Each line is a family: a word or a set phrase, with any other members after a colon. Give a capital to a word that always has one, so that it isn't taken for a name.

    corner
    English
    happy: unhappy, happiness
    give up

A hyphen in a list matches only a hyphen in the text, and a space matches either. So `make up` and `make-up` can each have a level, and `well-known: well known` accepts both spellings. A single letter other than a or i makes one word with its hyphen and what follows, as in "T-shirt" and "e-mail".

**The table of endings** has one on each line, such as `ing`, or `ies -> y` if something takes its place. Doubled consonants, as in "hopping", need no lines of their own.

**The table of irregular forms** has lines such as `go: went, gone`. A form that repeats its line's base makes no difference, so the usual three columns will do, as in `cut: cut, cut`.

A listed word keeps its own family. So if "found" is listed, it's never a form of "find", and to recognize "found out" you'd list `find out: found out`. NOTES.md has the finer rules.

## Where it can be wrong
`--words` shows how each word was counted.

- **A name that's also a listed word can be missed.** A sentence may start after a comma, a number, or a Dr. or Prof. that doesn't open its sentence. So a capital there shows a name only if the word is in no listed family, and the text never has it in lower case. "Hello, Mark" counts as the listed "mark", and "We met Dr. Brown" as "brown". Giving the name with `--names` doesn't help, even if it only looks like a form of a listed word, as "Carter" does of "cart". The text has to show it somewhere, as in "We met Mark" or "Mr. Brown", and never have it in lower case.
- **A name that you give can still hide an unlisted word.** If your file has "Bill", no list has "bill", and the text never has it in lower case, then "Bill the man." has a name, which counts as known. Look over *Likely names*, and list the word.
- **An unlisted word can be taken for a name** where a sentence starts after a title, a comma or a number, as in "Thanks, Prof. Wombats dig" or "Exercise 1 Underline it". It then counts as known, so look over *Likely names*. List the word, or start its sentence on a new line.
- **A label can't always be told.** A capital shows nothing after two or more spaces, or one space after a line's first word if that's a single letter or all capitals, as "A", "b", "TOM" and "Q1" are. After any other label with no punctuation it can make a name, so "Example Warn the man.", with one space, still has one. Add a space or a colon. The rule can miss a real name too, as in a line that starts "A London bus".
- **A heading's capitals show no names,** so a name that's only in a heading is missed unless you give it. But a heading that ends like a sentence is read as one, so "The Wombat Strikes Back!" gives three names. Start its line with # or a number.
- **An unlisted word joins a listed one that it only looks like.** If no list has "corner", it counts as "corn". Give the word its own line in a list.
- **A taught word teaches an unlisted one that it only looks like.** If no list has either, "wand" teaches "wander". Look over *Already taught*, and give each word its own line in a list.
- **A phrase's first and last words may be in any form,** so "thank your mother" has "thank you". Giving "your" its own line stops that too.
- **A word that's broken across lines counts as two,** as "vocab-" and "ulary" do. Join it up in the text.

## What's proved and what's tested
The proofs cover every run that finishes. They show that the figures are right for the words as they were counted, so the mistakes under *Where it can be wrong* can still happen.

Some jobs that every rule depends on are only tested:
- reading the command line, and using just the files and settings that it gives
- reading files, and the entries on each line of a list, a table, a taught file or a names file
- cutting a text into lines, and telling where a word or a number ends, as in "T-shirt", "12The" and "7a.m."
- telling a capital or a hyphen, and matching words whatever their case or apostrophe
- printing each figure, word and message in its place, under the right file's name

**Counting.** Splitting a text into words skips nothing but numbers, spaces and marks, and finds no word twice. Each word is then counted once: as a name, in its own family, or for a phrase. Each name and family has one count, which is of its own words and no others.

Only tested: which unlisted words make one family, and the forms under *In the text*.

**Phrases.** Words count for a phrase only if together they spell a listed one, and then they all count for it. A listed hyphen never matches a space. Within a phrase, a listed word stands only for itself or its family's headword, so "corner field" isn't "corn field". Nor is a form of a listed word cut shorter than that word, except to its headword.

Only tested: that every phrase is found, that punctuation breaks one, that one doesn't end inside a listed word such as "on-line", and which of two matching phrases wins.

**Families.** A listed word has the level of the easiest list that has it, and a headword from a line that lists it. Outside names and phrases, it's counted in that family, and is never stripped down to another. An unlisted word joins a listed word that's one step away, if there is one, so "corners" stays with "corner". A step takes off an ending, or goes from an irregular form to its base. No word is taken for an irregular form of itself.

Only tested: which steps English spelling allows, their order, the choice among words that are further away, and that repeating a base leaves the rest of a table as it was.

**Names.** A word in lower case is never a name, whatever names you give. Nor is a word like "T-shirt".

The rule that a capital at the start of a sentence never makes a name is only partly proved. A name must, at least once, have a capital after another word in the same line. The only exception is a name that you gave, that's in no listed family, and that the text never has in lower case. Only these can stand between the two words: spaces, numbers, a comma or a semicolon with any closing quote, a hyphen, a slash, or the full stop of Mr, Mrs, Ms, Dr or Prof. If that includes a comma or a number, the word must be in no listed family. But a sentence can start in such a place too. In "Example Warn the man.", "Warn" is wrongly taken for a name.

Only tested: that real names are found, headings, labels, a title that ends its sentence, and what happens when the text also has the word in lower case.

**The names that you give.** Each entry with no space or hyphen gives a name, and nothing else does. A text has just the names that it has without your files, plus yours wherever they have a capital. The exceptions are listed phrases, the words that are never names, words in a listed family, and words that the text also has in lower case. So your files never make a name of a word in a listed family. With the same lists, giving names never changes a text's number of words, and never makes it need a harder level.

Only tested: which words are never names, and how a contraction comes off, as in "Tom's".

**The lists.** In finding the lists, nothing is skipped without a message but hidden files and your tables, so a taught file or a names file never hides one.

Only tested: that each list that's found becomes a level, and that a taught file or a names file is refused just if it's one of them.

**The level.** A reader at a level knows the names, that list and the easier ones, and nothing else. The level needed is the easiest that reaches the goal, with no rounding, and a text is beyond the lists only if none does. A harder level never knows less.

**The short list.** It has only families of the text that the class doesn't know, and no unlisted one goes by the name of a listed word. They're the most frequent, they reach the goal, and no shorter list of any families would. That's the whole list, before `--teach` cuts it.

**What's taught.** A taught file adds the family of each word in it, and of phrases that are listed ones, and nothing else. Beyond its lists, the class is credited with just the families that have been taught. A listed family teaches only itself. An unlisted one also teaches any other unlisted one that it shares a stem or a base word with. The rules on counting and on the level hold whatever is taught.

Only tested: that every listed phrase in a taught file is found and any other is reported, and that unlisted words teach each other just when they'd be one family in a text.

**The course.** Each text that isn't left out is one lesson, with the same counts and level as outside a course. The class starts a lesson with just its lists, the taught files and what the earlier lessons teach. The short list is the shortest for that class, and repeats nothing that's been taught. A lesson teaches just the start of its list, up to the limit, and its *Reaches* is the true share after that, rounded down.

Only tested: that lessons go in order of name, *Rank*, *Later* and the two totals.

**The figures.** *Class knows*, *Share*, *So far* and *Reaches* are the true shares, rounded down. *So far* at a level is what a reader at that level knows, and each word is in one row of a text's levels.

Only tested: *Vocabulary* and "It takes N more".

**The ranking.** Each file in the folder is taken as a text or passed over with a message, unless it's hidden or is one of your tables, taught files or names files. The texts in the report and those reported as left out add up to the number taken, and the exit code is 0 only if none was left out. Outside a course, no text comes before one that needs an easier level.

Only tested: that every readable .txt file with words gets into the report, and just once; that a table, a taught file or a names file isn't taken for a text; and the order of ties.

**The tests.** On random input, these are compared with separate models: the family that a form joins, the phrases in a text, the counts of a story, what a lesson's forms teach, and the program's whole report and messages for a folder, with taught files, with names files and as a course too. A script runs the program on 30,000 families and three million words. That takes about five seconds, and 500 MB for its text of two million words. It also runs that text in capitals, with 50,000 given names. Another runs a course of 1,000 short texts, which takes about 1.7 times as long as ranking them, and fails if that's over three times.
