# Vocabulary Load Profile

`vocab-load` profiles a folder of reading texts against graded word lists. It ranks the texts by the level that a reader needs to know a chosen share of their words, and gives each a short list of words to teach first.

## Running it
Build it with `stet build`, which writes tmp/main, and try it on the sample:

    tmp/main sample/texts --lists sample/lists

The report begins with the ranking:

    Rank  Text            Words  Level needed  Vocabulary  Class knows  To teach
       1  farm.txt           51  A1                   101        98.0%         0
       2  lighthouse.txt     71  B1                   144        57.7%        13
       3  mangroves.txt      51  beyond B1       over 144        47.0%        18

*Vocabulary* is the number of families in the lists up to that level. *To teach* is the fewest families that would bring the class to the goal. Each text then has its words by level, its likely names and its short list. Here's one text, for a stronger class and a higher goal:

    tmp/main sample/texts/lighthouse.txt --lists sample/lists --class A2 --coverage 98

       Teach first  Level     Words  Reaches  In the text
       in spite of  B1            3    97.1%  in spite of
       lighthouse   unlisted      2   100.0%  lighthouse

| Option | Meaning |
|-|-|
| `--lists PATH` | A word list, or a folder of them. Repeat it from easiest to hardest. |
| `--coverage PERCENT` | The share of a text's words that a reader has to know, to one decimal place. The default is 95. |
| `--class LEVEL` | The hardest list that the class knows. The default is the easiest. |
| `--teach COUNT` | The most families in a short list. The default is 10. |
| `--endings PATH`, `--irregular PATH` | Your own tables, in place of the built-in ones from english/. |
| `--words` | Also list every family in each text, to check how it was counted. |

It exits with 0, with 1 if a text was left out because it couldn't be read or had no words, or with 2 if it couldn't make a report. It says why on standard error.

## The files
All files are UTF-8. From a folder it takes the .txt files, and doesn't look in subfolders. In lists and tables, `#` starts a comment.

**A word list** is one level, named after its file. A folder's lists go in order of name, with 2.txt before 10.txt, and the report's first line shows that order. Each line is a family: a word or a set phrase, with any other members after a colon. Give a capital to a word that always has one, so that it isn't taken for a name.

    corner
    English
    happy: unhappy, happiness
    give up

**The table of endings** has one on each line, such as `ing`, or `ies -> y` if something takes its place. Doubled consonants, as in "hopping", need no lines of their own.

**The table of irregular forms** has lines such as `go: went, gone`.

A listed word keeps its own family. So if "found" is listed, it's never a form of "find", and to recognize "found out" you'd list `find out: found out`. NOTES.md has the finer rules.

## What's proved and what's tested
Proved, for every run that finishes:
- A text's counts for names and families add up to its number of words, phrases included. Splitting the text into words, finding phrases, and adding each word to the right count are only tested.
- Outside names and phrases, a listed word is given the family that lists it, and a harder list never takes a word from an easier one. Reading the lists, the families of unlisted forms such as "corners", and the words that fit a phrase are only tested.
- A word is a name only if the text has it with a capital in the middle of a sentence. Telling where sentences begin, and that real names are found, are only tested.
- The level needed is the easiest that reaches the goal, with no rounding, and shares are rounded down. A harder level never knows less. Which families count as known at a level is only tested.
- The families to teach are ones in the text that the class doesn't know. They're the most frequent of those, they reach the goal, and stopping sooner wouldn't. That no other list is shorter is tested against every choice on small texts.
- Ranking loses no text, and never puts one before another that needs an easier level.

The command line, reading files, the order of ties and the printed report are only tested. The whole count is compared with a model on generated stories, and a script runs the program on 30,000 families and three million words. That takes about five seconds, and 500 MB for its text of two million words.
