# Reviews

## 2027-01-07, at 9fa18a8
I read the code and ran the built program. Unless an input says otherwise, it was run with `--lists sample/lists`.

**What I tried.** Dialogues, lettered paragraphs, headings and a long piece of real prose. Given names with accents, capitals, contractions and a byte-order mark, and names files that were cut short, piped in or kept among the texts. Links, odd file names, a report written into its own folder, and 72 inflected forms. 7,500 random texts with random lists, taught files and names gave no panic, and names never changed a word count or made a level harder. For 1,500 more, teaching the short list unlocked the text, both by `--taught` and as a repeated lesson. A line of 1.2 million words, 400,000 different words or names, and a course of 10,000 texts each took two seconds or less.

### Bugs
**1. A sentence's first word becomes a name after a label that has no punctuation.** The text can then come out levels too easy, with nothing to teach.

    A  Floods come at night. Floods come in the morning. Floods come every year.

- Right: B1, with "flood" to teach, as it is without the paragraph's letter. "Floods" only ever starts a sentence, and SPEC.md says that such a capital never makes a name by itself (NOTES.md, rule 3). README.md's *Where it can be wrong* has no such case.
- Got: A1, 100.0%, "Likely names: Floods" and "The class can read this now."

A dialogue does the same, here with a names file that has Tom and Anna:

    TOM  Climb the tree.
    ANNA  Protect the dog.
    TOM  Warn the man.

- Right: B1 and 75.0%, with climb, protect and warn to teach, as it is with a colon or a tab after each label.
- Got: A1, 100.0%, "Likely names: TOM, Climb, ANNA, Protect, Warn" and "The class can read this now."

It also happens with one space, as in "A Where is the dog?" and "B Under the tree.", and after "b", "ii", "Q1", "Example" and "Tom". Coursebooks and reading exams often have such labels.

**2. (Minor) A names file among the texts isn't skipped silently unless it ends in .txt.** Put "Tom" in texts/names.lst, beside a text, and run `tmp/main texts --lists sample/lists --names texts/names.lst`.

- Right: no message. NOTES.md says that a names file in that folder is skipped silently, and that only anything else is named.
- Got: "passed over names.lst in texts: not a .txt file", which reads as if the names weren't used. They were, and the report is right.

### For the owner to decide
These follow the rules in NOTES.md or README.md, but each could hurt a user. I saw them all.

A text looks easier than it is:
- **A heading with "is" in lower case isn't a heading.** "Why the Sea is Dark" gives the names Sea and Dark. So does one that ends like a sentence: "The Wombat Strikes Back!" gives three. README.md warns only of the second.
- **A sentence after a title, a hyphen or a slash starts with a name,** even if the word is listed: "Yes, Mrs. Warn them.", "Prof. Protect the dog." and "Wait-Protect the dog." So do both words of "Say Yes/No." README.md warns only of unlisted words, as in "Thanks, Prof. Wombats dig".
- **A given name hides an ordinary word.** With "Will" given, "Will you come?" has a name.
- **A look-alike counts as known.** An unlisted "corner" is "corn", and a taught "wand" teaches "wander". Listing the right base doesn't always help: "united" goes to "unit" though "unite" is listed, "breathing" to "breath", and "ranging" to a listed "rang".

A text looks harder than it is, or the wrong thing is taught:
- **A given name that looks like a plural is ignored, with no message.** If a list has "France", then a given "Frances" is counted as that, and "Frances had a dog." has France to teach. Should a given name win over a guessed plural?
- **A given name is lost to a phrase that it only looks like.** With "turn on" listed and "Turner" given, "We saw Mr Turner on the farm." has "turn on" to teach, and no Turner.
- **A footnote's number joins the word before it,** so "storm1" is an unlisted word to teach. A word that's broken across lines gives two, as "vocab" and "ulary".

Other:
- **Some names with a space stop the run,** though the ticket has such an entry reported and skipped. Besides the open question's "St. Louis", there are "Mr. Brown", "J. K. Rowling" and "Washington, D.C.". So does the line "Tom, Anna", and its message speaks of "happy: unhappy, happiness".
- **"I" and "A" are lost after a verse number.** "12I saw a dog. 13A man ran." has five words, though "11The" has its word.
- **"By name" means two orders.** Tied texts are ranked 1, 10, 2, Zoo, apple, but lessons go 1, 2, 10, apple, Zoo.

## 2027-01-07, at 68b403a
A second look, where the review above didn't. The code hasn't changed, so its two bugs are still open. Inputs were again run with `--lists sample/lists`.

**What I tried.** A teacher's own table of irregular forms, word lists in other layouts, and one file in two roles. Times, abbreviations, lettered answers, and invisible marks between words. The edges of each option, a full disk, and a course with broken links, a folder and other encodings among its texts. A list of 50,000 phrases with one first word, a word of five million letters, and long runs of hyphens, full stops, apostrophes and accents each took under two seconds. 500 texts of 4,000 words took 8 seconds with 25 levels and 31 with 300. With 100 levels and 200,000 taught words, they took 25 seconds as a course. Nothing panicked.

### Bugs
**1. A table of irregular forms in the usual three columns splits a verb from its own forms.** Coursebooks print "cut, cut, cut" and "overcome, overcame, overcome". Add the line `cut: cut, cut` to a copy of english/irregular.txt, and give that with `--irregular`:

    They cut the corn. He cuts the tree. She is cutting it.

- Right: one family to teach, "cut", with three words, as it is without that line. NOTES.md says that unlisted words that share a stem are one family. It also says that unlisted irregular forms take no endings, but "cut" is the base here, and no teacher means that line to part it from "cuts".
- Got: three to teach, "cut", "cuts" and "cutting", and no message.

With "cut" in a taught file, the class should know 100%. It gets 83.3%, and is told to teach "cuts" and "cutting", against rule 5. A course teaches "cut" in one lesson and "cuts" in the next. The level can change too: with "cut down" in a further list B2, "He cuts down the tree." goes from B2 to beyond B2. It takes a verb that no list has by itself.

**2. "7a.m." and "9p.m." each give a word "m".**

    We get up at 7a.m. and sleep at 9p.m.

- Right: seven words, A1 and 100.0%, as with "7am" and "9pm". NOTES.md says that what starts with a digit isn't a word, and that "a.m." is one word.
- Got: nine words, beyond B1 and 77.7%, with "m" to teach. Listing "a.m." and "p.m." doesn't help. "7.30a.m." does the same.

**3. (Minor) An invisible mark just before a word hides a name or a phrase.** Text that's pasted from a web page or a bilingual document can have them. Make the text with `printf 'We give \u200eup. We saw \u200eAnna.\n'`.

- Right: A2, with the name Anna and "give up" to teach, as it is without the marks. NOTES.md says that they make no difference to a word, and one just after "give" makes none.
- Got: beyond B1, with no name, no "give up", and "anna" to teach. A word joiner or a soft hyphen there does the same.

**4. (Minor) A phrase runs on into a line that starts in capitals.**

    We look
    AFTER THE STORM

- Right: no phrase, and 80.0%, as with "After the Storm". NOTES.md says that a capital after a line break breaks a phrase.
- Got: 40.0%, with "look after" to teach. If that's meant for texts that are all in capitals, NOTES.md doesn't say so.

**5. (Minor) A file that's given as both a list and a taught file is refused for a false reason.** Run with `--lists sample/lists/A1.txt --lists sample/lists/A2.txt --taught sample/lists/A2.txt`.

- Right: a report, or a message that the file was given twice.
- Got: "sample/lists/A2.txt: it has no .txt files", though it's a .txt file and no folder.

### For the owner to decide
These follow the written rules, or no rule covers them. I saw them all.

- **Giving one of your lists as `--taught` removes that level.** A taught file among the lists is skipped, as you asked, but that meets rule 10. On sample/texts, `--taught sample/lists/B1.txt` takes lighthouse.txt from B1 to A2, and `--taught sample/lists/A2.txt` takes it to beyond B1. The only signs are the report's first line, and messages that the list's own phrases aren't listed. Should such a file stay a list?
- **Word lists that are kept among the texts are taken for texts,** unlike tables, taught files and names files. In a course they're lessons, and the class is credited with them. With the sample's lists and texts in one folder, each list named by `--lists`, and `--course --teach 50`, the class knows 97.1% of lighthouse.txt in place of 57.7%.
- **A list in another layout can be misread with no message.** "dog n." and "able adj." are read as phrases, so "dog" is unlisted. Members that are indented under their headword each become a family, which swells *Vocabulary*.
- **The built-in table splits "lay" and "bore" if they're unlisted.** "They lay eggs. It lays eggs. It is laying eggs." has "lie", "lays" and "laying" to teach. "bored" and "boring" are two families.
- **Letters and scraps become words to teach:** "b" and "c" from "(a) big (b) small (c) old", "s" from "friend(s)" and "the U.S.'s", and "n-no" from a stammer. An answer's letter with no space swallows a one-letter word, so "A.a dog  B.a cat" has "a.a" to teach and the name "B.a".
- **A name after an initial or "St." is missed.** "We saw John F. Kennedy in St. Louis." has the names John, F and St, with "kennedy" and "louis" to teach. README.md doesn't warn of it.
