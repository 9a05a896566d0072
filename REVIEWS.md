# Reviews

## 2027-01-07, at 9fa18a8
I read the code and ran the built program. Unless an input says otherwise, it was run with `--lists sample/lists`.

**What I tried.** Dialogues, lettered paragraphs, headings and a long piece of real prose. Given names with accents, capitals, contractions and a byte-order mark, and names files that were cut short, piped in or kept among the texts. Links, odd file names, a report written into its own folder, and 72 inflected forms. 7,500 random texts with random lists, taught files and names gave no panic, and names never changed a word count or made a level harder. For 1,500 more, teaching the short list unlocked the text, both by `--taught` and as a repeated lesson. A line of 1.2 million words, 400,000 different words or names, and a course of 10,000 texts each took two seconds or less.

### Bugs
**1. A sentence's first word becomes a name after a label that has no punctuation.** The text can then come out levels too easy, with nothing to teach.

    A  Floods come at night. Floods come in the morning. Floods come every year.

- Right: B1, with "flood" to teach, as it is without the paragraph's letter. "Floods" only ever starts a sentence, and SPEC.md says that such a capital never makes a name by itself (NOTES.md, rule 3). README.md's *Where it can be wrong* has no such case.
- Got: A1, 100.0%, "Likely names: Floods" and "The class can read this now."

A dialogue does the same, here with a names file that has Tom and Anna:

    TOM  Climb the tree.
    ANNA  Protect the dog.
    TOM  Warn the man.

- Right: B1 and 75.0%, with climb, protect and warn to teach, as it is with a colon or a tab after each label.
- Got: A1, 100.0%, "Likely names: TOM, Climb, ANNA, Protect, Warn" and "The class can read this now."

It also happens with one space, as in "A Where is the dog?" and "B Under the tree.", and after "b", "ii", "Q1", "Example" and "Tom". Coursebooks and reading exams often have such labels.

**2. (Minor) A names file among the texts isn't skipped silently unless it ends in .txt.** Put "Tom" in texts/names.lst, beside a text, and run `tmp/main texts --lists sample/lists --names texts/names.lst`.

- Right: no message. NOTES.md says that a names file in that folder is skipped silently, and that only anything else is named.
- Got: "passed over names.lst in texts: not a .txt file", which reads as if the names weren't used. They were, and the report is right.

### For the owner to decide
These follow the rules in NOTES.md or README.md, but each could hurt a user. I saw them all.

A text looks easier than it is:
- **A heading with "is" in lower case isn't a heading.** "Why the Sea is Dark" gives the names Sea and Dark. So does one that ends like a sentence: "The Wombat Strikes Back!" gives three. README.md warns only of the second.
- **A sentence after a title, a hyphen or a slash starts with a name,** even if the word is listed: "Yes, Mrs. Warn them.", "Prof. Protect the dog." and "Wait-Protect the dog." So do both words of "Say Yes/No." README.md warns only of unlisted words, as in "Thanks, Prof. Wombats dig".
- **A given name hides an ordinary word.** With "Will" given, "Will you come?" has a name.
- **A look-alike counts as known.** An unlisted "corner" is "corn", and a taught "wand" teaches "wander". Listing the right base doesn't always help: "united" goes to "unit" though "unite" is listed, "breathing" to "breath", and "ranging" to a listed "rang".

A text looks harder than it is, or the wrong thing is taught:
- **A given name that looks like a plural is ignored, with no message.** If a list has "France", then a given "Frances" is counted as that, and "Frances had a dog." has France to teach. Should a given name win over a guessed plural?
- **A given name is lost to a phrase that it only looks like.** With "turn on" listed and "Turner" given, "We saw Mr Turner on the farm." has "turn on" to teach, and no Turner.
- **A footnote's number joins the word before it,** so "storm1" is an unlisted word to teach. A word that's broken across lines gives two, as "vocab" and "ulary".

Other:
- **Some names with a space stop the run,** though the ticket has such an entry reported and skipped. Besides the open question's "St. Louis", there are "Mr. Brown", "J. K. Rowling" and "Washington, D.C.". So does the line "Tom, Anna", and its message speaks of "happy: unhappy, happiness".
- **"I" and "A" are lost after a verse number.** "12I saw a dog. 13A man ran." has five words, though "11The" has its word.
- **"By name" means two orders.** Tied texts are ranked 1, 10, 2, Zoo, apple, but lessons go 1, 2, 10, apple, Zoo.
