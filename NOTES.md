# Notes

## Open questions
None.

## Rules that must always hold
1. Every word in a text is counted once, including the words inside phrases, whatever marks stand around it.
2. A listed word is never stripped down to another family, so "corner" never becomes "corn".
3. A capital at the start of a sentence never makes a word a name by itself.
4. The level given for a text is the easiest one at which my class knows the share of its words that I chose. A text that falls short is never rounded up.
5. The short list has nothing that my class already knows, whether from its lists, from what I've taught or from an earlier lesson, and no shorter list would unlock the text for the class as it then stands.
6. Every text is ranked, easiest first, or else I'm told why it was left out. A course shows those ranks in lesson order.
7. A word of a listed family is never a name just because it has a capital after a comma or a number.
8. An entry that I list with a hyphen never matches words that the text parts only by a space.
9. The class is never credited with a family that's neither in its lists nor taught by then.
10. What's taught never changes how a word is counted, or the level that a text needs.
11. A word in lower case is never a name, whatever my names file says.
12. Giving names never changes a text's number of words, and never makes it need a harder level.
13. My names file never makes a name of a word in a listed family.
14. No taught file or names file ever changes which levels there are.
15. A form that repeats its own base never changes a report.

## Other rules
Words
- Numbers, and anything else that starts with a digit, aren't words. But leading digits that are followed by a capital and then a lower-case letter are read as if a space came after them, so "12The" and "12‘The" have a word, while "3rd", "3D" and "12A" don't.
- Straight after a digit, "a.m." or "p.m." belongs to the number, in either case and with or without its last full stop. So "7a.m." has no word, though "7 a.m." has one.
- "don't" and "a.m." are one word each, but the "A" of "1.A cat" is a word of its own. A hyphen parts two words, so a listed "well-known" is a phrase.
- But a single letter other than a or i, a hyphen, and the word directly after it in that line are one word, in texts, lists and tables. Such a word, as "T-shirt", takes endings, keeps its hyphen in the report and is never a name. They stay two words if a hyphen comes just before the letter, even in "--" or at the end of the line before. A listed "X-ray" is then found as a phrase, as it is if a line ends after its hyphen.
- A word that's broken across lines, as "vocab-" and "ulary", counts as two.
- Case, the shape of an apostrophe, invisible marks such as soft hyphens, and ligatures make no difference to a word.
- In every file, any of Unicode's line breaks ends a line, including CR alone.

Families
- A word that's listed twice belongs to the first line that lists it. The rest of the later line is a family of its own.
- A listed word that's also an irregular form, such as "saw" or "left", keeps its own level, even where the text means "see" or "leave".
- An unlisted word joins the listed word that it reaches in the fewest steps, up to three, where a step is an ending or an irregular form. Ties go to the shorter ending, and then to the table's order. That's so even if it only looks like a form, as "corner" does of "corn", until it has its own line.
- An ending only comes off where English spelling would have put it on, so "caring" isn't "car", "bees" isn't "be" and "wing" isn't "we". Only a contraction can follow a plural, so "teased" isn't "tea", and -es only follows s, x, z, ch, sh or o.
- Small words such as "of", and irregular forms that aren't listed, take no endings but contractions. No ending is taken off an irregular form.
- Unlisted words in one text that share a stem are one family, named after the shortest of them, or after its base if it's irregular. It's never named after a listed word.

Phrases
- The words of a phrase count at the phrase's level, and not at their own. The phrase that starts first wins, and then the longest, but it can't end inside a listed word that the text writes with a hyphen, as in "go on-line". A phrase wins over a name, and its capitals show none.
- A hyphen in a list matches only a hyphen in the text, including one that ends a line, and a space in a list matches either. So "make up" and "make-up" are different entries. Where entries that differ only in hyphens both match, the one with more hyphens wins, and then the first listed.
- A phrase's first word may be in any form. So may its last, unless it starts with a small word, as "of course" does, and no hyphen comes before that last word. Any form will do, so "thank your mother" has "thank you", unless "your" has its own line.
- A form of a listed word isn't cut shorter than that word to fit a phrase, so "law suites" isn't "law suit" if "suite" is listed. It may be read as another word, as in "tea leaves".
- A phrase's words have to be side by side, so "give it up" isn't found. It may cross a hyphen, or a line break that no capital follows. A capital after a line break breaks it even after a hyphen, so a listed "Anglo-Saxon" isn't found where a line ends with "Anglo-".

Names
- Names stay in a text's total, and count as known at every level.
- A capital in the middle of a sentence makes a name, even of a listed word. The exceptions are "I", days, months, small words, words that a list writes with a capital, and their plurals.
- A capital shows nothing at the start of a line or of speech, in a heading, in a word that's all capitals (even as "DVDs" or "DVD's"), or after any punctuation but a comma or a semicolon (with any closing quote), a hyphen, a slash or the full stop of Mr, Mrs, Ms, Dr or Prof. That full stop does end a sentence in "the Prof.", or in a Dr. that follows a mid-sentence capital as in "on Elm Dr.", even if the line wraps before the title. It always does before a tab.
- Nor does a capital show anything straight after two or more spaces, or where just one space parts it from a line's first word that's a single letter or all capitals, as "A", "b", "TOM" and "Q1" are. That word may come after a number or a bullet, as in "3. B". The spaces change nothing else, so the label is a word like any other, and a phrase may cross them.
- Where a comma or a number stands between a word and the one before, and after a Dr. or Prof. that doesn't open its sentence, a capital shows a name only if the word is in no listed family and the text never has it in lower case. So an unlisted word that starts a sentence there can still be taken for a name.
- A heading is a line whose words all have capitals, apart from small words and prepositions. Unless it starts with a number or #, it doesn't end with a full stop, a comma, a semicolon or an exclamation mark.
- A word whose capital shows nothing is still a name if the same text shows it to be one elsewhere, and never has it in lower case. Other texts have no say.

The names that I give
- A given name is a name wherever it starts with a capital, even where that capital shows nothing. A listed phrase still wins, and the exceptions above and words like "T-shirt" are still never names.
- But one that's in a listed family, or that the text also has in lower case, is found just as if I hadn't given it, with no message. Lower case means the same word, with or without a contraction, so "bill's" counts against "Bill" and "bills" doesn't.
- Each entry on a line of a names file is a name of its own, in any case. A contraction comes off it as it does in a text, so "Tom" and "Tom's" give the same name. No other ending does, so "Tom" doesn't give "Toms".
- An entry with a space or a hyphen, even "J-Lo", gives no name. It's named on standard error with its file and line, and doesn't change the exit code. An entry that's never a name, such as "May", gets no message.
- A full stop inside an entry makes a bad line, as it does in a word list, so a names file that has "St. Louis" is refused.
- A name is shown as the text writes it, and not as my file does. One that's only in capitals, as "TOM" or "TOM'S", is shown as "TOM".

What's taught
- Each word or phrase on a line of a taught file stands for the family that it would be counted in, alone in a text in lower case. Sharing a line doesn't make two words one family.
- A phrase that isn't, as a whole, a listed one teaches nothing, even if it's written with a hyphen, as "well-known". It's named on standard error with its file and line, and doesn't change the exit code.
- A text's unlisted family is taught if one of its words would be in one family with a taught word, were those two alone in a text. That isn't passed on, so a taught "leaf" teaches "leaves", but not "leave" in a text that has no "leaves".
- *Already taught* has the text's families that the class knows only by being taught, so never a name. They're in the order of an ordinary short list, even in a course.

The course
- Lessons go in order of name, as a folder's lists do, and a text that's left out gets none. Their numbers have no commas, as ranks have none.
- A lesson teaches the families that its short list shows, and none that `--teach` cuts off. An unlisted one is taught with all its forms under *In the text*.
- A look-alike is credited only from the next lesson. If none of them is listed, "leaves" is in the family of "leave", but once taught it also teaches "leaf". So one short list can have both families, and *Reaches* adds up just the rows that are shown.
- *Later* counts a later lesson once, however many of its families this one would teach, and even if something else teaches them first. A name never counts.
- *Rank* is the text's rank without `--course`, so it heeds the taught files and no lesson.

The report
- Texts at the same level go by the share that the class knows, including what it's been taught, and then by name. Texts beyond the lists come last.
- The short list is for a class that knows the lists up to `--class`, and what it's been taught.
- In a short list, a phrase is worth all its words. Ties go to the higher *Later* in a course, then to the easier level, and then to the family that comes first in the text.
- *In the text* shows a phrase with the text's hyphens.
- A table cuts a headword to 60 columns, and shows its forms whole.
- Hidden files are skipped silently, as is a table in the folder of lists or texts, and a taught file or a names file among the texts. Anything else that isn't a .txt file is named on standard error, and doesn't change the exit code.
- A taught file or a names file that would otherwise be a list is refused, by whatever path or link it's given, and the message has the list's path. One that's hidden, is no .txt file or is also a table wouldn't be a list, so it may be in their folder.
