# Notes

## Open questions
None.

## Rules that must always hold
1. Every word in a text is counted once, including the words inside phrases, whatever marks stand around it.
2. A listed word is never stripped down to another family, so "corner" never becomes "corn".
3. A capital at the start of a sentence never makes a word a name by itself. Nor does one after a comma or a number, if the word is in a listed family.
4. The level given for a text is the easiest one at which my class knows the share of its words that I chose. A text that falls short is never rounded up.
5. The short list has nothing that my class already knows, whether from its lists, from what I've taught or from an earlier lesson, and no shorter list would unlock the text for the class as it then stands.
6. Every text is ranked, easiest first, or else I'm told why it was left out. A course shows those ranks in lesson order.
7. An entry that I list with a hyphen never matches words that the text parts only by a space.
8. The class is never credited with a family that's neither in its lists nor taught by then.
9. What's taught never changes how a word is counted, or the level that a text needs.
10. A word in lower case is never a name, whatever my names file says, and that file never makes a name of a word in a listed family.
11. Giving names never changes a text's number of words, and never makes it need a harder level.
12. No taught file or names file ever changes which levels there are.
13. A form that repeats its own base never changes a report.

## Other rules
Words
- Numbers, and anything else that starts with a digit, aren't words, as "3rd", "3D" and "12A" aren't. But leading digits that are followed by a capital and then a lower-case letter are read as if a space came after them, so "12The" and "12‘The" have a word.
- "don't" and "a.m." are one word each, but the "A" of "1.A cat" is a word of its own. Straight after a digit, "a.m." or "p.m." belongs to the number, in either case and with or without its last full stop.
- A hyphen parts two words, so a listed "well-known" is a phrase. But a single letter other than a or i, a hyphen, and the word directly after it in that line are one word, in texts, lists and tables. Such a word, as "T-shirt", takes endings and keeps its hyphen in the report. They stay two words if a hyphen comes just before the letter, even in "--" or at the end of the line before. A listed "X-ray" is then found as a phrase, as it is if a line ends after its hyphen.
- Case, the shape of an apostrophe, ligatures, and invisible marks such as soft hyphens make no difference to a word's spelling. But an invisible mark just before a word counts as punctuation, so it hides a name or a phrase.
- In every file, any of Unicode's line breaks ends a line, including CR alone.

Families
- A word that's listed twice belongs to the first line that lists it. The rest of the later line is a family of its own.
- An unlisted word joins the listed word that it reaches in the fewest steps, up to three, where a step is an ending or an irregular form. Ties go to the shorter ending, and then to the table's order.
- An ending only comes off where English spelling would have put it on, so "caring" isn't "car", "bees" isn't "be" and "wing" isn't "we". Only a contraction can follow a plural, so "teased" isn't "tea", and -es only follows s, x, z, ch, sh or o.
- Small words such as "of", and irregular forms that aren't listed, take no endings but contractions. No ending is taken off an irregular form.
- Unlisted words in one text that share a stem are one family, named after the shortest of them, or after its base if it's irregular. It's never named after a listed word.

Phrases
- The words of a phrase count at the phrase's level, and not at their own. A phrase wins over any name, and its capitals show none.
- The phrase that starts first wins, and then the longest, but it can't end inside a listed word that the text writes with a hyphen, as in "go on-line". Where entries that differ only in hyphens both match, the one with more hyphens wins, and then the first listed.
- A phrase's words have to be side by side, with only spaces, a hyphen or a line break between them, so "give it up" isn't found. A hyphen that ends a line counts as a hyphen. A capital after a line break breaks a phrase, even in "Anglo-" and "Saxon", but a phrase runs on into a line whose first word is all capitals.
- A phrase's first word may be in any form. So may its last, unless it starts with a small word, as "of course" does, and no hyphen comes before that last word. But a form of a listed word isn't cut shorter than that word, so "law suites" isn't "law suit" if "suite" is listed. It may be read as another word, as in "tea leaves".

Names
- Names count in a text's total, and are known at every level.
- "I", days, months, small words, words that a list writes with a capital, their plurals, and words like "T-shirt" are never names, even if I give them. Any other word is a name if its capital is in the middle of a sentence, even a listed word.
- A capital shows nothing:
  - at the start of a line or of speech, or in a word that's all capitals, even as "DVDs" or "DVD's".
  - in a heading, which is a line whose words all have capitals, apart from small words and prepositions. Unless it starts with a number or #, it doesn't end with a full stop, a comma, a semicolon or an exclamation mark.
  - after any punctuation but a comma or a semicolon (with any closing quote), a hyphen, a slash or the full stop of Mr, Mrs, Ms, Dr or Prof. That full stop does end a sentence before a tab, in "the Prof.", and in a Dr. that follows a mid-sentence capital as in "on Elm Dr.", even if the line wraps before the title.
  - straight after two or more spaces, or one space after a label. That's a line's first word if it's a single letter or all capitals, as "A", "b", "TOM" and "Q1" are, even after a number or a bullet, as in "3. B".
  - after a comma, a number, or a Dr. or Prof. that doesn't open its sentence, if the word is ordinary. An ordinary word is one that's in a listed family, or that the text also has in lower case, with or without a contraction. So "bill's" counts against "Bill", and "bills" doesn't.
- A word whose capital shows nothing is a name all the same if the text shows it to be one elsewhere, and never has it in lower case. Other texts have no say.

The names that I give
- A given name is a name wherever it starts with a capital, even where that capital shows nothing. But an ordinary word is found just as if I hadn't given it. There's no message about that, or about an entry that's never a name, such as "May".
- A contraction comes off an entry as it does in a text, so "Tom" and "Tom's" give the same name. No other ending does, so "Tom" doesn't give "Toms".
- Even "J-Lo" is an entry with a hyphen, and gives no name. A full stop inside an entry makes a bad line, so a names file that has "St. Louis" is refused.
- A name is shown as the text writes it, and not as my file does. One that's only in capitals, as "TOM" or "TOM'S", is shown as "TOM".

What's taught
- Each word or phrase on a line of a taught file stands for the family that it would be counted in, alone in a text in lower case. Sharing a line doesn't make two words one family. A phrase has to be a listed one as a whole, even if it's written with a hyphen, as "well-known".
- A text's unlisted family is taught if one of its words would be in one family with a taught word, were those two alone in a text. That isn't passed on, so a taught "leaf" teaches "leaves", but not "leave" in a text that has no "leaves".
- *Already taught* has the text's families that the class knows only by being taught, so never a name. They're in the order of an ordinary short list, even in a course.

The course
- A text that's left out gets no lesson. Lessons' numbers have no commas, as ranks have none.
- A lesson teaches an unlisted family with all its forms under *In the text*, and a look-alike is credited only from the next lesson. If none of them is listed, "leaves" is in the family of "leave", but once taught it also teaches "leaf". So one short list can have both families, and *Reaches* adds up just the rows that are shown.
- *Later* counts a later lesson once, however many of its families this one would teach, and even if something else teaches them first. A name never counts.

The report
- Texts at the same level go by the share that the class knows, including what it's been taught, and then by name, character by character, so 10.txt comes before 2.txt. Texts beyond the lists come last.
- In a short list, a phrase is worth all its words. Ties go to the higher *Later* in a course, then to the easier level, and then to the family that comes first in the text.
- *In the text* shows a phrase with the text's hyphens.
- A table cuts a headword to 60 columns, and shows its forms whole.

The files
- In a folder, a hidden file is skipped silently. Any other that isn't a .txt file is said to be passed over, even if it's used as a names file, a taught file or a table. One of those that is a .txt file is skipped silently, wherever it may be kept.
- A taught file or a names file that would be a list is refused by whatever path or link it's given, and the message has the list's path. One that's hidden, is no .txt file or is also a table wouldn't be a list, so it may be in their folder.
- A message about an entry that teaches nothing, or gives no name, has its file and line.
