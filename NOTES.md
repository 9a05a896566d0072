# Notes

## Open questions
- **Do names count as known?** The spec only says to set them apart. They stay in a text's total and count as known at every level, as is usual in coverage research.
- **Who is the short list for?** The spec names no class. It's for a class that knows the lists up to `--class`, which is the easiest list unless the teacher says otherwise.
- **What if a listed word is also an irregular form,** such as "saw" or "left"? The spec says that a listed word never goes to another family, so it keeps its own level, even where the text means "see" or "leave".
- **Can a title end a sentence?** "Thanks, Prof. Suddenly he left" looks just like "Thanks, Prof. Lee". So after a Dr. or Prof. that doesn't open its sentence, a capital only shows a name if the word is in no listed family and the text never has it in lower case. That misses "We met Dr. Brown" unless Brown is shown elsewhere, and still takes an unlisted "Wombats" for a name in "Thanks, Prof. Wombats dig". Never trusting these titles would keep rule 3 there too, but would miss "We met Dr. Lee".
- **Can a sentence start after a comma or a number?** It's taken not to, which finds the names in "Hello, Rose" and "In 1999 Mark left". But then "How" is a name in "Dear Anna, How are you?", as is "Read" in "Exercise 1 Read it", and so are the later words of the heading "The Wombat Strikes Back!". The alternative is to ask for more than a capital there, as after Dr.
- **Should an unlisted word join a listed one that it only looks like?** It does, so "corner" is "corn" if no list has "corner", and likewise "caves" is "cafe" and "laid" is "lie". Listing the word stops that. The alternatives are to drop endings such as -er and -ly, or to take a dictionary of words that are never stripped.
- **How freely may a phrase's words change?** Any form will do at either end, so "thank your mother" has "thank you" and "hardly works" is "hard work", unless "your" and "hardly" have their own lines. The alternative is to allow only plurals and verb forms, which the tables would have to mark.
- **Does a hyphen matter?** A listed "well-known" matches "well known", but so a listed "would-be" matches "would be". A word that's broken across lines, as "vocab-" and "ulary", counts as two. The alternatives are to require a list's hyphen, and to rejoin halves that make a listed word.

## Rules that must always hold
1. Every word in a text is counted once, including the words inside phrases.
2. A listed word is never stripped down to another family, so "corner" never becomes "corn".
3. A capital at the start of a sentence never makes a word a name by itself.
4. The level given for a text is the easiest one at which my class knows the share of its words that I chose. A text that falls short is never rounded up.
5. The short list has nothing that my class already knows, and no shorter list would unlock the text.
6. Every text is ranked, easiest first, or else I'm told why it was left out.

## Other rules
Words
- Numbers, and anything else that starts with a digit, aren't words. "don't" and "a.m." are one word each, but the "A" of "1.A cat" is a word of its own. A hyphen parts two words, so a listed "well-known" is a phrase.
- Case, the shape of an apostrophe, invisible marks such as soft hyphens, and ligatures make no difference to a word.
- In every file, any of Unicode's line breaks ends a line, including CR alone.

Families
- A word that's listed twice belongs to the first line that lists it. The rest of the later line is a family of its own.
- An unlisted word joins the listed word that it reaches in the fewest steps, up to three, where a step is an ending or an irregular form. Ties go to the shorter ending, and then to the table's order.
- An ending only comes off where English spelling would have put it on, so "caring" isn't "car", "bees" isn't "be" and "wing" isn't "we". Only a contraction can follow a plural, so "teased" isn't "tea", and -es only follows s, x, z, ch, sh or o.
- Small words such as "of", and irregular forms that aren't listed, take no endings but contractions. No ending is taken off an irregular form.
- Unlisted words in one text that share a stem are one family, named after the shortest of them, or after its base if it's irregular. It's never named after a listed word.

Phrases
- The words of a phrase count at the phrase's level, and not at their own. The phrase that starts first wins, and then the longest, but it can't end inside a listed word that the text writes with a hyphen, as in "go on-line". A phrase wins over a name, and its capitals show none.
- A phrase's first word may be in any form. So may its last, unless it starts with a small word, as "of course" does, and no hyphen comes before that last word.
- A form of a listed word isn't cut shorter than that word to fit a phrase, so "law suites" isn't "law suit" if "suite" is listed. It may be read as another word, as in "tea leaves".
- A phrase's words have to be side by side, so "give it up" isn't found. It may cross a hyphen, or a line break that no capital follows.

Names
- A capital in the middle of a sentence makes a name, even of a listed word. The exceptions are "I", days, months, small words, words that a list writes with a capital, and their plurals.
- A capital shows nothing at the start of a line or of speech, in a heading, in a word that's all capitals (even as "DVDs" or "DVD's"), or after any punctuation but a comma or a semicolon (with any closing quote), a hyphen, a slash or the full stop of Mr, Mrs, Ms, Dr or Prof. That full stop does end a sentence in "the Prof.", or in a Dr. that follows a mid-sentence capital as in "on Elm Dr.", even if the line wraps before the title. It always does before a tab.
- A heading is a line whose words all have capitals, apart from small words and prepositions. Unless it starts with a number or #, it doesn't end with a full stop, a comma, a semicolon or an exclamation mark.
- A word whose capital shows nothing is still a name if the same text shows it to be one elsewhere, and never has it in lower case. Other texts have no say.

The report
- Texts at the same level go by the share that the class knows, and then by name. Texts beyond the lists come last.
- In a short list, a phrase is worth all its words. Ties go to the easier level, and then to the family that comes first in the text.
- A table cuts a headword to 60 columns, and shows its forms whole.
- Hidden files are skipped silently, as is a table that's kept in the folder of lists or texts. Anything else that isn't a .txt file is named on standard error, and doesn't change the exit code.
