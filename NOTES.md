# Notes

## Open questions
- **Do names count as known?** The spec only says to set them apart. They stay in a text's total and count as known at every level, as is usual in coverage research.
- **Who is the short list for?** The spec names no class. It's for a class that knows the lists up to `--class`, which is the easiest list unless the teacher says otherwise.
- **What if a listed word is also an irregular form,** such as "saw" or "left"? The spec says that a listed word never goes to another family, so it keeps its own level, even where the text means "see" or "leave".

## Rules that must always hold
1. Every word in a text is counted once, including the words inside phrases.
2. A listed word is never stripped down to another family, so "corner" never becomes "corn".
3. A capital at the start of a sentence never makes a word a name by itself.
4. The level given for a text is the easiest one at which my class knows the share of its words that I chose. A text that falls short is never rounded up.
5. The short list has nothing that my class already knows, and no shorter list would unlock the text.
6. Every text is ranked, easiest first, or else I'm told why it was left out.
