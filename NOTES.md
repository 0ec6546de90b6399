# Notes

## Rules that must always hold
1. Every echo points to the exact line and column of each use.
2. A word on my ignore list never triggers an echo, in any of its regular forms that README.md says are folded.
3. No echo crosses a chapter break. That includes any line that I marked with `--chapter`, even a comment.
4. A repeated phrase is reported once, without separate entries for its words, even where phrases share a word or uses overlap.
5. Every echo is real: the same words, apart from their endings, within the distance that I asked for.
6. A striking word that I used twice within that distance is never missed, in any two such forms. Each use is in some entry.
7. A name never triggers an echo, even if it shows itself only after quoted speech, and whatever other spellings fold with it.
8. Keeping never hides something that I haven't seen. An entry is kept only if one saved entry shows every one of its uses.
9. Keeping changes no score, use or name. With `--all --deliberate`, the same entries are listed as without `--keep`, each exactly once, so a kept phrase's words get none of their own.
10. If I give back a draft's `--all` report, with the same draft and options, no echo or repeated opening is left.
11. No word inside a comment is ever counted, or shown in a report.

## Other rules

### Files and positions
- A column counts Unicode characters from 1, so a tab is one. A byte-order mark at the start isn't counted. Lines end with LF, CR LF or CR.
- A file that isn't UTF-8, or has a zero byte, is refused, with the line and column of the fault, even if that's inside a comment.
- A large file that changes while it's being checked is read again, whole, and the report is for that reading.

### Words, names and sentences
- A hyphen separates words, in the ignore list too. Case is ignored, and accents aren't.
- A word that starts with a digit, such as "19th" or "10am", is a number.
- If no form of a word is in lower case, its forms are one name, as with Pell and Pells. A name that's a separate word includes its spelling in capitals, and is still ignored if any of the word's forms is listed.
- Before a speaker's name, several closing quotation marks count as one, and so do several spaces. Before any name, a no-break or thin space counts as a space.
- After `?"` and the like, a number or an initial carries the sentence on, as a name does. "I'm" and "I'd" start a new one, and so does any word after a full stop, as in `"Who?". Tom`.

### Chapter breaks
- A heading's own words are neither searched nor counted.
- A scene break such as `* * *` ends a chapter only if the writer says so.
- An underlined title is one line, after a blank line or a heading of another kind. Dashes only underline one that ends in a word, apart from closing marks. Otherwise they're a scene break.
- A line in lower case such as "interlude. Then she left" is prose if the line before stops in mid-sentence. With nothing after its word or number, as in "chapter iv", it's always a heading.
- An ordinal after Chapter follows the rules of any other number, so "Chapter the second was dull" is prose. "Part Twenty-First" is a break only because it reads as Part Twenty and a title.
- Space before a `--chapter` marker or a line is skipped. A marker that's a comment has to come first on its line, even before other comments.

### Entries
- A phrase may cross lines, sentences and paragraphs. Ignored words, names and grammar words are left off its ends, except at the start of an opening.
- A word or a part of a repeated phrase that's also used alone nearby is an echo of its own. That points to its lone uses, the uses on each side of those, and any in between. Those in between don't affect its distance.
- Two entries for the same words in a chapter become one if a use of one starts within the distance of a use of the other. It has the uses of both, in reading order, even where they overlap, and the smaller of their distances. If just one was spared, it's an echo, with the other's distance. If both were, it's named after the earlier one's device.
- After that merging, an entry is dropped, and isn't counted, if each of its uses lies wholly inside a use of a longer entry. Those may be different entries, in any section, printed or not. An entry with any other use keeps all its uses.
- An entry is spared only if all its repeats are deliberate.
- A doubling has to be exact, and to have punctuation in it. So a striking word that's doubled with none is an echo. "the the" isn't reported.

### Openings
- An entry is an opening only if all its uses open sentences in the same way. An opening is never merged or dropped as other entries are.
- An opening with no striking word has all the words that its sentences share. Ignored words don't count toward those that it needs.
- A run of openings lies inside a use of a phrase if all its openings are within that use's brackets.
- A run takes its distance from the neighbors that repeat in no other way, if it has any. Two repeat in another way if they're the same sentence, or if the second one's shared words overlap a repeated word or phrase. So two of the uses shown can be nearer than "the closest".

### Distances and scores
- Distance runs from the first word of one use to the first word of the next, so neighbors are 1 apart.
- Rarity comes from the whole manuscript, and from a built-in list of everyday words.
- A phrase's rarest word counts in full, its next rarest for a quarter, and so on, and an ignored word adds nothing. An opening gains 20 points for each sentence after the second. Ties are in reading order.

### Saved reports
- A saved entry's first line has the whole form that the report prints, so a note on that line makes it no entry. Its numbers and its title may be anything, and its distance may be written with or without commas.
- A saved line for a use is a line and a column, then spaces or tabs, and then any text. So a note such as "10:30 call Ann" doesn't end an entry, and is a spare line.
- A saved entry ends with its file. A byte-order mark is skipped at the start of any line, so saved files can be joined.
