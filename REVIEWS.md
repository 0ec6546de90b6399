# Reviews

## 2027-01-08, at 0182aa2
I found four small bugs, and no panic or wrong position. In the inputs below, `\n` is a line break.

### What I tried
- About 80 short manuscripts, on headings, names, comments, Markdown, openings and deliberate repetition, and over 200 families of real words for the endings.
- 40,000 random manuscripts made of a few words, checked for missed uses, double entries and distances. No use of a striking word was missed.
- 30 drafts of up to several megabytes, with comments, odd Unicode and each kind of line ending. Every position led to its word. A file and a pipe on one core gave the same report, `--top` agreed with the full ranking, and each draft's own report kept everything.
- A file that's cut short or replaced during the run, a link, a folder, a full disk, and the report piped back in.
- Input meant to be slow, such as one word a million times, a 3 MB word and 300,000 chapters. Each took under a second, apart from the last item on this page.

### Bugs, worst first
1. **A run of openings is missed if its first two or last two sentences also share a striking word.**
   - Input: `The ferry came. The ferry left. The rain began. She cursed the ferry.`
   - Right answer: the echo of "ferry", and "The" 3 times as an opening. README.md says that an opening counts if three sentences in a row share one word.
   - It gave `1 echo, 0 repeated openings`. The opening is listed if the second "ferry" is "barge", or if `The wind rose.` is put in front.
   - Likewise `She wept. She ran. She ran.` has no opening, and `She opened the door. She opened the window. She left.` lists only the first two sentences.
2. **An underlined title isn't a heading if it comes straight after another underlined title.**
   - Input: `Part One\n========\nThe Lantern\n-----------\n\nShe lit the lantern.\n`
   - Right answer: `4 words: 0 echoes`, as with `# Part One`. NOTES.md says that an underlined title may follow a heading, and that a heading's words aren't searched or counted.
   - It gave `6 words: 1 echo`, from the title at 3:5 to the prose at 6:13.
3. **A word that's typed twice is spared where a block quotation wraps.**
   - Input: `> She lit the lantern\n> lantern and left.\n`
   - Right answer: one echo, as without the `>` marks. NOTES.md says that a striking word doubled with no punctuation is an echo, and a reader of this Markdown sees none.
   - It gave `0 echoes`, and `1 repeat spared` as a doubling.
4. **Two regular endings don't fold, and aren't among README.md's exceptions:** cliché/clichéd and eye/eying.
   - Input: `A cliché, and a clichéd one.` or `She was eying him with one eye.`
   - Right answer: one echo each, by rule 6.
   - It gave `0 echoes`. And with "eye" on the ignore list, `She was eying him, and he was eying her.` is an echo, against rule 2.

### For the owner to decide
These follow the written rules, or could fairly be wanted, but may hurt a writer.

**An echo is hidden.**
- A short paragraph that's pasted twice is spared as a refrain, and the echoes inside it go too. `A gossamer thread hung there. Her gossamer shawl was wet.` has one echo, and two copies of it have none.
- A repeat across a clause is spared as a doubling: `When she lit the gossamer lantern, the gossamer lantern flared.`
- A wrapped line is taken for a heading even in mid-sentence, and isn't searched: `She wrote of the gossamer in\nChapter 3. The gossamer hung from the gate, and\nshe left.` Nothing in a report shows which lines were taken for headings.
- The usual manuscript scene breaks `#` and `# # #` end a chapter, as Markdown headings, though NOTES.md says that a scene break only does so if the writer asks. So does a letter that's signed `L.`, as a Roman numeral.
- With `-c '***'`, a paragraph that starts `***Never*** again` is a heading, and isn't searched.
- An unclosed comment hides the prose up to the end of the next comment on its line, which may be most of a paragraph: `A moth <!-- fix. Her moth flew. <!-- ok -->`.
- One capital after a letter and a full stop makes a name: `He fell back on plan B. Gossamer hung there. Gossamer lay here.`
- A noun that's spelled like a grammar word never echoes: `She dug a well. He fell in the well.`
- Some everyday forms are among the kinds that don't fold: panic/panicked, trek/trekked, dial/dialled, decree/decreed and knife/knives.

**A false echo is listed.**
- A name stops being one if it folds with an ordinary word anywhere in the book. One "mat" in another chapter makes `"Come in," Matt said. Then Matt left.` an echo, despite rule 7. So it goes with Carrie and "carried", and Carly and "car". A main character could fill the report.
- Markup is searched as prose. Two links to one site echo as "https://example.com", with a high score, and so do `&mdash;` and `<em>`.
- A comment that runs over two lines is searched.
- An echo crosses `Chapter 2, The Well`, `Chapter #2` and `— 2 —`.
- A speaker who only follows `?"` or `!"` is a repeated opening: `"Who?" Tom asked. "Run!" Tom said.`

**Speed.** A million words with no chapter break took 33 s at `--within 1000000`, and 0.2 s at `--within 5000`. A novel of 120,000 words took 0.2 s at the larger distance.
