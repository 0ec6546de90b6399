# Reviews

Since these reviews, the first one's bug 1 and the second one's bugs 1, 2 and 4 have been mended. So has the name that folds with an ordinary word.

## 2027-01-08, at 0182aa2
I found four small bugs, and no panic or wrong position. In the inputs below, `\n` is a line break.

### What I tried
- About 80 short manuscripts, on headings, names, comments, Markdown, openings and deliberate repetition, and over 200 families of real words for the endings.
- 40,000 random manuscripts made of a few words, checked for missed uses, double entries and distances. No use of a striking word was missed.
- 30 drafts of up to several megabytes, with comments, odd Unicode and each kind of line ending. Every position led to its word. A file and a pipe on one core gave the same report, `--top` agreed with the full ranking, and each draft's own report kept everything.
- A file that's cut short or replaced during the run, a link, a folder, a full disk, and the report piped back in.
- Input meant to be slow, such as one word a million times, a 3 MB word and 300,000 chapters. Each took under a second, apart from the last item on this page.

### Bugs, worst first
1. **A run of openings is missed if its first two or last two sentences also share a striking word.**
   - Input: `The ferry came. The ferry left. The rain began. She cursed the ferry.`
   - Right answer: the echo of "ferry", and "The" 3 times as an opening. README.md says that an opening counts if three sentences in a row share one word.
   - It gave `1 echo, 0 repeated openings`. The opening is listed if the second "ferry" is "barge", or if `The wind rose.` is put in front.
   - Likewise `She wept. She ran. She ran.` has no opening, and `She opened the door. She opened the window. She left.` lists only the first two sentences.
2. **An underlined title isn't a heading if it comes straight after another underlined title.**
   - Input: `Part One\n========\nThe Lantern\n-----------\n\nShe lit the lantern.\n`
   - Right answer: `4 words: 0 echoes`, as with `# Part One`. NOTES.md says that an underlined title may follow a heading, and that a heading's words aren't searched or counted.
   - It gave `6 words: 1 echo`, from the title at 3:5 to the prose at 6:13.
3. **A word that's typed twice is spared where a block quotation wraps.**
   - Input: `> She lit the lantern\n> lantern and left.\n`
   - Right answer: one echo, as without the `>` marks. NOTES.md says that a striking word doubled with no punctuation is an echo, and a reader of this Markdown sees none.
   - It gave `0 echoes`, and `1 repeat spared` as a doubling.
4. **Two regular endings don't fold, and aren't among README.md's exceptions:** cliché/clichéd and eye/eying.
   - Input: `A cliché, and a clichéd one.` or `She was eying him with one eye.`
   - Right answer: one echo each, by rule 6.
   - It gave `0 echoes`. And with "eye" on the ignore list, `She was eying him, and he was eying her.` is an echo, against rule 2.

### For the owner to decide
These follow the written rules, or could fairly be wanted, but may hurt a writer.

**An echo is hidden.**
- A short paragraph that's pasted twice is spared as a refrain, and the echoes inside it go too. `A gossamer thread hung there. Her gossamer shawl was wet.` has one echo, and two copies of it have none.
- A repeat across a clause is spared as a doubling: `When she lit the gossamer lantern, the gossamer lantern flared.`
- A wrapped line is taken for a heading even in mid-sentence, and isn't searched: `She wrote of the gossamer in\nChapter 3. The gossamer hung from the gate, and\nshe left.` Nothing in a report shows which lines were taken for headings.
- The usual manuscript scene breaks `#` and `# # #` end a chapter, as Markdown headings, though NOTES.md says that a scene break only does so if the writer asks. So does a letter that's signed `L.`, as a Roman numeral.
- With `-c '***'`, a paragraph that starts `***Never*** again` is a heading, and isn't searched.
- An unclosed comment hides the prose up to the end of the next comment on its line, which may be most of a paragraph: `A moth <!-- fix. Her moth flew. <!-- ok -->`.
- One capital after a letter and a full stop makes a name: `He fell back on plan B. Gossamer hung there. Gossamer lay here.`
- A noun that's spelled like a grammar word never echoes: `She dug a well. He fell in the well.`
- Some everyday forms are among the kinds that don't fold: panic/panicked, trek/trekked, dial/dialled, decree/decreed and knife/knives.

**A false echo is listed.**
- A name stops being one if it folds with an ordinary word anywhere in the book. One "mat" in another chapter makes `"Come in," Matt said. Then Matt left.` an echo, despite rule 7. So it goes with Carrie and "carried", and Carly and "car". A main character could fill the report.
- Markup is searched as prose. Two links to one site echo as "https://example.com", with a high score, and so do `&mdash;` and `<em>`.
- A comment that runs over two lines is searched.
- An echo crosses `Chapter 2, The Well`, `Chapter #2` and `— 2 —`.
- A speaker who only follows `?"` or `!"` is a repeated opening: `"Who?" Tom asked. "Run!" Tom said.`

**Speed.** A million words with no chapter break took 33 s at `--within 1000000`, and 0.2 s at `--within 5000`. A novel of 120,000 words took 0.2 s at the larger distance.

## 2027-01-08, at ba63684
This is a second look at the same code. I found five more bugs, of which the first two hide real echoes. There was no panic, and no fault in `--keep`. The four bugs above are still open.

### What I tried
- About 80 short manuscripts, on dialogue, titles, contractions, refrains, `--chapter` markers and ignore lists. Also each option's limits, a named pipe, partly read input, and closed input and output.
- 190,000 random chapters of short sentences, checked for missed openings, double entries and false refrains. Nothing was listed twice.
- 45 documents of real prose, each kept by its own report after it was moved, copied, respaced or given comments. On 180 edited drafts with damaged reports, `--keep` agreed with a separate model of README.md's rule, with and without `--top`.
- Every assigned Unicode character, beside and inside a word. And 12 large drafts crowded with headings, whose reports didn't depend on where they were cut for the cores.
- A novel pasted three times at `--within 1000000`, 200 joined reports, an ignore list of 600,000 lines and 3,000 markers. Each took about a second or less.

### Bugs, worst first
1. **A repeated dialogue tag is spared as a refrain, if the speaker is "I" or a name and the speech ends in `?`, `!` or `...`.**
   - Input: `"Who is it?" I whispered. Nobody came. "Is that you?" I whispered.`
   - Right answer: one echo of "whispered", as it gives with "she" for "I". README.md spares "a whole sentence that comes back", and these two sentences differ. Such tags are common in fiction, so a first-person novel would lose many echoes.
   - It gave `0 echoes`, and `1 repeat spared` as a refrain.
   - Likewise `"Run!" Tom bellowed. She looked at Tom. "Faster!" Tom bellowed.`
2. **A space at the end of a `--chapter` marker is dropped, so prose is taken for a heading and isn't searched.**
   - Input: `Day 1\n\nDaylight lay on the gossamer, and more gossamer hung there.\n`, with `-c 'Day '`.
   - Right answer: `10 words: 1 echo`, as with `-c 'Day 1'`. README.md says that a break is a line that starts with TEXT, and "Daylight" doesn't start with `Day `. The space is how a writer would ask for the whole word.
   - It gave `0 words: 0 echoes`, with no warning. So does `-c 'Act '` on a paragraph that starts "Actually".
3. **A name doesn't show after many titles, or after an accented initial.**
   - Input: `She thanked Fr. Brennan at the gate. The road home took Fr. Brennan an hour.`
   - Right answer: nothing, as with "Dr.". README.md says that a capital counts "after a title or an initial", and gives no exceptions.
   - It gave `1 repeated opening`, "Brennan", though neither use opens a sentence. Likewise after `Gen.`, `Mme.`, `Hon.`, `Mx.` and `É.`
4. **Some common contractions of grammar words echo as rare words.**
   - Input: `She would've gone, but he would've stayed.`
   - Right answer: nothing, as with "would have", "wouldn't" or "they've". README.md says that grammar words don't echo.
   - It gave an echo with a score of 113, which is what "gossamer" would get. Likewise could've, should've, might've, must've, that'll and there'd, and also "yourselves".
5. **A name whose capital isn't its first letter echoes.**
   - Input: `He met d'Artagnan there, and d'Artagnan bowed.`
   - Right answer: nothing, as with "D'Artagnan". It has a capital in mid-sentence and is never in lower case, which is README.md's rule for a name.
   - It gave `1 echo`.

The first review's bug 1 also has another form. `She was early at the lantern. She was cold.` has the opening "She was", which is lost if `He took the lantern. She was cold.` follows.

### For the owner to decide
**An echo is hidden.**
- A pairing is spared across a comma or a semicolon: `She dropped the lantern, and lantern oil spread over the floor.`
- The same words are a refrain even if they're cut into other sentences: `The ferry came late. The ferry came. Late.`
- A phrase on the ignore list silences each of its words everywhere. With "storm lantern" listed, `A storm, another storm.` has no echo.
- After a blank line, a line with just `xxx` (a placeholder), `[1]` (a footnote's mark) or `I-` (broken speech) is a number, and ends the chapter.

**An entry is false or misleading.**
- An echo crosses `Chapter 3a`, `Chapter Zero` and `**Chapter** 2`.
- A name that's always in italics echoes: `We saw _Titanic_ sink, and _Titanic_ rose.`
- Only `'` and `’` are apostrophes. With `ʼ` (U+02BC), "donʼt" echoes and "mothʼs" misses "moth". With `‘`, "didn‘t" echoes as "didn".
- The strangers that spelling joins include everyday words: quite/quit, past/paste, united/unit and severe/sever.
- A spared pair doesn't count toward "the closest". `Silence fell on the house. Silence. Silence.` is `3 times, the closest 5 words apart`, though two of the uses shown are neighbors.
