# echoes
This command is for writers. It finds the striking word or phrase that you accidentally used twice, too close together, and shows you where. It leaves alone your characters' names, plain words such as "the", and repetition that you seem to have meant.

It reads an English manuscript in plain text or Markdown (UTF-8). It works offline, and changes no file.

## Checking a manuscript
Build the program once, from this folder, and then give it your manuscript. This checks a short story that comes with it:

    stet build -o tmp/echoes
    tmp/echoes --ignore examples/ignore.txt examples/ferry.md

```
ECHOES

1. "storm lantern" twice, 54 words apart (score 109)
   4:1        …gossamer. Ines carried the [storm lantern] down to the landing, step…
   10:1        …by the glimmer of its own [storm lantern]. The ferry nudged the…

2. "glimmered" twice, 18 words apart (score 91)
   7:1          …her cheek, and something [glimmered] in the deep, deep water…
   9:42        …came, Ines knew it by the [glimmer] of its own storm lantern.…

3. "gossamer" twice, 29 words apart (score 79)
   3:37       …over the water meadow like [gossamer]. Ines carried the storm…
   6:11          …told herself, afraid. A [gossamer] thread brushed her cheek,…

SENTENCE OPENINGS

1. "She was" 3 times, the closest 3 words apart (score 87)
   5:1         …step by step, and waited. [She was] cold. She was early. She…
   5:15        …and waited. She was cold. [She was] early. She was not, she…
   5:30         …was cold. She was early. [She was] not, she told herself,…

81 words: 3 echoes, 1 repeated opening, 2 repeats spared.
```

Each entry shows the line and column of every use. The loudest echoes come first: a score gains ten points if the word is twice as rare, or its uses are twice as close. The forms of a word count as one, so "glimmered" echoes "glimmer". Sentences that begin alike have a section of their own, and no echo crosses a chapter break.

This story is meant to repeat "ferry" and "water", so examples/ignore.txt lists them. The two repeats that were spared are "deep, deep" and "step by step".

| Option | What it does |
|-|-|
| `-w`, `--within WORDS` | Sets how far apart two uses may be. The default is 100 words. |
| `-i`, `--ignore FILE` | Reads words that never trigger an echo, in any of their forms. `#` starts a comment. |
| `-k`, `--keep FILE` | Leaves out the entries that are in an earlier report, until they change. |
| `-c`, `--chapter TEXT` | Makes each line that starts with TEXT a chapter break, as in `-c '* * *'`. If TEXT ends in white space, then white space or the line's end has to follow it, so `-c 'Day '` doesn't match "Daylight". |
| `-n`, `--top N` | Lists N entries in each section. The default is 20. |
| `-a`, `--all` | Lists every entry. |
| `-d`, `--deliberate` | Also lists the repeats and names that were spared, and any entries that were kept. |

You can give `-i`, `-k` and `-c` more than once. If you name no manuscript, the program reads standard input.

### Keeping the echoes that you meant
Save a report, and delete from it the entries that you mean to fix. Then give what's left to the next draft's check, which lists only what's new or changed:

    tmp/echoes --all examples/ferry.md > tmp/kept.txt
    tmp/echoes --keep tmp/kept.txt examples/ferry.md

```
81 words: 0 echoes, 0 repeated openings, 2 repeats spared, 6 kept.
```

Nothing was deleted or revised here, so all six entries are kept. To keep more later, paste them into that file. Don't send a report there with `>` while you're using it with `--keep`, since the shell empties it first.

### Leaving notes to yourself
A Markdown comment that opens and closes on one line isn't searched, counted or shown:

    A gossamer thread hung from the gate. <!-- gossamer again? -->

## What is proved, and what is only tested
The program is written in Stet, whose compiler can prove that a piece of code keeps a rule for every input. A test only tries some inputs. A *striking* word, here and below, is one that isn't on your ignore list, a grammar word or a name.

These things are **proved** about the steps of the program:
- The line and column that are stored for each use are exact.
- Every echo is real. Its uses have the same words, and each is within your distance of the one before.
- If a chapter uses a striking word twice within that distance, the search puts both uses in entries, though an entry may be spared as deliberate.
- An echo begins and ends with a striking word, so an ignored word never makes one.
- All of an echo's uses are in the one chapter that was searched.
- Apart from openings, a phrase of two words or more never has two entries within that distance of each other, and no entry lies wholly inside longer ones.
- An entry passes the check for `--keep` only if one saved entry has the excerpt of each of its uses.
- Taking out your comments turns each into a space, and changes nothing else in the text.

These things are **only tested**:
- Telling words apart is only tested. The proofs take it as given which spellings are one word, and which words are grammar or names.
- Recognizing headings, sentences, dialogue tags and deliberate repetition is only tested, and so is finding openings such as "She was".
- Reading your ignore list and saved reports is only tested, and so are the scores, the excerpts and the printed report.
- Putting the steps together is only tested. The proofs don't show that every chapter is searched, with its own text and your options, or that what's found is then put in the right section, ranked, totaled and printed.

[The proofs and tests in detail](#the-proofs-and-tests-in-detail) says just where each proof stops.

## Known limits
The program knows a name by its capital in mid-sentence, so it misses some names and reports them like other words. Put those on your ignore list.
- A speaker who only ever follows `?"` or `!"` isn't a name. So `"Who?" Tom asked. "Run!" Tom said.` has an echo of Tom.
- No name shows after a title that the program doesn't know, such as Fr., or after an accented initial. The titles that it knows are Mr., Mrs., Ms., Dr., St., Mt., Prof., Rev., Capt., Col., Lt. and Sgt.
- No name shows in italics alone, as in `_Titanic_`, or where its capital isn't its first letter, as in d'Artagnan.

It has these other limits:
- An underlined title straight after another isn't a heading. A blank line between them makes it one.
- `#`, `# # #`, `xxx`, `[1]` or `L.` alone after a blank line ends a chapter.
- A word that's typed twice where a block quotation wraps is spared, and so is a short paragraph that's pasted twice.
- "Cliché" and "clichéd" don't count as one word, and nor do "eye" and "eying".
- "Shan't" and "needn't" echo, as if they were striking words.
- Link addresses and other markup are searched as prose.
- A huge `--within` is slow on a very long chapter.

That's all you need to use the program. The rest of this page is for looking things up.

## The fine print
NOTES.md has the rules that must always hold, and the few details that aren't here.

### Grammar words and names
Grammar words such as "the", "was" and "said", numbers in digits and names don't echo, but they can be inside a phrase. A grammar word is still one with any number of 've, 'll, 'd and 're after it, as in "shouldn't've".

A name is a word that has a capital in mid-sentence, and is never in lower case. A word that's all in capitals doesn't show one.
- A capital counts after a space, a comma or a semicolon inside a sentence, and after a title or an initial, as in `Mr. Pell`.
- It also counts after a comma, a closing quotation mark and a space, on the same line, as in `"Come in," Tom said`. The comma may be outside the mark, as in `"Come in", Tom said`, whatever comes before that. The mark may be single or double, straight or curly.
- It shows nothing at the start of a line, after an opening quotation mark, or after other punctuation. That includes a full stop, a question mark or an exclamation mark, with or without a closing quotation mark, as in `"Who?" Tom said`.
- If some form of a word is in lower case, each spelling is judged by itself, together with its -'s. So Carrie is a name though "carried" is used, and it's a separate word: it doesn't match "carried" or "carries", or count toward their rarity. But "rose" still stops Rose from being a name.

### Sentences, phrases and openings
- **A speech and its tag are one sentence,** as in `"Who?" I whispered`, so they're only a refrain if both come back. After `?`, `!`, `...` or `…` and a closing quotation mark, the sentence goes on if the next word is "I", a title such as Mr., or not a grammar word, unless a blank line or an opening quotation mark comes first. So `"Who?" She turned.` is two sentences, but `"Who?" Silence fell.` reads as one.
- **Deliberate repetition** is spared: a whole sentence that comes back, even with other endings, a doubling ("deep, deep") and a pairing ("step by step").
- **A phrase** has one entry, even where its uses overlap, as in "drip, drip, drip". Its words have none of their own, unless they're also used outside the longer entries.
- **Sentence openings** have their own section. Even grammar words and names count there, if two sentences in a row share two words, or three share one. The whole run is listed, even if some of its sentences also repeat in another way. But it gets no extra entry if they all share an opening that has a striking word, or are all the same sentence, or if it lies inside one use of a repeated phrase.

### Chapter breaks
A chapter break is a Markdown heading, a line such as `Chapter 12`, `PART II: The Well` or `Epilogue`, or a number by itself after a blank line.
- After Chapter, the number may be an ordinal in words, from first to ninety-ninth, with or without "the", as in `Chapter the Second`. Part and Book take no ordinals.
- A line that starts with Chapter, Part, Epilogue or the like may have up to 20 words, counting from its start. A longer one is prose, unless it's underlined. Markdown headings and `--chapter` lines may be any length too.
- A shorter line of prose, such as `Chapter one. That was all.`, can still be mistaken for a heading, and then it isn't searched.
- `Chapter 2, The Well`, `Two.`, `2. The Well` and a question over dashes aren't breaks. To make one a break, write it as a Markdown heading, or use `--chapter`.

### Which forms are one word
Endings are *folded* together, in the manuscript and on the ignore list, whichever form is listed. The regular endings are -'s, -s, -es, -ed, -ing and -ly, with the usual changes of spelling, as in hope/hoping, hop/hopped and weary/wearily. That includes:
- a noun in i or u, and its plural: taxi/taxis, menu/menus;
- a noun in s, and its plural: bus/buses, iris/irises, alias/aliases;
- an adjective in -ic, -ble or -ed, and its adverb: frantic/frantically, feeble/feebly, wicked/wickedly.

Folding goes by spelling, so these kinds **don't fold**. To ignore one, list each form.
- Irregular forms: run/ran, knife/knives, crisis/crises, cactus/cacti.
- Other endings, such as -er, -est and -ness.
- An adverb that loses or changes a letter in another way: shrill/shrilly, full/fully, whole/wholly, due/duly, idle/idly, ample/amply. But gently, simply, subtly and truly do fold.
- The -es of most nouns in s that have just one run of vowels, since kris/krises looks like rise/rises. But bias, bus, chaos, dais, gas, lens, plus, pus, sis and yes do fold.
- The -s or -es of a two-letter word, unless it ends in i or u: ad/ads, ax/axes.
- The -ed of a verb in -i or -ee: ski/skied, knee/kneed. But agreed and freed do fold.
- An ending after an added k, or after an unusual doubling: panic/panicked, quiz/quizzes, rev/revved, up/upped, gel/gelled, fuel/fuelled.
- An ending on a word that seems to have one of that kind already: embed/embedded, Jones/Joneses, innings/inningses, jolly/jollily.
- Lookalikes that are listed in src/stems.stet because they mean something else: new/news, even/evening, hard/hardly, music/musically.

Spelling also joins a few strangers, such as "suit" and "suite". And "comic" joins "comical", since "comically" is the adverb of both.

### Saved reports
- **A saved entry** is an entry's first line, as it was printed, and the lines for uses that come straight after it. Any other line, even a blank one, ends it and is skipped, so you can write notes between entries. Indentation, line endings and a byte-order mark don't matter.
- **An echo or an opening is kept** if a single saved entry has a score, a line with the same excerpt for each of its uses, and at most twice its distance. The excerpt is the text after the line and column.
- **It stays kept** when it moves, is copied or loses a use. Positions, numbering, titles, counts, sections and scores aren't compared.
- **It comes back,** with all its uses, when it gains one or its distance falls below half. **An edit within an excerpt also brings it back,** even an edit of the words around the brackets.
- **A spared repeat** is never kept, and one that was saved keeps nothing.

With `--deliberate`, the kept entries are listed under `KEPT`.

### Comments
A comment is read as a single space.
- **A comment has to close on the line where it opens.** It runs from `<!--` to the first `-->` after those four characters. A line may have several, and they don't nest. A `<!--` that isn't closed on its line is ordinary text, and so is a stray `-->`.
- **Its words** aren't searched, counted or shown, and have no say in distances, rarity or names. Its punctuation ends no sentence, and a phrase may run across it. So a note after a sentence doesn't bring back an entry that you kept.
- **A line with nothing but comments is blank.** A comment beside a heading doesn't count toward its 20 words.
- **A comment can mark a break,** as with `-c '<!-- scene'`. A line is one if it starts with the marker, either as it's written or with its comments read as spaces.
- **Columns do count a comment's characters,** so that each position still leads to its word in your file.

This is only for the manuscript, and not for ignore lists or saved reports.

### Exit codes
The program exits with 0 whether or not there are echoes, with 2 for a bad option or a file that it can't read, and with 3 if output was lost. If its reader goes away, as after `| head`, it stops quietly with 141.

## For programmers

### How it works
1. src/first_pass.stet shares the manuscript among the cores, in pieces. src/chapters.stet scans it for the lines that src/headings.stet takes for headings.
2. src/comments.stet puts a space for each comment, and src/manuscript.stet turns each chapter into word numbers. src/spans.stet finds the words, src/vocabulary.stet numbers them, and src/gaps.stet reads the punctuation between them.
3. src/links.stet picks out the words that could echo, and src/shifts.stet compares that list with shifted copies of itself, 64 words at a time, using SIMD.
4. src/phrases.stet extends the matches into phrases, src/chains.stet joins each phrase's uses, and src/echoes.stet sorts them into kinds. src/openings.stet finds the sentences that open alike, and src/overlaps.stet merges or drops the entries that say the same thing. A few bytes are stored for each.
5. Once every word has been counted, src/names.stet settles the names, and src/verdicts.stet works out each word's rarity. src/survey.stet then goes back to the chapters that need it, and src/leaders.stet chooses those with the top entries.
6. src/ranking.stet puts the echoes in order, and src/report.stet prints them a batch at a time. With `--keep`, src/saved.stet reads the saved entries, and src/keeping.stet says which echoes they keep.

### Speed
These times are for four cores with AVX-512, on a shared machine where they vary by a quarter. With only AVX2 they're about 15% longer.

| Manuscript | Report | Time | Memory |
|-|-|-|-|
| A novel of 100,000 words | default | 10 ms | under 15 MB |
| The same | `--keep`, with its own `--all` report | 15 ms | about 15 MB |
| A shelf of 20 million words (122 MB) | default | 0.18 s | 48 MB |
| The same | `--all`, with its 184 MB discarded | 0.27 s | 200 MB |
| The same | `--keep`, with its own `--all` report | 1.3 s | 410 MB |

The text stays in memory for `--all` or `--keep`, or if it comes from a pipe or has few chapters. A chapter that has both comments and entries to list is held twice. A chapter is searched by one core, however long it is. `STET_CORES=1` uses one core and less memory, for the same report.

bench/shelf.py writes that shelf. The build is guided by src/main.counts, which bench/train.sh renews.

### The proofs and tests in detail
`stet prove --thorough` checks the proofs, and `stet test --thorough --scripts` runs the tests. Each proof is about runs that finish, and the longer ones are in src/proofs/.

The numbers are those of the rules in NOTES.md. For every rule, telling words apart and putting the steps together are only tested.

| Rule | What's proved | What's only tested |
|-|-|-|
| 1. Positions are exact | Each use is stored with the line and column of its first word in its chapter, comments included. Reading that back and adding the lines before the chapter gives its exact position in the manuscript, if the file doesn't change. | Skipping a byte-order mark, and looking up the right chapter and uses for each entry. |
| 2. Ignored words trigger nothing | A word is ignored exactly when it has the stem of a word on the list. An echo begins and ends with a striking word, and an opening is never all ignored words. In an opening with no striking word, ignored words don't count toward those that it needs. | Reading the list, and that a word's forms share a stem. |
| 3. No echo crosses a chapter break | All of an echo's uses are in the chapter that was searched. Chapters are whole lines, and only headings are left out between them. A line that's recognized as a heading is never inside a chapter. | Recognizing headings and `--chapter` lines, including the quick test that rules out most lines by how they start. The proof also leaves out a lone number or an underlined title on the first line, or straight after another heading. |
| 4. A phrase is reported once | Apart from openings, a phrase of two words or more never has two entries with uses within the distance of each other, and no entry lies wholly inside longer ones. Merging entries loses no use, dropping one loses no word, and neither changes an opening. A match between two uses runs on to the last striking word that they share, unless they'd overlap. | That a single word or an opening has just one entry. A merged entry's section and distance. That a phrase reaches back as far as it should, and that the longest match is chosen. |
| 5. Every echo is real | Each use of an echo or an opening has the same words as the use before, and is within the distance of it. | The distance that's printed. |
| 6. No striking repeat is missed | If a striking word is used twice in a chapter within the distance, the search puts each use in an entry. They may be in different entries, or in one that's spared. | That a use outside any phrase shares an entry with its neighbors. Finding the openings that have no striking word. |
| 8. Keeping hides nothing new | An entry passes the check for keeping exactly when one saved entry has a separate line with each of its excerpts, and at most twice its distance. | Reading saved reports, working out the excerpts, and that a spared repeat is never kept. |
| 11. Comments are left out | Taking the comments out of a text turns each into one space, and changes nothing else. No comment runs past its line. A text without comments is unchanged. | That the search, headings, word count, names, titles and excerpts all use the text with its comments taken out. |

The shortcuts that make it fast have proofs of their own:
- **Finding words.** The SIMD code finds the same words as the plain rule in src/words.stet.
- **Cutting the manuscript into pieces for the cores.** A place that's found for a cut is the start of a heading, and never comes between a title and its underline. That the pieces then have the same chapters as the whole is only tested.
- **Guessing names.** A chapter is searched before the whole book has shown which words are names, so the search guesses. If it guessed right, it set the same spellings apart as names, and found the same echoes, as knowing the names would have. The step that checks the guesses searches the chapter again if any was wrong, and no chapter with an echo or a guess is dropped by the first search. That the second search sees the same words and the final names is only tested.
- **Choosing chapters for `--top N`.** A chapter with entries in a section is only passed over if N others each have a better best score there, or the same and come earlier. Working out each chapter's best score, and going back to those that are chosen, are only tested.
- **Storing entries in a few bytes.** Each of a chapter's entries is counted and stored once, and reads back with the same kind, distance, score and uses.

These are only tested too:
- No name echoes, even a speaker's or one that folds with another word (rule 7).
- Keeping loses and changes no entry, and a draft's own report keeps all its echoes and openings (rules 9 and 10).
- The report is the same however the manuscript is cut up and shared among cores.
- A file that isn't text is refused, and one that changes is read again.

A module's tests are beside it. Those in src/main.tests and src/command/ run the whole command, and one of them checks this page's examples.

src/plain/ has a plain version of the program, and the tests compare the two on generated manuscripts. To change a rule, change it in both. Its rules for headings, sentences, endings and names are close copies of the program's, so it can't show that those are right. Each kind of regular ending is tried on invented words, as an echo and on the ignore list.

test/manuscripts.py checks the built program's reports against all eleven rules, with the help of test/entry_rules.py and without the plain version. Its manuscripts come from test/invented.py, which knows each word's root, position and chapter from how it wrote it. They have names, every form of heading, lines that only look like headings, and each kind of regular ending. Putting comments in place of their spaces has to move the columns, and change nothing else.

Some things are checked as the program runs. Each piece of the manuscript has to have been read exactly once, and sentences have to start in order. Indexes and arithmetic that aren't proved safe are checked too. If such a check fails, the program stops.
