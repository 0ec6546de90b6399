# echoes
Finds the striking word or phrase that you accidentally used twice, too close together. It reads an English manuscript in plain text or Markdown (UTF-8), works offline, and changes no file.

    stet build -o tmp/echoes
    tmp/echoes --ignore examples/ignore.txt examples/ferry.md

```
ECHOES

1. "storm lantern" twice, 54 words apart (score 109)
   4:1        …gossamer. Ines carried the [storm lantern] down to the landing, step…
   10:1        …by the glimmer of its own [storm lantern]. The ferry nudged the…

2. "glimmered" twice, 18 words apart (score 91)
   7:1          …her cheek, and something [glimmered] in the deep, deep water…
   9:42        …came, Ines knew it by the [glimmer] of its own storm lantern.…

3. "gossamer" twice, 29 words apart (score 79)
   3:37       …over the water meadow like [gossamer]. Ines carried the storm…
   6:11          …told herself, afraid. A [gossamer] thread brushed her cheek,…

SENTENCE OPENINGS

1. "She was" 3 times, the closest 3 words apart (score 87)
   5:1         …step by step, and waited. [She was] cold. She was early. She…
   5:15        …and waited. She was cold. [She was] early. She was not, she…
   5:30         …was cold. She was early. [She was] not, she told herself,…

81 words: 3 echoes, 1 repeated opening, 2 repeats spared.
```

Each use is shown at its line and column. The loudest echoes come first: a score gains ten points if the word is twice as rare, or its uses are twice as close.

| Option | What it does |
|-|-|
| `-w`, `--within WORDS` | Sets how far apart two uses may be. The default is 100 words. |
| `-i`, `--ignore FILE` | Reads words that never trigger an echo, in any of their forms. `#` starts a comment. |
| `-k`, `--keep FILE` | Leaves out the entries that are in an earlier report, until they change. |
| `-c`, `--chapter TEXT` | Makes each line that starts with TEXT a chapter break, as in `-c '* * *'`. |
| `-n`, `--top N` | Lists N entries in each section. The default is 20. |
| `-a`, `--all` | Lists every entry. |
| `-d`, `--deliberate` | Also lists the repeats and names that were spared, and any entries that were kept. |

`-i`, `-k` and `-c` can be repeated. With no file, it reads standard input. It exits with 0 whether or not there are echoes, with 2 for a bad option or a file that it can't read, and with 3 if output was lost. If its reader goes away, as after `| head`, it stops quietly with 141.

## Keeping the echoes that you meant
Save a draft's report, and delete the entries that you mean to fix. Then give what's left to the next draft's check:

    tmp/echoes --all draft1.md > kept.txt
    tmp/echoes --keep kept.txt draft2.md

That lists only what's new or changed, and its last line counts the rest, as in `81 words: 4 echoes, 1 repeated opening, 2 repeats spared, 1 kept.` With `--deliberate`, they're listed under `KEPT`. To keep more, paste them into kept.txt, or into a file for another `--keep`. Don't send a report to kept.txt with `>` while you're using it, since the shell empties it first.

- **A saved entry** is an entry's first line, as it was printed, and the lines for uses that come straight after it. Any other line, even a blank one, ends it and is skipped, so you can write notes between entries. Indentation, line endings and a byte-order mark don't matter.
- **An echo or an opening is kept** if a single saved entry has a score, a line with the same excerpt for each of its uses, and at most twice its distance. The excerpt is the text after the line and column.
- **It stays kept** when it moves, is copied or loses a use. Positions, numbering, titles, counts, sections and scores aren't compared.
- **It comes back,** with all its uses, when it gains one or its distance falls below half. **An edit within an excerpt also brings it back,** even an edit of the words around the brackets.
- **A spared repeat** is never kept, and one that was saved keeps nothing.

## Notes to yourself
A Markdown comment in the manuscript is read as a single space:

    A gossamer thread hung from the gate. <!-- gossamer again? -->

- **A comment has to close on the line where it opens.** It runs from `<!--` to the first `-->` after those four characters. A line may have several, and they don't nest. A `<!--` that isn't closed on its line is ordinary text, and so is a stray `-->`.
- **Its words** aren't searched, counted or shown, and have no say in distances, rarity or names. Its punctuation ends no sentence, and a phrase may run across it. So a note after a sentence doesn't bring back an entry that you kept.
- **A line with nothing but comments is blank,** so `--chapter` can't make it a break. A comment beside a heading doesn't count toward its 20 words.
- **Columns do count a comment's characters,** so that each position still leads to its word in your file.

This is only for the manuscript, and not for ignore lists or saved reports.

## What counts
- **Endings** are folded together, in the manuscript and on the ignore list, whichever form is listed. "Which forms are one word", below, has the details.
- **Grammar words,** such as "the", "was" and "said", numbers in digits and names don't echo, but they can be inside a phrase.
- **A name** is a word that has a capital in mid-sentence, and is never in lower case. A word that's all in capitals doesn't show one.
  - A capital counts after a space, a comma or a semicolon inside a sentence, and after a title or an initial, as in `Mr. Pell`.
  - It also counts after a comma, a closing quotation mark and a space, on the same line, as in `"Come in," Tom said`. The comma may be outside the mark, as in `"Come in", Tom said`, whatever comes before that. The mark may be single or double, straight or curly.
  - It shows nothing at the start of a line, after an opening quotation mark, or after other punctuation. That includes a full stop, a question mark or an exclamation mark, with or without a closing quotation mark, as in `"Who?" Tom said`.
- **Deliberate repetition** is spared: a whole sentence that comes back, even with other endings, a doubling ("deep, deep") and a pairing ("step by step").
- **A phrase** has one entry, even where its uses overlap, as in "drip, drip, drip". Its words have none of their own, unless they're also used outside the longer entries.
- **Sentence openings** have their own section. Even grammar words and names count there, if two sentences in a row share two words, or three share one.
- **A chapter break** is a Markdown heading, a line such as `Chapter 12`, `PART II: The Well` or `Epilogue`, or a number by itself after a blank line.
  - After Chapter, the number may be an ordinal in words, from first to ninety-ninth, with or without "the", as in `Chapter the Second`. Part and Book take no ordinals.
  - A line that starts with Chapter, Part, Epilogue or the like may have up to 20 words, counting from its start. A longer one is prose, unless it's underlined. Markdown headings and `--chapter` lines may be any length too.
  - A shorter line of prose, such as `Chapter one. That was all.`, can still be mistaken for a heading, and then it isn't searched.
  - `Chapter 2, The Well`, `Two.`, `2. The Well` and a question over dashes aren't breaks. To make one a break, write it as a Markdown heading, or use `--chapter`.

## Which forms are one word
The regular endings are -'s, -s, -es, -ed, -ing and -ly, with the usual changes of spelling, as in hope/hoping, hop/hopped and weary/wearily. That includes:
- a noun in i or u, and its plural: taxi/taxis, menu/menus;
- a noun in s, and its plural: bus/buses, iris/irises, alias/aliases;
- an adjective in -ic, -ble or -ed, and its adverb: frantic/frantically, feeble/feebly, wicked/wickedly.

Folding goes by spelling, so these kinds **don't fold**. To ignore one, list each form.
- Irregular forms: run/ran, knife/knives, crisis/crises, cactus/cacti.
- Other endings, such as -er, -est and -ness.
- An adverb that loses or changes a letter in another way: shrill/shrilly, full/fully, whole/wholly, due/duly, idle/idly, ample/amply. But gently, simply, subtly and truly do fold.
- The -es of most nouns in s that have just one run of vowels, since kris/krises looks like rise/rises. But bias, bus, chaos, dais, gas, lens, plus, pus, sis and yes do fold.
- The -s or -es of a two-letter word, unless it ends in i or u: ad/ads, ax/axes.
- The -ed of a verb in -i or -ee: ski/skied, knee/kneed. But agreed and freed do fold.
- An ending after an added k, or after an unusual doubling: panic/panicked, quiz/quizzes, rev/revved, up/upped, gel/gelled, fuel/fuelled.
- An ending on a word that seems to have one of that kind already: embed/embedded, Jones/Joneses, innings/inningses, jolly/jollily.
- Lookalikes that are listed in src/stems.stet because they mean something else: new/news, even/evening, hard/hardly, music/musically.

Spelling also joins a few strangers, such as "suit" and "suite". And "comic" joins "comical", since "comically" is the adverb of both.

## How it works
1. src/first_pass.stet cuts the manuscript at headings, and shares the pieces among the cores.
2. src/comments.stet puts a space for each comment, and src/manuscript.stet turns each chapter into word numbers. src/spans.stet finds the words, and src/spellings.stet looks them up.
3. src/links.stet keeps the words that could echo, and src/shifts.stet compares that list with shifted copies of itself, 64 words at a time, using SIMD.
4. src/phrases.stet extends the matches into phrases, src/chains.stet joins each phrase's uses, and src/echoes.stet sorts them into kinds. src/overlaps.stet merges or drops the entries that say the same thing. A few bytes are kept for each.
5. Once every word has been counted, src/survey.stet settles the names, and goes back to the chapters that need it. src/leaders.stet chooses those with the top entries.
6. src/ranking.stet puts the echoes in order, and src/report.stet prints them a batch at a time. With `--keep`, src/saved.stet reads the saved entries, and src/keeping.stet says which echoes they keep.

## Speed
These times are for four cores with AVX-512, on a shared machine where they vary by a quarter. With only AVX2 they're about 15% longer.

| Manuscript | Report | Time | Memory |
|-|-|-|-|
| A novel of 100,000 words | default | 10 ms | under 15 MB |
| The same | `--keep`, with its own `--all` report | 15 ms | about 15 MB |
| A shelf of 20 million words (122 MB) | default | 0.14 s | 44 MB |
| The same | `--all`, with its 184 MB discarded | 0.22 s | 185 MB |
| The same | `--keep`, with its own `--all` report | 1.3 s | 410 MB |

The text stays in memory for `--all` or `--keep`, or if it comes from a pipe or has few chapters. A chapter that has both comments and entries to list is held twice. A chapter is searched by one core, however long it is. `STET_CORES=1` uses one core and less memory, for the same report.

bench/shelf.py writes that shelf. The build is guided by src/main.counts, which bench/train.sh renews.

## What's proved
The numbers are those of the rules in NOTES.md. Each proof is about runs that finish, and the longer ones are in src/proofs/.

The search works on word numbers. So here "the same word" means the same number, and a *striking* word is one that isn't marked as ignored, as grammar or as a name. **Giving each spelling the right number, and deciding what's a name, are only tested.**

| Rule | What's proved | Where that stops |
|-|-|-|
| 1. Positions | Each use is stored with the exact line and column of its first word in its chapter as it was written, comments included. Each chapter has the right count of lines before it, across pieces and cores, if the file doesn't change. Reading a use back and adding that count gives its exact position in the manuscript. | Skipping a byte-order mark, matching each ranked entry with its chapter and its stored uses, and printing the digits are only tested. |
| 2. The ignore list | The stems that are ignored are just those of the listed words. A new word is marked as ignored just if it has one of them, the flags that the search reads agree, and neither ever changes. An echo begins and ends with a striking word. An opening is never all ignored words. The search for openings with no striking word doesn't count ignored ones toward the words that they need. | Splitting the list into words and comments, and that a word's forms share a stem, are only tested. |
| 3. Chapters | All of an echo's uses are in the chapter that was searched. Chapters are whole lines, and nothing but headings is left out between them. A heading that passes the quick test of its first bytes is never inside one. | What counts as a heading, and that the quick test lets each through, are only tested. So is a lone number or an underlined title straight after another heading. |
| 4. One entry | Apart from openings, no two entries for the same phrase of two words or more have uses within the distance of each other, and no entry has all its uses inside those of longer entries. Merging loses no use, only such an entry is dropped, and neither step changes an opening. A repeated phrase runs on to the last striking word that its two uses share, unless they'd overlap. Of the pairs of uses that the search finds, no two match up the same words. | That a single word has just one entry is only tested. So are a merged entry's section and distance, that a phrase reaches back as far as it should, that the longest is chosen, and that an opening isn't listed twice. |
| 5. Real echoes | Each use of an echo or an opening has the same words as the use before, and is within the distance of it. | The distance that's printed is only tested. |
| 6. No misses | If a striking word is used twice in a chapter within the distance, each use is in an entry that the search returns. | They may be in different entries, or in one that's spared. That a use which is in no phrase shares an entry with its neighbors is only tested. Searching every chapter, sorting entries into sections, ranking them and printing them are only tested. So is finding the openings that have no striking word. |
| 8. Keeping | Given the saved entries, and an echo's excerpts and distance, it's kept just if one of those entries has a line of its own for each use, and at most twice that distance. | Reading the saved entries from their files, working out the excerpts, passing over spared repeats and moving a kept entry to its section are only tested. |
| 11 and 12. Comments | When a stretch of text is read, each comment becomes one space, and all else is left as it was. No comment runs past its line. A text without comments is unchanged, and so are its offsets. A chapter whose echoes are stored was read in that way. | That the headings, word count, names, titles and excerpts all go by that text is only tested. So is the printed report, with or without comments. |

The shortcuts that make it fast have proofs of their own:
- **Words.** The vector code finds the same words as the plain rule in src/words.stet.
- **Cuts.** A place that's found for a cut is the start of a heading, which doesn't underline the line before. That the pieces then have the same chapters as the whole is only tested.
- **Guesses.** If a chapter's guesses about names were right, it has the echoes that knowing the names would have given. Otherwise it's searched again. Once searched, it's only dropped if it has no echo and no guess. That every run takes that step, and that the second search sees the same words and the final names, is only tested.
- **Top entries.** A chapter is only left out if enough others have a better best score, or the same and come earlier. Working out each chapter's best score, and going back to each one that's chosen, are only tested.
- **Packing.** Each echo is counted and stored once, and its record reads back with the same kind, distance, score and uses. Stepping through those records to rank them is only tested.

## What's only tested
Besides what's named above:
- Rule 7, that a speaker's name doesn't echo.
- Rules 9 and 10, that keeping loses and changes no entry, and that a draft's own report keeps all its echoes and openings.
- Endings, sentences, deliberate repetition, scores, excerpts and the printed report.
- The report is the same however the manuscript is cut up and shared among cores.
- A file that isn't text is refused, and one that changes is read again.

src/plain/ has a plain version of the program, and the tests compare the two on generated manuscripts. To change a rule, change it in both. Its rules for headings, endings and names are close copies of the program's, so it can't show that those are right. Each kind of regular ending is tried on invented words, as an echo and on the ignore list.

test/manuscripts.py checks the built program's reports against the first eleven rules, without the plain version. Its manuscripts come from test/invented.py, which knows each word's root, position and chapter from how it wrote it. They have names, every form of heading, lines that only look like headings, and each kind of regular ending. Putting comments in place of their spaces has to move the columns, and change nothing else.

## What's checked as it runs
Each piece of the manuscript has to have been read exactly once, and sentences have to start in order. Indexes and arithmetic that aren't proved safe are checked too. If such a check fails, the program stops.
