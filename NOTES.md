# Notes

## Open questions
- **What is a chapter break?** The spec doesn't say. Headings are, and a scene break such as `* * *` isn't, unless the writer says so.
- **What if a phrase is used three times?** The spec speaks of "both occurrences", and also says "reported once". It's one entry, which points to every use.
- **What if a word of a repeated phrase is also used alone nearby?** That use is an echo of its own, since rewording the phrase's second use wouldn't mend it.

## Rules that must always hold
1. Every echo points to the exact line and column of each use.
2. A word on my ignore list never triggers an echo.
3. No echo crosses a chapter break.
4. A repeated phrase is reported once, without separate entries for its words.
5. Every echo is real: the same words, apart from their endings, within the distance that I asked for.
6. A striking word that I used twice within that distance is never missed.
