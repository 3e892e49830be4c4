# Reviews

## 2027-01-08, at 35abd25
No bug was found. Below, ` / ` parts the lines of a file or a reply.

### Tried, on the built server
- 528,832 replies on 4,462 generated languages, against a model written for this review. They had
  bars, capitals, accents, apostrophes, sight words and skipped lessons, with and without `new`.
  Over all the pages, nothing was unreadable, wrongly starred, lost, repeated, out of order or over
  256 bytes.
- The most stars that a sentence can need, huge lesson and page numbers, and sounds typed like options.
- 20 callers at once, a restart, a file replaced while in use, the rate limit and its recovery,
  50,000 junk datagrams, oversized ones, callers that hang up, and a sender's port of 0.
- Files with a byte-order mark, in UTF-16, doubled, cut short, linked, oddly named, or with 50,000
  mistakes.
- Eight shapes of 1 MiB file. The slowest start took 4 s, and the slowest request 0.5 s.

### For the owner to decide
Each was seen, and none breaks a written rule. The likeliest to hurt a class come first.

1. **A single quote around a word is read as part of it.** NOTES.md says so, but README.md doesn't
   warn educators. Should such a sentence be refused, with advice to use double quotes?
   - The file is `units: a g n ng ng' '` / `lesson 1: a g n ' ng'` / `lesson 2: ng` /
     `sentence: Ana ‘gang’.` The closing quote turns `ng` into `ng'`. So `x 1 ng'` sends the sentence
     to a class that hasn't met `ng`, and `x 1-2 ng` is told that nothing can be read. With `“gang”`,
     both answers are right.
   - With `sentence: Taata ‘ne’ maama.` added to the sample, `lug 1-2 t` doesn't get it, though that
     class knows `ne` by sight. Nothing tells the educator.
   - `sentence: ‘Maama alima.’` is refused with `has '.', which isn't listed under units`.
2. **A `#` silently cuts a sentence short,** as README.md allows. With `sentence: Taata #1 alima.`
   added to the sample, `lug 1 t` gets `Sentence: Taata`.
3. **A file that's cut short can load, and its cut word is sent.** With the sample cut in the middle
   of `nyumya`, `lug 1-8 ny` gets `Words: nyum nyuma`. Nothing marks the end of a file.
4. **A sentence comes twice if its copies type an apostrophe or an accent differently,** though a word
   wouldn't. With `sentence: Omwana azina n’omuwala.` added to the sample, pages 1 and 2 of
   `lug 1-9 z` both have that sentence.
5. **Page 99 doesn't say that more was left.** Of 625 words with `m`, the last 31 are never sent.
6. **With a very large file, one caller can hold up the rest.** The file had 1 MiB of four-letter
   words and an empty lesson 2. One address sent `x 1-2 z new` the 120 times that it may, and another
   waited 14 s for its reply. With 5,000 words, a like burst held it up for 0.15 s.

The owner has already accepted these, which still happen as README.md says:
- 120 junk datagrams from a teacher's address leave her own request unanswered.
- If `ny` is listed with a Cyrillic `у`, `nya` goes to a class that knows only `n`, `y` and `a`.
- `lug 1-7,11 nny` sends `ennyama` to a class that hasn't met `ny`.

A group that's left out of `units` goes unnoticed too: without `mb` in the sample, `lug 1-9 z` gets
`zimba`. So an educator still has to check the sample before a class uses it.
