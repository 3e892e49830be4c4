# Reviews
The owner has settled every case below, so none is open. README.md and NOTES.md give today's rules.

## 2027-01-08, at 35abd25
No bug was found. Below, ` / ` parts the lines of a file or a reply.

### Tried, on the built server
- 528,832 replies on 4,462 generated languages, against a model written for this review. They had
  bars, capitals, accents, apostrophes, sight words and skipped lessons, with and without `new`.
  Over all the pages, nothing was unreadable, wrongly starred, lost, repeated, out of order or over
  256 bytes.
- The most stars that a sentence can need, huge lesson and page numbers, and sounds typed like options.
- 20 callers at once, a restart, a file replaced while in use, the rate limit and its recovery,
  50,000 junk datagrams, oversized ones, callers that hang up, and a sender's port of 0.
- Files with a byte-order mark, in UTF-16, doubled, cut short, linked, oddly named, or with 50,000
  mistakes.
- Eight shapes of 1 MiB file. The slowest start took 4 s, and the slowest request 0.5 s.

### For the owner to decide
Each was seen, and none breaks a written rule. The likeliest to hurt a class come first.

1. **A single quote around a word is read as part of it.** NOTES.md says so, but README.md doesn't
   warn educators. Should such a sentence be refused, with advice to use double quotes?
   - The file is `units: a g n ng ng' '` / `lesson 1: a g n ' ng'` / `lesson 2: ng` /
     `sentence: Ana ‘gang’.` The closing quote turns `ng` into `ng'`. So `x 1 ng'` sends the sentence
     to a class that hasn't met `ng`, and `x 1-2 ng` is told that nothing can be read. With `“gang”`,
     both answers are right.
   - With `sentence: Taata ‘ne’ maama.` added to the sample, `lug 1-2 t` doesn't get it, though that
     class knows `ne` by sight. Nothing tells the educator.
   - `sentence: ‘Maama alima.’` is refused with `has '.', which isn't listed under units`.
2. **A `#` silently cuts a sentence short,** as README.md allows. With `sentence: Taata #1 alima.`
   added to the sample, `lug 1 t` gets `Sentence: Taata`.
3. **A file that's cut short can load, and its cut word is sent.** With the sample cut in the middle
   of `nyumya`, `lug 1-8 ny` gets `Words: nyum nyuma`. Nothing marks the end of a file.
4. **A sentence comes twice if its copies type an apostrophe or an accent differently,** though a word
   wouldn't. With `sentence: Omwana azina n’omuwala.` added to the sample, pages 1 and 2 of
   `lug 1-9 z` both have that sentence.
5. **Page 99 doesn't say that more was left.** Of 625 words with `m`, the last 31 are never sent.
6. **With a very large file, one caller can hold up the rest.** The file had 1 MiB of four-letter
   words and an empty lesson 2. One address sent `x 1-2 z new` the 120 times that it may, and another
   waited 14 s for its reply. With 5,000 words, a like burst held it up for 0.15 s.

The owner has already accepted these, which still happen as README.md says:
- 120 junk datagrams from a teacher's address leave her own request unanswered.
- If `ny` is listed with a Cyrillic `у`, `nya` goes to a class that knows only `n`, `y` and `a`.
- `lug 1-7,11 nny` sends `ennyama` to a class that hasn't met `ny`.

A group that's left out of `units` goes unnoticed too: without `mb` in the sample, `lug 1-9 z` gets
`zimba`. So an educator still has to check the sample before a class uses it.

## 2027-01-08, a second review, at eb641e2
One small bug was found. It gives a false refusal, and never a wrong exercise.

### The bug
**A teacher whose request ends in a full stop is refused when she follows `More` as README.md says.**
- **Input,** with the sample: `Lug 1-8 ny.` gets page 1 and `More`. She then sends
  `Lug 1-8 ny. page 2`.
- **The right answer** is `Pairs: menya/manya`, as for `Lug 1-8 ny page 2.` README.md allows the full
  stop, and tells her to "send the same request again with `page 2` after it". The tickets only ask
  that marks be ignored at the very end, but README.md doesn't tell her to move the full stop.
- **The program said** `Sorry: that language has no such sound`, of the sound that it had just sent
  her words for. So did `lug 1-8 ny? page 2` and `lug 1-8 ny… page 2`. And `lug 1-11 a new.` gets
  `More`, but `lug 1-11 a new. page 2` gets `Sorry: send language, lessons and sound, as in lug 1-8 ny`.

### Tried, on the built server, where the first review didn't look
- 600 generated languages with stacked accents, underlined letters and groups such as `'b`. Following
  the advice in each refusal always led to a file that loads. In capitals, with separate accents and
  with the alphabet last, each gave the same exercises, over 35,259 requests.
- About 50 requests as a phone or a gateway might alter them, and invisible characters, ligatures and
  odd capitals in a file's words.
- A folder with copies, a subfolder, a pipe, a broken link, a Windows-1252 file, or names that aren't
  UTF-8.
- 250,000 addresses in 15 s, which is more than the rate limit tracks. All were answered, in 30 MB.
  Memory stayed at 3 MB over 400,000 requests from one address.
- IPv6, the limit for IPv4 callers on an IPv6 socket, 200 callers during a 12 s pause, and a stop
  while busy.
- Twelve more shapes of 1 MiB file, such as 70,000 lessons, only sight words, and one huge unit. The
  slowest start took 5 s, the slowest request 0.24 s, and the most memory was 320 MB.

Listening on every interface wasn't tried, since this review kept to the loopback address.

### For the owner to decide
Each was seen, and none breaks a written rule. The first review's cases are still open too.

1. **A lost line break after a sentence goes unnoticed,** since the next heading is read as a word and
   a colon. With the sample's two sentences of lesson 2 on one line, the file loads, and `lug 1-2 m`
   gets neither. With `sentence: Maama ne taata. words: lima` in their place, `lug 1-9 d` gets
   `Sentence: Maama ne taata. words: lima`.
2. **A spare copy of a file stops every language.** With `lug - Copy.txt` or `lug (1).txt` beside
   `lug.txt`, the server names the copy and exits with 2. README.md doesn't say that a name has to be
   one word. And if two files have mistakes, only the first one's are listed.
3. **An invisible character in a request gets a refusal that the teacher can't explain.** With a
   byte-order mark or U+200E in front, `lug 1-8 ny` is told that there's no such language. With U+200B
   after it, it's told that there's no such sound. With a closing NUL, it gets no reply. That matters
   if a gateway adds one to every request.
