# Words They Can Read

This is a UDP server for literacy teachers who have simple phones and very little data. A teacher
sends one line that names her language, the lessons that her class has covered and a sound to
practise. She gets back a few words, some pairs of words and a sentence, all of which her class can
already read. Educators supply the lessons and the words, in a text file for each language.

## Running it
Build the server, and start it on a folder of languages:

    stet build
    tmp/main --listen 127.0.0.1:9400 --languages languages

Then, from bash in another terminal, ask for Luganda practice of `ny` after lessons 1 to 8:

    exec 3<>/dev/udp/127.0.0.1/9400
    echo 'lug 1-8 ny' >&3; timeout 1 cat <&3

That prints:

    Words: nywa nyuma menya manya nyumya
    Pairs: manya/mala nyuma/luma nyuma/tuma
    Sentence: Omwana anywa amata.
    More

The course in languages/lug.txt is only a sample. No Luganda educator has checked it.

## For teachers
Send the language, the lessons covered and the sound to practise, as in `lug 1-8 ny`. Write the
lessons as `1-8` or `1-3,5`. A bare `5` is lesson 5 alone.

The reply has up to six words with the sound, up to three pairs that differ by one sound, and a
sentence if one qualifies. If there's no exercise, it begins with `Sorry:` and says why. If no reply
comes, ask again.

**A star marks a word to read whole.** In `Sentence: Maama ne* taata.`, your class knows `ne` only by
sight, so don't have them sound it out. The star isn't part of the word. It goes away once the
lessons that you name teach all of the word's sounds. Words without a star can be sounded out.

**If a reply ends with `More`, send the same request again with `page 2` after it,** then with
`page 3` in its place, and so on until there's no `More`. Send the whole request each time, since the
server doesn't remember what you've had.

**Add `new` to get only what the latest lesson adds.** A pair is new if either of its words is, and a
new sight word is enough to make a sentence new. `page` and `new` may come in either order, and in any
capitals.

| Send | To get |
|-|-|
| `lug 1-11 a` | the first page of practice for `a` |
| `lug 1-11 a page 2` | the next words, pairs and sentence |
| `lug 1-11 a new` | only what lesson 11, the highest that you named, adds |
| `lug 1-11 a new page 2` | the next page of that |

## For educators
Write one UTF-8 text file for each language, and put it in the server's folder. Its name is what
teachers type, so `lug.txt` is the language `lug`. Begin each line with its heading, as here:

    # Every letter and group of the language, even those that no lesson teaches.
    units: a e i o u aa l m n y ŋ nn ny
    # What a teacher can type for a unit that isn't on a keypad.
    typed ng': ŋ
    # The units and the sight words that each lesson teaches.
    lesson 1: a aa m
    lesson 2: i l
    sight 2: ne
    # Words and sentences, on as many lines as you like.
    words: maama lima nyuma n|nyo
    sentence: Maama alima.

Files are read when the server starts. If one has mistakes, the server lists their lines and exits
with 2, so mend them and start it again. These four things matter most, in this order:

1. **List every group under `units`,** since that's the only way that the server knows `ny` is one
   sound. Where letters look like a group and aren't one, part them with a bar, as in `n|nyo`.
   Teachers never see it.
2. **List an accent with its letter,** as in `ɛ́`, and with its group: `áa` isn't `aa`. If a word's
   letters differ from a group or a typed form only by accents, as in `máama` or `ńya`, the file is
   refused until you list them as a unit, as you wrote them, or add a bar, as in `má|ama`.
3. **Write words as a child will see them.** A typed form is only for requests, so in a word write
   `ŋ`, or `ng|'` if it isn't that sound. Don't put stars on sight words, since the server adds them
   for each class.
4. **Use double quotes in a sentence,** since a single quote looks like an apostrophe, and would turn
   the `ng` of `‘gang’` into `ng'`.

## Limits
### Mistakes that the server can't notice in a file
- **A look-alike from another script is another letter,** so type the whole file in one script. With
  a Cyrillic `у`, `ny` isn't the group `ny`. If you list it that way, a class that knows only `n` and
  `y` is sent your words with `ny`.
- **A file that was cut short may still load,** and the cut word is then sent. So look at a file's
  last line after you copy it.
- **A lost line break** goes unnoticed after a comment, or where it joins two words, as in
  `taatawords: lima`.
- **A `#` between spaces ends a sentence,** so `Taata # 1 alima.` is sent as `Taata`.
- **Single quotes go unnoticed if the first could begin a group.** Where `'b` is a group, the quotes
  in `‘Ba gang’` are read as part of the words.

### What a file may have
- A file has up to 1 MiB, a word up to 32 bytes, and a sentence up to 128.
- A file's name must be one word, so keep spare copies such as `lug - Copy.txt` elsewhere, or the
  server won't start. Invisible characters in a name are ignored, as they are in a request. A file is
  skipped if its name begins with a dot, or with `~$` as Word's lock file does.
- If several files have mistakes, only the first one's are listed.
- A typed form has letters, apostrophes, hyphens, digits, `*` or `+`.
- A sentence is refused for single quotes if a word begins with an apostrophe that isn't part of a
  listed group, and that word or a later one ends with any apostrophe, before or after its
  punctuation.
- A sentence is refused for a heading if it has a colon after the whole word `units`, `words` or
  `sentence`, or after `typed` and one more word, in any capitals and with or without spaces before
  the colon. So a real sentence can't have `words:`. Other colons are fine.
- A line's first `#` begins a comment if only spaces come before it, or if it has a space before it
  and a space or the line's end after it. A tab or any other kind of space will do. Otherwise the line
  is refused, as with `Taata #1 alima.` or `mat#ama`.

### Requests and replies
- A request is one line of UTF-8, in a datagram of up to 512 bytes. The reply is one datagram of up
  to 256 bytes.
- There are 99 pages at most, and page 99 never says `More`, even if something was left.
- A phone's long dash will do in the lessons, as in `1–8` or `1—8`.
- Any `.`, `?`, `!`, `…` or spaces are ignored wherever the request could have ended: after the sound,
  after `new` and after a page's number. A space still has to come straight before whatever follows,
  as in `Lug 1-8 ny. page 2`.
- A request is read as if it had no invisible characters, such as a byte-order mark, U+200E or any
  other that Unicode calls default ignorable. They do count toward its 512 bytes. A control character
  isn't one of them, so a request that ends with a NUL gets no reply.

### Sharing the server
- One address may make 120 requests a minute, so raise `--per-minute` if many teachers share one, as
  behind an SMS gateway.
- Teachers don't prove who they are. Someone who forges a teacher's address can have replies sent to
  her that she didn't ask for, which costs her data, and can use up her requests for the minute, so
  that her own get no reply for as long as they keep it up.
- With a very large file, one caller's burst of requests can hold up the rest. With 1 MiB of short
  words, 120 requests from one address kept another waiting for 14 seconds. With 5,000 words, the wait
  was 0.15 seconds.

## What's proved and what's tested
The first of these commands proves the claims in the code. The second runs the tests, and then
test/run.stet, which tries the built server on real sockets. A change has to pass both.

    stet prove --thorough
    stet test --thorough --scripts

The proofs start from a request and a language as they were read, and end at the bytes that are
handed to the socket. They don't rule out that the server crashes or stalls before it replies.

A *unit* is a letter or a group that the file lists under `units`, and the proofs know of no other
groups. A unit or a sight word is *taught* if it's in a lesson that the request names.

These are proved, for any language and any lessons:
- **The reply.** It's sent once to whoever asked, unless the rate limit refuses, and is never over
  256 bytes. It's the page that was asked for, or the `Sorry:` that applies. If the lessons exist and
  teach the sound, something qualifies and the page isn't past the last, it's that page. No other
  datagram is sent.
- **Pages.** Taken in turn, the pages skip nothing and repeat nothing. Unless there are 99 of them,
  they have every word, pair and sentence that qualifies. No page is empty, and all but the last end
  with `More`.
- **What fits on a page.** A page has the next six words, three pairs and one sentence, or all that
  are left if there are fewer. Only if that's too long are some words and pairs held over. The first
  word and the sentence always stay. So does the first pair, unless the stars leave no room for it.
- **`new`.** It keeps just what qualifies with the named lessons, and wouldn't without the highest.
- **Readable words.** Each word that's sent, alone or in a pair, is in the language's list and uses
  only taught units. Each word of the sentence uses only taught units too, or is a taught sight word.
- **Stars.** In the sentence, a sight word with an untaught unit gets a star straight after it, each
  time it appears. Nothing else in the reply gets one, and nothing else in the sentence changes.
- **Groups.** Every word is split into its language's units, and only the educator's bar parts a group
  or a typed form. So where `ny` is listed, a class only has to sound it out if it was taught `ny`, or
  a longer unit that holds it, such as `nny`. An accent can't hide a group: where `aa` is listed,
  knowing `á` and `a` isn't enough for `áa`.
- **Practice.** Each practice word has the sound, as do the first word of a pair and some word of the
  sentence.
- **Pairs.** Their words differ by exactly one unit, which isn't a lone apostrophe or hyphen. Pairs
  that differ in the sound being practised come before those that have it in both words.
- **Whole words.** A word is sent whole, as it was read, without its bars. So is each word of a
  sentence, in its order.
- **The same page.** While the server runs, the same request gives the same page. The compiler checks
  that a reply is worked out from nothing but the request and the loaded languages.

These are checked as a file is loaded, in a way that no code can skip:
- No unit or typed form has an invisible character or a stray mark, such as a comma.
- Every unit but `'` and `-` has a letter, and doesn't begin with a loose accent.
- A word's units spell the text that a child sees, apart from capitals and how an accent or an
  apostrophe was typed.
- In a sentence, there are only spaces and punctuation around each word.

These are only tested:
- Reading a request, which datagrams get no reply, and the wording of each `Sorry:`.
- That adding `page 2` to a request that got `More` asks for its second page.
- Reading a file's lines into its units, lessons, words and sentences, and that a good one is accepted.
- Which file is which language, and that the same files give the same pages after a restart.
- That a file's sentence can't have a star of its own.
- Which single quotes, headings in a sentence and uses of `#` are refused.
- That invisible characters change neither a request nor a language's name.
- Which capitals, accents and apostrophes count as the same, how accents are left off, and which marks
  are letters or punctuation. The proofs and the checks above take those from src/characters.stet.
- The order of the words, of the sentences, and of the pairs of a kind.
- That each datagram is taken from the socket whole and passed on to be answered, and how the rate
  limit counts.

src/spelling_model.tests and src/model.tests compare splits and whole replies with separate models,
on generated languages that have overlapping groups, bars, capitals, accents, apostrophes, typed
forms and replies that have to be fitted. Each page is compared, with and without `new`.

## Layout
| In src/ | |
|-|-|
| main | the socket and the rate limit |
| protocol | answering one datagram, and the main claims about a reply |
| request, reply | reading a request, and writing a reply that fits |
| loading, language_file, language | the educators' files |
| characters | which characters count as the same, and which are letters or punctuation |
| spelling, spelling/ | words, the alphabet, splitting words into units, and groups that accents hide |
| sentence, lessons | reading, refusing and starring a sentence, and what a class knows |
| exercise, pairs, pages | choosing what to send, sharing it out among pages, and picking the one asked for |
| proofs/ | the lemmas that show that groups stay whole, that nothing is missed or sent twice, and where the stars go |

A module's tests are beside it, in a .tests file of the same name. What they share is in helpers.tests
and samples.tests.
