# Words They Can Read

A UDP server that gives literacy teachers practice words and sentences, using only the sounds that
their class has learned so far.

    stet build
    tmp/main --listen 127.0.0.1:9400 --languages languages

Then, from bash in another terminal:

    exec 3<>/dev/udp/127.0.0.1/9400
    echo 'lug 1-8 ny' >&3; timeout 1 cat <&3

prints

    Words: nywa nyuma menya manya nyumya
    Pairs: manya/mala nyuma/luma nyuma/tuma
    Sentence: Omwana anywa amata.

languages/lug.txt is only a sample. No Luganda educator has checked it.

## For teachers
A request is one line of UTF-8, in a datagram of up to 512 bytes: the language, the lessons covered
and the sound to practise. Write the lessons as `1-8` or `1-3,5`. A bare `5` is lesson 5 alone.

The reply is one datagram of up to 256 bytes. It has up to six words with the sound, up to three
pairs that differ by one sound, and a sentence if one qualifies. If there's no exercise, it begins
with `Sorry:` and says why. If no reply comes, ask again. One address may make 120 requests a
minute, so raise `--per-minute` if many teachers share one, as behind an SMS gateway.

## For educators
Each language is a UTF-8 file of up to 1 MiB in the folder, and `lug.txt` is the language `lug`.

    # Every letter and group of the language, even those that no lesson teaches.
    units: a e i o u aa l m n y ŋ nn ny
    # What a teacher can type for a unit that isn't on a keypad.
    typed ng': ŋ
    # The units and the sight words that each lesson teaches.
    lesson 1: a aa m
    lesson 2: i l
    sight 2: ne
    # Words of up to 32 bytes, and sentences of up to 128, on as many lines as you like.
    words: maama lima nyuma n|nyo
    sentence: Maama alima.

**List every group under `units`,** since that's the only way that the server knows `ny` is one
sound. Where letters look like a group and aren't one, part them with a bar, as in `n|nyo`. Teachers
never see it. A typed form is only for requests, so in a word write `ŋ`, or `ng|'` if it isn't that
sound. Files are read when the server starts. If one has mistakes, the server lists their lines and
exits with 2.

## What's proved and what's tested
Proved, for any language and any lessons:
- When letters with no bar between them are split, the pieces are units of the language, they spell
  those letters, and none ends inside a group. That a well-spelled word is accepted is only tested.
- Each word that's chosen, alone or in a pair, is the educator's and uses only units from the covered
  lessons. Each word of the sentence does too, or is a sight word from those lessons.
- Each practice word has the sound, as do the first word of a pair and some word of the sentence.
- The words of a pair differ by exactly one unit.
- If a word qualifies, one is chosen, and so is a sentence.
- No reply is over 256 bytes. Fitting one only leaves out whole words and pairs, and it keeps the
  first word, the first pair and the sentence.

The same request gives the same exercise while the files are unchanged: the compiler checks that a
reply is worked out from nothing but the request and the loaded languages.

Only tested: reading requests and files (including capitals, accents, bars and finding a sentence's
words), passing the request's lessons and sound to the chooser, writing the chosen words out as text,
finding a pair when there is one, the order of choices, the refusals and the rate limit.
src/model.tests checks whole replies against a separate model, on generated languages.

## Layout
| In src/ | |
|-|-|
| main, protocol, reply | the socket, reading a request, and writing a reply that fits |
| loading, language_file, language | the educators' files |
| spelling, lessons | splitting words, and what a class knows |
| exercise, pairs | choosing what to send |
