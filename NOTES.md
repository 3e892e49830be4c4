# Notes

## Open questions
None.

## Rules that must always hold
1. My class is never sent a word that it can't read: each uses only units from the lessons that I
   named, or is a sight word from those lessons.
2. Knowing `n` and `y` never counts as knowing `ny`, in a language where `ny` is one sound. Nor
   does knowing the letters of a typed form count as knowing its sound. That holds whatever accents
   the letters carry, unless the educator parted them with a bar.
3. The two words of a pair differ by exactly one sound.
4. If there's a sentence that my class can read and that practises the sound, I get one on the first
   page. With `new`, that goes for the sentences that the last lesson adds.
5. A reply is at most 256 bytes, with its `More`, and no word is cut to make it fit.
6. The same request gives the same page, whatever was asked before.
7. If I ask for each page until there's no `More`, I get every word, pair and sentence that qualifies
   exactly once, as far as 99 pages reach. Nothing is lost to make a page fit, and no page is empty.
8. A star is never on a word that my class can sound out.
9. With its stars taken out, a sentence is exactly the educator's text, without her bars and with
   single spaces.
10. If my request without `page` gets `More`, the same text with ` page 2` after it gets page 2,
    unless that's too long or has a control character.

## Other rules
### Exercises
- Practice words and pairs come from `words:` lines, and can always be sounded out. Sight words only
  help a sentence to qualify, and the sound has to be in one of its words that can be sounded out.
- Words with the fewest units come first, and sentences with the most words that practise the sound.
  Then the file's order decides.
- A word is dropped if it has the same units as an earlier one. A sentence is only dropped if it would
  be sent as the very same text.
- Adding or dropping a sound doesn't make a pair. Two words make only one pair, whichever is first.
- Among the pairs that differ in the sound itself, and again among those that have it in both words,
  every family of words, such as all those like `_ala`, gives one pair before any gives a second. Then
  each family in turn gives all that it has left. With `new`, the old pairs are left out before that.
- `new` leaves out the highest lesson however often and wherever it was named. That lesson still
  counts when the stars are placed.
- A lesson's number that the file skips teaches nothing, and so with `new` it adds nothing.

### Pages
- A page that's too long loses its last word or pair, from the longer list, and a pair in a tie. What
  it loses begins the next page, and pairs that the stars crowd out wait for a page that has room.
- A page is the last if all that's left fits on it without `More`. Page 99 keeps no room for `More`.
- Stars count toward a reply's 256 bytes, and not toward a sentence's 128.

### Requests
- If a request can be read in two ways, its sound is the later field. So the sound is `new` in both
  `lug 1-8 new` and `lug 1-8 new page 2`. Closing marks that stand where the sound should, before an
  option, are taken for it, so `lug 1-8 ? new` has no such sound.
- No mark is ignored but the four that README.md lists, and a long dash isn't a hyphen in a request's
  language or sound.
- A number may have zeros in front, and a page's may have any number of digits.
- A request is refused if it names a lesson past the last, or a sound that its lessons haven't taught.
  Every other refusal comes before `the last lesson adds nothing`, and that before `the last page is`.
- There's no reply to a datagram that's empty, too long or over the rate limit, that isn't UTF-8, that
  has a control character such as a tab or a line feed inside it, or that begins as a reply does.
  A datagram counts toward the rate limit even if it isn't a request, unless it's too long.

### Spelling
- Each unit is its own sound, even if two are said alike, as Luganda's `l` and `r` are.
- A capital is never a sound of its own, and ‘ ’ ʹ ʻ ʼ ʽ ˈ and ꞌ are all the apostrophe.
- An apostrophe or a hyphen in a word is a unit or part of one, and has to be taught. That goes for
  a sentence's lone hyphens too, and for a single quote that isn't refused.
- A sight word is spelled in the language's units like any other, though they needn't be taught.
- Groups that overlap in a word, as `nn` and `ny` do in `nnyo`, refuse the file until the educator
  lists `nny` or adds a bar. One spelling has to be split the same way throughout a file.
- An accent is any combining mark, and goes with the letter before it, which a bar can't part it from.
  `ɛ` and `ŋ` have none.
- Letters that differ from a group or a typed form only by accents are accepted if they lie within one
  unit. The accents may be on the group, so listing only `áa` refuses `maama`.

### Files
- Only a file whose name ends with `.txt`, in any capitals, is a language. The server doesn't start if
  a name has nothing but invisible characters, or if two names differ only by them.
- A file's lines may end with any of Unicode's line breaks. An empty file is a language with no sounds.
- An apostrophe that stands alone in a sentence both opens and closes a quote, so it's refused. A bar
  doesn't hide a quote, and in `'|ba` the apostrophe isn't part of the group `'b`.
- A heading in a sentence may follow punctuation with no space, and a bar doesn't hide it. An
  apostrophe or a hyphen is part of a word, so `sub-units:` isn't one.
- The mistakes in a file's units are listed first, then those in its typed forms, and then the rest by
  line. A line that's refused for its `#` is listed among the rest, and for that alone. What comes
  before the `#` still counts when the other lines are checked.
