# Notes

## Open questions
None.

## Rules that must always hold
1. My class is never sent a word that it can't read: each uses only units from the lessons that I
   named, or is a sight word from those lessons.
2. Knowing `n` and `y` never counts as knowing `ny`, in a language where `ny` is one sound. Nor
   does knowing the letters of a typed form count as knowing its sound. That holds whatever accents
   the letters carry, unless the educator parted them with a bar.
3. The two words of a pair differ by exactly one sound.
4. If there's a sentence that my class can read and that practises the sound, I get one on the first
   page. With `new`, that goes for the sentences that the last lesson adds.
5. A reply is at most 256 bytes, with its `More`, and no word is cut to make it fit.
6. The same request gives the same page, whatever was asked before.
7. If I ask for each page until there's no `More`, I get every word, pair and sentence that qualifies
   exactly once, as far as 99 pages reach. Nothing is lost to make a page fit, and no page is empty.
8. A star is never on a word that my class can sound out.
9. With its stars taken out, a sentence is exactly the educator's text, without her bars and with
   single spaces.
10. If my request without `page` gets `More`, the same text with ` page 2` after it gets page 2,
    unless that's too long or has a control character.

## Other rules
- Practice words and pairs come from `words:` lines, and can always be sounded out. Sight words only
  help a sentence to qualify, and the sound has to be in one of its words that can be sounded out.
- In a sentence, a `*` comes straight after each word with a unit that the named lessons don't teach.
  With `new`, the highest lesson counts too.
- Stars count toward a reply's 256 bytes, and not toward a sentence's 128.
- A sight word is spelled in the language's units like any other, though they needn't be taught.
- Words with the fewest units come first, and then the file's order decides. A repeat is dropped.
- Pairs that differ in the sound itself come before pairs that have it in both words. Adding or
  dropping a sound doesn't make a pair, and nor does swapping one for an apostrophe or a hyphen.
- Within each of those two kinds, every family of words, such as all those like `_ala`, gives one pair
  before any gives a second. Then each family in turn gives all that it has left. Two words make only
  one pair, whichever is written first.
- Sentences with the most words that practise the sound come first, and then the file's order decides.
  One that would be sent as the very same text as an earlier one is dropped.
- A page that's too long loses its last word or pair, from the longer list, and a pair in a tie. What
  it loses begins the next page. It always keeps its first word and its sentence, with every star. If
  the stars leave no room for even one pair, the pairs wait for a page that has room.
- A page is the last if all that's left fits on it without `More`. Page 99 keeps no room for `More`.
- A page's number may have any number of digits, and zeros in front.
- `new` leaves out the highest lesson that was named, however often and wherever it was named. If the
  file skips that number, it adds nothing.
- A pair is new if either word is. The old pairs are left out before the rest are ordered, so every
  family gives one new pair of a kind before any gives a second.
- Every other refusal comes before `the last lesson adds nothing`, and that before `the last page is`.
- If a request can be read in two ways, its sound is the later field. So the sound is `new` in both
  `lug 1-8 new` and `lug 1-8 new page 2`.
- An apostrophe or a hyphen in a word is a unit or part of one, and has to be taught. That goes for
  a sentence's lone hyphens too, and for a single quote that isn't refused.
- An apostrophe that stands alone in a sentence both opens and closes a quote, so it's refused. A bar
  doesn't hide a quote, and in `'|ba` the apostrophe isn't part of the group `'b`.
- A capital is never a sound of its own, and ‘ ’ ʹ ʻ ʼ ʽ ˈ and ꞌ are all the apostrophe.
- A look-alike from another script, such as a Cyrillic `у` in `ny`, is another letter.
- Each unit is its own sound, even if two are said alike, as Luganda's `l` and `r` are. A class that
  was taught `nny` may read it without `ny`.
- Groups that overlap in a word, as `nn` and `ny` do in `nnyo`, refuse the file until the educator
  lists `nny` or adds a bar. So does a typed form in a word, until she writes `ŋ` or `ng|'`.
- A run of a word with no bar that spells a listed group or a typed form, once the accents are left
  off both, has to lie within one unit, or the file is refused. So listing only `áa` refuses `maama`.
- An accent is any combining mark, and goes with the letter before it. `ɛ` and `ŋ` have none.
- One spelling has to be split the same way throughout a file. A bar can't part a letter from its
  accent.
- A heading in a sentence may follow punctuation with no space, and a bar doesn't hide it. An
  apostrophe or a hyphen is part of a word, so `sub-units:` isn't one.
- A line that's refused for its `#` is listed for that alone. What comes before the `#` still counts
  when the other lines are checked.
- A file's lines may end with any of Unicode's line breaks. An empty file is a language with no sounds.
- A bare `5` in a request is lesson 5 alone: a lesson is never taken as covered unless it was named.
- An en dash or an em dash is a hyphen only in a request's lessons, and not in its language or sound.
- No mark but `.`, `?`, `!` and the single character `…` is ignored in a request. Marks that stand
  where the sound should, before an option, are taken for it, so `lug 1-8 ? new` has no such sound.
- A request for a sound that its lessons haven't taught is refused.
- A request that names a lesson past the last one is refused. A number that the file skips teaches
  nothing.
- There's no reply to a datagram that's empty, too long or over the rate limit, that isn't UTF-8, that
  has a control character such as a tab or a line feed inside it, or that begins as a reply does.
  Apart from its size, it's judged without its default ignorable characters.
- A language's name is matched without those characters, in its file's name too. So the server doesn't
  start if a name has nothing else, or if two names differ only by them.
- A datagram counts toward the rate limit even if it isn't a request, unless it's too long.
- Teachers don't prove who they are.
