// Reads a sentence, and stars it for a class. Its text is put together from the words that were
// read, so that a child is shown no letter that wasn't checked.
part proofs/sentence

import unicode
import ./characters { is_punctuation, normalize }
import ./lessons { Class }
import ./spelling { Alphabet, SpellingError, Word }

// A reply has room for a word, a pair and a sentence, each at its longest, if there are no stars.
const max_sentence_bytes = 128

pub type SentenceText = Text where it.size <= max_sentence_bytes

// Words have spaces between them, so there's at most one for every two bytes. With this many stars,
// a reply still has room for a word.
const max_stars = max_sentence_bytes / 2

type Punctuation = Text where it.char_list().all(is_punctuation)

// What stands between two spaces.
data Token { opening: Punctuation, word: Word?, closing: Punctuation }

fn Token.text(self) -> Text {
  match @word {
    some(word) => @opening + word.text + @closing
    none => @opening + @closing
  }
}

spec fn Token.shown(self) -> [u8] {
  @opening.bytes + (if @word is some(word) { word.text.bytes } else { [] }) + @closing.bytes
}

// The same, with a star straight after its word if that's one of these.
spec fn Token.starring(self, starred: [Word]) -> [u8] {
  word = @word else return @shown()
  if not starred.has(word) { return @shown() }
  @opening.bytes + word.text.bytes + "*" + @closing.bytes
}

// The token is all that was written, apart from its bars.
spec fn Token.is_all_of(self, written: [u8]) -> Bool {
  word = @word else return written == @shown()
  any letters: Str {
    written == @opening.bytes + letters.bytes + @closing.bytes
      and word.text == letters.replace("|", "")
  }
}

spec fn ends_of_words(tokens: [Token]) -> [Int] {
  last = tokens.last() else return []
  earlier = ends_of_words(tokens[..tokens.size - 1])
  if last.word is none { return earlier }
  earlier + [tokens.map(token => token.shown()).join(" ").size - last.closing.size]
}

pub type Sentence {
  pub readonly text: SentenceText,
  pub readonly words: List<Word>,
  word_ends: List<Size>,  // where each word ends in `text`
  tokens: ProofOnly<List<Token>>,
}
  // The text is the words, whole and in order, with only spaces and punctuation around them.
  claim @text == @tokens.map(token => token.shown()).join(" ")
  claim @words == @tokens.filter_map(token => token.word)
  claim @word_ends == ends_of_words(@tokens)

// All that refuses a sentence by itself, in the order that `Sentence.read` looks for it.
pub type SentenceError =
  | heading
  | single_quotes
  | misspelled(Text, SpellingError)
  | too_long
  | no_words

pub fn SentenceError.advice(self) -> Text {
  match self {
    :heading => "the sentence has a heading such as 'words:' in it: start a new line there"
    :single_quotes => "single quotes look like apostrophes: use double quotes"
    :misspelled(written, error) => "'{written}' {error.advice()}"
    :too_long => "the sentence is too long for a reply: the most is {max_sentence_bytes} bytes"
    :no_words => "the sentence has no words"
  }
}

// The word of what stands between two spaces, as it was written. It's empty if there's none.
fn without_punctuation(written: Str) -> Str { unicode.trim_where(written, is_punctuation) }

fn read_token(alphabet: Alphabet, written: Str) -> Token fails SentenceError {
  claim if succeeds and result.word is some(word) { alphabet.spells(word) }
  claim if succeeds { result.is_all_of(written) }

  letters = without_punctuation(written)
  if letters.is_empty() { return Token { opening: written, word: none, closing: "" } }
  (opening, some(closing)) = written.cut_text(letters) else panic("trimming leaves a part of it")
  word = alphabet.read_word(letters) catch e { fail :misspelled(letters, e) }
  Token { opening, word, closing }
}

// Whether a word as written, which may be misspelled, begins with an apostrophe that isn't part of
// a group such as 'b.
fn begins_with_lone_apostrophe(alphabet: Alphabet, written: Str) -> Bool {
  // No word has room for a longer group, and looking for one could take minutes.
  letters = normalize(written.trim_chars("|").cut('|').0.first_bytes(spelling.max_word_bytes))
  if not letters.starts_with("'") { return false }
  for end in 2..=letters.size {
    if letters.slice(0, end) is some(group) and alphabet.has(group) { return false }
  }

  true
}

fn ends_with_apostrophe(written: Str) -> Bool { normalize(written.trim_chars("|")).ends_with("'") }

// A single quote would be read as part of its word, and could turn ng into ng'.
fn has_single_quotes(alphabet: Alphabet, written: Str) -> Bool {
  words = unicode.words(written).map(each => without_punctuation(each))
  first = words.find_where(word => begins_with_lone_apostrophe(alphabet, word)) else return false
  words[first..].any(ends_with_apostrophe)
}

// A lost line break may leave no space, as in "Ana.units".
fn after_last_mark(text: Str) -> Text {
  unicode.lower(unicode.split_suffix_where(text, c => not is_punctuation(c)).1)
}

// A file's other headings have a lesson's number, which no sentence can have.
fn ends_with_heading(text: Str) -> Bool {
  match unicode.words(text).last_items(2).map(after_last_mark) {
    [.., "units" | "words" | "sentence"] | ["typed", _] => true
    else => false
  }
}

// A heading shows that the line break after the sentence was lost.
fn has_heading(written: Str) -> Bool {
  (before_colon, some(_)) = written.cut_last(':') else return false
  before_colon.replace("|", "").split(':').any(ends_with_heading)
}

pub fn Sentence.read(alphabet: Alphabet, written: Str) -> Sentence fails SentenceError {
  claim if succeeds {
    every word in result.words { alphabet.spells(word) }
  }

  // Nothing that the educator wrote is cut short or left out.
  claim if succeeds {
    result.tokens.size == unicode.words(written).size
      and every at, part in unicode.words(written) { result.tokens[at].is_all_of(part) }
  }

  // These come first, since either can also make a word look misspelled.
  if has_heading(written) { fail :heading }
  if has_single_quotes(alphabet, written) { fail :single_quotes }
  tokens = unicode.words(written).map(each => read_token(alphabet, each))
  text = SentenceText.of(tokens.map(token => token.text()).join(" ")) else fail :too_long

  // The words are moved out, since requests were measured to be slower over copies of them.
  spec all_tokens = tokens
  var words = List<Word>(), word_ends = List<Size>(), position = 0
  words.reserve(tokens.size)
  word_ends.reserve(tokens.size)
  for at, token in take tokens {
    invariant position
      == if at == 0 {
        0
      } else {
        all_tokens[..at].map(each => each.shown()).join(" ").size + 1
      }

    invariant word_ends == ends_of_words(all_tokens[..at])
    invariant words == all_tokens[..at].filter_map(each => each.word)

    position += token.opening.size
    if take token.word is some(word) {
      position += word.text.size
      word_ends.push(position)
      words.push(word)
    }

    position += token.closing.size + " ".size
  }

  if words.is_empty() { fail :no_words }
  Sentence { text, words, word_ends, tokens: proof_only(all_tokens) }
}

spec fn without_stars(text: [u8]) -> [u8] { text.filter(byte => byte != '*') }

// A sentence as one class is sent it.
pub type Starred {
  pub readonly sentence: Sentence,
  pub readonly text: Text,
  pub readonly starred_words: ProofOnly<List<Word>>,
}
  claim @text == @sentence.tokens.map(token => token.starring(@starred_words)).join(" ")

  // Nothing but stars is added, and nothing is lost or moved.
  claim without_stars(@text) == without_stars(@sentence.text)
  claim @text.size <= @sentence.text.size + max_stars

// Puts a star after each word that the class can't sound out.
pub fn Sentence.starred_for(self, class: Class) -> Starred {
  claim result.sentence == self
  claim result.starred_words == @words.filter(word => not class.can_sound_out(word))

  spec starred = @words.filter(word => not class.can_sound_out(word))
  proof stars_follow_words(@tokens, starred, [])
  proof only_stars_are_added(@tokens, starred)

  // Going backward, a star moves none of the words that are still to be looked at.
  var text: Text = @text
  for at, word in reverse @words {
    invariant with_stars(text, @words[..at], @word_ends[..at], starred)
      == with_stars(@text, @words, @word_ends, starred)

    if not class.can_sound_out(word) { text.insert(@word_ends[at], "*") }
  }

  Starred { sentence: self, text, starred_words: proof_only(starred) }
}
