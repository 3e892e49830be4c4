// Splits words into a language's spelling units: its letters, and the groups of letters, such as
// ny, that it reads as one sound. Nothing here knows what a class has been taught, so a group can't
// fall apart into its letters for a class that hasn't met it.
part spelling/alphabet, spelling/splitting, spelling/hidden_groups, proofs/spelling

import ./characters { bare, can_be_typed_form, can_be_unit, is_accent, is_sound, normalize }

// A letter or a group, in the form that `characters.normalize` gives.
pub type Unit = Text

pub type Spelling = List<Unit>

// A reply has room for a word, a pair and a sentence, each at its longest, if there are no stars.
pub const max_word_bytes = 32

pub type WordText = Text where it.size <= max_word_bytes

// A language may list these as units, so that words like n'omu can be spelled.
pub fn is_silent(unit: Unit) -> Bool { unit == "'" or unit == "-" }

pub type SpellingError =
  | no_letters
  | too_long
  | not_a_unit(Text)           // an unknown letter, or groups that overlap, as nn and ny do in nny
  | typed_form(Text)           // ng' may stand for ŋ, or be ng and an apostrophe
  | hidden_group(HiddenGroup)  // only the educator knows whether á and a are one sound
  | bar_changes_a_letter       // some scripts join two letters into one character

pub fn SpellingError.advice(self) -> Text {
  match self {
    :no_letters => "has no letters"
    :too_long => "is too long for a reply: the most is {max_word_bytes} bytes"
    :not_a_unit(piece) if piece.char_list().all(is_accent) =>
      "has a loose accent: list it with its letter under units, and put no bar between them"
    :not_a_unit(piece) if piece.char_count() == 1 => "has '{piece}', which isn't listed under units"
    :not_a_unit(piece) => "has groups that overlap in '{piece}': list it as a unit, or add a bar"
    :typed_form(piece) =>
      "has '{piece}', which is how a sound is typed: write that sound's unit, or add a bar"
    :hidden_group(hidden) =>
      "has '{hidden.group}' if accents are ignored: list '{hidden.letters}' as a unit, "
        + "as you wrote it, or part the letters with a bar"
    :bar_changes_a_letter => "has a bar that changes a letter"
  }
}

// A stretch of a word that has no bar in it. Most words are a single run.
pub data Run { letters: Text, units: Spelling }

// `text` is what a teacher is sent, with the educator's capitals.
pub type Word {
  pub readonly text: WordText,
  pub readonly units: Spelling,
  pub readonly runs: ProofOnly<List<Run>>,
}
  // The units are just what a child sees, with no letter added or left out.
  claim @units.join("") == normalize(@text)
  claim @units == @runs.flat_map(run => run.units)
  claim not @text.is_empty()

// Only a bar parts any of this alphabet's groups in the word, whatever accents either has.
pub spec fn Alphabet.spells(self, word: Word) -> Bool {
  opaque
  every run in word.runs {
    is_split(self, run.letters, run.units) and hides_no_group(self, run.units)
  }
}

// An educator writes a bar where letters that look like a group aren't one, as in n|nyo.
pub fn Alphabet.read_word(self, written: Str) -> Word fails SpellingError {
  claim if succeeds { result.text == written.replace("|", "") and @spells(result) }

  // The runs end at the educator's bars, and nowhere else.
  claim if succeeds {
    result.runs.size == written.parts('|').size
      and every at, part in written.parts('|') { result.runs[at].letters == normalize(part) }
  }

  text = WordText.of(written.replace("|", "")) else fail :too_long
  var units = List<Unit>()
  spec var runs = List<Run>()
  for done, part in written.split('|').list() {
    // This says that each part of the word has its own run.
    invariant runs.size == done
      and every at in 0..done { runs[at].letters == normalize(written.parts('|')[at]) }

    letters = normalize(part)
    pieces = @split(letters)
    if @find_hidden_group(pieces) is some(hidden) { fail :hidden_group(hidden) }
    spec runs = runs + [Run { letters, units: pieces }]
    units.append(pieces)
  }

  if text.is_empty() { fail :no_letters }
  if units.join("") != normalize(text) { fail :bar_changes_a_letter }
  Word { text, units, runs: proof_only(runs) }
}
