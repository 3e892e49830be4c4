// Splits words into a language's spelling units: its letters, and the groups of letters, such as
// ny, that it reads as one sound. Nothing here knows what a class has been taught, so a group can't
// fall apart into its letters for a class that hasn't met it.
import ./characters { bare, can_be_typed_form, can_be_unit, is_accent, is_sound, normalize }

// A letter or a group, in the form that `characters.normalize` gives.
pub type Unit = Text

pub type Spelling = List<Unit>

// A reply has room for a word, a pair and a sentence, each at its longest, if there are no stars.
pub const max_word_bytes = 32

pub type WordText = Text where it.size <= max_word_bytes

// A language may list these as units, so that words like n'omu can be spelled.
pub fn is_silent(unit: Unit) -> Bool { unit == "'" or unit == "-" }

// Finds a unit or a typed form by its bare letters. Of aa and áa, it keeps the first that's added.
type BareIndex { groups: Map<Text, Text> = Map(), longest: Size = 0 }
  claim every letters, group in @groups { letters == bare(group) and letters.size <= @longest }

fn BareIndex.add(edit self, group: Text) {
  letters = bare(group)
  @longest = max(@longest, letters.size)
  if not @groups.has(letters) { @groups[letters] = group }
}

// All of a language's units, including any that no lesson teaches.
pub type Alphabet {
  units: Set<Unit> = Set(),
  typed_forms: Map<Text, Unit> = Map(),  // what to type for a unit that isn't on a keypad
  index: BareIndex = BareIndex {},       // of both
  longest: Size = 0,
}
  claim every unit in @units { unit.size <= @longest }
  claim every typed, _ in @typed_forms { typed.size <= @longest }

  claim every unit in @units { @index.groups.has(bare(unit)) }
  claim every typed, _ in @typed_forms { @index.groups.has(bare(typed)) }
  claim every _, group in @index.groups { @units.has(group) or @typed_forms.has(group) }

  // With a stray mark, as in "ny,", a group would be in no word, and so ny would be split in two.
  claim every unit in @units { can_be_unit(unit) }
  claim every typed, _ in @typed_forms { can_be_typed_form(typed) }

  // Two words that differ in a unit only make a pair if that's a whole sound.
  claim every unit in @units { unit == "'" or unit == "-" or is_sound(unit) }

pub fn Alphabet.new() -> Alphabet { Alphabet {} }

pub table AlphabetError | advice: Str {
  bad_unit              | "can't be a unit: use letters, with spaces between units"
  not_a_sound           | "isn't a sound: list a letter together with its accent or marks"
  bad_typed_form        | "can't be a typed form: use letters, digits, * or +, and a line for each form"
}

pub fn Alphabet.add(edit self, written: Str) fails AlphabetError {
  claim @typed_forms == old @typed_forms
  claim every other: Unit {
    @units.has(other) == ((old @units).has(other) or (succeeds and other == normalize(written)))
  }

  unit = normalize(written)
  if not can_be_unit(unit) { fail :bad_unit }
  if not (is_silent(unit) or is_sound(unit)) { fail :not_a_sound }
  @longest = max(@longest, unit.size)
  @index.add(unit)
  @units.add(unit)
}

pub fn Alphabet.add_typed_form(edit self, written: Str, unit: Unit) fails AlphabetError {
  claim @units == old @units
  claim if succeeds { @typed_forms.get(normalize(written)) == unit }
  claim every other: Text {
    other == normalize(written) or @typed_forms.get(other) == (old @typed_forms).get(other)
  }

  typed = normalize(written)
  if not can_be_typed_form(typed) { fail :bad_typed_form }
  @longest = max(@longest, typed.size)
  @index.add(typed)
  @typed_forms[typed] = unit
}

pub fn Alphabet.has(self, unit: Str) -> Bool { @units.has(unit) }

pub fn Alphabet.find_sound(self, typed: Str) -> Unit? {
  // The claims about a reply take its sound from here, so they'd share any mistake.
  claim match result {
    some(sound) => (sound == typed and @units.has(sound)) or @typed_forms.get(typed) == sound
    none => not @units.has(typed) and not @typed_forms.has(typed)
  }

  if @has(typed) { return typed }
  @typed_forms.get(typed)
}

fn Alphabet.has_between(self, letters: Str, start: Int, end: Int) -> Bool {
  letters.slice(start, end) is some(group) and (@units.has(group) or @typed_forms.has(group))
}

// Whether a cut at this byte would part any unit or typed form, wherever that one starts.
spec fn parts_a_group(alphabet: Alphabet, letters: Str, cut: Int) -> Bool {
  any start in 0..cut {
    any end in cut + 1..=letters.size {
      letters.slice(start, end) is some(group)
        and (alphabet.units.has(group) or alphabet.typed_forms.has(group))
    }
  }
}

fn Alphabet.may_cut(self, letters: Str, cut: Size) -> Bool {
  claim result == (letters.is_boundary(cut) and not parts_a_group(self, letters, cut))

  // No group reaches further than the longest.
  prove every start in 0..cut {
    every end in cut + 1..=letters.size {
      if @has_between(letters, start, end) { end - start <= @longest }
    }
  }

  for start in max(cut - @longest, 0)..cut {
    invariant every earlier in 0..start {
      every end in cut + 1..=letters.size { not @has_between(letters, earlier, end) }
    }

    for end in cut + 1..min(start + @longest, letters.size) + 1 {
      invariant every earlier in cut + 1..end { not @has_between(letters, start, earlier) }

      if @has_between(letters, start, end) { return false }
    }
  }

  letters.is_boundary(cut)
}

pub spec fn Alphabet.lists(self, group: Text) -> Bool {
  @units.has(group) or @typed_forms.has(group)
}

spec fn is_bare_group(alphabet: Alphabet, letters: Str, start: Int, end: Int) -> Bool {
  letters.slice(start, end) is some(run)
    and any group: Text { alphabet.lists(group) and bare(group) == run }
}

// Whether a cut in these bare letters would part any unit or typed form, once that's bare too.
spec fn parts_a_bare_group(alphabet: Alphabet, letters: Str, cut: Int) -> Bool {
  any start in 0..cut {
    any end in cut + 1..=letters.size { is_bare_group(alphabet, letters, start, end) }
  }
}

// With the accents left off both, no group reaches from one unit into the next.
spec fn hides_no_group(alphabet: Alphabet, units: [Unit]) -> Bool {
  pieces = units.map(unit => bare(unit))
  every count in 1..=pieces.size {
    not parts_a_bare_group(alphabet, pieces.join(""), pieces[..count].sum(piece => piece.size))
  }
}

// Finds a group that this cut in bare letters would part, and where it ends. Of ng and ng', it
// takes the longer, as the educator would have to list that anyway.
fn Alphabet.group_across(self, letters: Str, cut: Size) -> (Text, Int)? {
  claim (result is none) == not parts_a_bare_group(self, letters, cut)

  prove every start in 0..cut {
    every end in cut + 1..=letters.size {
      if is_bare_group(self, letters, start, end) { end - start <= @index.longest }
    }
  }

  for start in max(cut - @index.longest, 0)..cut {
    invariant every earlier in 0..start {
      every end in cut + 1..=letters.size { not is_bare_group(self, letters, earlier, end) }
    }

    for end in reverse cut + 1..min(start + @index.longest, letters.size) + 1 {
      invariant every later in max(end, cut + 1)..=letters.size {
        not is_bare_group(self, letters, start, later)
      }

      if letters.slice(start, end) is some(run) and @index.groups.get(run) is some(group) {
        return (group, end)
      }
    }
  }

  none
}

// `letters` is all the units of a word that the group reaches, as á and a are for aa in máama.
pub data HiddenGroup { group: Text, letters: Text }

fn Alphabet.find_hidden_group(self, units: [Unit]) -> HiddenGroup? {
  claim (result is none) == hides_no_group(self, units)

  pieces = units.map(unit => bare(unit))
  letters = pieces.join("")
  var cut = 0
  for first, piece in pieces {
    invariant cut == pieces[..first].sum(each => each.size)
    invariant every count in 1..=first {
      not parts_a_bare_group(self, letters, pieces[..count].sum(each => each.size))
    }

    cut += piece.size
    (group, end) = @group_across(letters, cut) else continue
    var last = first
    while pieces[..last + 1].sum(each => each.size) < end { last += 1 }
    return HiddenGroup { group, letters: units[first..last + 1].join("") }
  }

  none
}

pub type SpellingError =
  | no_letters
  | too_long
  | not_a_unit(Text)           // an unknown letter, or groups that overlap, as nn and ny do in nny
  | typed_form(Text)           // ng' may stand for ŋ, or be ng and an apostrophe
  | hidden_group(HiddenGroup)  // only the educator knows whether á and a are one sound
  | bar_changes_a_letter       // some scripts join two letters into one character

pub fn SpellingError.advice(self) -> Text {
  match self {
    :no_letters => "has no letters"
    :too_long => "is too long for a reply: the most is {max_word_bytes} bytes"
    :not_a_unit(piece) if piece.char_list().all(is_accent) =>
      "has a loose accent: list it with its letter under units, and put no bar between them"
    :not_a_unit(piece) if piece.char_count() == 1 => "has '{piece}', which isn't listed under units"
    :not_a_unit(piece) => "has groups that overlap in '{piece}': list it as a unit, or add a bar"
    :typed_form(piece) =>
      "has '{piece}', which is how a sound is typed: write that sound's unit, or add a bar"
    :hidden_group(hidden) =>
      "has '{hidden.group}' if accents are ignored: list '{hidden.letters}' as a unit, "
        + "as you wrote it, or part the letters with a bar"
    :bar_changes_a_letter => "has a bar that changes a letter"
  }
}

// The pieces are units of the language, they spell the letters, and none ends inside a group.
spec fn is_split(alphabet: Alphabet, letters: Str, pieces: [Unit]) -> Bool {
  pieces.join("") == letters
    and every piece in pieces { alphabet.units.has(piece) }
    and every count in 1..=pieces.size {
      not parts_a_group(alphabet, letters, pieces[..count].sum(piece => piece.size))
    }
}

fn Alphabet.why_not_a_unit(self, piece: Str) -> SpellingError {
  if @typed_forms.has(piece) { return :typed_form(piece) }

  // The accent of ɛɛ́ is a character of its own, so ɛɛ and ɛ́ overlap there and make one piece.
  letters = bare(piece)
  if letters.char_count() > 1 and @index.groups.get(letters) is some(group) {
    return :hidden_group(HiddenGroup { group, letters: piece })
  }

  :not_a_unit(piece)
}

// Cuts wherever that parts no group. Taking the longest unit at each step wouldn't do: it would
// read nny as nn and y, and so give it to a class that has never met ny.
fn Alphabet.split(self, letters: Str) -> Spelling fails SpellingError {
  claim if succeeds { is_split(self, letters, result) }

  var units = List<Unit>(), start = 0
  for cut in 1..letters.size + 1 {
    invariant 0 <= start < cut and units.join("") == letters.bytes[..start]

    if not @may_cut(letters, cut) { continue }
    piece = letters[start..cut]
    if not @has(piece) { fail @why_not_a_unit(piece) }
    units.push(piece)
    start = cut
  }

  units
}

// A stretch of a word that has no bar in it. Most words are a single run.
pub data Run { letters: Text, units: Spelling }

// `text` is what a teacher is sent, with the educator's capitals.
pub type Word {
  pub readonly text: WordText,
  pub readonly units: Spelling,
  pub readonly runs: ProofOnly<List<Run>>,
}
  // The units are just what a child sees, with no letter added or left out.
  claim @units.join("") == normalize(@text)
  claim @units == @runs.flat_map(run => run.units)
  claim not @text.is_empty()

pub fn Word.count(self, sound: Unit) -> Size { @units.count(unit => unit == sound) }

// Only a bar parts any of this alphabet's groups in the word, whatever accents either has.
pub spec fn Alphabet.spells(self, word: Word) -> Bool {
  opaque
  every run in word.runs {
    is_split(self, run.letters, run.units) and hides_no_group(self, run.units)
  }
}

// An educator writes a bar where letters that look like a group aren't one, as in n|nyo.
pub fn Alphabet.read_word(self, written: Str) -> Word fails SpellingError {
  claim if succeeds { result.text == written.replace("|", "") and @spells(result) }

  // The runs end at the educator's bars, and nowhere else.
  claim if succeeds {
    result.runs.size == written.parts('|').size
      and every at, part in written.parts('|') { result.runs[at].letters == normalize(part) }
  }

  text = WordText.of(written.replace("|", "")) else fail :too_long
  var units = List<Unit>()
  spec var runs = List<Run>()
  for done, part in written.split('|').list() {
    // This says that each part of the word has its own run.
    invariant runs.size == done
      and every at in 0..done { runs[at].letters == normalize(written.parts('|')[at]) }

    letters = normalize(part)
    pieces = @split(letters)
    if @find_hidden_group(pieces) is some(hidden) { fail :hidden_group(hidden) }
    spec runs = runs + [Run { letters, units: pieces }]
    units.append(pieces)
  }

  if text.is_empty() { fail :no_letters }
  if units.join("") != normalize(text) { fail :bar_changes_a_letter }
  Word { text, units, runs: proof_only(runs) }
}

// Letters with no cut among them are all in one piece.
proof fn uncut_letters_share_a_piece(pieces: [Unit], group: Str, start: Int) {
  require not group.is_empty() and appears_at(pieces.join(""), group, start)
  require every count in 1..=pieces.size {
    not (start < pieces[..count].sum(piece => piece.size) < start + group.size)
  }

  claim any piece in pieces { piece.contains(group) }

  earlier = pieces[..pieces.size - 1]
  cut = earlier.join("").size
  if start < cut { uncut_letters_share_a_piece(earlier, group, start) }
}

// Wherever a group's letters stand together with no bar, one of the word's units has them all.
pub proof fn keeps_group_whole(alphabet: Alphabet, word: Word, run: Run, group: Str) {
  require alphabet.spells(word) and word.runs.has(run)
  require not group.is_empty() and alphabet.find_sound(group) is not none
  require run.letters.contains(group)
  claim any unit in word.units { unit.contains(group) }

  start = run.letters.find_bytes(group) else 0
  utf8_match(run.letters, group, start)

  // A cut among these letters would part the group, so the split has none there.
  prove every cut in start + 1..start + group.size { parts_a_group(alphabet, run.letters, cut) }
  uncut_letters_share_a_piece(run.units, group, start)
}

// The same holds with the accents left off both the group and the word's units.
pub proof fn accents_hide_no_group(alphabet: Alphabet, word: Word, run: Run, group: Text) {
  require alphabet.spells(word) and word.runs.has(run)
  require alphabet.lists(group) and not bare(group).is_empty()
  require run.units.map(unit => bare(unit)).join("").contains(bare(group))
  claim any unit in word.units { bare(unit).contains(bare(group)) }

  pieces = run.units.map(unit => bare(unit))
  start = pieces.join("").find_bytes(bare(group)) else 0
  utf8_match(pieces.join(""), bare(group), start)
  prove is_bare_group(alphabet, pieces.join(""), start, start + bare(group).size)
  prove every cut in start + 1..start + bare(group).size {
    parts_a_bare_group(alphabet, pieces.join(""), cut)
  }

  uncut_letters_share_a_piece(pieces, bare(group), start)
}
