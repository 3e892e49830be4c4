// A language's units, and what teachers can type for them.
part of spelling

// Finds a unit or a typed form by its bare letters. Of aa and áa, it keeps the first that's added.
type BareIndex { groups: Map<Text, Text> = Map(), longest: Size = 0 }
  claim every letters, group in @groups { letters == bare(group) and letters.size <= @longest }

fn BareIndex.add(edit self, group: Text) {
  letters = bare(group)
  @longest = max(@longest, letters.size)
  if not @groups.has(letters) { @groups[letters] = group }
}

// All of a language's units, including any that no lesson teaches.
pub type Alphabet {
  units: Set<Unit> = Set(),
  typed_forms: Map<Text, Unit> = Map(),  // what to type for a unit that isn't on a keypad
  index: BareIndex = BareIndex {},       // of both
  longest: Size = 0,
}
  claim every unit in @units { unit.size <= @longest }
  claim every typed, _ in @typed_forms { typed.size <= @longest }

  claim every unit in @units { @index.groups.has(bare(unit)) }
  claim every typed, _ in @typed_forms { @index.groups.has(bare(typed)) }
  claim every _, group in @index.groups { @units.has(group) or @typed_forms.has(group) }

  // With a stray mark, as in "ny,", a group would be in no word, and so ny would be split in two.
  claim every unit in @units { can_be_unit(unit) }
  claim every typed, _ in @typed_forms { can_be_typed_form(typed) }

  // Two words that differ in a unit only make a pair if that's a whole sound.
  claim every unit in @units { unit == "'" or unit == "-" or is_sound(unit) }

pub fn Alphabet.new() -> Alphabet { Alphabet {} }

pub table AlphabetError | advice: Str {
  bad_unit              | "can't be a unit: use letters, with spaces between units"
  not_a_sound           | "isn't a sound: list a letter together with its accent or marks"
  bad_typed_form        | "can't be a typed form: use letters, digits, * or +, and a line for each form"
}

pub fn Alphabet.add(edit self, written: Str) fails AlphabetError {
  claim @typed_forms == old @typed_forms
  claim every other: Unit {
    @units.has(other) == ((old @units).has(other) or (succeeds and other == normalize(written)))
  }

  unit = normalize(written)
  if not can_be_unit(unit) { fail :bad_unit }
  if not (is_silent(unit) or is_sound(unit)) { fail :not_a_sound }
  @longest = max(@longest, unit.size)
  @index.add(unit)
  @units.add(unit)
}

pub fn Alphabet.add_typed_form(edit self, written: Str, unit: Unit) fails AlphabetError {
  claim @units == old @units
  claim if succeeds { @typed_forms.get(normalize(written)) == unit }
  claim every other: Text {
    other == normalize(written) or @typed_forms.get(other) == (old @typed_forms).get(other)
  }

  typed = normalize(written)
  if not can_be_typed_form(typed) { fail :bad_typed_form }
  @longest = max(@longest, typed.size)
  @index.add(typed)
  @typed_forms[typed] = unit
}

pub fn Alphabet.has(self, unit: Str) -> Bool { @units.has(unit) }

pub spec fn Alphabet.lists(self, group: Text) -> Bool {
  @units.has(group) or @typed_forms.has(group)
}

pub fn Alphabet.find_sound(self, typed: Str) -> Unit? {
  // The claims about a reply take its sound from here, so they'd share any mistake.
  claim match result {
    some(sound) => (sound == typed and @units.has(sound)) or @typed_forms.get(typed) == sound
    none => not @units.has(typed) and not @typed_forms.has(typed)
  }

  if @has(typed) { return typed }
  @typed_forms.get(typed)
}
