// The languages' files, and other texts, that several modules' tests use.

// The Luganda course that comes with the server, and that README.md's examples use.
pub const shipped_course: Str = embed "../languages/lug.txt"

// The first of these lines is line 61.
pub fn shipped_with(lines: Str) -> Text { "{shipped_course}{lines}" }

// What README.md shows for lug 1-8 ny.
pub const readme_exercise = """
  Words: nywa nyuma menya manya nyumya
  Pairs: manya/mala nyuma/luma nyuma/tuma
  Sentence: Omwana anywa amata.
  More
  """

// A shorter course that's only for the tests. Its n and y are both taught before its ny.
pub const small_course = """
  units: a e i o u k l m n t y aa ny ng'
  lesson 1: a aa m
  lesson 2: e i t
  lesson 3: l u
  sight 3: ne
  lesson 4: n y
  lesson 5: ny
  lesson 6: k o
  words: ennyama maama tema lima luma nyama nyuma yala mala kola ng'ola
  sentence: Maama alima.
  sentence: Maama ne Kato.
  sentence: Maama ne taata.
  sentence: Taata atema ennyama.
  """

// Both sight words come in lesson 1, and lo can't be sounded out until lesson 3.
pub const with_sight_words = """
  units: a m l o
  lesson 1: a m
  sight 1: lo ma
  lesson 2: l
  lesson 3: o
  sentence: "Lo, ma (lo)… LO!"
  sentence: Mola lo.
  """

// A sound is typed like an option, and lesson 3 adds nothing but a sight word.
pub const with_typed_new = """
  units: a m l o
  typed new: m
  lesson 1: a m
  lesson 2: l
  lesson 3: l
  sight 3: lo
  words: ma mala
  sentence: Ma lo.
  sentence: Ma lo.
  sentence: Ma mala.
  """

// A closing quote would turn ng into ng', which is taught first.
pub const with_two_ngs = """
  units: a g n ng ng' '
  lesson 1: a g n ' ng'
  lesson 2: ng
  """

// A pair of words and a sentence, each as long as a file allows.
pub const long_a = "ma".repeat(16)
pub const long_e = "ma".repeat(15) + "me"
pub const longest_sentence = "ma ".repeat(42) + "ma"

// Each of these passes for an apostrophe. Unicode counts all but the first three as letters, so
// nothing else would keep them from spelling a second group that looks just like ng'.
pub const apostrophes = "'‘’\u{2b9}\u{2bb}\u{2bc}\u{2bd}\u{2c8}\u{374}\u{a78b}\u{a78c}"
