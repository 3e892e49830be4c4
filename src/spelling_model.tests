// A slow model of how words are split. It knows each word's letters from the start, so it needs no
// Unicode tables, and it shares no code with the server.
import ./language_file

pub table Letter | plain: Str | capital: Str | other: Str | bare: Str {
  a              | "a"        | "A"          | "a"        | "a"
  n              | "n"        | "N"          | "n"        | "n"
  y              | "y"        | "Y"          | "y"        | "y"
  g              | "g"        | "G"          | "g"        | "g"
  apostrophe     | "'"        | "’"          | "ʼ"        | "'"
  hyphen         | "-"        | "-"          | "-"        | "-"
  eng            | "ŋ"        | "Ŋ"          | "ŋ"        | "ŋ"
  e_acute        | "é"        | "É"          | "E\u{301}" | "e"
  a_acute        | "á"        | "Á"          | "a\u{301}" | "a"
  n_acute        | "ń"        | "Ń"          | "N\u{301}" | "n"
  eng_acute      | "ŋ\u{301}" | "Ŋ\u{301}"   | "ŋ\u{341}" | "ŋ"
}

pub type Style = plain | capital | other

// A letter as someone typed it.
pub data Glyph { letter: Letter, style: Style = :plain, follows_bar: Bool = false }

pub fn Glyph.shown(self) -> Text {
  match @style {
    :plain => @letter.plain
    :capital => @letter.capital
    :other => @letter.other
  }
}

pub fn shown(glyphs: [Glyph]) -> Text { glyphs.map(glyph => glyph.shown()).join("") }

pub fn written(glyphs: [Glyph]) -> Text {
  glyphs.map(glyph => if glyph.follows_bar { "|" + glyph.shown() } else { glyph.shown() }).join("")
}

fn plain(glyphs: [Glyph]) -> Text { glyphs.map(glyph => glyph.letter.plain).join("") }

fn bare(letters: Str) -> Text {
  var text: Text = letters
  for letter in Letter.all { text = text.replace(letter.plain, letter.bare) }
  text
}

// Some of these overlap, and some hold others.
pub const possible_groups: List<Text> = [
  "ny", "nn", "nny", "ng", "ng'", "aa", "éé", "áa", "ńy", "ŋŋ",
]

// A language has every letter, and these groups.
pub data Script { groups: List<Text> }

pub fn Script.units(self) -> List<Text> { Letter.all.map(letter => "{letter.plain}") + @groups }

// What's typed for ŋ.
pub fn Script.typed_form(self) -> Text {
  if @groups.has("ng'") { "g'" } else { "ng'" }
}

pub fn Script.lines(self) -> Text { "typed {@typed_form()}: ŋ\nunits: {@units().join(" ")}\n" }

// Where the longest letter, group or typed form that starts here ends.
fn Script.reach(self, glyphs: [Glyph], start: Int) -> Int {
  var reach = start + 1
  for last in start + 1..min(start + 3, glyphs.size) {
    if glyphs[last].follows_bar { break }
    letters = plain(glyphs[start..last + 1])
    if @groups.has(letters) or letters == @typed_form() { reach = last + 1 }
  }

  reach
}

// Whether a run with no bar reaches across the cut, and spells a group or the typed form once the
// accents are left off both.
fn Script.has_run_across(self, glyphs: [Glyph], cut: Int) -> Bool {
  groups = (@groups + [@typed_form()]).map(group => bare(group))
  for start in max(cut - 2, 0)..cut {
    for end in cut + 1..=min(start + 3, glyphs.size) {
      if glyphs[start + 1..end].any(glyph => glyph.follows_bar) { continue }
      if groups.has(bare(plain(glyphs[start..end]))) { return true }
    }
  }

  false
}

// Returns none for a word that has to be refused.
pub fn Script.sounds(self, glyphs: [Glyph]) -> List<Text>? {
  if shown(glyphs).size > 32 { return none }
  var sounds = List<Text>(), start = 0
  while start < glyphs.size {
    end = @reach(glyphs, start)
    for inside in start + 1..end {
      if @reach(glyphs, inside) > end { return none }
    }

    if @has_run_across(glyphs, end) { return none }
    sounds.push(plain(glyphs[start..end]))
    start = end
  }

  if sounds.has(@typed_form()) { none } else { sounds }
}

fn expect_same_split(script: Script, glyphs: [Glyph]) {
  file = "words: {written(glyphs)}\n{script.lines()}"
  sounds = script.sounds(glyphs) else {
    expect language_file.parse(file) fails language_file.Mistakes { .. }
    return
  }

  language = language_file.parse(file)
  expect language.words[0].units == sounds and language.words[0].text == shown(glyphs)
}

test "a word is split or refused as in the model, however it's typed" (
  has_group: [Bool; 10],
  start: List<Glyph>,
  last: Glyph,
) {
  var groups = List<Text>()
  for at, group in possible_groups {
    if has_group[at] { groups.push(group) }
  }

  expect_same_split(Script { groups }, start + [last])
}

// Tries every word of four of these letters, with a bar in any one place.
fn expect_same_splits(letters: [Letter; 4], groups: Str) {
  script = Script { groups: groups.words().map(group => "{group}") }
  for code in 0..256 {
    for bar in 0..=4 {
      glyphs = List.filled_by(4, at => Glyph {
        letter: letters[(code >> (2 * at)) & 3],
        follows_bar: at == bar,
      })

      expect_same_split(script, glyphs)
    }
  }
}

test "the model agrees on every four letters that make groups, with a bar in any one place" {
  expect_same_splits([:n, :y, :g, :apostrophe], each("ny nn ng", "ny nn nny ng ng'", "ny"))
}

test "the model agrees on every four letters with and without accents" {
  expect_same_splits(
    [:a, :a_acute, :eng, :eng_acute],
    each("aa ŋŋ", "áa ŋŋ\u{301}", "aa áa áaa ŋŋ ŋ\u{301}ŋ"),
  )
}

test "the model agrees wherever an accent falls in overlapping groups or a typed form" {
  expect_same_splits([:n, :n_acute, :y, :a], "ny nn nny ńy")
  expect_same_splits([:n, :n_acute, :g, :apostrophe], "ńg")
}
