// A slow model of how words are split. It knows each word's letters from the start, so it needs no
// Unicode tables, and it shares no code with the server.
import ./language_file

pub table Letter | plain: Str | capital: Str | other: Str {
  a              | "a"        | "A"          | "a"
  n              | "n"        | "N"          | "n"
  y              | "y"        | "Y"          | "y"
  g              | "g"        | "G"          | "g"
  apostrophe     | "'"        | "’"          | "ʼ"
  hyphen         | "-"        | "-"          | "-"
  eng            | "ŋ"        | "Ŋ"          | "ŋ"
  e_acute        | "é"        | "É"          | "E\u{301}"
}

pub type Style = plain | capital | other

// A letter as someone typed it.
pub data Glyph { letter: Letter, style: Style = :plain, follows_bar: Bool = false }

pub fn Glyph.shown(self) -> Text {
  match @style {
    :plain => @letter.plain
    :capital => @letter.capital
    :other => @letter.other
  }
}

pub fn shown(glyphs: [Glyph]) -> Text { glyphs.map(glyph => glyph.shown()).join("") }

pub fn written(glyphs: [Glyph]) -> Text {
  glyphs.map(glyph => if glyph.follows_bar { "|" + glyph.shown() } else { glyph.shown() }).join("")
}

fn plain(glyphs: [Glyph]) -> Text { glyphs.map(glyph => glyph.letter.plain).join("") }

// Some of these overlap, and some hold others.
pub const possible_groups: List<Text> = ["ny", "nn", "nny", "ng", "ng'", "aa", "éé"]

// A language has every letter, and these groups.
pub data Script { groups: List<Text> }

pub fn Script.units(self) -> List<Text> { Letter.all.map(letter => "{letter.plain}") + @groups }

// What's typed for ŋ.
pub fn Script.typed_form(self) -> Text {
  if @groups.has("ng'") { "g'" } else { "ng'" }
}

pub fn Script.lines(self) -> Text { "typed {@typed_form()}: ŋ\nunits: {@units().join(" ")}\n" }

// Where the longest letter, group or typed form that starts here ends.
fn Script.reach(self, glyphs: [Glyph], start: Int) -> Int {
  var reach = start + 1
  for last in start + 1..min(start + 3, glyphs.size) {
    if glyphs[last].follows_bar { break }
    letters = plain(glyphs[start..last + 1])
    if @groups.has(letters) or letters == @typed_form() { reach = last + 1 }
  }

  reach
}

// Returns none for a word that has to be refused.
pub fn Script.sounds(self, glyphs: [Glyph]) -> List<Text>? {
  if shown(glyphs).size > 32 { return none }
  var sounds = List<Text>(), start = 0
  while start < glyphs.size {
    end = @reach(glyphs, start)
    for inside in start + 1..end {
      if @reach(glyphs, inside) > end { return none }
    }

    sounds.push(plain(glyphs[start..end]))
    start = end
  }

  if sounds.has(@typed_form()) { none } else { sounds }
}

fn expect_same_split(script: Script, glyphs: [Glyph]) {
  file = "words: {written(glyphs)}\n{script.lines()}"
  sounds = script.sounds(glyphs) else {
    expect language_file.parse(file) fails language_file.Mistakes { .. }
    return
  }

  language = language_file.parse(file)
  expect language.words[0].units == sounds and language.words[0].text == shown(glyphs)
}

test "a word is split or refused as in the model, however it's typed" (
  has_group: [Bool; 7],
  start: List<Glyph>,
  last: Glyph,
) {
  var groups = List<Text>()
  for at, group in possible_groups {
    if has_group[at] { groups.push(group) }
  }

  expect_same_split(Script { groups }, start + [last])
}

test "the model agrees on every four letters that make groups, with a bar in any one place" {
  groups = each("ny nn ng", "ny nn nny ng ng'", "ny").words().map(group => "{group}")
  letters: [Letter; 4] = [:n, :y, :g, :apostrophe]
  for code in 0..256 {
    for bar in 0..=4 {
      glyphs = List.filled_by(4, at => Glyph {
        letter: letters[(code >> (2 * at)) & 3],
        follows_bar: at == bar,
      })

      expect_same_split(Script { groups }, glyphs)
    }
  }
}
