import unicode
import ./helpers { alphabet_of }

fn units_of(word: Str, units: Str = "a e o b g m n y ŋ é aa nn ny ng ng'") -> Text {
  alphabet_of(units).read_word(word).units.join(" ")
}

test "a group is one unit only in a language that has it" {
  expect units_of("nyama") == "ny a m a"
  expect units_of("nyama", units: "a m n y") == "n y a m a"
}

test "a group inside a longer one gives way to it" {
  expect units_of("ng'ombe") == "ng' o m b e"
  expect units_of("ngoma") == "ng o m a"
}

test "groups that overlap are never guessed at" {
  expect units_of("nnyo") fails :not_a_unit("nny")
  expect units_of("n|nyo") == "n ny o"
  expect units_of("nnyo", units: "o n y nn ny nny") == "nny o"
}

test "a bar parts a group, and isn't shown" {
  word = alphabet_of("a m n y ny").read_word("Man|ya")
  expect word.text == "Manya" and word.units == ["m", "a", "n", "y", "a"]
}

test "a bar can't hide a letter that a child would see" {
  expect units_of("me|\u{301}", units: "m e é") fails :not_a_unit("\u{301}")
  expect units_of("me\u{301}|e", units: "m e é") == "m é e"
  expect units_of("\u{1100}|\u{1161}", units: "\u{1100} \u{1161}") fails :bar_changes_a_letter
}

test "capitals, curled apostrophes and loose accents don't hide a unit" {
  expect units_of(each("Nyama", "NYAMA", "nYama")) == "ny a m a"
  expect units_of(each("ng’a", "ng‘a", "ngʼa")) == "ng' a"
  expect units_of("Ŋe\u{301}") == "ŋ é"
}

test "a word with anything but the language's units is refused" {
  expect units_of("max") fails :not_a_unit("x")
  expect units_of("mañ") fails :not_a_unit("ñ")
  expect units_of("n\u{200b}ya") fails :not_a_unit("\u{200b}")
  expect units_of(each("", "|")) fails :no_letters
}

type Letter = a | n | y

test "any word of known letters is split, with each ny whole" (letters: List<Letter>) {
  written = "a" + letters.first_items(20).map(letter => letter.name).join("")
  word = alphabet_of("a n y ny").read_word(written)
  expect word.units.join("") == written
  expect word.units.count(unit => unit == "ny") == written.count("ny")
}

test "an accent is never a sound apart from its letter" {
  letter = each("e", "ɛ", "ɨ", "ŋ", "ny")
  for code in 0x300..0x34f {
    accent = Char.of(u32(code)) else panic("each of these codes is a character")
    marked = "{letter}{accent}"
    expect units_of(marked, units: "{letter} {accent}") fails :not_a_sound
    expect alphabet_of("{letter} {marked}").read_word(marked).units.size == 1
  }
}

test "no combining mark hides a group, on either of its letters" {
  ranges = unicode.category_ranges("M") else panic("M is the category of marks")
  for range in ranges.chunks(2) {
    for code in range[0]..=range[1] {
      mark = Char.of(u32(code)) else panic("each of these codes is a character")
      if unicode.is_default_ignorable(mark) { continue }  // These can't be in a unit at all.
      units = "a a{mark} aa"
      expect units_of("a{mark}a", units) fails _
      expect units_of("aa{mark}", units) fails _
      expect alphabet_of(units).read_word("a{mark}|a|a{mark}").units.size == 3
    }
  }
}

test "an accent on the letter before a group is no part of that group" {
  expect units_of("ɛ\u{301}nyá", units: "á ɛ\u{301} n y ny") == "ɛ\u{301} ny á"
}

test "a group isn't found in parts of characters" {
  expect units_of("가나", units: "가 나 가\u{1102}") == "가 나"
}
