test "only these marks may stand beside a word without being taught" {
  var alphabet = Alphabet(), marks = ""
  alphabet.add("a")
  for code in 0..0x2100 {
    c = Char.of(u32(code)) else panic("each of these codes is a character")
    if c.is_space() or c is '|' { continue }
    sentence = Sentence.read(alphabet, "{c}a{c}") catch _ { continue }
    expect sentence.text == "{c}a{c}"
    if sentence.words[0].text == "a" { marks.push_char(c) }
  }

  expect marks == "!\"(),.:;?“”…"
}

fn starred(written: Str, known: Str = "a m") -> Text {
  var alphabet = Alphabet()
  for unit in "a m l o n y ny ŋ é ' -".words() { alphabet.add(unit) }
  lesson = lessons.Lesson { number: 1, units: known.words().map(unit => copy unit) }
  class = Class.after([lesson], [lessons.LessonRange { first: 1, last: 1 }])
  Sentence.read(alphabet, written).starred_for(class).text
}

test "a star comes straight after its word, every time" {
  expect starred(`"Lo, ma (lo)… LO!"`) == `"Lo*, ma (lo*)… LO*!"`
  expect starred("lo ma lo") == "lo* ma lo*"
  expect starred("… “ lo ” ma ! lo ?") == "… “ lo* ” ma ! lo* ?"
  expect starred("Malo ma loma 'ma' ma-ma") == "Malo* ma loma* 'ma'* ma-ma*"
}

test "bars, spaces and how a letter was typed don't move a star" {
  expect starred("  “|N|ya|,\u{a0} m|a  Ŋa E\u{301} m’a”") == "“Nya*, ma Ŋa* E\u{301}* m’a*”"
}

test "a word has no star once all of its units are known" {
  expect starred("Ma lo.", known: each("a m l", "a m o")) == "Ma lo*."
  expect starred("Ma lo.", known: "a m l o") == "Ma lo."
  expect starred("Nya man|ya.", known: "a m n y") == "Nya* manya."
}
