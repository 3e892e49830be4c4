test "only these marks may stand beside a word without being taught" {
  var alphabet = Alphabet(), marks = ""
  alphabet.add("a")
  for code in 0..0x2100 {
    c = Char.of(u32(code)) else panic("each of these codes is a character")
    if c.is_space() or c is '|' { continue }
    sentence = Sentence.read(alphabet, "{c}a{c}") catch _ { continue }
    expect sentence.text == "{c}a{c}"
    if sentence.words[0].text == "a" { marks.push_char(c) }
  }

  expect marks == "!\"(),.:;?“”…"
}
