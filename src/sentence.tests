import random
import ./helpers { alphabet_of }
import ./samples { apostrophes }

test "only these marks may stand beside a word without being taught" {
  alphabet = alphabet_of("a")
  var marks = ""
  for code in 0..0x2100 {
    c = Char.of(u32(code)) else panic("each of these codes is a character")
    if c.is_space() or c is '|' { continue }
    sentence = Sentence.read(alphabet, "{c}a{c}") catch _ { continue }
    expect sentence.text == "{c}a{c}"
    if sentence.words[0].text == "a" { marks.push_char(c) }
  }

  expect marks == "!\"(),.:;?“”…"
}

fn starred(written: Str, known: Str = "a m") -> Text {
  alphabet = alphabet_of("a m l o n y ny ŋ é ' -")
  lesson = lessons.Lesson { number: 1, units: known.words().map(unit => copy unit) }
  class = Class.after([lesson], [lessons.LessonRange { first: 1, last: 1 }])
  Sentence.read(alphabet, written).starred_for(class).text
}

test "a star comes straight after its word, every time" {
  expect starred(`"Lo, ma (lo)… LO!"`) == `"Lo*, ma (lo*)… LO*!"`
  expect starred("lo ma lo") == "lo* ma lo*"
  expect starred("… “ lo ” ma ! lo ?") == "… “ lo* ” ma ! lo* ?"
  expect starred("Malo ma loma ma' 'ma ma-ma") == "Malo* ma loma* ma'* 'ma* ma-ma*"
}

test "bars, spaces and how a letter was typed don't move a star" {
  expect starred("  “|N|ya|,\u{a0} m|a  Ŋa E\u{301} m’a”") == "“Nya*, ma Ŋa* E\u{301}* m’a*”"
}

test "a word has no star once all of its units are known" {
  expect starred("Ma lo.", known: each("a m l", "a m o")) == "Ma lo*."
  expect starred("Ma lo.", known: "a m l o") == "Ma lo."
  expect starred("Nya man|ya.", known: "a m n y") == "Nya* manya."
}

// Any other refusal fails the test.
fn is_refused_for_quotes(alphabet: Alphabet, written: Str) -> Bool {
  _ = Sentence.read(alphabet, written) catch e {
    if e.advice().contains("use double quotes") { return true }
    fail e
  }

  false
}

fn sounds_of(alphabet: Alphabet, written: Str) -> List<spelling.Spelling> {
  Sentence.read(alphabet, written).words.map(word => word.units)
}

test "quotes around any words either leave their sounds alone or are refused" (seed: Int) {
  var rng = random.new(seed)
  alphabet = alphabet_of("a g n ng ng' '")
  words = rng.sample(["Ana", "gang", "gang'", "(n'a)", "gang,", "|ang|…"], 4)
  start = rng.below(4)
  end = rng.between(start + 1, 4)
  parts = [words[..start].join(" "), words[start..end].join(" "), words[end..].join(" ")]
  for gap in ["", " "] {
    quoted = "{parts[0]} “{gap}{parts[1]}{gap}” {parts[2]}"
    expect sounds_of(alphabet, quoted) == sounds_of(alphabet, words.join(" "))
    for opening in apostrophes.chars {
      for closing in apostrophes.chars {
        written = quoted.replace("“", "{opening}").replace("”", "{closing}")
        expect is_refused_for_quotes(alphabet, written)
      }
    }
  }
}

// What each word does in a language that lists 'b, 'ny and ng'.
table Shape      | text: Str | opens: Bool | closes: Bool {
  plain          | "Ana"     | false       | false
  inside         | "n'a"     | false       | false
  first          | "'na"     | true        | false
  after_marks    | "“('na"   | true        | false
  after_bar      | "|'na"    | true        | false
  group          | "('Ba"    | false       | false
  long_group     | "|'nya"   | false       | false
  parted_group   | "'|ba"    | true        | false
  last           | "ana'"    | false       | true
  last_in_group  | "gang'."  | false       | true
  before_bar     | "ana'|,"  | false       | true
  both           | "'na'"    | true        | true
  both_in_groups | "'bang'"  | false       | true
  alone          | "'"       | true        | true
}

test "a sentence is refused just when a word opens a quote, and it or a later one closes it" {
  alphabet = alphabet_of("a b g n y ng' ' 'b 'ny")
  for first in Shape.all {
    for second in Shape.all {
      is_quoted =
        (first.opens and first.closes) or ((first.opens or second.opens) and second.closes)
      for apostrophe in apostrophes.chars {
        for gap in [" ", " ana ! "] {
          written = "{first.text}{gap}{second.text}".replace("'", "{apostrophe}")
          expect is_refused_for_quotes(alphabet, written) == is_quoted
        }
      }
    }
  }
}
