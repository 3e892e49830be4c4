import ./samples { long_a, longest_sentence }

fn words_of(text: Str) -> List<Text> { parse(text).words.map(word => word.units.join("|")) }

fn mistakes_of(file: Str) -> List<Text> {
  _ = parse(file) catch e {
    return e.all.map(mistake => "{mistake.line_number}: {mistake.advice}")
  }

  []
}

// Reads `lines` as what follows a first line of units.
fn mistakes_in(lines: Str, units: Str = "a o m n y nn ny") -> List<Text> {
  mistakes_of("units: {units}\n{lines}")
}

test "a file may have comments, blank lines, capitals and what Windows adds" {
  language = parse("\u{feff}# Test\r\nUnits: a NY\r\n\r\nLesson 2: Ny  # new\r\nlesson 3:\r\n")
  expect language.lessons == [Lesson { number: 2, units: ["ny"] }, Lesson { number: 3, units: [] }]
}

test "a group applies to the words above it too" {
  expect words_of("units: a n y\nwords: nya\nunits: ny") == ["ny|a"]
}

test "words are kept once, shortest first, and otherwise in the educator's order" {
  expect words_of("units: a m n\nwords: mama na\nwords: ma Na") == ["n|a", "m|a", "m|a|m|a"]
}

test "a sentence is dropped if it would be sent as the very same text as an earlier one" {
  written = ["Ma ma.", "Ma.", "Ma   m|a.", "ma ma.", "Ma ma!", "Ma ma."]
  language = parse("units: a m\nsentence: {written.join("\nsentence: ")}")
  expect language.sentences.map(sentence => sentence.text) == ["Ma ma.", "Ma.", "ma ma.", "Ma ma!"]
}

test "every line with a mistake is reported" {
  expect mistakes_in("words: max\nwords: nnyo\nlesson 1: ng\nlesson 0: a\nmama\nword: ma") == [
    "2: 'max' has 'x', which isn't listed under units",
    "3: 'nnyo' has groups that overlap in 'nny': list it as a unit, or add a bar",
    "4: 'ng' isn't listed under units",
    "5: '0' isn't a lesson's number",
    "6: start the line with a heading, such as 'words:'",
    "7: start the line with a heading, such as 'words:'",
  ]
}

test "a slip that would make a sound count as taught is refused" {
  expect mistakes_in("units: ng, mb")
    == ["2: 'ng,' can't be a unit: use letters, with spaces between units"]
  expect mistakes_in("lesson 1: a\nlesson 1: ny") == ["3: there's already a lesson 1"]
  expect mistakes_in("words: man|ya\nwords: Manya")
    == ["3: 'Manya' was split as m|a|n|y|a before: use the same bars"]
}

test "a sentence keeps its capitals and punctuation, and loses its bars" {
  sentence = parse("units: a m n y ny\nsentence:  “Man|ya,  nya !”").sentences[0]
  expect sentence.text == "“Manya, nya !”"
  expect sentence.words.map(word => word.units.join("|")) == ["m|a|n|y|a", "ny|a"]
}

test "nothing in a sentence escapes being checked" {
  expect mistakes_in("sentence: Ma 2.\nsentence: Ma,ma\nsentence: ...") == [
    "2: '2' has '2', which isn't listed under units",
    "3: 'Ma,ma' has ',', which isn't listed under units",
    "4: the sentence has no words",
  ]
}

test "a sentence or a sight word can't split a spelling another way" {
  expect mistakes_in("lesson 1:\nwords: nya\nsentence: Ma n|ya.\nsight 1: n|ya") == [
    "4: 'nya' was split as ny|a before: use the same bars",
    "5: 'nya' was split as ny|a before: use the same bars",
  ]
}

test "a sight word belongs to a lesson" {
  expect mistakes_in("lesson 1: a\nsight 2: ma") == ["3: there's no lesson 2 above this line"]
}

test "what's too long to send is refused, and not cut" {
  expect mistakes_in("words: {long_a}\nsentence: {longest_sentence}").is_empty()
  expect mistakes_in("words: {long_a}m\nsentence: {longest_sentence}.") == [
    "2: '{long_a}m' is too long for a reply: the most is 32 bytes",
    "3: the sentence is too long for a reply: the most is 128 bytes",
  ]
}

test "a typed form can't stand for two sounds" {
  expect mistakes_in("typed ny: nn\ntyped q: ny\ntyped q: nn")
    == ["2: 'ny' already names a sound", "4: 'q' already names a sound"]
}

test "a typed form has to stand for a unit, and capitals don't make it a new one" {
  expect mistakes_in("units: n'\ntyped q: ŋ\ntyped N’: ny")
    == ["3: 'ŋ' isn't listed under units", "4: 'n’' already names a sound"]
}

test "a group is kept whole however the educator typed it in the alphabet" {
  expect words_of("units: n g ' é NG’ e\u{301}e\u{301}\nwords: ng'éé") == ["ng'|éé"]
  expect words_of("units: a ŋ ŋ\u{301}\nwords: ŋ\u{301}a") == ["ŋ\u{301}|a"]
  expect mistakes_in("units: ' ŋ\ntyped N’: Ŋ\nwords: n'a")
    == ["4: 'n'a' has 'n'', which is how a sound is typed: write that sound's unit, or add a bar"]
}

test "a typed form in a word isn't taken for its letters, wherever its line is" {
  advice = "has 'ng'', which is how a sound is typed: write that sound's unit, or add a bar"
  expect mistakes_in("words: ang'oma\ntyped ng': ŋ\nunits: g ng ŋ '") == ["2: 'ang'oma' {advice}"]
  expect mistakes_in("units: g ŋ '\ntyped ng': ŋ\nlesson 1:\nsight 1: ng'a\nsentence: NG’A!")
    == ["5: 'ng'a' {advice}", "6: 'NG’A' {advice}"]
}

test "a typed form's letters may be parted by a bar, or be inside a unit" {
  expect words_of("units: a n g ng ŋ '\ntyped ng': ŋ\nwords: ng|'a ŋa") == ["ŋ|a", "ng|'|a"]
  expect words_of("units: a ŋ ngw\ntyped ng: ŋ\nwords: ngwa") == ["ngw|a"]
}

test "a comment ends at a carriage return, and doesn't hide the group below it" {
  expect words_of("units: a n y\n# Groups\runits: ny\nwords: nya") == ["ny|a"]
}

// The mandatory breaks of Unicode's line breaking algorithm.
const line_endings: [Str; 8] = [
  "\n",
  "\r\n",
  "\r",
  "\u{b}",
  "\u{c}",
  "\u{85}",
  "\u{2028}",
  "\u{2029}",
]

type Ending = Int where 0 <= it < 8

test "a file means the same however each of its lines ends" (endings: [Ending; 9]) {
  lines: [Str; 9] = [
    "# Letters",
    "units: a m n y ŋ  # and groups",
    "units: ny",
    "typed ng: ŋ",
    "lesson 1: a m",
    "sight 1: na",
    "words: nyama",
    "sentence: Mama.",
    "sentence: Na mama.",
  ]
  var file = ""
  for at, line in lines { file.add(line + line_endings[endings[at]]) }

  (language, expected) = (parse(file), parse(lines.join("\n")))
  expect language.alphabet == expected.alphabet and language.lessons == expected.lessons
  expect words_of(file) == ["ny|a|m|a"]
  expect language.sentences.map(sentence => sentence.text) == ["Mama.", "Na mama."]
  expect mistakes_in(file + "mama") == ["11: start the line with a heading, such as 'words:'"]
}

test "a stray mark can't keep a typed form or a group from being found in words" {
  line = each("typed ng',: ŋ", "typed \"ng'\": ŋ", "typed ng'\u{200b}: ŋ", "units: ng'\u{fe0f}")
  expect words_of("units: a n g ŋ '\n{line}\nwords: ng'a") fails Mistakes { .. }
}

test "a typed form may use a keypad's digits and signs" {
  expect mistakes_in("typed n*: ny\ntyped n+: ny\ntyped 09: nn\ntyped q/x: nn")
    == ["5: 'q/x' can't be a typed form: use letters, digits, * or +, and a line for each form"]
}

test "a group that's listed with a saltillo is found in a word with an apostrophe" {
  expect words_of("units: a ng ' ng\u{a78c}\nwords: ng'a") == ["ng'|a"]
}

test "an educator is told to list an accent with its letter" {
  expect mistakes_in("units: ɛ \u{301}\nwords: mɛ\u{301}") == [
    "2: '\u{301}' isn't a sound: list a letter together with its accent or marks",
    "3: 'mɛ\u{301}' has a loose accent: list it with its letter under units, and put no bar between them",
  ]
}

fn hidden_group(word: Str, letters: Str, group: Str) -> Text {
  "'{word}' has '{group}' if accents are ignored: list '{letters}' as a unit, as you wrote it, "
    + "or part the letters with a bar"
}

test "a tone mark can't hide a long vowel, in any kind of word" {
  (word, letters) = each(("máama", "áa"), ("ma\u{301}ama", "áa"), ("maáma", "aá"))
  heading = each("words", "sight 1", "sentence")
  lines = "lesson 1: a á m l\nlesson 2: aa\n{heading}: mála {word}"
  expect mistakes_in(lines, units: "a á aa m l") == ["4: {hidden_group(word, letters, "aa")}"]
}

test "a tone mark can't hide a group of consonants or a typed form" {
  expect mistakes_in("lesson 1: a n ń y\nwords: ana\nsentence: Ńya ana.", units: "a n ń y ny")
    == ["4: {hidden_group("Ńya", "ńy", "ny")}"]
  expect mistakes_in("typed ng': ŋ\nlesson 1: a n ń g '\nwords: ańg'a", units: "a n ń g ' ŋ")
    == ["4: {hidden_group("ańg'a", "ńg'", "ng'")}"]
}

test "a group that's only listed with an accent is a group without it too" {
  expect mistakes_in("lesson 1: a á m\nwords: maáma\nwords: maama", units: "a á áa m")
    == ["3: {hidden_group("maáma", "aá", "áa")}", "4: {hidden_group("maama", "aa", "áa")}"]
}

test "ɛ́ is ɛ with an accent, but ɛ isn't e" {
  units = "ɛ ɛ\u{301} ɛɛ e ee m"
  lesson = "lesson 1: ɛ ɛ\u{301} e m"
  expect mistakes_in("{lesson}\nwords: mɛ\u{301}ɛ\nwords: mɛɛ\u{301}", units) == [
    "3: {hidden_group("mɛ\u{301}ɛ", "ɛ\u{301}ɛ", "ɛɛ")}",
    "4: {hidden_group("mɛɛ\u{301}", "ɛɛ\u{301}", "ɛɛ")}",
  ]
  expect words_of("units: {units}\n{lesson}\nwords: meɛ") == ["m|e|ɛ"]
}

test "an educator is told all the letters that she has to list" {
  units = "a á o n ń y aa nn ny nny"
  expect mistakes_in("words: ńnyo\nwords: náaa", units)
    == ["2: {hidden_group("ńnyo", "ńny", "nny")}", "3: {hidden_group("náaa", "áaa", "aa")}"]
  expect words_of("units: {units} ńny áaa\nwords: ńnyo náaa") == ["ńny|o", "n|áaa"]
}

const quote_advice = "single quotes look like apostrophes: use double quotes"

test "a sentence with single quotes is refused, whatever else they'd make wrong" {
  for sentence in ["Ana ‘gang’.", "Ana 'gang'.", "(‘Ana gang’)"] {
    expect mistakes_of("{samples.with_two_ngs}\nsentence: {sentence}") == ["4: {quote_advice}"]
  }

  for sentence in ["Taata ‘ne’ maama.", "‘Maama alima.’"] {
    expect mistakes_of(samples.shipped_with("sentence: {sentence}")) == ["61: {quote_advice}"]
  }

  expect mistakes_in("sentence: Ma ‘ma’.", units: "a m") == ["2: {quote_advice}"]
}

const heading_advice = "the sentence has a heading such as 'words:' in it: start a new line there"

test "a sentence that has swallowed the next line is refused" {
  sentences = [
    "Maama ne taata. words: lima",
    "Maama alima. Sentence : Taata alima.",
    "Maama alima. typed ni: ny",
  ]
  for sentence in sentences {
    expect mistakes_of(samples.shipped_with("sentence: {sentence}")) == ["61: {heading_advice}"]
  }

  lines = "lesson 1: a n y\nwords: nya\nsentence: Ana. units: ny"
  expect mistakes_in(lines, units: "a i u n y s t") == ["4: {heading_advice}"]
}

// These can spell every heading, so none is refused just for its letters.
const english = "a b c d e f g h i j k l m n o p q r s t u v w x y z é ' -"

test "a lost break between any two kinds of line is noticed" {
  lines = [
    "units: ny",
    "typed ni: n",
    "typed n': n",
    "lesson 2: a",
    "lesson 3:",
    "sight 1: na",
    "words: ana",
    "words:",
    "sentence: Ana.",
    "sentence: Ana: “Na!”",
  ]
  expect mistakes_in("lesson 1:\n{lines.join("\n")}", english).is_empty()
  for first in lines {
    for second in lines {
      for gap in ["", " ", "\t", "\u{a0}"] {
        for swallowed in ["{second}", second.upper_ascii(), second.replace(":", "{gap}{gap}:")] {
          mistakes = mistakes_in("lesson 1:\n{first}{gap}{swallowed}", english)
          expect mistakes.size == 1 and mistakes[0].starts_with("3: ")
        }
      }
    }
  }
}

test "a heading is found anywhere in a sentence, before the mistakes that follow from it" {
  headings = ["units", "WORDS", "Sentence ", "|wor|ds", "Typed ng'", "typed\t3 ", "typed n*"]
  for start in ["", "Ana ", "Ana.", "Ana: (", "Ana:"] {
    for heading in headings {
      for end in ["", "ana", " ‘ana’", " ana".repeat(40)] {
        expect mistakes_in("sentence:{start}{heading}:{end}", english) == ["2: {heading_advice}"]
      }
    }
  }
}

test "what's only like a heading may be in a sentence" {
  other_words = ["swords", "s|words", "e\u{301}words", "n'units", "sub-units", "sentences", "sight"]
  other_shapes = ["", "words.", "“words”", "words a", "typed", "typed, a", "typed a a", "untyped a"]
  for start in ["", "Ana ", "Ana: ("] {
    for others in [other_words[..], other_shapes[..]] {
      for other in others {
        expect mistakes_in("sentence:{start}{other}: words", english).is_empty()
      }
    }
  }
}

const comment_advice = "to write a comment, start the line with # or put a space on each side of it"

test "a # that would cut a sentence or a word short is refused" {
  lines = ["sentence: Taata #1 alima.", "words: mat#ama", "words: mata# new"]
  for line in lines {
    expect mistakes_of(samples.shipped_with(line)) == ["61: {comment_advice}"]
  }

  expect mistakes_of(samples.shipped_with(lines.join("\n")))
    == ["61: {comment_advice}", "62: {comment_advice}", "63: {comment_advice}"]
}

// All that a file says, if it has this line.
fn meaning_of(line: Str) -> (Alphabet, List<Lesson>, List<Text>) {
  language = parse("units: a m ŋ\nlesson 1:\n{line}")
  words = language.words.map(word => "{word.text}")
  (language.alphabet, language.lessons, words + language.sentences.map(each => "{each.text}"))
}

test "a # anywhere in any kind of line is refused, unless it stands apart as a comment" {
  lines = [
    "units: aa mm", "typed ng: ŋ", "lesson 2: a m", "sight 1: ma ŋa", "words: ma ŋa",
    "sentence: Ma ŋa.",
  ]
  for space in " \t\u{a0}\u{2003}\u{3000}".chars {
    for plain in lines {
      line = " {plain.replace(" ", "  ")} ".replace(" ", "{space}")
      for at in 0..=line.size {
        start = line.slice(0, at) else continue
        end = line[at..]
        is_first = start.char_list().all(c => c == space)
        is_apart = start.ends_with("{space}") and (end.is_empty() or end.starts_with("{space}"))
        mistakes = mistakes_in("lesson 1:\n{start}#{end}", units: "a m ŋ")
        if is_first or is_apart {
          expect mistakes == mistakes_in("lesson 1:\n{start}", units: "a m ŋ")
          if mistakes.is_empty() { expect meaning_of("{start}#{end}") == meaning_of(start) }
        } else {
          expect mistakes == ["3: {comment_advice}"]
        }
      }
    }
  }
}

test "a stray # is listed after the alphabet's mistakes, whatever kind of line it's on" {
  file = "words: x\nunits: a 3#\ntyped q: z#\ntyped r: z\nunits: 4\nwords: y"
  expect mistakes_of(file) == [
    "5: '4' can't be a unit: use letters, with spaces between units",
    "4: 'z' isn't listed under units",
    "1: 'x' has 'x', which isn't listed under units",
    "2: {comment_advice}",
    "3: {comment_advice}",
    "6: 'y' has 'y', which isn't listed under units",
  ]
}
