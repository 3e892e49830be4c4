import random
import ./helpers { ask, languages_of }
import ./protocol { reply_to }
import ./reply { of_refusal }
import ./samples { readme_exercise }

// ---- Reading a request's fields ----

test "a request may have the capitals and spaces that a phone adds" {
  plain = parse_request("lug 1-3,5 ny")
  expect plain?.language == "lug" and plain?.sound == "ny"
  expect parse_request(each("Lug 1-3, 5 NY", " lug\u{a0}1-3,5   ny ")) == plain
}

test "a request needs a language, lessons and a sound" {
  expect ask(each("help", "lug ny", "lug 1-3", "lug ny 1-3", "lug 1-3 n y"))
    == of_refusal(:malformed)
}

test "a page may be asked for as a phone would write it" {
  expect ask(each("lug 1-8 ny page 2", "Lug 1 – 7, 8 ny  PAGE 02 …")) == "Pairs: menya/manya"
}

test "what follows the sound is never guessed at" {
  end = each(
    "ny page",
    "ny page 0",
    "ny page -1",
    "ny page +1",
    "ny 2",
    "ny page2",
    "ny page 1 page 2",
    "page 2",
    "ny new new",
    "ny page new 2",
    "ny new page 2 new",
    "ny more",
  )
  expect ask("lug 1-8 {end}") == "Sorry: send language, lessons and sound, as in lug 1-8 ny"
}

test "a sound may be typed like an option or a number" {
  expect ask("x 1-2 new", samples.with_typed_new) == "Words: ma mala\nSentence: Ma mala."
  expect ask("x 1-2 new new", samples.with_typed_new) == "Words: mala\nSentence: Ma mala."

  sound = each("new", "page", "3")
  plain = parse_request("x 1 - 2 {sound}") else panic("that's a request")
  expect parse_request("x 1 - 2 {sound} page 3")
    == Request { ..plain, options: Options { page: 3 } }
  expect parse_request("x 1 - 2 {sound} {each("new page 3", "page 3 new")}")
    == Request { ..plain, options: Options { page: 3, only_new: true } }

  // This could also be lesson 1, the sound -3 and an option.
  expect parse_request("x 1 -3 new") == parse_request("x 1-3 new")
}

// ---- A phone's dashes and closing marks ----

table Dash | text: Str {
  hyphen   | "-"
  en       | "–"
  em       | "—"
}

table EndMark    | text: Str {
  full_stop      | "."
  question       | "?"
  exclamation    | "!"
  ellipsis       | "…"
  space          | " "
  no_break_space | "\u{a0}"
}

fn ending(marks: [EndMark]) -> Text { marks.map(mark => mark.text).join("") }

test "a request covers just the lessons that it names" (
  first: LessonRange,
  rest: List<LessonRange>,
  is_spaced: Bool,
  dashes: [Dash; 2],
  marks: List<EndMark>,
) {
  covered = [first] + rest
  gap = if is_spaced { " " } else { "" }
  named = covered.map(range => if range.first == range.last {
    "{range.first}"
  } else {
    "{range.first}{gap}{dashes[range.first % 2].text}{gap}{range.last}"
  })

  expect parse_request("lug {named.join(",{gap}")} ny{ending(marks)}")
    == Request { language: "lug", covered, sound: "ny" }
}

test "only four marks are ignored after a sound, and only the lessons' dashes are hyphens" {
  var ignored = "", dashes = ""
  for code in 0..0x2300 {
    c = Char.of(u32(code)) else panic("each of these codes is a character")
    if c.is_space() { continue }
    if parse_request("lug 1 ny{c}")?.sound == "ny" { ignored.push_char(c) }
    if parse_request("lug 1{c}8 ny") == parse_request("lug 1-8 ny") { dashes.push_char(c) }
  }

  expect ignored == "!.?…" and dashes == "-–—"

  mark = each(".", "?", "!", "–", "—")
  request = parse_request("{mark}a{mark} 1 {mark}n{mark}y")
  expect request?.language == "{mark}a{mark}" and request?.sound == "{mark}n{mark}y"
  expect parse_request("lug 1-8{mark} ny") is none
}

test "a phone's punctuation doesn't spoil a request" {
  request =
    each("Lug 1-8 ny.", "lug 1-8 ny ?!", "lug 1–8 ny", "lug 1—3, 4 – 8 ny...", "lug 1-8 ny…")
  expect ask(request) == readme_exercise
}

test "a request with punctuation is refused for the true reason" {
  expect ask("lug 1–7 ny.")
    == "Sorry: those lessons don't teach that sound. Name all lessons covered, as in 1-8"
  expect ask("lug 1-8 n.y") == "Sorry: that language has no such sound"
  expect ask(each("lug 1-8 .", ".")) == "Sorry: send language, lessons and sound, as in lug 1-8 ny"
}

test "a teacher may add page 2 after her full stop" {
  for request in ["Lug 1-8 ny. page 2", "lug 1-8 ny… page 2.", "lug 1-8 ny ? ! page 2"] {
    expect ask(request) == "Pairs: menya/manya"
  }

  for request in ["lug 1-11 a new. page 2", "lug 1-11 a. page 2! new"] {
    expect ask(request) == "Sentence: Ente enywa amazzi."
  }

  expect ask("lug 1-7 ny. page 2")
    == "Sorry: those lessons don't teach that sound. Name all lessons covered, as in 1-8"
}

test "marks change nothing wherever a request could have ended" (marks: [List<EndMark>; 3]) {
  for sound in ["ny", "new", "page", "3", "-3"] {
    for options in [["page 2", ""], ["page 2", "new"], ["new", "page 2"]] {
      // That's lessons 1-3, and the sound new.
      if sound == "-3" and options[0] == "new" { continue }
      plain = parse_request("x 1 {sound} {options.join(" ")}") else panic("that's a request")
      expect plain.sound == sound
      marked =
        "{sound}{ending(marks[0])} {options[0]}{ending(marks[1])} {options[1]}{ending(marks[2])}"
      expect parse_request("x 1 {marked}") == plain
    }
  }
}

test "a mark isn't ignored where the request couldn't have ended, and isn't a space" {
  malformed = [
    "lug 1-8 ny.page 2",
    "lug 1-8 ny .page 2",
    "lug 1-8 ny page 2 !new",
    "lug 1-8 ny page. 2",
    "lug 1-8 ny page . 2",
    "lug 1-8 ny page 1.2",
    "lug 1-8. ny",
    "lug 1-8 . ny",
    "lug 1-8 . . page 2",
  ]
  for request in malformed {
    expect ask(request) == "Sorry: send language, lessons and sound, as in lug 1-8 ny"
  }

  for request in [
    "lug 1-8 n.y page 2", "lug 1-8 ny, page 2", "lug 1-8 . page 2", "lug 1-8 ?! new",
  ] {
    expect ask(request) == "Sorry: that language has no such sound"
  }
}

// Tries every way to end a request with five of these. Some can be read in two ways, as x 1 -2 new
// can.
test "any request that gets More gets page 2 once that's added" {
  file = """
    units: a m
    typed new: m
    typed 2: m
    typed -2: m
    lesson 1: a m
    lesson 2:
    sentence: Ma.
    sentence: Mama.
    """
  languages = languages_of(file)
  pieces = ["", " ", ".", ",", " m", " new", " 2", " -2"]
  var followed = 0
  for code in 0..1 << 15 {
    request = "x 1" + List.filled_by(5, at => pieces[(code >> (3 * at)) & 7]).join("")
    if reply_to(languages, request) != "Sentence: Ma.\nMore" { continue }
    expect reply_to(languages, "{request} page 2") == "Sentence: Mama."
    followed += 1
  }

  expect followed > 1000
}

test "marks at the end don't change which datagrams get a reply" (marks: List<EndMark>) {
  end = ending(marks)
  for line in [".", "?", "!", "…", "Sorry:."] { expect reply_to(Map(), line + end) is not none }
  for line in ["Sorry: .", "Words: !", "lug 1 m\t.", "lug 1 m.\n?"] {
    expect reply_to(Map(), line + end) is none
  }
}

// ---- Datagrams that get no reply, and invisible characters ----

test "noise and refusals get no reply" {
  expect reply_to(Map(), each("", " \r\n", "\0\u{1}\0\0", "two\nlines", "Sorry: no")) is none
  expect reply_to(Map(), [0xff, 0xfe]) is none
}

test "an invisible character doesn't spoil a request" {
  requests = [
    "\u{feff}lug 1-8 ny",
    "\u{200e}lug 1-8 ny",
    "lug 1-8 ny\u{200b}",
    "lug 1-8 n\u{200b}y",
    "lug \u{202a}1-8\u{202c} ny",
  ]
  for request in requests { expect ask(request) == readme_exercise }
  expect ask("lug 1-8 ny.\u{200b} page 2") == "Pairs: menya/manya"
}

test "an invisible character doesn't earn a reply, and a control character isn't ignored" {
  for noise in ["\u{200b}", "\u{feff}Sorry: no such language here", "lug 1-8 ny\0"] {
    expect ask(noise) is none
  }
}

fn all_invisible() -> List<Char> {
  List
    .filled_by(0x110000, code => code)
    .filter_map(code => Char.of(u32(code)))
    .filter(unicode.is_default_ignorable)
}

// Some get an exercise, some a refusal, and some no reply.
const varied_datagrams: List<Text> = [
  "X 1 – 2 E\u{301}. new page 01 !\r\n",
  " x 1 ny",
  "x 1 n y",
  "x 1 ny.page 2",
  "y 1 a",
  "x 1\ta",
  "Words: nya",
  "Sorry: ",
  " ",
  "",
]

test "no invisible character changes a reply, wherever it is" (seed: Int) {
  set_time_limit(120s)
  var rng = random.new(seed)
  file = "units: a e é n y ny\nlesson 1: a ny\nlesson 2: é\nwords: nya nyé"
  languages = languages_of(file)
  for invisible in all_invisible() {
    plain = varied_datagrams[rng.below(varied_datagrams.size)]
    var chars = plain.char_list()
    for _ in 0..rng.between(1, 3) { chars.insert(rng.between(0, chars.size), invisible) }
    expect reply_to(languages, chars.map(c => "{c}").join("")) == reply_to(languages, plain)
  }
}
