import random
import ./helpers { ask, languages_of }
import ./language_file
import ./reply { of_refusal }
import ./samples { apostrophes, readme_exercise, small_course }

// ---- Reading a request's fields ----

test "a request may have the capitals and spaces that a phone adds" {
  plain = parse_request("lug 1-3,5 ny")
  expect plain?.language == "lug" and plain?.sound == "ny"
  expect parse_request(each("Lug 1-3, 5 NY", " lug\u{a0}1-3,5   ny ")) == plain
}

test "a request needs a language, lessons and a sound" {
  expect ask(each("help", "lug ny", "lug 1-3", "lug ny 1-3", "lug 1-3 n y"))
    == of_refusal(:malformed)
}

test "a page may be asked for as a phone would write it" {
  expect ask(each("lug 1-8 ny page 2", "Lug 1 – 7, 8 ny  PAGE 02 …")) == "Pairs: menya/manya"
}

test "what follows the sound is never guessed at" {
  end = each(
    "ny page",
    "ny page 0",
    "ny page -1",
    "ny page +1",
    "ny 2",
    "ny page2",
    "ny page 1 page 2",
    "page 2",
    "ny new new",
    "ny page new 2",
    "ny new page 2 new",
    "ny more",
  )
  expect ask("lug 1-8 {end}") == "Sorry: send language, lessons and sound, as in lug 1-8 ny"
}

test "a sound may be typed like an option or a number" {
  expect ask("x 1-2 new", samples.with_typed_new) == "Words: ma mala\nSentence: Ma mala."
  expect ask("x 1-2 new new", samples.with_typed_new) == "Words: mala\nSentence: Ma mala."

  sound = each("new", "page", "3")
  plain = parse_request("x 1 - 2 {sound}") else panic("that's a request")
  expect parse_request("x 1 - 2 {sound} page 3")
    == Request { ..plain, options: Options { page: 3 } }
  expect parse_request("x 1 - 2 {sound} {each("new page 3", "page 3 new")}")
    == Request { ..plain, options: Options { page: 3, only_new: true } }

  // This could also be lesson 1, the sound -3 and an option.
  expect parse_request("x 1 -3 new") == parse_request("x 1-3 new")
}

// ---- A phone's dashes and closing marks ----

table Dash | text: Str {
  hyphen   | "-"
  en       | "–"
  em       | "—"
}

table EndMark    | text: Str {
  full_stop      | "."
  question       | "?"
  exclamation    | "!"
  ellipsis       | "…"
  space          | " "
  no_break_space | "\u{a0}"
}

fn ending(marks: [EndMark]) -> Text { marks.map(mark => mark.text).join("") }

test "a request covers just the lessons that it names" (
  first: LessonRange,
  rest: List<LessonRange>,
  is_spaced: Bool,
  dashes: [Dash; 2],
  marks: List<EndMark>,
) {
  covered = [first] + rest
  gap = if is_spaced { " " } else { "" }
  named = covered.map(range => if range.first == range.last {
    "{range.first}"
  } else {
    "{range.first}{gap}{dashes[range.first % 2].text}{gap}{range.last}"
  })

  expect parse_request("lug {named.join(",{gap}")} ny{ending(marks)}")
    == Request { language: "lug", covered, sound: "ny" }
}

test "only four marks are ignored after a sound, and only the lessons' dashes are hyphens" {
  var ignored = "", dashes = ""
  for code in 0..0x2300 {
    c = Char.of(u32(code)) else panic("each of these codes is a character")
    if c.is_space() { continue }
    if parse_request("lug 1 ny{c}")?.sound == "ny" { ignored.push_char(c) }
    if parse_request("lug 1{c}8 ny") == parse_request("lug 1-8 ny") { dashes.push_char(c) }
  }

  expect ignored == "!.?…" and dashes == "-–—"

  mark = each(".", "?", "!", "–", "—")
  request = parse_request("{mark}a{mark} 1 {mark}n{mark}y")
  expect request?.language == "{mark}a{mark}" and request?.sound == "{mark}n{mark}y"
  expect parse_request("lug 1-8{mark} ny") is none
}

test "a phone's punctuation doesn't spoil a request" {
  request =
    each("Lug 1-8 ny.", "lug 1-8 ny ?!", "lug 1–8 ny", "lug 1—3, 4 – 8 ny...", "lug 1-8 ny…")
  expect ask(request) == readme_exercise
}

test "a request with punctuation is refused for the true reason" {
  expect ask("lug 1–7 ny.")
    == "Sorry: those lessons don't teach that sound. Name all lessons covered, as in 1-8"
  expect ask("lug 1-8 n.y") == "Sorry: that language has no such sound"
  expect ask(each("lug 1-8 .", ".")) == "Sorry: send language, lessons and sound, as in lug 1-8 ny"
}

test "a teacher may add page 2 after her full stop" {
  for request in ["Lug 1-8 ny. page 2", "lug 1-8 ny… page 2.", "lug 1-8 ny ? ! page 2"] {
    expect ask(request) == "Pairs: menya/manya"
  }

  for request in ["lug 1-11 a new. page 2", "lug 1-11 a. page 2! new"] {
    expect ask(request) == "Sentence: Ente enywa amazzi."
  }

  expect ask("lug 1-7 ny. page 2")
    == "Sorry: those lessons don't teach that sound. Name all lessons covered, as in 1-8"
}

test "marks change nothing wherever a request could have ended" (marks: [List<EndMark>; 3]) {
  for sound in ["ny", "new", "page", "3", "-3"] {
    for options in [["page 2", ""], ["page 2", "new"], ["new", "page 2"]] {
      // That's lessons 1-3, and the sound new.
      if sound == "-3" and options[0] == "new" { continue }
      plain = parse_request("x 1 {sound} {options.join(" ")}") else panic("that's a request")
      expect plain.sound == sound
      marked =
        "{sound}{ending(marks[0])} {options[0]}{ending(marks[1])} {options[1]}{ending(marks[2])}"
      expect parse_request("x 1 {marked}") == plain
    }
  }
}

test "a mark isn't ignored where the request couldn't have ended, and isn't a space" {
  malformed = [
    "lug 1-8 ny.page 2",
    "lug 1-8 ny .page 2",
    "lug 1-8 ny page 2 !new",
    "lug 1-8 ny page. 2",
    "lug 1-8 ny page . 2",
    "lug 1-8 ny page 1.2",
    "lug 1-8. ny",
    "lug 1-8 . ny",
    "lug 1-8 . . page 2",
  ]
  for request in malformed {
    expect ask(request) == "Sorry: send language, lessons and sound, as in lug 1-8 ny"
  }

  for request in [
    "lug 1-8 n.y page 2", "lug 1-8 ny, page 2", "lug 1-8 . page 2", "lug 1-8 ?! new",
  ] {
    expect ask(request) == "Sorry: that language has no such sound"
  }
}

// Tries every way to end a request with five of these. Some can be read in two ways, as x 1 -2 new
// can.
test "any request that gets More gets page 2 once that's added" {
  file = """
    units: a m
    typed new: m
    typed 2: m
    typed -2: m
    lesson 1: a m
    lesson 2:
    sentence: Ma.
    sentence: Mama.
    """
  languages = languages_of(file)
  pieces = ["", " ", ".", ",", " m", " new", " 2", " -2"]
  var followed = 0
  for code in 0..1 << 15 {
    request = "x 1" + List.filled_by(5, at => pieces[(code >> (3 * at)) & 7]).join("")
    if reply_to(languages, request) != "Sentence: Ma.\nMore" { continue }
    expect reply_to(languages, "{request} page 2") == "Sentence: Mama."
    followed += 1
  }

  expect followed > 1000
}

test "marks at the end don't change which datagrams get a reply" (marks: List<EndMark>) {
  end = ending(marks)
  for line in [".", "?", "!", "…", "Sorry:."] { expect reply_to(Map(), line + end) is not none }
  for line in ["Sorry: .", "Words: !", "lug 1 m\t.", "lug 1 m.\n?"] {
    expect reply_to(Map(), line + end) is none
  }
}

// ---- Datagrams that get no reply, and invisible characters ----

test "noise and refusals get no reply" {
  expect reply_to(Map(), each("", " \r\n", "\0\u{1}\0\0", "two\nlines", "Sorry: no")) is none
  expect reply_to(Map(), [0xff, 0xfe]) is none
}

test "an invisible character doesn't spoil a request" {
  requests = [
    "\u{feff}lug 1-8 ny",
    "\u{200e}lug 1-8 ny",
    "lug 1-8 ny\u{200b}",
    "lug 1-8 n\u{200b}y",
    "lug \u{202a}1-8\u{202c} ny",
  ]
  for request in requests { expect ask(request) == readme_exercise }
  expect ask("lug 1-8 ny.\u{200b} page 2") == "Pairs: menya/manya"
}

test "an invisible character doesn't earn a reply, and a control character isn't ignored" {
  for noise in ["\u{200b}", "\u{feff}Sorry: no such language here", "lug 1-8 ny\0"] {
    expect ask(noise) is none
  }
}

fn all_invisible() -> List<Char> {
  List
    .filled_by(0x110000, code => code)
    .filter_map(code => Char.of(u32(code)))
    .filter(unicode.is_default_ignorable)
}

// Some get an exercise, some a refusal, and some no reply.
const varied_datagrams: List<Text> = [
  "X 1 – 2 E\u{301}. new page 01 !\r\n",
  " x 1 ny",
  "x 1 n y",
  "x 1 ny.page 2",
  "y 1 a",
  "x 1\ta",
  "Words: nya",
  "Sorry: ",
  " ",
  "",
]

test "no invisible character changes a reply, wherever it is" (seed: Int) {
  set_time_limit(120s)
  var rng = random.new(seed)
  file = "units: a e é n y ny\nlesson 1: a ny\nlesson 2: é\nwords: nya nyé"
  languages = languages_of(file)
  for invisible in all_invisible() {
    plain = varied_datagrams[rng.below(varied_datagrams.size)]
    var chars = plain.char_list()
    for _ in 0..rng.between(1, 3) { chars.insert(rng.between(0, chars.size), invisible) }
    expect reply_to(languages, chars.map(c => "{c}").join("")) == reply_to(languages, plain)
  }
}

// ---- Exercises ----

test "the shipped course gives README.md's example" { expect ask("lug 1-8 ny") == readme_exercise }

test "an exercise has a line for each of its parts" {
  expect ask("lug 1-5 ny", small_course)
    == "Words: nyama nyuma ennyama\nPairs: nyuma/luma nyama/nyuma\nSentence: Taata atema ennyama."
}

test "a sentence is sent even if no listed word is readable" {
  expect ask("lug 1-4 n", small_course) == "Sentence: Maama ne taata."
}

test "the shipped course's pairs differ in the sound itself wherever they can" {
  expect ask("lug 1-6 m")?.lines().get(1) == "Pairs: mala/bala mala/sala mala/yala"
}

test "the same lessons give the same exercise, however they're listed" {
  expect ask(each("lug 5,4,3,2,1 ny", "LUG 1-4, 2-5 Ny"), small_course)
    == ask("lug 1-5 ny", small_course)
}

test "a lesson that the file skips may be named, and teaches nothing" {
  file = "units: a m o\nlesson 1: a m\nlesson 3: o\nwords: ma mo"
  expect ask("lug 1-2 m", file) == "Words: ma"
  expect ask("lug 1-2 m new", file) == of_refusal(:nothing_new)
}

test "with its apostrophe typed in two ways, a word comes once and a sentence twice" {
  file = "units: a m '\nlesson 1: a m '\nwords: m’a m'a\nsentence: M'a.\nsentence: M’a."
  expect ask("x 1 m", file) == "Words: m’a\nSentence: M'a.\nMore"
  expect ask("x 1 m page 2", file) == "Sentence: M’a."
}

// ---- Refusals, and which comes first ----

test "a request that can't be met is told why" {
  expect ask("ach 1-3 m", small_course) == of_refusal(:unknown_language)
  expect ask("lug 1-3 ma", small_course) == of_refusal(:unknown_sound)
  expect ask(each("lug 1-7 m", "lug 7,1 m", "lug 1-9223372036854775807 m"), small_course)
    == of_refusal(:unknown_lesson)
  expect ask("lug 1-4 ny", small_course) == of_refusal(:untaught_sound)
  expect ask("lug 5 ny", small_course) == of_refusal(:nothing_readable)
}

test "the other refusals come before a page past the last" {
  expect ask("ach 1-3 m page 9", small_course) == of_refusal(:unknown_language)
  expect ask("lug 1-3 ma page 9", small_course) == of_refusal(:unknown_sound)
  expect ask("lug 1-7 m page 9", small_course) == of_refusal(:unknown_lesson)
  expect ask("lug 5 ny page 9", small_course) == of_refusal(:nothing_readable)
  expect ask("lug 1-7 ny page 2")
    == "Sorry: those lessons don't teach that sound. Name all lessons covered, as in 1-8"
}

test "a lesson that adds nothing is told after the other refusals, and before the last page" {
  expect ask(each("lug 1-8 k new", "lug 1-8 k new page 5"))
    == "Sorry: the last lesson adds nothing with that sound"
  expect ask("lug 1-9 r new")
    == "Sorry: nothing with that sound can be read yet. Name all lessons covered, as in 1-8"
  expect ask("lug 1-4 ny new", small_course) == of_refusal(:untaught_sound)
  expect ask("lug 1-8 new") == "Sorry: that language has no such sound"
}

// ---- Pages ----

test "each page has what no earlier one sent" {
  expect ask("lug 1-3 m page 3") == "Sentence: Maama ne* taata."
  expect ask(each("lug 1-3 m", "lug 1-3 m page 1"))
    == "Words: maama tema lima mala luma tuma\nPairs: tema/tuma lima/luma luma/tuma\n"
      + "Sentence: Maama alima.\nMore"
  expect ask("lug 1-3 m page 2") == "Words: amata omuti emiti\nSentence: Taata atema omuti.\nMore"
  expect ask("lug 1 m") == "Words: maama amata"
}

test "a page past the last is told which that is, however large its number" {
  page = each("4", "99", "100", "1000", "9".repeat(400))
  expect ask("lug 1-3 m page {page}") == "Sorry: the last page is 3"
}

test "page 99 is the last, whatever is left" {
  words = List.filled_by(
    600,
    n => "m"
      + n.to_radix(4, 5).char_list().map(digit => "{Char("aeio"[Int(digit) - '0'])}").join(""),
  )
  file = "units: a e i o m\nlesson 1: a e i o m\nwords: {words.join(" ")}"
  expect ask("x 1 m page 98", file)?.ends_with("\nMore") == true
  last = ask("x 1 m page 99", file) else panic("that's a request")
  expect last.lines()[0] == "Words: {words[588..594].join(" ")}" and not last.contains("More")
  expect ask("x 1 m page 100", file) == "Sorry: the last page is 99"
}

// ---- Asking for what's new ----

test "new keeps only what the last lesson adds" {
  expect ask("lug 1-11 a new")
    == "Words: ennyama ennyumba amazzi\nSentence: Taata azimba ennyumba.\nMore"
  expect ask(each("lug 1-11 a new page 2", "Lug 11, 1 – 10 a Page 2 NEW."))
    == "Sentence: Ente enywa amazzi."
  expect ask("lug 1-11 a new page 3") == "Sorry: the last page is 2"
  expect ask("lug 1-8 l new") == "Pairs: mala/manya luma/nyuma"
  expect ask("lug 1 m new") == "Words: maama amata"
}

test "a sight word makes a sentence new, and a unit that's taught again doesn't" {
  expect ask("x 1-3 m new", samples.with_typed_new) == "Sentence: Ma lo*."
  expect ask("x 3,1 m new", samples.with_typed_new) == "Words: mala\nSentence: Ma mala.\nMore"
}

// ---- Sight words and their stars ----

test "a word that's read only by sight has a star, with or without new" {
  expect ask("lug 1-2 t") == "Words: taata tema amata emiti\nSentence: Maama ne* taata."
  expect ask("lug 1-2 t new") == "Words: tema emiti\nSentence: Maama ne* taata."
  expect ask(each("lug 1-4 k page 2", "lug 1-4 k new page 2")) == "Sentence: Kato ali wa*?"
}

test "a sight word loses its star once the named lessons teach all of its units" {
  expect ask("lug 1-2,5 t") == "Words: taata tema amata emiti\nSentence: Maama ne taata."
  expect ask("lug 1-2,6 t") == "Words: taata tema yita amata emiti\nSentence: Maama ne* taata."
  expect ask("lug 1-6 k page 4") == "Sentence: Kato ali wa?"
}

test "all the named lessons decide the stars, the highest too" {
  file = samples.with_sight_words
  expect ask(each("x 1 m", "x 1-2 m", "x 1 m new"), file) == `Sentence: "Lo*, ma (lo*)… LO*!"`
  expect ask("x 1-3 m", file) == `Sentence: "Lo, ma (lo)… LO!"` + "\nMore"
  expect ask("x 1-3 m new", file) == "Sentence: Mola lo."
}

test "a lesson may have several sight lines, and their words aren't practice words" {
  file = """
    units: a m l o
    lesson 1: a m
    sight 1: lo
    sight 1: mo
    words: ma mo
    sentence: Lo ma mo.
    """
  expect ask("x 1 m", file) == "Words: ma\nSentence: Lo* ma mo*."
}

// ---- Groups and typed forms ----

test "nny and ny are each taught without the other" {
  file = "units: a n y ny nny\nlesson 1: a nny\nlesson 2: ny\nwords: nya annya"
  expect ask("x 1 a", file) == "Words: annya"
  expect ask("x 2 nny", file) == of_refusal(:untaught_sound)
}

test "ng' is one sound, whichever apostrophes the alphabet, a word and a request have" {
  for listed in apostrophes.chars {
    for written in apostrophes.chars {
      file =
        "units: a ng ' ng{listed}\nlesson 1: a ng '\nlesson 2: ng{listed}\nwords: nga ng{written}a"
      expect ask("x 1 a", file) == "Words: nga"
      for typed in apostrophes.chars {
        expect ask("x 1-2 ng{typed}", file) == "Words: ng{written}a\nPairs: ng{written}a/nga"
      }
    }
  }
}

test "a marked group is its own sound, unless a bar parts it" {
  course = "units: a á aa m l\nlesson 1: a á m l\nlesson 2: aa"
  taught = "{course} áa\nunits: áa\nwords: mála máama"
  expect ask("x 1 m", taught) == "Words: mála"
  expect ask("x 1-2 m", taught) == "Words: mála máama"

  untaught = "{course}\nunits: áa\nwords: mála máama"
  expect ask(each("x 1 m", "x 1-2 m"), untaught) == "Words: mála"
  expect ask("x 1 m", "{course}\nwords: mála má|ama") == "Words: mála máama"
}

test "letters that only resemble a group's are read one by one" {
  file = "units: ɛ ɛ\u{301} ɛɛ e ee m\nlesson 1: ɛ ɛ\u{301} e m\nwords: meɛ"
  expect ask("x 1 m", file) == "Words: meɛ"
}

test "a sound that isn't on a keypad can be asked for by its typed form" {
  file = "units: a ŋ\ntyped ng': ŋ\nlesson 1: a ŋ\nwords: ŋa"
  expect ask(each("lug 1 ŋ", "lug 1 NG’"), file) == "Words: ŋa"
}

test "each typed form asks for its own sound" {
  file = "units: a ŋ ɛ\ntyped ng': ŋ\ntyped 3: ɛ\ntyped n*: ŋ\nlesson 1: a ŋ ɛ\nwords: ŋa aɛ"
  expect ask(each("x 1 ng'", "x 1 n*"), file) == "Words: ŋa"
  expect ask("x 1 3", file) == "Words: aɛ"
}

test "the shipped course can't give a class ŋ by spelling it ng'" {
  misspelled = samples.shipped_with("words: eng'oma")
  expect language_file.parse(misspelled) fails language_file.Mistakes { .. }

  file = samples.shipped_with("words: eŋoma")
  expect ask("lug 1-10 ng", file) == "Words: bulungi"
  expect ask("lug 1-10 ng'", file) == of_refusal(:untaught_sound)
}

// ---- Quotes, colons and comments that a file may have ----

test "double quotes leave a word's sounds as they are" {
  file = "{samples.with_two_ngs}\nsentence: Ana “gang”."
  expect ask("x 1-2 ng", file) == "Sentence: Ana “gang”."
  expect ask("x 1 ng'", file) == of_refusal(:nothing_readable)
}

test "apostrophes that aren't taken for quotes are part of their words" {
  file = """
    units: a b 'b g n ng' '
    lesson 1: a 'b g n ng' '
    words: 'na'
    sentence: ‘Ba gang’.
    sentence: Gang' 'na n'a.
    """
  expect ask("x 1 a", file) == "Words: 'na'\nSentence: Gang' 'na n'a.\nMore"
  expect ask("x 1 a page 2", file) == "Sentence: ‘Ba gang’."
}

test "a sentence may have a colon that follows no heading" {
  file = samples.shipped_with("sentence: Taata: \"Mata!\"\nsentence: Words, swords: lima.")
  expect ask("x 1 t", file) == "Words: taata amata\nSentence: Taata: \"Mata!\""
}

test "a comment may be empty, or have a # of its own" {
  file = samples.shipped_with("#note\nwords: mata #\nsentence: Taata amata. # see #2")
  expect ask("x 1 t", file) == "Words: taata mata amata\nSentence: Taata amata."
}
