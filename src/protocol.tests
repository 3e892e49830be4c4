import ./helpers { ask }
import ./language_file
import ./reply { of_refusal }
import ./samples { apostrophes, readme_exercise, small_course }

// ---- Exercises ----

test "the shipped course gives README.md's example" { expect ask("lug 1-8 ny") == readme_exercise }

test "an exercise has a line for each of its parts" {
  expect ask("lug 1-5 ny", small_course)
    == "Words: nyama nyuma ennyama\nPairs: nyuma/luma nyama/nyuma\nSentence: Taata atema ennyama."
}

test "a sentence is sent even if no listed word is readable" {
  expect ask("lug 1-4 n", small_course) == "Sentence: Maama ne taata."
}

test "the shipped course's pairs differ in the sound itself wherever they can" {
  expect ask("lug 1-6 m")?.lines().get(1) == "Pairs: mala/bala mala/sala mala/yala"
}

test "the same lessons give the same exercise, however they're listed" {
  expect ask(each("lug 5,4,3,2,1 ny", "LUG 1-4, 2-5 Ny"), small_course)
    == ask("lug 1-5 ny", small_course)
}

test "a lesson that the file skips may be named, and teaches nothing" {
  file = "units: a m o\nlesson 1: a m\nlesson 3: o\nwords: ma mo"
  expect ask("lug 1-2 m", file) == "Words: ma"
  expect ask("lug 1-2 m new", file) == of_refusal(:nothing_new)
}

test "with its apostrophe typed in two ways, a word comes once and a sentence twice" {
  file = "units: a m '\nlesson 1: a m '\nwords: m’a m'a\nsentence: M'a.\nsentence: M’a."
  expect ask("x 1 m", file) == "Words: m’a\nSentence: M'a.\nMore"
  expect ask("x 1 m page 2", file) == "Sentence: M’a."
}

// ---- Refusals, and which comes first ----

test "a request that can't be met is told why" {
  expect ask("ach 1-3 m", small_course) == of_refusal(:unknown_language)
  expect ask("lug 1-3 ma", small_course) == of_refusal(:unknown_sound)
  expect ask(each("lug 1-7 m", "lug 7,1 m", "lug 1-9223372036854775807 m"), small_course)
    == of_refusal(:unknown_lesson)
  expect ask("lug 1-4 ny", small_course) == of_refusal(:untaught_sound)
  expect ask("lug 5 ny", small_course) == of_refusal(:nothing_readable)
}

test "the other refusals come before a page past the last" {
  expect ask("ach 1-3 m page 9", small_course) == of_refusal(:unknown_language)
  expect ask("lug 1-3 ma page 9", small_course) == of_refusal(:unknown_sound)
  expect ask("lug 1-7 m page 9", small_course) == of_refusal(:unknown_lesson)
  expect ask("lug 5 ny page 9", small_course) == of_refusal(:nothing_readable)
  expect ask("lug 1-7 ny page 2")
    == "Sorry: those lessons don't teach that sound. Name all lessons covered, as in 1-8"
}

test "a lesson that adds nothing is told after the other refusals, and before the last page" {
  expect ask(each("lug 1-8 k new", "lug 1-8 k new page 5"))
    == "Sorry: the last lesson adds nothing with that sound"
  expect ask("lug 1-9 r new")
    == "Sorry: nothing with that sound can be read yet. Name all lessons covered, as in 1-8"
  expect ask("lug 1-4 ny new", small_course) == of_refusal(:untaught_sound)
  expect ask("lug 1-8 new") == "Sorry: that language has no such sound"
}

// ---- Pages ----

test "each page has what no earlier one sent" {
  expect ask("lug 1-3 m page 3") == "Sentence: Maama ne* taata."
  expect ask(each("lug 1-3 m", "lug 1-3 m page 1"))
    == "Words: maama tema lima mala luma tuma\nPairs: tema/tuma lima/luma luma/tuma\n"
      + "Sentence: Maama alima.\nMore"
  expect ask("lug 1-3 m page 2") == "Words: amata omuti emiti\nSentence: Taata atema omuti.\nMore"
  expect ask("lug 1 m") == "Words: maama amata"
}

test "a page past the last is told which that is, however large its number" {
  page = each("4", "99", "100", "1000", "9".repeat(400))
  expect ask("lug 1-3 m page {page}") == "Sorry: the last page is 3"
}

test "page 99 is the last, whatever is left" {
  words = List.filled_by(
    600,
    n => "m"
      + n.to_radix(4, 5).char_list().map(digit => "{Char("aeio"[Int(digit) - '0'])}").join(""),
  )
  file = "units: a e i o m\nlesson 1: a e i o m\nwords: {words.join(" ")}"
  expect ask("x 1 m page 98", file)?.ends_with("\nMore") == true
  last = ask("x 1 m page 99", file) else panic("that's a request")
  expect last.lines()[0] == "Words: {words[588..594].join(" ")}" and not last.contains("More")
  expect ask("x 1 m page 100", file) == "Sorry: the last page is 99"
}

// ---- Asking for what's new ----

test "new keeps only what the last lesson adds" {
  expect ask("lug 1-11 a new")
    == "Words: ennyama ennyumba amazzi\nSentence: Taata azimba ennyumba.\nMore"
  expect ask(each("lug 1-11 a new page 2", "Lug 11, 1 – 10 a Page 2 NEW."))
    == "Sentence: Ente enywa amazzi."
  expect ask("lug 1-11 a new page 3") == "Sorry: the last page is 2"
  expect ask("lug 1-8 l new") == "Pairs: mala/manya luma/nyuma"
  expect ask("lug 1 m new") == "Words: maama amata"
}

test "a sight word makes a sentence new, and a unit that's taught again doesn't" {
  expect ask("x 1-3 m new", samples.with_typed_new) == "Sentence: Ma lo*."
  expect ask("x 3,1 m new", samples.with_typed_new) == "Words: mala\nSentence: Ma mala.\nMore"
}

// ---- Sight words and their stars ----

test "a word that's read only by sight has a star, with or without new" {
  expect ask("lug 1-2 t") == "Words: taata tema amata emiti\nSentence: Maama ne* taata."
  expect ask("lug 1-2 t new") == "Words: tema emiti\nSentence: Maama ne* taata."
  expect ask(each("lug 1-4 k page 2", "lug 1-4 k new page 2")) == "Sentence: Kato ali wa*?"
}

test "a sight word loses its star once the named lessons teach all of its units" {
  expect ask("lug 1-2,5 t") == "Words: taata tema amata emiti\nSentence: Maama ne taata."
  expect ask("lug 1-2,6 t") == "Words: taata tema yita amata emiti\nSentence: Maama ne* taata."
  expect ask("lug 1-6 k page 4") == "Sentence: Kato ali wa?"
}

test "all the named lessons decide the stars, the highest too" {
  file = samples.with_sight_words
  expect ask(each("x 1 m", "x 1-2 m", "x 1 m new"), file) == `Sentence: "Lo*, ma (lo*)… LO*!"`
  expect ask("x 1-3 m", file) == `Sentence: "Lo, ma (lo)… LO!"` + "\nMore"
  expect ask("x 1-3 m new", file) == "Sentence: Mola lo."
}

test "a lesson may have several sight lines, and their words aren't practice words" {
  file = """
    units: a m l o
    lesson 1: a m
    sight 1: lo
    sight 1: mo
    words: ma mo
    sentence: Lo ma mo.
    """
  expect ask("x 1 m", file) == "Words: ma\nSentence: Lo* ma mo*."
}

// ---- Groups and typed forms ----

test "nny and ny are each taught without the other" {
  file = "units: a n y ny nny\nlesson 1: a nny\nlesson 2: ny\nwords: nya annya"
  expect ask("x 1 a", file) == "Words: annya"
  expect ask("x 2 nny", file) == of_refusal(:untaught_sound)
}

test "ng' is one sound, whichever apostrophes the alphabet, a word and a request have" {
  for listed in apostrophes.chars {
    for written in apostrophes.chars {
      file =
        "units: a ng ' ng{listed}\nlesson 1: a ng '\nlesson 2: ng{listed}\nwords: nga ng{written}a"
      expect ask("x 1 a", file) == "Words: nga"
      for typed in apostrophes.chars {
        expect ask("x 1-2 ng{typed}", file) == "Words: ng{written}a\nPairs: ng{written}a/nga"
      }
    }
  }
}

test "a marked group is its own sound, unless a bar parts it" {
  course = "units: a á aa m l\nlesson 1: a á m l\nlesson 2: aa"
  taught = "{course} áa\nunits: áa\nwords: mála máama"
  expect ask("x 1 m", taught) == "Words: mála"
  expect ask("x 1-2 m", taught) == "Words: mála máama"

  untaught = "{course}\nunits: áa\nwords: mála máama"
  expect ask(each("x 1 m", "x 1-2 m"), untaught) == "Words: mála"
  expect ask("x 1 m", "{course}\nwords: mála má|ama") == "Words: mála máama"
}

test "letters that only resemble a group's are read one by one" {
  file = "units: ɛ ɛ\u{301} ɛɛ e ee m\nlesson 1: ɛ ɛ\u{301} e m\nwords: meɛ"
  expect ask("x 1 m", file) == "Words: meɛ"
}

test "a sound that isn't on a keypad can be asked for by its typed form" {
  file = "units: a ŋ\ntyped ng': ŋ\nlesson 1: a ŋ\nwords: ŋa"
  expect ask(each("lug 1 ŋ", "lug 1 NG’"), file) == "Words: ŋa"
}

test "each typed form asks for its own sound" {
  file = "units: a ŋ ɛ\ntyped ng': ŋ\ntyped 3: ɛ\ntyped n*: ŋ\nlesson 1: a ŋ ɛ\nwords: ŋa aɛ"
  expect ask(each("x 1 ng'", "x 1 n*"), file) == "Words: ŋa"
  expect ask("x 1 3", file) == "Words: aɛ"
}

test "the shipped course can't give a class ŋ by spelling it ng'" {
  misspelled = samples.shipped_with("words: eng'oma")
  expect language_file.parse(misspelled) fails language_file.Mistakes { .. }

  file = samples.shipped_with("words: eŋoma")
  expect ask("lug 1-10 ng", file) == "Words: bulungi"
  expect ask("lug 1-10 ng'", file) == of_refusal(:untaught_sound)
}

// ---- Quotes, colons and comments that a file may have ----

test "double quotes leave a word's sounds as they are" {
  file = "{samples.with_two_ngs}\nsentence: Ana “gang”."
  expect ask("x 1-2 ng", file) == "Sentence: Ana “gang”."
  expect ask("x 1 ng'", file) == of_refusal(:nothing_readable)
}

test "apostrophes that aren't taken for quotes are part of their words" {
  file = """
    units: a b 'b g n ng' '
    lesson 1: a 'b g n ng' '
    words: 'na'
    sentence: ‘Ba gang’.
    sentence: Gang' 'na n'a.
    """
  expect ask("x 1 a", file) == "Words: 'na'\nSentence: Gang' 'na n'a.\nMore"
  expect ask("x 1 a page 2", file) == "Sentence: ‘Ba gang’."
}

test "a sentence may have a colon that follows no heading" {
  file = samples.shipped_with("sentence: Taata: \"Mata!\"\nsentence: Words, swords: lima.")
  expect ask("x 1 t", file) == "Words: taata amata\nSentence: Taata: \"Mata!\""
}

test "a comment may be empty, or have a # of its own" {
  file = samples.shipped_with("#note\nwords: mata #\nsentence: Taata amata. # see #2")
  expect ask("x 1 t", file) == "Words: taata mata amata\nSentence: Taata amata."
}
