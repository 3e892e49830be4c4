import ./language_file
import ./lessons { Class, LessonRange }

// The class knows every unit but o and ng.
fn pairs_for(sound: Str, words: Str, most: Size = 3, known_before: Str = "") -> Text {
  known = "a e i u k l m n g t y aa ny '"
  language = language_file.parse(
    "units: o ng {known}\nlesson 1: {known}\nlesson 3: {known_before}\nwords: {words}"
  )
  class = Class.after(language.lessons, [LessonRange { first: 1, last: 2 }])
  earlier = Class.after(language.lessons, [LessonRange { first: 3, last: 3 }])
  choose(language.families, language.words, Goal { class, earlier, sound }, most)
    .map(pair => "{pair.word.text}/{pair.partner.text}")
    .join(" ")
}

test "a pair differs by one sound, however many letters that takes" {
  expect pairs_for("ny", "luma nyuma") == "nyuma/luma"
  expect pairs_for("aa", "mala maala") == "maala/mala"
}

test "words that differ by one letter but two sounds aren't a pair" {
  expect pairs_for("a", "anya amya anta") == ""
}

test "a word isn't paired with itself, a longer word, or one with two other sounds" {
  expect pairs_for("m", "lima Lima limaka tema") == ""
}

test "an apostrophe isn't a sound" { expect pairs_for("t", "nta n'a") == "" }

test "both words of a pair have to be readable" {
  expect pairs_for("m", "mala ngala molo mola") == ""
  expect pairs_for("m", "mala ngala kala") == "mala/kala"
}

test "pairs that contrast the sound come first, and there are at most three" {
  expect pairs_for("ny", "nyama nyuma luma") == "nyuma/luma nyama/nyuma"
  expect pairs_for("m", "mala mata mama") == "mama/mala mama/mata mala/mata"
  expect pairs_for("m", "ma me mi mu ta te ti tu") == "ma/ta me/te mi/ti"
}

test "a word is used again for a contrast before any pair that has the sound in both words" {
  expect pairs_for("m", "lima luma mala kala yala") == "mala/kala mala/yala lima/luma"
}

test "a pair isn't sent again with its words the other way round" {
  expect pairs_for("m", "lima luma") == "lima/luma"
  expect pairs_for("m", "lima luma lema") == "lima/luma lima/lema luma/lema"
}

test "an accent or a run of hyphens can't be the sound that a pair differs by" {
  mark = each("\u{301}", "--")
  lines = "ŋma ŋ{mark}a\nunits: ŋ {mark}\nlesson 2: ŋ {mark}"
  expect pairs_for("m", lines) fails language_file.Mistakes { .. }
}

test "each family gives one pair of a kind, and then each gives the rest" {
  expect pairs_for("m", "ma ka la ta mimi mini miti miki", most: 99)
    == "ma/ka mimi/mini ma/la ma/ta mimi/miti mimi/miki mini/miti mini/miki miti/miki"
}

test "asking for more pairs only adds to the end" {
  words = "ma me mi ka ke la mama mala mata lama"
  all = pairs_for("m", words, most: 99).words().map(pair => "{pair}")
  most = each(0..12)
  expect all.size == 10 and pairs_for("m", words, most) == all.first_items(most).join(" ")
}

test "a pair is new if either word is" {
  expect pairs_for("m", "ma ka la", known_before: "a k m") == "ma/la"
  expect pairs_for("m", "ma ka la", known_before: "a k l") == "ma/ka ma/la"
  expect pairs_for("m", "ma me mi", known_before: "a i m") == "ma/me me/mi"
  expect pairs_for("m", "ma me mo", known_before: "a e m") == ""
}

test "each family gives one new pair before any gives a second" {
  expect pairs_for("m", "ma ka la ta mimi mini miti", most: 4, known_before: "a i k m")
    == "ma/la mimi/mini ma/ta mimi/miti"
}
