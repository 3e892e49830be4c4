import ./language_file
import ./samples

fn exercise_for(
  covered: Str,
  sound: Str,
  file: Str = samples.small_course,
  sentences: Size = 1,
) -> Exercise {
  ranges = lessons.parse_ranges(covered) else panic("the test's lessons are malformed")
  choose(
    language_file.parse(file),
    Topic { covered: ranges, sound },
    Counts { words: 6, pairs: 3, sentences },
  )
}

fn words_for(covered: Str, sound: Str) -> Text {
  exercise_for(covered, sound).words.map(word => word.text).join(" ")
}

test "words grow with the lessons, up to the six shortest" {
  expect words_for("1", "m") == "maama"
  expect words_for("1-3", "m") == "maama tema lima luma mala"
  expect words_for("1-6", "m") == "maama tema lima luma nyama nyuma"
}

test "a lesson that was skipped teaches nothing" {
  expect words_for("1,3", "m") == "maama luma mala"
  expect words_for("3", "l") == ""
}

test "knowing n and y isn't knowing ny" {
  expect words_for("1-4", "u") == "luma"
  expect words_for("1-5", "u") == "luma nyuma"
  expect words_for("1-4", "ny") fails UntaughtSound {}
}

test "knowing ny isn't knowing n, and a word with ny isn't practice for y" {
  expect words_for("1-3,5", "ny") == "nyama nyuma"
  expect words_for("1-5", "ny") == "nyama nyuma ennyama"
  expect words_for("1-5", "y") == "yala"
}

test "a unit that no lesson teaches is never sent" { expect words_for("1-6", "o") == "kola" }

fn sentence_for(covered: Str, sound: Str, file: Str = samples.small_course) -> Text? {
  exercise_for(covered, sound, file).sentences.first()?.text
}

test "a sentence needs every word to be readable, and one to have the sound" {
  expect sentence_for("1-2", "m") is none
  expect sentence_for("1-3", "m") == "Maama alima."
  expect sentence_for("1-3", "u") is none
}

test "the sentence with the most practice is chosen" {
  expect sentence_for("1-4", "t") == "Maama ne taata."
  expect sentence_for("1-5", "t") == "Taata atema ennyama."
}

test "sentences are in order of practice, and then in the file's order" {
  written = ["Ma la.", "Ma ma.", "La.", "Mama.", "Ma ma mo.", "Ma ma ma.", "Ma la ma."]
  file = "units: a l m o\nlesson 1: a l m\nsentence: {written.join("\nsentence: ")}"
  ranked = ["Ma ma ma.", "Ma ma.", "Ma la ma.", "Ma la.", "Mama."]
  most = each(0..7)
  expect exercise_for("1", "m", file, most).sentences.map(sentence => sentence.text).join(" ")
    == ranked.first_items(most).join(" ")
}

test "a sight word counts only once its own lesson is covered" {
  expect sentence_for("1-2,5-6", "t") is none
  expect sentence_for("1-3", "t") == "Maama ne* taata."
}

test "a sight word doesn't teach its units, and isn't practice for them" {
  expect sentence_for("1-3", "n") fails UntaughtSound {}
  expect sentence_for("1-3", "e") is none
}

test "a sight word is matched whole, with or without a capital" {
  file = "units: a e m n\nlesson 1: a m\nsight 1: ne\nsentence: Nene ma.\nsentence: Ne ma."
  expect sentence_for("1", "m", file) == "Ne* ma."
}
