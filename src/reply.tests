import ./language_file
import ./lessons { LessonRange }
import ./pages

fn reply_for(lines: Str) -> Text {
  language = language_file.parse("units: a e i o u m ŋ\nlesson 1: a e i o u m ŋ\n{lines}")
  topic = exercise.Topic { covered: [LessonRange { first: 1, last: 1 }], sound: "m" }
  chosen = exercise.choose(language, topic, pages.needed_for(1))
  of_page(pages.split(chosen, 1)[0])
}

test "the longest sentence leaves room for the longest word and pair" {
  stem = "m" + "ŋ".repeat(15)
  sentence = "ma ".repeat(42) + "ma"
  expect reply_for("words: {stem}a {stem}e {stem}i\nsentence: {sentence}")
    == "Words: {stem}a\nPairs: {stem}a/{stem}e\nSentence: {sentence}\nMore"
}

test "a word that's one byte over the limit is left out whole" {
  words = ["a", "e", "i", "o"].map(vowel => "m{vowel}".repeat(16))
  sentence = "ma ".repeat(35) + "ma"
  full = reply_for("words: {words.join(" ")}\nsentence: {sentence}")
  expect full == "Words: {words.join(" ")}\nSentence: {sentence}" and full.size == 256
  expect reply_for("words: {words.join(" ")}\nsentence: {sentence}.")
    == "Words: {words[..3].join(" ")}\nSentence: {sentence}.\nMore"
}

test "every reply can be told from a request" (refusal: Refusal) {
  expect is_reply(of_refusal(refusal))
  expect is_reply(reply_for(each("words: ma", "sentence: Ma.")))
}
