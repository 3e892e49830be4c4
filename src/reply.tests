import ./helpers { pages_for }
import ./samples { longest_sentence }

test "the longest sentence leaves room for the longest word and pair" {
  stem = "m" + "ŋ".repeat(15)
  expect pages_for("words: {stem}a {stem}e {stem}i\nsentence: {longest_sentence}", count: 1)
    == ["Words: {stem}a\nPairs: {stem}a/{stem}e\nSentence: {longest_sentence}\nMore"]
}

test "a word that's one byte over the limit is left out whole" {
  words = ["a", "e", "i", "o"].map(vowel => "m{vowel}".repeat(16))
  sentence = "ma ".repeat(35) + "ma"
  full = pages_for("words: {words.join(" ")}\nsentence: {sentence}", count: 1)[0]
  expect full == "Words: {words.join(" ")}\nSentence: {sentence}" and full.size == 256
  expect pages_for("words: {words.join(" ")}\nsentence: {sentence}.", count: 1)[0]
    == "Words: {words[..3].join(" ")}\nSentence: {sentence}.\nMore"
}

test "every reply can be told from a request" (refusal: Refusal) {
  expect is_reply(of_refusal(refusal))
  expect is_reply(pages_for(each("words: ma", "sentence: Ma."), count: 1)[0])
}
