import ./helpers { pages_for }
import ./samples { long_a, long_e, longest_sentence }

test "More counts toward the limit, and what makes room for it begins the next page" {
  sent = pages_for("words: {long_a} {long_e}\nsentence: {longest_sentence}")
  expect sent == [
    "Words: {long_a}\nPairs: {long_a}/{long_e}\nSentence: {longest_sentence}\nMore",
    "Words: {long_e}",
  ]
  expect sent[0].size == 256
}

test "a page is the last if all that's left fits without More" {
  sentence = "ma ".repeat(33) + "m"
  sent = pages_for("words: {long_a} {long_e}\nsentence: {sentence}")
  expect sent == ["Words: {long_a} {long_e}\nPairs: {long_a}/{long_e}\nSentence: {sentence}"]
  expect sent[0].size == 256
}

test "a full page only says More if one of the lists goes on" {
  full = "words: ma me mi mam mama mamam\nsentence: Ma."
  page = "Words: ma me mi mam mama mamam\nPairs: ma/me ma/mi me/mi\nSentence: Ma."
  expect pages_for(full) == [page]
  expect pages_for("{full}\nwords: mamama") == ["{page}\nMore", "Words: mamama"]
  expect pages_for("{full}\nsentence: Me.") == ["{page}\nMore", "Sentence: Me."]
  expect pages_for("words: m a e i o") == ["Words: m\nPairs: m/a m/e m/i\nMore", "Pairs: m/o"]
}

test "page 99 keeps no room for More, whatever is left" {
  words =
    List.filled_by(600, n => "m" + n.to_radix(2, 15).replace("0", "aa").replace("1", "ee") + "m")
  sentences = words.first_items(100).map(word => "{word} {"ma ".repeat(24)}ma")
  sent = pages_for("words: {words.join(" ")}\nsentence: {sentences.join("\nsentence: ")}")
  expect sent.size == 99
  expect sent[97] == "Words: {words[291..294].join(" ")}\nSentence: {sentences[97]}\nMore"
  expect sent[98] == "Words: {words[294..298].join(" ")}\nSentence: {sentences[98]}"
  expect sent[98].size == 256
}

// The class knows n only by sight.
fn pages_with_stars(lines: Str) -> List<Text> { pages_for("units: n\nsight 1: n\n{lines}") }

test "a star counts toward the limit" {
  start = "ma ".repeat(33)
  expect pages_with_stars("words: {long_a} {long_e}\nsentence: {start}n")
    == ["Words: {long_a}\nPairs: {long_a}/{long_e}\nSentence: {start}n*\nMore", "Words: {long_e}"]
}

test "the first pair waits for the next page only if the stars leave no room for it" {
  start = "ma ".repeat(42)
  pair = "Pairs: {long_a}/{long_e}"
  sent = pages_with_stars("words: {long_a} {long_e}\nsentence: {start}n")
  expect sent == ["Words: {long_a}\n{pair}\nSentence: {start}n*\nMore", "Words: {long_e}"]
  expect sent[0].size == 256
  expect pages_with_stars("words: {long_a} {long_e}\nsentence: {start}n.")
    == ["Words: {long_a}\nSentence: {start}n*.\nMore", "Words: {long_e}\n{pair}"]
}

test "sentences with the most stars are sent whole, and a pair waits until there's room" {
  lines = ["m.", "m!", "m?"].map(last => "sentence: {"n ".repeat(63)}{last}")
  start = "Sentence: " + "n* ".repeat(63)
  expect pages_with_stars("words: {long_a} {long_e}\n{lines.join("\n")}") == [
    "Words: {long_a}\n{start}m.\nMore",
    "Words: {long_e}\n{start}m!\nMore",
    "{start}m?\nMore",
    "Pairs: {long_a}/{long_e}",
  ]
}
