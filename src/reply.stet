// The text that a teacher is sent.
import ./exercise { Exercise }

const max_bytes = 256

// Every line of a reply begins with one of these.
table Label | prefix: Str {
  words     | "Words: "
  pairs     | "Pairs: "
  sentence  | "Sentence: "
  refusal   | "Sorry: "
}

pub fn is_reply(text: Str) -> Bool { Label.all.any(label => text.starts_with(label.prefix)) }

// No message repeats any of the request, so a forged one can't choose what its victim is sent.
pub table Refusal  | message: Str {
  malformed        | "send language, lessons and sound, as in lug 1-8 ny"
  unknown_language | "no such language here"
  unknown_sound    | "that language has no such sound"
  unknown_lesson   | "that language doesn't have so many lessons"
  untaught_sound   | "those lessons don't teach that sound. Name all lessons covered, as in 1-8"
  nothing_readable | "nothing with that sound can be read yet. Name all lessons covered, as in 1-8"
}

pub spec fn refuses(text: Str, refusal: Refusal) -> Bool { text == "Sorry: " + refusal.message }

pub fn of_refusal(refusal: Refusal) -> Text { Label.refusal.prefix + refusal.message }

spec fn line_of(label: Str, items: [[u8]]) -> [[u8]] {
  if items.is_empty() { [] } else { [label.bytes + items.join(" ")] }
}

// What a teacher sees of an exercise: the whole text of everything in it, and nothing else.
pub spec fn text_of(exercise: Exercise) -> [u8] {
  words = line_of("Words: ", exercise.words.map(word => word.text.bytes))
  pairs = line_of(
    "Pairs: ",
    exercise.pairs.map(pair => pair.word.text.bytes + "/" + pair.partner.text.bytes),
  )
  sentence = line_of("Sentence: ", exercise.sentences.map(sent => sent.text.bytes))
  (words + pairs + sentence).join("\n")
}

// Only whole words and pairs are left out, never the first of either, and none if they all fit.
pub spec fn is_fitted(sent: Exercise, chosen: Exercise) -> Bool {
  sent.words == chosen.words.first_items(max(sent.words.size, 1))
    and sent.pairs == chosen.pairs.first_items(max(sent.pairs.size, 1))
    and sent.sentences == chosen.sentences
    and (sent == chosen or text_of(chosen).size > 256)
}

// A line with no items is left out.
fn add_line(edit text: Text, label: Label, items: [Text]) {
  if items.is_empty() { return }
  if not text.is_empty() { text.add("\n") }
  text.add(label.prefix)
  text.add(items.join(" "))
}

fn lay_out(exercise: Exercise) -> Text {
  claim result == text_of(exercise)
  claim if exercise.words.size <= 1 and exercise.pairs.size <= 1 and exercise.sentences.size <= 1 {
    result.size <= max_bytes
  }

  var text = ""
  add_line(edit text, :words, exercise.words.map(word => word.text))
  add_line(edit text, :pairs, exercise.pairs.map(pair => pair.word.text + "/" + pair.partner.text))
  add_line(edit text, :sentence, exercise.sentences.map(sentence => sentence.text))
  text
}

// Leaves out whole words and pairs, from the end of the longer list, until the rest fit.
fn fit(take exercise: Exercise) -> Exercise {
  proved require exercise.sentences.size <= 1
  claim lay_out(result).size <= max_bytes
  claim is_fitted(result, old exercise)

  while lay_out(exercise).size > max_bytes {
    decreases exercise.words.size + exercise.pairs.size

    if exercise.words.size > exercise.pairs.size {
      _ = exercise.words.pop()
    } else {
      _ = exercise.pairs.pop()
    }
  }

  exercise
}

pub fn of_exercise(take exercise: Exercise) -> Text {
  proved require exercise.sentences.size <= 1
  claim result.size <= max_bytes
  claim any sent: Exercise { is_fitted(sent, old exercise) and result == text_of(sent) }

  lay_out(fit(exercise))
}
