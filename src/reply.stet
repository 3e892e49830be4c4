// The text that a teacher is sent.
import ./exercise { Exercise }

const max_bytes = 256

// Every line of a reply begins with one of these.
table Label | prefix: Str {
  words     | "Words: "
  pairs     | "Pairs: "
  sentence  | "Sentence: "
  refusal   | "Sorry: "
}

pub fn is_reply(text: Str) -> Bool { Label.all.any(label => text.starts_with(label.prefix)) }

// No message repeats any of the request, so a forged one can't choose what its victim is sent.
pub table Refusal  | message: Str {
  malformed        | "send language, lessons and sound, as in lug 1-8 ny"
  unknown_language | "no such language here"
  unknown_sound    | "that language has no such sound"
  unknown_lesson   | "that language doesn't have so many lessons"
  untaught_sound   | "those lessons don't teach that sound. Name all lessons covered, as in 1-8"
  nothing_readable | "nothing with that sound can be read yet. Name all lessons covered, as in 1-8"
}

pub fn of_refusal(refusal: Refusal) -> Text { Label.refusal.prefix + refusal.message }

// A line with no items is left out.
fn add_line(edit text: Text, label: Label, items: [Text]) {
  if items.is_empty() { return }
  if not text.is_empty() { text.add("\n") }
  text.add(label.prefix)
  text.add(items.join(" "))
}

fn lay_out(exercise: Exercise) -> Text {
  claim if exercise.words.size <= 1 and exercise.pairs.size <= 1 { result.size <= max_bytes }

  var text = ""
  add_line(edit text, :words, exercise.words.map(word => word.text))
  add_line(edit text, :pairs, exercise.pairs.map(pair => pair.word.text + "/" + pair.partner.text))
  if exercise.sentence is some(sentence) { add_line(edit text, :sentence, [sentence.text]) }
  text
}

// Leaves out whole words and pairs, from the end of the longer list, until the rest fit.
fn fit(take exercise: Exercise) -> Exercise {
  claim lay_out(result).size <= max_bytes
  claim result.words == (old exercise.words).first_items(max(result.words.size, 1))
  claim result.pairs == (old exercise.pairs).first_items(max(result.pairs.size, 1))
  claim result.sentence == old exercise.sentence

  while lay_out(exercise).size > max_bytes {
    decreases exercise.words.size + exercise.pairs.size

    if exercise.words.size > exercise.pairs.size {
      _ = exercise.words.pop()
    } else {
      _ = exercise.pairs.pop()
    }
  }

  exercise
}

pub fn of_exercise(take exercise: Exercise) -> Text {
  claim result.size <= max_bytes

  lay_out(fit(exercise))
}
