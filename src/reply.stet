// The text that a teacher is sent.
import ./exercise { Exercise }

// Every line of a reply begins with one of these.
table Label | prefix: Str {
  words     | "Words: "
  pairs     | "Pairs: "
  sentence  | "Sentence: "
  refusal   | "Sorry: "
}

pub fn is_reply(text: Str) -> Bool { Label.all.any(label => text.starts_with(label.prefix)) }

// No message repeats any of the request, so a forged one can't choose what its victim is sent.
pub table Refusal  | message: Str {
  malformed        | "send language, lessons and sound, as in lug 1-8 ny"
  unknown_language | "no such language here"
  unknown_sound    | "that language has no such sound"
  unknown_lesson   | "that language doesn't have so many lessons"
  untaught_sound   | "those lessons don't teach that sound. Name all lessons covered, as in 1-8"
  nothing_readable | "nothing with that sound can be read yet. Name all lessons covered, as in 1-8"
}

pub fn of_refusal(refusal: Refusal) -> Text { Label.refusal.prefix + refusal.message }

// A line with no items is left out.
fn add_line(edit text: Text, label: Label, items: [Text]) {
  if items.is_empty() { return }
  if not text.is_empty() { text.add("\n") }
  text.add(label.prefix)
  text.add(items.join(" "))
}

pub fn of_exercise(exercise: Exercise) -> Text {
  var text = ""
  add_line(edit text, :words, exercise.words.map(word => word.text))
  add_line(edit text, :pairs, exercise.pairs.map(pair => pair.word.text + "/" + pair.partner.text))
  if exercise.sentence is some(sentence) { add_line(edit text, :sentence, [sentence.text]) }
  text
}
