// The text that a teacher is sent.
import ./exercise { Exercise }

// Every line of a reply begins with one of these.
table Label | prefix: Str {
  words     | "Words: "
  refusal   | "Sorry: "
}

pub fn is_reply(text: Str) -> Bool { Label.all.any(label => text.starts_with(label.prefix)) }

// No message repeats any of the request, so a forged one can't choose what its victim is sent.
pub table Refusal  | message: Str {
  malformed        | "send language, lessons and sound, as in lug 1-8 ny"
  unknown_language | "no such language here"
  unknown_sound    | "that language has no such sound"
  unknown_lesson   | "that language doesn't have so many lessons"
  untaught_sound   | "those lessons don't teach that sound. Name all lessons covered, as in 1-8"
  nothing_readable | "nothing with that sound can be read yet. Name all lessons covered, as in 1-8"
}

pub fn of_refusal(refusal: Refusal) -> Text { Label.refusal.prefix + refusal.message }

pub fn of_exercise(exercise: Exercise) -> Text {
  Label.words.prefix + exercise.words.map(word => word.text).join(" ")
}
