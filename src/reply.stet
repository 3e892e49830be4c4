// The text that a teacher is sent.
import ./exercise { Exercise }
import ./language { Language }
import ./lessons { LessonRange }

const max_bytes = 256

pub data Page { exercise: Exercise, has_more: Bool }

// Every line of a reply begins with one of these, apart from a closing More.
table Label | prefix: Str {
  words     | "Words: "
  pairs     | "Pairs: "
  sentence  | "Sentence: "
  refusal   | "Sorry: "
}

pub fn is_reply(text: Str) -> Bool { Label.all.any(label => text.starts_with(label.prefix)) }

pub type Refusal =
  | malformed
  | unknown_language
  | unknown_sound
  | unknown_lesson
  | untaught_sound
  | nothing_readable
  | nothing_new
  | past_last_page(Size)  // has the number of the last page

// No message repeats any of the request, so a forged one can't choose what its victim is sent.
fn Refusal.message(self) -> Text {
  match self {
    :malformed => "send language, lessons and sound, as in lug 1-8 ny"
    :unknown_language => "no such language here"
    :unknown_sound => "that language has no such sound"
    :unknown_lesson => "that language doesn't have so many lessons"
    :untaught_sound => "those lessons don't teach that sound. Name all lessons covered, as in 1-8"
    :nothing_readable =>
      "nothing with that sound can be read yet. Name all lessons covered, as in 1-8"
    :nothing_new => "the last lesson adds nothing with that sound"
    :past_last_page(last) => "the last page is {last}"
  }
}

pub spec fn refuses(text: Str, refusal: Refusal) -> Bool { text == "Sorry: " + refusal.message() }

pub fn of_refusal(refusal: Refusal) -> Text { Label.refusal.prefix + refusal.message() }

spec fn line_of(label: Str, items: [[u8]]) -> [[u8]] {
  if items.is_empty() { [] } else { [label.bytes + items.join(" ")] }
}

// What a teacher sees of a page: the whole text of everything in it, and nothing else.
pub spec fn text_of(page: Page) -> [u8] {
  exercise = page.exercise
  words = line_of("Words: ", exercise.words.map(word => word.text.bytes))
  pairs = line_of(
    "Pairs: ",
    exercise.pairs.map(pair => pair.word.text.bytes + "/" + pair.partner.text.bytes),
  )
  sentence = line_of("Sentence: ", exercise.sentences.map(sent => sent.text.bytes))
  (words + pairs + sentence).join("\n") + if page.has_more { "\nMore".bytes } else { [] }
}

// The text is that of a page which a class can read after these lessons.
pub spec fn can_be_read(text: Str, language: Language, covered: [LessonRange]) -> Bool {
  any sent: Page {
    text == text_of(sent) and sent.exercise.can_be_read(language, covered)
  }
}

spec fn has_room_for_a_pair(page: Page) -> Bool {
  Exercise { words, pairs, sentences } = page.exercise
  exercise = Exercise { words: words.first_items(1), pairs: pairs.first_items(1), sentences }
  text_of(Page { ..page, exercise }).size <= 256
}

// Only whole words and pairs are left out, and none if they all fit. The first word always stays,
// and so does the first pair if it fits beside that word and the sentence.
spec fn is_fitted(sent: Page, full: Page) -> Bool {
  sent.exercise.words == full.exercise.words.first_items(max(sent.exercise.words.size, 1))
    and sent.exercise.pairs == full.exercise.pairs.first_items(sent.exercise.pairs.size)
    and (sent.exercise.pairs.is_empty() == full.exercise.pairs.is_empty()
      or not has_room_for_a_pair(full))
    and sent.exercise.sentences == full.exercise.sentences
    and sent.has_more == full.has_more
    and (sent == full or text_of(full).size > 256)
}

pub spec fn fitted(page: Page) -> Page {
  decreases page.exercise.words.size + page.exercise.pairs.size
  claim is_fitted(result, page)
  claim if page.exercise.sentences.size <= 1 { text_of(result).size <= 256 }

  Exercise { words, pairs, .. } = page.exercise
  if text_of(page).size <= 256 or (words.size <= 1 and pairs.is_empty()) { return page }
  exercise = if words.size > pairs.size {
    Exercise { ..page.exercise, words: words[..words.size - 1] }
  } else {
    Exercise { ..page.exercise, pairs: pairs[..pairs.size - 1] }
  }

  fitted(Page { ..page, exercise })
}

// A line with no items is left out.
fn add_line(edit text: Text, label: Label, items: [Text]) {
  if items.is_empty() { return }
  if not text.is_empty() { text.add("\n") }
  text.add(label.prefix)
  text.add(items.join(" "))
}

pub fn of_page(page: Page) -> Text {
  claim result == text_of(page)

  // A word and a sentence always fit, and only stars can take the room for a pair.
  claim if page.exercise.words.size <= 1
      and page.exercise.pairs.size <= 1
      and page.exercise.sentences.size <= 1
      and (page.exercise.pairs.is_empty()
        or every sent in page.exercise.sentences { sent.text.size <= 128 }) {
    result.size <= max_bytes
  }

  exercise = page.exercise
  var text = ""
  add_line(edit text, :words, exercise.words.map(word => word.text))
  add_line(edit text, :pairs, exercise.pairs.map(pair => pair.word.text + "/" + pair.partner.text))
  add_line(edit text, :sentence, exercise.sentences.map(sentence => sentence.text))
  if page.has_more { text.add("\nMore") }
  text
}

pub fn Page.fits(self) -> Bool { of_page(self).size <= max_bytes }

// Leaves out whole words and pairs, from the end of the longer list, until the rest fit.
pub fn fit(take page: Page) -> Page {
  proved require page.exercise.sentences.size <= 1
  claim text_of(result).size <= max_bytes
  claim result == fitted(old page)

  while not page.fits() {
    invariant fitted(page) == fitted(old page)
    decreases page.exercise.words.size + page.exercise.pairs.size

    if page.exercise.words.size > page.exercise.pairs.size {
      _ = page.exercise.words.pop()
    } else {
      _ = page.exercise.pairs.pop()
    }
  }

  page
}
