// What's said over the network: one line of text comes in, and at most one datagram goes back.
import unicode
import ./exercise
import ./language { Language }
import ./lessons { LessonRange }
import ./pages
import ./reply { Page, Refusal, refuses }
import ./spelling { Unit }

pub const max_request_bytes = 512

// The keys are the names that teachers type, as `spelling.normalize` gives them.
pub type Languages = Map<Text, Language>

data Request { language: Text, covered: List<LessonRange>, sound: Text }

fn without_closing_marks(line: Str) -> Str {
  unicode.split_suffix_where(line, c => c is '.' | '?' | '!' | '…' or c.is_space()).0
}

// Reads a line such as "lug 1-3, 5 ny". Phones often capitalize a message and end it with a full
// stop, so those are ignored.
fn parse_request(line: Str) -> Request? {
  fields = unicode.words(without_closing_marks(line))
  [language, _, .., sound] = fields[..] else return none
  covered = try lessons.parse_ranges(fields[1..fields.size - 1].join(" "))
  Request { language: spelling.normalize(language), covered, sound: spelling.normalize(sound) }
}

spec fn is_exercise_for(
  text: Str,
  language: Language,
  covered: [LessonRange],
  sound: Unit,
) -> Bool {
  exercise.choose(language, covered, sound, pages.needed_for(1)) returns chosen
    and pages.split(chosen, 1) is [sent]
    and text == reply.text_of(sent)
}

spec fn can_be_read(text: Str, language: Language, covered: [LessonRange]) -> Bool {
  any sent: Page {
    text == reply.text_of(sent) and sent.exercise.can_be_read(language, covered)
  }
}

fn write_exercise(language: Language, covered: [LessonRange], sound: Unit) -> Text fails Refusal {
  claim if not lessons.is_taught(sound, language.lessons, covered) {
    fails :untaught_sound
  } else if not exercise.is_possible(language, covered, sound) {
    fails :nothing_readable
  } else {
    succeeds
  }

  claim if succeeds { is_exercise_for(result, language, covered, sound) }
  claim if succeeds { can_be_read(result, language, covered) }

  chosen = exercise.choose(
    language,
    covered,
    sound,
    pages.needed_for(1),
  ) catch exercise.UntaughtSound(_) {
    fail :untaught_sound
  }

  if chosen.is_empty() { fail :nothing_readable }
  reply.of_page(pages.split(chosen, 1)[0])
}

fn answer(languages: Languages, line: Str) -> Text fails Refusal {
  request = parse_request(line) else fail :malformed
  language = languages.get(request.language) else fail :unknown_language
  sound = language.alphabet.find_sound(request.sound) else fail :unknown_sound
  if request.covered.any(range => not language.reaches(range.last)) { fail :unknown_lesson }
  write_exercise(language, request.covered, sound)
}

// Returns none for what no teacher would have typed, which includes this server's own replies. Two
// servers that refused each other's refusals would never stop.
fn typed_line(datagram: [u8]) -> Str? {
  line = unicode.trim(try datagram.utf8())
  if line.is_empty() or line.has_controls() or reply.is_reply(line) { return none }
  line
}

// The text is the exercise for this request's language, lessons and sound, or says why there's
// none.
spec fn answers(text: Str, request: Request, languages: Languages) -> Bool {
  language = languages.get(request.language) else return refuses(text, :unknown_language)
  sound = language.alphabet.find_sound(request.sound) else return refuses(text, :unknown_sound)
  if any range in request.covered {
    every lesson in language.lessons { lesson.number < range.last }
  } {
    refuses(text, :unknown_lesson)
  } else if not lessons.is_taught(sound, language.lessons, request.covered) {
    refuses(text, :untaught_sound)
  } else if not exercise.is_possible(language, request.covered, sound) {
    refuses(text, :nothing_readable)
  } else {
    is_exercise_for(text, language, request.covered, sound)
  }
}

// With no ports, this can't see the time or earlier requests, so a request always gets one answer.
pub fn reply_to(languages: Languages, datagram: [u8]) -> Text? uses nothing {
  claim if result is some(text) { text.size <= 256 }
  claim (result is none) == (typed_line(datagram) is none)
  claim if result is some(text) and typed_line(datagram) is some(typed) {
    match parse_request(typed) {
      some(request) => answers(text, request, languages)
      none => refuses(text, :malformed)
    }
  }

  // However an exercise is chosen, a class is never shown a word that it can't read.
  claim if result is some(text) and not any refusal: Refusal { refuses(text, refusal) } {
    typed_line(datagram) is some(typed)
      and parse_request(typed) is some(request)
      and languages.get(request.language) is some(language)
      and can_be_read(text, language, request.covered)
  }

  line = try typed_line(datagram)
  answer(languages, line) catch refusal { reply.of_refusal(refusal) }
}
