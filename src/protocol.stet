// What's said over the network: one line of text comes in, and at most one datagram goes back.
// The main claims about a reply are those of `reply_to`.
import ./exercise
import ./language { Language }
import ./lessons
import ./pages { PageNumber }
import ./reply { Page, Refusal, refuses }
import ./request { Request, parse_request, typed_line }

// Each key is a `request.language_name`.
pub type Languages = Map<Text, Language>

fn answer(languages: Languages, line: Str) -> Text fails Refusal {
  request = parse_request(line) else fail :malformed
  language = languages.get(request.language) else fail :unknown_language
  sound = language.alphabet.find_sound(request.sound) else fail :unknown_sound
  if request.covered.any(range => not language.reaches(range.last)) { fail :unknown_lesson }
  pages.write_page(language, request.topic(sound), request.options.page)
}

spec fn is_page(text: Str, all: [Page], number: PageNumber) -> Bool {
  match all.get(number - 1) {
    some(page) => text == reply.text_of(page)
    none => text == "Sorry: the last page is ".bytes + signed_decimal(all.size)
  }
}

// The text is the exercise for this request's language, lessons and sound, or says why there's
// none.
spec fn answers(text: Str, request: Request, languages: Languages) -> Bool {
  language = languages.get(request.language) else return refuses(text, :unknown_language)
  sound = language.alphabet.find_sound(request.sound) else return refuses(text, :unknown_sound)
  if any range in request.covered {
    every lesson in language.lessons { lesson.number < range.last }
  } {
    refuses(text, :unknown_lesson)
  } else if not lessons.is_taught(sound, language.lessons, request.covered) {
    refuses(text, :untaught_sound)
  } else if not exercise.is_possible(language, request.covered, sound) {
    refuses(text, :nothing_readable)
  } else if not request.topic(sound).wants_anything(language) {
    refuses(text, :nothing_new)
  } else {
    is_page(text, pages.all_for(language, request.topic(sound)), request.options.page)
  }
}

// With no ports, this can't see the time or earlier requests, so a request always gets one answer.
pub fn reply_to(languages: Languages, datagram: [u8]) -> Text? uses nothing {
  claim if result is some(text) { text.size <= 256 }
  claim (result is none) == (typed_line(datagram) is none)
  claim if result is some(text) and typed_line(datagram) is some(typed) {
    match parse_request(typed) {
      some(request) => answers(text, request, languages)
      none => refuses(text, :malformed)
    }
  }

  // However an exercise is chosen, a class is never shown a word that it can't read, and has
  // stars on just those that it can't sound out.
  claim if result is some(text) and not any refusal: Refusal { refuses(text, refusal) } {
    typed_line(datagram) is some(typed)
      and parse_request(typed) is some(request)
      and languages.get(request.language) is some(language)
      and reply.can_be_read(text, language, request.covered)
  }

  line = try typed_line(datagram)
  answer(languages, line) catch refusal { reply.of_refusal(refusal) }
}
