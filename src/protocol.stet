// What's said over the network: one line of text comes in, and at most one datagram goes back.
import unicode
import ./exercise
import ./language { Language }
import ./lessons { LessonRange }
import ./reply { Refusal }
import ./spelling

pub const max_request_bytes = 512

// The keys are the names that teachers type, as `spelling.normalize` gives them.
pub type Languages = Map<Text, Language>

data Request { language: Text, covered: List<LessonRange>, sound: Text }

// Reads a line such as "lug 1-3, 5 ny". Phones often capitalize a message, so case is ignored.
fn parse_request(line: Str) -> Request? {
  fields = unicode.words(line)
  [language, _, .., sound] = fields[..] else return none
  covered = try lessons.parse_ranges(fields[1..fields.size - 1].join(" "))
  Request { language: spelling.normalize(language), covered, sound: spelling.normalize(sound) }
}

fn answer(languages: Languages, line: Str) -> Text fails Refusal {
  request = parse_request(line) else fail :malformed
  language = languages.get(request.language) else fail :unknown_language
  sound = language.alphabet.find_sound(request.sound) else fail :unknown_sound
  if request.covered.any(range => not language.reaches(range.last)) { fail :unknown_lesson }
  chosen = exercise.choose(language, request.covered, sound) catch exercise.UntaughtSound(_) {
    fail :untaught_sound
  }

  if chosen.is_empty() { fail :nothing_readable }
  reply.of_exercise(chosen)
}

// Returns none for what no teacher would have typed, which includes this server's own replies. Two
// servers that refused each other's refusals would never stop.
fn typed_line(datagram: [u8]) -> Str? {
  line = unicode.trim(try datagram.utf8())
  if line.is_empty() or line.has_controls() or reply.is_reply(line) { return none }
  line
}

// With no ports, this can't see the time or earlier requests, so a request always gets one answer.
pub fn reply_to(languages: Languages, datagram: [u8]) -> Text? uses nothing {
  claim if result is some(text) { text.size <= 256 }

  line = try typed_line(datagram)
  answer(languages, line) catch refusal { reply.of_refusal(refusal) }
}
