// What's said over the network: one line of text comes in, and at most one datagram goes back.
import unicode
import ./lessons { LessonRange }

pub const max_request_bytes = 512

data Request { language: Text, covered: List<LessonRange>, sound: Text }

// No message repeats any of the request, so a forged one can't choose what its victim is sent.
table Refusal      | message: Str {
  malformed        | "send language, lessons and sound, as in: lug 1-8 ny"
  unknown_language | "no such language here"
}

const refusal_label = "Sorry: "

// Reads a line such as "lug 1-3, 5 ny". Phones often capitalize a message, so case is ignored.
fn parse_request(line: Str) -> Request? {
  fields = unicode.words(line)
  [language, _, .., sound] = fields[..] else return none
  covered = try lessons.parse_ranges(fields[1..fields.size - 1].join(" "))
  Request { language: unicode.lower(language), covered, sound: unicode.lower(sound) }
}

fn answer(line: Str) -> Text fails Refusal {
  _ = parse_request(line) else fail :malformed
  fail :unknown_language
}

// Returns none for what no teacher would have typed, which includes this server's own replies. Two
// servers that refused each other's refusals would never stop.
fn typed_line(datagram: [u8]) -> Str? {
  line = unicode.trim(try datagram.utf8())
  if line.is_empty() or line.has_controls() or line.starts_with(refusal_label) { return none }
  line
}

pub fn reply_to(datagram: [u8]) -> Text? uses nothing {
  line = try typed_line(datagram)
  answer(line) catch refusal { refusal_label + refusal.message }
}
