// Reads a datagram as a teacher's request.
import unicode
import ./characters { normalize }
import ./exercise { Topic }
import ./lessons { LessonRange }
import ./pages { PageNumber }
import ./reply
import ./spelling { Unit }

pub const max_bytes = 512

// What may follow the sound.
pub data Options { page: PageNumber = 1, only_new: Bool = false }

pub data Request {
  language: Text,
  covered: List<LessonRange>,
  sound: Text,
  options: Options = Options {},
}

pub fn Request.topic(self, sound: Unit) -> Topic {
  // The claims about a reply take its topic from here, so they'd share any mistake.
  claim result.covered == @covered and result.sound == sound
  claim every number: Int {
    lessons.names(result.earlier, number)
      == (@options.only_new
        and lessons.names(@covered, number)
        and any range in @covered { number < range.last })
  }

  earlier = if @options.only_new { lessons.without_last(@covered) } else { [] }
  Topic { covered: @covered, sound, earlier }
}

// A phone or a gateway may add characters that a teacher can't see, such as a direction mark.
fn without_invisible(text: Str) -> Text {
  if text.is_ascii() { return text }  // Most requests are, and no ASCII is default ignorable.
  unicode.split_where(text, unicode.is_default_ignorable).join("")
}

// The form in which a language's name is matched, whether it's from a request or a file's name.
pub fn language_name(written: Str) -> Text { normalize(without_invisible(written)) }

// Returns none for what no teacher would have typed, which includes this server's own replies. Two
// servers that refused each other's refusals would never stop.
pub fn typed_line(datagram: [u8]) -> Text? {
  visible = without_invisible(try datagram.utf8())
  line = unicode.trim(visible)
  if line.is_empty() or line.has_controls() or reply.is_reply(line) { return none }
  line
}

// Phones often end a message with a full stop, and a teacher may then add an option to it. So these
// marks are ignored wherever the request could have ended.
fn without_closing_marks(line: Str) -> Str {
  unicode.split_suffix_where(line, c => c is '.' | '?' | '!' | '…' or c.is_space()).0
}

// A number that's too large for an Int is still a page past the last.
fn parse_page(digits: Str) -> PageNumber? { PageNumber.of(try digits.bytes.parse_size_clamped()) }

// Reads a language, lessons and a sound, such as "lug 1-3, 5 ny".
fn parse_fields(text: Str, options: Options) -> Request? {
  fields = unicode.words(text)
  if fields.size < 3 { return none }
  covered = try lessons.parse_ranges(fields[1..fields.size - 1].join(" "))
  Request {
    language: language_name(fields[0]),
    covered,
    sound: normalize(fields[fields.size - 1]),
    options,
  }
}

// One way to read a line: it ends with these options, and `start` is all that comes before them.
type Reading { start: Str, page: PageNumber? = none, only_new: Bool = false }

fn Reading.request(self) -> Request? {
  options = Options { page: @page else 1, only_new: @only_new }
  if parse_fields(without_closing_marks(@start), options) is some(request) { return request }

  // Only marks that follow no sound are taken for one, as in "lug 1-8 ? new".
  parse_fields(@start, options)
}

fn cut_last_field(text: Str) -> (Str, Str) {
  unicode.split_suffix_where(unicode.trim(text), c => not c.is_space())
}

// Takes "new" or "page N" off the end of `start`. Each may be given once.
fn Reading.with_another_option(self) -> Reading? {
  (before_last, last) = cut_last_field(without_closing_marks(@start))
  if last.equals_no_case_ascii("new") and not @only_new {
    return Reading { ..self, start: before_last, only_new: true }
  }

  (start, keyword) = cut_last_field(before_last)
  if keyword.equals_no_case_ascii("page") and @page is none {
    return Reading { ..self, start, page: try parse_page(last) }
  }

  none
}

// Reads a line such as "lug 1-3, 5 ny page 2". A sound may be typed like an option or a number, so
// the reading with the fewest options wins: in "lug 1-8 new", the sound is new.
pub fn parse_request(line: Str) -> Request? {
  var reading = Reading { start: without_closing_marks(line) }
  loop {
    if reading.request() is some(request) { return request }
    reading = try reading.with_another_option()
  }
}
