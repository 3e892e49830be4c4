// Reads a datagram as a teacher's request.
import unicode
import ./exercise { Topic }
import ./lessons { LessonRange }
import ./pages { PageNumber }
import ./reply
import ./spelling { Unit }

pub const max_bytes = 512

// What may follow the sound.
pub data Options { page: PageNumber = 1, only_new: Bool = false }

pub data Request {
  language: Text,
  covered: List<LessonRange>,
  sound: Text,
  options: Options = Options {},
}

pub fn Request.topic(self, sound: Unit) -> Topic {
  // The claims about a reply take its topic from here, so they'd share any mistake.
  claim result.covered == @covered and result.sound == sound
  claim every number: Int {
    lessons.names(result.earlier, number)
      == (@options.only_new
        and lessons.names(@covered, number)
        and any range in @covered { number < range.last })
  }

  earlier = if @options.only_new { lessons.without_last(@covered) } else { [] }
  Topic { covered: @covered, sound, earlier }
}

// A phone or a gateway may add characters that a teacher can't see, such as a direction mark.
pub fn without_invisible(text: Str) -> Text {
  unicode.split_where(text, unicode.is_default_ignorable).join("")
}

// Returns none for what no teacher would have typed, which includes this server's own replies. Two
// servers that refused each other's refusals would never stop.
pub fn typed_line(datagram: [u8]) -> Text? {
  visible = without_invisible(try datagram.utf8())
  line = unicode.trim(visible)
  if line.is_empty() or line.has_controls() or reply.is_reply(line) { return none }
  line
}

fn without_closing_marks(line: Str) -> Str {
  unicode.split_suffix_where(line, c => c is '.' | '?' | '!' | '…' or c.is_space()).0
}

// A number that's too large for an Int is still a page past the last.
fn parse_page(digits: Str) -> PageNumber? { PageNumber.of(try digits.bytes.parse_size_clamped()) }

fn parse_options(fields: [Str]) -> Options? {
  match fields.map(field => field.lower_ascii()) {
    [] => Options {}
    ["new"] => Options { only_new: true }
    ["page", digits] => Options { page: try parse_page(digits) }
    ["new", "page", digits] | ["page", digits, "new"] => Options {
      page: try parse_page(digits),
      only_new: true,
    }
    else => none
  }
}

fn parse_without_options(text: Str) -> Request? {
  fields = unicode.words(text)
  if fields.size < 3 { return none }
  covered = try lessons.parse_ranges(fields[1..fields.size - 1].join(" "))
  Request {
    language: spelling.normalize(fields[0]),
    covered,
    sound: spelling.normalize(fields[fields.size - 1]),
  }
}

const max_option_fields = 3

// Reads a line such as "lug 1-3, 5 ny page 2". Phones often capitalize a message and end it with a
// full stop, and a teacher may then add an option to it. So marks are ignored wherever the request
// could have ended.
pub fn parse_request(line: Str) -> Request? {
  // A sound may be typed like an option or a number, so it's the last field that could be one.
  var rest: Str = without_closing_marks(line), option_fields = List<Str>()
  while option_fields.size <= max_option_fields {
    if parse_options(option_fields) is some(options) {
      // Marks that follow no sound are taken for one, as in "lug 1-8 ? new".
      unmarked = without_closing_marks(rest)
      found = parse_without_options(unmarked) else parse_without_options(rest)
      if found is some(request) { return Request { ..request, options } }
      rest = unmarked
    }

    (earlier, field) = unicode.split_suffix_where(unicode.trim(rest), c => not c.is_space())
    option_fields.insert(0, field)
    rest = earlier
  }

  none
}
