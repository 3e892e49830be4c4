// Lessons, and which of them a class has covered.
import ./spelling { Unit }

pub type LessonNumber = Int where it >= 1

pub fn parse_number(text: Str) -> LessonNumber? { LessonNumber.of(try text.parse_digits(10)) }

pub data Lesson { number: LessonNumber, units: List<Unit> }

pub data LessonRange { first: LessonNumber, last: LessonNumber } where first <= last

// Reads a list such as "1-3,5".
pub fn parse_ranges(text: Str) -> List<LessonRange>? {
  var ranges = List<LessonRange>()
  for part in text.split(',') {
    (start, end) = part.cut('-')
    first = try parse_number(start.trim())
    last = try parse_number((end else start).trim())
    if first > last { return none }
    ranges.push(LessonRange { first, last })
  }

  ranges
}
