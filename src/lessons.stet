// Lessons, and which of them a class has covered.
import ./spelling { Spelling, Unit, Word }

pub type LessonNumber = Int where it >= 1

pub fn parse_number(text: Str) -> LessonNumber? { LessonNumber.of(try text.parse_digits(10)) }

pub data Lesson { number: LessonNumber, units: List<Unit>, sight_words: List<Spelling> = [] }

pub data LessonRange { first: LessonNumber, last: LessonNumber } where first <= last

// Reads a list such as "1-3,5". A phone may turn the hyphen into an en dash or an em dash.
pub fn parse_ranges(text: Str) -> List<LessonRange>? {
  var ranges = List<LessonRange>()
  hyphenated = text.replace("–", "-").replace("—", "-")
  for part in hyphenated.split(',') {
    (start, end) = part.cut('-')
    first = try parse_number(start.trim())
    last = try parse_number((end else start).trim())
    if first > last { return none }
    ranges.push(LessonRange { first, last })
  }

  ranges
}

pub spec fn names(ranges: [LessonRange], number: Int) -> Bool {
  any range in ranges { range.first <= number <= range.last }
}

// Leaves out the highest-numbered lesson, wherever it's named.
pub fn without_last(covered: [LessonRange]) -> List<LessonRange> {
  claim every number: Int {
    names(result, number)
      == (names(covered, number) and any range in covered { number < range.last })
  }

  highest = covered.map(range => range.last).max() else return []
  var earlier = List<LessonRange>()
  for range in covered {
    if range.first < highest {
      earlier.push(LessonRange { first: range.first, last: min(range.last, highest - 1) })
    }
  }

  earlier
}

pub spec fn is_covered(lesson: Lesson, covered: [LessonRange]) -> Bool {
  names(covered, lesson.number)
}

pub spec fn is_taught(unit: Unit, lessons: [Lesson], covered: [LessonRange]) -> Bool {
  any lesson in lessons { is_covered(lesson, covered) and lesson.units.has(unit) }
}

pub spec fn is_taught_by_sight(word: Spelling, lessons: [Lesson], covered: [LessonRange]) -> Bool {
  any lesson in lessons { is_covered(lesson, covered) and lesson.sight_words.has(word) }
}

// What a class has learned.
pub type Class {
  pub readonly units: Set<Unit> = Set(),
  pub readonly sight_words: Set<Spelling> = Set(),
}

pub fn Class.after(lessons: [Lesson], covered: [LessonRange]) -> Class {
  claim every unit: Unit { result.units.has(unit) == is_taught(unit, lessons, covered) }
  claim every word: Spelling {
    result.sight_words.has(word) == is_taught_by_sight(word, lessons, covered)
  }

  var class = Class {}
  for lesson in lessons {
    if not covered.any(range => range.first <= lesson.number <= range.last) { continue }
    class.units.extend(lesson.units)
    class.sight_words.extend(lesson.sight_words)
  }

  class
}

pub fn Class.can_sound_out(self, word: Word) -> Bool { word.units.all(unit => @units.has(unit)) }

pub fn Class.can_read(self, word: Word) -> Bool {
  @can_sound_out(word) or @sight_words.has(word.units)
}

pub fn Class.can_practise(self, sound: Unit, word: Word) -> Bool {
  word.units.has(sound) and @can_sound_out(word)
}

// What an exercise is chosen for: practice of `sound` that `class` can read, and that the `earlier`
// class couldn't. Without `new`, the earlier class has had no lessons. It can't sound out any word,
// and so nothing is left out.
pub data Goal { class: Class, earlier: Class, sound: Unit }
