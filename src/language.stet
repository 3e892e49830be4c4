// What the educators of one language have supplied.
import ./lessons { Lesson, LessonNumber }
import ./pairs { Family }
import ./spelling { Alphabet, Word }

pub data Language {
  alphabet: Alphabet = Alphabet(),
  lessons: List<Lesson> = [],
  words: List<Word> = [],       // in the order that they're offered in
  families: List<Family> = [],  // of `words`
}

// Whether the course runs as far as this lesson.
pub fn Language.reaches(self, number: LessonNumber) -> Bool {
  @lessons.any(lesson => lesson.number >= number)
}
