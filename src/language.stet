// What the educators of one language have supplied.
import ./lessons { Lesson, LessonNumber }
import ./pairs { Family }
import ./sentence { Sentence }
import ./spelling { Alphabet, Unit, Word }

pub data Language {
  alphabet: Alphabet = Alphabet(),
  lessons: List<Lesson> = [],
  words: List<Word> = [],       // in the order that they're offered in
  families: List<Family> = [],  // of `words`
  sentences: List<Sentence> = [],
}

// Whether the course runs as far as this lesson.
pub fn Language.reaches(self, number: LessonNumber) -> Bool {
  @lessons.any(lesson => lesson.number >= number)
}
