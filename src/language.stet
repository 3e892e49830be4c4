// What the educators of one language have supplied.
import ./lessons { Lesson, LessonNumber }
import ./pairs { Family }
import ./spelling { Alphabet, Unit, Word }

// A reply has room for a word, a pair and a sentence, each at its longest.
pub const max_sentence_bytes = 128

pub type SentenceText = Text where it.size <= max_sentence_bytes

// `text` is the words with their punctuation.
pub data Sentence { text: SentenceText, words: List<Word> }

pub data Language {
  alphabet: Alphabet = Alphabet(),
  lessons: List<Lesson> = [],
  words: List<Word> = [],       // in the order that they're offered in
  families: List<Family> = [],  // of `words`
  sentences: List<Sentence> = [],
}

// Whether the course runs as far as this lesson.
pub fn Language.reaches(self, number: LessonNumber) -> Bool {
  @lessons.any(lesson => lesson.number >= number)
}
