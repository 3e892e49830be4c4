// What the educators of one language have supplied.
import ./lessons { Lesson }
import ./spelling { Alphabet, Word }

pub data Language {
  alphabet: Alphabet = Alphabet(),
  lessons: List<Lesson> = [],
  words: List<Word> = [],  // in the order that they're offered in
}
