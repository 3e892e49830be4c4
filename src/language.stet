// What the educators of one language have supplied.
import ./lessons { Lesson, LessonNumber }
import ./pairs { Family }
import ./sentence { Sentence }
import ./spelling { Alphabet, Word }

pub spec fn spells_all(alphabet: Alphabet, words: [Word], sentences: [Sentence]) -> Bool {
  every word in words { alphabet.spells(word) } and every sentence in sentences {
    every word in sentence.words { alphabet.spells(word) }
  }
}

pub spec fn has_no_repeats(words: [Word], sentences: [Sentence]) -> Bool {
  words.all_distinct(word => word.units) and sentences.all_distinct(sentence => sentence.text)
}

pub type Language {
  pub readonly alphabet: Alphabet,
  pub readonly lessons: List<Lesson>,
  pub readonly words: List<Word>,       // in the order that they're offered in
  pub readonly families: List<Family>,  // of `words`
  pub readonly sentences: List<Sentence>,
}
  // Each word was split by the whole alphabet, and not by as much of it as had been read by then.
  claim spells_all(@alphabet, @words, @sentences)
  claim has_no_repeats(@words, @sentences)
  claim pairs.have_every_pair(@families, @words)

pub fn Language.new(
  take alphabet: Alphabet,
  take lessons: List<Lesson>,
  take words: List<Word>,
  take sentences: List<Sentence>,
) -> Language {
  proved require spells_all(alphabet, words, sentences)
  proved require has_no_repeats(words, sentences)

  words.sort_by_int(word => word.units.size)
  proof permutation_distinct(words, old words, word => word.units)
  families = pairs.find_families(words)
  Language { alphabet, lessons, words, families, sentences }
}

// Whether the course runs as far as this lesson.
pub fn Language.reaches(self, number: LessonNumber) -> Bool {
  @lessons.any(lesson => lesson.number >= number)
}
