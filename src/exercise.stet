// Chooses an exercise for a class.
import ./language { Language }
import ./lessons { Class, LessonRange, is_taught }
import ./spelling { Unit, Word }

const max_words = 6

pub data Exercise { words: List<Word> }

spec fn uses_taught_units(word: Word, language: Language, covered: [LessonRange]) -> Bool {
  every unit in word.units { is_taught(unit, language.lessons, covered) }
}

spec fn is_practice(word: Word, language: Language, covered: [LessonRange], sound: Unit) -> Bool {
  word.units.has(sound) and uses_taught_units(word, language, covered)
}

fn practises(class: Class, sound: Unit, word: Word) -> Bool {
  word.units.has(sound) and class.can_sound_out(word)
}

fn choose_words(words: [Word], class: Class, sound: Unit) -> List<Word> {
  claim every word in result { words.has(word) and practises(class, sound, word) }
  claim result.size == min(max_words, words.count(word => practises(class, sound, word)))

  var chosen = List<Word>()
  for word in words {
    if chosen.size < max_words and practises(class, sound, word) { chosen.push(word) }
  }

  chosen
}

pub data UntaughtSound {}

pub fn choose(language: Language, covered: [LessonRange], sound: Unit) -> Exercise {
  claim succeeds == is_taught(sound, language.lessons, covered)

  // The words are the educator's, have the sound, and use only taught units.
  claim if succeeds {
    every word in result.words {
      language.words.has(word) and is_practice(word, language, covered, sound)
    }
  }

  // If there's such a word, the exercise has one.
  claim if succeeds and result.words.is_empty() {
    every word in language.words { not is_practice(word, language, covered, sound) }
  }

  class = Class.after(language.lessons, covered)
  if not class.units.has(sound) { fail UntaughtSound {} }
  Exercise { words: choose_words(language.words, class, sound) }
}

pub fn Exercise.is_empty(self) -> Bool { @words.is_empty() }
