// Chooses an exercise for a class.
import ./language { Language }
import ./lessons { Class, LessonRange, is_taught, is_taught_by_sight }
import ./pairs { Pair, differ_by_one_sound }
import ./sentence { Sentence }
import ./spelling { Run, Unit, Word, bare }

const max_words = 6
const max_pairs = 3

pub data Exercise { words: List<Word>, pairs: List<Pair>, sentence: Sentence? }

spec fn uses_taught_units(word: Word, language: Language, covered: [LessonRange]) -> Bool {
  every unit in word.units { is_taught(unit, language.lessons, covered) }
}

spec fn is_practice(word: Word, language: Language, covered: [LessonRange], sound: Unit) -> Bool {
  word.units.has(sound) and uses_taught_units(word, language, covered)
}

spec fn is_readable(word: Word, language: Language, covered: [LessonRange]) -> Bool {
  uses_taught_units(word, language, covered)
    or is_taught_by_sight(word.units, language.lessons, covered)
}

// A practice word, and another of taught units that differs from it by one sound.
spec fn is_practice_pair(
  pair: Pair,
  language: Language,
  covered: [LessonRange],
  sound: Unit,
) -> Bool {
  language.words.has(pair.word)
    and is_practice(pair.word, language, covered, sound)
    and language.words.has(pair.partner)
    and uses_taught_units(pair.partner, language, covered)
    and differ_by_one_sound(pair.word, pair.partner)
}

spec fn qualifies(
  sentence: Sentence,
  language: Language,
  covered: [LessonRange],
  sound: Unit,
) -> Bool {
  every word in sentence.words { is_readable(word, language, covered) }
    and any word in sentence.words { is_practice(word, language, covered, sound) }
}

pub spec fn is_possible(language: Language, covered: [LessonRange], sound: Unit) -> Bool {
  any word in language.words { is_practice(word, language, covered, sound) }
    or any sentence in language.sentences { qualifies(sentence, language, covered, sound) }
}

// The words have to be the language's own, or nya could pass as a word of n, y and a.
pub spec fn Exercise.can_be_read(self, language: Language, covered: [LessonRange]) -> Bool {
  every word in @words + @pairs.map(pair => pair.word) + @pairs.map(pair => pair.partner) {
    language.words.has(word) and is_readable(word, language, covered)
  }
    and if @sentence is some(sentence) {
      language.sentences.has(sentence)
        and every word in sentence.words { is_readable(word, language, covered) }
    }
}

// Knowing n and y is never enough for ny. A class only sounds out a word that shows a group, with
// no bar in it, if it was taught that group or a longer unit that holds it, such as nny.
pub proof fn letters_never_stand_for_a_group(
  language: Language,
  covered: [LessonRange],
  word: Word,
  run: Run,
  group: Str,
) {
  require language.words.has(word) or any each in language.sentences { each.words.has(word) }
  require not group.is_empty() and language.alphabet.find_sound(group) is not none
  require word.runs.has(run) and run.letters.contains(group)
  claim if uses_taught_units(word, language, covered) {
    any unit in word.units {
      unit.contains(group) and is_taught(unit, language.lessons, covered)
    }
  }

  spelling.keeps_group_whole(language.alphabet, word, run, group)
}

// Nor is knowing á and a enough for aa, whichever of the word and the group has the accents.
pub proof fn marked_letters_never_stand_for_a_group(
  language: Language,
  covered: [LessonRange],
  word: Word,
  run: Run,
  group: Text,
) {
  require language.words.has(word) or any each in language.sentences { each.words.has(word) }
  require language.alphabet.lists(group) and not bare(group).is_empty()
  require word.runs.has(run) and run.units.map(unit => bare(unit)).join("").contains(bare(group))
  claim if uses_taught_units(word, language, covered) {
    any unit in word.units {
      bare(unit).contains(bare(group)) and is_taught(unit, language.lessons, covered)
    }
  }

  spelling.accents_hide_no_group(language.alphabet, word, run, group)
}

fn choose_words(words: [Word], class: Class, sound: Unit) -> List<Word> {
  claim every word in result { words.has(word) and class.can_practise(sound, word) }
  claim result.size == min(max_words, words.count(word => class.can_practise(sound, word)))
  claim result == words.filter(word => class.can_practise(sound, word)).first_items(6)

  var chosen = List<Word>()
  for word in words {
    if chosen.size < max_words and class.can_practise(sound, word) { chosen.push(word) }
  }

  chosen
}

fn suits(sentence: Sentence, class: Class, sound: Unit) -> Bool {
  sentence.words.all(word => class.can_read(word))
    and sentence.words.any(word => class.can_practise(sound, word))
}

// Takes the sentence with the most words that practise the sound, and the earliest in a tie.
fn choose_sentence(sentences: [Sentence], class: Class, sound: Unit) -> Sentence? {
  claim if result is some(chosen) { sentences.has(chosen) and suits(chosen, class, sound) }
  claim if result is none {
    every sentence in sentences { not suits(sentence, class, sound) }
  }

  var best: Sentence? = none, most_practice = 0
  for sentence in sentences {
    if not suits(sentence, class, sound) { continue }
    practice = sentence.words.count(word => class.can_practise(sound, word))
    if best is none or practice > most_practice {
      best = sentence
      most_practice = practice
    }
  }

  best
}

pub data UntaughtSound {}

pub fn choose(language: Language, covered: [LessonRange], sound: Unit) -> Exercise {
  claim succeeds == is_taught(sound, language.lessons, covered)

  // The words are the educator's, have the sound, and use only taught units.
  claim if succeeds {
    every word in result.words {
      language.words.has(word) and is_practice(word, language, covered, sound)
    }
  }

  // They're the first six such words of the language's list, or all of them.
  claim if succeeds {
    result.words
      == language.words.filter(word => is_practice(word, language, covered, sound)).first_items(6)
  }

  // If there's such a word, the exercise has one.
  claim if succeeds and result.words.is_empty() {
    every word in language.words { not is_practice(word, language, covered, sound) }
  }

  claim if succeeds {
    every pair in result.pairs { is_practice_pair(pair, language, covered, sound) }
  }

  // A pair is only left out if there are three others.
  claim if succeeds { pairs.are_distinct(result.pairs) }
  claim if succeeds and result.pairs.size < 3 {
    every pair: Pair {
      if is_practice_pair(pair, language, covered, sound) {
        pairs.has_pair(result.pairs, pair.word, pair.partner)
      }
    }
  }

  // One that doesn't contrast the sound comes after all that do.
  claim if succeeds {
    every at, sent in result.pairs {
      sent.contrasts(sound) or every pair: Pair {
        if is_practice_pair(pair, language, covered, sound) and pair.contrasts(sound) {
          pairs.has_pair(result.pairs[..at], pair.word, pair.partner)
        }
      }
    }
  }

  // A sentence is sent if one qualifies, and never one that doesn't.
  claim if succeeds {
    match result.sentence {
      some(sent) => language.sentences.has(sent) and qualifies(sent, language, covered, sound)
      none => every other in language.sentences { not qualifies(other, language, covered, sound) }
    }
  }

  class = Class.after(language.lessons, covered)
  if not class.units.has(sound) { fail UntaughtSound {} }

  // The class can practise just the words that the lessons allow.
  prove language.words.filter(word => class.can_practise(sound, word))
    == language.words.filter(word => is_practice(word, language, covered, sound))
  Exercise {
    words: choose_words(language.words, class, sound),
    pairs: pairs.choose(language.families, language.words, class, sound, max_pairs),
    sentence: choose_sentence(language.sentences, class, sound),
  }
}

pub fn Exercise.is_empty(self) -> Bool { @words.is_empty() and @sentence is none }
