// Why a Class can practise just what its lessons allow.
part of exercise

spec fn has_covered(class: Class, language: Language, covered: [LessonRange]) -> Bool {
  every unit: Unit {
    class.units.has(unit) == is_taught(unit, language.lessons, covered)
  }
    and every word: spelling.Spelling {
      class.sight_words.has(word) == is_taught_by_sight(word, language.lessons, covered)
    }
}

proof fn lessons_are_followed(
  class: Class,
  language: Language,
  covered: [LessonRange],
  sound: Unit,
) {
  require has_covered(class, language, covered)
  claim every word: Word {
    class.can_sound_out(word) == uses_taught_units(word, language, covered)
  }

  claim every each: Sentence {
    suits(each, class, sound) == qualifies(each, language, covered, sound)
  }

  prove every word: Word {
    class.can_sound_out(word) == uses_taught_units(word, language, covered)
  }

  prove every word: Word { class.can_read(word) == is_readable(word, language, covered) }
}

proof fn topic_is_followed(language: Language, topic: Topic, goal: Goal) {
  require has_covered(goal.class, language, topic.covered)
    and has_covered(goal.earlier, language, topic.earlier)
    and goal.sound == topic.sound
  claim language.words.filter(word => is_wanted_word(word, goal)) == topic.words(language)
  claim every pair: Pair {
    pair.suits(language.words, goal) == topic.wants_pair(language, pair)
  }

  claim every each in language.sentences {
    is_wanted_sentence(each, goal) == topic.wants_sentence(language, each)
  }

  lessons_are_followed(goal.class, language, topic.covered, topic.sound)
  lessons_are_followed(goal.earlier, language, topic.earlier, topic.sound)
}

// Starring just the first few sentences gives the start of what starring them all would.
proof fn starred_in_order(sentences: [Sentence], class: Class, ranked: [Size], first: [Starred]) {
  require first.size <= ranked.size and sentences.size <= 1 << 48
  require every place, sent in first { starred_at(sentences, ranked[place], class) == sent }
  claim first.is_prefix_of(ranked.filter_map(at => starred_at(sentences, at, class)))

  if not first.is_empty() { starred_in_order(sentences, class, ranked[1..], first[1..]) }
}
