// Chooses an exercise for a class.
part proofs/exercise

import ./characters { bare }
import ./language { Language }
import ./lessons { Class, Goal, LessonRange, is_taught, is_taught_by_sight }
import ./pairs { Pair, differ_by_one_sound }
import ./sentence { Sentence, Starred }
import ./spelling { Run, Unit, Word }

pub data Exercise { words: List<Word>, pairs: List<Pair>, sentences: List<Starred> }

pub data Counts { words: Size, pairs: Size, sentences: Size }

// What a teacher asks for. Anything that would qualify with just the `earlier` lessons is left out.
// Without `new` there are none of those, and nothing qualifies with no lessons.
pub data Topic { covered: List<LessonRange>, sound: Unit, earlier: List<LessonRange> = [] }

spec fn uses_taught_units(word: Word, language: Language, covered: [LessonRange]) -> Bool {
  every unit in word.units { is_taught(unit, language.lessons, covered) }
}

spec fn is_practice(word: Word, language: Language, covered: [LessonRange], sound: Unit) -> Bool {
  word.units.has(sound) and uses_taught_units(word, language, covered)
}

spec fn is_readable(word: Word, language: Language, covered: [LessonRange]) -> Bool {
  uses_taught_units(word, language, covered)
    or is_taught_by_sight(word.units, language.lessons, covered)
}

// A practice word, and another of taught units that differs from it by one sound.
spec fn is_practice_pair(
  pair: Pair,
  language: Language,
  covered: [LessonRange],
  sound: Unit,
) -> Bool {
  language.words.has(pair.word)
    and is_practice(pair.word, language, covered, sound)
    and language.words.has(pair.partner)
    and uses_taught_units(pair.partner, language, covered)
    and differ_by_one_sound(pair.word, pair.partner)
}

spec fn qualifies(
  sentence: Sentence,
  language: Language,
  covered: [LessonRange],
  sound: Unit,
) -> Bool {
  every word in sentence.words { is_readable(word, language, covered) }
    and any word in sentence.words { is_practice(word, language, covered, sound) }
}

pub spec fn is_possible(language: Language, covered: [LessonRange], sound: Unit) -> Bool {
  any word in language.words { is_practice(word, language, covered, sound) }
    or any sentence in language.sentences { qualifies(sentence, language, covered, sound) }
}

pub spec fn Topic.wants_word(self, language: Language, word: Word) -> Bool {
  is_practice(word, language, @covered, @sound)
    and not is_practice(word, language, @earlier, @sound)
}

pub spec fn Topic.wants_pair(self, language: Language, pair: Pair) -> Bool {
  is_practice_pair(pair, language, @covered, @sound)
    and not is_practice_pair(pair, language, @earlier, @sound)
}

pub spec fn Topic.wants_sentence(self, language: Language, sentence: Sentence) -> Bool {
  qualifies(sentence, language, @covered, @sound)
    and not qualifies(sentence, language, @earlier, @sound)
}

pub spec fn Topic.wants_anything(self, language: Language) -> Bool {
  any word in language.words { @wants_word(language, word) }
    or any pair: Pair { @wants_pair(language, pair) }
    or any sentence in language.sentences { @wants_sentence(language, sentence) }
}

// A word has a star just when the class can read it only by sight.
spec fn has_right_stars(sent: Starred, language: Language, covered: [LessonRange]) -> Bool {
  every word in sent.sentence.words {
    sent.starred_words.has(word)
      == (is_taught_by_sight(word.units, language.lessons, covered)
        and not uses_taught_units(word, language, covered))
  }
}

// The words have to be the language's own, or nya could pass as a word of n, y and a.
pub spec fn Exercise.can_be_read(self, language: Language, covered: [LessonRange]) -> Bool {
  every word in @words + @pairs.map(pair => pair.word) + @pairs.map(pair => pair.partner) {
    language.words.has(word) and is_readable(word, language, covered)
  }
    and every sent in @sentences {
      language.sentences.has(sent.sentence)
        and has_right_stars(sent, language, covered)
        and every word in sent.sentence.words { is_readable(word, language, covered) }
    }
}

// Knowing n and y is never enough for ny. A class only sounds out a word that shows a group, with
// no bar in it, if it was taught that group or a longer unit that holds it, such as nny.
pub proof fn letters_never_stand_for_a_group(
  language: Language,
  covered: [LessonRange],
  word: Word,
  run: Run,
  group: Str,
) {
  require language.words.has(word) or any each in language.sentences { each.words.has(word) }
  require not group.is_empty() and language.alphabet.find_sound(group) is not none
  require word.runs.has(run) and run.letters.contains(group)
  claim if uses_taught_units(word, language, covered) {
    any unit in word.units {
      unit.contains(group) and is_taught(unit, language.lessons, covered)
    }
  }

  spelling.keeps_group_whole(language.alphabet, word, run, group)
}

// Nor is knowing á and a enough for aa, whichever of the word and the group has the accents.
pub proof fn marked_letters_never_stand_for_a_group(
  language: Language,
  covered: [LessonRange],
  word: Word,
  run: Run,
  group: Text,
) {
  require language.words.has(word) or any each in language.sentences { each.words.has(word) }
  require language.alphabet.lists(group) and not bare(group).is_empty()
  require word.runs.has(run) and run.units.map(unit => bare(unit)).join("").contains(bare(group))
  claim if uses_taught_units(word, language, covered) {
    any unit in word.units {
      bare(unit).contains(bare(group)) and is_taught(unit, language.lessons, covered)
    }
  }

  spelling.accents_hide_no_group(language.alphabet, word, run, group)
}

fn is_wanted_word(word: Word, goal: Goal) -> Bool {
  goal.class.can_practise(goal.sound, word) and not goal.earlier.can_practise(goal.sound, word)
}

fn choose_words(words: [Word], goal: Goal, most: Size) -> List<Word> {
  claim result == words.filter(word => is_wanted_word(word, goal)).first_items(most)

  var chosen = List<Word>()
  for word in words {
    if chosen.size < most and is_wanted_word(word, goal) { chosen.push(word) }
  }

  chosen
}

fn suits(sentence: Sentence, class: Class, sound: Unit) -> Bool {
  sentence.words.all(word => class.can_read(word))
    and sentence.words.any(word => class.can_practise(sound, word))
}

fn is_wanted_sentence(sentence: Sentence, goal: Goal) -> Bool {
  suits(sentence, goal.class, goal.sound) and not suits(sentence, goal.earlier, goal.sound)
}

fn practice_in(sentence: Sentence, goal: Goal) -> Size {
  sentence.words.count(word => goal.class.can_practise(goal.sound, word))
}

// The positions of the sentences that suit, those with the most practice first, and then the
// earliest.
fn rank_sentences(sentences: [Sentence], goal: Goal) -> List<Size> {
  claim every at in result { at < sentences.size }
  claim every at, sentence in sentences { result.has(at) == is_wanted_sentence(sentence, goal) }

  claim result.all_distinct(at => at)

  var ranked = List<(Size, Size)>()
  for at, sentence in sentences {
    invariant every each in ranked { each.0 < at and is_wanted_sentence(sentences[each.0], goal) }

    invariant ranked.all_distinct(each => each.0)
    invariant every done in 0..at {
      if is_wanted_sentence(sentences[done], goal) {
        any each in ranked { each.0 == done }
      }
    }

    if is_wanted_sentence(sentence, goal) { ranked.push((at, practice_in(sentence, goal))) }
  }

  ranked.sort_by_int(((_, practice)) => -practice)
  ranked.map(((at, _)) => at)
}

// How the claims star a sentence. They can't call `starred_for` itself, since it isn't proved never
// to panic, and a list of its results would need that. This function's result is optional, so the
// prover reads a panic as none. The code that runs doesn't call it.
fn starred_at(sentences: [Sentence], at: Size, class: Class) -> Starred? {
  (try sentences.get(at)).starred_for(class)
}

fn choose_sentences(sentences: [Sentence], goal: Goal, most: Size) -> List<Starred> {
  claim result
    == rank_sentences(sentences, goal)
      .filter_map(at => starred_at(sentences, at, goal.class))
      .first_items(most)
  claim if sentences.all_distinct(each => each.text) {
    result.all_distinct(each => each.sentence.text)
  }

  claim every chosen in result {
    sentences.has(chosen.sentence) and is_wanted_sentence(chosen.sentence, goal)
  }

  claim every chosen in result {
    every word in chosen.sentence.words {
      chosen.starred_words.has(word) != goal.class.can_sound_out(word)
    }
  }

  claim if result.size < most {
    every sentence in sentences {
      if is_wanted_sentence(sentence, goal) {
        any chosen in result { chosen.sentence == sentence }
      }
    }
  }

  ranked = rank_sentences(sentences, goal)
  best = ranked.first_items(most)
  starred = best.map(at => sentences[at].starred_for(goal.class))
  prove every place, at in best { starred_at(sentences, at, goal.class) == starred[place] }
  proof starred_in_order(sentences, goal.class, ranked, starred)
  starred
}

spec fn Topic.goal(self, language: Language) -> Goal {
  Goal {
    class: Class.after(language.lessons, @covered),
    earlier: Class.after(language.lessons, @earlier),
    sound: @sound,
  }
}

// A topic's three lists, in full.
pub spec fn Topic.words(self, language: Language) -> [Word] {
  language.words.filter(word => @wants_word(language, word))
}

pub spec fn Topic.pairs(self, language: Language) -> [Pair] {
  opaque
  pairs.in_order(language.families, language.words, @goal(language))
}

pub spec fn Topic.sentences(self, language: Language) -> [Starred] {
  opaque
  goal = @goal(language)
  rank_sentences(language.sentences, goal)
    .filter_map(at => starred_at(language.sentences, at, goal.class))
}

pub data UntaughtSound {}

// Returns the start of each of the topic's three lists.
pub fn choose(language: Language, topic: Topic, most: Counts) -> Exercise {
  claim succeeds == is_taught(topic.sound, language.lessons, topic.covered)

  // Each list begins the same way, however much of it is asked for.
  claim if succeeds {
    result.words == topic.words(language).first_items(most.words)
      and result.pairs == topic.pairs(language).first_items(most.pairs)
      and result.sentences == topic.sentences(language).first_items(most.sentences)
  }

  // Nothing comes twice.
  claim if succeeds {
    result.words.all_distinct(word => word.units)
      and pairs.are_distinct(result.pairs)
      and result.sentences.all_distinct(sent => sent.sentence.text)
  }

  // `Topic.words` is just the words that qualify, so those need no more claims. The other two lists
  // only say what order things come in, and the rest of the claims say what's in them.

  // Each pair qualifies, and one that does is only left out if there are enough others.
  claim if succeeds {
    every pair in result.pairs { topic.wants_pair(language, pair) }
  }

  claim if succeeds and result.pairs.size < most.pairs {
    every pair: Pair {
      if topic.wants_pair(language, pair) { pairs.has_pair(result.pairs, pair.word, pair.partner) }
    }
  }

  // A pair that doesn't contrast the sound comes after all that do.
  claim if succeeds {
    every at, sent in result.pairs {
      sent.contrasts(topic.sound) or every pair: Pair {
        if topic.wants_pair(language, pair) and pair.contrasts(topic.sound) {
          pairs.has_pair(result.pairs[..at], pair.word, pair.partner)
        }
      }
    }
  }

  // Each sentence qualifies, and one that does is only left out if there are enough others.
  claim if succeeds {
    every sent in result.sentences {
      language.sentences.has(sent.sentence) and topic.wants_sentence(language, sent.sentence)
    }
  }

  claim if succeeds and result.sentences.size < most.sentences {
    every other in language.sentences {
      if topic.wants_sentence(language, other) {
        any sent in result.sentences { sent.sentence == other }
      }
    }
  }

  // No child is left to sound out a word that she can't, or told to read whole one that she can.
  claim if succeeds {
    every sent in result.sentences {
      every word in sent.sentence.words {
        sent.starred_words.has(word) != uses_taught_units(word, language, topic.covered)
      }
    }
  }

  class = Class.after(language.lessons, topic.covered)
  if not class.units.has(topic.sound) { fail UntaughtSound {} }
  goal = Goal { class, earlier: Class.after(language.lessons, topic.earlier), sound: topic.sound }

  proof topic_is_followed(language, topic, goal)
  proof lessons_are_followed(goal.class, language, topic.covered, topic.sound)
  Exercise {
    words: choose_words(language.words, goal, most.words),
    pairs: pairs.choose(language.families, language.words, goal, most.pairs),
    sentences: choose_sentences(language.sentences, goal, most.sentences),
  }
}

// Whether anything qualifies, new or not.
pub fn has_practice(language: Language, covered: [LessonRange], sound: Unit) -> Bool {
  claim result == is_possible(language, covered, sound)

  class = Class.after(language.lessons, covered)
  language.words.any(word => class.can_practise(sound, word))
    or language.sentences.any(sentence => suits(sentence, class, sound))
}

pub fn Exercise.is_empty(self) -> Bool {
  @words.is_empty() and @pairs.is_empty() and @sentences.is_empty()
}

pub fn Exercise.counts(self) -> Counts {
  Counts { words: @words.size, pairs: @pairs.size, sentences: @sentences.size }
}

pub fn Exercise.first(self, most: Counts) -> Exercise {
  Exercise {
    words: @words.first_items(most.words),
    pairs: @pairs.first_items(most.pairs),
    sentences: @sentences.first_items(most.sentences),
  }
}

pub fn Exercise.remove_first(edit self, counts: Counts) {
  @words.remove_range(0, counts.words)
  @pairs.remove_range(0, counts.pairs)
  @sentences.remove_range(0, counts.sentences)
}
