// Tests whole replies against a slow model of SPEC.md and NOTES.md, on generated languages. The
// model shares no code with the server.
import random
import ./courses { Course, Saying, Spoken }
import ./language_file
import ./protocol

data Class { course: read Course, covered: List<Int>, sound: Text, only_new: Bool }

fn Class.knows(self, sound: Str) -> Bool {
  @course.lesson_of.get(sound) is some(number) and @covered.has(number)
}

fn Class.sounds_out(self, word: Spoken) -> Bool { word.sounds.all(sound => @knows(sound)) }

fn Class.reads(self, word: Spoken) -> Bool {
  @sounds_out(word)
    or @course.sight_words.any(
      ((number, known)) => @covered.has(number) and known.sounds == word.sounds
    )
}

fn Class.practises(self, word: Spoken) -> Bool { word.sounds.has(@sound) and @sounds_out(word) }

fn Class.qualifies(self, sentence: Saying) -> Bool {
  sentence.words.all(word => @reads(word)) and sentence.words.any(word => @practises(word))
}

fn Class.starred(self, sentence: Saying) -> Text {
  var parts = List<Text>()
  for at, word in sentence.words {
    (opening, closing) = sentence.marks[at]
    star = if @reads(word) and not @sounds_out(word) { "*" } else { "" }
    parts.push("{opening}{word.shown}{star}{closing}")
  }

  parts.join(" ")
}

// With new, a thing mustn't qualify once the highest lesson is left out.
fn Class.keeps(self, qualifies: fn(Class) -> Bool) -> Bool {
  covered = @covered.filter(number => number != @covered.max())
  qualifies(self) and not (@only_new and qualifies(Class { ..self, covered }))
}

fn word_list(course: Course) -> List<Spoken> {
  var words = List<Spoken>()
  for word in course.words {
    if not words.any(earlier => earlier.sounds == word.sounds) { words.push(word) }
  }

  words.sorted_by(word => word.sounds.size)
}

// Whether both words have a sound at the gap, and are alike everywhere else.
fn match_around(a: Spoken, b: Spoken, gap: Int) -> Bool {
  if a.sounds.size != b.sounds.size { return false }
  for at in 0..a.sounds.size {
    if at != gap and a.sounds[at] != b.sounds[at] { return false }
  }

  a.sounds[gap] is not "'" | "-" and b.sounds[gap] is not "'" | "-"
}

// Families are in the order of their first words, and then of their gaps.
fn Class.pairs(self, words: [Spoken], contrasting: Bool) -> List<Text> {
  var by_family = Map<(Int, Int), List<Text>>()
  for at, word in words {
    if not @practises(word) { continue }
    for gap, sound in word.sounds {
      if (sound == @sound) != contrasting { continue }
      for other in if contrasting { words } else { words[at + 1..] } {
        if not match_around(word, other, gap) or other.sounds[gap] == @sound { continue }
        if @keeps(class => class.practises(word) and class.sounds_out(other)) {
          first =
            words.find_where(each => match_around(word, each, gap)) else panic("it matches itself")
          by_family.get_or_insert((first, gap), []).push("{word.shown}/{other.shown}")
        }
      }
    }
  }

  families = by_family.entry_list().sorted_by(entry => entry.key)
  families.map(family => family.value[0]) + families.flat_map(family => copy family.value[1..])
}

fn lay_out(words: [Text], pairs: [Text], sentence: Text?, says_more: Bool) -> Text {
  var lines = List<Text>()
  if not words.is_empty() { lines.push("Words: {words.join(" ")}") }
  if not pairs.is_empty() { lines.push("Pairs: {pairs.join(" ")}") }
  if sentence is some(text) { lines.push("Sentence: {text}") }
  if says_more { lines.push("More") }
  lines.join("\n")
}

// What the generated requests have to reach, for the test to be worth much.
type Case =
  | untaught
  | nothing_readable
  | group
  | bar
  | sight_word
  | both_kinds_of_pair
  | word_left_out
  | pair_left_out
  | repeated_sentence
  | later_page
  | past_last_page
  | nothing_new
  | old_word_in_new_pair
  | new_by_sight

fn all_pages(
  take words: List<Text>,
  take pairs: List<Text>,
  sentences: [Text],
  edit reached: Set<Case>,
) -> List<Text> {
  var pages = List<Text>()
  for number in 1..=99 {
    sentence = sentences.get(number - 1)
    rest = lay_out(words, pairs, sentence, says_more: false)
    if words.size <= 6 and pairs.size <= 3 and sentences.size <= number and rest.size <= 256 {
      return pages + [rest]
    }

    var word_count = min(words.size, 6), pair_count = min(pairs.size, 3)
    while lay_out(words[..word_count], pairs[..pair_count], sentence, number < 99).size > 256 {
      if pair_count >= word_count {
        reached.add(:pair_left_out)
        pair_count -= 1
      } else {
        reached.add(:word_left_out)
        word_count -= 1
      }
    }

    pages.push(lay_out(words[..word_count], pairs[..pair_count], sentence, number < 99))
    words.remove_range(0, word_count)
    pairs.remove_range(0, pair_count)
  }

  pages
}

fn Class.expected_reply(self, page: Int, edit reached: Set<Case>) -> Text {
  advice = "Name all lessons covered, as in 1-8"
  if not @knows(@sound) {
    reached.add(:untaught)
    return "Sorry: those lessons don't teach that sound. {advice}"
  }

  listed = word_list(@course)
  practice = listed.filter(word => @practises(word))
  qualifying = @course.sentences.filter(each => @qualifies(each))
  if practice.is_empty() and qualifying.is_empty() {
    reached.add(:nothing_readable)
    return "Sorry: nothing with that sound can be read yet. {advice}"
  }

  words = practice.filter(word => @keeps(class => class.practises(word))).map(word => word.shown)
  kept = qualifying.filter(each => @keeps(class => class.qualifies(each)))
  ranked = kept.sorted_by(each => -each.words.count(word => @practises(word)))
  best = ranked.first()
  contrasting = @pairs(listed, contrasting: true)
  sharing = @pairs(listed, contrasting: false)
  pairs = contrasting + sharing
  if words.is_empty() and pairs.is_empty() and kept.is_empty() {
    reached.add(:nothing_new)
    return "Sorry: the last lesson adds nothing with that sound"
  }

  if pairs.any(pair => not words.has(pair.cut('/').0)) { reached.add(:old_word_in_new_pair) }
  if kept.any(each => not each.words.any(word => @keeps(class => class.sounds_out(word)))) {
    reached.add(:new_by_sight)
  }

  if @course.script.groups.has(@sound) { reached.add(:group) }
  if practice.first() is some(word) and word.written.has('|') { reached.add(:bar) }
  if best is some(sent) and not sent.words.all(word => @sounds_out(word)) {
    reached.add(:sight_word)
  }

  if 1 <= contrasting.size <= 2 and not sharing.is_empty() { reached.add(:both_kinds_of_pair) }

  var sentences = List<Text>()
  for each in ranked { sentences.push_unique(@starred(each)) }
  if sentences.size < ranked.size { reached.add(:repeated_sentence) }
  pages = all_pages(words, pairs, sentences, edit reached)
  if page > pages.size {
    reached.add(:past_last_page)
    return "Sorry: the last page is {pages.size}"
  }

  if page > 1 { reached.add(:later_page) }
  pages[page - 1]
}

const lesson_lists: List<(Str, List<Int>)> = [
  ("1-4", [1, 2, 3, 4]),
  ("2-4", [2, 3, 4]),
  ("4, 1-2", [1, 2, 4]),
  ("1-3,2", [1, 2, 3]),
  ("4,1-4", [1, 2, 3, 4]),
  ("3", [3]),
]

// Asks with no page, and then for each page until one is refused.
fn Class.compare_pages(self, languages: protocol.Languages, request: Str, edit reached: Set<Case>) {
  expect protocol.reply_to(languages, request) == @expected_reply(1, edit reached)
  for page in 1..=100 {
    expected = @expected_reply(page, edit reached)
    expect protocol.reply_to(languages, "{request} page {page}") == expected
    if expected.starts_with("Sorry") { return }
  }
}

// Asks for each sound of one language.
fn compare_replies(seed: Int) -> Set<Case> {
  var rng = random.new(seed), reached = Set<Case>()
  course = courses.make_course(edit rng)
  languages: protocol.Languages = Map.of_pairs([("x", language_file.parse(course.file()))])
  for saying in course.quoted {
    file = "{course.file()}sentence:{saying.written}"
    expect language_file.parse(file) fails language_file.Mistakes { .. }
  }

  for sound in course.script.units() {
    (lessons, covered) = lesson_lists[rng.below(lesson_lists.size)]
    typed = if sound == "ŋ" and rng.chance(0.5) { course.script.typed_form() } else { sound }
    var request = "x {lessons} {typed}"
    if rng.chance(0.5) {
      request = request.upper_ascii().replace("'", "’").replace("é", "e\u{301}")
    }

    class = Class { course, covered, sound, only_new: false }
    class.compare_pages(languages, request, edit reached)
    Class { ..class, only_new: true }.compare_pages(languages, "{request} new", edit reached)
  }

  reached
}

test "every reply is just what the model gives" (seed: Int) { _ = compare_replies(seed) }

test "the model agrees in each kind of case, on several languages" {
  reached = List.filled_by(150, seed => compare_replies(seed))
  expect Case.all.filter(case => reached.count(cases => cases.has(case)) < 5) == []
}
