// Makes up languages and their files, for model.tests.
import random { Rng }
import ./spelling_model { Glyph, Letter, Script, Style, possible_groups, shown, written }

const lesson_count = 4

pub data Spoken { written: Text, shown: Text, sounds: List<Text> }

pub data Saying {
  written: Text = "",
  shown: Text = "",
  words: List<Spoken> = [],
  marks: List<(Text, Text)> = [],  // before and after each word
}

pub data Course {
  script: Script,
  lesson_of: Map<Text, Int> = Map(),  // for each sound that any lesson teaches
  sight_words: List<(Int, Spoken)> = [],
  words: List<Spoken> = [],
  sentences: List<Saying> = [],
  quoted: List<Saying> = [],  // left out of the file, since each has to be refused
}

fn pick<T: Copy>(edit rng: Rng, items: [T]) -> T { items[rng.below(items.size)] }

fn make_glyph(edit rng: Rng) -> Glyph {
  often: List<Letter> = [:a, :n, :n, :n, :y, :g]
  Glyph {
    letter: pick(edit rng, often + Letter.all),
    style: pick(edit rng, Style.all),
    follows_bar: rng.chance(0.1),
  }
}

// Most words are an earlier one with a letter changed, so that there are pairs.
fn make_words(edit rng: Rng, script: Script, max_letters: Int) -> List<Spoken> {
  var words = List<Spoken>(), spellings = List<List<Glyph>>()
  wanted = rng.between(2, 24)
  while words.size < wanted {
    var glyphs = if spellings.is_empty() or rng.chance(0.2) {
      List.filled_by(rng.between(max_letters / 3, max_letters), _ => make_glyph(edit rng))
    } else {
      pick(edit rng, spellings)
    }

    changed = rng.below(glyphs.size)
    glyphs[changed] = make_glyph(edit rng)
    sounds = script.sounds(glyphs) else continue
    if words.any(word => word.sounds != sounds and word.sounds.join("") == sounds.join("")) {
      continue
    }

    words.push(Spoken { written: written(glyphs), shown: shown(glyphs), sounds })
    spellings.push(glyphs)
  }

  words
}

const marks: List<(Str, Str)> = [("", ""), ("", ","), ("“", "!”"), ("(", ") …")]

fn make_sentence(edit rng: Rng, words: [Spoken]) -> Saying {
  var saying = Saying {}
  for at in 0..rng.between(1, 5) {
    word = pick(edit rng, words)
    (opening, closing) = marks[rng.below(marks.size)]
    longer = saying.shown + (if at == 0 { "" } else { " " }) + opening + word.shown + closing
    if longer.size > 128 { break }
    saying.shown = longer
    saying.written.add("  {opening}{word.written}{closing}")
    saying.words.push(word)
    saying.marks.push((opening, closing))
  }

  saying
}

fn Saying.has_single_quotes(self) -> Bool {
  var is_open = false
  for word in @words {
    if word.sounds[0] == "'" { is_open = true }
    if is_open and word.sounds.join("").ends_with("'") { return true }
  }

  false
}

pub fn make_course(edit rng: Rng) -> Course {
  var course = Course { script: Script { groups: possible_groups.filter(_ => rng.chance(0.6)) } }
  for unit in course.script.units() {
    if rng.chance(0.95) { course.lesson_of[unit] = rng.between(1, lesson_count) }
  }

  // Long words make replies that have to be fitted.
  max_letters = pick(edit rng, [4, 24])
  words = make_words(edit rng, course.script, max_letters)
  for word in words {
    if rng.chance(0.8) { course.words.push(word) }
    if rng.chance(0.4) {
      course.sight_words.push((rng.between(1, lesson_count), word))
    }

    if rng.chance(0.4) {
      saying = make_sentence(edit rng, words)
      if saying.has_single_quotes() {
        course.quoted.push(saying)
      } else {
        course.sentences.push(saying)
      }
    }
  }

  if not course.sentences.is_empty() and rng.chance(0.3) {
    course.sentences.push(pick(edit rng, course.sentences))
  }

  course
}

pub fn Course.file(self) -> Text {
  var file = ""
  for number in reverse 1..=lesson_count {
    taught = @lesson_of.keys().filter(unit => @lesson_of.get(unit) == number)
    file.add("lesson {number}: {taught.join(" ")}\n")
  }

  for (number, word) in @sight_words { file.add("sight {number}: {word.written}\n") }
  for word in @words { file.add("words: {word.written}\n") }
  for sentence in @sentences { file.add("sentence:{sentence.written}\n") }

  file + @script.lines()
}
