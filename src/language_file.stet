// Reads the file that educators write for a language. README.md describes it.
import unicode
import ./characters { normalize }
import ./language { Language, has_no_repeats, spells_all }
import ./lessons { Lesson, LessonNumber }
import ./sentence { Sentence }
import ./spelling { Alphabet, Spelling, Unit, Word }

pub data Mistake { line_number: Int, advice: Text }
pub data Mistakes { all: List<Mistake> }

type BadLine { advice: Text }

// In "lesson 2: k u", the heading is ["lesson", "2"]. The body ends at the line's first #.
type Line { number: Int, heading: List<Text>, body: Text }

// `Str.lines` only knows LF and CR LF, but an editor may begin a new line at any of these too.
fn is_other_line_break(c: Char) -> Bool {
  c is '\r' | '\u{b}' | '\u{c}' | '\u{85}' | '\u{2028}' | '\u{2029}'
}

fn split_lines(text: Str) -> List<Str> {
  text.lines().flat_map(line => unicode.split_where(line, is_other_line_break))
}

fn parse_line(number: Int, text: Str) -> Line? {
  content = unicode.trim(text.cut('#').0)
  if content.is_empty() { return none }
  line = Line { number, heading: [], body: content }
  (heading, some(body)) = content.cut(':') else return line
  Line { ..line, heading: unicode.words(heading).map(word => unicode.lower(word)), body }
}

fn Line.mistake(self, bad: BadLine) -> Mistake {
  Mistake { line_number: @number, advice: bad.advice }
}

fn add_units(edit alphabet: Alphabet, body: Str) {
  for written in unicode.words(body) {
    alphabet.add(written) catch e { fail BadLine { advice: "'{written}' {e.advice}" } }
  }
}

fn read_unit(alphabet: Alphabet, written: Str) -> Unit {
  unit = normalize(written)
  if not alphabet.has(unit) {
    fail BadLine { advice: "'{written}' isn't listed under units" }
  }

  unit
}

fn add_typed_form(edit alphabet: Alphabet, written: Str, body: Str) {
  if alphabet.find_sound(normalize(written)) is not none {
    fail BadLine { advice: "'{written}' already names a sound" }
  }

  unit = read_unit(alphabet, unicode.trim(body))
  alphabet.add_typed_form(written, unit) catch e {
    fail BadLine { advice: "'{written}' {e.advice}" }
  }
}

// A typed form names a unit, so all the units come first.
fn read_alphabet(lines: [Line], edit mistakes: List<Mistake>) -> Alphabet {
  var alphabet = Alphabet()
  for line in lines {
    if line.heading != ["units"] { continue }
    add_units(edit alphabet, line.body) catch e { mistakes.push(line.mistake(e)) }
  }

  for line in lines {
    ["typed", written] = line.heading else continue
    add_typed_form(edit alphabet, written, line.body) catch e { mistakes.push(line.mistake(e)) }
  }

  alphabet
}

// Reads the other lines, once the alphabet is complete.
type Reader {
  alphabet: Alphabet,
  lessons: List<Lesson> = [],
  words: List<Word> = [],
  sentences: List<Sentence> = [],
  splits: Map<Text, Spelling> = Map(),  // how each spelling so far was split
  listed: Set<Spelling> = Set(),        // the practice words so far
  texts: Set<Text> = Set(),             // of the sentences so far
}
  claim spells_all(@alphabet, @words, @sentences)
  claim has_no_repeats(@words, @sentences)
  claim every word in @words { @listed.has(word.units) }
  claim every sentence in @sentences { @texts.has(sentence.text) }

// A bar that's left out of one copy of a word would change which class is sent that copy.
fn Reader.note_split(edit self, word: Word) {
  earlier = @splits.get_or_insert(word.units.join(""), word.units)
  if earlier != word.units {
    fail BadLine {
      advice: "'{word.text}' was split as {earlier.join("|")} before: use the same bars",
    }
  }
}

fn Reader.read_word(edit self, written: Str) -> Word {
  word = @alphabet.read_word(written) catch e {
    fail BadLine { advice: "'{written}' {e.advice()}" }
  }

  @note_split(word)
  word
}

fn read_lesson_number(written: Str) -> LessonNumber {
  lessons.parse_number(written) else fail BadLine { advice: "'{written}' isn't a lesson's number" }
}

fn Reader.add_lesson(edit self, number: LessonNumber, body: Str) {
  if @lessons.any(lesson => lesson.number == number) {
    fail BadLine { advice: "there's already a lesson {number}" }
  }

  units = unicode.words(body).map(written => read_unit(@alphabet, written))
  @lessons.push(Lesson { number, units })
}

fn Reader.add_words(edit self, body: Str) {
  for written in unicode.words(body) {
    word = @read_word(written)
    if @listed.add(word.units) { @words.push(word) }
  }
}

fn Reader.add_sight_words(edit self, number: LessonNumber, body: Str) {
  spellings = unicode.words(body).map(written => @read_word(written).units)
  edit lesson = @lessons.first_where(each => each.number == number)
    else fail BadLine { advice: "there's no lesson {number} above this line" }
  lesson.sight_words.append(spellings)
}

fn Reader.add_sentence(edit self, body: Str) {
  sentence = Sentence.read(@alphabet, body) catch e { fail BadLine { advice: e.advice() } }
  for word in sentence.words { @note_split(word) }
  if @texts.add(sentence.text) { @sentences.push(sentence) }
}

// A new heading that has no number has to be added to `sentence.ends_with_heading` too.
fn Reader.add_line(edit self, line: Line) {
  match line.heading {
    ["units"] | ["typed", _] => {}  // `read_alphabet` has read these already.
    ["lesson", number] => @add_lesson(read_lesson_number(number), line.body)
    ["sight", number] => @add_sight_words(read_lesson_number(number), line.body)
    ["words"] => @add_words(line.body)
    ["sentence"] => @add_sentence(line.body)
    else => fail BadLine { advice: "start the line with a heading, such as 'words:'" }
  }
}

// Whether the first # could be part of a word or a sentence, and so can't begin a comment.
fn first_hash_is_stray(text: Str) -> Bool {
  (start, some(end)) = text.cut('#') else return false
  if unicode.trim(start).is_empty() { return false }
  neighbors = start.char_list().last_items(1) + end.char_list().first_items(1)
  not neighbors.all(c => c.is_space())
}

fn find_stray_hashes(written: [Str]) -> List<Mistake> {
  advice = "to write a comment, start the line with # or put a space on each side of it"
  var mistakes = List<Mistake>()
  for index, text in written {
    if first_hash_is_stray(text) { mistakes.push(Mistake { line_number: index + 1, advice }) }
  }

  mistakes
}

// The alphabet's mistakes come first, and then all the rest by line. A line with a stray # is
// listed for that alone, since cutting it there may have caused its other mistake.
fn list_mistakes(
  take in_alphabet: List<Mistake>,
  take others: List<Mistake>,
  take stray_hashes: List<Mistake>,
) -> List<Mistake> {
  cut_lines = Set.of(stray_hashes.map(mistake => mistake.line_number))
  in_alphabet.retain(mistake => not cut_lines.has(mistake.line_number))
  others.retain(mistake => not cut_lines.has(mistake.line_number))
  others.append(stray_hashes)
  others.sort_by_int(mistake => mistake.line_number)
  in_alphabet + others
}

// Fails with one mistake for each line that has any.
pub fn parse(text: Str) -> Language fails Mistakes {
  // A line with a stray # is still read, so that those that rely on it aren't listed too.
  written = split_lines(text)
  var lines = List<Line>()
  for index, each in written {
    if parse_line(index + 1, each) is some(line) { lines.push(line) }
  }

  // The alphabet is read first, so that a group at the foot of the file applies to the words above.
  var in_alphabet = List<Mistake>(), others = List<Mistake>()
  var reader = Reader { alphabet: read_alphabet(lines, edit in_alphabet) }
  for line in lines {
    reader.add_line(line) catch e { others.push(line.mistake(e)) }
  }

  mistakes = list_mistakes(in_alphabet, others, find_stray_hashes(written))
  if not mistakes.is_empty() { fail Mistakes { all: mistakes } }
  Language(reader.alphabet, reader.lessons, reader.words, reader.sentences)
}
