// Tests whole replies against a slow model of SPEC.md, on generated languages. The model knows each
// word's sounds from the start, and shares no code with the server.
import ./language_file
import ./protocol

type Sound = a | n | y | ny
type Number = Int where 1 <= it <= 3
data Spoken { first: Sound, rest: List<Sound> }

data Course {
  lesson_of: [Number; 4],  // for each sound
  sight_words: List<(Number, Spoken)>,
  words: List<Spoken>,
  sentences: List<(Spoken, Spoken)>,
}

fn Spoken.sounds(self) -> List<Sound> {
  var sounds: List<Sound> = [@first]
  sounds.extend(@rest.first_items(2))  // Short words make pairs more often.
  sounds
}

fn Spoken.shown(self) -> Text { @sounds().map(sound => sound.name).join("") }

// An n and then a y are read as ny, so this is what a child really has to know.
fn Spoken.heard(self) -> List<Sound> {
  var heard = List<Sound>()
  for sound in @sounds() {
    if sound is :y and heard.last() == :n { heard[heard.size - 1] = :ny } else { heard.push(sound) }
  }

  heard
}

fn Course.file(self) -> Text {
  var file = "units: a n y ny\n"
  for number in 1..=3 {
    taught = Sound.all.filter(sound => @lesson_of[Int(sound)] == number)
    file.add("lesson {number}: {taught.map(sound => sound.name).join(" ")}\n")
  }

  for (number, word) in @sight_words { file.add("sight {number}: {word.shown()}\n") }
  for word in @words { file.add("words: {word.shown()}\n") }
  for (first, second) in @sentences { file.add("sentence: {first.shown()}, {second.shown()}!\n") }

  file
}

fn one_sound_apart(a: [Sound], b: [Sound]) -> Bool {
  a.size == b.size and List.filled_by(a.size, at => at).count(at => a[at] != b[at]) == 1
}

// All that a reply may hold.
data Allowed { words: Set<Text> = Set(), pairs: Set<Text> = Set(), sentences: Set<Text> = Set() }

fn Course.sounds_out(self, covered: [Number], word: Spoken) -> Bool {
  word.heard().all(sound => covered.has(@lesson_of[Int(sound)]))
}

fn Course.reads(self, covered: [Number], word: Spoken) -> Bool {
  @sounds_out(covered, word)
    or @sight_words.any(((number, known)) => covered.has(number) and known.shown() == word.shown())
}

fn Course.practises(self, covered: [Number], sound: Sound, word: Spoken) -> Bool {
  @sounds_out(covered, word) and word.heard().has(sound)
}

fn Course.allowed(self, covered: [Number], sound: Sound) -> Allowed {
  var allowed = Allowed {}
  for word in @words.filter(each => @practises(covered, sound, each)) {
    allowed.words.add(word.shown())
    for other in @words {
      if @sounds_out(covered, other) and one_sound_apart(word.heard(), other.heard()) {
        allowed.pairs.add("{word.shown()}/{other.shown()}")
      }
    }
  }

  for (first, second) in @sentences {
    has_sound = @practises(covered, sound, first) or @practises(covered, sound, second)
    if has_sound and @reads(covered, first) and @reads(covered, second) {
      allowed.sentences.add("{first.shown()}, {second.shown()}!")
    }
  }

  allowed
}

fn part(reply: Str, label: Str) -> Text {
  reply.lines().filter_map(line => line.strip_prefix(label)).join("\n")
}

test "a reply has only what the model allows, and lacks no part that it could have" (
  course: Course,
  first: Number,
  others: List<Number>,
  sound: Sound,
) {
  covered = others + [first]
  request = "x {covered.map(number => "{number}").join(",")} {sound.name}"
  languages: protocol.Languages = Map.of_pairs([("x", language_file.parse(course.file()))])
  reply = protocol.reply_to(languages, request) else panic("a request gets a reply")
  allowed = course.allowed(covered, sound)

  words = part(reply, "Words: ")
  expect words.words().all(word => allowed.words.has(word))
  expect Set.of(words.words().list()).size == min(6, allowed.words.size)

  pairs = part(reply, "Pairs: ")
  expect pairs.words().all(pair => allowed.pairs.has(pair))
  expect pairs.is_empty() == allowed.pairs.is_empty()

  sentence = part(reply, "Sentence: ")
  expect if sentence.is_empty() {
    allowed.sentences.is_empty()
  } else {
    allowed.sentences.has(sentence)
  }
}
