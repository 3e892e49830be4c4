// What several modules' tests do to get started.
import ./exercise { Topic }
import ./language_file
import ./lessons { LessonRange }
import ./pages { PageCount }
import ./protocol { Languages }
import ./reply
import ./samples
import ./spelling { Alphabet }

pub fn alphabet_of(units: Str) -> Alphabet {
  var alphabet = Alphabet()
  for unit in units.words() { alphabet.add(unit) }
  alphabet
}

// The first `count` pages of practice for m, from these lines of a file. The class knows m, ŋ and
// the vowels.
pub fn pages_for(lines: Str, count: PageCount = pages.max_pages) -> List<Text> {
  language = language_file.parse("units: a e i o u m ŋ\nlesson 1: a e i o u m ŋ\n{lines}")
  topic = Topic { covered: [LessonRange { first: 1, last: 1 }], sound: "m" }
  chosen = exercise.choose(language, topic, pages.needed_for(count))
  pages.split(chosen, count).map(page => reply.of_page(page))
}

// A request may call the file's language lug, as README.md does, or just x.
pub fn languages_of(file: Str) -> Languages {
  language = language_file.parse(file)
  Map.of_pairs([("lug", language), ("x", language)])
}

// What a server with this file sends back, if anything.
pub fn ask(datagram: Str, file: Str = samples.shipped_course) -> Text? {
  protocol.reply_to(languages_of(file), datagram)
}
