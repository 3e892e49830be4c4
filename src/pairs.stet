// Finds pairs of words that differ by one sound, such as lima and luma.
import ./lessons { Class }
import ./spelling { Unit, Word }

const max_pairs = 3

// `word` has the sound that's being practised.
pub data Pair { word: Word, partner: Word }

// The positions in a word list of words that differ only in one place, such as all those like l_ma.
pub type Family = List<Size>

// A language may list these as units, so that words like n'omu can be spelled.
fn is_silent(unit: Unit) -> Bool { unit == "'" or unit == "-" }

// This runs once for a language, so that no request has to compare every word with every other.
pub fn find_families(words: [Word]) -> List<Family> {
  var by_pattern = Map<Text, Family>()
  for position, word in words {
    for gap, unit in word.units {
      if is_silent(unit) { continue }
      pattern = word.units[..gap].join("|") + "_" + word.units[gap + 1..].join("|")
      by_pattern.get_or_insert(pattern, []).push(position)
    }
  }

  by_pattern.retain((_, family) => family.size > 1)
  by_pattern.values()
}

pub spec fn differ_by_one_unit(a: Word, b: Word) -> Bool {
  a.units.size == b.units.size and any gap in 0..a.units.size {
    a.units[gap] != b.units[gap]
      and every at in 0..a.units.size { at == gap or a.units[at] == b.units[at] }
  }
}

fn are_a_pair(a: Word, b: Word) -> Bool {
  claim result == differ_by_one_unit(a, b)

  if a.units.size != b.units.size { return false }
  for gap, unit in a.units {
    if unit != b.units[gap] { return a.units[gap + 1..] == b.units[gap + 1..] }
  }

  false
}

// Whether the sound itself is what tells the two words apart.
fn Pair.contrasts(self, sound: Unit) -> Bool { @word.count(sound) != @partner.count(sound) }

pub spec fn Pair.suits(self, words: [Word], class: Class, sound: Unit) -> Bool {
  words.has(@word)
    and words.has(@partner)
    and class.can_practise(sound, @word)
    and class.can_sound_out(@partner)
    and differ_by_one_unit(@word, @partner)
}

fn pair_in(family: Family, words: [Word], class: Class, sound: Unit) -> Pair? {
  claim if result is some(pair) { pair.suits(words, class, sound) }

  // A word with the sound in the family's gap has it once more than the rest do.
  practice = family.filter(at => class.can_practise(sound, words[at]))
  word = words[try practice.min_by(at => -words[at].count(sound))]
  partner =
    try family.first_where(at => class.can_sound_out(words[at]) and are_a_pair(word, words[at]))
  Pair { word, partner: words[partner] }
}

// Pairs that contrast the sound come first, and then those that have it in both words.
pub fn choose(families: [Family], words: [Word], class: Class, sound: Unit) -> List<Pair> {
  claim every pair in result { pair.suits(words, class, sound) }

  var contrasting = List<Pair>(), sharing = List<Pair>()
  for family in families {
    if contrasting.size == max_pairs { break }
    pair = pair_in(family, words, class, sound) else continue
    if pair.contrasts(sound) {
      contrasting.push(pair)
    } else if sharing.size < max_pairs {
      sharing.push(pair)
    }
  }

  contrasting + sharing.first_items(max_pairs - contrasting.size)
}
