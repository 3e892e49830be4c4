// Finds pairs of words that differ by one sound, such as lima and luma.
import ./lessons { Class }
import ./spelling { Unit, Word }

const max_pairs = 3

// `word` has the sound that's being practised.
pub data Pair { word: Word, partner: Word }

// Words that differ only in the unit at `gap`, such as all those like l_ma. The members are their
// positions in a word list.
pub data Family { gap: Size, members: List<Size> = [] }

// A language may list these as units, so that words like n'omu can be spelled.
fn is_silent(unit: Unit) -> Bool { unit == "'" or unit == "-" }

// This runs once for a language, so that no request has to compare every word with every other.
pub fn find_families(words: [Word]) -> List<Family> {
  var by_pattern = Map<(Size, Text), Family>()
  for position, word in words {
    for gap, unit in word.units {
      if is_silent(unit) { continue }
      pattern = word.units[..gap].join("|") + "_" + word.units[gap + 1..].join("|")
      by_pattern.get_or_insert((gap, pattern), Family { gap }).members.push(position)
    }
  }

  by_pattern.retain((_, family) => family.members.size > 1)
  by_pattern.values()
}

pub spec fn differ_by_one_unit(a: Word, b: Word) -> Bool {
  a.units.size == b.units.size and any gap in 0..a.units.size {
    a.units[gap] != b.units[gap]
      and every at in 0..a.units.size { at == gap or a.units[at] == b.units[at] }
  }
}

fn are_a_pair(a: Word, b: Word) -> Bool {
  claim result == differ_by_one_unit(a, b)

  if a.units.size != b.units.size { return false }
  for gap, unit in a.units {
    if unit != b.units[gap] { return a.units[gap + 1..] == b.units[gap + 1..] }
  }

  false
}

// Whether this is those two words, in either order.
fn Pair.is_of(self, a: Word, b: Word) -> Bool {
  (@word.units == a.units and @partner.units == b.units)
    or (@word.units == b.units and @partner.units == a.units)
}

pub spec fn Pair.suits(self, words: [Word], class: Class, sound: Unit) -> Bool {
  words.has(@word)
    and words.has(@partner)
    and class.can_practise(sound, @word)
    and class.can_sound_out(@partner)
    and differ_by_one_unit(@word, @partner)
}

// In a contrasting pair, the sound itself is what tells the two words apart.
type Wanted = contrasting | any_pair

type Search { words: [Word], class: read Class, sound: Unit }

// Finds a pair in the family that hasn't been chosen yet.
fn Search.next_pair(self, chosen: [Pair], family: Family, wanted: Wanted) -> Pair? {
  claim if result is some(pair) { pair.suits(@words, @class, @sound) }

  for at in family.members {
    word = @words[at]
    if wanted is :contrasting and word.units[family.gap] != @sound { continue }
    if not @class.can_practise(@sound, word) { continue }
    for other in family.members {
      partner = @words[other]
      if @class.can_sound_out(partner)
          and are_a_pair(word, partner)
          and not chosen.any(pair => pair.is_of(word, partner)) {
        return Pair { word, partner }
      }
    }
  }

  none
}

// Returns whether a pair was added.
fn Search.add_one(self, edit chosen: List<Pair>, family: Family, wanted: Wanted) -> Bool {
  if chosen.size >= max_pairs { return false }
  pair = @next_pair(chosen, family, wanted) else return false
  chosen.push(pair)
  true
}

fn Search.add_all(self, edit chosen: List<Pair>, family: Family, wanted: Wanted) {
  while @add_one(edit chosen, family, wanted) {}
}

// Pairs that contrast the sound come first, and then those that have it in both words. For variety,
// every family is asked for one pair of a kind before any is asked for a second.
pub fn choose(families: [Family], words: [Word], class: Class, sound: Unit) -> List<Pair> {
  claim every pair in result { pair.suits(words, class, sound) }

  search = Search { words, class, sound }
  var chosen = List<Pair>(), with_sound = List<Size>()
  for at, family in families {
    if chosen.size >= max_pairs { return chosen }
    if not family.members.any(member => class.can_practise(sound, words[member])) { continue }
    with_sound.push(at)
    _ = search.add_one(edit chosen, family, :contrasting)
  }

  for at in with_sound { search.add_all(edit chosen, families[at], :contrasting) }
  for at in with_sound { _ = search.add_one(edit chosen, families[at], :any_pair) }
  for at in with_sound { search.add_all(edit chosen, families[at], :any_pair) }
  chosen
}
