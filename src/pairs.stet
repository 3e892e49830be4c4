// Finds pairs of words that differ by one sound, such as lima and luma.
part proofs/pairs

import ./lessons { Class }
import ./spelling { Unit, Word, is_silent }

const max_pairs = 3

// `word` has the sound that's being practised.
pub data Pair { word: Word, partner: Word }

// Words that differ only in the unit at `gap`, such as all those like l_ma. The members are their
// positions in a word list.
pub data Family { gap: Size, members: List<Size> = [] }

// The words have different sounds at `gap`, and are otherwise alike.
spec fn differ_only_at(a: Word, b: Word, gap: Int) -> Bool {
  a.units.size == b.units.size
    and 0 <= gap < a.units.size
    and a.units[gap] != b.units[gap]
    and a.units[gap] != "'"
    and a.units[gap] != "-"
    and b.units[gap] != "'"
    and b.units[gap] != "-"
    and every at in 0..a.units.size { at == gap or a.units[at] == b.units[at] }
}

pub spec fn differ_by_one_sound(a: Word, b: Word) -> Bool {
  any gap in 0..a.units.size { differ_only_at(a, b, gap) }
}

// Whether the sound itself is what tells the two words apart.
pub spec fn Pair.contrasts(self, sound: Unit) -> Bool {
  any gap in 0..@word.units.size {
    differ_only_at(@word, @partner, gap) and @word.units[gap] == sound
  }
}

// Any two words that differ by one sound are together in a family.
pub spec fn have_every_pair(families: [Family], words: [Word]) -> Bool {
  every a in 0..words.size {
    every b in 0..words.size {
      every gap in 0..words[a].units.size {
        if differ_only_at(words[a], words[b], gap) {
          any family in families {
            family.gap == gap and family.members.has(a) and family.members.has(b)
          }
        }
      }
    }
  }
}

// A gap, and the units around it.
type Pattern = (Size, Text)

fn add_to_family(edit by_pattern: Map<Pattern, Family>, word: Word, position: Size, gap: Size) {
  claim is_filed(by_pattern, word, position, gap)
  claim every other: Word {
    every at: Size {
      every place: Size {
        if is_filed(old by_pattern, other, at, place) { is_filed(by_pattern, other, at, place) }
      }
    }
  }

  proved require every key, family in by_pattern { family.gap == key.0 }
  claim every key, family in by_pattern { family.gap == key.0 }

  if is_silent(word.units[gap]) { return }
  around = word.units[..gap].join("|") + "_" + word.units[gap + 1..].join("|")
  by_pattern.get_or_insert((gap, around), Family { gap }).members.push(position)
}

// This runs once for a language, so that no request has to compare every word with every other.
pub fn find_families(words: [Word]) -> List<Family> {
  claim have_every_pair(result, words)

  var by_pattern = Map<Pattern, Family>()
  for position, word in words {
    // Each word so far is in the family of each of its gaps.
    invariant are_filed(by_pattern, words, position)
    invariant every key, family in by_pattern { family.gap == key.0 }

    for gap in 0..word.units.size {
      invariant are_filed(by_pattern, words, position)
      invariant every earlier in 0..gap { is_filed(by_pattern, word, position, earlier) }

      add_to_family(edit by_pattern, word, position, gap)
    }
  }

  spec filed = by_pattern
  by_pattern.retain((_, family) => family.members.size > 1)
  families = by_pattern.values()

  proof filing_finds_every_pair(filed, families, words)
  families
}

fn are_a_pair(a: Word, b: Word, gap: Size) -> Bool {
  claim result == differ_only_at(a, b, gap)

  a.units.size == b.units.size
    and a.units[gap] != b.units[gap]
    and not (is_silent(a.units[gap]) or is_silent(b.units[gap]))
    and a.units[..gap] == b.units[..gap]
    and a.units[gap + 1..] == b.units[gap + 1..]
}

// Whether this is those two words, in either order.
fn Pair.is_of(self, a: Word, b: Word) -> Bool {
  (@word.units == a.units and @partner.units == b.units)
    or (@word.units == b.units and @partner.units == a.units)
}

pub spec fn Pair.suits(self, words: [Word], class: Class, sound: Unit) -> Bool {
  words.has(@word)
    and words.has(@partner)
    and class.can_practise(sound, @word)
    and class.can_sound_out(@partner)
    and differ_by_one_sound(@word, @partner)
}

pub spec fn has_pair(chosen: [Pair], a: Word, b: Word) -> Bool {
  any pair in chosen {
    (pair.word.units == a.units and pair.partner.units == b.units)
      or (pair.word.units == b.units and pair.partner.units == a.units)
  }
}

pub spec fn are_distinct(chosen: [Pair]) -> Bool {
  every at, pair in chosen { not has_pair(chosen[..at], pair.word, pair.partner) }
}

type Wanted = contrasting | any_pair

type Search { words: [Word], class: read Class, sound: Unit }

// Finds a pair in the family that hasn't been chosen yet.
fn Search.next_pair(self, chosen: [Pair], family: Family, wanted: Wanted) -> Pair? {
  claim if result is some(pair) {
    pair.suits(@words, @class, @sound) and not has_pair(chosen, pair.word, pair.partner)
  }

  claim if result is some(pair) and wanted is :contrasting { pair.contrasts(@sound) }
  claim if result is none { @has_used_up(chosen, family, wanted) }

  for at in family.members {
    word = @words[at]
    if wanted is :contrasting and word.units[family.gap] != @sound { continue }
    if not @class.can_practise(@sound, word) { continue }
    for other in family.members {
      partner = @words[other]
      if @class.can_sound_out(partner)
          and are_a_pair(word, partner, family.gap)
          and not chosen.any(pair => pair.is_of(word, partner)) {
        return Pair { word, partner }
      }
    }
  }

  none
}

// Adds up to `most` of the family's pairs, while there's room.
fn Search.add_pairs(
  self,
  edit chosen: List<Pair>,
  family: Family,
  wanted: Wanted,
  most: Size = max_pairs,
) {
  claim (old chosen).is_prefix_of(chosen) and chosen.size <= max(old chosen.size, max_pairs)
  claim every at in old chosen.size..chosen.size {
    chosen[at].suits(@words, @class, @sound)
      and (wanted is :any_pair or chosen[at].contrasts(@sound))
  }

  claim if are_distinct(old chosen) { are_distinct(chosen) }
  claim if chosen.size < min(most, max_pairs) { @has_used_up(chosen, family, wanted) }

  limit = min(chosen.size + most, max_pairs)
  while chosen.size < limit {
    pair = @next_pair(chosen, family, wanted) else return
    chosen.push(pair)
  }
}

fn Search.add_rest(
  self,
  edit chosen: List<Pair>,
  families: [Family],
  with_sound: [Size],
  wanted: Wanted,
) {
  proved require have_every_pair(families, @words)
  proved require every at, family in families {
    if @has_sound(family) { with_sound.has(at) }
  }

  claim (old chosen).is_prefix_of(chosen) and chosen.size <= max(old chosen.size, max_pairs)
  claim every at in old chosen.size..chosen.size {
    chosen[at].suits(@words, @class, @sound)
      and (wanted is :any_pair or chosen[at].contrasts(@sound))
  }

  claim if are_distinct(old chosen) { are_distinct(chosen) }
  claim if chosen.size < max_pairs { @has_all(chosen, wanted) }

  for done, at in with_sound {
    invariant if chosen.size < max_pairs {
      every earlier in with_sound[..done] {
        earlier < families.size and @has_used_up(chosen, families[earlier], wanted)
      }
    }

    @add_pairs(edit chosen, families[at], wanted)
  }

  prove if chosen.size < max_pairs { @has_all(chosen, wanted) } by {
    none_is_missed(self, chosen, families, with_sound, wanted)
  }
}

// Pairs that contrast the sound come first, and then those that have it in both words. For variety,
// every family is asked for one pair of a kind before any is asked for a second.
pub fn choose(families: [Family], words: [Word], class: Class, sound: Unit) -> List<Pair> {
  proved require have_every_pair(families, words)
  claim every pair in result { pair.suits(words, class, sound) }
  claim result.size <= 3 and are_distinct(result)

  // A pair is only left out if there are three others.
  claim if result.size < 3 {
    every pair: Pair {
      if pair.suits(words, class, sound) { has_pair(result, pair.word, pair.partner) }
    }
  }

  // One that doesn't contrast the sound comes after all that do.
  claim every at, sent in result {
    sent.contrasts(sound) or every pair: Pair {
      if pair.suits(words, class, sound) and pair.contrasts(sound) {
        has_pair(result[..at], pair.word, pair.partner)
      }
    }
  }

  search = Search { words, class, sound }
  var chosen = List<Pair>(), with_sound = List<Size>()
  for at, family in families {
    if chosen.size >= max_pairs { return chosen }
    if not family.members.any(member => class.can_practise(sound, words[member])) { continue }
    with_sound.push(at)
    search.add_pairs(edit chosen, family, :contrasting, most: 1)
  }

  search.add_rest(edit chosen, families, with_sound, :contrasting)

  // So far they all contrast the sound. If there's still room, no other pair does.
  prove every pair in chosen { pair.contrasts(sound) }
  for at in with_sound {
    invariant every pair in chosen { pair.suits(words, class, sound) }

    search.add_pairs(edit chosen, families[at], :any_pair, most: 1)
  }

  search.add_rest(edit chosen, families, with_sound, :any_pair)
  chosen
}
