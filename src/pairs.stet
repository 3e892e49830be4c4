// Finds pairs of words that differ by one sound, such as lima and luma.
part proofs/pairs

import ./lessons { Goal }
import ./spelling { Unit, Word, is_silent }

// `word` has the sound that's being practised.
pub data Pair { word: Word, partner: Word }

// Words that differ only in the unit at `gap`, such as all those like l_ma. The members are their
// positions in a word list.
pub data Family { gap: Size, members: List<Size> = [] }

// The words have different sounds at `gap`, and are otherwise alike.
spec fn differ_only_at(a: Word, b: Word, gap: Int) -> Bool {
  a.units.size == b.units.size
    and 0 <= gap < a.units.size
    and a.units[gap] != b.units[gap]
    and a.units[gap] != "'"
    and a.units[gap] != "-"
    and b.units[gap] != "'"
    and b.units[gap] != "-"
    and every at in 0..a.units.size { at == gap or a.units[at] == b.units[at] }
}

pub spec fn differ_by_one_sound(a: Word, b: Word) -> Bool {
  any gap in 0..a.units.size { differ_only_at(a, b, gap) }
}

// Whether the sound itself is what tells the two words apart.
pub spec fn Pair.contrasts(self, sound: Unit) -> Bool {
  any gap in 0..@word.units.size {
    differ_only_at(@word, @partner, gap) and @word.units[gap] == sound
  }
}

// Any two words that differ by one sound are together in a family.
pub spec fn have_every_pair(families: [Family], words: [Word]) -> Bool {
  every a in 0..words.size {
    every b in 0..words.size {
      every gap in 0..words[a].units.size {
        if differ_only_at(words[a], words[b], gap) {
          any family in families {
            family.gap == gap and family.members.has(a) and family.members.has(b)
          }
        }
      }
    }
  }
}

// A gap, and the units around it.
type Pattern = (Size, Text)

fn add_to_family(edit by_pattern: Map<Pattern, Family>, word: Word, position: Size, gap: Size) {
  claim is_filed(by_pattern, word, position, gap)
  claim every other: Word {
    every at: Size {
      every place: Size {
        if is_filed(old by_pattern, other, at, place) { is_filed(by_pattern, other, at, place) }
      }
    }
  }

  proved require every key, family in by_pattern { family.gap == key.0 }
  claim every key, family in by_pattern { family.gap == key.0 }

  if is_silent(word.units[gap]) { return }
  around = word.units[..gap].join("|") + "_" + word.units[gap + 1..].join("|")
  by_pattern.get_or_insert((gap, around), Family { gap }).members.push(position)
}

// This runs once for a language, so that no request has to compare every word with every other.
pub fn find_families(words: [Word]) -> List<Family> {
  claim have_every_pair(result, words)

  var by_pattern = Map<Pattern, Family>()
  for position, word in words {
    // Each word so far is in the family of each of its gaps.
    invariant are_filed(by_pattern, words, position)
    invariant every key, family in by_pattern { family.gap == key.0 }

    for gap in 0..word.units.size {
      invariant are_filed(by_pattern, words, position)
      invariant every earlier in 0..gap { is_filed(by_pattern, word, position, earlier) }

      add_to_family(edit by_pattern, word, position, gap)
    }
  }

  spec filed = by_pattern
  by_pattern.retain((_, family) => family.members.size > 1)
  families = by_pattern.values()

  proof filing_finds_every_pair(filed, families, words)
  families
}

fn are_a_pair(a: Word, b: Word, gap: Size) -> Bool {
  claim result == differ_only_at(a, b, gap)

  a.units.size == b.units.size
    and a.units[gap] != b.units[gap]
    and not (is_silent(a.units[gap]) or is_silent(b.units[gap]))
    and a.units[..gap] == b.units[..gap]
    and a.units[gap + 1..] == b.units[gap + 1..]
}

// Whether this is those two words, in either order.
fn Pair.is_of(self, a: Word, b: Word) -> Bool {
  (@word.units == a.units and @partner.units == b.units)
    or (@word.units == b.units and @partner.units == a.units)
}

pub spec fn Pair.suits(self, words: [Word], goal: Goal) -> Bool {
  words.has(@word)
    and words.has(@partner)
    and goal.class.can_practise(goal.sound, @word)
    and goal.class.can_sound_out(@partner)
    and not (goal.earlier.can_sound_out(@word) and goal.earlier.can_sound_out(@partner))
    and differ_by_one_sound(@word, @partner)
}

pub spec fn has_pair(chosen: [Pair], a: Word, b: Word) -> Bool {
  any pair in chosen {
    (pair.word.units == a.units and pair.partner.units == b.units)
      or (pair.word.units == b.units and pair.partner.units == a.units)
  }
}

pub spec fn are_distinct(chosen: [Pair]) -> Bool {
  every at, pair in chosen { not has_pair(chosen[..at], pair.word, pair.partner) }
}

// Either the sound itself tells a pair's words apart, or both have it and they differ elsewhere.
type Kind = contrasting | sharing

// How many of a family's pairs it's asked for.
type Share = first | all

// A pair is left out if the goal's `earlier` class could sound out both of its words.
type Search { words: [Word], goal: read Goal }

fn Search.can_lead(self, word: Word, gap: Size, kind: Kind) -> Bool {
  (word.units.get(gap) == @goal.sound) == (kind is :contrasting)
    and @goal.class.can_practise(@goal.sound, word)
}

fn Search.can_follow(self, partner: Word, gap: Size) -> Bool {
  partner.units.get(gap) != @goal.sound and @goal.class.can_sound_out(partner)
}

fn Search.is_new(self, word: Word) -> Bool {
  not @goal.earlier.can_sound_out(word) and @goal.class.can_sound_out(word)
}

fn Search.may_have_pairs(self, family: Family) -> Bool {
  family.members.any(at => @goal.class.can_practise(@goal.sound, @words[at]))
    and family.members.any(at => @is_new(@words[at]))
}

// The pair of the words at these two positions, if they make one of this kind.
spec fn Search.pair_at(self, at: Size, other: Size, gap: Size, kind: Kind) -> [Pair] {
  word = @words.get(at) else return []
  partner = @words.get(other) else return []
  is_wanted = @can_lead(word, gap, kind)
    and @can_follow(partner, gap)
    and not (@goal.earlier.can_sound_out(word) and @goal.earlier.can_sound_out(partner))
    and differ_only_at(word, partner, gap)
  if is_wanted { [Pair { word, partner }] } else { [] }
}

spec fn Search.led_by(self, at: Size, others: [Size], gap: Size, kind: Kind) -> [Pair] {
  others.flat_map(other => @pair_at(at, other, gap, kind))
}

spec fn Search.offers(self, family: Family, kind: Kind, share: Share) -> [Pair] {
  all = family.members.flat_map(at => @led_by(at, family.members, family.gap, kind))
  if share is :first { all.first_items(1) } else { all }
}

spec fn Search.round(self, families: [Family], kind: Kind, share: Share) -> [Pair] {
  families.flat_map(family => @offers(family, kind, share))
}

// Adds each of the offers in turn, unless those two words already make a pair.
spec fn extended(chosen: [Pair], offers: [Pair]) -> [Pair] {
  claim chosen.is_prefix_of(result)

  last = offers.last() else return chosen
  before = extended(chosen, offers[..offers.size - 1])
  if has_pair(before, last.word, last.partner) { before } else { before + [last] }
}

// All the pairs, however many are asked for.
pub spec fn in_order(families: [Family], words: [Word], goal: Goal) -> [Pair] {
  search = Search { words, goal }
  first = extended([], search.round(families, :contrasting, :first))
  contrasting = extended(first, search.round(families, :contrasting, :all))
  next = extended(contrasting, search.round(families, :sharing, :first))
  extended(next, search.round(families, :sharing, :all))
}

// Adds those of the family's pairs that haven't been chosen yet, until there are `most` in all.
fn Search.add_pairs(
  self,
  edit chosen: List<Pair>,
  family: Family,
  kind: Kind,
  share: Share,
  most: Size,
) {
  proved require chosen.size <= most
  claim chosen == extended(old chosen, @offers(family, kind, share)).first_items(most)

  if not family.members.any(at => @can_lead(@words[at], family.gap, kind)) { return }
  partners = family.members.filter(at => @can_follow(@words[at], family.gap))

  // Trying every old word against every other would take too long in a large family.
  new_partners = partners.filter(at => not @goal.earlier.can_sound_out(@words[at]))
  spec all = @offers(family, kind, :all)
  spec var seen = List<Pair>()
  for done, at in family.members {
    invariant seen
      == family.members[..done].flat_map(each => @led_by(each, family.members, family.gap, kind))
    invariant chosen == extended(old chosen, seen) and chosen.size <= most
    invariant share is :all or seen.is_empty()

    word = @words[at]
    if not @can_lead(word, family.gap, kind) { continue }
    others = if @goal.earlier.can_sound_out(word) { new_partners[..] } else { partners[..] }
    prove @led_by(at, others, family.gap, kind)
        == @led_by(at, family.members, family.gap, kind) by {
      no_partner_is_missed(self, at, family, kind)
    }

    spec before = seen
    prove (before + @led_by(at, others, family.gap, kind)).is_prefix_of(all) by {
      comes_next(family.members, done, each => @led_by(each, family.members, family.gap, kind))
    }

    for tried, other in others {
      invariant seen == before + @led_by(at, others[..tried], family.gap, kind)
      invariant chosen == extended(old chosen, seen) and chosen.size <= most
      invariant share is :all or seen.is_empty()

      prove (seen + @pair_at(at, other, family.gap, kind)).is_prefix_of(all) by {
        comes_next(others, tried, each => @pair_at(at, each, family.gap, kind))
      }

      proof more_offers_only_add(old chosen, seen, @offers(family, kind, share))
      spec seen = seen + @pair_at(at, other, family.gap, kind)
      if chosen.size >= most { return }
      partner = @words[other]
      if not are_a_pair(word, partner, family.gap) { continue }
      if not chosen.any(pair => pair.is_of(word, partner)) { chosen.push(Pair { word, partner }) }
      if share is :first { return }
    }
  }
}

fn Search.add_round(
  self,
  edit chosen: List<Pair>,
  families: [read Family],
  kind: Kind,
  share: Share,
  most: Size,
) {
  proved require chosen.size <= most
  claim chosen == extended(old chosen, @round(families, kind, share)).first_items(most)

  for done, family in families {
    invariant chosen
      == extended(old chosen, @round(families[..done], kind, share)).first_items(most)

    proof next_in_round(self, old chosen, families, done, kind, share, most)
    if chosen.size >= most { return }
    @add_pairs(edit chosen, family, kind, share, most)
  }
}

// Does what `add_round` would for each family's first contrasting pair, and returns the families
// that may have pairs, so that the later rounds needn't look at the others again. Picking those out
// beforehand would mean reading every family, when the first few usually give enough pairs.
fn Search.add_first_round(
  self,
  edit chosen: List<Pair>,
  families: [Family],
  most: Size,
) -> List<read Family> {
  proved require chosen.is_empty()
  claim chosen == extended([], @round(families, :contrasting, :first)).first_items(most)

  // If more pairs are needed, the families that were left out have none to give.
  claim if chosen.size < most {
    every kind: Kind {
      every share: Share { @round(result, kind, share) == @round(families, kind, share) }
    }
  }

  var promising = List<read Family>()
  for done, family in families {
    invariant chosen
      == extended([], @round(families[..done], :contrasting, :first)).first_items(most)
    invariant every kind: Kind {
      every share: Share {
        @round(promising, kind, share) == @round(families[..done], kind, share)
      }
    }

    proof next_in_round(self, [], families, done, :contrasting, :first, most)
    proof skipped_family_offers_nothing(self, family)
    if chosen.size >= most { break }
    if not @may_have_pairs(family) { continue }
    promising.push(family)
    @add_pairs(edit chosen, family, :contrasting, :first, most)
  }

  promising
}

// Returns the first `most` pairs, as a language may have billions. Pairs that contrast the sound
// come first, and then those that have it in both words. For variety, every family is asked for one
// pair of a kind before any is asked for the rest.
pub fn choose(families: [Family], words: [Word], goal: Goal, most: Size) -> List<Pair> {
  proved require have_every_pair(families, words)
  claim result == in_order(families, words, goal).first_items(most)
  claim every pair in result { pair.suits(words, goal) }
  claim result.size <= most and are_distinct(result)

  // A pair is only left out if there are enough others.
  claim if result.size < most {
    every pair: Pair {
      if pair.suits(words, goal) { has_pair(result, pair.word, pair.partner) }
    }
  }

  // One that doesn't contrast the sound comes after all that do.
  claim every at, sent in result {
    sent.contrasts(goal.sound) or every pair: Pair {
      if pair.suits(words, goal) and pair.contrasts(goal.sound) {
        has_pair(result[..at], pair.word, pair.partner)
      }
    }
  }

  search = Search { words, goal }
  proof none_is_missed(search, families)
  var chosen = List<Pair>()
  promising = search.add_first_round(edit chosen, families, most)
  if chosen.size >= most { return chosen }
  search.add_round(edit chosen, promising, :contrasting, :all, most)
  search.add_round(edit chosen, promising, :sharing, :first, most)
  search.add_round(edit chosen, promising, :sharing, :all, most)
  chosen
}
