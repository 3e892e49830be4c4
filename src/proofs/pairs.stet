// Why no pair is missed.
part of pairs

spec fn pattern_of(word: Word, gap: Int) -> [u8] {
  if 0 <= gap < word.units.size {
    word.units[..gap].join("|") + "_" + word.units[gap + 1..].join("|")
  } else {
    []
  }
}

// The word at this position is in the family for this gap, unless the gap is silent.
spec fn is_filed(by_pattern: Map<Pattern, Family>, word: Word, position: Int, gap: Int) -> Bool {
  if 0 <= gap < word.units.size and not is_silent(word.units[gap]) {
    any key, family in by_pattern {
      key.0 == gap
        and key.1 == pattern_of(word, gap)
        and family.gap == gap
        and family.members.has(position)
    }
  }
}

spec fn are_filed(by_pattern: Map<Pattern, Family>, words: [Word], count: Int) -> Bool {
  every position in 0..min(count, words.size) {
    every gap in 0..words[position].units.size {
      is_filed(by_pattern, words[position], position, gap)
    }
  }
}

// The family has no more such pairs to give.
spec fn Search.has_used_up(self, chosen: [Pair], family: Family, wanted: Wanted) -> Bool {
  every a in family.members {
    every b in family.members {
      if a < @words.size
          and b < @words.size
          and differ_only_at(@words[a], @words[b], family.gap)
          and @class.can_practise(@sound, @words[a])
          and @class.can_sound_out(@words[b])
          and (wanted is :any_pair or @words[a].units[family.gap] == @sound) {
        has_pair(chosen, @words[a], @words[b])
      }
    }
  }
}

spec fn Search.has_all(self, chosen: [Pair], wanted: Wanted) -> Bool {
  every pair: Pair {
    if pair.suits(@words, @class, @sound) and (wanted is :any_pair or pair.contrasts(@sound)) {
      has_pair(chosen, pair.word, pair.partner)
    }
  }
}

spec fn Search.has_sound(self, family: Family) -> Bool {
  any at in family.members { at < @words.size and @class.can_practise(@sound, @words[at]) }
}

proof fn none_is_missed(
  search: Search,
  chosen: [Pair],
  families: [Family],
  with_sound: [Size],
  wanted: Wanted,
) {
  require have_every_pair(families, search.words)
  require every at, family in families {
    if search.has_sound(family) { with_sound.has(at) }
  }

  require every at in with_sound {
    at < families.size and search.has_used_up(chosen, families[at], wanted)
  }

  claim search.has_all(chosen, wanted)

  prove every family in families { search.has_used_up(chosen, family, wanted) }
}

// Words that differ only at a gap have the same pattern there, and so the same family.
proof fn filing_finds_every_pair(
  by_pattern: Map<Pattern, Family>,
  families: [Family],
  words: [Word],
) {
  require are_filed(by_pattern, words, words.size)
  require every _, family in by_pattern {
    if family.members.size > 1 { families.has(family) }
  }

  claim have_every_pair(families, words)
}
