// Why no pair is missed.
part of pairs

spec fn pattern_of(word: Word, gap: Int) -> [u8] {
  if 0 <= gap < word.units.size {
    word.units[..gap].join("|") + "_" + word.units[gap + 1..].join("|")
  } else {
    []
  }
}

// The word at this position is in the family for this gap, unless the gap is silent.
spec fn is_filed(by_pattern: Map<Pattern, Family>, word: Word, position: Int, gap: Int) -> Bool {
  if 0 <= gap < word.units.size and not is_silent(word.units[gap]) {
    any key, family in by_pattern {
      key.0 == gap
        and key.1 == pattern_of(word, gap)
        and family.gap == gap
        and family.members.has(position)
    }
  }
}

spec fn are_filed(by_pattern: Map<Pattern, Family>, words: [Word], count: Int) -> Bool {
  every position in 0..min(count, words.size) {
    every gap in 0..words[position].units.size {
      is_filed(by_pattern, words[position], position, gap)
    }
  }
}

// Words that differ only at a gap have the same pattern there, and so the same family.
proof fn filing_finds_every_pair(
  by_pattern: Map<Pattern, Family>,
  families: [Family],
  words: [Word],
) {
  require are_filed(by_pattern, words, words.size)
  require every _, family in by_pattern {
    if family.members.size > 1 { families.has(family) }
  }

  claim have_every_pair(families, words)
}
