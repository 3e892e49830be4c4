// Why a group's letters always end up in one unit, whatever accents they have.
part of spelling

// Letters with no cut among them are all in one piece.
proof fn uncut_letters_share_a_piece(pieces: [Unit], group: Str, start: Int) {
  require not group.is_empty() and appears_at(pieces.join(""), group, start)
  require every count in 1..=pieces.size {
    not (start < pieces[..count].sum(piece => piece.size) < start + group.size)
  }

  claim any piece in pieces { piece.contains(group) }

  earlier = pieces[..pieces.size - 1]
  cut = earlier.join("").size
  if start < cut { uncut_letters_share_a_piece(earlier, group, start) }
}

// Wherever a group's letters stand together with no bar, one of the word's units has them all.
pub proof fn keeps_group_whole(alphabet: Alphabet, word: Word, run: Run, group: Str) {
  require alphabet.spells(word) and word.runs.has(run)
  require not group.is_empty() and alphabet.find_sound(group) is not none
  require run.letters.contains(group)
  claim any unit in word.units { unit.contains(group) }

  start = run.letters.find_bytes(group) else 0
  utf8_match(run.letters, group, start)

  // A cut among these letters would part the group, so the split has none there.
  prove every cut in start + 1..start + group.size { parts_a_group(alphabet, run.letters, cut) }
  uncut_letters_share_a_piece(run.units, group, start)
}

// The same holds with the accents left off both the group and the word's units.
pub proof fn accents_hide_no_group(alphabet: Alphabet, word: Word, run: Run, group: Text) {
  require alphabet.spells(word) and word.runs.has(run)
  require alphabet.lists(group) and not bare(group).is_empty()
  require run.units.map(unit => bare(unit)).join("").contains(bare(group))
  claim any unit in word.units { bare(unit).contains(bare(group)) }

  pieces = run.units.map(unit => bare(unit))
  start = pieces.join("").find_bytes(bare(group)) else 0
  utf8_match(pieces.join(""), bare(group), start)
  prove is_bare_group(alphabet, pieces.join(""), start, start + bare(group).size)
  prove every cut in start + 1..start + bare(group).size {
    parts_a_bare_group(alphabet, pieces.join(""), cut)
  }

  uncut_letters_share_a_piece(pieces, bare(group), start)
}
