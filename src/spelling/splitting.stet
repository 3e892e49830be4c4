// Cuts a run of letters into units, wherever that parts no group.
part of spelling

fn Alphabet.has_between(self, letters: Str, start: Int, end: Int) -> Bool {
  letters.slice(start, end) is some(group) and (@units.has(group) or @typed_forms.has(group))
}

// Whether a cut at this byte would part any unit or typed form, wherever that one starts.
spec fn parts_a_group(alphabet: Alphabet, letters: Str, cut: Int) -> Bool {
  any start in 0..cut {
    any end in cut + 1..=letters.size {
      letters.slice(start, end) is some(group)
        and (alphabet.units.has(group) or alphabet.typed_forms.has(group))
    }
  }
}

fn Alphabet.may_cut(self, letters: Str, cut: Size) -> Bool {
  claim result == (letters.is_boundary(cut) and not parts_a_group(self, letters, cut))

  // No group reaches further than the longest.
  prove every start in 0..cut {
    every end in cut + 1..=letters.size {
      if @has_between(letters, start, end) { end - start <= @longest }
    }
  }

  for start in max(cut - @longest, 0)..cut {
    invariant every earlier in 0..start {
      every end in cut + 1..=letters.size { not @has_between(letters, earlier, end) }
    }

    for end in cut + 1..min(start + @longest, letters.size) + 1 {
      invariant every earlier in cut + 1..end { not @has_between(letters, start, earlier) }

      if @has_between(letters, start, end) { return false }
    }
  }

  letters.is_boundary(cut)
}

// The pieces are units of the language, they spell the letters, and none ends inside a group.
spec fn is_split(alphabet: Alphabet, letters: Str, pieces: [Unit]) -> Bool {
  pieces.join("") == letters
    and every piece in pieces { alphabet.units.has(piece) }
    and every count in 1..=pieces.size {
      not parts_a_group(alphabet, letters, pieces[..count].sum(piece => piece.size))
    }
}

fn Alphabet.why_not_a_unit(self, piece: Str) -> SpellingError {
  if @typed_forms.has(piece) { return :typed_form(piece) }

  // The accent of ɛɛ́ is a character of its own, so ɛɛ and ɛ́ overlap there and make one piece.
  letters = bare(piece)
  if letters.char_count() > 1 and @index.groups.get(letters) is some(group) {
    return :hidden_group(HiddenGroup { group, letters: piece })
  }

  :not_a_unit(piece)
}

// Cuts wherever that parts no group. Taking the longest unit at each step wouldn't do: it would
// read nny as nn and y, and so give it to a class that has never met ny.
fn Alphabet.split(self, letters: Str) -> Spelling fails SpellingError {
  claim if succeeds { is_split(self, letters, result) }

  var units = List<Unit>(), start = 0
  for cut in 1..letters.size + 1 {
    invariant 0 <= start < cut and units.join("") == letters.bytes[..start]

    if not @may_cut(letters, cut) { continue }
    piece = letters[start..cut]
    if not @has(piece) { fail @why_not_a_unit(piece) }
    units.push(piece)
    start = cut
  }

  units
}
