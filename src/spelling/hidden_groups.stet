// Finds a group that accents hide from the split, as they hide aa in máama.
part of spelling

spec fn is_bare_group(alphabet: Alphabet, letters: Str, start: Int, end: Int) -> Bool {
  letters.slice(start, end) is some(run)
    and any group: Text { alphabet.lists(group) and bare(group) == run }
}

// Whether a cut in these bare letters would part any unit or typed form, once that's bare too.
spec fn parts_a_bare_group(alphabet: Alphabet, letters: Str, cut: Int) -> Bool {
  any start in 0..cut {
    any end in cut + 1..=letters.size { is_bare_group(alphabet, letters, start, end) }
  }
}

// With the accents left off both, no group reaches from one unit into the next.
spec fn hides_no_group(alphabet: Alphabet, units: [Unit]) -> Bool {
  pieces = units.map(unit => bare(unit))
  every count in 1..=pieces.size {
    not parts_a_bare_group(alphabet, pieces.join(""), pieces[..count].sum(piece => piece.size))
  }
}

// Finds a group that this cut in bare letters would part, and where it ends. Of ng and ng', it
// takes the longer, as the educator would have to list that anyway.
fn Alphabet.group_across(self, letters: Str, cut: Size) -> (Text, Int)? {
  claim (result is none) == not parts_a_bare_group(self, letters, cut)

  prove every start in 0..cut {
    every end in cut + 1..=letters.size {
      if is_bare_group(self, letters, start, end) { end - start <= @index.longest }
    }
  }

  for start in max(cut - @index.longest, 0)..cut {
    invariant every earlier in 0..start {
      every end in cut + 1..=letters.size { not is_bare_group(self, letters, earlier, end) }
    }

    for end in reverse cut + 1..min(start + @index.longest, letters.size) + 1 {
      invariant every later in max(end, cut + 1)..=letters.size {
        not is_bare_group(self, letters, start, later)
      }

      if letters.slice(start, end) is some(run) and @index.groups.get(run) is some(group) {
        return (group, end)
      }
    }
  }

  none
}

// `letters` is all the units of a word that the group reaches, as á and a are for aa in máama.
pub data HiddenGroup { group: Text, letters: Text }

fn Alphabet.find_hidden_group(self, units: [Unit]) -> HiddenGroup? {
  claim (result is none) == hides_no_group(self, units)

  pieces = units.map(unit => bare(unit))
  letters = pieces.join("")
  var cut = 0
  for first, piece in pieces {
    invariant cut == pieces[..first].sum(each => each.size)
    invariant every count in 1..=first {
      not parts_a_bare_group(self, letters, pieces[..count].sum(each => each.size))
    }

    cut += piece.size
    (group, end) = @group_across(letters, cut) else continue
    var last = first
    while pieces[..last + 1].sum(each => each.size) < end { last += 1 }
    return HiddenGroup { group, letters: units[first..last + 1].join("") }
  }

  none
}
