// Why no pair is missed or repeated, and why a search that stops early finds the same first pairs.
part of pairs

spec fn pattern_of(word: Word, gap: Int) -> [u8] {
  if 0 <= gap < word.units.size {
    word.units[..gap].join("|") + "_" + word.units[gap + 1..].join("|")
  } else {
    []
  }
}

// The word at this position is in the family for this gap, unless the gap is silent.
spec fn is_filed(by_pattern: Map<Pattern, Family>, word: Word, position: Int, gap: Int) -> Bool {
  if 0 <= gap < word.units.size and not is_silent(word.units[gap]) {
    any key, family in by_pattern {
      key.0 == gap
        and key.1 == pattern_of(word, gap)
        and family.gap == gap
        and family.members.has(position)
    }
  }
}

spec fn are_filed(by_pattern: Map<Pattern, Family>, words: [Word], count: Int) -> Bool {
  every position in 0..min(count, words.size) {
    every gap in 0..words[position].units.size {
      is_filed(by_pattern, words[position], position, gap)
    }
  }
}

// Words that differ only at a gap have the same pattern there, and so the same family.
proof fn filing_finds_every_pair(
  by_pattern: Map<Pattern, Family>,
  families: [Family],
  words: [Word],
) {
  require are_filed(by_pattern, words, words.size)
  require every _, family in by_pattern {
    if family.members.size > 1 { families.has(family) }
  }

  claim have_every_pair(families, words)
}

proof fn extends_in_parts(chosen: [Pair], a: [Pair], b: [Pair]) {
  claim extended(chosen, a + b) == extended(extended(chosen, a), b)
}

proof fn more_offers_only_add(chosen: [Pair], few: [Pair], many: [Pair]) {
  require few.is_prefix_of(many)
  claim extended(chosen, few).is_prefix_of(extended(chosen, many))
}

proof fn comes_next<T: Exact>(items: [T], at: Size, offers: fn(T) -> [Pair]) {
  require at < items.size
  claim (items[..at].flat_map(offers) + offers(items[at])).is_prefix_of(items.flat_map(offers))
}

proof fn next_in_round(
  search: Search,
  chosen: [Pair],
  families: [Family],
  at: Size,
  kind: Kind,
  share: Share,
  most: Size,
) {
  require at < families.size

  spec so_far = extended(chosen, search.round(families[..at], kind, share))
  claim extended(so_far.first_items(most), search.offers(families[at], kind, share))
      .first_items(most)
    == extended(chosen, search.round(families[..at + 1], kind, share)).first_items(most)
  claim so_far.is_prefix_of(extended(chosen, search.round(families, kind, share)))

  seen = search.round(families[..at], kind, share)
  more_offers_only_add(chosen, seen, search.round(families, kind, share))
  extends_in_parts(chosen, seen, search.offers(families[at], kind, share))
}

proof fn no_partner_is_missed(search: Search, at: Size, family: Family, kind: Kind) {
  require at < search.words.size and every other in family.members { other < search.words.size }

  spec partners = family.members.filter(other => search.can_follow(search.words[other], family.gap))
  spec all = search.led_by(at, family.members, family.gap, kind)
  claim search.led_by(at, partners, family.gap, kind) == all
  claim if search.goal.earlier.can_sound_out(search.words[at]) {
    search.led_by(
      at,
      partners.filter(other => not search.goal.earlier.can_sound_out(search.words[other])),
      family.gap,
      kind,
    ) == all
  }

  filter_flat_map(
    family.members,
    other => search.can_follow(search.words[other], family.gap),
    other => search.pair_at(at, other, family.gap, kind),
  )
  if search.goal.earlier.can_sound_out(search.words[at]) {
    filter_flat_map(
      partners,
      other => not search.goal.earlier.can_sound_out(search.words[other]),
      other => search.pair_at(at, other, family.gap, kind),
    )
  }
}

proof fn skipped_family_offers_nothing(search: Search, family: Family) {
  claim every kind: Kind {
    every share: Share {
      if not search.offers(family, kind, share).is_empty() {
        any at in family.members {
          at < search.words.size
            and search.goal.class.can_practise(search.goal.sound, search.words[at])
        }
          and any at in family.members {
            at < search.words.size and search.is_new(search.words[at])
          }
      }
    }
  }
}

proof fn keeps_each_offer_once(chosen: [Pair], offers: [Pair]) {
  spec all = extended(chosen, offers)
  claim if are_distinct(chosen) { are_distinct(all) }
  claim every pair in all { chosen.has(pair) or offers.has(pair) }
  claim every pair in offers { has_pair(all, pair.word, pair.partner) }
}

spec fn Search.wants(self, pair: Pair) -> Bool { pair.suits(@words, @goal) }

proof fn has_each_part<T: Exact>(items: [T], offers: fn(T) -> [Pair]) {
  claim every item in items {
    every pair in offers(item) { items.flat_map(offers).has(pair) }
  }

  claim every pair in items.flat_map(offers) {
    any item in items { offers(item).has(pair) }
  }
}

proof fn offers_suit(search: Search, families: [Family], kind: Kind, share: Share) {
  claim every pair in search.round(families, kind, share) {
    search.wants(pair) and (kind is :sharing or pair.contrasts(search.goal.sound))
  }

  prove every family in families {
    every pair in search.offers(family, kind, :all) {
      search.wants(pair) and (kind is :sharing or pair.contrasts(search.goal.sound))
    }
  } by {
    prove every at in family.members {
      if search.led_by(at, family.members, family.gap, kind).has(pair) {
        search.wants(pair) and (kind is :sharing or pair.contrasts(search.goal.sound))
      }
    } by {
      has_each_part(family.members, other => search.pair_at(at, other, family.gap, kind))
    }
  }
}

proof fn is_in_round(
  search: Search,
  families: [Family],
  family: Family,
  at: Size,
  other: Size,
  kind: Kind,
) {
  require families.has(family) and family.members.has(at) and family.members.has(other)
  claim every pair in search.pair_at(at, other, family.gap, kind) {
    search.round(families, kind, :all).has(pair)
  }

  has_each_part(family.members, each => search.pair_at(at, each, family.gap, kind))
  has_each_part(family.members, each => search.led_by(each, family.members, family.gap, kind))
  has_each_part(families, each => search.offers(each, kind, :all))
}

proof fn is_offered(search: Search, families: [Family], pair: Pair) {
  require have_every_pair(families, search.words) and search.wants(pair)
  claim has_pair(search.round(families, :contrasting, :all), pair.word, pair.partner)
    or (not pair.contrasts(search.goal.sound)
      and has_pair(search.round(families, :sharing, :all), pair.word, pair.partner))

  at = search.words.find(pair.word) else return
  other = search.words.find(pair.partner) else return
  prove any each in families {
    differ_only_at(pair.word, pair.partner, each.gap)
      and each.members.has(at)
      and each.members.has(other)
  }

  family = families.first_where(
    each => differ_only_at(pair.word, pair.partner, each.gap)
      and each.members.has(at)
      and each.members.has(other)
  ) else return
  if pair.word.units[family.gap] == search.goal.sound {
    is_in_round(search, families, family, at, other, :contrasting)
  } else if pair.partner.units[family.gap] == search.goal.sound {
    is_in_round(search, families, family, other, at, :contrasting)
  } else {
    is_in_round(search, families, family, at, other, :sharing)
  }
}

proof fn none_is_missed(search: Search, families: [Family]) {
  require have_every_pair(families, search.words)

  spec all = in_order(families, search.words, search.goal)
  claim are_distinct(all)
  claim every pair in all { search.wants(pair) }
  claim every pair: Pair {
    if search.wants(pair) { has_pair(all, pair.word, pair.partner) }
  }

  claim every at, sent in all {
    sent.contrasts(search.goal.sound) or every pair: Pair {
      if search.wants(pair) and pair.contrasts(search.goal.sound) {
        has_pair(all[..at], pair.word, pair.partner)
      }
    }
  }

  first = extended([], search.round(families, :contrasting, :first))
  contrasting = extended(first, search.round(families, :contrasting, :all))
  next = extended(contrasting, search.round(families, :sharing, :first))
  keeps_each_offer_once([], search.round(families, :contrasting, :first))
  keeps_each_offer_once(first, search.round(families, :contrasting, :all))
  offers_suit(search, families, :contrasting, :first)
  offers_suit(search, families, :contrasting, :all)
  prove every pair in contrasting { search.wants(pair) and pair.contrasts(search.goal.sound) }
  keeps_each_offer_once(contrasting, search.round(families, :sharing, :first))
  keeps_each_offer_once(next, search.round(families, :sharing, :all))
  offers_suit(search, families, :sharing, :first)
  offers_suit(search, families, :sharing, :all)
  prove contrasting.is_prefix_of(all)
  prove every pair: Pair {
    if search.wants(pair) {
      has_pair(contrasting, pair.word, pair.partner)
        or (not pair.contrasts(search.goal.sound) and has_pair(all, pair.word, pair.partner))
    }
  } by {
    is_offered(search, families, pair)
  }
}
