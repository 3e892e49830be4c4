// Why the pages have everything once, and don't depend on which of them is asked for.
part of pages

spec fn begins(part: Exercise, whole: Exercise) -> Bool {
  part.words.is_prefix_of(whole.words)
    and part.pairs.is_prefix_of(whole.pairs)
    and part.sentences.is_prefix_of(whole.sentences)
}

proof fn takes_the_start(rest: Exercise, number: Int) {
  spec page = page_from(rest, number)
  claim begins(page.exercise, rest) and reply.text_of(page).size <= 256
  claim page.exercise.words.size <= 6
    and page.exercise.pairs.size <= 3
    and page.exercise.sentences.size <= 1
  claim page.exercise.is_empty() == rest.is_empty()
  claim page.has_more == (number < 99 and not left_after(rest, page.exercise).is_empty())
}

proof fn each_is_well_formed(rest: Exercise, number: Int) {
  require not rest.is_empty()
  decreases 99 - number
  claim are_well_formed(pages_from(rest, number))

  page = page_from(rest, number)
  if page.has_more {
    each_is_well_formed(left_after(rest, page.exercise), number + 1)
  }
}

proof fn nothing_is_lost(rest: Exercise, number: Int) {
  require number <= 99
  decreases 99 - number

  spec pages = pages_from(rest, number)
  spec words = pages.flat_map(each => each.exercise.words)
  spec sent_pairs = pages.flat_map(each => each.exercise.pairs)
  spec sentences = pages.flat_map(each => each.exercise.sentences)
  claim 1 <= pages.size <= 100 - number
  claim words.is_prefix_of(rest.words) and words.size <= 6 * pages.size
  claim sent_pairs.is_prefix_of(rest.pairs) and sent_pairs.size <= 3 * pages.size
  claim sentences.is_prefix_of(rest.sentences) and sentences.size <= pages.size
  claim if pages.size < 100 - number {
    words == rest.words and sent_pairs == rest.pairs and sentences == rest.sentences
  }

  page = page_from(rest, number)
  takes_the_start(rest, number)
  if page.has_more { nothing_is_lost(left_after(rest, page.exercise), number + 1) }
}

pub proof fn each_can_be_read(rest: Exercise, number: Int, language: Language, topic: Topic) {
  require rest.can_be_read(language, topic.covered)
  decreases 99 - number
  claim every each in pages_from(rest, number) {
    each.exercise.can_be_read(language, topic.covered) and reply.text_of(each).size <= 256
  }

  page = page_from(rest, number)
  takes_the_start(rest, number)
  prove page.exercise.can_be_read(language, topic.covered)
  if page.has_more {
    each_can_be_read(left_after(rest, page.exercise), number + 1, language, topic)
  }
}

// Pages can't tell where a list ends, so long as it has more than they could hold.
proof fn ends_of_lists_are_unseen(few: Exercise, all: Exercise, number: Int, count: Size) {
  require begins(few, all)
  require few.words.size == all.words.size or few.words.size > 6 * count
  require few.pairs.size == all.pairs.size or few.pairs.size > 3 * count
  require few.sentences.size == all.sentences.size or few.sentences.size > count
  decreases count
  claim pages_from(few, number).first_items(count) == pages_from(all, number).first_items(count)

  if count == 0 { return }
  page = page_from(few, number)
  prove few.words.first_items(6) == all.words.first_items(6)
  prove few.pairs.first_items(3) == all.pairs.first_items(3)
  prove few.sentences.first_items(1) == all.sentences.first_items(1)
  takes_the_start(few, number)
  if page.has_more {
    ends_of_lists_are_unseen(
      left_after(few, page.exercise),
      left_after(all, page.exercise),
      number + 1,
      count - 1,
    )
  }
}

// A request only chooses enough for its own page, and gets the same page as if it had chosen all.
pub proof fn needs_no_more(language: Language, topic: Topic, chosen: Exercise, count: PageCount) {
  require chosen.words == topic.words(language).first_items(needed_for(count).words)
  require chosen.pairs == topic.pairs(language).first_items(needed_for(count).pairs)
  require chosen.sentences == topic.sentences(language).first_items(needed_for(count).sentences)
  claim pages_from(chosen, 1).first_items(count) == all_for(language, topic).first_items(count)

  ends_of_lists_are_unseen(chosen, within_reach(language, topic), 1, count)
}
