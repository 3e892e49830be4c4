// Shares an exercise out among pages, each of which is one reply.
part proofs/pages

import ./exercise { Counts, Exercise, Topic, UntaughtSound }
import ./language { Language }
import ./lessons
import ./pairs
import ./reply { Page, Refusal }

pub const max_pages = 99

// A teacher may ask for any page, and is told if it's past the last.
pub type PageNumber = Int where it >= 1

pub type PageCount = Int where 1 <= it <= max_pages

const per_page = Counts { words: 6, pairs: 3, sentences: 1 }

// All that this many pages could hold, and one more of each to tell whether another page follows.
pub fn needed_for(count: PageCount) -> Counts {
  Counts {
    words: per_page.words * count + 1,
    pairs: per_page.pairs * count + 1,
    sentences: per_page.sentences * count + 1,
  }
}

spec fn page_from(rest: Exercise, number: Int) -> Page {
  exercise = Exercise {
    words: rest.words.first_items(6),
    pairs: rest.pairs.first_items(3),
    sentences: rest.sentences.first_items(1),
  }

  is_last = number >= 99
    or (exercise == rest and reply.text_of(Page { exercise, has_more: false }).size <= 256)
  reply.fitted(Page { exercise, has_more: not is_last })
}

spec fn left_after(rest: Exercise, sent: Exercise) -> Exercise {
  Exercise {
    words: rest.words[min(sent.words.size, rest.words.size)..],
    pairs: rest.pairs[min(sent.pairs.size, rest.pairs.size)..],
    sentences: rest.sentences[min(sent.sentences.size, rest.sentences.size)..],
  }
}

// The page with this number, and all that follow it.
pub spec fn pages_from(rest: Exercise, number: Int) -> [Page] {
  decreases 99 - number
  claim 1 <= result.size <= max(100 - number, 1)

  page = page_from(rest, number)
  if not page.has_more { return [page] }
  [page] + pages_from(left_after(rest, page.exercise), number + 1)
}

// A language may have more pairs than an Exercise can hold, so the claims stop at 100 full pages.
const reach = Counts { words: 600, pairs: 300, sentences: 100 }

spec fn within_reach(language: Language, topic: Topic) -> Exercise {
  Exercise {
    words: topic.words(language).first_items(reach.words),
    pairs: topic.pairs(language).first_items(reach.pairs),
    sentences: topic.sentences(language).first_items(reach.sentences),
  }
}

// A topic's pages, whichever of them is asked for.
pub spec fn all_for(language: Language, topic: Topic) -> [Page] {
  pages_from(within_reach(language, topic), 1)
}

spec fn are_well_formed(pages: [Page]) -> Bool {
  every at, page in pages {
    page.has_more == (at < pages.size - 1)
      and not page.exercise.is_empty()
      and reply.text_of(page).size <= 256
  }
}

// What a teacher has, once she has asked for each page until there's no More.
pub proof fn everything_is_sent_once(language: Language, topic: Topic) {
  require exercise.choose(language, topic, reach) returns _

  require topic.wants_anything(language)

  spec pages = all_for(language, topic)
  spec words = pages.flat_map(page => page.exercise.words)
  spec sent_pairs = pages.flat_map(page => page.exercise.pairs)
  spec sentences = pages.flat_map(page => page.exercise.sentences)
  claim 1 <= pages.size <= 99 and are_well_formed(pages)

  // Only what qualifies is sent.
  claim every word in words { topic.wants_word(language, word) }
  claim every pair in sent_pairs { topic.wants_pair(language, pair) }
  claim every each in sentences { topic.wants_sentence(language, each.sentence) }

  // Nothing is skipped, and nothing comes twice.
  claim words.is_prefix_of(topic.words(language)) and words.all_distinct(word => word.units)
  claim sent_pairs.is_prefix_of(topic.pairs(language)) and pairs.are_distinct(sent_pairs)
  claim sentences.is_prefix_of(topic.sentences(language))
    and sentences.all_distinct(each => each.sentence.text)

  // Only page 99 can leave anything unsent.
  claim if pages.size < 99 {
    every word in language.words {
      if topic.wants_word(language, word) { words.has(word) }
    }
      and every pair: pairs.Pair {
        if topic.wants_pair(language, pair) { pairs.has_pair(sent_pairs, pair.word, pair.partner) }
      }
      and every each in language.sentences {
        if topic.wants_sentence(language, each) {
          any sent in sentences { sent.sentence == each }
        }
      }
  }

  all = within_reach(language, topic)
  prove exercise.choose(language, topic, reach) returns chosen and chosen == all

  nothing_is_lost(all, 1)
  each_is_well_formed(all, 1)
}

// `rest` is all that the earlier pages didn't send.
fn next_page(rest: Exercise, number: PageCount) -> Page {
  claim result == page_from(rest, number)

  var page = Page { exercise: rest.first(per_page), has_more: false }
  holds_the_rest = page.exercise.counts() == rest.counts() and page.fits()
  page.has_more = number < max_pages and not holds_the_rest
  reply.fit(page)
}

// Returns the first `count` pages, or all of them if there are fewer.
pub fn split(take rest: Exercise, count: PageCount) -> List<Page> {
  claim result == pages_from(old rest, 1).first_items(count)

  var pages = List<Page>()
  while pages.size < count {
    invariant pages + pages_from(rest, pages.size + 1) == pages_from(old rest, 1)

    page = next_page(rest, pages.size + 1)
    has_more = page.has_more
    rest.remove_first(page.exercise.counts())
    pages.push(page)
    if not has_more { break }
  }

  pages
}

// Chooses just enough of the topic to reach this page, and gives the page's text.
pub fn write_page(language: Language, topic: Topic, number: PageNumber) -> Text fails Refusal {
  claim if not lessons.is_taught(topic.sound, language.lessons, topic.covered) {
    fails :untaught_sound
  } else if not exercise.is_possible(language, topic.covered, topic.sound) {
    fails :nothing_readable
  } else if not topic.wants_anything(language) {
    fails :nothing_new
  } else if all_for(language, topic).get(number - 1) is some(asked) {
    succeeds and result == reply.text_of(asked)
  } else {
    fails :past_last_page(last) and last == all_for(language, topic).size
  }

  claim if succeeds {
    reply.can_be_read(result, language, topic.covered) and result.size <= 256
  }

  count = min(number, max_pages)
  chosen = exercise.choose(language, topic, needed_for(count)) catch UntaughtSound(_) {
    fail :untaught_sound
  }

  // The first of any list shows that something qualifies. The proof is slow without these steps.
  prove if not chosen.words.is_empty() { topic.wants_word(language, chosen.words[0]) }
  prove if not chosen.pairs.is_empty() { topic.wants_pair(language, chosen.pairs[0]) }
  prove if not chosen.sentences.is_empty() {
    topic.wants_sentence(language, chosen.sentences[0].sentence)
  }

  prove chosen.is_empty() != topic.wants_anything(language)
  if chosen.is_empty() {
    is_all_old =
      not topic.earlier.is_empty() and exercise.has_practice(language, topic.covered, topic.sound)
    fail if is_all_old { :nothing_new } else { :nothing_readable }
  }

  proof needs_no_more(language, topic, chosen, count)
  proof each_can_be_read(chosen, 1, language, topic)
  so_far = split(chosen, count)
  page = so_far.get(number - 1) else fail :past_last_page(so_far.size)
  reply.of_page(page)
}
