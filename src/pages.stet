// Shares an exercise out among pages, each of which is one reply.
import ./exercise { Counts, Exercise }
import ./reply { Page }

pub const max_pages = 99

// A teacher may ask for any page, and is told if it's past the last.
pub type PageNumber = Int where it >= 1

pub type PageCount = Int where 1 <= it <= max_pages

const per_page = Counts { words: 6, pairs: 3, sentences: 1 }

// All that this many pages could hold, and one more of each to tell whether another page follows.
pub fn needed_for(count: PageCount) -> Counts {
  Counts {
    words: per_page.words * count + 1,
    pairs: per_page.pairs * count + 1,
    sentences: per_page.sentences * count + 1,
  }
}

// `rest` is all that the earlier pages didn't send.
fn next_page(rest: Exercise, number: PageCount) -> Page {
  var page = Page { exercise: rest.first(per_page), has_more: false }
  holds_the_rest = page.exercise.counts() == rest.counts() and page.fits()
  page.has_more = number < max_pages and not holds_the_rest
  reply.fit(page)
}

// Returns the first `count` pages, or all of them if there are fewer.
pub fn split(take rest: Exercise, count: PageCount) -> List<Page> {
  var pages = List<Page>()
  while pages.size < count {
    page = next_page(rest, pages.size + 1)
    has_more = page.has_more
    rest.remove_first(page.exercise.counts())
    pages.push(page)
    if not has_more { break }
  }

  pages
}
