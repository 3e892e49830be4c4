// Why each star lands straight after its word, and nothing else changes.
part of sentence

// Inserts a star at the end of each starred word, from the last word to the first.
spec fn with_stars(text: [u8], words: [Word], ends: [Int], starred: [Word]) -> [u8] {
  decreases words.size

  word = words.last() else return text
  end = ends.last() else return text
  longer = if starred.has(word) and 0 <= end <= text.size {
    text[..end] + "*" + text[end..]
  } else {
    text
  }

  with_stars(longer, words[..words.size - 1], ends[..ends.size - 1], starred)
}

// `rest` is the text after these tokens, which has its stars already.
proof fn stars_follow_words(tokens: [Token], starred: [Word], rest: [u8]) {
  decreases tokens.size

  spec text = tokens.map(token => token.shown()).join(" ")
  spec words = tokens.filter_map(token => token.word)
  claim ends_of_words(tokens).size == words.size
  claim with_stars(text + rest, words, ends_of_words(tokens), starred)
    == tokens.map(token => token.starring(starred)).join(" ") + rest

  last = tokens.last() else return
  space: [u8] = if tokens.size > 1 { " ".bytes } else { [] }
  stars_follow_words(tokens[..tokens.size - 1], starred, space + last.starring(starred) + rest)
}

proof fn only_stars_are_added(tokens: [Token], starred: [Word]) {
  decreases tokens.size

  spec plain = tokens.map(token => token.shown()).join(" ")
  spec sent = tokens.map(token => token.starring(starred)).join(" ")
  claim without_stars(sent) == without_stars(plain)
  claim 2 * (sent.size - plain.size) <= plain.size + 1

  if not tokens.is_empty() { only_stars_are_added(tokens[..tokens.size - 1], starred) }
}
