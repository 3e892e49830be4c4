// Which characters count as the same, and which are letters, accents or punctuation. The proofs
// take all of this on trust, so only tests can find a mistake here.
import unicode

// Besides the curled ones, there are letters that look just the same, such as the saltillo.
fn looks_like_apostrophe(c: Char) -> Bool {
  c is '‘' | '’' | '\u{2b9}' | '\u{2bb}' | '\u{2bc}' | '\u{2bd}' | '\u{2c8}' | '\u{a78c}'
}

// Gives one form to all the ways of typing a spelling. Phones and word processors change the case,
// compose accents differently, and curl the apostrophe of ng'.
pub fn normalize(text: Str) -> Text {
  var normal = ""
  for c in unicode.nfc(unicode.lower(text)).chars {
    normal.push_char(if looks_like_apostrophe(c) { '\'' } else { c })
  }

  normal
}

pub fn is_accent(c: Char) -> Bool { unicode.category(c).label.starts_with("M") }

// The letters without their accents, however those were typed.
pub fn bare(text: Str) -> Text {
  var letters = ""
  for c in unicode.nfd(text).chars {
    if not is_accent(c) { letters.push_char(c) }
  }

  unicode.nfc(letters)  // NFD also takes apart some letters that have no accent, as in Hangul.
}

// Unicode counts some invisible characters as letters or marks.
fn is_spelling_char(c: Char) -> Bool {
  (unicode.is_letter(c) or is_accent(c) or c is '\'' | '-') and not unicode.is_default_ignorable(c)
}

pub fn can_be_unit(text: Str) -> Bool { text.char_list().all(is_spelling_char) }

// An accent at the start would belong to the letter before it.
pub fn is_sound(text: Str) -> Bool {
  chars = text.char_list()
  chars.any(unicode.is_letter) and not is_accent(chars[0])
}

pub fn can_be_typed_form(text: Str) -> Bool {
  text.char_list().all(c => is_spelling_char(c) or c is '0'..='9' | '*' | '+')
}

// Anything else in a sentence, such as a digit, has to be read, and so is held to be part of a
// word.
pub fn is_punctuation(c: Char) -> Bool {
  c is '.' | ',' | '!' | '?' | ';' | ':' | '"' | '“' | '”' | '(' | ')' | '…'
}
