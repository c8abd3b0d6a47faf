// Tells words from punctuation, and so apostrophes from quotes.
import unicode

// Marks count because a letter such as é may be stored as an e followed by an accent.
pub fn is_word_char(char: Char) -> Bool {
  unicode.is_letter(char)
    or unicode.is_digit(char)
    or char == '_'
    or unicode.category(char) is :nonspacing_mark | :spacing_mark | :enclosing_mark
}

pub fn first_char(text: Str) -> Char? {
  claim if result is some(char) { has_char_at(text, char, 0) } else { text.is_empty() }

  var rest = text
  rest.next_char()
}

pub fn last_char(text: Str) -> Char? {
  claim if result is some(char) {
    has_char_at(text, char, text.size - char.utf8_size())
  } else {
    text.is_empty()
  }

  var rest = text
  rest.next_back()
}

pub fn starts_with_word(text: Str) -> Bool { first_char(text) is some(char) and is_word_char(char) }

pub fn ends_in_word(text: Str) -> Bool { last_char(text) is some(char) and is_word_char(char) }

// Whether a marker that follows the text would be inside a word, as REM is in THEOREM. It doesn't
// count there.
pub fn joins_word(before: Str, marker: Str) -> Bool {
  starts_with_word(marker) and ends_in_word(before)
}

// Whether char is an apostrophe when it follows the text, as in "don't" or "the 80's".
pub fn is_apostrophe(before: Str, char: Char) -> Bool {
  (char == '\'' or char == '’') and ends_in_word(before)
}

// Whether this character starts at a position in the text.
pub spec fn has_char_at(text: [u8], char: Char, position: Int) -> Bool {
  appears_at(text, "{char}".bytes, position)
    and text.is_boundary(position)
    and text.is_boundary(position + char.utf8_size())
}
