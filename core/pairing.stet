// Judges from the text around the caret whether a key adds a pair or splits one.
import ./edits { is_range }
import ./plain
import ./reading { Reading }
import ./syntax { Pair, Syntax }
import ./words

// Returns the pair to add when char is typed at the caret, or none if it goes in by itself.
pub fn pair_to_insert(syntax: Syntax, text: Str, caret: Size, char: Char) -> Pair? {
  require text.is_boundary(caret)
  proved require syntax.is_valid()
  spec would_open = plain.would_open(syntax, text[..caret], char)
  claim if result is some(pair) {
    would_open and syntax.pair_opened_by(char) == pair
  } else {
    not would_open or caret < text.size
  }

  pair = try pair_opened(syntax, text[..caret], char)
  if starts_an_operand(syntax, text[caret..]) { return none }

  reading = Reading.of(syntax, text[..caret])
  if reading.can_open() and not reading.finds_spare_closer(syntax, text, pair) {
    pair
  } else {
    none
  }
}

// Returns the pair to put around a selection when char is typed, or none if char replaces it. Both
// ends have to be in code, or half of the pair would land in a string or a comment.
pub fn pair_to_wrap(syntax: Syntax, text: Str, start: Size, end: Size, char: Char) -> Pair? {
  require is_range(text, start, end)
  proved require syntax.is_valid()
  claim (result is not none)
    == (plain.would_open(syntax, text[..start], char)
      and plain.read(syntax, text[..end]).can_open())
  claim if result is some(pair) { syntax.pair_opened_by(char) == pair }

  pair = try pair_opened(syntax, text[..start], char)
  is_in_code =
    Reading.of(syntax, text[..start]).can_open() and Reading.of(syntax, text[..end]).can_open()
  if is_in_code { pair } else { none }
}

// Whether a bracket opens at the very end of one text, and closes at the very start of the other.
pub fn is_between_brackets(syntax: Syntax, before: Str, after: Str) -> Bool {
  proved require syntax.is_valid()
  claim result == plain.is_between_brackets(syntax, before, after)

  opener = words.last_char(before) else return false
  pair = syntax.pair_opened_by(opener) else return false
  pair.kind == :bracket
    and words.first_char(after) == pair.close
    and Reading.of(syntax, before).opener_closed_by(pair.close) == before.size - opener.utf8_size()
}

// Returns the pair that char would open after a text, if that text ends in code.
fn pair_opened(syntax: Syntax, before: Str, char: Char) -> Pair? {
  pair = try syntax.pair_opened_by(char)
  if words.is_apostrophe(before, char) { return none }
  if syntax.marker_completed_by(before, char) is none { pair } else { none }
}

// An opener that is typed against a word or another opener is usually meant to enclose it, so a
// closer between the two would be in the way.
fn starts_an_operand(syntax: Syntax, text: Str) -> Bool {
  next = words.first_char(text) else return false
  words.is_word_char(next) or syntax.pair_opened_by(next) is not none
}
