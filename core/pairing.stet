// Judges from the text around the caret whether a key adds a pair or splits one.
import ./edits { is_range }
import ./plain
import ./reading { Reading }
import ./syntax { Pair, Syntax }
import ./words

// What a character does to the selection that it's typed over. A pair that is added at a caret
// wraps an empty one.
pub type Effect = wraps(Pair) | goes_before | replaces

pub fn effect_of(syntax: Syntax, text: Str, start: Size, end: Size, char: Char) -> Effect {
  require is_range(text, start, end)
  proved require syntax.is_valid()

  if start < end { return effect_on_selection(syntax, text, start, end, char) }
  if pair_to_insert(syntax, text, start, char) is some(pair) { :wraps(pair) } else { :replaces }
}

// Returns the pair to add when char is typed at the caret, or none if it goes in by itself.
fn pair_to_insert(syntax: Syntax, text: Str, caret: Size, char: Char) -> Pair? {
  require text.is_boundary(caret)
  proved require syntax.is_valid()
  spec would_open = plain.would_open(syntax, text[..caret], char)
  claim if result is some(pair) {
    would_open and syntax.pair_opened_by(char) == pair
  } else {
    not would_open or caret < text.size
  }

  pair = try candidate_pair(syntax, text[..caret], char)
  if starts_an_operand(syntax, text[caret..]) { return none }

  reading = Reading.of(syntax, text[..caret])
  if reading.can_open() and not reading.finds_spare_closer(syntax, text, pair) {
    pair
  } else {
    none
  }
}

// A wrap needs a place for both halves of the pair. If only the closer has none, the opener goes in
// without it.
fn effect_on_selection(syntax: Syntax, text: Str, start: Size, end: Size, char: Char) -> Effect {
  require is_range(text, start, end)
  proved require syntax.is_valid()
  claim (result is :wraps(_))
    == (plain.would_open(syntax, text[..start], char)
      and plain.read(syntax, text[..end]).can_end_wrap(syntax, char))
  claim if result is :wraps(pair) { syntax.pair_opened_by(char) == pair }
  claim (result is :replaces)
    == (not plain.would_open(syntax, text[..start], char)
      or plain.is_opening_quote(syntax, text[..end], start))

  pair = candidate_pair(syntax, text[..start], char) else return :replaces
  if not Reading.of(syntax, text[..start]).can_open() { return :replaces }

  reading = Reading.of(syntax, text[..end])
  if has_place_for_closer(syntax, reading, pair) { return :wraps(pair) }

  // Typing over an opening quote is how a writer changes a string's quotes.
  if reading.is_just_past_quote(start) { :replaces } else { :goes_before }
}

// A closer means nothing in a string or a comment, or straight after an escape. A raw quote may
// follow an escape all the same, because wrapping `C:\dir\` puts that escape inside the raw string,
// where it's an ordinary character.
fn has_place_for_closer(syntax: Syntax, reading: Reading, pair: Pair) -> Bool {
  reading.can_open() or (reading.context() == :code and syntax.is_raw(pair))
}

// Whether a bracket opens at the very end of one text, and closes at the very start of the other.
pub fn is_between_brackets(syntax: Syntax, before: Str, after: Str) -> Bool {
  proved require syntax.is_valid()
  claim result == plain.is_between_brackets(syntax, before, after)

  opener = words.last_char(before) else return false
  pair = syntax.pair_opened_by(opener) else return false
  pair.kind == :bracket
    and words.first_char(after) == pair.close
    and Reading.of(syntax, before).opener_closed_by(pair.close) == before.size - opener.utf8_size()
}

// Returns the pair that char opens, unless it's an apostrophe or the end of a comment marker. This
// only looks at the end of the text, so the caller still has to read all of it to see that it ends
// in code.
fn candidate_pair(syntax: Syntax, before: Str, char: Char) -> Pair? {
  pair = try syntax.pair_opened_by(char)
  if words.is_apostrophe(before, char) { return none }
  if syntax.marker_completed_by(before, char) is none { pair } else { none }
}

// An opener that is typed against a word, a sign or another opener is usually meant to enclose it,
// so a closer between the two would be in the way.
fn starts_an_operand(syntax: Syntax, text: Str) -> Bool {
  next = words.first_char(text) else return false
  words.is_word_char(next)
    or next is '$' | '@' | '#' | '-' | '!' | '~'
    or syntax.pair_opened_by(next) is not none
}
