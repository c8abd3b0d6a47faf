// Decides whether an opener gets a closer.
import ./reading { Reading }
import ./syntax { Pair, Syntax }
import ./words

// Returns the pair to add when char is typed at the caret, or none if it goes in by itself.
pub fn pair_to_insert(syntax: Syntax, text: Str, caret: Size, char: Char) -> Pair? {
  require text.is_boundary(caret)

  pair = try syntax.pair_opened_by(char)
  before = text[..caret]
  if words.is_apostrophe(before, char) or starts_an_operand(syntax, text[caret..]) { return none }
  if Reading.of(syntax, before).can_open() { pair } else { none }
}

// An opener that is typed against a word or another opener is usually meant to enclose it, so a
// closer between the two would be in the way.
fn starts_an_operand(syntax: Syntax, text: Str) -> Bool {
  next = words.first_char(text) else return false
  words.is_word_char(next) or syntax.pair_opened_by(next) is not none
}
