// What a text means in a syntax, said as plainly as possible. Only claims use this.
//
// reading.stet is proved to agree with it. Keep the two apart, so that a slip in one is caught by
// the other.
//
// The lemmas about these definitions are in proofs/, and each file there says who uses it.
// - progress: what stays true as the reading moves on.
// - openers: what can be open, and in what order.
// - prefixes: when the start of a text reads as it does in the whole.
// - markers: what is known in the middle of a comment marker.
// - line_edges: no marker reaches from one line into the next.
// - indentation: changing it doesn't change what a line's first character means.

part proofs/progress, proofs/openers, proofs/prefixes, proofs/markers, proofs/line_edges
part proofs/indentation

import unicode
import ./syntax { Comment, Pair, Syntax }
import ./words

pub spec data Opener { pair: Pair, at: Int }
pub spec data Match { opener_at: Int, closer_at: Int }
pub spec type Place = code | string(Opener) | comment(Comment, Int)

pub spec data State {
  // A comment comes with the depth to which it's nested.
  place: Place = :code,
  is_escaped: Bool = false,
  // The brackets that are still open, innermost last.
  brackets: List<Opener> = [],
  // The brackets that have been closed, in the order of their closers.
  matches: List<Match> = [],
  // The last place where a closer missed the innermost bracket, or a line ended inside its string.
  mismatch_at: Int = -1,
  // Where the latest marker ends. Its later characters mean nothing by themselves.
  marker_end: Int = 0,
}

// The state at the end of a text.
pub spec fn read(syntax: Syntax, text: Str) -> State { read_up_to(syntax, text, text.size) }

// The state after each character or marker that starts before a position.
pub spec fn read_up_to(syntax: Syntax, text: Str, position: Int) -> State {
  decreases position

  // No real text is this long, but a user's project has to be told so to prove the calls below.
  if text.size > Size.max_items() { return State {} }
  if position <= 0 { return State {} }
  at = position - 1
  state = read_up_to(syntax, text, at)
  if at < state.marker_end or not text.is_boundary(at) { return state }
  state.after_token(syntax, text[..at], text[at..])
}

// Whether the end of a text, from a position on, closes each bracket and string that it opens, and
// closes them in the right order. What comes before that position needn't be balanced.
pub spec fn is_balanced(syntax: Syntax, text: Str, start: Int) -> Bool {
  state = read(syntax, text)
  state.mismatch_at < start and every opener in state.openers() { opener.at < start }
}

// The brackets that are open, and then the quote if a string is.
pub spec fn State.openers(self) -> [Opener] {
  if @place is :string(quote) { @brackets + [quote] } else { @brackets }
}

// Whether a string's quotes or a comment's markers are among the syntax's.
pub spec fn Place.is_of(self, syntax: Syntax) -> Bool {
  match self {
    :code => true
    :string(opener) => syntax.pairs.has(opener.pair)
    :comment(comment, _) => syntax.comments.has(comment)
  }
}

// Whether an opener would open something here.
pub spec fn State.can_open(self) -> Bool { @place is :code and not @is_escaped }

// The position of the opener that a character would close here.
pub spec fn State.opener_closed_by(self, char: Char) -> Int? {
  if @is_escaped { return none }
  match @place {
    :code => openers_for(@brackets, char).last()
    :string(opener) => if opener.pair.close == char { opener.at } else { none }
    :comment(_, _) => none
  }
}

// Whether a character would open a bracket or a string after a text, and be neither an apostrophe
// nor the end of a marker.
pub spec fn would_open(syntax: Syntax, before: Str, char: Char) -> Bool {
  read(syntax, before).can_open()
    and (any pair in syntax.pairs { pair.open == char })
    and not is_apostrophe(before, char)
    and not completes_marker(syntax, before, char)
}

// Whether a pair holds a string in which the escape character is an ordinary one.
pub spec fn is_raw(syntax: Syntax, pair: Pair) -> Bool {
  pair.kind != :bracket and any quote in syntax.raw_quotes { quote == pair.open }
}

// Whether a selection that is wrapped in a character's pair may end here. It has to end in code,
// and an escape would take the meaning from any closer but a raw quote.
pub spec fn State.can_end_wrap(self, syntax: Syntax, char: Char) -> Bool {
  @place is :code
    and (not @is_escaped or (syntax.pair_opened_by(char) is some(pair) and is_raw(syntax, pair)))
}

// Whether the end of a text, from a position on, is just the quote that starts a string.
pub spec fn is_opening_quote(syntax: Syntax, text: Str, start: Int) -> Bool {
  read(syntax, text).place is :string(quote)
    and quote.at == start
    and start + quote.pair.open.utf8_size() == text.size
}

pub spec fn completes_marker(syntax: Syntax, before: Str, char: Char) -> Bool {
  any comment in syntax.comments { marker_start(comment, before, char) is not none }
}

// Whether an opening marker has a character first, or after nothing but spaces and tabs.
pub spec fn may_start_marker(syntax: Syntax, char: Char) -> Bool {
  any comment in syntax.comments {
    appears_at(comment.opener(), "{char}".bytes, indentation(comment.opener()).size)
  }
}

// Where a comment's opening marker starts, if typing a character after a text finishes spelling it.
pub spec fn marker_start(comment: Comment, before: Str, char: Char) -> Int? {
  marker = comment.opener()
  at = before.size + char.utf8_size() - marker.size
  is_spelled = before.is_boundary(at) and marker.bytes == before.bytes[at..] + "{char}".bytes
  if is_spelled and not is_inside_word(before[..at], marker) { at } else { none }
}

// Whether one text ends with a bracket that it leaves open, and the other starts with its closer.
pub spec fn is_between_brackets(syntax: Syntax, before: Str, after: Str) -> Bool {
  state = read(syntax, before)
  any pair in syntax.pairs {
    pair.kind == :bracket
      and words.last_char(before) == pair.open
      and words.first_char(after) == pair.close
      and state.opener_closed_by(pair.close) == before.size - pair.open.utf8_size()
  }
}

// Whether this is in code, or in a comment that ends with its line.
pub spec fn State.indents_as_code(self) -> Bool { @place is :code | :comment(:line(_), _) }

// Whether a bracket that was opened at or after a position is still open.
pub spec fn State.has_opener_from(self, position: Int) -> Bool {
  any opener in @brackets { opener.at >= position }
}

// The start of a place's home line. That is the nearest line, at or above the place, that starts
// outside strings and block comments, and such that no bracket that was opened before the line is
// closed between its start and the place.
pub spec fn home_line(syntax: Syntax, text: Str, place: Int) -> Int {
  opaque

  claim result == 0 or (0 < result <= place and can_be_home(syntax, text, result, place))
  claim every line in result + 1..place + 1 { not can_be_home(syntax, text, line, place) }

  var home = 0
  for line in 1..place + 1 {
    if can_be_home(syntax, text, line, place) { home = line }
  }

  home
}

pub spec fn can_be_home(syntax: Syntax, text: Str, line: Int, place: Int) -> Bool {
  is_outer_line(syntax, text, line) and every each in read(syntax, text).matches {
    not (each.opener_at < line <= each.closer_at < place)
  }
}

// Whether a line starts at a position, and outside any string or block comment.
pub spec fn is_outer_line(syntax: Syntax, text: Str, position: Int) -> Bool {
  is_line_start(text, position) and read_up_to(syntax, text, position).indents_as_code()
}

pub spec fn is_line_start(text: [u8], position: Int) -> Bool {
  position == 0 or (0 < position <= text.size and text[position - 1] is '\r' | '\n')
}

pub spec fn last_line_start(text: [u8]) -> Int {
  claim 0 <= result <= text.size and is_line_start(text, result)
  claim every at in result..text.size { text[at] is not '\r' | '\n' }

  (text.find_last_where(byte => byte is '\r' | '\n') else -1) + 1
}

// Whether the text's last line holds only indentation, or nothing.
pub spec fn ends_in_indentation(text: [u8]) -> Bool {
  every at in last_line_start(text)..text.size { text[at] is ' ' | '\t' }
}

// The spaces and tabs that a text starts with.
pub spec fn indentation(text: [u8]) -> [u8] {
  claim every byte in result { byte is ' ' | '\t' }

  text[..text.find_where(byte => byte is not ' ' | '\t') else text.size]
}

// Whether a range of a text is one line break, and then nothing but spaces and tabs.
pub spec fn is_new_line(text: [u8], start: Int, end: Int) -> Bool {
  0 <= start < end <= text.size and text[start] is '\r' | '\n' and every at in start + 1..end {
    text[at] is ' ' | '\t' or (at == start + 1 and text[start] == '\r' and text[at] == '\n')
  }
}

// The positions of the brackets that a character could close, innermost last.
pub spec fn openers_for(brackets: [Opener], char: Char) -> [Int] {
  last = brackets.last() else return []
  outer = openers_for(brackets[..brackets.size - 1], char)
  if last.pair.close == char { outer + [last.at] } else { outer }
}

// Takes away the innermost bracket that a character closes, if there is one.
pub spec fn closed_by(brackets: [Opener], char: Char) -> [Opener] {
  // Each kind of bracket is counted by itself.
  claim every other: Char {
    openers = openers_for(brackets, other)
    openers_for(result, other)
      == if other == char and openers.size > 0 { openers[..openers.size - 1] } else { openers }
  }

  last = brackets.last() else return []
  outer = brackets[..brackets.size - 1]
  if last.pair.close == char { outer } else { closed_by(outer, char) + [last] }
}

// The state after the character or the marker that rest starts with.
pub spec fn State.after_token(self, syntax: Syntax, before: Str, rest: Str) -> State {
  char = words.first_char(rest) else return self
  if @is_escaped {
    marker_end = if rest.starts_with("\r\n") { before.size + 2 } else { @marker_end }
    return State { ..self, is_escaped: false, marker_end }
  }

  match @place {
    :code => if comment_at(syntax, before, rest) is some(comment) {
      @after_marker(before, comment.opener(), :comment(comment, 1))
    } else {
      @after_code(syntax, before, char)
    }
    :string(opener) => @after_string(syntax, opener.pair, before, char)
    :comment(comment, depth) => @after_comment(syntax, comment, depth, before, rest)
  }
}

pub spec fn State.after_code(self, syntax: Syntax, before: Str, char: Char) -> State {
  if syntax.escape == char { return State { ..self, is_escaped: true } }
  if syntax.closes_bracket(char) {
    is_innermost = @brackets.last() is some(opener) and opener.pair.close == char
    mismatch_at = if is_innermost { @mismatch_at } else { before.size }
    matches = if @opener_closed_by(char) is some(opener_at) {
      @matches + [Match { opener_at, closer_at: before.size }]
    } else {
      @matches
    }

    return State { ..self, brackets: closed_by(@brackets, char), matches, mismatch_at }
  }

  pair = syntax.pairs.first_where(pair => pair.open == char) else return self
  if is_apostrophe(before, char) and not ends_in_string_prefix(syntax, before) { return self }

  opener = Opener { pair, at: before.size }
  if pair.kind == :bracket {
    State { ..self, brackets: @brackets + [opener] }
  } else {
    State { ..self, place: :string(opener) }
  }
}

spec fn State.after_string(self, syntax: Syntax, pair: Pair, before: Str, char: Char) -> State {
  if syntax.escape == char and not is_raw(syntax, pair) {
    return State { ..self, is_escaped: true }
  }

  if char == pair.close { return State { ..self, place: :code } }
  if char is '\r' | '\n' and pair.kind == :quote {
    return State { ..self, place: :code, mismatch_at: before.size }
  }

  self
}

spec fn State.after_comment(
  self,
  syntax: Syntax,
  comment: Comment,
  depth: Int,
  before: Str,
  rest: Str,
) -> State {
  outside: Place = if depth > 1 { :comment(comment, depth - 1) } else { :code }
  match comment {
    :line(_) if rest.starts_with("\r") or rest.starts_with("\n") => State { ..self, place: :code }
    :block(_, close) | :nested(_, close) if is_marker_at(syntax, before, rest, close) =>
      @after_marker(before, close, outside)
    :nested(open, _) if is_marker_at(syntax, before, rest, open) =>
      @after_marker(before, open, :comment(comment, depth + 1))
    else => self
  }
}

spec fn State.after_marker(self, before: Str, marker: Str, place: Place) -> State {
  State { ..self, place, marker_end: before.size + marker.size }
}

// The first of the longest comments that start between two texts.
pub spec fn comment_at(syntax: Syntax, before: Str, rest: Str) -> Comment? {
  syntax.comments.first_where(comment => is_longest(syntax, comment, before, rest))
}

pub spec fn is_longest(syntax: Syntax, comment: Comment, before: Str, rest: Str) -> Bool {
  starts(syntax, comment, before, rest) and every other in syntax.comments {
    if starts(syntax, other, before, rest) { other.opener().size <= comment.opener().size }
  }
}

pub spec fn starts(syntax: Syntax, comment: Comment, before: Str, rest: Str) -> Bool {
  is_marker_at(syntax, before, rest, comment.opener())
}

// A marker doesn't count if it would begin or end inside a word.
pub spec fn is_marker_at(syntax: Syntax, before: Str, rest: Str, marker: Str) -> Bool {
  after = rest.strip_prefix(marker) else return false
  not is_inside_word(before, marker)
    and not (is_in_word(words.last_char(marker)) and continues_word(syntax, after))
}

// Whether a text starts with more of a word. A delimiter such as _ is never that.
pub spec fn continues_word(syntax: Syntax, text: Str) -> Bool {
  char = words.first_char(text) else return false
  is_in_word(char) and every pair in syntax.pairs { pair.open != char and pair.close != char }
}

spec fn is_inside_word(before: Str, marker: Str) -> Bool {
  is_in_word(words.last_char(before)) and is_in_word(words.first_char(marker))
}

pub spec fn is_apostrophe(before: Str, char: Char) -> Bool {
  char is '\'' | '’' and is_in_word(words.last_char(before))
}

pub spec fn ends_in_string_prefix(syntax: Syntax, text: Str) -> Bool {
  any prefix in syntax.string_prefixes {
    text.strip_suffix(prefix) is some(rest) and not is_in_word(words.last_char(rest))
  }
}

spec fn is_in_word(neighbor: Char?) -> Bool {
  char = neighbor else return false
  char == '_' or unicode.is_letter(char) or unicode.is_digit(char) or is_accent(char)
}

pub spec fn is_accent(char: Char) -> Bool {
  unicode.category(char) is :nonspacing_mark | :spacing_mark | :enclosing_mark
}
