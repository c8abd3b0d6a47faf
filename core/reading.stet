// Reads a text from its start, to find what is open at some point in it.
//
// It also notes each *outer line*, which is one that starts outside strings and block comments.
// Code only takes its indentation from those, since the start of any other line is part of a string
// or a comment.

part proofs/reading

import ./plain
import ./syntax { Comment, Pair, Syntax }
import ./words

const line_breaks = ascii_set("\r\n")

pub type Context = code | string | comment

// What is known about a text after reading it up to a position.
pub type Reading {
  pub readonly position: Size = 0,
  mode: Mode = :code,
  is_escaped: Bool = false,
  // For each closing bracket, the positions of the openers that it could close, innermost last.
  // Each kind of bracket is counted by itself, so a stray ] doesn't disturb the parentheses.
  unclosed: Map<Char, List<Size>> = Map(),
  // The brackets that have been closed, in the order of their closers.
  matches: List<Match> = [],
  // Where the outer lines after the first start, in order.
  outer_lines: List<Size> = [],
  // The closers that have been met in code with nothing to close.
  strays: Set<Char> = Set(),
}

type Mode = code | string(OpenString) | comment(OpenComment)
type OpenString { pair: Pair, opener_at: Size }
type OpenComment { index: Size, depth: Size }
type Match { opener_at: Size, closer_at: Size }

// A token is never empty, so reading always moves on.
type TokenSize = Size where it >= 1

pub fn Reading.of(syntax: Syntax, text: Str) -> Reading {
  proved require syntax.is_valid()
  claim result.position == text.size and result.fits(syntax, text)
  claim result.is_reading_of(syntax, text)

  var reading = Reading {}
  reading.read_on(syntax, text)
  reading
}

pub fn Reading.context(self) -> Context {
  match @mode {
    :code => :code
    :string(_) => :string
    :comment(_) => :comment
  }
}

// Whether an opener would open something here.
pub fn Reading.can_open(self) -> Bool { @context() == :code and not @is_escaped }

// Whether the last character that was read is a quote at this position, and starts a string.
pub fn Reading.is_just_past_quote(self, quote_at: Size) -> Bool {
  @mode is :string(string)
    and string.opener_at == quote_at
    and quote_at + string.pair.open.utf8_size() == @position
}

// Returns the position of the opener that char would close here, if there is one.
pub fn Reading.opener_closed_by(self, char: Char) -> Size? {
  if @is_escaped { return none }
  match @mode {
    :code => try (try @unclosed.get(char)).last()
    :string(string) => if string.pair.close == char { string.opener_at } else { none }
    :comment(_) => none
  }
}

// Whether a bracket that was opened at or after a position is still open.
pub fn Reading.has_opener_from(self, position: Size) -> Bool {
  claim every state: plain.State {
    if @has_brackets_of(state) { result == state.has_opener_from(position) }
  } by {
    if @has_brackets_of(state) { same_openers(self, state, position) }
  }

  @unclosed.any((_, openers) => openers.any(at => at >= position))
}

// Returns the start of the nearest outer line, at or above a place in the text that has been read,
// such that no bracket from before that line is closed between its start and the place.
pub fn Reading.home_line(self, place: Size) -> Size {
  claim every syntax: Syntax, text: Str {
    if @is_reading_of(syntax, text) and place <= text.size {
      result == plain.home_line(syntax, text, place)
    }
  } by {
    if @is_reading_of(syntax, text) and place <= text.size {
      is_home(self, syntax, text, place, result)
    }
  }

  var home = @outer_line(place)
  for each in reverse @matches {
    // Each outer line that has been passed lies between a bracket and its closer.
    invariant home <= place and (home == 0 or @outer_lines.has(home))
    invariant if is_rising(@outer_lines) { @has_none_nearer(home, place) }

    // The closers that are left all come earlier still.
    if each.closer_at < home { break }
    if each.opener_at < home and each.closer_at < place { home = @outer_line(each.opener_at) }
  }

  home
}

// Returns the start of the nearest outer line at or above a place.
fn Reading.outer_line(self, place: Size) -> Size {
  claim result <= place and (result == 0 or @outer_lines.has(result))
  claim if is_rising(@outer_lines) {
    every line in @outer_lines { line <= result or place < line }
  }

  count = @outer_lines.partition_point(line => line <= place)
  if count == 0 { 0 } else { @outer_lines[count - 1] }
}

// Whether the rest of the text has a closer that lacks an opener of this pair. The text has to
// begin with what has been read so far.
pub fn Reading.finds_spare_closer(take self, syntax: Syntax, text: Str, pair: Pair) -> Bool {
  proved require @fits(syntax, text)
  claim if old @position == text.size and (old self).can_open() { not result }

  rest = text[@position..]
  reach = if pair.kind == :quote { rest.cut_in(line_breaks).0 } else { rest }

  var ahead = Reading { ..self, strays: Set() }
  ahead.read_on(syntax, text[..text.size - rest.size + reach.size])

  // A spare quote looks like the start of a string that never ends. Or the rest of its own string
  // seems to open something, as `">'` and `/*.js'` do, and it hides in that.
  ahead.strays.has(pair.close)
    or (pair.kind != :bracket
      and ahead.is_in_string_or_block_comment(syntax)
      and reach.contains("{pair.close}"))
}

// A nested comment counts as a block comment here.
pub fn Reading.is_in_string_or_block_comment(self, syntax: Syntax) -> Bool {
  proved require @mode.fits(syntax, @position)

  match @mode {
    :code => false
    :string(_) => true
    :comment(open) => syntax.comments[open.index].closer() is not none
  }
}

// Reads to the end of a text that begins with what has been read so far.
fn Reading.read_on(edit self, syntax: Syntax, text: Str) {
  proved require @fits(syntax, text)
  claim @position == text.size and @fits(syntax, text)
  claim if old @position == text.size { identical(self, old self) }
  spec was_in_step = (old self).is_in_step(syntax, text)
  claim if was_in_step { @is_in_step(syntax, text) }

  stops = token_starts(syntax)
  while @position < text.size {
    invariant if was_in_step { @is_in_step(syntax, text) }
    decreases text.size - @position

    // Most of a text can't change what is open, and is passed over without being decoded.
    if not @is_escaped {
      distance = text.bytes[@position..].find_where(byte => stops[byte]) else {
        proof if was_in_step { ordinary_run(syntax, stops, text, @position, text.size) }
        @position = text.size
        return
      }

      proof if was_in_step {
        ordinary_run(syntax, stops, text, @position, @position + distance)
      }

      @position += distance
    }

    if text[@position] is '\r' | '\n' {
      @read_line_break(syntax, text)
      continue
    }

    before = text[..@position]
    spec state = plain.read_up_to(syntax, text, @position)
    prove if was_in_step { @agrees(syntax, state) and state.marker_end <= before.size }
    @position += @read_token(syntax, before, text[@position..])

    proof if was_in_step { rest_of_token(syntax, text, before.size, @position) }
  }
}

// Says of each byte whether a line break, a delimiter, an escape or a marker starts with it.
fn token_starts(syntax: Syntax) -> [Bool; 256] {
  claim has_token_starts(result, syntax)

  // None of them is in the middle of a character.
  claim every byte in 128..192 { not result[byte] }

  var starts = [false; 256]
  starts['\n'] = true
  starts['\r'] = true
  if syntax.escape is some(escape) { starts[first_byte(escape)] = true }
  for pair in syntax.pairs {
    starts[first_byte(pair.open)] = true
    starts[first_byte(pair.close)] = true
  }

  for comment in syntax.comments {
    if comment.opener().get(0) is some(byte) { starts[byte] = true }
    if comment.closer() is some(closer) and closer.get(0) is some(byte) { starts[byte] = true }
  }

  starts
}

fn first_byte(char: Char) -> u8 { "{char}"[0] }

// Reads the line break that comes next. That closes whatever ends with its line, and the new line
// is an outer one unless a string or a block comment is still open.
fn Reading.read_line_break(edit self, syntax: Syntax, text: Str) {
  proved require @fits(syntax, text) and @position < text.size and text[@position] is '\r' | '\n'

  // This claim stands by itself, or `stet add` would warn that the loop in read_on may not end.
  claim @position > old @position
  claim @fits(syntax, text)
  claim if (old self).is_in_step(syntax, text) { @is_in_step(syntax, text) }

  // An escape covers the whole of a CRLF, though its CR ends a line as any other does.
  is_escaped_crlf = @is_escaped and text[@position..].starts_with("\r\n")
  line = @position + 1
  @position = if is_escaped_crlf { line + 1 } else { line }
  if not @is_escaped and @mode.ends_with_line(syntax) { @mode = :code }
  @is_escaped = false

  if @is_in_string_or_block_comment(syntax) { return }
  @outer_lines.push(line)
  if is_escaped_crlf { @outer_lines.push(@position) }
}

// Whether this is a line comment, or a string that isn't multiline.
fn Mode.ends_with_line(self, syntax: Syntax) -> Bool {
  proved require if self is :comment(open) { open.index < syntax.comments.size }

  match self {
    :code => false
    :string(string) => string.pair.kind == :quote
    :comment(open) => syntax.comments[open.index].closer() is none
  }
}

// Reads the marker or the character that rest starts with, and returns its size.
fn Reading.read_token(edit self, syntax: Syntax, before: Str, rest: Str) -> TokenSize {
  proved require syntax.is_valid() and @mode.fits(syntax, before.size)
  proved require not rest.is_empty() and rest[0] is not '\r' | '\n'
  claim rest.is_boundary(result)
  claim @position == old @position and @mode.fits(syntax, before.size + result)
  claim every state: plain.State {
    if (old self).agrees(syntax, state) and state.marker_end <= before.size {
      next = state.after_token(syntax, before, rest)
      @agrees(syntax, next) and next.marker_end <= before.size + result and every at in 1..result {
        before.size + at < next.marker_end or not rest.is_boundary(at)
      }
    }
  }

  char = words.first_char(rest) else never
  if @is_escaped {
    @is_escaped = false
    return char.utf8_size()
  }

  match @mode {
    :code => {
      if comment_at(syntax, before, rest) is some(index) {
        @mode = :comment(OpenComment { index, depth: 1 })
        return syntax.comments[index].opener().size
      }

      @read_code(syntax, before, char, rest[char.utf8_size()..])
    }
    :string(string) => @read_string(syntax, string.pair, char)
    :comment(comment) => {
      if @read_marker(syntax, comment, before, rest) is some(size) { return size }
    }
  }

  char.utf8_size()
}

fn Reading.read_code(edit self, syntax: Syntax, before: Str, char: Char, after: Str) {
  proved require syntax.is_valid() and @mode is :code and not @is_escaped
  claim @position == old @position and @mode is not :comment(_)
  claim every state: plain.State {
    if (old self).agrees(syntax, state) { @agrees(syntax, state.after_code(syntax, before, char)) }
  }

  if syntax.escape == char {
    @is_escaped = true
  } else if edit @unclosed.get(char) is some(openers) and openers.pop() is some(opener_at) {
    @matches.push(Match { opener_at, closer_at: before.size })
  } else if words.is_apostrophe(before, char) and not ends_in_string_prefix(syntax, before) {
    // It's part of a word, but at the end of one it may be a closer that has lost its opener.
    if not words.starts_with_word(after) { @strays.add(char) }
  } else if syntax.pair_opened_by(char) is some(pair) {
    if pair.kind == :bracket {
      @unclosed.get_or_insert(pair.close, []).push(before.size)
    } else {
      @mode = :string(OpenString { pair, opener_at: before.size })
    }
  } else if syntax.pairs.any(pair => pair.close == char) {
    @strays.add(char)
  }
}

fn Reading.read_string(edit self, syntax: Syntax, pair: Pair, char: Char) {
  if syntax.escape == char and not syntax.is_raw(pair) {
    @is_escaped = true
  } else if char == pair.close {
    @mode = :code
  }
}

// Inside a comment, reads the marker that rest starts with and returns its size. It returns none if
// rest starts with more of the comment's text.
fn Reading.read_marker(
  edit self,
  syntax: Syntax,
  open: OpenComment,
  before: Str,
  rest: Str,
) -> Size? {
  proved require open.index < syntax.comments.size
  proved require Size.of(open.depth + 1) is not none

  comment = syntax.comments[open.index]
  closer = try comment.closer()
  if is_marker_at(syntax, before, rest, closer) {
    @mode = if open.depth > 1 {
      :comment(OpenComment { ..open, depth: open.depth - 1 })
    } else {
      :code
    }

    return closer.size
  }

  if comment is :nested(opener, _) and is_marker_at(syntax, before, rest, opener) {
    @mode = :comment(OpenComment { ..open, depth: open.depth + 1 })
    return opener.size
  }

  none
}

// Returns the index of the comment that rest starts with. The longest marker wins, as Lua's --[[
// does over --.
fn comment_at(syntax: Syntax, before: Str, rest: Str) -> Size? {
  claim if result is some(index) { index < syntax.comments.size }
  proved require syntax.is_valid()
  claim if result is some(index) {
    plain.comment_at(syntax, before, rest) == syntax.comments[index]
  } else {
    plain.comment_at(syntax, before, rest) is none
  }

  var found: Size? = none, longest = 0
  for index, comment in syntax.comments {
    invariant every other in syntax.comments[..index] {
      if plain.starts(syntax, other, before, rest) { other.opener().size <= longest }
    }

    invariant if found is some(best) {
      best < index
        and plain.starts(syntax, syntax.comments[best], before, rest)
        and syntax.comments[best].opener().size == longest
        and every other in syntax.comments[..best] {
          if plain.starts(syntax, other, before, rest) { other.opener().size < longest }
        }
    } else {
      longest == 0
    }

    marker = comment.opener()
    if marker.size <= longest or not is_marker_at(syntax, before, rest, marker) { continue }
    found = index
    longest = marker.size
  }

  found
}

fn is_marker_at(syntax: Syntax, before: Str, rest: Str, marker: Str) -> Bool {
  claim result == plain.is_marker_at(syntax, before, rest, marker)

  after = rest.strip_prefix(marker) else return false
  not words.joins_word(before, marker)
    and not (words.ends_in_word(marker) and continues_word(syntax, after))
}

// A delimiter such as _ ends a word, so that typing one can't undo the marker just before it.
fn continues_word(syntax: Syntax, text: Str) -> Bool {
  char = words.first_char(text) else return false
  words.is_word_char(char) and not syntax.pairs.any(pair => pair.open == char or pair.close == char)
}

fn ends_in_string_prefix(syntax: Syntax, text: Str) -> Bool {
  claim result == plain.ends_in_string_prefix(syntax, text)

  syntax.string_prefixes.any(prefix => {
    text.strip_suffix(prefix) is some(rest) and not words.ends_in_word(rest)
  })
}

// Whether this could be a reading of the start of the text.
pub spec fn Reading.fits(self, syntax: Syntax, text: Str) -> Bool {
  syntax.is_valid() and text.is_boundary(@position) and @mode.fits(syntax, @position)
}

// An open comment is one of the syntax's, and each level of it took at least a byte to open.
spec fn Mode.fits(self, syntax: Syntax, position: Int) -> Bool {
  if self is :comment(open) { open.index < syntax.comments.size and open.depth <= position }
}

// Whether this says the same as the plain reading of a whole text.
pub spec fn Reading.is_reading_of(self, syntax: Syntax, text: Str) -> Bool {
  @agrees(syntax, plain.read(syntax, text))
    and are_outer_lines(@outer_lines, syntax, text, text.size)
}

// Whether these are all the outer lines after the first, in order, up to a position.
spec fn are_outer_lines(lines: [Size], syntax: Syntax, text: Str, end: Int) -> Bool {
  is_rising(lines)
    and (every line in lines { 0 < line <= end and plain.is_outer_line(syntax, text, line) })
    and every line in 1..end + 1 {
      if plain.is_outer_line(syntax, text, line) { lines.has(line) }
    }
}

spec fn is_rising(lines: [Size]) -> Bool {
  every j in 0..lines.size {
    every i in 0..j { lines[i] < lines[j] }
  }
}

// Whether this says the same as a state of the plain reading.
pub spec fn Reading.agrees(self, syntax: Syntax, state: plain.State) -> Bool {
  @is_escaped == state.is_escaped
    and @mode.agrees(syntax, state.place)
    and (every char, _ in @unclosed { syntax.closes_bracket(char) })
    and @has_brackets_of(state)
    and @has_matches_of(state)
}

pub spec fn Reading.has_brackets_of(self, state: plain.State) -> Bool {
  every char: Char {
    (@unclosed.get(char) else []) == plain.openers_for(state.brackets, char)
  }
}

pub spec fn Reading.has_matches_of(self, state: plain.State) -> Bool {
  are_same(@matches, state.matches)
}

spec fn are_same(matches: [Match], others: [plain.Match]) -> Bool {
  matches.size == others.size and every i, each in matches {
    each.opener_at == others[i].opener_at and each.closer_at == others[i].closer_at
  }
}

spec fn Mode.agrees(self, syntax: Syntax, place: plain.Place) -> Bool {
  match place {
    :code => self is :code
    :string(opener) => self is :string(string)
      and string.pair == opener.pair
      and string.opener_at == opener.at
      and syntax.pairs.has(opener.pair)
    :comment(comment, depth) =>
      self is :comment(open) and syntax.comments.get(open.index) == comment and open.depth == depth
  }
}
