// A slow, plain reading of a text, which shares no code with the package. Besides ASCII, the only
// parts of words that it knows are é, Ж, an Arabic digit and one accent of each kind.
import autoclose { Comment, Pair, Syntax }

const line_breaks = ascii_set("\r\n")

pub data Ending {
  is_in_string: Bool = false,
  is_in_comment: Bool = false,
  is_in_line_comment: Bool = false,
  is_escaped: Bool = false,
  // Whether some closing bracket didn't match the innermost open one, or a line ended in its
  // string.
  has_mismatch: Bool = false,
  // What it would take to close everything that is open, innermost last.
  missing: List<Text> = [],
  // Every opening bracket in code.
  brackets: List<Bracket> = [],
}

pub data Bracket { close: Char, at: Int, closed_at: Int? = none }

pub fn Ending.is_balanced(self) -> Bool { @missing.is_empty() and not @has_mismatch }

// Whether the next character is in code, and isn't escaped.
pub fn Ending.is_in_code(self) -> Bool { not (@is_in_string or @is_in_comment or @is_escaped) }

table is_in_words(char: Char) -> Bool {
  'a'..='z' or 'A'..='Z' or 'é' or 'Ж' => true
  '0'..='9' or '٣' or '_'              => true
  '\u{301}' or '\u{903}' or '\u{20dd}' => true
  else                                 => false
}

pub fn ends_in_word(text: Str) -> Bool {
  text.char_list().last() is some(char) and is_in_words(char)
}

const blanks = ascii_set(" \t")

// Whether a text is one line break and some indentation.
pub fn is_new_line(text: Str) -> Bool { text.trim_end_chars(blanks) is "\n" | "\r" | "\r\n" }

// Where the bracket that a character would close was opened.
pub fn Ending.bracket_closed_by(self, char: Char) -> Int? {
  if @is_in_string or @is_in_comment or @is_escaped { return none }
  @brackets.last_where(each => each.close == char and each.closed_at is none)?.at
}

pub fn line_start(text: Str) -> Int { text.size - (text.split_in(line_breaks).last() else "").size }

pub fn indentation_of(line: Str) -> Str { line[..line.size - line.trim_start_chars(blanks).size] }

// The start of the home line of a text's end, found by trying each line from the last one up.
pub fn home_line(syntax: Syntax, text: Str) -> Int {
  brackets = ending_of(syntax, text).brackets
  var line = line_start(text)
  loop {
    start = ending_of(syntax, text[..line])
    is_inside = start.is_in_string or start.is_in_comment
    closes_earlier =
      brackets.any(each => each.at < line and each.closed_at is some(at) and at >= line)
    if not is_inside and not closes_earlier { return line }
    line = line_start(text[..line - 1])
  }
}

// What becomes of a text when a character is typed after it, if blocks are indented.
pub fn lined_up(syntax: Syntax, text: Str, char: Char) -> Text {
  line = line_start(text)
  opener_at = ending_of(syntax, text).bracket_closed_by(char) else return text
  if indentation_of(text[line..]) != text[line..] { return text }
  text[..line] + indentation_of(text[home_line(syntax, text[..opener_at])..])
}

// Whether a character that is typed after a text is an opener in code, and neither an apostrophe
// nor the end of a comment marker.
pub fn may_start_pair(syntax: Syntax, text: Str, char: Char) -> Bool {
  typed = "{text}{char}"
  ends_in_marker = syntax.comments.any(comment => {
    marker = opener_of(comment)
    typed.ends_with(marker) and has_marker(syntax, typed, marker, marker)
  })

  syntax.pairs.any(pair => pair.open == char)
    and ending_of(syntax, text).is_in_code()
    and not (char is '\'' | '’' and ends_in_word(text))
    and not ends_in_marker
}

fn opener_of(comment: Comment) -> Str {
  match comment {
    :line(open) | :block(open, _) | :nested(open, _) => open
  }
}

// Whether the rest of a text starts with a marker that doesn't cut a word in two. A delimiter after
// the marker isn't part of its word.
fn has_marker(syntax: Syntax, text: Str, rest: Str, marker: Str) -> Bool {
  after = rest.strip_prefix(marker) else return false
  next = after.first_chars(1)
  is_delimiter = syntax.pairs.any(pair => next == "{pair.open}" or next == "{pair.close}")
  not (ends_in_word(text[..text.size - rest.size]) and ends_in_word(rest.first_chars(1)))
    and not (ends_in_word(marker) and ends_in_word(next) and not is_delimiter)
}

pub fn ending_of(syntax: Syntax, text: Str) -> Ending {
  var ending = Ending {}, rest = text
  while not rest.is_empty() {
    before = text[..text.size - rest.size]
    comment = syntax.comments
      .filter(each => has_marker(syntax, text, rest, opener_of(each)))
      .max_by(each => opener_of(each).size)

    match comment {
      some(:line(_)) => {
        rest = rest.cut_in(line_breaks).1
          else return Ending { ..ending, is_in_comment: true, is_in_line_comment: true }
      }
      some(:block(open, close)) => ending.skip_block(edit rest, syntax, text, open, close, false)
      some(:nested(open, close)) => ending.skip_block(edit rest, syntax, text, open, close, true)
      none => ending.skip_code(edit rest, syntax, before)
    }
  }

  ending
}

fn Ending.skip_block(
  edit self,
  edit rest: Str,
  syntax: Syntax,
  text: Str,
  open: Str,
  close: Str,
  nests: Bool,
) {
  rest = rest[open.size..]
  @missing.push(close)
  while not rest.is_empty() {
    if has_marker(syntax, text, rest, close) {
      rest = rest[close.size..]
      _ = @missing.pop()
      return
    }

    if nests and has_marker(syntax, text, rest, open) {
      @skip_block(edit rest, syntax, text, open, close, nests)
      if @is_in_comment { return }
    } else {
      _ = rest.next_char()
    }
  }

  @is_in_comment = true
}

fn Ending.skip_code(edit self, edit rest: Str, syntax: Syntax, before: Str) {
  char = rest.next_char() else return
  if syntax.escape == char {
    @skip_escaped(edit rest)
    return
  }

  if edit @brackets.last_where(each => each.close == char and each.closed_at is none)
      is some(open) {
    open.closed_at = before.size
  }

  for pair in syntax.pairs {
    if pair.kind == :bracket and char == pair.open {
      @missing.push("{pair.close}")
      @brackets.push(Bracket { close: pair.close, at: before.size })
    }

    if pair.kind == :bracket and char == pair.close and @missing.pop() != "{char}" {
      @has_mismatch = true
    }

    if pair.kind == :bracket or char != pair.open { continue }

    has_prefix = syntax.string_prefixes.any(prefix => {
      before.ends_with(prefix) and not ends_in_word(before[..before.size - prefix.size])
    })

    if char is not '\'' | '’' or has_prefix or not ends_in_word(before) {
      @skip_string(edit rest, syntax, pair)
    }
  }
}

fn Ending.skip_string(edit self, edit rest: Str, syntax: Syntax, pair: Pair) {
  while rest.next_char() is some(char) {
    if char == pair.close { return }
    if char is '\n' | '\r' and pair.kind == :quote {
      @has_mismatch = true
      return
    }

    if syntax.escape == char and not syntax.raw_quotes.has(pair.open) { @skip_escaped(edit rest) }
  }

  @is_in_string = true
  @missing.push("{pair.close}")
}

fn Ending.skip_escaped(edit self, edit rest: Str) {
  if rest.starts_with("\r\n") { rest = rest[2..] } else { @is_escaped = rest.next_char() is none }
}
