// Indents a block by the brackets that are open, and the lines where they were opened.
import ./layout { Layout }
import ./lines
import ./plain
import ./reading { Reading }
import ./syntax { Syntax }

// The indentation that a new line starts from, and whether it goes one level deeper.
pub data Margin { indentation: Str, is_deeper: Bool }

// Returns the margin of the line that Enter starts after a text.
pub fn margin_after(syntax: Syntax, layout: Layout, before: Str) -> Margin {
  proved require syntax.is_valid()
  claim result.indentation.bytes == base_indentation(syntax, layout, before)
  claim result.is_deeper == goes_deeper(syntax, layout, before)

  if layout.indents_blocks {
    reading = Reading.of(syntax, before)
    if not reading.is_in_string_or_block_comment(syntax) {
      home = reading.home_line(before.size)
      return Margin {
        indentation: lines.indentation(before[home..]),
        is_deeper: reading.has_opener_from(home),
      }
    }
  }

  Margin { indentation: lines.indentation(before[lines.last_start(before)..]), is_deeper: false }
}

// What goes just before a typed character, in place of the text from start on.
pub data Alignment { start: Size, indentation: Str }

// Says how a closing bracket lines up with its opener when it's typed after a text. For any other
// character, nothing is replaced.
pub fn alignment(syntax: Syntax, layout: Layout, before: Str, char: Char) -> Alignment {
  proved require syntax.is_valid()
  claim before.is_boundary(result.start)
  claim if lines_up(syntax, layout, before, char) {
    result.start == plain.last_line_start(before)
      and result.indentation.bytes == opener_indentation(syntax, before, char)
  } else {
    result.start == before.size and result.indentation.is_empty()
  }

  unchanged = Alignment { start: before.size, indentation: "" }
  is_bracket = syntax.pairs.any(pair => pair.kind == :bracket and pair.close == char)
  proof plain.closes_only_brackets(syntax, before, char)
  if not layout.indents_blocks or not is_bracket { return unchanged }
  start = lines.start_if_blank(before) else return unchanged

  // If the ) of a marker such as )* moved, a balanced line wouldn't come out as it was typed.
  if syntax.may_start_marker(char) { return unchanged }

  reading = Reading.of(syntax, before)
  if not reading.can_open() { return unchanged }
  opener_at = reading.opener_closed_by(char) else return unchanged
  Alignment { start, indentation: lines.indentation(before[reading.home_line(opener_at)..]) }
}

// The claims above are written in these terms.

// The indentation of the home line, or of the last line in a string or a block comment or if blocks
// aren't indented.
pub spec fn base_indentation(syntax: Syntax, layout: Layout, before: Str) -> [u8] {
  state = plain.read(syntax, before)
  line = if layout.indents_blocks and state.indents_as_code() {
    plain.home_line(syntax, before, before.size)
  } else {
    plain.last_line_start(before)
  }

  plain.indentation(before.bytes[line..])
}

// Whether a bracket that was opened from the start of the home line on is still open.
pub spec fn goes_deeper(syntax: Syntax, layout: Layout, before: Str) -> Bool {
  state = plain.read(syntax, before)
  layout.indents_blocks
    and state.indents_as_code()
    and state.has_opener_from(plain.home_line(syntax, before, before.size))
}

// Whether a character closes a bracket with only indentation before it, and blocks are indented.
pub spec fn lines_up(syntax: Syntax, layout: Layout, before: Str, char: Char) -> Bool {
  opaque
  state = plain.read(syntax, before)
  layout.indents_blocks
    and state.can_open()
    and state.opener_closed_by(char) is not none
    and plain.ends_in_indentation(before)
    and not plain.may_start_marker(syntax, char)
}

// The indentation of the home line of the opener that a character closes.
pub spec fn opener_indentation(syntax: Syntax, before: Str, char: Char) -> [u8] {
  opaque

  claim every byte in result { byte is ' ' | '\t' }

  state = plain.read(syntax, before)
  opener_at = state.opener_closed_by(char) else return []
  plain.indentation(before.bytes[plain.home_line(syntax, before, opener_at)..])
}

// What becomes of a text when a character is typed after it.
pub spec fn lined_up(syntax: Syntax, layout: Layout, before: Str, char: Char) -> [u8] {
  if not lines_up(syntax, layout, before, char) { return before.bytes }
  before.bytes[..plain.last_line_start(before)] + opener_indentation(syntax, before, char)
}

// A character that lines up does nothing but close its bracket.
pub proof fn only_closes(syntax: Syntax, layout: Layout, before: Str, char: Char) {
  require syntax.is_valid() and before.size <= Size.max_items()
  claim if lines_up(syntax, layout, before, char) {
    syntax.closes_bracket(char)
      and not plain.would_open(syntax, before, char)
      and not plain.completes_marker(syntax, before, char)
  }

  if lines_up(syntax, layout, before, char) {
    plain.closes_only_brackets(syntax, before, char)
    prove not char.is_space()
    prove every comment in syntax.comments {
      plain.marker_start(comment, before, char) is none
    } by {
      plain.marker_after_indentation(syntax, comment, before, char)
    }
  }
}
