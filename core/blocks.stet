// Indents a block by the brackets that are open, and the lines where they were opened.
import ./layout { Layout }
import ./lines
import ./plain
import ./reading { Reading }
import ./syntax { Syntax }

// The indentation that a new line starts from, and whether it goes one level deeper.
pub data Margin { indentation: Str, is_deeper: Bool }

// Returns the margin of the line that Enter starts after a text.
pub fn margin_after(syntax: Syntax, layout: Layout, before: Str) -> Margin {
  proved require syntax.is_valid()
  claim result.indentation.bytes == base_indentation(syntax, layout, before)
  claim result.is_deeper == goes_deeper(syntax, layout, before)

  if layout.indents_blocks {
    reading = Reading.of(syntax, before)
    if not reading.awaits_closer(syntax) {
      home = reading.home_line(before, before.size)
      return Margin {
        indentation: lines.indentation(before[home..]),
        is_deeper: reading.has_opener_from(home),
      }
    }
  }

  Margin { indentation: lines.indentation(before[lines.last_start(before)..]), is_deeper: false }
}

// The indentation of the line at start is to be replaced with this.
pub data Alignment { start: Size, indentation: Str }

// If char is a closing bracket that lines up with its opener when it's typed after a text, says
// how.
pub fn alignment(syntax: Syntax, layout: Layout, before: Str, char: Char) -> Alignment? {
  proved require syntax.is_valid()
  claim if result is some(found) {
    found.start == plain.last_line_start(before)
      and before.is_boundary(found.start)
      and closer_indentation(syntax, layout, before, char) == found.indentation.bytes
  } else {
    closer_indentation(syntax, layout, before, char) is none
  }

  is_bracket = syntax.pairs.any(pair => pair.kind == :bracket and pair.close == char)
  if not layout.indents_blocks or not is_bracket { return none }
  start = try lines.start_if_blank(before)

  // If the ) of a marker such as )* moved, a balanced line wouldn't come out as it was typed.
  if syntax.may_start_marker(char) { return none }

  reading = Reading.of(syntax, before)
  if not reading.can_open() { return none }
  home = reading.home_line(before, try reading.opener_closed_by(char))
  Alignment { start, indentation: lines.indentation(before[home..]) }
}

// The claims above are written in these terms.

// The indentation of the home line, or of the last line in a string or a block comment or if blocks
// aren't indented.
pub spec fn base_indentation(syntax: Syntax, layout: Layout, before: Str) -> [u8] {
  state = plain.read(syntax, before)
  line = if layout.indents_blocks and state.indents_as_code() {
    state.home_line(before, before.size)
  } else {
    plain.last_line_start(before)
  }

  plain.indentation(before.bytes[line..])
}

// Whether a bracket that was opened from the start of the home line on is still open.
pub spec fn goes_deeper(syntax: Syntax, layout: Layout, before: Str) -> Bool {
  state = plain.read(syntax, before)
  layout.indents_blocks
    and state.indents_as_code()
    and any opener in state.brackets { opener.at >= state.home_line(before, before.size) }
}

// The indentation of the opener's home line, if a character closes a bracket with only indentation
// before it.
pub spec fn closer_indentation(syntax: Syntax, layout: Layout, before: Str, char: Char) -> [u8]? {
  state = plain.read(syntax, before)
  opener_at = state.opener_closed_by(char) else return none
  lines_up = layout.indents_blocks
    and state.can_open()
    and plain.ends_in_indentation(before)
    and not plain.may_start_marker(syntax, char)
  if not lines_up { return none }
  plain.indentation(before.bytes[state.home_line(before, opener_at)..])
}

// What becomes of a text when a character is typed after it.
pub spec fn lined_up(syntax: Syntax, layout: Layout, before: Str, char: Char) -> [u8] {
  indentation = closer_indentation(syntax, layout, before, char) else return before.bytes
  before.bytes[..plain.last_line_start(before)] + indentation
}
