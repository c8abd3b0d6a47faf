// Indents a block by the brackets that are open, and the lines where they were opened.
import ./layout { Layout }
import ./lines
import ./plain
import ./reading { Reading }
import ./syntax { Syntax }

// The indentation that a new line starts from, and whether it goes one level deeper.
pub data Margin { indentation: Str, is_deeper: Bool }

// Returns the margin of the line that Enter starts after a text.
pub fn margin_after(syntax: Syntax, layout: Layout, before: Str) -> Margin {
  proved require syntax.is_valid()
  claim result.indentation.bytes == base_indentation(syntax, layout, before)
  claim result.is_deeper == goes_deeper(syntax, layout, before)

  if layout.indents_blocks {
    reading = Reading.of(syntax, before)
    if not reading.awaits_closer(syntax) {
      home = reading.home_line(before, before.size)
      return Margin {
        indentation: lines.indentation(before[home..]),
        is_deeper: reading.has_opener_from(home),
      }
    }
  }

  Margin { indentation: lines.indentation(before[lines.last_start(before)..]), is_deeper: false }
}

// The claims above are written in these terms.

// The indentation of the home line, or of the last line in a string or a block comment or if blocks
// aren't indented.
pub spec fn base_indentation(syntax: Syntax, layout: Layout, before: Str) -> [u8] {
  state = plain.read(syntax, before)
  line = if layout.indents_blocks and state.indents_as_code() {
    state.home_line(before, before.size)
  } else {
    plain.last_line_start(before)
  }

  plain.indentation(before.bytes[line..])
}

// Whether a bracket that was opened from the start of the home line on is still open.
pub spec fn goes_deeper(syntax: Syntax, layout: Layout, before: Str) -> Bool {
  state = plain.read(syntax, before)
  layout.indents_blocks
    and state.indents_as_code()
    and any opener in state.brackets { opener.at >= state.home_line(before, before.size) }
}
