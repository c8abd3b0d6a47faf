// Finds line breaks and indentation. A line break is LF, CR or CRLF.
import ./plain

pub const blanks = ascii_set(" \t")

// If a line ends at a position, returns where the next line's indentation ends.
pub fn past_new_line(text: Str, position: Size) -> Size? {
  claim if result is some(end) {
    plain.is_new_line(text, position, end) and text.is_boundary(end)
  }

  claim every end in position..text.size {
    (result == end)
      == (plain.is_new_line(text, position, end)
        and text[end] is not ' ' | '\t'
        and not (text[end - 1] == '\r' and text[end] == '\n'))
  }

  byte = try text.get(position)
  if byte is not '\r' | '\n' { return none }

  break_size = if byte == '\r' and text.get(position + 1) == '\n' { 2 } else { 1 }
  text.bytes.skip(position + break_size, blanks)
}
