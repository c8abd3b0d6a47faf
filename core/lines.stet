// Finds line breaks and indentation. A line break is LF, CR or CRLF.
import ./plain

const blanks = ascii_set(" \t")

// Returns where the text's last line starts.
pub fn last_start(text: [u8]) -> Size {
  claim result == plain.last_line_start(text)

  (text.find_last_where(byte => byte is '\r' | '\n') else -1) + 1
}

// The spaces and tabs that a text starts with.
pub fn indentation(text: Str) -> Str {
  claim result.bytes == plain.indentation(text)

  text[..text.bytes.skip(0, blanks)]
}

// If the text's last line holds only indentation, returns where it starts.
pub fn start_if_blank(text: Str) -> Size? {
  claim if result is some(start) {
    plain.ends_in_indentation(text)
      and start == plain.last_line_start(text)
      and text.is_boundary(start)
  } else {
    not plain.ends_in_indentation(text)
  }

  last = text.bytes.find_last_where(byte => not blanks.has(byte)) else return 0
  if text[last] is '\r' | '\n' { last + 1 } else { none }
}

// If a line ends at a position, returns where the next line's indentation ends.
pub fn past_new_line(text: Str, position: Size) -> Size? {
  claim if result is some(end) {
    plain.is_new_line(text, position, end) and text.is_boundary(end)
  }

  claim every end in position..text.size {
    (result == end)
      == (plain.is_new_line(text, position, end)
        and text[end] is not ' ' | '\t'
        and not (text[end - 1] == '\r' and text[end] == '\n'))
  }

  byte = try text.get(position)
  if byte is not '\r' | '\n' { return none }

  break_size = if byte == '\r' and text.get(position + 1) == '\n' { 2 } else { 1 }
  text.bytes.skip(position + break_size, blanks)
}
