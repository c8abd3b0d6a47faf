// How new lines are written.
import ./lines { blanks }

pub type Indent = spaces(u8) | tab

pub table LineBreak | chars: Str {
  lf                | "\n"
  crlf              | "\r\n"
}

pub data Layout { indent: Indent = :spaces(4), line_break: LineBreak = :lf }

// A line break, and then the indentation of the text's last line.
pub fn Layout.new_line(self, before: Str) -> Text {
  claim result.bytes == @line_after(before)

  "{@line_break.chars}{last_indentation(before)}"
}

pub fn Layout.one_level(self) -> Text {
  claim result.bytes == @level()

  match @indent {
    :spaces(count) => " ".repeat(count)
    :tab => "\t"
  }
}

fn last_indentation(text: Str) -> Str {
  claim result.bytes == indentation_at_end(text)

  line = after_last(after_last(text, '\n'), '\r')
  line[..line.bytes.skip(0, blanks)]
}

fn after_last(text: Str, separator: Ascii) -> Str { text.cut_last(separator).1 else text }

// The claims above are written in these terms.

pub spec fn Layout.line_after(self, before: [u8]) -> [u8] {
  line_break: [u8] = if @line_break == :crlf { ['\r', '\n'] } else { ['\n'] }
  line_break + indentation_at_end(before)
}

pub spec fn Layout.level(self) -> [u8] {
  if @indent is :spaces(count) { repeated_byte(' ', count) } else { ['\t'] }
}

// The spaces and tabs at the start of the text's last line.
spec fn indentation_at_end(text: [u8]) -> [u8] {
  claim every byte in result { byte is ' ' | '\t' }

  line = text[(text.find_last_where(byte => byte is '\r' | '\n') else -1) + 1..]
  line[..line.find_where(byte => byte is not ' ' | '\t') else line.size]
}
