// How new lines are written.

pub type Indent = spaces(u8) | tab

pub table LineBreak | chars: Str {
  lf                | "\n"
  crlf              | "\r\n"
}

pub data Layout { indent: Indent = :spaces(4), line_break: LineBreak = :lf }

// A line break, and then the indentation of the text's last line.
pub fn Layout.new_line(self, before: Str) -> Text {
  "{@line_break.chars}{last_indentation(before)}"
}

pub fn Layout.one_level(self) -> Text {
  match @indent {
    :spaces(count) => " ".repeat(count)
    :tab => "\t"
  }
}

const blanks = ascii_set(" \t")

fn last_indentation(text: Str) -> Str {
  line = after_last(after_last(text, '\n'), '\r')
  line[..line.bytes.skip(0, blanks)]
}

fn after_last(text: Str, separator: Ascii) -> Str { text.cut_last(separator).1 else text }
