// How new lines are written, and which pairs are padded.

pub type Indent = spaces(u8) | tab

pub table LineBreak | chars: Str {
  lf                | "\n"
  crlf              | "\r\n"
}

pub data Layout {
  indent: Indent = :spaces(4),
  line_break: LineBreak = :lf,
  // Whether Enter and closing brackets indent by the brackets that are open.
  indents_blocks: Bool = true,
  // The opening brackets whose empty pairs get a second space when one is typed inside them.
  padded_brackets: List<Char> = [],
}

pub fn Layout.new_line(self, indentation: Str) -> Text {
  claim result.bytes == @break_bytes() + indentation.bytes

  "{@line_break.chars}{indentation}"
}

pub fn Layout.one_level(self) -> Text {
  claim result.bytes == @level()

  match @indent {
    :spaces(count) => " ".repeat(count)
    :tab => "\t"
  }
}

// The claims above are written in these terms.

pub spec fn Layout.break_bytes(self) -> [u8] {
  if @line_break == :crlf { ['\r', '\n'] } else { ['\n'] }
}

pub spec fn Layout.level(self) -> [u8] {
  if @indent is :spaces(count) { repeated_byte(' ', count) } else { ['\t'] }
}
