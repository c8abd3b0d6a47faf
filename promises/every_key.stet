// What is promised of every key: its answer fits the text, and it changes no more than it should.
part of autoclose

// The host can always make the edit, and then the selection.
spec fn Keystroke.fits_the_text(self, after: Memory) -> Bool {
  edits.is_range(@text, @response.change.start, @response.change.end)
    and edits.is_range(after.text, @response.selection.start(), @response.selection.end())
}

// The text that the session expects next is the one that the host will have.
spec fn Keystroke.expects_the_edited_text(self, after: Memory) -> Bool {
  after.text.bytes == @response.change.applied_to(@text)
}

// Only Backspace touches the text before the selection, apart from the indentation that is all
// there is before a closing bracket.
spec fn Keystroke.leaves_earlier_text_alone(self) -> Bool {
  if @key != :backspace {
    @response.change.start
      == if @key is :char(char) and blocks.lines_up(@syntax(), @layout(), @earlier_text(), char) {
        plain.last_line_start(@earlier_text())
      } else {
        @start()
      }
  }
}

// Whatever is stepped over, or removed from beyond the selection, is a supplied closer, padding,
// or the line break and indentation between the selection and a supplied closer.
spec fn Keystroke.takes_only_what_was_supplied(self) -> Bool {
  change = @response.change
  joins_lines =
    plain.is_new_line(@text, @end(), change.end) and @session.has_supplied(@text, change.end)
  every position in @end()..@consumed_end() {
    @session.has_supplied(@text, position)
      or @session.has_padding(@text, position)
      or (joins_lines and position < change.end)
  }
}

// A character ends up where it was typed, just before the caret or the selection. A closing
// bracket that starts its line lines up with its opener.
spec fn Keystroke.puts_char_where_typed(self, after: Memory) -> Bool {
  if @key is :char(char) {
    lined = blocks.lined_up(@syntax(), @layout(), @earlier_text(), char)
    @response.selection.start() == lined.size + char.utf8_size()
      and after.text.bytes[..@response.selection.start()] == lined + "{char}".bytes
  }
}
