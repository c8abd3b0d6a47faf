// What is promised about Enter.
part of autoclose

// Enter replaces the selection with a new line, which is one level deeper in a block or a split.
// A split also puts the closer on a line of its own, which isn't.
spec fn Keystroke.enter_starts_indented_line(self) -> Bool {
  if @key is :enter {
    line = @layout().break_bytes() + blocks.base_indentation(@syntax(), @layout(), @earlier_text())
    splits = plain.is_between_brackets(@syntax(), @earlier_text(), @text[@end()..])
    is_deeper = splits or blocks.goes_deeper(@syntax(), @layout(), @earlier_text())
    caret_line = if is_deeper { line + @layout().level() } else { line }
    @replaces(@start(), @end())
      and @response.change.inserted.bytes == (if splits { caret_line + line } else { caret_line })
      and @response.selection.is_empty()
      and @response.selection.caret == @start() + caret_line.size
  }
}

// The promise above leans on the definitions of indentation and of a level, so a slip in one could
// let Enter copy the writer's text. This one leans on neither: Enter only adds white space.
spec fn Keystroke.enter_adds_only_white_space(self) -> Bool {
  if @key is :enter {
    every byte in @response.change.inserted.bytes { byte is ' ' | '\t' | '\r' | '\n' }
  }
}
