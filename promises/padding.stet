// What is promised about adding padding. It then moves and goes with its closer, as
// remembering.stet, stepping.stet and markers.stet say, and backspace.stet says when it's taken
// back.
part of autoclose

// A space pads just an empty pair of listed brackets in code, whose closer was supplied.
spec fn Keystroke.pads_exactly_when_due(self) -> Bool {
  @pads()
    == (@key == :char(' ') and @start() == @end() and any supplied in @earlier_closers() {
      is_due_padding(@syntax(), @layout(), supplied, @text, @start())
    })
}

// Padding only adds spaces, and never in a comment or a string.
spec fn Keystroke.pads_with_two_spaces_in_code(self) -> Bool {
  if @pads() {
    @replaces(@start(), @start())
      and @response.change.inserted == "  "
      and @response.selection == Selection.at(@start() + 1)
      and plain.read(@syntax(), @earlier_text()).place is :code
  }
}

// Nothing comes to count as padding, except the space that this key adds.
spec fn Keystroke.counts_no_other_space_as_padding(self, after: Memory) -> Bool {
  every position: Int {
    if after.is_padding(position) {
      (@pads() and position == @response.selection.caret)
        or (@origin_of(position) is some(origin) and @session.has_padding(@text, origin))
    }
  }
}

// The promises above are written in these terms.

// Whether a space at the caret would be in code, and all there is in a pair of listed brackets.
spec fn is_due_padding(
  syntax: Syntax,
  layout: Layout,
  supplied: Supplied,
  text: Str,
  caret: Int,
) -> Bool {
  supplied.is_empty_at(caret)
    and supplied.pair.kind == :bracket
    and layout.padded_brackets.has(supplied.pair.open)
    and supplied.is_open_after(syntax, text[..caret])
    and not plain.completes_marker(syntax, text[..caret], ' ')
}
