// What is promised about stepping over a closer. That no key steps over the writer's own is in
// every_key.stet.
part of autoclose

// A key steps over the next closer, bringing it up or removing its padding if need be, exactly
// when it would close the opener that the closer was supplied for. If it also completes a comment
// marker, it may replace the closer.
spec fn Keystroke.steps_exactly_when_due(self) -> Bool {
  if @key is :char(char) {
    if @steps() {
      any supplied in @earlier_closers() {
        is_its_turn(@syntax(), supplied, char, @text, @start(), @end())
          and supplied.closer_at == @response.change.end
          and supplied.closer_end() == @consumed_end()
      }
    } else {
      (every supplied in @earlier_closers() {
        not is_its_turn(@syntax(), supplied, char, @text, @start(), @end())
      })
        or (plain.completes_marker(@syntax(), @earlier_text(), char)
          and @response.change.end > @end())
    }
  }
}

// Whether a character would close the opener of a closer that is next after the selection.
internal spec fn is_its_turn(
  syntax: Syntax,
  supplied: Supplied,
  char: Char,
  text: Str,
  start: Int,
  end: Int,
) -> Bool {
  supplied.is_next(text, end)
    and supplied.pair.close == char
    and plain.read(syntax, text[..start]).opener_closed_by(char) == supplied.opener_at
}
