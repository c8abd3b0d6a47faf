// What is promised about Backspace.
part of autoclose

// Backspace deletes the selection, or else an empty pair that was supplied, or else what
// padding or a split put inside one, or else one grapheme.
spec fn Keystroke.backspace_deletes_what_is_due(self) -> Bool {
  start = @start()
  change = @response.change
  if @key is :backspace {
    change.inserted.is_empty()
      and @response.selection == Selection.at(change.start)
      and if start < @end() or start == 0 {
        @replaces(start, @end())
      } else if @session.empty_pair_at(@text, start) is some(pair) {
        @replaces(start - pair.open.utf8_size(), start + pair.close.utf8_size())
          and @text[change.start..change.end] == "{pair.open}{pair.close}"
      } else if @session.has_padded_pair_at(@text, start) {
        @replaces(start - 1, start + 1) and @text.bytes[start - 1..start + 1] == [' ', ' ']
      } else if @session.split_pair_at(@text, start) is some(supplied) {
        @replaces(supplied.opener_end(), supplied.closer_at)
      } else {
        @replaces(unicode.grapheme_start(@text, start - 1), start)
      }
  }
}

// The promise above doesn't say how long a grapheme is, so it would allow the writer's ) to go
// along with the a of `)a`. This one rules that out. After two printable ASCII characters,
// Backspace deletes only one from before the caret, unless all that it deletes is white space.
spec fn Keystroke.backspace_takes_one_ascii_char(self) -> Bool {
  caret = @start()
  change = @response.change
  if @key is :backspace and caret == @end() and caret >= 2 {
    if @text[caret - 2] is ' '..='~' and @text[caret - 1] is ' '..='~' {
      change.start == caret - 1
        or every byte in @text.bytes[change.start..change.end] { byte is ' ' | '\t' | '\r' | '\n' }
    }
  }
}

// The promises above are written in these terms.

// The supplied pair whose opener is just before the caret and whose closer is just after it.
spec fn Session.empty_pair_at(self, text: Str, caret: Int) -> Pair? {
  @closers_in(text)
    .first_where(each => each.opener_end() == caret and each.closer_at == caret)?.pair
}

// Whether a supplied pair in code holds just a space, the caret and its padding.
spec fn Session.has_padded_pair_at(self, text: Str, caret: Int) -> Bool {
  any each in @closers_in(text) {
    each.opener_end() == caret - 1
      and text[caret - 1] == ' '
      and each.padding_at == caret
      and each.closer_at == caret + 1
      and each.is_open_after(@syntax, text[..caret])
  }
}

// The supplied pair of brackets that holds just a line of indentation, which the caret ends.
spec fn Session.split_pair_at(self, text: Str, caret: Int) -> Supplied? {
  @closers_in(text).first_where(each => is_split(@syntax, each, text, caret))
}

spec fn is_split(syntax: Syntax, supplied: Supplied, text: Str, caret: Int) -> Bool {
  opener_end = supplied.opener_end()
  supplied.pair.kind == :bracket
    and plain.is_new_line(text, opener_end, caret)
    and plain.is_new_line(text, caret, supplied.closer_at)
    and not (text[caret - 1] == '\r' and text[caret] == '\n')
    and text.is_boundary(opener_end)
    and text.is_boundary(supplied.closer_at)
    and plain.is_between_brackets(syntax, text[..opener_end], text[supplied.closer_at..])
}
