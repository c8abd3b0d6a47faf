// The terms that all of the promises about Session.press are written in.
part of autoclose

// A call of press that succeeded, with the session as it was before. A promise about what is then
// remembered also takes the memory as it is after the key.
internal spec data Keystroke {
  session: Session,
  key: Key,
  text: Str,
  selection: Selection,
  response: Response,
}

spec fn Keystroke.syntax(self) -> Syntax { @session.syntax }

spec fn Keystroke.layout(self) -> Layout { @session.layout }

spec fn Keystroke.start(self) -> Int { @selection.start() }

spec fn Keystroke.end(self) -> Int { @selection.end() }

// The text before the selection.
spec fn Keystroke.earlier_text(self) -> Str { @text[..@start()] }

// The closers that were supplied when the key was pressed.
spec fn Keystroke.earlier_closers(self) -> [Supplied] { @session.closers_in(@text) }

spec fn Keystroke.replaces(self, start: Int, end: Int) -> Bool {
  @response.change.start == start and @response.change.end == end
}

// Where the inserted text ends in the edited text.
spec fn Keystroke.inserted_end(self) -> Int {
  @response.change.start + @response.change.inserted.size
}

// Where the part of the old text that the key consumes ends. Everything up to there is replaced,
// stepped over or left selected.
internal spec fn Keystroke.consumed_end(self) -> Int {
  @response.change.end + max(0, @response.selection.end() - @inserted_end())
}

// A host can tell what a character did from the response alone. It added a pair or padding if
// anything is inserted after it, and it stepped if the caret ends up beyond what is inserted.

spec fn Keystroke.adds_more(self) -> Bool {
  @key is :char(_) and @response.selection.start() < @inserted_end()
}

spec fn Keystroke.adds_pair(self) -> Bool { @adds_more() and @key != :char(' ') }

spec fn Keystroke.pads(self) -> Bool { @adds_more() and @key == :char(' ') }

spec fn Keystroke.steps(self) -> Bool {
  @key is :char(_) and @response.selection.start() > @inserted_end()
}

// Where a byte of the edited text came from. The edit for a wrap repeats the selected text, which
// is the same text as before.
spec fn Keystroke.origin_of(self, position: Int) -> Int? {
  kept = @response.selection
  if @adds_pair() and kept.start() <= position < kept.end() {
    return position - kept.start() + @start()
  }

  @response.change.origin_of(position)
}

// The closers that the session takes for its own in this text.
internal spec fn Session.closers_in(self, text: Str) -> [Supplied] {
  if @memory.text == text { @memory.supplied } else { [] }
}

// Whether the session takes a byte of this text for part of a closer that it supplied.
spec fn Session.has_supplied(self, text: Str, position: Int) -> Bool {
  @memory.text == text and @memory.is_supplied(position)
}

// Whether it takes a byte of this text for a space that it added.
spec fn Session.has_padding(self, text: Str, position: Int) -> Bool {
  @memory.text == text and @memory.is_padding(position)
}

// proved.stet can't see a session's fields, so it reads them by these two.
internal spec fn Session.language(self) -> Syntax { @syntax }

internal spec fn Session.line_layout(self) -> Layout { @layout }
