// Selections and edits. Every position is an offset into the text's UTF-8 bytes.

// The anchor is the end that stays put while the selection is extended, so it may come last.
pub data Selection { anchor: Int, caret: Int }

// A caret with nothing selected.
pub fn Selection.at(caret: Int) -> Selection { Selection { anchor: caret, caret } }

pub fn Selection.start(self) -> Int { min(@anchor, @caret) }

pub fn Selection.end(self) -> Int { max(@anchor, @caret) }

pub fn Selection.is_empty(self) -> Bool { @anchor == @caret }

// Replaces the text from start up to end with inserted.
pub data Edit { start: Int, end: Int, inserted: Text }

// Makes the edit. If it doesn't fit the text, the text is left as it was.
pub fn Edit.apply(self, edit text: Text) fails BadRange {
  claim fails == not is_range(old text, @start, @end)
  claim if fails { text == old text }
  claim if succeeds { text.bytes == @applied_to(old text) }

  check_range(text, @start, @end)
  text.replace_range(@start, @end, @inserted)
}

pub spec fn Edit.applied_to(self, text: [u8]) -> [u8] {
  require 0 <= @start <= @end <= text.size

  text[..@start] + @inserted.bytes + text[@end..]
}

// Where a byte of the edited text was before the edit, or none if the edit inserted it.
pub spec fn Edit.origin_of(self, position: Int) -> Int? {
  if position < @start { return position }
  if position < @start + @inserted.size { return none }
  position - @inserted.size + (@end - @start)
}

// A selection or an edit that is outside the text, splits a character or ends before it starts.
pub data BadRange { start: Int, end: Int }

BadRange is Shown {
  fn text(self) -> Text {
    "bytes {@start} to {@end} aren't a range of whole characters in the text"
  }
}

pub fn is_range(text: Str, start: Int, end: Int) -> Bool {
  start <= end and text.is_boundary(start) and text.is_boundary(end)
}

pub fn check_range(text: Str, start: Int, end: Int) fails BadRange {
  claim succeeds == is_range(text, start, end)

  if not is_range(text, start, end) { fail BadRange { start, end } }
}
