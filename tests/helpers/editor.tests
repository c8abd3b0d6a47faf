// A small host for the tests. In its pictures of a text, | is the caret and ^ is the anchor.
import autoclose { Edit, Key, Layout, Selection, Session, Syntax }

pub data Editor { session: Session, text: Text, selection: Selection }

pub fn Editor.new(syntax: Syntax, picture: Str, layout: Layout = Layout {}) -> Editor {
  caret = picture.replace("^", "").bytes.find('|') else panic("a picture has a caret")
  anchor = picture.replace("|", "").bytes.find('^') else caret
  Editor {
    session: Session.new(syntax, layout),
    text: picture.replace("|", "").replace("^", ""),
    selection: Selection { anchor, caret },
  }
}

// An editor that holds a ( and the ) that was supplied for it. Between them, the host has pasted a
// text on each side of the caret.
pub fn Editor.in_supplied_pair(syntax: Syntax, before: Str, after: Str) -> Editor {
  var editor = Editor.new(syntax, "|")
  editor.type_keys("(")
  editor.paste(Edit { start: 1, end: 1, inserted: before + after })
  editor.selection = Selection.at(1 + before.size)
  editor
}

pub fn Editor.picture(self) -> Text {
  start = @selection.start()
  end = @selection.end()
  if start == end { return "{@text[..start]}|{@text[end..]}" }
  (left, right) = if @selection.caret == end { ("^", "|") } else { ("|", "^") }
  "{@text[..start]}{left}{@text[start..end]}{right}{@text[end..]}"
}

pub fn Editor.press(edit self, key: Key) {
  response = @session.press(key, @text, @selection)
  response.change.apply(edit @text)
  @selection = response.selection
}

// Makes an edit of the host's own, and leaves the caret after it.
pub fn Editor.paste(edit self, change: Edit) {
  @session.note_edit(@text, change)
  change.apply(edit @text)
  @selection = Selection.at(change.start + change.inserted.size)
}

// Presses a key for each character, where ⌫ is Backspace and ⏎ is Enter. The arrows move the caret
// without telling the session.
pub fn Editor.type_keys(edit self, keys: Str) {
  for char in keys.chars {
    match char {
      '←' => @move_caret(-1)
      '→' => @move_caret(1)
      '⌫' => @press(:backspace)
      '⏎' => @press(:enter)
      else => @press(:char(char))
    }
  }
}

// Presses a key for each character of a text, with Enter for each line break.
pub fn Editor.type_text(edit self, text: Str) {
  for char in text.chars {
    @press(if char == '\n' { :enter } else { :char(char) })
  }
}

fn Editor.move_caret(edit self, direction: Int) {
  var caret = @selection.caret
  if @selection.is_empty() {
    caret += direction
    while 0 < caret < @text.size and not @text.is_boundary(caret) { caret += direction }
  }

  @selection = Selection.at(caret)
}

// Returns the picture after some keys are typed into another.
pub fn typing(syntax: Syntax, picture: Str, keys: Str, layout: Layout = Layout {}) -> Text {
  var editor = Editor.new(syntax, picture, layout)
  editor.type_keys(keys)
  editor.picture()
}
