// A call that is refused says why, and changes nothing.
import autoclose { BadRange, Edit, Pair, Selection, Session, Syntax }
import ../core/languages { javascript }
import ./helpers/editor { Editor }

test "a selection that isn't in the text is refused" {
  (anchor, caret) = each((-1, 0), (0, 4), (1, 1), (3, 1), (Int.min_value(), Int.max_value()))
  var session = Session.new(javascript)
  expect session.press(:char('('), "éa", Selection { anchor, caret }) fails BadRange { .. }
}

test "a refused key leaves the closers remembered" {
  var editor = Editor.new(javascript, "|")
  editor.type_keys("(")
  expect editor.session.press(:char('a'), "other", Selection.at(9)) fails _
  editor.type_keys(")")
  expect editor.picture() == "()|"
}

test "an edit that doesn't fit the text is refused" {
  var editor = Editor.new(javascript, "|")
  editor.type_keys("é(")
  (start, end) = each((1, 2), (3, 2), (0, 5))
  expect editor.paste(Edit { start, end, inserted: "" }) fails BadRange { .. }
  editor.type_keys(")")
  expect editor.picture() == "é()|"
}

test "a session is refused for a syntax that has no one reading" {
  expect Session.new(Syntax { pairs: [Pair.bracket('|', '|')] }) fails :two_meanings('|')
}
