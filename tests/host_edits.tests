import autoclose { BadRange, Edit }
import ../core/languages { javascript }
import ./helpers/editor { Editor }

fn editor_after(keys: Str) -> Editor {
  var editor = Editor.new(javascript, "|")
  editor.type_keys(keys)
  editor
}

test "a closer is remembered across an edit that the host reports" {
  var editor = editor_after("f(to")
  editor.paste(Edit { start: 2, end: 4, inserted: "total" })
  editor.type_keys(")")
  expect editor.picture() == "f(total)|"
}

test "a closer that is pasted beside a supplied one is the writer's own" {
  var editor = editor_after("f(")
  editor.paste(Edit { start: 2, end: 2, inserted: ")" })
  editor.type_keys("←)")
  expect editor.picture() == "f()|))"
}

test "a closer that is pasted over a supplied one is the writer's own" {
  var editor = editor_after("f(")
  editor.paste(Edit { start: 2, end: 3, inserted: ")" })
  editor.type_keys("←)")
  expect editor.picture() == "f()|)"
}

test "an edit that doesn't fit the text is refused" {
  var editor = editor_after("é(")
  (start, end) = each((1, 2), (3, 2), (0, 5))
  expect editor.paste(Edit { start, end, inserted: "" }) fails BadRange { .. }
  editor.type_keys(")")
  expect editor.picture() == "é()|"
}

test "the host can have every closer forgotten" {
  var editor = editor_after("f(")
  editor.session.forget()
  editor.type_keys(")")
  expect editor.picture() == "f()|)"
}
