// Edits that don't come from a key, whether or not the session is told of them.
import autoclose { Edit }
import ../core/languages { javascript }
import ./helpers/editor { Editor }

fn editor_after(keys: Str) -> Editor {
  var editor = Editor.new(javascript, "|")
  editor.type_keys(keys)
  editor
}

test "a closer is remembered across an edit that the host reports" {
  var editor = editor_after("f(to")
  editor.paste(Edit { start: 2, end: 4, inserted: "total" })
  editor.type_keys(")")
  expect editor.picture() == "f(total)|"
}

test "a closer that is pasted beside a supplied one is the writer's own" {
  var editor = editor_after("f(")
  editor.paste(Edit { start: 2, end: 2, inserted: ")" })
  editor.type_keys("←)")
  expect editor.picture() == "f()|))"
}

test "a closer that is pasted over a supplied one is the writer's own" {
  var editor = editor_after("f(")
  editor.paste(Edit { start: 2, end: 3, inserted: ")" })
  editor.type_keys("←)")
  expect editor.picture() == "f()|)"
}

test "the host can have every closer forgotten" {
  var editor = editor_after("f(")
  editor.session.forget()
  editor.type_keys(")")
  expect editor.picture() == "f()|)"
}

test "a change that the session wasn't told of makes every closer the writer's" {
  var editor = Editor.new(javascript, "|")
  editor.type_keys("(")
  editor.text = "())"
  editor.type_keys(")")
  expect editor.picture() == "()|))"
}
