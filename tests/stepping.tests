// A supplied closer is stepped over, and no other is.
import autoclose { Selection }
import ../core/languages { javascript, prose }
import ./helpers/editor { Editor, typing }

test "a supplied closer is stepped over" {
  expect typing(javascript, "|", "f(a)") == "f(a)|"
  expect typing(javascript, "|", `[("é")`) == `[("é")|]`
  expect typing(prose, "|", "「“a”」") == "「“a”」|"
}

test "stepping over changes no text" {
  var editor = Editor.new(javascript, "|")
  editor.type_keys("(")
  response = editor.session.press(:char(')'), "()", Selection.at(1))
  expect response.change.start == response.change.end and response.change.inserted == ""
  expect response.selection == Selection.at(2)
}

test "the writer's own closer is never stepped over" {
  expect typing(javascript, "f(a|)", ")") == "f(a)|)"
  expect typing(javascript, `"a|"`, `"`) == `"a"|"`
  expect typing(javascript, "f(|)", "())") == "f(())|)"
}

test "a closer that has been stepped over is the writer's own" {
  expect typing(javascript, "|", "(a)←)") == "(a)|)"
}

test "a closer is remembered when the caret leaves and the text moves" {
  expect typing(javascript, "|", "(a→b←←←←é→→)") == "é(a)|b"
}

test "a closer isn't swallowed when it closes another opener" {
  expect typing(javascript, "|", "f(x←(→)") == "f((x)|)"
  expect typing(javascript, "|", "f(x←(→))") == "f((x))|"
  expect typing(javascript, "|", "(]") == "(]|)"
}

test "a closer isn't swallowed when it is escaped, or in a string or a comment" {
  expect typing(javascript, "|", `"a\"`) == `"a\"|"`
  expect typing(javascript, "|", `"a\\"`) == `"a\\"|`
  expect typing(javascript, "|", `(\)`) == `(\)|)`
  expect typing(javascript, "|", "(/* :)") == "(/* :)|)"
  expect typing(javascript, "|", `(a←"→)`) == `("a)|)`
}

test "an unclosed opener further out doesn't stop a closer being stepped over" {
  expect typing(javascript, "g(|", "f()") == "g(f()|"
}
