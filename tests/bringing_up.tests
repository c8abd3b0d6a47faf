// A supplied closer that starts the next line is brought up.
import autoclose { Selection }
import ../core/languages { javascript, prose }
import ./helpers/editor { Editor, typing }

test "a supplied closer is brought up from the next line, and what follows it is kept" {
  expect typing(javascript, "|;", "(⏎a)") == "(\n    a)|;"
  expect typing(javascript, "|", "([⏎a]") == "([\n    a]|)"
  expect typing(javascript, "|", "(⏎[⏎a])") == "(\n    [\n        a])|"
  expect typing(prose, "|", "「⏎é」") == "「\n    é」|"
}

test "bringing a closer up removes any line break and any indentation" {
  gap = each("\n", "\r", "\r\n") + each("", "  ", "\t \t")
  var editor = Editor.in_supplied_pair(javascript, "a", gap)
  editor.type_keys(")")
  expect editor.picture() == "(a)|"
}

test "a closer isn't brought up past anything but one line break and indentation" {
  gap = each(" ", " \n", "\n\n", "\n \n", "\n\r", "\r\r\n", "\r\n\r\n", "\nb", "b\n", "\n\u{a0}")
  var editor = Editor.in_supplied_pair(javascript, "a", gap)
  editor.type_keys(")")
  expect editor.picture() == "(a)|{gap})"
}

test "a closer stays down unless the key would close its own opener" {
  keys = each("a]", `\)`, "// )", "/* )")
  expect typing(javascript, "|", "(⏎{keys}") == "(\n    {keys}|\n)"
  expect typing(javascript, "|", "(⏎a←(→)") == "(\n    (a)|\n)"
}

test "neither a quote nor the writer's own closer is brought up" {
  expect typing(javascript, "|", "`a⏎←`") == "`a`|\n`"
  expect typing(javascript, "(a|\n)", ")") == "(a)|\n)"
  expect typing(javascript, "(|)", "⏎a)") == "(\n    a)|\n)"
}

test "a closer that has been brought up is the writer's own" {
  expect typing(javascript, "|", "(⏎a)←)") == "(\n    a)|)"
}

test "a closer over a selection deletes it, and then brings the next one up" {
  var editor = Editor.in_supplied_pair(javascript, "a", "b\nc\n")
  editor.selection = Selection { anchor: 5, caret: 2 }
  editor.type_keys(")")
  expect editor.picture() == "(a)|"
}

test "a closer that is typed inside a CRLF leaves the CR before it" {
  var editor = Editor.in_supplied_pair(javascript, "a", "\n")
  editor.type_keys("b\r)")
  expect editor.picture() == "(ab\r)|"
}
