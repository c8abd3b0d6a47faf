// What a key does to a selection.
import autoclose { Selection }
import ../core/languages { javascript, ocaml, prose, python }
import ./helpers/editor { Editor, typing }

test "an opener wraps the selection, which keeps its direction" {
  expect typing(javascript, "a ^b c| d", "(") == "a (^b c|) d"
  expect typing(javascript, "a |b c^ d", `["`) == `a ["|b c^"] d`
  expect typing(prose, "^é\né|", "「") == "「^é\né|」"
  expect typing(javascript, `^"a" /* b */|`, "(") == `(^"a" /* b */|)`
}

test "the closer of a wrap is a supplied one" {
  expect typing(javascript, "^a|", "(→)") == "(a)|"
  expect typing(javascript, "^a|", "(⌫⌫") == "|"
}

test "a balanced line that is typed over a selection leaves no closer over" {
  line = each("[]", `""`, "(() => 1)", `[""]`, "(a)")
  expect typing(javascript, "x = ^null|;", line) == "x = {line}|;"
  expect typing(ocaml, "^old|", "(* a *)") == "(* a *)|"
}

test "a key that replaces a selection leaves alone a closer whose opener was selected" {
  var editor = Editor.new(ocaml, "(|")
  editor.type_keys("(a")
  editor.selection = Selection { anchor: 1, caret: 3 }
  key = each(")", "*")
  editor.type_keys(key)
  expect editor.picture() == "({key}|)"
}

test "a key that replaces a selection doesn't touch the writer's own closer after the selection" {
  key = each(")", "*")
  expect typing(ocaml, "(^a|)", key) == "({key}|)"
}

test "supplied closers inside a wrapped selection stay supplied" {
  var editor = Editor.new(javascript, "|")
  editor.type_keys("(a")
  editor.selection = Selection { anchor: 0, caret: 3 }
  editor.type_keys("[→←)]")
  expect editor.picture() == "[(a)]|"
}

test "a closer replaces the selection, even one that begins with a supplied closer" {
  var editor = Editor.new(javascript, "|a")
  editor.type_keys(" ←(")
  editor.selection = Selection { anchor: 4, caret: 1 }
  editor.type_keys(")←)")
  expect editor.picture() == "()|)"
}

test "nothing is wrapped if either end is in a string or a comment, or is escaped" {
  expect typing(javascript, `"a ^b|"`, "(") == `"a (|"`
  expect typing(javascript, `"a ^b" c|`, "(") == `"a (|`
  expect typing(javascript, `\^a|`, "(") == `\(|`
  expect typing(javascript, "^a // b|", "(") == "(^a // b|"
  expect typing(javascript, `^a\|b`, "(") == `(^a\|b`
}

test "an opener goes before a selection that ends where its closer can't go" {
  expect typing(javascript, "^f(a) // note|", "(") == "(^f(a) // note|"
  expect typing(javascript, "|f(a) // note^", "(") == "(|f(a) // note^"
  expect typing(javascript, `^C:\dir\|`, `"`) == `"^C:\dir\|`
  expect typing(javascript, "^the '90s|", "(") == "(^the '90s|"
  expect typing(prose, "é |“é^”", "「") == "é 「|“é^”"
}

test "a selection that an opener went before is replaced by the next character" {
  expect typing(javascript, "^f(a) // note|", "(x)") == "(x)|"
}

test "a selection that an opener went before is still there for another opener, Backspace or Enter" {
  expect typing(javascript, "^f(a) // note|", "([") == "([^f(a) // note|"
  expect typing(javascript, "^f(a) // note|", "(⌫") == "(|"
  expect typing(javascript, "^f(a) // note|", "(⏎") == "(\n    |"
}

test "a selection that is just one opening quote is replaced" {
  expect typing(javascript, `^"|abc"`, "'") == `'|abc"`
  expect typing(prose, "|“^a”", "「") == "「|a”"
  expect typing(python, "f^'|a'", `"`) == `f"|a'`
}

test "an opener keeps a selection that is more than an opening quote, or is another character" {
  selected = each(`"a`, ` "`, `"""`, `\`)
  expect typing(javascript, "^{selected}|", "(") == "(^{selected}|"
  expect typing(python, "^#|", "(") == "(^#|"
}

test "an opener in a string replaces the selection, and so does a second quote" {
  expect typing(javascript, `"a ^b| c"`, "(") == `"a (| c"`
  expect typing(javascript, "^a|", `""`) == `""|`
}

test "supplied closers in and after a selection that is kept stay supplied" {
  var editor = Editor.new(javascript, "|")
  editor.type_keys(`[(a→"b`)
  editor.selection = Selection { anchor: 1, caret: 6 }
  editor.type_keys("\{")
  expect editor.picture() == `[{^(a)"b|"]`
  editor.type_keys(`→←←←)→→"]`)
  expect editor.picture() == `[{(a)"b"]|`
}

test "an apostrophe after a letter wraps nothing" {
  expect typing(javascript, "don^x|t", "'") == "don'|t"
  expect typing(javascript, "^word|", "'") == "'^word|'"
}
