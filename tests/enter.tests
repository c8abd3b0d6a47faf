import autoclose { Layout, Session }
import ../core/languages { javascript, prose }
import ./editor { Editor, typing }

test "Enter splits a pair of brackets around an indented line" {
  expect typing(javascript, "if a |", "\{⏎") == "if a \{\n    |\n}"
  expect typing(javascript, "a\n\t f(|)", "⏎") == "a\n\t f(\n\t     |\n\t )"
  expect typing(javascript, "|", "[⏎(⏎") == "[\n    (\n        |\n    )\n]"
  expect typing(javascript, "(^a|)", "⏎") == "(\n    |\n)"
  expect typing(prose, "「|」", "⏎") == "「\n    |\n」"
}

test "the host chooses the indent and the line break" {
  var editor = Editor.new(javascript, "a\r\n\t[|]")
  editor.session = Session.new(javascript, Layout { indent: :tab, line_break: :crlf })
  editor.type_keys("⏎")
  expect editor.picture() == "a\r\n\t[\r\n\t\t|\r\n\t]"
}

test "a supplied closer is still remembered on its new line" {
  expect typing(javascript, "|", "(⏎a→)") == "(\n    a\n)|"
}

test "anywhere else, Enter keeps the line's indentation" {
  expect typing(javascript, "  a|b", "⏎") == "  a\n  |b"
  expect typing(javascript, "  a\r b|", "⏎") == "  a\r b\n |"
  expect typing(javascript, " | a", "⏎") == " \n | a"
  expect typing(javascript, "|", "⏎") == "\n|"
}

test "Enter replaces a selection, and takes the indentation of the line where that starts" {
  expect typing(javascript, "  a^b\n\tc|d", "⏎") == "  a\n  |d"
  expect typing(javascript, "  「|é\n^」", "⏎") == "  「\n  |」"
  expect typing(prose, "  「|é\n^」", "⏎") == "  「\n      |\n  」"
}

test "only brackets that match in code are split" {
  (before, after) = each(
    ("(a", ")"),
    ("(", "]"),
    (")", "("),
    ("`", "`"),
    (`("(`, `)")`),
    ("(// (", ")"),
    (`(\(`, ")"),
  )

  expect typing(javascript, "{before}|{after}", "⏎") == "{before}\n|{after}"
}
