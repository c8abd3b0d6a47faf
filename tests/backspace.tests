// Backspace deletes an empty pair or takes a split back, if the closer was supplied.
import autoclose { Layout, Selection }
import ../core/languages { javascript, prose }
import ./helpers/editor { Editor, typing }

test "deleting the opener of an empty pair removes its supplied closer" {
  expect typing(javascript, "f|", "(⌫") == "f|"
  expect typing(javascript, "|", `[("a⌫⌫⌫`) == "[|]"
  expect typing(prose, "a|", "「⌫") == "a|"
}

test "the writer's own closer is never removed" {
  expect typing(javascript, "f(|)", "⌫") == "f|)"
  expect typing(javascript, "|", "()←⌫") == "|)"
  expect typing(javascript, "|", "(a←)←⌫") == "|)a)"
}

test "a supplied closer stays when the character before it isn't its opener" {
  expect typing(javascript, "|", `"\"⌫`) == `"\|"`
  expect typing(javascript, "|", "(a←(→⌫⌫") == "(|)"
}

test "a closer whose opener was deleted is the writer's own" {
  expect typing(javascript, "|", "(a←⌫(→)") == "(a)|)"
}

test "a supplied closer that was deleted isn't mistaken for the next one" {
  expect typing(javascript, "(|)", "(→⌫⌫") == "(|)"
}

test "outside an empty pair, Backspace deletes the selection or what looks like one character" {
  expect typing(javascript, "a^bc|d", "⌫") == "a|d"
  expect typing(javascript, "a{each("é", "e\u{301}", "\r\n", "🇳🇿")}|b", "⌫") == "a|b"
  expect typing(javascript, "|a", "⌫") == "|a"
}

test "Backspace takes a split back, and the closer is still a supplied one" {
  expect typing(javascript, "x = |", "\{⏎⌫") == "x = \{|}"
  expect typing(javascript, "x = |", "\{⏎⌫⌫") == "x = |"
  expect typing(javascript, "\t|;", "([⏎⌫a])") == "\t([a])|;"
  expect typing(prose, "|", "「⏎⌫」") == "「」|"
}

test "Backspace takes a split back with any line break, and any indentation in the middle" {
  layout = Layout {
    indent: each(:tab, :spaces(0), :spaces(2)),
    line_break: each(:lf, :crlf),
    indents_blocks: each(true, false),
  }

  expect typing(javascript, " |", "(⏎{each("", " \t")}⌫", layout) == " (|)"
}

fn backspace_between(before: Str, after: Str) -> Text {
  var editor = Editor.in_supplied_pair(javascript, before, after)
  editor.type_keys("⌫")
  editor.picture()
}

test backspace_between {
  "\r", "\r"     => "(|)"
  "\n", "\r\n\t" => "(|)"
  "\n ", " \n"   => "(\n| \n)"
  "\n a", "\n"   => "(\n |\n)"
  " \n ", "\n"   => "( \n|\n)"
  "\n\n ", "\n"  => "(\n\n|\n)"
  "\n ", "\n\n"  => "(\n|\n\n)"
  "\n ", "\na"   => "(\n|\na)"
  "\n ", ""      => "(\n|)"
  "\r", "\n"     => "(|\n)"
  "\n(\n ", "\n" => "(\n(\n|\n)"
}

test "a split stays if its closer is the writer's or a quote, or its opener has left the code" {
  expect typing(javascript, "(|)", "⏎⌫") == "(\n   |\n)"
  expect typing(javascript, "|", "`⏎⏎← ⌫") == "`\n|\n`"
  expect typing(javascript, "|", "(⏎←←←←←←//→→→→→→⌫") == "//(\n   |\n)"
}

test "Backspace over a selection never takes a split back" {
  var editor = Editor.new(javascript, "|")
  editor.type_keys("(⏎")
  editor.selection = Selection { anchor: 4, caret: 6 }
  editor.type_keys("⌫")
  expect editor.picture() == "(\n  |\n)"
}
