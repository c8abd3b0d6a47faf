// Enter splits a pair, and indents the new line by its block.
import autoclose { Layout, Session }
import ../core/languages { javascript, ocaml, prose }
import ./helpers/editor { Editor, typing }
import ./helpers/picks { Picks, picked }

const flat = Layout { indents_blocks: false }

test "Enter splits a pair of brackets around an indented line" {
  expect typing(javascript, "if a |", "\{⏎") == "if a \{\n    |\n}"
  expect typing(javascript, "a\n\t f(|)", "⏎") == "a\n\t f(\n\t     |\n\t )"
  expect typing(javascript, "|", "[⏎(⏎") == "[\n    (\n        |\n    )\n]"
  expect typing(javascript, "(^a|)", "⏎") == "(\n    |\n)"
  expect typing(prose, "「|」", "⏎") == "「\n    |\n」"
}

test "the host chooses the indent and the line break" {
  var editor = Editor.new(javascript, "a\r\n\t[|]")
  editor.session = Session.new(javascript, Layout { indent: :tab, line_break: :crlf })
  editor.type_keys("⏎")
  expect editor.picture() == "a\r\n\t[\r\n\t\t|\r\n\t]"
}

test "a supplied closer is still remembered on its new line" {
  expect typing(javascript, "|", "(⏎a→)") == "(\n    a\n)|"
}

test "outside any block, Enter keeps the line's indentation" {
  expect typing(javascript, "  a|b", "⏎") == "  a\n  |b"
  expect typing(javascript, "  a\r b|", "⏎") == "  a\r b\n |"
  expect typing(javascript, " | a", "⏎") == " \n | a"
  expect typing(javascript, "|", "⏎") == "\n|"
}

test "Enter replaces a selection, and takes the indentation of the line where that starts" {
  expect typing(javascript, "  a^b\n\tc|d", "⏎") == "  a\n  |d"
  expect typing(javascript, "  「|é\n^」", "⏎") == "  「\n  |」"
  expect typing(prose, "  「|é\n^」", "⏎") == "  「\n      |\n  」"
}

test "only brackets that match in code are split" {
  (before, indentation, after) = each(
    ("(a", "    ", ")"),
    ("(", "    ", "]"),
    (")", "", "("),
    ("`", "", "`"),
    (`("(`, "", `)")`),
    ("(// (", "    ", ")"),
    (`(\(`, "    ", ")"),
  )

  expect typing(javascript, "{before}|{after}", "⏎") == "{before}\n{indentation}|{after}"
  expect typing(javascript, "{before}|{after}", "⏎", flat) == "{before}\n|{after}"
}

// The indentation of the line that Enter starts after a text, with > for one level.
fn indentation_after(before: Str) -> Text {
  picture = typing(javascript, "{before}|", "⏎", Layout { indent: :tab })
  picture[before.size + 1..picture.size - 1].replace("\t", ">")
}

test indentation_after {
  // Any number of open brackets makes one level, if they were opened on the home line or below.
  " f(a"                 => " >"
  " f([(a"               => " >"
  " f(a)"                => " "
  "(\n  a"               => "  "
  "(\n  a[b"             => "  >"
  " f(a(1,\n   2), b"    => " >"
  // A closer leads back to the line of its opener, and on from there.
  " f(a,\n   b)"         => " "
  " f(a,\r   b)"         => " "
  " f(a,\r\n   b) ["     => " >"
  " f(a,\n  b)[c,\n d]"  => " "
  "(\n  f(a,\n   b)"     => "  "
  " (\n  [\n   )\n    ]" => " "
  " (\n  [\n   )"        => " >"
  " (a,\n   b)\n  c"     => "  "
  // Only brackets in code count, and only closers that close something.
  " a\n  b)"             => "  "
  " (a,\n  ')' \\)"      => "  "
  " '(' /* ( */ \\("     => " "
  " f(`a\n   b`)"        => " "
  // A line that starts in a string or a block comment leads back to the line where that started.
  " x = `a\n   b`"       => " "
  " `a\r\n\r\n   `"      => " "
  " 'a\\\r\n   b'"       => " "
  " /*\n  */ `\n   `"    => " "
  " /*\n  */ // a"       => " "
  " `a\n`(b,\n   c)"     => " "
  " (a,\n  b)/*\n   */"  => " "
  " `a\n` + f("          => " >"
  " f(`a\n`,"            => " >"
  // The line after one, or after a string that its line cut short, starts outside it.
  " /*\n*/\n   a"        => "   "
  " 'a\n   b"            => "   "
  " // a\n   b"          => "   "
  " a\\\r\n   b"         => "   "
  // A line comment is like code, but a string and a block comment aren't.
  " f(a // )"            => " >"
  " f(a,\n   b) // ("    => " "
  " f(a,\n   b)('c"      => "   "
  " f(a,\n   b)(`c"      => "   "
  " f(a,\n   b)(/* c"    => "   "
}

expect typing(ocaml, " f ((* a|", "⏎") == " f ((* a\n |"

// Each piece of code is written twice, the second time with its string or comment on one line.
const spellings: List<(Text, Text)> = [
  ("(", "("),
  (")", ")"),
  ("\n", "\n"),
  ("\n  ", "\n  "),
  ("`a\n`", "`a`"),
  ("`\r\n\r\n\t)`", "`)`"),
  ("\"\\\r\n   \"", `""`),
  ("/**\n * (\r */", "/** ( */"),
]

test "the lines of a string or a comment never change how the code after it is indented" (
  picks: Picks<12>,
) {
  var spread = " ", joined = " "
  for (long, short) in picked(spellings, picks) {
    spread.add(long)
    joined.add(short)
    for keys in ["x⏎", "x[⏎", "x⏎)"] {
      expect typing(javascript, "{spread}|", keys)[spread.size..]
        == typing(javascript, "{joined}|", keys)[joined.size..]
    }
  }
}

test "a split takes its indentation from the home line" {
  expect typing(javascript, " if (a &&\n   b) |", "\{⏎") == " if (a &&\n   b) \{\n     |\n }"
}

test "the code after a documentation comment is in line with the code before it" {
  expect typing(javascript, "/**\n * doc\n */|", "⏎f() \{⏎a⏎}")
    == "/**\n * doc\n */\nf() \{\n    a\n}|"
  expect typing(javascript, "/**\n * doc|", "⏎") == "/**\n * doc\n |"
  expect typing(ocaml, " (* (*\n  *)\n   *)|", "⏎") == " (* (*\n  *)\n   *)\n |"
}

test "the code after a multiline string stays in its block" {
  expect typing(javascript, "\{\n    x = `a\nb`;|\n}", "⏎") == "\{\n    x = `a\nb`;\n    |\n}"
  expect typing(javascript, "  f(`a\nb`,|", "⏎") == "  f(`a\nb`,\n      |"
  expect typing(javascript, "  f(`a\nb`, \{|", "⏎c⏎}") == "  f(`a\nb`, \{\n      c\n  }|"
  expect typing(javascript, "  f(`a\nb`, |", "[⏎") == "  f(`a\nb`, [\n      |\n  ]"
}

test "brackets in a selection that Enter replaces don't count" {
  expect typing(javascript, " a^(b|", "⏎") == " a\n |"
  expect typing(javascript, " (a|\n   b)^", "⏎") == " (a\n     |"
}

test "if blocks aren't indented, Enter goes by the caret's own line" {
  expect typing(javascript, " f(a,\n   b)|", "⏎", flat) == " f(a,\n   b)\n   |"
  expect typing(javascript, " f(a,\n   b)|", "[⏎", flat) == " f(a,\n   b)[\n       |\n   ]"
  expect typing(javascript, "/*\n */|", "⏎", flat) == "/*\n */\n |"
  expect typing(javascript, "  `a\nb`|", "[⏎", flat) == "  `a\nb`[\n    |\n]"
}
