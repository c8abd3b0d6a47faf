// A closing bracket that starts its line gets the indentation of its opener's home line.
import autoclose { Layout, Pair, Syntax }
import ../core/languages { javascript, prose }
import ./helpers/editor { typing }

test "a closer lines up whether it's added, stepped over or brought up" {
  expect typing(javascript, " f(a\n     |", ")") == " f(a\n )|"
  expect typing(javascript, " f|;", "(a⏎)") == " f(a\n )|;"
  expect typing(javascript, " f|;", "(⏎)") == " f(\n )|;"
  expect typing(prose, " |", "「⏎」") == " 「\n 」|"
}

fn closed(picture: Str) -> Text { typing(javascript, picture, ")") }

test closed {
  // The indentation is copied exactly, and may grow.
  "\t \t(a\n|"           => "\t \t(a\n\t \t)|"
  "(a\r\t|b"             => "(a\r)|b"
  " (a\r\n  |  b"        => " (a\r\n )|  b"
  // It's the opener's home line that counts, and not its own line or the closer's home line.
  " [a,\n   b](\n     |" => " [a,\n   b](\n )|"
  " [\n  (\n   ]\n|"     => " [\n  (\n   ]\n  )|"
  " `a\n`(\n     |"      => " `a\n`(\n )|"
  "/*\n */ f(\n   |"     => "/*\n */ f(\n)|"
  // A selection is deleted first.
  " (a\n   ^b\nc|d"      => " (a\n )|d"
  " (a\n   |(^"          => " (a\n )|"
  " ^(a\n   |"           => " )|"
  // Nothing moves if more than indentation comes first, or if the key closes no bracket.
  "(a\n  b |"            => "(a\n  b )|"
  "(a\n  \u{a0}|"        => "(a\n  \u{a0})|"
  "[a\n  |"              => "[a\n  )|"
  "(a)\n  |"             => "(a)\n  )|"
  "(`a\n  |"             => "(`a\n  )|"
  "(/* a\n  |"           => "(/* a\n  )|"
}

test "a quote doesn't line up, even one that is spelled like a closing bracket" {
  expect typing(javascript, "`a\n  |", "`") == "`a\n  `|"

  quote = Pair { open: '<', close: ')', kind: :multiline_quote }
  expect typing(Syntax { pairs: [Pair.bracket('(', ')'), quote] }, "(<\n  |", ")") == "(<\n  )|"
}

test "other supplied closers are remembered when one lines up" {
  expect typing(javascript, "|", "[(a⏎)]") == "[(a\n)]|"
  expect typing(javascript, "|", "[⏎(⏎)⏎]") == "[\n    (\n    )\n]|"
}

test "if blocks aren't indented, a closer stays where it was typed" {
  flat = Layout { indents_blocks: false }
  expect typing(javascript, "(a\n  |", ")", flat) == "(a\n  )|"
  expect typing(javascript, "|", "(⏎)", flat) == "(\n    )|"
}

test "a balanced line comes out as typed even if it starts with a marker that starts with a closer" {
  syntax = Syntax {
    pairs: [Pair.bracket('(', ')'), Pair.bracket('[', ']')],
    comments: [:line(each(")*", " )*"))],
  }

  expect typing(syntax, "(\n|", "  )* note") == "(\n  )* note|"
  expect typing(syntax, "[\n|", "  ]") == "[\n]|"
}
