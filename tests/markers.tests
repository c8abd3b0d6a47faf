// Comment markers that are spelled with brackets or quotes.
import autoclose { Pair, Syntax }
import ../core/languages { basic, batch, ocaml, python }
import ./helpers/editor { typing }

const handlebars = Syntax { pairs: [Pair.bracket('{', '}')], comments: [:block(`{{!`, `}}`)] }

test "a supplied closer is removed when its opener becomes a comment marker" {
  expect typing(ocaml, "|", "(*") == "(*|"
  expect typing(ocaml, "|", "((*") == "((*|)"
  expect typing(ocaml, "|", "f ((* :) *) a)") == "f ((* :) *) a)|"
  expect typing(handlebars, "|", `{{{!`) == `{{{!|}`
}

test "the writer's own closer stays when its opener becomes a comment marker" {
  expect typing(ocaml, "(|)", "*") == "(*|)"
  expect typing(handlebars, `{|}`, `{!`) == `{{!|}`
}

test "an opener that completes a comment marker gets no closer" {
  pascal = Syntax { pairs: [Pair.bracket('{', '}')], comments: [:block(`{`, `}`)] }
  expect typing(pascal, "|", `{`) == `{|`
  expect typing(python, "|", `"""`) == `"""|`
  expect typing(python, "|", `"""a (b"""`) == `"""a (b"""|`
  expect typing(basic, "|", `' "`) == `' "|`
}

test "a marker that begins with a letter doesn't end or deepen a comment from inside a word" {
  algol = Syntax {
    pairs: [Pair.bracket('(', ')')],
    comments: [:block("co ", "co "), :nested("begin", "end")],
  }

  expect typing(algol, "co taco |", "(") == "co taco (|"
  expect typing(algol, "co taco co |", "(") == "co taco co (|)"
  expect typing(algol, "begin friend |", "(") == "begin friend (|"
  expect typing(algol, "begin rebegin end |", "(") == "begin rebegin end (|)"
}

test "a marker doesn't count at the start of a longer word" {
  syntax = Syntax {
    pairs: [Pair.bracket('(', ')')],
    comments: [:block("co", "co"), :nested("begin", "end"), :line("REM")],
  }

  expect typing(syntax, "begin an endless |", "(") == "begin an endless (|"
  expect typing(syntax, "co the count |", "(") == "co the count (|"
  expect typing(syntax, "begin beginner end|", "(") == "begin beginner end(|)"
  expect typing(syntax, "REMAINDER|", "(") == "REMAINDER(|)"
}

test "a marker that starts inside a word doesn't take an opener's closer" {
  expect typing(batch, "|", "R(1") == "R(1|"
  expect typing(batch, "|", "FOR(1") == "FOR(1|)"

  remarks = Syntax { pairs: [Pair.bracket('(', ')')], comments: [:block("REM(", ")")] }
  expect typing(remarks, "|", "REM(") == "REM(|"
  expect typing(remarks, "|", "THEOREM(") == "THEOREM(|)"
}
