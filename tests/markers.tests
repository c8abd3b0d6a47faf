// Comment markers that are spelled with brackets or quotes.
import autoclose { Pair, Syntax }
import ../core/languages { basic, ocaml, python }
import ./editor { typing }

const handlebars = Syntax { pairs: [Pair.bracket('{', '}')], comments: [:block(`{{!`, `}}`)] }

test "a supplied closer is removed when its opener becomes a comment marker" {
  expect typing(ocaml, "|", "(*") == "(*|"
  expect typing(ocaml, "|", "((*") == "((*|)"
  expect typing(ocaml, "|", "f ((* :) *) a)") == "f ((* :) *) a)|"
  expect typing(handlebars, "|", `{{{!`) == `{{{!|}`
}

test "the writer's own closer stays when its opener becomes a comment marker" {
  expect typing(ocaml, "(|)", "*") == "(*|)"
  expect typing(handlebars, `{|}`, `{!`) == `{{!|}`
}

test "an opener that completes a comment marker gets no closer" {
  pascal = Syntax { pairs: [Pair.bracket('{', '}')], comments: [:block(`{`, `}`)] }
  expect typing(pascal, "|", `{`) == `{|`
  expect typing(python, "|", `"""`) == `"""|`
  expect typing(python, "|", `"""a (b"""`) == `"""a (b"""|`
  expect typing(basic, "|", `' "`) == `' "|`
}
