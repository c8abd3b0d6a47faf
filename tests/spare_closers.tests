// An opener gets no closer if the text after it already has one to spare.
import autoclose { Pair, Syntax }
import ../core/languages { javascript, prose, python, swedish }
import ./helpers/editor { typing }
import ./helpers/picks { Picks, spelled }

test "an opener gets no closer if a spare one is waiting for it" {
  expect typing(javascript, "f| a)", "(") == "f(| a)"
  expect typing(javascript, "g(f|))", "(") == "g(f(|))"
  expect typing(javascript, "if a |\n  \{ b }\n}", "\{") == "if a \{|\n  \{ b }\n}"
}

test "a closer that has its opener isn't spare" {
  expect typing(javascript, "g(f|)", "(") == "g(f(|))"
  expect typing(javascript, "f| + g()", "(") == "f(|) + g()"
}

test "a closer isn't spare if it's earlier, of another kind, escaped, or in a string or a comment" {
  (before, after) = each((") ", ""), ("", "]"), ("", ` \)`), ("", ` ")"`), ("", " // :)"))
  expect typing(javascript, "{before}|{after}", "(") == "{before}(|){after}"
}

test "a quote gets no partner if the line has a spare one" {
  expect typing(javascript, `a = | b";`, `"`) == `a = "| b";`
  expect typing(javascript, "a = |\nb`", "`") == "a = `|\nb`"
  expect typing(prose, "| a”", "“") == "“| a”"
}

test "a quote at the end of a word can be the spare one" {
  expect typing(javascript, "'hello | world'", "' + name + '") == "'hello ' + name + '| world'"
  expect typing(javascript, "'the dogs| bowl'", "''") == "'the dogs''| bowl'"
}

test "a quote that seems to be in a string or a comment that never ends can be the spare one" {
  expect typing(javascript, `"|/*.js"`, `" + a + "`) == `"" + a + "|/*.js"`
  expect typing(python, `x = | """'`, "'") == `x = '| """'`
  expect typing(javascript, `'<a href="|/x">'`, "' + a + '") == `'<a href="' + a + '|/x">'`
}

test "a quote gets a partner if the others on the line are accounted for" {
  after = each(", 'a'", " don't", ` "'"`, " // '", "\n'", "\r'", ` "a`)
  expect typing(javascript, "|{after}", "'") == "'|'{after}"
  expect typing(prose, "| “a", "“") == "“|” “a"
}

const british = Syntax { pairs: [Pair { open: '‘', close: '’', kind: :quote }] }

// No piece starts a line comment, since a closer after one is taken to be part of it.
const pieces: List<Text> = ["a", "f", "e\u{301}", "1", "_", " ", ".", "(b)"]

test "an opener that is typed back in front of its closer restores the line" (
  contents: Picks<6>,
  later_contents: Picks<6>,
) {
  for syntax in [javascript, python, prose, swedish, british] {
    for pair in syntax.pairs {
      // A string may hold any other delimiter, whether or not that has a partner.
      others = syntax.pairs
        .filter(other => pair.kind != :bracket and other != pair)
        .map(other => "{other.open}")
      enclosed = "{spelled(pieces + others, contents)}{pair.close}"
      for tail in ["", ";", " + {pair.open}{spelled(pieces, later_contents)}{pair.close}"] {
        rest = enclosed + tail
        expect typing(syntax, "x = |{rest}", "{pair.open}") == "x = {pair.open}|{rest}"
      }
    }
  }
}
