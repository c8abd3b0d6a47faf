import ../core/languages { javascript, prose, python }
import ./helpers/editor { typing }

test "an opener gets no closer if a spare one is waiting for it" {
  expect typing(javascript, "f| a)", "(") == "f(| a)"
  expect typing(javascript, "g(f|))", "(") == "g(f(|))"
  expect typing(javascript, "if a |\n  \{ b }\n}", "\{") == "if a \{|\n  \{ b }\n}"
}

test "a closer that has its opener isn't spare" {
  expect typing(javascript, "g(f|)", "(") == "g(f(|))"
  expect typing(javascript, "f| + g()", "(") == "f(|) + g()"
}

test "nor is one that is earlier, of another kind, escaped, or in a string or a comment" {
  (before, after) = each((") ", ""), ("", "]"), ("", ` \)`), ("", ` ")"`), ("", " // :)"))
  expect typing(javascript, "{before}|{after}", "(") == "{before}(|){after}"
}

test "a quote gets no partner if the line has a spare one" {
  expect typing(javascript, `a = | b";`, `"`) == `a = "| b";`
  expect typing(javascript, "a = |\nb`", "`") == "a = `|\nb`"
  expect typing(prose, "| a”", "“") == "“| a”"
}

test "a quote at the end of a word can be the spare one" {
  expect typing(javascript, "'hello | world'", "' + name + '") == "'hello ' + name + '| world'"
  expect typing(javascript, "'the dogs| bowl'", "''") == "'the dogs''| bowl'"
}

test "so can one that seems to be in a string or a comment that never ends" {
  expect typing(javascript, `"|/*.js"`, `" + a + "`) == `"" + a + "|/*.js"`
  expect typing(python, `x = | """'`, "'") == `x = '| """'`
  expect typing(javascript, `'<a href="|/x">'`, "' + a + '") == `'<a href="' + a + '|/x">'`
}

test "a quote gets a partner if the others on the line are accounted for" {
  after = each(", 'a'", " don't", ` "'"`, " // '", "\n'", "\r'", ` "a`)
  expect typing(javascript, "|{after}", "'") == "'|'{after}"
  expect typing(prose, "| “a", "“") == "“|” “a"
}
