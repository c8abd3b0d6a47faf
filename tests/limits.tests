// What the package gets wrong, as the README's limits warn.
import ../core/languages { javascript }
import ./helpers/editor { typing }

test "Enter indents the contents of a multiline string" {
  expect typing(javascript, "|", "\{⏎x = `a⏎b`") == "\{\n    x = `a\n    b`|\n}"
}

test "code that a syntax can't describe leaves extra brackets and quotes" {
  expect typing(javascript, "|", "url(http://x)") == "url(http://x)|)"
  expect typing(javascript, "|", "f(x: &'a T)") == "f(x: &'a T)|')"
}

test "a string that is nested in an interpolation is read as code" {
  expect typing(javascript, "`$\{a ? `x| y` : b}`", "(") == "`$\{a ? `x(|) y` : b}`"
}

test "one spare closer turns its own pair off in the text above it" {
  expect typing(javascript, "|\na)", "f(") == "f(|\na)"
  expect typing(javascript, "|\na)", "f[") == "f[|]\na)"
}

test "a block that opens on a continuation line is a level too deep" {
  expect typing(javascript, "if a &&\n    b |", "\{⏎c⏎}") == "if a &&\n    b \{\n        c\n    }|"
}

test "Enter after a lone CR makes a CRLF, and adds no line" {
  expect typing(javascript, "a\r|b", "⏎") == "a\r\n|b"
}

test "a quote that is typed back before a comment marker gets a partner" {
  expect typing(javascript, `c = |//x"`, `"`) == `c = "|"//x"`
}

test "an apostrophe after punctuation gets a partner, and so does an inch mark" {
  expect typing(javascript, "|", "U.S.'s") == "U.S.'s|'"
  expect typing(javascript, "|", `27" wide`) == `27" wide|"`
}
