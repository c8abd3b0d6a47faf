// Inside a raw string, the escape character is an ordinary character.
import autoclose { Layout, Pair, Syntax }
import ../core/languages { go, javascript, shell }
import ./helpers/editor { typing }
import ./helpers/picks { Picks, picked }

test "a raw string may end in the escape character" {
  expect typing(go, "|", "s = `\\`") == "s = `\\`|"
  expect typing(shell, "|", `echo '\'`) == `echo '\'|`
}

test "the text below a raw string that ends in the escape character is read the right way round" {
  expect typing(go, "|", "s = `\\`⏎f(") == "s = `\\`\nf(|)"
  expect typing(go, "s = `\\`\nt = `a | b`", "(") == "s = `\\`\nt = `a (| b`"
}

test "padding and blocks work around a raw string that ends in the escape character" {
  padded = Layout { padded_brackets: ['{'] }
  expect typing(go, "|", "\{ `\\`", padded) == "\{ `\\`| }"
  expect typing(go, "|", "\{ `\\` }", padded) == "\{ `\\` }|"
  expect typing(go, "|", "f(`\\`,⏎b⏎)", padded) == "f(`\\`,\n    b\n)|"
}

test "an escape doesn't carry a raw string on to the next line" {
  line_break = each("\n", "\r", "\r\n")
  expect typing(shell, "'a\\{line_break}f|", "(") == "'a\\{line_break}f(|)"
  expect typing(shell, "\"a\\{line_break}f|", "(") == "\"a\\{line_break}f(|"
  expect typing(go, "`a\\{line_break}f|", "(") == "`a\\{line_break}f(|"
}

test "a raw quote wraps a selection that ends in code with an escape" {
  expect typing(go, `^C:\dir\|`, "`") == "`^C:\\dir\\|`"
  expect typing(shell, `|C:\dir\^`, "'") == `'|C:\dir\^'`
  expect typing(go, `^C:\dir\|`, "`→`") == "`C:\\dir\\`|"
}

test "a raw quote only goes before a selection that ends in a string or a comment" {
  selected = each(`a "b\`, `a // b\`, "a `b\\")
  expect typing(go, "^{selected}|", "`") == "`^{selected}|"
}

test "in code, an escape takes the meaning from a raw quote" {
  expect typing(go, `\|`, "`") == "\\`|"
  expect typing(go, `\|`, "`(") == "\\`(|)"
}

test "strings that aren't raw keep their escapes" {
  expect typing(go, "|", `"\"`) == `"\"|"`
  expect typing(go, `^a\|`, `"`) == `"^a\|`
  expect typing(javascript, "|", "`\\`") == "`\\`|`"
}

test "a bracket is never raw, even if it's listed" {
  syntax = Syntax { ..go, raw_quotes: ['(', ')', 'x'] }
  expect typing(syntax, "|", `(\)`) == `(\)|)`
  expect typing(syntax, `^a\|`, "(") == `(^a\|`
}

test "a raw quote is listed by its opener" {
  plain = Syntax { pairs: [Pair { open: '«', close: '»', kind: :quote }], escape: '\\' }
  expect typing(Syntax { ..plain, raw_quotes: ['«'] }, "|", `«\»`) == `«\»|`
  expect typing(Syntax { ..plain, raw_quotes: ['»'] }, "|", `«\»`) == `«\»|»`
}

// None of these is a raw quote, so whatever they spell can go in a raw string.
const pieces: List<Text> = [`\`, `\`, `"`, "(", ")", "//", "/*", "#", "a", " "]

type Strings = List<Picks<5>> where it.size <= 4

// This asks no reader where the strings are, since it has just written them.
test "whatever raw strings hold, they come out as typed, and pairs are added only outside them" (
  strings: Strings,
) {
  (syntax, quote) = each((go, "`"), (shell, "'"))
  var line = ""
  for picks in strings {
    line.add(quote)
    for piece in picked(pieces, picks) {
      expect typing(syntax, "{line}|", "[") == "{line}[|"
      line.add(piece)
    }

    expect typing(syntax, "{line}|", "[") == "{line}[|"
    line.add("{quote} ")
    expect typing(syntax, "{line}|", "[") == "{line}[|]"
    expect typing(syntax, "|", line) == "{line}|"
  }
}
