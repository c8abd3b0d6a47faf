import autoclose { BadRange, Pair, Selection, Session, Syntax }
import ../core/languages { javascript, prose, python, swedish }
import ./helpers/editor { typing }

test "an opener gets its closer" {
  expect typing(javascript, "f|", "(") == "f(|)"
  expect typing(javascript, "|", "[(a") == "[(a|)]"
  expect typing(javascript, "a = |;", `"`) == `a = "|";`
  expect typing(javascript, "a | b", "(") == "a (|) b"
  expect typing(prose, "|", "「“") == "「“|”」"
}

test "any other character goes in by itself" {
  expect typing(javascript, "a|c", "é)") == "aé)|c"
  expect typing(javascript, "a^bb|c", "x") == "ax|c"
}

test "no pair is added inside a comment or a string" {
  key = each("(", "[", "'", "`")
  (before, after) = each(("// ", ""), ("/* a\n", " */"), (`"a `, `"`), (`"a\" `, ""))
  expect typing(javascript, "{before}|{after}", key) == "{before}{key}|{after}"
}

test "pairs are added again after a comment or a string" {
  before = each("// a\n", "/* a */", `"//"`, "\"unfinished\n")
  expect typing(javascript, "{before}|", "(") == "{before}(|)"
}

test "an apostrophe is told from an opening quote" {
  expect typing(javascript, "|", "don't") == "don't|"
  expect typing(javascript, "|", "café's (") == "café's (|)"
  expect typing(javascript, "|", "it's '") == "it's '|'"
  expect typing(javascript, "f|", `"`) == `f"|"`
}

test "an apostrophe follows a letter however many accents are stored after it" {
  letter = each("e\u{301}", "e\u{323}\u{302}", "क\u{903}", "a\u{20dd}")
  key = each("'", "’")
  expect typing(swedish, "{letter}|", key) == "{letter}{key}|"
  expect typing(swedish, "{letter}^x|", key) == "{letter}{key}|"
  expect typing(swedish, "{letter} |", key) == "{letter} {key}|{key}"
}

test "an apostrophe after a string prefix gets no pair, but starts a string" {
  expect typing(python, "|", "f'(") == "f'(|"
  expect typing(python, "|", "f'(' + (") == "f'(' + (|)"
}

test "an escaped opener gets no closer" {
  expect typing(javascript, `\|`, "(") == `\(|`
  expect typing(javascript, `\\|`, "(") == `\\(|)`
}

test "an opener gets no closer just before a word or another opener" {
  after = each("a", "é", "1", "_", "[a]", `"a"`)
  expect typing(javascript, "|{after}", "(") == "(|{after}"
}

test "nor does it get one just before a reference or a sign" {
  expect typing(javascript, "=|$A$1", "SUM(") == "=SUM(|$A$1"
  expect typing(javascript, "=|-A1", "ABS(") == "=ABS(|-A1"
}

test "it still gets one before a dot, and still wraps a selection before a sign" {
  expect typing(javascript, "f|.x", "(") == "f(|).x"
  expect typing(javascript, "=|.5", "ABS(") == "=ABS(|).5"
  expect typing(javascript, "^a|-1", "(") == "(^a|)-1"
}

test "a selection that isn't in the text is refused" {
  (anchor, caret) = each((-1, 0), (0, 4), (1, 1), (3, 1), (Int.min_value(), Int.max_value()))
  var session = Session.new(javascript)
  expect session.press(:char('('), "éa", Selection { anchor, caret }) fails BadRange { .. }
}

expect Session.new(Syntax { pairs: [Pair.bracket('|', '|')] }) fails :two_meanings('|')
