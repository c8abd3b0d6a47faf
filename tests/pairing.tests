// Where an opener gets its closer.
import ../core/languages { javascript, prose, python, swedish }
import ./helpers/editor { typing }

test "an opener gets its closer" {
  expect typing(javascript, "f|", "(") == "f(|)"
  expect typing(javascript, "|", "[(a") == "[(a|)]"
  expect typing(javascript, "a = |;", `"`) == `a = "|";`
  expect typing(javascript, "a | b", "(") == "a (|) b"
  expect typing(prose, "|", "「“") == "「“|”」"
}

test "a character that opens nothing goes in by itself" {
  expect typing(javascript, "a|c", "é)") == "aé)|c"
  expect typing(javascript, "a^bb|c", "x") == "ax|c"
}

test "no pair is added inside a comment or a string" {
  key = each("(", "[", "'", "`")
  (before, after) = each(("// ", ""), ("/* a\n", " */"), (`"a `, `"`), (`"a\" `, ""))
  expect typing(javascript, "{before}|{after}", key) == "{before}{key}|{after}"
}

test "pairs are added again after a comment or a string" {
  before = each("// a\n", "/* a */", `"//"`, "\"unfinished\n")
  expect typing(javascript, "{before}|", "(") == "{before}(|)"
}

test "an apostrophe is told from an opening quote" {
  expect typing(javascript, "|", "don't") == "don't|"
  expect typing(javascript, "|", "café's (") == "café's (|)"
  expect typing(javascript, "|", "it's '") == "it's '|'"
  expect typing(javascript, "f|", `"`) == `f"|"`
}

test "an apostrophe follows a letter however many accents are stored after it" {
  letter = each("e\u{301}", "e\u{323}\u{302}", "क\u{903}", "a\u{20dd}")
  key = each("'", "’")
  expect typing(swedish, "{letter}|", key) == "{letter}{key}|"
  expect typing(swedish, "{letter}^x|", key) == "{letter}{key}|"
  expect typing(swedish, "{letter} |", key) == "{letter} {key}|{key}"
}

test "an apostrophe after a string prefix gets no pair, but starts a string" {
  expect typing(python, "|", "f'(") == "f'(|"
  expect typing(python, "|", "f'(' + (") == "f'(' + (|)"
}

test "an escaped opener gets no closer" {
  expect typing(javascript, `\|`, "(") == `\(|`
  expect typing(javascript, `\\|`, "(") == `\\(|)`
}
