// An opener that is typed just before an operand is meant to enclose it.
import ../core/languages { javascript, python }
import ./helpers/editor { typing }
import ./helpers/picks { Picks, spelled }

test "an opener gets no closer just before a word or another opener" {
  after = each("a", "é", "1", "_", "[a]", `"a"`)
  expect typing(javascript, "|{after}", "(") == "(|{after}"
}

test "an opener gets no closer just before a reference or a sign" {
  expect typing(javascript, "=|$A$1", "SUM(") == "=SUM(|$A$1"
  expect typing(javascript, "=|-A1", "ABS(") == "=ABS(|-A1"
}

test "an opener gets its closer before a dot, and wraps a selection before a sign" {
  expect typing(javascript, "f|.x", "(") == "f(|).x"
  expect typing(javascript, "=|.5", "ABS(") == "=ABS(|).5"
  expect typing(javascript, "^a|-1", "(") == "(^a|)-1"
}

const signs: List<Text> = ["$", "@", "#", "-", "!", "~"]

test "no closer comes between an opener and the operand that it was typed before" (
  picks: Picks<3>,
) {
  body = each("A1", "1", "é", "_a", "(a)", `"a"`)
  operand = spelled(signs, picks) + body
  for syntax in [javascript, python] {
    for pair in syntax.pairs {
      expect typing(syntax, "= |{operand}", "{pair.open}") == "= {pair.open}|{operand}"
    }
  }
}

test "an opener gets its closer before other punctuation, and before white space" {
  for next in " \t\n%&*+,./:;<=>?\\]}€–".chars {
    expect typing(javascript, "f|{next}1", "(") == "f(|){next}1"
  }
}
