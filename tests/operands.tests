// An opener that is typed just before an operand is meant to enclose it.
import ../core/languages { javascript, python }
import ./helpers/editor { typing }
import ./helpers/picks { Picks, spelled }

const signs: List<Text> = ["$", "@", "#", "-", "!", "~"]

test "no closer comes between an opener and the operand that it was typed before" (
  picks: Picks<3>,
) {
  body = each("A1", "1", "é", "_a", "(a)", `"a"`)
  operand = spelled(signs, picks) + body
  for syntax in [javascript, python] {
    for pair in syntax.pairs {
      expect typing(syntax, "= |{operand}", "{pair.open}") == "= {pair.open}|{operand}"
    }
  }
}

test "an opener gets its closer before other punctuation, and before white space" {
  for next in " \t\n%&*+,./:;<=>?\\]}€–".chars {
    expect typing(javascript, "f|{next}1", "(") == "f(|){next}1"
  }
}
