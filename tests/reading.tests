// The package's reader against the plain one, on texts that needn't be balanced.
import autoclose { Syntax }
import ../core/languages { algol, basic, batch, go, javascript, lua, ocaml, python, shell, swedish }
import ../core/reading { Reading }
import ./helpers/model { ending_of }
import ./helpers/picks { Picks, picked }
import ./helpers/samples { Sample }

// A piece may be a whole marker, so that a few of them reach past a comment's end.
const alphabets: List<Sample> = [
  Sample { syntax: javascript, pieces: [`"`, "`", `\`, "/", "*", "\r", "\n", "é"] },
  Sample {
    syntax: javascript,
    pieces: ["'", "1", "٣", "_", "Ж", "\u{301}", "\u{903}", "\u{20dd}"],
  },
  Sample { syntax: go, pieces: [`"`, "`", `\`, "//", "\r", "\n"] },
  Sample { syntax: shell, pieces: [`"`, "'", `\`, "a", "\r", "\n"] },
  Sample { syntax: python, pieces: ["'", `"`, "r", "b", "_", "1", "#", "\r"] },
  Sample { syntax: ocaml, pieces: ["(", "*", ")", "(*", "*)", `"`, `\`] },
  Sample { syntax: lua, pieces: ["-", "--", "[", "[[", "]", "\r", "\n"] },
  Sample { syntax: basic, pieces: ["REM ", "A", "1", "\u{301}", "'", `"`, "\r", " "] },
  Sample { syntax: batch, pieces: ["R", " ", "R(1", "R)", "_", "^", `"`, "\n"] },
  Sample { syntax: algol, pieces: ["co", "b", "e", "\u{301}", "1", "_", " "] },
  Sample { syntax: swedish, pieces: ["’", "'", "e", "\u{301}", "1", " ", "“", "\r"] },
]

fn expect_same_reading(syntax: Syntax, text: Str) {
  reading = Reading.of(syntax, text)
  ending = ending_of(syntax, text)
  expect (reading.context() == :string) == ending.is_in_string
  expect (reading.context() == :comment) == ending.is_in_comment
  expect reading.can_open()
    == not (ending.is_in_string or ending.is_in_comment or ending.is_escaped)
}

test "both readers agree on every text of up to five pieces" {
  set_time_limit(120s)
  sample = alphabets[each(0..alphabets.size)]
  sample.walk(
    Text(),
    5,
    (edit text, piece) => text.add(piece),
    text => { expect_same_reading(sample.syntax, text) },
  )
}

test "both readers agree all along a longer text" (picks: Picks<40>) {
  set_time_limit(120s)
  for sample in alphabets {
    var text = ""
    for piece in picked(sample.pieces, picks) {
      text.add(piece)
      expect_same_reading(sample.syntax, text)
    }
  }
}
