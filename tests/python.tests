// Python's strings, in the syntax that the README gives for it.
import ../core/languages { python }
import ./helpers/editor { typing }
import ./helpers/picks { Picks, spelled }

test "no pair is added in a string in three single quotes" {
  expect typing(python, "'''\na |\n'''", "(") == "'''\na (|\n'''"
}

test "a string in three single quotes comes out as it was typed" {
  expect typing(python, "|", "'''a⏎b'''") == "'''a\nb'''|"
}

// The prefixes of Python's language reference, in either case.
fn prefixes() -> List<Text> {
  var all: List<Text> = [""]
  for first in "rubftRUBFT".chars { all.push("{first}") }
  for raw in "rR".chars {
    for other in "bftBFT".chars { all.append(["{raw}{other}", "{other}{raw}"]) }
  }

  all
}

// What a string in these quotes can hold. An escaped triple quote is one of the README's limits.
fn pieces_for(quote: Str) -> List<Text> {
  mark = quote[..1]
  other = if mark == "'" { `"` } else { "'" }
  common: List<Text> = ["a", " ", "(", "]", "#", `\\`, "\\{mark}a", other, other.repeat(3)]
  if quote.size == 1 { common } else { common + ["\nb", "{mark}b"] }
}

test "every kind of string comes out as typed, and pairs are added only outside it" (
  picks: Picks<5>,
) {
  set_time_limit(120s)
  quote = each("'", `"`, "'''", `"""`)
  contents = "a" + spelled(pieces_for(quote), picks)
  for prefix in prefixes() {
    start = "f({prefix}{quote}{contents}"
    line = "{start}{quote})"
    expect typing(python, "|", line.replace("\n", "⏎")) == "{line}|"
    expect typing(python, "{start}|{quote})", "[") == "{start}[|{quote})"
    expect typing(python, "{start}{quote}|)", "[") == "{start}{quote}[|])"
  }
}

const readme: [u8] = embed "../README.md"
const syntaxes: [u8] = embed "../core/languages.tests"

fn python_in(file: [u8]) -> [u8]? {
  rest = try file.cut_bytes("const python = ").1
  rest.cut_bytes("\n}").0
}

test "the syntax that these tests use is the README's, word for word" {
  expect python_in(readme) is some(given) and python_in(syntaxes) == given
}
