// Typing a balanced line key by key produces exactly that line.
import autoclose { Comment, Layout, Pair, Syntax }
import ../core/languages { basic, javascript, lua, ocaml, prose, python, swedish }
import ./helpers/editor { Editor, typing }
import ./helpers/model { ending_of }
import ./helpers/picks { Picks, spelled }
import ./helpers/samples { Sample, padding_all, samples }

test "lines of real code come out as they were typed" {
  (syntax, line) = each(
    (javascript, `if (a[i] === ")" && f('\'', "\\")) { g(() => {}) } // don't (`),
    (javascript, `call(/* it's ) */ "a\"b", ['(', ''], {})`),
    (python, `print(f'{x}', rb'\d(', """a ' (""", d["k"])  # it's [`),
    (ocaml, `let f (a (* (* ) *) " *), b) = [(a); ("*)")]`),
    (lua, "t[u[1]] --[[ ( ]] (a) -- ["),
    (basic, `=IF(A1="say ""(hi""", SUM(B1:B2), "\") ' a "note`),
    (basic, `THEOREM (x_1) REM (a "note`),
    (swedish, "’cafe\u{301}’ (the 80’s, x_'s) ’(’"),
    (prose, "it's 「the dogs' “big 「” day」, 'really'"),
  )

  expect ending_of(syntax, line).is_balanced()
  expect typing(syntax, "|", line) == "{line}|"
}

// An empty line takes no key, and so can't replace a selection.
fn expect_line(editor: Editor, line: Str) {
  if not line.is_empty() { expect editor.picture() == "{line}|" }
}

test "every balanced line of up to six keys comes out as it was typed" {
  set_time_limit(120s)
  sample = samples[each(0..samples.size)]
  expect sample.check_balanced(Editor.new(sample.syntax, "|"), 6, expect_line) > 2000
}

test "every balanced line of up to five keys replaces a selection, whichever way that was made" {
  set_time_limit(120s)
  sample = samples[each(0..samples.size)]
  editor = Editor.new(sample.syntax, each("^old|", "|(a) é^"))
  _ = sample.check_balanced(editor, 5, expect_line)
}

test "every balanced line of up to four keys replaces a selection that can't be wrapped" {
  set_time_limit(120s)
  sample = samples[each(0..samples.size)]

  // Among these are selections that end in a string, in a comment and with an escape.
  for first in sample.pieces {
    for second in sample.pieces {
      editor = Editor.new(sample.syntax, "^{first}{second}|")
      if ending_of(sample.syntax, editor.text).is_in_code() { continue }
      _ = sample.check_balanced(editor, 4, expect_line)
    }
  }
}

test "every balanced line of up to five keys comes out as it was typed when pairs are padded" {
  set_time_limit(120s)
  var sample = samples[each(0..samples.size)]
  sample.pieces.push_unique(" ")
  editor = Editor.new(sample.syntax, "|", padding_all(sample.syntax))
  expect sample.check_balanced(editor, 5, expect_line) > 500
}

type Spelling = Picks<3> where it.size >= 1

test "short balanced lines come out as typed, however comment markers are spelled" (
  line: Spelling,
  open: Spelling,
  close: Spelling,
  nests: Bool,
) {
  set_time_limit(120s)
  pieces: List<Text> = each(["(", ")", `"`, `\`, "*"], ["(", ")", `"`, "a", " "])
  comments: List<Comment> = [
    :line(spelled(pieces, line)),
    if nests {
      :nested(spelled(pieces, open), spelled(pieces, close))
    } else {
      :block(spelled(pieces, open), spelled(pieces, close))
    },
  ]

  syntax = Syntax { pairs: [Pair.bracket('(', ')'), Pair.quote('"')], escape: '\\', comments }
  sample = Sample { syntax, pieces }
  var layouts: List<Layout> = [Layout {}]
  if pieces.has(" ") { layouts.push(padding_all(syntax)) }
  for layout in layouts {
    expect sample.check_balanced(Editor.new(syntax, "|", layout), 5, expect_line) > 0
  }
}

test "a long balanced line comes out as it was typed, wherever that is" (picks: Picks<60>) {
  set_time_limit(120s)
  for sample in samples {
    line = sample.balanced_text(picks)
    for (before, after) in [("", ""), ("g( ", ""), ("g( ", ")"), ("", " )\"]"), ("", "a")] {
      expect typing(sample.syntax, "{before}|{after}", line) == "{before}{line}|{after}"
    }

    if not line.is_empty() {
      expect typing(sample.syntax, "g( ^old|)", line) == "g( {line}|)"
    }

    // The line takes nothing from a pair that was supplied around it.
    if sample.syntax.pair_opened_by('(') is not none {
      expect typing(sample.syntax, "|", "( {line}") == "( {line}|)"
    }
  }
}
