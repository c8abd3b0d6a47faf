// Typing a balanced line key by key produces exactly that line.
import autoclose { Comment, Layout, Pair, Syntax }
import ../core/languages {
  algol, basic, batch, go, javascript, lua, ocaml, prose, python, shell, swedish,
}
import ./helpers/editor { Editor, typing }
import ./helpers/model { ending_of }
import ./helpers/picks { Picks, picked }

test "lines of real code come out as they were typed" {
  (syntax, line) = each(
    (javascript, `if (a[i] === ")" && f('\'', "\\")) { g(() => {}) } // don't (`),
    (javascript, `call(/* it's ) */ "a\"b", ['(', ''], {})`),
    (python, `print(f'{x}', rb'\d(', """a ' (""", d["k"])  # it's [`),
    (ocaml, `let f (a (* (* ) *) " *), b) = [(a); ("*)")]`),
    (lua, "t[u[1]] --[[ ( ]] (a) -- ["),
    (basic, `=IF(A1="say ""(hi""", SUM(B1:B2), "\") ' a "note`),
    (basic, `THEOREM (x_1) REM (a "note`),
    (swedish, "’cafe\u{301}’ (the 80’s, x_'s) ’(’"),
    (prose, "it's 「the dogs' “big 「” day」, 'really'"),
  )

  expect ending_of(syntax, line).is_balanced()
  expect typing(syntax, "|", line) == "{line}|"
}

// Each syntax is tried with the characters that mean something in it.
pub data Language { syntax: Syntax, keys: Text }

pub const samples: List<Language> = [
  Language { syntax: javascript, keys: `()"'\/*a[]` },
  Language { syntax: go, keys: "()\"`\\/a" },
  Language { syntax: shell, keys: `()"'\#a` },
  Language { syntax: python, keys: `()"'\#fa` },
  Language { syntax: ocaml, keys: `()*"\ ` },
  Language { syntax: lua, keys: "()[]-a" },
  Language { syntax: prose, keys: "「」“”'é " },
  Language { syntax: swedish, keys: "()’'\u{301}1 " },
  Language { syntax: batch, keys: `()"R1_ ` },
  Language { syntax: algol, keys: "()_be " },
]

// Types every line that adds up to `more` keys to this one, and returns how many were balanced.
fn check_lines(language: Language, editor: Editor, line: Str, more: Int) -> Int {
  var balanced = 0
  if ending_of(language.syntax, line).is_balanced() {
    expect editor.picture() == "{line}|"
    balanced += 1
  }

  if more == 0 { return balanced }
  for key in language.keys.chars {
    var next = copy editor
    next.press(:char(key))
    balanced += check_lines(language, next, "{line}{key}", more - 1)
  }

  balanced
}

test "every balanced line of up to six keys comes out as it was typed" {
  set_time_limit(120s)
  language = samples[each(0..samples.size)]
  expect check_lines(language, Editor.new(language.syntax, "|"), "", 6) > 2000
}

test "every balanced line of up to five keys replaces a selection, whichever way that was made" {
  set_time_limit(120s)
  language = samples[each(0..samples.size)]
  editor = Editor.new(language.syntax, each("^old|", "|(a) é^"))
  for key in language.keys.chars {
    var next = copy editor
    next.press(:char(key))
    _ = check_lines(language, next, "{key}", 4)
  }
}

test "so does every one of up to four keys, if the selection can't be wrapped" {
  set_time_limit(120s)
  language = samples[each(0..samples.size)]
  keys = language.keys.char_list()

  // Among these are selections that end in a string, in a comment and with an escape.
  for first in keys {
    for second in keys {
      editor = Editor.new(language.syntax, "^{first}{second}|")
      if ending_of(language.syntax, editor.text).is_in_code() { continue }
      for key in keys {
        var next = copy editor
        next.press(:char(key))
        _ = check_lines(language, next, "{key}", 3)
      }
    }
  }
}

// A layout that pads every bracket of a syntax.
pub fn padding_all(syntax: Syntax) -> Layout {
  Layout { padded_brackets: syntax.pairs.map(pair => pair.open) }
}

pub fn Language.with_space(self) -> Language {
  Language { ..self, keys: @keys.replace(" ", "") + " " }
}

test "every balanced line of up to five keys comes out as it was typed when pairs are padded" {
  set_time_limit(120s)
  language = samples[each(0..samples.size)].with_space()
  editor = Editor.new(language.syntax, "|", padding_all(language.syntax))
  expect check_lines(language, editor, "", 5) > 500
}

type Spelling = Picks<3> where it.size >= 1

test "short balanced lines come out as typed, however comment markers are spelled" (
  line: Spelling,
  open: Spelling,
  close: Spelling,
  nests: Bool,
) {
  set_time_limit(120s)
  keys = each(`()"\*`, `()"a `)
  comments: List<Comment> = [
    :line(spelled(keys, line)),
    if nests {
      :nested(spelled(keys, open), spelled(keys, close))
    } else {
      :block(spelled(keys, open), spelled(keys, close))
    },
  ]

  syntax = Syntax { pairs: [Pair.bracket('(', ')'), Pair.quote('"')], escape: '\\', comments }
  layouts: List<Layout> = if keys.has(' ') { [Layout {}, padding_all(syntax)] } else { [Layout {}] }
  for layout in layouts {
    expect check_lines(Language { syntax, keys }, Editor.new(syntax, "|", layout), "", 5) > 0
  }
}

fn spelled(keys: Str, spelling: Spelling) -> Text {
  Text.from_chars(picked(keys.char_list(), spelling))
}

// Takes each picked key after which the line can still be balanced, and then balances it.
pub fn balanced_line(language: Language, picks: [u8]) -> Text {
  var line = ""
  for key in picked(language.keys.char_list(), picks) {
    longer = "{line}{key}"
    if ending_of(language.syntax, closed(language.syntax, longer)).is_balanced() { line = longer }
  }

  closed(language.syntax, line)
}

// The spaces keep a closer from being escaped, or from joining a marker.
fn closed(syntax: Syntax, line: Str) -> Text {
  line + ending_of(syntax, line).missing.reversed().map(closer => " {closer}").join("")
}

test "a long balanced line comes out as it was typed, wherever that is" (picks: Picks<60>) {
  set_time_limit(120s)
  for language in samples {
    line = balanced_line(language, picks)
    for (before, after) in [("", ""), ("g( ", ""), ("g( ", ")"), ("", " )\"]"), ("", "a")] {
      expect typing(language.syntax, "{before}|{after}", line) == "{before}{line}|{after}"
    }

    if not line.is_empty() {
      expect typing(language.syntax, "g( ^old|)", line) == "g( {line}|)"
    }

    // The line takes nothing from a pair that was supplied around it.
    if language.syntax.pair_opened_by('(') is not none {
      expect typing(language.syntax, "|", "( {line}") == "( {line}|)"
    }
  }
}
