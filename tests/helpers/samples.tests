// Makes texts from the few pieces that mean something in a syntax.
import autoclose { Layout, Syntax }
import ../../core/languages {
  algol, basic, batch, go, javascript, lua, ocaml, prose, python, shell, swedish,
}
import ./editor { Editor }
import ./model { ending_of }
import ./picks { picked }

// A piece that is listed twice is picked twice as often.
pub data Sample { syntax: Syntax, pieces: List<Text> = [] }

// A sample whose pieces are single keys.
pub fn Sample.of(syntax: Syntax, keys: Str) -> Sample { Sample { syntax }.with_keys(keys) }

pub fn Sample.with_keys(self, keys: Str) -> Sample {
  Sample { ..self, pieces: @pieces + keys.char_list().map(key => "{key}") }
}

pub const samples: List<Sample> = [
  Sample.of(javascript, `()"'\/*a[]`),
  Sample.of(go, "()\"`\\/a"),
  Sample.of(shell, `()"'\#a`),
  Sample.of(python, `()"'\#fa`),
  Sample.of(ocaml, `()*"\ `),
  Sample.of(lua, "()[]-a"),
  Sample.of(prose, "「」“”'é "),
  Sample.of(swedish, "()’'\u{301}1 "),
  Sample.of(batch, `()"R1_ `),
  Sample.of(algol, "()_be "),
]

// A layout that pads every bracket of a syntax.
pub fn padding_all(syntax: Syntax) -> Layout {
  Layout { padded_brackets: syntax.pairs.map(pair => pair.open) }
}

// Visits a state, and each one that can be made from it by adding up to max_count pieces.
pub fn Sample.walk<State: Copy>(
  self,
  state: State,
  max_count: Int,
  add: fn(edit State, Str),
  visit: fn(State),
) {
  visit(state)
  if max_count == 0 { return }
  for piece in @pieces {
    var next = copy state
    add(edit next, piece)
    @walk(next, max_count - 1, add, visit)
  }
}

data Typing { editor: Editor, text: Text = "" }

fn Typing.add(edit self, piece: Str) {
  @editor.type_text(piece)
  @text.add(piece)
}

// Types every text of up to max_count pieces into a copy of an editor. It checks the editor after
// each text that is balanced, and returns how many were.
pub fn Sample.check_balanced(self, editor: Editor, max_count: Int, check: fn(Editor, Str)) -> Int {
  var count = 0
  @walk(
    Typing { editor },
    max_count,
    (edit typing, piece) => typing.add(piece),
    typing => {
      if ending_of(@syntax, typing.text).is_balanced() {
        check(typing.editor, typing.text)
        count += 1
      }
    },
  )

  count
}

// Takes each picked piece after which the text can still be balanced, and then balances it.
pub fn Sample.balanced_text(self, picks: [u8]) -> Text {
  var text = ""
  for piece in picked(@pieces, picks) {
    longer = text + piece
    if ending_of(@syntax, closed(@syntax, longer)).is_balanced() { text = longer }
  }

  closed(@syntax, text)
}

// The spaces keep a closer from being escaped, or from joining a marker.
fn closed(syntax: Syntax, text: Str) -> Text {
  text + ending_of(syntax, text).missing.reversed().map(closer => " {closer}").join("")
}
