// Inserts, steps over and removes closing brackets and quotes as someone types.
//
// Make a Session for each text that is being edited, and give it every key. The host keeps the
// text, and makes the edit that comes back. Positions are offsets into the text's UTF-8 bytes.

pub module

import ./core/edits
import ./core/pairing
import ./core/syntax as syntaxes

pub type Syntax = syntaxes.Syntax
pub type Pair = syntaxes.Pair
pub type PairKind = syntaxes.PairKind
pub type Comment = syntaxes.Comment
pub type BadSyntax = syntaxes.BadSyntax
pub type Selection = edits.Selection
pub type Edit = edits.Edit
pub type BadRange = edits.BadRange

pub type Key = char(Char)

// The edit to make, and the selection in the text once it has been made.
pub data Response { change: Edit, selection: Selection }

pub type Session { syntax: Syntax }

pub fn Session.new(take syntax: Syntax) -> Session fails BadSyntax {
  syntax.check()
  Session { syntax }
}

// Says what a key does, given the text and the selection as they were before it was pressed.
pub fn Session.press(self, key: Key, text: Str, selection: Selection) -> Response fails BadRange {
  start = selection.start()
  end = selection.end()
  edits.check_range(text, start, end)
  match key {
    :char(char) => @type_char(char, text, start, end)
  }
}

fn Session.type_char(self, char: Char, text: Str, start: Size, end: Size) -> Response {
  if start == end and pairing.pair_to_insert(@syntax, text, start, char) is some(pair) {
    return Response {
      change: Edit { start, end, inserted: "{pair.open}{pair.close}" },
      selection: Selection.at(start + pair.open.utf8_size()),
    }
  }

  replacing(start, end, "{char}")
}

// Replaces a range, and leaves the caret after the new text.
fn replacing(start: Size, end: Size, take inserted: Text) -> Response {
  Response { selection: Selection.at(start + inserted.size), change: Edit { start, end, inserted } }
}
