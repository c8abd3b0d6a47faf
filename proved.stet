// The rules that are about more than one key: balanced text comes out as it was typed.
//
// Both proofs keep two facts true from key to key. The supplied closers are *ahead*: they are all
// there is between the caret and the text that was after it. And each is *awaited*: a later key
// will close its opener, or make that part of a comment marker. At the end none is awaited, so none
// is left over. The steps are in proofs/.
// - one_key: what the promises about Session.press mean for the closers that are waiting.
// - ahead: why they stay ahead.
// - balance: why they stay awaited along one line.
// - several_lines: the same through Enter, and indentation that may yet change.
//
// Those rest on the lemmas about how a text is read, which core/plain.stet lists.

must not panic
must terminate

part proofs/ahead, proofs/balance, proofs/one_key, proofs/several_lines

import ./autoclose { BadSyntax, Keystroke, Layout, Pair, Selection, Session, Syntax, is_its_turn }
import ./core/blocks
import ./core/edits
import ./core/memory { Supplied }
import ./core/plain
import ./core/words

// Takes a range out of a text, and types it back in, key by key, in a new session. Any other text
// may be selected in its place when the typing begins, in either direction.
pub fn retyped(
  syntax: Syntax,
  text: Str,
  start: Size,
  end: Size,
  selected: Str = "",
  layout: Layout = Layout {},
  is_backward: Bool = false,
) -> Text fails BadSyntax {
  require edits.is_range(text, start, end)
  spec is_exact = plain.is_balanced(syntax, text[..end], start)
    and not (layout.indents_blocks and starts_line_with_closer(syntax, text[..end], start))

  claim succeeds == syntax.is_valid()

  // Typing a balanced line produces exactly that line, whatever is before and after it, unless it
  // closes a block. An empty line takes no key, and so can't replace a selection.
  claim if succeeds and is_exact and (start < end or selected.is_empty()) { result == text }

  line = text[..end]
  spec tail = text.size - end
  var session = Session.new(syntax, layout), typed = text[..start] + selected + text[end..]
  selected_end = start + selected.size
  (anchor, caret) = if is_backward { (selected_end, start) } else { (start, selected_end) }
  var selection = Selection { anchor, caret }, at = start
  while words.first_char(line[at..]) is some(char) {
    invariant identical(session.language(), syntax) and session.line_layout() == layout
    invariant start <= at and line.is_boundary(at)
    invariant if is_exact and at == end and (start < end or selected.is_empty()) {
      selection.is_empty()
    }

    invariant if is_exact {
      selection.start() == at
        and typed.bytes[..at] == line.bytes[..at]
        and are_ahead(session.closers_in(typed), typed, selection, tail)
        and has_same_tail(typed, text, tail)
        and all_awaited(syntax, line, start, at, session.closers_in(typed))
    }

    decreases end - at

    spec earlier = session.closers_in(typed)
    proof if is_exact {
      prove typed[..at] == line[..at]
      key_does_not_line_up(syntax, layout, line, start, at, char)
      opener_is_not_last(syntax, line, start, at, char)
    }

    selection = press_char(edit session, edit typed, selection, char, proof_only(tail))
    proof if is_exact {
      char_keeps_all_awaited(syntax, line, start, at, char, earlier, session.closers_in(typed))
    }

    at += char.utf8_size()
  }

  prove if is_exact { session.closers_in(typed).is_empty() } by {
    none_awaited(syntax, line, start, session.closers_in(typed))
  }

  typed
}

// Whether a bracket is closed at or after a position, with only indentation before it on its line.
spec fn starts_line_with_closer(syntax: Syntax, text: Str, start: Int) -> Bool {
  any each in plain.read(syntax, text).matches {
    0 <= start <= each.closer_at <= text.size
      and plain.ends_in_indentation(text.bytes[..each.closer_at])
  }
}

// A text, cut in two at the caret.
pub data Typed { before: Text, after: Text }

// Types some keys between two texts in a new session, with Enter for each of the layout's line
// breaks. The claims hold for any `outcome`, which only gives a name to what comes before the
// caret.
pub fn typed_between(
  syntax: Syntax,
  layout: Layout,
  before: Str,
  keys: Str,
  after: Str,
  outcome: Str,
) -> Typed fails BadSyntax {
  spec start = settled_size(before)
  spec ends_line = after.is_empty() or after[0] is '\r' | '\n'
  spec is_due = ends_line and plain.is_balanced(syntax, outcome, start)

  claim succeeds == syntax.is_valid()

  // Whatever is typed, it's all before the caret, and only indentation has been added or lost.
  claim if succeeds {
    unindented(result.before) == unindented(before.bytes + keys.bytes)
  }

  // If it's balanced, and was typed at the end of a line, no closer is left over.
  claim if succeeds and result.before == outcome and is_due { result.after == after }

  var session = Session.new(syntax, layout), text = before + after
  var selection = Selection.at(before.size), at = 0
  while words.first_char(keys[at..]) is some(char) {
    invariant identical(session.language(), syntax) and session.line_layout() == layout
    invariant keys.is_boundary(at) and selection.is_empty() and text.is_boundary(selection.caret)
    invariant unindented(text.bytes[..selection.caret])
      == unindented(before.bytes + keys.bytes[..at])
    invariant start <= settled_size(text.bytes[..selection.caret])
    invariant if is_due and leads_to(text.bytes[..selection.caret], outcome) {
      are_ahead(session.closers_in(text), text, selection, after.size)
        and has_same_tail(text, after, after.size)
        and all_awaited(
          syntax,
          outcome,
          start,
          settled_size(text.bytes[..selection.caret]),
          session.closers_in(text),
        )
    }

    decreases keys.size - at

    spec typed = copy text[..selection.caret]
    spec meant = before.bytes + keys.bytes[..at]
    spec earlier = session.closers_in(text)
    prove are_in_text(earlier, text)
    line_break = layout.line_break.chars
    if keys[at..].starts_with(line_break) {
      spec was = copy text
      spec was_at = selection
      selection = press_enter(edit session, edit text, selection, proof_only(after.size))
      spec next = text.bytes[..selection.caret]
      proof enter_settles(typed, layout.break_bytes(), next, outcome)
      proof enter_is_as_meant(typed, meant, layout.break_bytes(), next)
      proof if is_due and leads_to(next, outcome) {
        enter_keeps_all_open(syntax, outcome, start, typed, layout.break_bytes(), earlier)
        splits_only_brackets(syntax, outcome, start, was, was_at.caret, earlier)
      }

      at += line_break.size
      prove before.bytes + keys.bytes[..at] == meant + layout.break_bytes()
    } else {
      selection = press_char(edit session, edit text, selection, char, proof_only(after.size))
      spec next = text.bytes[..selection.caret]
      proof char_settles(syntax, layout, typed, char, outcome)
      proof char_is_as_meant(syntax, layout, typed, meant, char)
      proof if is_due and leads_to(next, outcome) {
        awaited_once_char_settles(
          syntax,
          layout,
          outcome,
          start,
          typed,
          char,
          earlier,
          session.closers_in(text),
        )
      }

      at += char.utf8_size()
      prove before.bytes + keys.bytes[..at] == meant + "{char}".bytes
    }
  }

  prove at == keys.size
  prove are_in_text(session.closers_in(text), text)
  proof if is_due and text[..selection.caret] == outcome {
    blanks_keep_all_awaited(syntax, outcome, start, outcome, session.closers_in(text))
    none_awaited(syntax, outcome, start, session.closers_in(text))
  }

  Typed { before: text[..selection.caret], after: text[selection.caret..] }
}

// A text without the spaces and tabs that start its lines.
spec fn unindented(text: [u8]) -> [u8] {
  last = text.last() else return []
  earlier = unindented(text[..text.size - 1])
  if last is ' ' | '\t' and plain.is_line_start(earlier, earlier.size) {
    earlier
  } else {
    earlier + [last]
  }
}

// The size of a text, less its last line if that is only indentation, which a closer may yet
// change.
spec fn settled_size(text: [u8]) -> Int {
  claim 0 <= result <= text.size

  if plain.ends_in_indentation(text) { plain.last_line_start(text) } else { text.size }
}
