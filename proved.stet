// The rules that are about more than one key.

must not panic
must terminate

part proofs/ahead, proofs/balance

import ./autoclose { BadSyntax, Layout, Pair, Selection, Session, Syntax, is_its_turn }
import ./core/blocks
import ./core/edits
import ./core/memory { Supplied }
import ./core/plain
import ./core/words

// Takes a range out of a text, and types it back in, key by key, in a new session. Any other text
// may be selected in its place when the typing begins.
pub fn retyped(
  syntax: Syntax,
  text: Str,
  start: Size,
  end: Size,
  selected: Str = "",
  layout: Layout = Layout {},
) -> Text fails BadSyntax {
  require edits.is_range(text, start, end)
  spec is_exact = plain.is_balanced(syntax, text[..end], start)
    and not (layout.indents_blocks and starts_line_with_closer(syntax, text[..end], start))

  claim succeeds == syntax.is_valid()

  // Typing a balanced line produces exactly that line, whatever is before and after it, unless it
  // closes a block. An empty line takes no key, and so can't replace a selection.
  claim if succeeds and is_exact and (start < end or selected.is_empty()) { result == text }

  line = text[..end]
  spec tail = text.size - end
  var session = Session.new(syntax, layout), typed = text[..start] + selected + text[end..]
  var selection = Selection { anchor: start, caret: start + selected.size }, at = start
  while words.first_char(line[at..]) is some(char) {
    invariant identical(session.language(), syntax) and session.line_layout() == layout
    invariant start <= at and line.is_boundary(at)
    invariant edits.is_range(typed, selection.start(), selection.end())
    invariant selection.is_empty()
      or (at == start and not selected.is_empty())
      or not session.closers_in(typed).is_empty()
    invariant if is_exact {
      selection.start() == at
        and typed.bytes[..at] == line.bytes[..at]
        and are_ahead(session.closers_in(typed), typed, selection, tail)
        and has_same_tail(typed, text, tail)
        and all_awaited(syntax, line, start, at, session.closers_in(typed))
    }

    decreases end - at

    spec earlier = session.closers_in(typed)
    proof if is_exact {
      prove typed[..at] == line[..at]
      stays_in_place(syntax, layout, line, start, at, char)
    }

    selection = type_char(edit session, edit typed, selection, char, proof_only(tail))
    proof if is_exact {
      stay_awaited(syntax, line, start, at, char, earlier, session.closers_in(typed))
    }

    at += char.utf8_size()
  }

  prove at == end
  prove if is_exact { session.closers_in(typed).is_empty() } by {
    none_awaited(syntax, line, start, session.closers_in(typed))
  }

  typed
}

// Whether a bracket is closed at or after a position, with only indentation before it on its line.
spec fn starts_line_with_closer(syntax: Syntax, text: Str, start: Int) -> Bool {
  any each in plain.read(syntax, text).matches {
    0 <= start <= each.closer_at <= text.size
      and plain.ends_in_indentation(text.bytes[..each.closer_at])
  }
}

// Types a character as a host would. `tail` is how much of the text was there after the caret
// before any typing began.
fn type_char(
  edit session: Session,
  edit text: Text,
  selection: Selection,
  char: Char,
  tail: ProofOnly<Int>,
) -> Selection {
  spec syntax = (old session).language()
  spec layout = (old session).line_layout()
  spec before = (old text)[..selection.start()]
  spec earlier = (old session).closers_in(old text)
  spec was_ahead = are_ahead(earlier, old text, selection, tail)
  proved require edits.is_range(text, selection.start(), selection.end())
  claim identical(session.language(), syntax) and session.line_layout() == layout
  claim edits.is_range(text, result.start(), result.end())
  claim result.is_empty() or not session.closers_in(text).is_empty()
  claim text.bytes[..result.start()]
    == blocks.lined_up(syntax, layout, before, char) + "{char}".bytes
  claim if was_ahead {
    are_ahead(session.closers_in(text), text, result, tail) and has_same_tail(text, old text, tail)
  }

  claim if was_ahead {
    every kept in session.closers_in(text) { may_remain(syntax, before, char, earlier, kept) }
  }

  spec was = copy text
  prove are_in_text(earlier, was)
  response = session.press(:char(char), text, selection) catch _ { never }
  response.change.apply(edit text) catch _ { never }
  spec later = session.closers_in(text)
  spec change = response.change
  spec cut = response.reach()
  spec growth = text.size - was.size
  proof if was_ahead {
    prove change.start <= selection.start()
      and every at in change.start..selection.start() { was[at] is ' ' | '\t' }

    openers_are_before(earlier, was, change.start, selection.start())
    prove selection.end() <= change.end <= cut
    prove cut == selection.end() or any each in earlier { each.closer_end() == cut }
    prove text.bytes[cut + growth..] == was.bytes[cut..]
    prove response.carries_over(:char(char), earlier, later)
    prove keeps_from(earlier, later, cut, growth)
    prove every kept in later {
      is_innermost(kept, selection, response.selection, cut + growth)
        or comes_from(kept, earlier, cut, growth)
    }

    prove response.selection.end() == cut + growth
      or any kept in later { kept.closer_at == response.selection.end() }
    prove every each in earlier { each.opener_end() <= response.selection.start() }
    spec line = line_of(was, selection)
    prove line <= change.start and (line == 0 or text[line - 1] == was[line - 1])
    prove line <= line_of(text, response.selection)
    stay_ahead(earlier, later, was, text, selection, response.selection, cut, tail)
    prove every each in earlier {
      if is_its_turn(syntax, each, char, was, selection.start(), selection.end()) {
        each.closer_at < cut
      }
    } by {
      one_is_next(earlier, was, selection.end())
    }

    prove is_brought_up(earlier, was, selection.end(), change.end)
      or stops_at_marker(syntax, earlier, before, char, selection.end(), change.end)
    rest_may_remain(syntax, earlier, was, selection, char, change.end, cut, tail)
  }

  response.selection
}

// Whether a closer may be waiting once a character has been typed. It's either new or was waiting
// already, the character didn't close it, and its opener hasn't become part of a marker.
spec fn may_remain(
  syntax: Syntax,
  before: Str,
  char: Char,
  earlier: [Supplied],
  kept: Supplied,
) -> Bool {
  is_new = kept.opener_at == before.size
    and syntax.pair_opened_by(char) == kept.pair
    and plain.would_open(syntax, before, char)
  was_waiting = any each in earlier { each.opener_at == kept.opener_at and each.pair == kept.pair }
  is_new or (was_waiting and is_left_open(syntax, before, char, earlier, kept.pair, kept.opener_at))
}

spec fn is_left_open(
  syntax: Syntax,
  before: Str,
  char: Char,
  earlier: [Supplied],
  pair: Pair,
  opener_at: Int,
) -> Bool {
  is_closed = pair.close == char
    and plain.read(syntax, before).opener_closed_by(char) == opener_at
    and every each in earlier { each.opener_at <= opener_at }
  not is_closed and every comment in syntax.comments {
    if plain.marker_start(comment, before, char) is some(at) { opener_at < at }
  }
}
