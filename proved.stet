// The rules that are about more than one key.

must not panic
must terminate

part proofs/balance

import ./autoclose { BadSyntax, Selection, Session, Syntax }
import ./core/edits
import ./core/memory { Supplied }
import ./core/plain
import ./core/words

// Takes a range out of a text, and types it back in, key by key, in a new session. Any other text
// may be selected in its place when the typing begins.
pub fn retyped(syntax: Syntax, text: Str, start: Size, end: Size, selected: Str = "") -> Text
    fails BadSyntax {
  require edits.is_range(text, start, end)
  spec is_balanced = plain.is_balanced(syntax, text[..end], start)

  claim succeeds == syntax.is_valid()

  // Typing a balanced line produces exactly that line, whatever is before and after it. An empty
  // line takes no key, and so can't replace a selection.
  claim if succeeds and is_balanced and (start < end or selected.is_empty()) { result == text }

  line = text[..end]
  spec tail = text.size - end
  var session = Session.new(syntax), typed = text[..start] + selected + text[end..]
  var selection = Selection { anchor: start, caret: start + selected.size }, at = start
  while words.first_char(line[at..]) is some(char) {
    invariant identical(session.language(), syntax)
    invariant start <= at and line.is_boundary(at)
    invariant selection.start() == at and edits.is_range(typed, at, selection.end())
    invariant are_ahead(session.closers_in(typed), selection, typed.size - tail)
    invariant selection.is_empty()
      or (at == start and not selected.is_empty())
      or not session.closers_in(typed).is_empty()
    invariant typed.bytes[..at] == line.bytes[..at]
    invariant typed.bytes[typed.size - tail..] == text.bytes[end..]
    invariant if is_balanced {
      all_awaited(syntax, line, start, at, session.closers_in(typed))
    }

    decreases end - at

    spec earlier = session.closers_in(typed)
    prove typed[..at] == line[..at]
    selection = type_char(edit session, edit typed, selection, char, proof_only(tail))
    proof if is_balanced {
      stay_awaited(syntax, line, start, at, char, earlier, session.closers_in(typed))
    }

    at += char.utf8_size()
  }

  prove at == end
  prove if is_balanced { session.closers_in(typed).is_empty() } by {
    none_awaited(syntax, line, start, session.closers_in(typed))
  }

  typed
}

// Types a character as a host would. `tail` is how much of the text was there after the caret
// before any typing began.
fn type_char(
  edit session: Session,
  edit text: Text,
  selection: Selection,
  char: Char,
  tail: ProofOnly<Int>,
) -> Selection {
  spec caret = selection.start()
  spec syntax = (old session).language()
  spec before = (old text)[..caret]
  spec earlier = (old session).closers_in(old text)
  proved require edits.is_range(text, caret, selection.end()) and tail >= 0
  proved require are_ahead(session.closers_in(text), selection, text.size - tail)
  claim identical(session.language(), syntax)
  claim result.start() == caret + char.utf8_size()
    and edits.is_range(text, result.start(), result.end())
  claim result.is_empty() or not session.closers_in(text).is_empty()
  claim text.bytes[..result.start()] == before.bytes + "{char}".bytes
  claim are_ahead(session.closers_in(text), result, text.size - tail)
  claim text.bytes[text.size - tail..] == (old text).bytes[old text.size - tail..]
  claim every kept in session.closers_in(text) { may_remain(syntax, before, char, earlier, kept) }

  response = session.press(:char(char), text, selection) catch _ { never }
  response.change.apply(edit text) catch _ { never }
  spec later = session.closers_in(text)
  prove response.carries_over(:char(char), earlier, later)

  // The closers after the edit all move by the same amount, so they still leave no gap.
  spec growth = text.size - old text.size
  prove every each in earlier {
    if each.closer_at > response.change.end
        or (each.closer_at == response.change.end and not response.change.inserted.is_empty()) {
      any kept in later { kept.closer_at == each.closer_at + growth }
    }
  }

  response.selection
}

// Whether the closers fill the text from the selection up to a limit, innermost first, and their
// openers are all before the selection.
spec fn are_ahead(closers: [Supplied], selection: Selection, limit: Int) -> Bool {
  selection.end() <= limit
    and leads_on(closers, selection.end(), limit)
    and (every each in closers {
      each.opener_end() <= selection.start()
        and selection.end() <= each.closer_at
        and each.closer_end() <= limit
        and leads_on(closers, each.closer_end(), limit)
    })
    and every a in closers {
      every b in closers { a == b or encloses(a, b) or encloses(b, a) }
    }
}

spec fn leads_on(closers: [Supplied], position: Int, limit: Int) -> Bool {
  position == limit or any each in closers { each.closer_at == position }
}

spec fn encloses(outer: Supplied, inner: Supplied) -> Bool {
  outer.opener_at < inner.opener_at and inner.closer_end() <= outer.closer_at
}

// Whether a closer may be waiting once a character has been typed. It's either new or was waiting
// already, the character didn't close it, and its opener hasn't become part of a marker.
spec fn may_remain(
  syntax: Syntax,
  before: Str,
  char: Char,
  earlier: [Supplied],
  kept: Supplied,
) -> Bool {
  is_new = kept.opener_at == before.size
    and syntax.pair_opened_by(char) == kept.pair
    and plain.would_open(syntax, before, char)
  was_waiting = any each in earlier { each.opener_at == kept.opener_at and each.pair == kept.pair }
  is_closed = kept.pair.close == char
    and plain.read(syntax, before).opener_closed_by(char) == kept.opener_at
    and every each in earlier { each.opener_at <= kept.opener_at }
  (is_new or (was_waiting and not is_closed)) and every comment in syntax.comments {
    if plain.marker_start(comment, before, char) is some(at) { kept.opener_at < at }
  }
}
