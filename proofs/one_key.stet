// What one key does to the closers that are waiting.
part of proved

// Types a character as a host would. `tail` is how much of the text was there after the caret
// before any typing began.
fn press_char(
  edit session: Session,
  edit text: Text,
  selection: Selection,
  char: Char,
  tail: ProofOnly<Int>,
) -> Selection {
  spec syntax = (old session).language()
  spec layout = (old session).line_layout()
  spec before = (old text)[..selection.start()]
  spec earlier = (old session).closers_in(old text)
  spec was_ahead = are_ahead(earlier, old text, selection, tail)
  proved require edits.is_range(text, selection.start(), selection.end())
  claim identical(session.language(), syntax) and session.line_layout() == layout
  claim edits.is_range(text, result.start(), result.end())
  claim result.is_empty() or (not selection.is_empty() and plain.would_open(syntax, before, char))
  claim text.bytes[..result.start()]
    == blocks.lined_up(syntax, layout, before, char) + "{char}".bytes
  claim if was_ahead {
    are_ahead(session.closers_in(text), text, result, tail) and has_same_tail(text, old text, tail)
  }

  claim if was_ahead {
    every kept in session.closers_in(text) { may_remain(syntax, before, char, earlier, kept) }
  }

  spec was = copy text
  prove are_in_text(earlier, was)
  response = session.press(:char(char), text, selection) catch _ { never }
  response.change.apply(edit text) catch _ { never }
  spec later = session.closers_in(text)
  spec change = response.change
  spec stroke = Keystroke { session: old session, key: :char(char), text: was, selection, response }

  // The key consumes the old text up to the cut, and the rest moves along by the growth.
  spec cut = stroke.consumed_end()
  spec growth = text.size - was.size
  proof if was_ahead {
    // Before the selection, only indentation can change, so every opener stays where it is.
    prove change.start <= selection.start()
      and every at in change.start..selection.start() { was[at] is ' ' | '\t' }

    openers_are_before(earlier, was, change.start, selection.start())

    // The cut is at the end of the selection or of a closer, and the text after it is kept.
    prove max(selection.end(), change.end) <= cut
    prove cut == selection.end() or any each in earlier { each.closer_end() == cut }
    prove text.bytes[cut + growth..] == was.bytes[cut..]

    // So the closers after the cut are kept, and any other is new. A wrap has promises of its own
    // about that, which makes two cases.
    spec wraps = not response.selection.is_empty() and change.end == selection.end()
    prove if not wraps { stroke.carries_over(earlier, later) }
    prove keeps_from(earlier, later, cut, growth) by { cases wraps }
    prove every kept in later {
      is_innermost(kept, selection, response.selection, cut + growth)
        or comes_from(kept, earlier, cut, growth)
    } by {
      cases wraps
    }

    // Only a new closer or new padding comes between the new selection and the kept text, and the
    // caret's line starts no earlier than it did. So the closers are still all there is ahead.
    prove response.selection.end() == cut + growth
      or any kept in later { kept.starts_at(response.selection.end()) }
    prove every each in earlier { each.opener_end() <= response.selection.start() }
    spec line = line_of(was, selection)
    prove line <= change.start and (line == 0 or text[line - 1] == was[line - 1])
    prove line <= line_of(text, response.selection)
    edit_keeps_closers_ahead(earlier, later, was, text, selection, response.selection, cut, tail)

    // A closer whose turn it was is gone, and so is any whose opener is now part of a marker. So
    // the ones that are left may remain.
    prove every each in earlier {
      if is_its_turn(syntax, each, char, was, selection.start(), selection.end()) {
        each.closer_at < cut
      }
    } by {
      one_is_next(earlier, was, selection.end())
    }

    spec stop = stroke.removed_closers_end()
    prove stops_at_marker(syntax, earlier, before, char, selection.end(), stop)
    rest_may_remain(syntax, earlier, was, selection, char, stop, cut, tail)
  }

  response.selection
}

// Presses Enter as a host would.
fn press_enter(
  edit session: Session,
  edit text: Text,
  selection: Selection,
  tail: ProofOnly<Int>,
) -> Selection {
  spec caret = selection.caret
  spec syntax = (old session).language()
  spec layout = (old session).line_layout()
  spec earlier = (old session).closers_in(old text)
  proved require selection.is_empty() and text.is_boundary(caret)
  claim identical(session.language(), syntax) and session.line_layout() == layout
  claim result.is_empty() and text.is_boundary(result.caret)
  claim is_entered((old text).bytes[..caret], layout.break_bytes(), text.bytes[..result.caret])
  claim if are_ahead(earlier, old text, selection, tail) {
    every kept in session.closers_in(text) {
      any each in earlier { each.opener_at == kept.opener_at and each.pair == kept.pair }
    }
  }

  claim if are_ahead(earlier, old text, selection, tail)
      and ends_its_line(old text, tail)
      and splits_no_quote(syntax, old text, caret, earlier) {
    are_ahead(session.closers_in(text), text, result, tail) and has_same_tail(text, old text, tail)
  }

  spec was = copy text
  prove are_in_text(earlier, was)
  response = session.press(:enter, text, selection) catch _ { never }
  response.change.apply(edit text) catch _ { never }
  spec later = session.closers_in(text)
  spec growth = text.size - was.size
  spec next = response.selection
  spec stroke = Keystroke { session: old session, key: :enter, text: was, selection, response }
  spec splits = plain.is_between_brackets(syntax, was[..caret], was[caret..])

  // Enter only inserts white space. In a split, a second new line comes after the caret.
  prove stroke.carries_over(earlier, later)
  prove is_entered(was.bytes[..caret], layout.break_bytes(), text.bytes[..next.caret])
  prove if splits {
    plain.is_new_line(text, next.caret, caret + growth)
  } else {
    next.caret == caret + growth
  }

  prove text.bytes[caret + growth..] == was.bytes[caret..]
  proof if are_ahead(earlier, was, selection, tail) {
    prove keeps_from(earlier, later, caret, growth)
    prove every kept in later { comes_from(kept, earlier, caret, growth) }
    if ends_its_line(was, tail) and splits_no_quote(syntax, was, caret, earlier) {
      prove text[caret + layout.break_bytes().size - 1] == '\n'
      prove caret < line_of(text, next)

      // The tail starts with a line break, so a pair that is split has a supplied closer, which now
      // starts the line below.
      if splits {
        prove was[caret] is not '\r' | '\n'
        prove any each in earlier { each.closer_at == caret and each.pair.kind == :bracket }
        prove any kept in later { follows(kept, text, next.caret, line_of(text, next)) }
      }

      edit_keeps_closers_ahead(earlier, later, was, text, selection, next, caret, tail)
    }
  }

  response.selection
}

// Whether a closer may be waiting once a character has been typed. It's either new or was waiting
// already, the character didn't close it, and its opener hasn't become part of a marker.
spec fn may_remain(
  syntax: Syntax,
  before: Str,
  char: Char,
  earlier: [Supplied],
  kept: Supplied,
) -> Bool {
  is_new = kept.opener_at == before.size
    and syntax.pair_opened_by(char) == kept.pair
    and plain.would_open(syntax, before, char)
  was_waiting = any each in earlier { each.opener_at == kept.opener_at and each.pair == kept.pair }
  is_new or (was_waiting and is_left_open(syntax, before, char, earlier, kept.pair, kept.opener_at))
}

spec fn is_left_open(
  syntax: Syntax,
  before: Str,
  char: Char,
  earlier: [Supplied],
  pair: Pair,
  opener_at: Int,
) -> Bool {
  is_closed = pair.close == char
    and plain.read(syntax, before).opener_closed_by(char) == opener_at
    and every each in earlier { each.opener_at <= opener_at }
  not is_closed and every comment in syntax.comments {
    if plain.marker_start(comment, before, char) is some(at) { opener_at < at }
  }
}
