// Why a balanced line leaves no closer over. The line is read as a whole, but the package only ever
// sees the part that has been typed, and the two readings differ while a marker is half typed.
part of proved

// Whether each closer that is waiting will be gone by the end of the line. Its opener is either
// still open, or part of a marker that is half typed.
spec fn all_awaited(syntax: Syntax, line: Str, start: Int, at: Int, closers: [Supplied]) -> Bool {
  every each in closers {
    start <= each.opener_at < at and is_awaited(syntax, line, at, each)
  }
}

spec fn is_awaited(syntax: Syntax, line: Str, at: Int, supplied: Supplied) -> Bool {
  opener = plain.Opener { pair: supplied.pair, at: supplied.opener_at }
  state = plain.read_up_to(syntax, line, at)
  state.openers().has(opener)
    or (at < state.marker_end and plain.is_in_marker(syntax, line, opener.at, state.marker_end))
}

proof fn none_awaited(syntax: Syntax, line: Str, start: Int, closers: [Supplied]) {
  require plain.is_balanced(syntax, line, start)
  require all_awaited(syntax, line, start, line.size, closers)
  claim closers.is_empty()
}

// After the next character of the line, all of the closers that may remain are awaited.
proof fn char_keeps_all_awaited(
  syntax: Syntax,
  line: Str,
  start: Int,
  at: Int,
  char: Char,
  earlier: [Supplied],
  later: [Supplied],
) {
  spec next = at + char.utf8_size()

  require syntax.is_valid() and plain.is_balanced(syntax, line, start)
  require 0 <= start <= at and line.is_boundary(at) and words.first_char(line[at..]) == char
  require all_awaited(syntax, line, start, at, earlier)
  require every kept in later { may_remain(syntax, line[..at], char, earlier, kept) }

  claim all_awaited(syntax, line, start, next, later)

  prove every kept in later {
    start <= kept.opener_at < next and is_awaited(syntax, line, next, kept)
  } by {
    closer_is_awaited_after_char(syntax, line, start, at, char, earlier, kept)
  }
}

// The same for just one closer.
proof fn closer_is_awaited_after_char(
  syntax: Syntax,
  line: Str,
  start: Int,
  at: Int,
  char: Char,
  earlier: [Supplied],
  kept: Supplied,
) {
  spec next = at + char.utf8_size()

  require syntax.is_valid() and plain.is_balanced(syntax, line, start)
  require 0 <= start <= at and line.is_boundary(at) and words.first_char(line[at..]) == char
  require all_awaited(syntax, line, start, at, earlier)
  require may_remain(syntax, line[..at], char, earlier, kept)

  claim start <= kept.opener_at < next and is_awaited(syntax, line, next, kept)

  state = plain.read_up_to(syntax, line, at)
  opener = plain.Opener { pair: kept.pair, at: kept.opener_at }
  plain.after_char(syntax, line, at, char)
  if at < state.marker_end {
    // The key is part of a marker, and takes back the marker's closers if it's the last part.
    if kept.opener_at == at { plain.half_typed_marker(syntax, line, at, at, char) }
    if not state.openers().has(opener) {
      marker_is_not_finished(syntax, line, at, char, kept.opener_at, state.marker_end)
    }
  } else if kept.opener_at == at {
    // The key opened a pair, or began a marker.
    plain.prefix_reads_the_same(syntax, line, at, at)
    prove state.can_open()
    if plain.comment_at(syntax, line[..at], line[at..]) is some(comment) {
      prove plain.comment_starts_at(syntax, comment, line, at)
      plain.marker_goes_on(syntax, comment, line, at, at, char)
      prove plain.is_in_marker(syntax, line, at, at + comment.opener().size)
    } else {
      prove not syntax.closes_bracket(char) and syntax.escape != char
      prove state.after_token(syntax, line[..at], line[at..]).openers().has(opener)
    }
  } else {
    // If the key had closed this opener, the closer would have been stepped over.
    prove state.openers().has(opener)
    if not plain.continues_word(syntax, line[at..]) {
      plain.prefix_reads_the_same(syntax, line, at, at)
    }

    plain.mismatch_stays(syntax, line, start, next, line.size)
    plain.state_is_well_formed(syntax, line, at)
    plain.token_keeps_opener_open(syntax, state, line[..at], line[at..], opener)
    prove if state.openers().last() == opener {
      every each in earlier { each.opener_at <= kept.opener_at }
    }
  }
}

// Only an opener keeps a selection, so the last key of a balanced line replaces it.
proof fn opener_is_not_last(syntax: Syntax, line: Str, start: Int, at: Size, char: Char) {
  require syntax.is_valid() and plain.is_balanced(syntax, line, start)
  require 0 <= start <= at and line.is_boundary(at) and words.first_char(line[at..]) == char
  claim if plain.would_open(syntax, line[..at], char) { at + char.utf8_size() < line.size }

  // Had it been given a closer, that would be awaited.
  if plain.would_open(syntax, line[..at], char) and syntax.pair_opened_by(char) is some(pair) {
    closer = Supplied { pair, opener_at: at, closer_at: at }
    closer_is_awaited_after_char(syntax, line, start, at, char, [], closer)
  }
}

// If a closer outlasts a character of the marker that its opener is in, more of that is to come.
proof fn marker_is_not_finished(
  syntax: Syntax,
  line: Str,
  at: Int,
  char: Char,
  opener_at: Int,
  end: Int,
) {
  require line.is_boundary(at) and words.first_char(line[at..]) == char
  require opener_at <= at < end and plain.is_in_marker(syntax, line, opener_at, end)
  require every comment in syntax.comments {
    if plain.marker_start(comment, line[..at], char) is some(start) { opener_at < start }
  }

  claim at + char.utf8_size() < end
}

// A key only lines up if the whole line, too, has it close a bracket.
proof fn key_does_not_line_up(
  syntax: Syntax,
  layout: Layout,
  line: Str,
  start: Int,
  at: Int,
  char: Char,
) {
  require syntax.is_valid() and 0 <= start <= at
  require line.is_boundary(at) and words.first_char(line[at..]) == char
  require not (layout.indents_blocks and starts_line_with_closer(syntax, line, start))
  claim not blocks.lines_up(syntax, layout, line[..at], char)

  if blocks.lines_up(syntax, layout, line[..at], char) {
    blocks.only_closes(syntax, layout, line[..at], char)
    plain.first_is_no_marker(syntax, line, at, char)
    plain.prefix_reads_the_same(syntax, line, at, at)
    plain.after_char(syntax, line, at, char)
    next = at + char.utf8_size()
    prove plain.read_up_to(syntax, line, next).matches.last() is some(last) and last.closer_at == at
    plain.matches_stay(syntax, line, next, line.size)
  }
}
