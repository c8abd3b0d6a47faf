// Why balanced text of several lines leaves no closer over. Each key is judged by how the outcome
// reads, and what has been typed agrees with that, except for indentation that isn't settled yet.
part of proved

spec fn leads_to(typed: [u8], outcome: [u8]) -> Bool {
  typed[..settled_size(typed)].is_prefix_of(outcome)
}

spec fn is_blank(text: [u8], start: Int, end: Int) -> Bool {
  0 <= start <= end <= text.size and every at in start..end { text[at] is ' ' | '\t' }
}

spec fn is_break(bytes: [u8]) -> Bool { bytes == ['\n'] or bytes == ['\r', '\n'] }

// Whether the next text is this one, a line break and some indentation.
spec fn is_entered(typed: [u8], line_break: [u8], next: [u8]) -> Bool {
  (typed + line_break).is_prefix_of(next)
    and is_blank(next, typed.size + line_break.size, next.size)
}

spec fn ends_its_line(text: [u8], tail: Int) -> Bool {
  tail == 0 or (0 < tail <= text.size and text[text.size - tail] is '\r' | '\n')
}

spec fn splits_no_quote(syntax: Syntax, text: Str, caret: Int, closers: [Supplied]) -> Bool {
  if text.is_boundary(caret) and plain.is_between_brackets(syntax, text[..caret], text[caret..]) {
    every each in closers { each.pair.kind == :bracket }
  }
}

spec fn are_solid(closers: [Supplied]) -> Bool {
  every each in closers { not each.pair.close.is_space() }
}

proof fn same_with_more(a: [u8], b: [u8], more: [u8]) {
  require unindented(a) == unindented(b)
  decreases more.size
  claim unindented(a + more) == unindented(b + more)

  if more.size > 0 {
    rest = more[..more.size - 1]
    same_with_more(a, b, rest)
  }
}

proof fn indentation_is_dropped(text: [u8], line: Int) {
  require plain.is_line_start(text, line) and is_blank(text, line, text.size)
  decreases text.size
  claim unindented(text) == unindented(text[..line])
  claim plain.is_line_start(unindented(text), unindented(text).size)

  if line < text.size { indentation_is_dropped(text[..text.size - 1], line) }
}

proof fn enter_is_as_meant(typed: [u8], meant: [u8], line_break: [u8], next: [u8]) {
  require unindented(typed) == unindented(meant)
  require is_break(line_break) and is_entered(typed, line_break, next)
  claim unindented(next) == unindented(meant + line_break)

  same_with_more(typed, meant, line_break)
}

proof fn char_is_as_meant(syntax: Syntax, layout: Layout, typed: Str, meant: [u8], char: Char) {
  spec lined = blocks.lined_up(syntax, layout, typed, char)

  require unindented(typed) == unindented(meant)

  claim unindented(lined + "{char}".bytes) == unindented(meant + "{char}".bytes)

  if blocks.lines_up(syntax, layout, typed, char) {
    line = plain.last_line_start(typed)
    indentation_is_dropped(typed, line)
    indentation_is_dropped(lined, line)
  }

  same_with_more(lined, meant, "{char}".bytes)
}

proof fn settles_at_line(text: [u8], line: Int) {
  require plain.is_line_start(text, line) and is_blank(text, line, text.size)
  claim plain.ends_in_indentation(text) and settled_size(text) == line
}

proof fn enter_settles(typed: [u8], line_break: [u8], next: [u8], outcome: [u8]) {
  require is_break(line_break) and is_entered(typed, line_break, next)
  claim settled_size(next) == typed.size + line_break.size
  claim if leads_to(next, outcome) {
    leads_to(typed, outcome) and (typed + line_break).is_prefix_of(outcome)
  }
}

// A character settles the indentation before it, unless it's more of that.
proof fn char_settles(syntax: Syntax, layout: Layout, typed: Str, char: Char, outcome: [u8]) {
  spec next = blocks.lined_up(syntax, layout, typed, char) + "{char}".bytes

  require syntax.is_valid()

  claim settled_size(next)
    == if char is ' ' | '\t' and plain.ends_in_indentation(typed) {
      settled_size(typed)
    } else {
      next.size
    }

  claim settled_size(typed) <= settled_size(next)
  claim if leads_to(next, outcome) { leads_to(typed, outcome) }
}

// No marker is half typed at either end of a line, so whatever is awaited there is open.
proof fn is_open_at_break(syntax: Syntax, outcome: Str, at: Int, supplied: Supplied) {
  require syntax.is_valid() and supplied.opener_at < at <= outcome.size
  require outcome[at - 1] is '\r' | '\n' or (at < outcome.size and outcome[at] is '\r' | '\n')
  require is_awaited(syntax, outcome, at, supplied)
  claim is_open(syntax, outcome, at, supplied)
}

spec fn is_open(syntax: Syntax, outcome: Str, at: Int, supplied: Supplied) -> Bool {
  opener = plain.Opener { pair: supplied.pair, at: supplied.opener_at }
  plain.read_up_to(syntax, outcome, at).openers().has(opener)
}

proof fn space_closes_nothing(
  syntax: Syntax,
  outcome: Str,
  start: Int,
  from: Int,
  to: Int,
  supplied: Supplied,
) {
  require plain.is_balanced(syntax, outcome, start) and 0 <= start <= from <= to <= outcome.size
  require every at in from..to { outcome[at] is ' ' | '\t' | '\r' | '\n' }
  require not supplied.pair.close.is_space() and is_open(syntax, outcome, from, supplied)
  decreases to - from
  claim is_open(syntax, outcome, to, supplied)

  if from < to {
    at = to - 1
    space_closes_nothing(syntax, outcome, start, from, at, supplied)
    plain.state_is_well_formed(syntax, outcome, at)
    plain.mismatch_stays(syntax, outcome, start, to, outcome.size)
    opener = plain.Opener { pair: supplied.pair, at: supplied.opener_at }
    plain.token_keeps_opener_open(
      syntax,
      plain.read_up_to(syntax, outcome, at),
      outcome[..at],
      outcome[at..],
      opener,
    )
  }
}

// What is awaited where a text is settled is still awaited at its end.
proof fn blanks_keep_all_awaited(
  syntax: Syntax,
  outcome: Str,
  start: Int,
  typed: [u8],
  closers: [Supplied],
) {
  spec settled = settled_size(typed)

  require syntax.is_valid() and plain.is_balanced(syntax, outcome, start) and 0 <= start <= settled
  require typed.is_prefix_of(outcome) and are_solid(closers)
  require all_awaited(syntax, outcome, start, settled, closers)

  claim all_awaited(syntax, outcome, start, typed.size, closers)

  if settled < typed.size {
    prove every each in closers { is_open(syntax, outcome, typed.size, each) } by {
      space_closes_nothing(syntax, outcome, start, settled, typed.size, each)
    }
  }
}

proof fn enter_keeps_all_open(
  syntax: Syntax,
  outcome: Str,
  start: Int,
  typed: [u8],
  line_break: [u8],
  closers: [Supplied],
) {
  spec next = typed.size + line_break.size

  require syntax.is_valid() and plain.is_balanced(syntax, outcome, start)
  require 0 <= start <= settled_size(typed) and are_solid(closers)
  require is_break(line_break) and (typed + line_break).is_prefix_of(outcome)
  require all_awaited(syntax, outcome, start, settled_size(typed), closers)

  claim every each in closers {
    is_open(syntax, outcome, typed.size, each) and is_open(syntax, outcome, next, each)
  } by {
    blanks_keep_all_awaited(syntax, outcome, start, typed, closers)
    is_open_at_break(syntax, outcome, typed.size, each)
    space_closes_nothing(syntax, outcome, start, typed.size, next, each)
  }
}

// Enter splits a pair in code, where no supplied quote is open.
proof fn splits_only_brackets(
  syntax: Syntax,
  outcome: Str,
  start: Int,
  text: Str,
  caret: Int,
  closers: [Supplied],
) {
  require syntax.is_valid() and text.is_boundary(caret) and caret < outcome.size
  require outcome.bytes[..caret] == text.bytes[..caret] and outcome[caret] is '\r' | '\n'
  require every each in closers { is_open(syntax, outcome, caret, each) }
  claim splits_no_quote(syntax, text, caret, closers)

  if plain.is_between_brackets(syntax, text[..caret], text[caret..]) {
    plain.line_reads_the_same(syntax, outcome, caret)
    plain.splits_in_code(syntax, text[..caret], text[caret..])
    plain.openers_are_in_text(syntax, outcome, caret)
  }
}

// This is char_keeps_all_awaited for a character that may change the indentation before it.
proof fn awaited_once_char_settles(
  syntax: Syntax,
  layout: Layout,
  outcome: Str,
  start: Int,
  typed: Str,
  char: Char,
  earlier: [Supplied],
  later: [Supplied],
) {
  spec lined = blocks.lined_up(syntax, layout, typed, char)
  spec next = lined + "{char}".bytes

  require syntax.is_valid() and plain.is_balanced(syntax, outcome, start)
  require 0 <= start <= settled_size(typed) and leads_to(next, outcome) and are_solid(earlier)
  require all_awaited(syntax, outcome, start, settled_size(typed), earlier)
  require every kept in later { may_remain(syntax, typed, char, earlier, kept) }

  claim all_awaited(syntax, outcome, start, settled_size(next), later)

  char_settles(syntax, layout, typed, char, outcome)
  if char is ' ' | '\t' and plain.ends_in_indentation(typed) {
    prove not plain.would_open(syntax, typed, char)
  } else {
    at = lined.size
    prove next.is_prefix_of(outcome) and lined.is_prefix_of(outcome)
    prove appears_at(outcome, "{char}".bytes, at)
    prove outcome.is_boundary(at) and words.first_char(outcome[at..]) == char
    if blocks.lines_up(syntax, layout, typed, char) {
      settles_at_line(lined, settled_size(typed))
      prove outcome.bytes[..at] == lined
      remain_when_lined_up(syntax, layout, typed, outcome[..at], char, earlier, later)
    } else {
      prove outcome[..at] == typed
    }

    blanks_keep_all_awaited(syntax, outcome, start, lined, earlier)
    char_keeps_all_awaited(syntax, outcome, start, at, char, earlier, later)
  }
}

// A closer closes the same bracket, whatever its indentation.
proof fn remain_when_lined_up(
  syntax: Syntax,
  layout: Layout,
  typed: Str,
  lined: Str,
  char: Char,
  earlier: [Supplied],
  later: [Supplied],
) {
  spec line = plain.last_line_start(typed)

  require syntax.is_valid() and blocks.lines_up(syntax, layout, typed, char)
  require is_blank(lined, line, lined.size) and lined.bytes[..line] == typed.bytes[..line]
  require every kept in later { may_remain(syntax, typed, char, earlier, kept) }

  claim every kept in later { may_remain(syntax, lined, char, earlier, kept) }

  blocks.only_closes(syntax, layout, typed, char)
  prove every comment in syntax.comments { plain.marker_start(comment, lined, char) is none } by {
    plain.marker_after_indentation(syntax, comment, lined, char)
  }

  plain.indentation_opens_nothing(syntax, typed, line)
  plain.indentation_opens_nothing(syntax, lined, line)
}
