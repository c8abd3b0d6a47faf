// Facts about the plain reading, which the proof about balanced lines rests on.
part of plain

pub spec fn starts_at(syntax: Syntax, comment: Comment, text: Str, at: Int) -> Bool {
  text.is_boundary(at) and starts(syntax, comment, text[..at], text[at..])
}

// Whether an opening marker starts at or before one position, and ends at another.
pub spec fn is_in_marker(syntax: Syntax, text: Str, position: Int, end: Int) -> Bool {
  any comment in syntax.comments {
    starts_at(syntax, comment, text, end - comment.opener().size)
      and end - comment.opener().size <= position
  }
}

spec fn are_in_order(openers: [Opener], end: Int) -> Bool {
  every i, opener in openers {
    opener.at < end and every earlier in openers[..i] { earlier.at < opener.at }
  }
}

// The reading moves on by a whole character at a time.
pub proof fn after_char(syntax: Syntax, text: Str, at: Int, char: Char) {
  require text.is_boundary(at) and words.first_char(text[at..]) == char

  spec state = read_up_to(syntax, text, at)
  claim text.is_boundary(at + char.utf8_size())
  claim read_up_to(syntax, text, at + char.utf8_size())
    == if at < state.marker_end { state } else { state.after_token(syntax, text[..at], text[at..]) }
}

// Whatever is open belongs to the syntax, and the innermost opener is the latest.
pub proof fn is_orderly(syntax: Syntax, text: Str, position: Int) {
  require position >= 0

  spec state = read_up_to(syntax, text, position)

  decreases position

  claim state.place.is_of(syntax) and are_in_order(state.openers(), position)

  if position > 0 {
    is_orderly(syntax, text, position - 1)
    earlier = read_up_to(syntax, text, position - 1)
    if text.is_boundary(position - 1) {
      stays_orderly(syntax, earlier, text[..position - 1], text[position - 1..])
    }
  }
}

proof fn stays_orderly(syntax: Syntax, state: State, before: Str, rest: Str) {
  require state.place.is_of(syntax) and are_in_order(state.openers(), before.size)

  spec next = state.after_token(syntax, before, rest)
  claim next.place.is_of(syntax) and are_in_order(next.openers(), before.size + 1)

  if words.first_char(rest) is some(char) { closing_keeps_order(state.brackets, char, before.size) }
}

proof fn closing_keeps_order(brackets: [Opener], char: Char, end: Int) {
  require are_in_order(brackets, end)
  decreases brackets.size
  claim are_in_order(closed_by(brackets, char), end)

  if brackets.last() is some(last) {
    closing_keeps_order(brackets[..brackets.size - 1], char, last.at)
  }
}

pub spec fn State.has_orderly_matches(self, end: Int) -> Bool {
  every i, each in @matches {
    each.closer_at < end and every earlier in @matches[..i] { earlier.closer_at < each.closer_at }
  }
}

pub proof fn matches_are_orderly(syntax: Syntax, text: Str, position: Int) {
  require position >= 0
  decreases position
  claim read_up_to(syntax, text, position).has_orderly_matches(position)

  if position > 0 { matches_are_orderly(syntax, text, position - 1) }
}

// What a character could close are just the open brackets of its kind.
pub proof fn openers_are_brackets(brackets: [Opener], char: Char) {
  decreases brackets.size
  claim every at in openers_for(brackets, char) {
    any opener in brackets { opener.at == at }
  }

  claim every opener in brackets {
    if opener.pair.close == char { openers_for(brackets, char).has(opener.at) }
  }

  if brackets.size > 0 { openers_are_brackets(brackets[..brackets.size - 1], char) }
}

// Nothing later in a text makes up for a mismatch.
pub proof fn mismatch_stays(syntax: Syntax, text: Str, start: Int, at: Int, end: Int) {
  require start <= at <= end and at >= 0 and read_up_to(syntax, text, end).mismatch_at < start
  decreases end - at
  claim read_up_to(syntax, text, at).mismatch_at < start

  if at < end { mismatch_stays(syntax, text, start, at + 1, end) }
}

// An opener stays open until its closer comes, or there is a mismatch.
pub proof fn stays_open(syntax: Syntax, state: State, before: Str, rest: Str, opener: Opener) {
  require state.openers().has(opener) and state.place.is_of(syntax)

  spec next = state.after_token(syntax, before, rest)
  claim next.openers().has(opener)
    or next.mismatch_at == before.size
    or (state.openers().last() == opener
      and words.first_char(rest) == opener.pair.close
      and not continues_word(syntax, rest)
      and state.opener_closed_by(opener.pair.close) == opener.at)
}

// Cutting a text short doesn't change how it's read, unless the cut is inside a marker or a word.
pub proof fn prefix_reads_the_same(syntax: Syntax, text: Str, cut: Int, position: Int) {
  require text.is_boundary(cut) and 0 <= position <= cut and not continues_word(syntax, text[cut..])
  require read_up_to(syntax, text, position).marker_end <= cut
  decreases position
  claim read_up_to(syntax, text[..cut], position) == read_up_to(syntax, text, position)

  if position > 0 {
    at = position - 1
    state = read_up_to(syntax, text, at)
    prefix_reads_the_same(syntax, text, cut, at)
    if at >= state.marker_end and text.is_boundary(at) {
      token_reads_the_same(syntax, state, text[..at], text[at..], text[at..cut])
    }
  }
}

spec fn is_cut_from(syntax: Syntax, prefix: Str, text: Str) -> Bool {
  text.strip_prefix(prefix) is some(after) and not continues_word(syntax, after)
}

proof fn marker_is_the_same(syntax: Syntax, before: Str, rest: Str, prefix: Str, marker: Str) {
  require is_cut_from(syntax, prefix, rest)
  claim is_marker_at(syntax, before, prefix, marker)
    == (is_marker_at(syntax, before, rest, marker) and marker.size <= prefix.size)
}

proof fn token_reads_the_same(syntax: Syntax, state: State, before: Str, rest: Str, prefix: Str) {
  require prefix.size > 0 and is_cut_from(syntax, prefix, rest)
  require state.after_token(syntax, before, rest).marker_end <= before.size + prefix.size
  claim state.after_token(syntax, before, prefix) == state.after_token(syntax, before, rest)

  if state.can_open() { comment_is_the_same(syntax, before, rest, prefix) }

  // In a comment, only its own two markers mean anything.
  if state.place is :comment(comment, _) {
    marker_is_the_same(syntax, before, rest, prefix, comment.opener())
    if comment.closer() is some(closer) { marker_is_the_same(syntax, before, rest, prefix, closer) }
  }
}

proof fn comment_is_the_same(syntax: Syntax, before: Str, rest: Str, prefix: Str) {
  require is_cut_from(syntax, prefix, rest)
  require if comment_at(syntax, before, rest) is some(comment) {
    comment.opener().size <= prefix.size
  }

  claim comment_at(syntax, before, prefix) == comment_at(syntax, before, rest)

  has_longest(syntax, syntax.comments, before, rest)

  prove every comment in syntax.comments {
    starts(syntax, comment, before, prefix) == starts(syntax, comment, before, rest)
  } by {
    marker_is_the_same(syntax, before, rest, prefix, comment.opener())
  }
}

proof fn has_longest(syntax: Syntax, comments: [Comment], before: Str, rest: Str) {
  decreases comments.size
  claim (every comment in comments { not starts(syntax, comment, before, rest) })
    or any longest in comments {
      starts(syntax, longest, before, rest) and every other in comments {
        if starts(syntax, other, before, rest) { other.opener().size <= longest.opener().size }
      }
    }

  if comments.size > 0 {
    has_longest(syntax, comments[..comments.size - 1], before, rest)
  }
}

// A character inside an opening marker either completes it, or leaves more of it to come.
pub proof fn marker_goes_on(
  syntax: Syntax,
  comment: Comment,
  text: Str,
  start: Int,
  at: Int,
  char: Char,
) {
  require starts_at(syntax, comment, text, start) and start <= at < start + comment.opener().size
  require text.is_boundary(at) and words.first_char(text[at..]) == char
  claim at + char.utf8_size() < start + comment.opener().size
    or marker_start(comment, text[..at], char) == start
}

// If a character seems to be in code in the middle of a marker, that is an opening marker.
pub proof fn half_typed_marker(syntax: Syntax, text: Str, position: Int, cut: Int, char: Char) {
  require syntax.is_valid() and 0 <= position <= cut
  require text.is_boundary(cut) and words.first_char(text[cut..]) == char
  require read(syntax, text[..cut]).can_open()
  require not char.is_space() and not continues_word(syntax, text[cut..])

  spec end = read_up_to(syntax, text, position).marker_end

  require cut < end
  decreases position

  claim is_in_marker(syntax, text, cut, end)

  at = position - 1
  state = read_up_to(syntax, text, at)
  if at < state.marker_end or not text.is_boundary(at) {
    half_typed_marker(syntax, text, at, cut, char)
  } else if state.is_escaped {
    prove cut == at + 1 and char == '\n'
  } else if state.place is :comment(comment, _) {
    is_orderly(syntax, text, at)
    if comment.closer() is some(closer) and is_marker_at(syntax, text[..at], text[at..], closer) {
      prefix_reads_the_same(syntax, text, cut, at)
      stays_in_comment(syntax, text[..cut], comment, at, cut)
    } else {
      prove starts_at(syntax, comment, text, at) and end == at + comment.opener().size
    }
  } else if comment_at(syntax, text[..at], text[at..]) is some(comment) {
    prove starts_at(syntax, comment, text, at) and end == at + comment.opener().size
  }
}

// A comment can't end where there is no room left for its closing marker.
proof fn stays_in_comment(syntax: Syntax, text: Str, comment: Comment, start: Int, end: Int) {
  require text.size <= Size.max_items()
  require 0 <= start <= end and comment.closer() is some(closer) and text.size < start + closer.size
  require read_up_to(syntax, text, start).place is :comment(open, _) and open == comment
  decreases end - start
  claim read_up_to(syntax, text, end).place is :comment(open, _) and open == comment

  if start < end { stays_in_comment(syntax, text, comment, start, end - 1) }
}

// Whatever a character closes in code is one of the syntax's brackets, and lies in the text.
pub proof fn closes_only_brackets(syntax: Syntax, text: Str, char: Char) {
  spec state = read(syntax, text)
  claim if state.can_open() and state.opener_closed_by(char) is some(at) {
    syntax.closes_bracket(char) and at < text.size
  }

  is_orderly(syntax, text, text.size)
  has_only_brackets(syntax, text, text.size, char)
  openers_are_brackets(state.brackets, char)
}

proof fn has_only_brackets(syntax: Syntax, text: Str, position: Int, char: Char) {
  decreases position
  claim syntax.closes_bracket(char)
    or openers_for(read_up_to(syntax, text, position).brackets, char).is_empty()

  if position > 0 { has_only_brackets(syntax, text, position - 1, char) }
}

pub proof fn marker_is_on_last_line(syntax: Syntax, comment: Comment, before: Str, char: Char) {
  require syntax.is_valid() and syntax.comments.has(comment)

  spec line = last_line_start(before)
  claim if marker_start(comment, before, char) is some(start) { line <= start }

  if marker_start(comment, before, char) is some(start) and start < line {
    prove comment.opener()[line - 1 - start] == before[line - 1]
  }
}

// A marker that ends with a line's first character starts with it too.
pub proof fn marker_after_indentation(syntax: Syntax, comment: Comment, before: Str, char: Char) {
  require syntax.is_valid() and syntax.comments.has(comment)
  require ends_in_indentation(before) and not char.is_space()
  claim marker_start(comment, before, char) is none or may_start_marker(syntax, char)

  if marker_start(comment, before, char) is some(start) {
    marker = comment.opener()
    marker_is_on_last_line(syntax, comment, before, char)
    prove every at in 0..before.size - start { marker[at] == before[start + at] }
    prove marker[before.size - start] is not ' ' | '\t'
    prove indentation(marker).size == before.size - start
  }
}

// A line's first character is only part of a marker that starts with it.
pub proof fn first_is_no_marker(syntax: Syntax, text: Str, at: Int, char: Char) {
  require syntax.is_valid() and text.is_boundary(at) and words.first_char(text[at..]) == char
  require read(syntax, text[..at]).can_open() and ends_in_indentation(text[..at])
  require not char.is_space() and not continues_word(syntax, text[at..])
  require not may_start_marker(syntax, char)
  claim read_up_to(syntax, text, at).marker_end <= at
  claim comment_at(syntax, text[..at], text[at..]) is none

  end = read_up_to(syntax, text, at).marker_end
  if at < end {
    half_typed_marker(syntax, text, at, at, char)
    prove every comment in syntax.comments {
      start = end - comment.opener().size
      not (start <= at and starts_at(syntax, comment, text, start))
    } by {
      marker_over_indentation(syntax, comment, text, end - comment.opener().size, at, char)
    }
  }

  prove every comment in syntax.comments { not starts_at(syntax, comment, text, at) } by {
    marker_over_indentation(syntax, comment, text, at, at, char)
  }
}

proof fn marker_over_indentation(
  syntax: Syntax,
  comment: Comment,
  text: Str,
  start: Int,
  at: Int,
  char: Char,
) {
  require syntax.is_valid() and syntax.comments.has(comment)
  require text.is_boundary(at) and words.first_char(text[at..]) == char
  require ends_in_indentation(text[..at]) and not char.is_space()

  spec is_covered =
    starts_at(syntax, comment, text, start) and start <= at < start + comment.opener().size
  claim if is_covered { may_start_marker(syntax, char) }

  if is_covered {
    marker = comment.opener()
    prove appears_at(text, marker, start) and text.is_boundary(start + marker.size)
    prove at + char.utf8_size() <= start + marker.size
    line = last_line_start(text[..at])
    prove if start < line { marker[line - 1 - start] == text[line - 1] }
    prove start >= line
    prove every i in 0..at - start { marker[i] == text[start + i] }
    prove marker[at - start] is not ' ' | '\t'
    prove indentation(marker).size == at - start
    prove appears_at(marker, "{char}".bytes, at - start)
  }
}

// A bracket that has been closed stays closed.
pub proof fn matches_stay(syntax: Syntax, text: Str, at: Int, end: Int) {
  require 0 <= at <= end
  decreases end - at
  claim read_up_to(syntax, text, at).matches.is_prefix_of(read_up_to(syntax, text, end).matches)

  if at < end { matches_stay(syntax, text, at, end - 1) }
}
