// Facts about the plain reading, which the proof about balanced lines rests on.
part of plain

pub spec fn starts_at(syntax: Syntax, comment: Comment, text: Str, at: Int) -> Bool {
  text.is_boundary(at) and starts(syntax, comment, text[..at], text[at..])
}

// Whether an opening marker starts at or before one position, and ends at another.
pub spec fn is_in_marker(syntax: Syntax, text: Str, position: Int, end: Int) -> Bool {
  any comment in syntax.comments {
    starts_at(syntax, comment, text, end - comment.opener().size)
      and end - comment.opener().size <= position
  }
}

spec fn are_in_order(openers: [Opener], end: Int) -> Bool {
  every i, opener in openers {
    opener.at < end and every earlier in openers[..i] { earlier.at < opener.at }
  }
}

// The reading moves on by a whole character at a time.
pub proof fn after_char(syntax: Syntax, text: Str, at: Int, char: Char) {
  require text.is_boundary(at) and words.first_char(text[at..]) == char

  spec state = read_up_to(syntax, text, at)
  claim text.is_boundary(at + char.utf8_size())
  claim read_up_to(syntax, text, at + char.utf8_size())
    == if at < state.marker_end { state } else { state.after_token(syntax, text[..at], text[at..]) }
}

// Whatever is open belongs to the syntax, and the innermost opener is the latest.
pub proof fn is_orderly(syntax: Syntax, text: Str, position: Int) {
  require position >= 0

  spec state = read_up_to(syntax, text, position)

  decreases position

  claim state.place.is_of(syntax) and are_in_order(state.openers(), position)

  if position > 0 {
    is_orderly(syntax, text, position - 1)
    earlier = read_up_to(syntax, text, position - 1)
    if text.size <= Size.max_items() and text.is_boundary(position - 1) {
      stays_orderly(syntax, earlier, text[..position - 1], text[position - 1..])
    }
  }
}

proof fn stays_orderly(syntax: Syntax, state: State, before: Str, rest: Str) {
  require before.size + rest.size <= Size.max_items()
  require state.place.is_of(syntax) and are_in_order(state.openers(), before.size)

  spec next = state.after_token(syntax, before, rest)
  claim next.place.is_of(syntax) and are_in_order(next.openers(), before.size + 1)

  if words.first_char(rest) is some(char) { closing_keeps_order(state.brackets, char, before.size) }
}

proof fn closing_keeps_order(brackets: [Opener], char: Char, end: Int) {
  require are_in_order(brackets, end)
  decreases brackets.size
  claim are_in_order(closed_by(brackets, char), end)

  if brackets.last() is some(last) {
    closing_keeps_order(brackets[..brackets.size - 1], char, last.at)
  }
}

pub spec fn State.has_orderly_matches(self, end: Int) -> Bool {
  every i, each in @matches {
    each.closer_at < end and every earlier in @matches[..i] { earlier.closer_at < each.closer_at }
  }
}

pub proof fn matches_are_orderly(syntax: Syntax, text: Str, position: Int) {
  require position >= 0
  decreases position
  claim read_up_to(syntax, text, position).has_orderly_matches(position)

  if position > 0 { matches_are_orderly(syntax, text, position - 1) }
}

// What a character could close are just the open brackets of its kind.
pub proof fn openers_are_brackets(brackets: [Opener], char: Char) {
  decreases brackets.size
  claim every at in openers_for(brackets, char) {
    any opener in brackets { opener.at == at }
  }

  claim every opener in brackets {
    if opener.pair.close == char { openers_for(brackets, char).has(opener.at) }
  }

  if brackets.size > 0 { openers_are_brackets(brackets[..brackets.size - 1], char) }
}

// Nothing later in a text makes up for a mismatch.
pub proof fn mismatch_stays(syntax: Syntax, text: Str, start: Int, at: Int, end: Int) {
  require start <= at <= end and at >= 0 and read_up_to(syntax, text, end).mismatch_at < start
  decreases end - at
  claim read_up_to(syntax, text, at).mismatch_at < start

  if at < end { mismatch_stays(syntax, text, start, at + 1, end) }
}

// An opener stays open until its closer comes, or there is a mismatch.
pub proof fn stays_open(syntax: Syntax, state: State, before: Str, rest: Str, opener: Opener) {
  require state.openers().has(opener) and state.place.is_of(syntax)

  spec next = state.after_token(syntax, before, rest)
  claim next.openers().has(opener)
    or next.mismatch_at == before.size
    or (state.openers().last() == opener
      and words.first_char(rest) == opener.pair.close
      and not continues_word(syntax, rest)
      and state.opener_closed_by(opener.pair.close) == opener.at)
}

// Cutting a text short doesn't change how it's read, unless the cut is inside a marker or a word.
pub proof fn prefix_reads_the_same(syntax: Syntax, text: Str, cut: Int, position: Int) {
  require text.is_boundary(cut) and 0 <= position <= cut and not continues_word(syntax, text[cut..])
  require read_up_to(syntax, text, position).marker_end <= cut
  decreases position
  claim read_up_to(syntax, text[..cut], position) == read_up_to(syntax, text, position)

  if position > 0 {
    at = position - 1
    state = read_up_to(syntax, text, at)
    prefix_reads_the_same(syntax, text, cut, at)
    if at >= state.marker_end and text.is_boundary(at) {
      token_reads_the_same(syntax, state, text[..at], text[at..], text[at..cut])
    }
  }
}

spec fn is_cut_from(syntax: Syntax, prefix: Str, text: Str) -> Bool {
  text.strip_prefix(prefix) is some(after) and not continues_word(syntax, after)
}

proof fn marker_is_the_same(syntax: Syntax, before: Str, rest: Str, prefix: Str, marker: Str) {
  require is_cut_from(syntax, prefix, rest)
  claim is_marker_at(syntax, before, prefix, marker)
    == (is_marker_at(syntax, before, rest, marker) and marker.size <= prefix.size)
}

proof fn token_reads_the_same(syntax: Syntax, state: State, before: Str, rest: Str, prefix: Str) {
  require prefix.size > 0 and is_cut_from(syntax, prefix, rest)
  require state.after_token(syntax, before, rest).marker_end <= before.size + prefix.size
  claim state.after_token(syntax, before, prefix) == state.after_token(syntax, before, rest)

  if state.can_open() { comment_is_the_same(syntax, before, rest, prefix) }

  // In a comment, only its own two markers mean anything.
  if state.place is :comment(comment, _) {
    marker_is_the_same(syntax, before, rest, prefix, comment.opener())
    if comment.closer() is some(closer) { marker_is_the_same(syntax, before, rest, prefix, closer) }
  }
}

proof fn comment_is_the_same(syntax: Syntax, before: Str, rest: Str, prefix: Str) {
  require is_cut_from(syntax, prefix, rest)
  require if comment_at(syntax, before, rest) is some(comment) {
    comment.opener().size <= prefix.size
  }

  claim comment_at(syntax, before, prefix) == comment_at(syntax, before, rest)

  has_longest(syntax, syntax.comments, before, rest)

  prove every comment in syntax.comments {
    starts(syntax, comment, before, prefix) == starts(syntax, comment, before, rest)
  } by {
    marker_is_the_same(syntax, before, rest, prefix, comment.opener())
  }
}

proof fn has_longest(syntax: Syntax, comments: [Comment], before: Str, rest: Str) {
  decreases comments.size
  claim (every comment in comments { not starts(syntax, comment, before, rest) })
    or any longest in comments {
      starts(syntax, longest, before, rest) and every other in comments {
        if starts(syntax, other, before, rest) { other.opener().size <= longest.opener().size }
      }
    }

  if comments.size > 0 {
    has_longest(syntax, comments[..comments.size - 1], before, rest)
  }
}

// A character inside an opening marker either completes it, or leaves more of it to come.
pub proof fn marker_goes_on(
  syntax: Syntax,
  comment: Comment,
  text: Str,
  start: Int,
  at: Int,
  char: Char,
) {
  require starts_at(syntax, comment, text, start) and start <= at < start + comment.opener().size
  require text.is_boundary(at) and words.first_char(text[at..]) == char
  claim at + char.utf8_size() < start + comment.opener().size
    or marker_start(comment, text[..at], char) == start
}

// If a character seems to be in code in the middle of a marker, that is an opening marker.
pub proof fn half_typed_marker(syntax: Syntax, text: Str, position: Int, cut: Int, char: Char) {
  require syntax.is_valid() and 0 <= position <= cut
  require text.is_boundary(cut) and words.first_char(text[cut..]) == char
  require read(syntax, text[..cut]).can_open()
  require not char.is_space() and not continues_word(syntax, text[cut..])

  spec end = read_up_to(syntax, text, position).marker_end

  require cut < end
  decreases position

  claim is_in_marker(syntax, text, cut, end)

  at = position - 1
  state = read_up_to(syntax, text, at)
  if at < state.marker_end or not text.is_boundary(at) {
    half_typed_marker(syntax, text, at, cut, char)
  } else if state.is_escaped {
    prove cut == at + 1 and char == '\n'
  } else if state.place is :comment(comment, _) {
    is_orderly(syntax, text, at)
    if comment.closer() is some(closer) and is_marker_at(syntax, text[..at], text[at..], closer) {
      prefix_reads_the_same(syntax, text, cut, at)
      stays_in_comment(syntax, text[..cut], comment, at, cut)
    } else {
      prove starts_at(syntax, comment, text, at) and end == at + comment.opener().size
    }
  } else if comment_at(syntax, text[..at], text[at..]) is some(comment) {
    prove starts_at(syntax, comment, text, at) and end == at + comment.opener().size
  }
}

// A comment can't end where there is no room left for its closing marker.
proof fn stays_in_comment(syntax: Syntax, text: Str, comment: Comment, start: Int, end: Int) {
  require text.size <= Size.max_items()
  require 0 <= start <= end and comment.closer() is some(closer) and text.size < start + closer.size
  require read_up_to(syntax, text, start).place is :comment(open, _) and open == comment
  decreases end - start
  claim read_up_to(syntax, text, end).place is :comment(open, _) and open == comment

  if start < end { stays_in_comment(syntax, text, comment, start, end - 1) }
}

// Whatever a character closes in code is one of the syntax's brackets, and lies in the text.
pub proof fn closes_only_brackets(syntax: Syntax, text: Str, char: Char) {
  spec state = read(syntax, text)
  claim if state.can_open() and state.opener_closed_by(char) is some(at) {
    syntax.closes_bracket(char) and at < text.size
  }

  is_orderly(syntax, text, text.size)
  has_only_brackets(syntax, text, text.size, char)
}

proof fn has_only_brackets(syntax: Syntax, text: Str, position: Int, char: Char) {
  decreases position
  claim syntax.closes_bracket(char)
    or openers_for(read_up_to(syntax, text, position).brackets, char).is_empty()

  if position > 0 { has_only_brackets(syntax, text, position - 1, char) }
}

pub proof fn marker_is_on_last_line(syntax: Syntax, comment: Comment, before: Str, char: Char) {
  require syntax.is_valid() and syntax.comments.has(comment)

  spec line = last_line_start(before)
  claim if marker_start(comment, before, char) is some(start) { line <= start }
}

// A marker that ends with a line's first character starts with it too.
pub proof fn marker_after_indentation(syntax: Syntax, comment: Comment, before: Str, char: Char) {
  require syntax.is_valid() and syntax.comments.has(comment)
  require before.size <= Size.max_items() and ends_in_indentation(before) and not char.is_space()
  claim marker_start(comment, before, char) is none or may_start_marker(syntax, char)
}

// A line's first character is only part of a marker that starts with it.
pub proof fn first_is_no_marker(syntax: Syntax, text: Str, at: Int, char: Char) {
  require syntax.is_valid() and text.is_boundary(at) and words.first_char(text[at..]) == char
  require read(syntax, text[..at]).can_open() and ends_in_indentation(text[..at])
  require not char.is_space() and not continues_word(syntax, text[at..])
  require not may_start_marker(syntax, char)
  claim read_up_to(syntax, text, at).marker_end <= at
  claim comment_at(syntax, text[..at], text[at..]) is none

  end = read_up_to(syntax, text, at).marker_end
  if at < end {
    half_typed_marker(syntax, text, at, at, char)
    prove every comment in syntax.comments {
      start = end - comment.opener().size
      not (start <= at and starts_at(syntax, comment, text, start))
    } by {
      marker_over_indentation(syntax, comment, text, end - comment.opener().size, at, char)
    }
  }

  prove every comment in syntax.comments { not starts_at(syntax, comment, text, at) } by {
    marker_over_indentation(syntax, comment, text, at, at, char)
  }
}

proof fn marker_over_indentation(
  syntax: Syntax,
  comment: Comment,
  text: Str,
  start: Int,
  at: Int,
  char: Char,
) {
  require syntax.is_valid() and syntax.comments.has(comment)
  require text.is_boundary(at) and words.first_char(text[at..]) == char
  require ends_in_indentation(text[..at]) and not char.is_space()

  spec is_covered =
    starts_at(syntax, comment, text, start) and start <= at < start + comment.opener().size
  claim if is_covered { may_start_marker(syntax, char) }

  if is_covered {
    marker = comment.opener()
    prove appears_at(text, marker, start) and text.is_boundary(start + marker.size)
    prove at + char.utf8_size() <= start + marker.size
    prove indentation(marker).size == at - start
    prove appears_at(marker, "{char}".bytes, at - start)
  }
}

// A bracket that has been closed stays closed.
pub proof fn matches_stay(syntax: Syntax, text: Str, at: Int, end: Int) {
  require 0 <= at <= end
  decreases end - at
  claim read_up_to(syntax, text, at).matches.is_prefix_of(read_up_to(syntax, text, end).matches)

  if at < end { matches_stay(syntax, text, at, end - 1) }
}

pub proof fn marker_has_no_break(syntax: Syntax, marker: Str, text: Str, start: Int) {
  require syntax.is_valid()
  require any comment in syntax.comments {
    comment.opener() == marker or comment.closer() == marker
  }

  spec is_there = text.is_boundary(start) and text[start..].starts_with(marker)
  claim if is_there {
    every at in start..start + marker.size { text[at] is not '\r' | '\n' }
  }
}

// Whether a line starts or ends at a position, which isn't inside a CRLF.
pub spec fn is_line_edge(text: [u8], position: Int) -> Bool {
  0 <= position <= text.size
    and (is_line_start(text, position) or (position < text.size and text[position] is '\r' | '\n'))
    and not (0 < position < text.size and text[position - 1] == '\r' and text[position] == '\n')
}

proof fn marker_ends_in_its_line(syntax: Syntax, text: Str, position: Int, cut: Int) {
  require syntax.is_valid() and 0 <= position <= cut and is_line_edge(text, cut)
  decreases position
  claim read_up_to(syntax, text, position).marker_end <= cut

  if position > 0 {
    at = position - 1
    marker_ends_in_its_line(syntax, text, at, cut)
    is_orderly(syntax, text, at)
    if text.is_boundary(at) {
      token_ends_in_its_line(syntax, read_up_to(syntax, text, at), text, at, cut)
    }
  }
}

proof fn token_ends_in_its_line(syntax: Syntax, state: State, text: Str, at: Int, cut: Int) {
  require syntax.is_valid() and state.place.is_of(syntax) and state.marker_end <= cut
  require text.is_boundary(at) and at < cut and is_line_edge(text, cut)
  claim state.after_token(syntax, text[..at], text[at..]).marker_end <= cut

  if state.place is :comment(comment, _) {
    if comment.closer() is some(closer) { marker_has_no_break(syntax, closer, text, at) }
  } else if comment_at(syntax, text[..at], text[at..]) is some(comment) {
    marker_has_no_break(syntax, comment.opener(), text, at)
  }
}

// Later white space doesn't change how a text is read up to the edge of a line.
pub proof fn line_reads_the_same(syntax: Syntax, text: Str, cut: Int) {
  require syntax.is_valid() and is_line_edge(text, cut)
  require cut == text.size or text[cut] is ' ' | '\t' | '\r' | '\n'
  claim text.is_boundary(cut) and read(syntax, text[..cut]) == read_up_to(syntax, text, cut)

  marker_ends_in_its_line(syntax, text, cut, cut)
  prefix_reads_the_same(syntax, text, cut, cut)
}

// Whatever is open after a line's indentation was open before it, and the other way around.
pub proof fn indentation_opens_nothing(syntax: Syntax, text: Str, line: Int) {
  require syntax.is_valid() and is_line_start(text, line)
  require every at in line..text.size { text[at] is ' ' | '\t' }
  claim text.is_boundary(line) and read(syntax, text).has_same_openers(read(syntax, text[..line]))

  line_reads_the_same(syntax, text, line)
  blanks_open_nothing(syntax, text, line, text.size)
}

pub spec fn State.has_same_openers(self, other: State) -> Bool {
  @brackets == other.brackets and (@place is :string(_)) == (other.place is :string(_))
}

proof fn blanks_open_nothing(syntax: Syntax, text: Str, start: Int, end: Int) {
  require syntax.is_valid() and 0 <= start <= end <= text.size
  require every at in start..end { text[at] is ' ' | '\t' }
  decreases end - start
  claim read_up_to(syntax, text, end).has_same_openers(read_up_to(syntax, text, start))

  if start < end {
    at = end - 1
    blanks_open_nothing(syntax, text, start, at)
    is_orderly(syntax, text, at)
    blank_opens_nothing(syntax, read_up_to(syntax, text, at), text[..at], text[at..])
  }
}

proof fn blank_opens_nothing(syntax: Syntax, state: State, before: Str, rest: Str) {
  require syntax.is_valid() and state.place.is_of(syntax)
  require rest.size > 0 and rest[0] is ' ' | '\t'
  claim state.after_token(syntax, before, rest).has_same_openers(state)
}

pub spec fn State.has_openers_in(self, syntax: Syntax, text: Str) -> Bool {
  (every opener in @brackets { opener.pair.kind == :bracket })
    and if @place is :string(quote) {
      quote.pair.kind != :bracket
        and syntax.pairs.has(quote.pair)
        and words.has_char_at(text, quote.pair.open, quote.at)
    }
}

// Each opener is of its own kind, and a string starts with its quote.
pub proof fn openers_are_in_text(syntax: Syntax, text: Str, position: Int) {
  decreases position
  claim read_up_to(syntax, text, position).has_openers_in(syntax, text)

  if position > 0 {
    at = position - 1
    openers_are_in_text(syntax, text, at)
    if text.is_boundary(at) { stay_in_text(syntax, read_up_to(syntax, text, at), text, at) }
  }
}

proof fn stay_in_text(syntax: Syntax, state: State, text: Str, at: Int) {
  require text.is_boundary(at) and state.has_openers_in(syntax, text)
  claim state.after_token(syntax, text[..at], text[at..]).has_openers_in(syntax, text)

  if words.first_char(text[at..]) is some(char) { closing_adds_nothing(state.brackets, char) }
}

proof fn closing_adds_nothing(brackets: [Opener], char: Char) {
  require every opener in brackets { opener.pair.kind == :bracket }
  decreases brackets.size
  claim every opener in closed_by(brackets, char) { opener.pair.kind == :bracket }

  if brackets.size > 0 { closing_adds_nothing(brackets[..brackets.size - 1], char) }
}

pub proof fn splits_in_code(syntax: Syntax, before: Str, after: Str) {
  require syntax.is_valid() and is_between_brackets(syntax, before, after)
  claim read(syntax, before).place is :code

  openers_are_in_text(syntax, before, before.size)
  if read(syntax, before).place is :string(quote) {
    prove every pair in syntax.pairs {
      if words.last_char(before) == pair.open and quote.at == before.size - pair.open.utf8_size() {
        pair == quote.pair
      }
    } by {
      prove syntax.pairs.count(each => each.open == pair.open) <= 1
    }
  }
}
