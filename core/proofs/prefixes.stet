// When the start of a text reads as it does in the whole text. The proofs about balanced text need
// this, since the package only sees what has been typed so far.
part of plain

// Cutting a text short doesn't change how it's read, unless the cut is inside a marker or a word.
pub proof fn prefix_reads_the_same(syntax: Syntax, text: Str, cut: Int, position: Int) {
  require text.is_boundary(cut) and 0 <= position <= cut and not continues_word(syntax, text[cut..])
  require read_up_to(syntax, text, position).marker_end <= cut
  decreases position
  claim read_up_to(syntax, text[..cut], position) == read_up_to(syntax, text, position)

  if position > 0 {
    at = position - 1
    state = read_up_to(syntax, text, at)
    prefix_reads_the_same(syntax, text, cut, at)
    if at >= state.marker_end and text.is_boundary(at) {
      token_reads_the_same(syntax, state, text[..at], text[at..], text[at..cut])
    }
  }
}

spec fn is_cut_from(syntax: Syntax, prefix: Str, text: Str) -> Bool {
  text.strip_prefix(prefix) is some(after) and not continues_word(syntax, after)
}

proof fn marker_is_the_same(syntax: Syntax, before: Str, rest: Str, prefix: Str, marker: Str) {
  require is_cut_from(syntax, prefix, rest)
  claim is_marker_at(syntax, before, prefix, marker)
    == (is_marker_at(syntax, before, rest, marker) and marker.size <= prefix.size)
}

proof fn token_reads_the_same(syntax: Syntax, state: State, before: Str, rest: Str, prefix: Str) {
  require prefix.size > 0 and is_cut_from(syntax, prefix, rest)
  require state.after_token(syntax, before, rest).marker_end <= before.size + prefix.size
  claim state.after_token(syntax, before, prefix) == state.after_token(syntax, before, rest)

  if state.can_open() { comment_is_the_same(syntax, before, rest, prefix) }

  // In a comment, only its own two markers mean anything.
  if state.place is :comment(comment, _) {
    marker_is_the_same(syntax, before, rest, prefix, comment.opener())
    if comment.closer() is some(closer) { marker_is_the_same(syntax, before, rest, prefix, closer) }
  }
}

proof fn comment_is_the_same(syntax: Syntax, before: Str, rest: Str, prefix: Str) {
  require is_cut_from(syntax, prefix, rest)
  require if comment_at(syntax, before, rest) is some(comment) {
    comment.opener().size <= prefix.size
  }

  claim comment_at(syntax, before, prefix) == comment_at(syntax, before, rest)

  has_longest(syntax, syntax.comments, before, rest)

  prove every comment in syntax.comments {
    starts(syntax, comment, before, prefix) == starts(syntax, comment, before, rest)
  } by {
    marker_is_the_same(syntax, before, rest, prefix, comment.opener())
  }
}

proof fn has_longest(syntax: Syntax, comments: [Comment], before: Str, rest: Str) {
  decreases comments.size
  claim (every comment in comments { not starts(syntax, comment, before, rest) })
    or any longest in comments {
      starts(syntax, longest, before, rest) and every other in comments {
        if starts(syntax, other, before, rest) { other.opener().size <= longest.opener().size }
      }
    }

  if comments.size > 0 {
    has_longest(syntax, comments[..comments.size - 1], before, rest)
  }
}
