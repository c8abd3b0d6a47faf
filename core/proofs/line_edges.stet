// No marker reaches from one line into the next. The proofs about balanced text use this where a
// closer waits on a later line, and at each Enter.
part of plain

pub proof fn marker_is_on_last_line(syntax: Syntax, comment: Comment, before: Str, char: Char) {
  require syntax.is_valid() and syntax.comments.has(comment)

  spec line = last_line_start(before)
  claim if marker_start(comment, before, char) is some(start) { line <= start }
}

pub proof fn marker_has_no_break(syntax: Syntax, marker: Str, text: Str, start: Int) {
  require syntax.is_valid()
  require any comment in syntax.comments {
    comment.opener() == marker or comment.closer() == marker
  }

  spec is_there = text.is_boundary(start) and text[start..].starts_with(marker)
  claim if is_there {
    every at in start..start + marker.size { text[at] is not '\r' | '\n' }
  }
}

// Whether a line starts or ends at a position, which isn't inside a CRLF.
pub spec fn is_line_edge(text: [u8], position: Int) -> Bool {
  0 <= position <= text.size
    and (is_line_start(text, position) or (position < text.size and text[position] is '\r' | '\n'))
    and not (0 < position < text.size and text[position - 1] == '\r' and text[position] == '\n')
}

proof fn marker_ends_in_its_line(syntax: Syntax, text: Str, position: Int, cut: Int) {
  require syntax.is_valid() and 0 <= position <= cut and is_line_edge(text, cut)
  decreases position
  claim read_up_to(syntax, text, position).marker_end <= cut

  if position > 0 {
    at = position - 1
    marker_ends_in_its_line(syntax, text, at, cut)
    state_is_well_formed(syntax, text, at)
    if text.is_boundary(at) {
      token_ends_in_its_line(syntax, read_up_to(syntax, text, at), text, at, cut)
    }
  }
}

proof fn token_ends_in_its_line(syntax: Syntax, state: State, text: Str, at: Int, cut: Int) {
  require syntax.is_valid() and state.place.is_of(syntax) and state.marker_end <= cut
  require text.is_boundary(at) and at < cut and is_line_edge(text, cut)
  claim state.after_token(syntax, text[..at], text[at..]).marker_end <= cut

  if state.place is :comment(comment, _) {
    if comment.closer() is some(closer) { marker_has_no_break(syntax, closer, text, at) }
  } else if comment_at(syntax, text[..at], text[at..]) is some(comment) {
    marker_has_no_break(syntax, comment.opener(), text, at)
  }
}

// Later white space doesn't change how a text is read up to the edge of a line.
pub proof fn line_reads_the_same(syntax: Syntax, text: Str, cut: Int) {
  require syntax.is_valid() and is_line_edge(text, cut)
  require cut == text.size or text[cut] is ' ' | '\t' | '\r' | '\n'
  claim text.is_boundary(cut) and read(syntax, text[..cut]) == read_up_to(syntax, text, cut)

  marker_ends_in_its_line(syntax, text, cut, cut)
  prefix_reads_the_same(syntax, text, cut, cut)
}
