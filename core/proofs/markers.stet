// What is known in the middle of a comment marker, where the start of a text doesn't read as it
// does in the whole text. The proofs about balanced text use this.
part of plain

pub spec fn comment_starts_at(syntax: Syntax, comment: Comment, text: Str, at: Int) -> Bool {
  text.is_boundary(at) and starts(syntax, comment, text[..at], text[at..])
}

// Whether an opening marker starts at or before one position, and ends at another.
pub spec fn is_in_marker(syntax: Syntax, text: Str, position: Int, end: Int) -> Bool {
  any comment in syntax.comments {
    comment_starts_at(syntax, comment, text, end - comment.opener().size)
      and end - comment.opener().size <= position
  }
}

// A character inside an opening marker either completes it, or leaves more of it to come.
pub proof fn marker_goes_on(
  syntax: Syntax,
  comment: Comment,
  text: Str,
  start: Int,
  at: Int,
  char: Char,
) {
  require comment_starts_at(syntax, comment, text, start)
    and start <= at < start + comment.opener().size
  require text.is_boundary(at) and words.first_char(text[at..]) == char
  claim at + char.utf8_size() < start + comment.opener().size
    or marker_start(comment, text[..at], char) == start
}

// If a character seems to be in code in the middle of a marker, that is an opening marker.
pub proof fn half_typed_marker(syntax: Syntax, text: Str, position: Int, cut: Int, char: Char) {
  require syntax.is_valid() and 0 <= position <= cut
  require text.is_boundary(cut) and words.first_char(text[cut..]) == char
  require read(syntax, text[..cut]).can_open()
  require not char.is_space() and not continues_word(syntax, text[cut..])

  spec end = read_up_to(syntax, text, position).marker_end

  require cut < end
  decreases position

  claim is_in_marker(syntax, text, cut, end)

  at = position - 1
  state = read_up_to(syntax, text, at)
  if at < state.marker_end or not text.is_boundary(at) {
    half_typed_marker(syntax, text, at, cut, char)
  } else if state.is_escaped {
    prove cut == at + 1 and char == '\n'
  } else if state.place is :comment(comment, _) {
    state_is_well_formed(syntax, text, at)
    if comment.closer() is some(closer) and is_marker_at(syntax, text[..at], text[at..], closer) {
      prefix_reads_the_same(syntax, text, cut, at)
      comment_needs_room_to_end(syntax, text[..cut], comment, at, cut)
    } else {
      prove comment_starts_at(syntax, comment, text, at) and end == at + comment.opener().size
    }
  } else if comment_at(syntax, text[..at], text[at..]) is some(comment) {
    prove comment_starts_at(syntax, comment, text, at) and end == at + comment.opener().size
  }
}

// A comment can't end where there is no room left for its closing marker.
proof fn comment_needs_room_to_end(
  syntax: Syntax,
  text: Str,
  comment: Comment,
  start: Int,
  end: Int,
) {
  require text.size <= Size.max_items()
  require 0 <= start <= end and comment.closer() is some(closer) and text.size < start + closer.size
  require read_up_to(syntax, text, start).place is :comment(open, _) and open == comment
  decreases end - start
  claim read_up_to(syntax, text, end).place is :comment(open, _) and open == comment

  if start < end {
    comment_needs_room_to_end(syntax, text, comment, start, end - 1)
  }
}
