// Why changing a line's indentation doesn't change what its first character means. Lining up uses
// this, in blocks.stet and in the proofs about balanced text.
part of plain

// A marker that ends with a line's first character starts with it too.
pub proof fn marker_after_indentation(syntax: Syntax, comment: Comment, before: Str, char: Char) {
  require syntax.is_valid() and syntax.comments.has(comment)
  require before.size <= Size.max_items() and ends_in_indentation(before) and not char.is_space()
  claim marker_start(comment, before, char) is none or may_start_marker(syntax, char)
}

// A line's first character is only part of a marker that starts with it.
pub proof fn first_is_no_marker(syntax: Syntax, text: Str, at: Int, char: Char) {
  require syntax.is_valid() and text.is_boundary(at) and words.first_char(text[at..]) == char
  require read(syntax, text[..at]).can_open() and ends_in_indentation(text[..at])
  require not char.is_space() and not continues_word(syntax, text[at..])
  require not may_start_marker(syntax, char)
  claim read_up_to(syntax, text, at).marker_end <= at
  claim comment_at(syntax, text[..at], text[at..]) is none

  end = read_up_to(syntax, text, at).marker_end
  if at < end {
    half_typed_marker(syntax, text, at, at, char)
    prove every comment in syntax.comments {
      start = end - comment.opener().size
      not (start <= at and comment_starts_at(syntax, comment, text, start))
    } by {
      marker_over_indentation(syntax, comment, text, end - comment.opener().size, at, char)
    }
  }

  prove every comment in syntax.comments { not comment_starts_at(syntax, comment, text, at) } by {
    marker_over_indentation(syntax, comment, text, at, at, char)
  }
}

proof fn marker_over_indentation(
  syntax: Syntax,
  comment: Comment,
  text: Str,
  start: Int,
  at: Int,
  char: Char,
) {
  require syntax.is_valid() and syntax.comments.has(comment)
  require text.is_boundary(at) and words.first_char(text[at..]) == char
  require ends_in_indentation(text[..at]) and not char.is_space()

  spec is_covered =
    comment_starts_at(syntax, comment, text, start) and start <= at < start + comment.opener().size
  claim if is_covered { may_start_marker(syntax, char) }

  if is_covered {
    marker = comment.opener()
    prove appears_at(text, marker, start) and text.is_boundary(start + marker.size)
    prove at + char.utf8_size() <= start + marker.size
    prove indentation(marker).size == at - start
    prove appears_at(marker, "{char}".bytes, at - start)
  }
}

// Whatever is open after a line's indentation was open before it, and the other way around.
pub proof fn indentation_opens_nothing(syntax: Syntax, text: Str, line: Int) {
  require syntax.is_valid() and is_line_start(text, line)
  require every at in line..text.size { text[at] is ' ' | '\t' }
  claim text.is_boundary(line) and read(syntax, text).has_same_openers(read(syntax, text[..line]))

  line_reads_the_same(syntax, text, line)
  blank_run_opens_nothing(syntax, text, line, text.size)
}

pub spec fn State.has_same_openers(self, other: State) -> Bool {
  @brackets == other.brackets and (@place is :string(_)) == (other.place is :string(_))
}

proof fn blank_run_opens_nothing(syntax: Syntax, text: Str, start: Int, end: Int) {
  require syntax.is_valid() and 0 <= start <= end <= text.size
  require every at in start..end { text[at] is ' ' | '\t' }
  decreases end - start
  claim read_up_to(syntax, text, end).has_same_openers(read_up_to(syntax, text, start))

  if start < end {
    at = end - 1
    blank_run_opens_nothing(syntax, text, start, at)
    state_is_well_formed(syntax, text, at)
    blank_token_opens_nothing(syntax, read_up_to(syntax, text, at), text[..at], text[at..])
  }
}

proof fn blank_token_opens_nothing(syntax: Syntax, state: State, before: Str, rest: Str) {
  require syntax.is_valid() and state.place.is_of(syntax)
  require rest.size > 0 and rest[0] is ' ' | '\t'
  claim state.after_token(syntax, before, rest).has_same_openers(state)
}
