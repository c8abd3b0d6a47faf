// What stays true as the plain reading moves on. The reader needs the order of the closed brackets
// to find a home line, and the proofs about balanced text use the rest.
part of plain

// The reading moves on by a whole character at a time.
pub proof fn after_char(syntax: Syntax, text: Str, at: Int, char: Char) {
  require text.is_boundary(at) and words.first_char(text[at..]) == char

  spec state = read_up_to(syntax, text, at)
  claim text.is_boundary(at + char.utf8_size())
  claim read_up_to(syntax, text, at + char.utf8_size())
    == if at < state.marker_end { state } else { state.after_token(syntax, text[..at], text[at..]) }
}

// Nothing later in a text makes up for a mismatch.
pub proof fn mismatch_stays(syntax: Syntax, text: Str, start: Int, at: Int, end: Int) {
  require start <= at <= end and at >= 0 and read_up_to(syntax, text, end).mismatch_at < start
  decreases end - at
  claim read_up_to(syntax, text, at).mismatch_at < start

  if at < end { mismatch_stays(syntax, text, start, at + 1, end) }
}

// A bracket that has been closed stays closed.
pub proof fn matches_stay(syntax: Syntax, text: Str, at: Int, end: Int) {
  require 0 <= at <= end
  decreases end - at
  claim read_up_to(syntax, text, at).matches.is_prefix_of(read_up_to(syntax, text, end).matches)

  if at < end { matches_stay(syntax, text, at, end - 1) }
}

// The closed brackets are listed in the order of their closers.
pub proof fn closers_come_in_order(syntax: Syntax, text: Str, position: Int) {
  spec matches = read_up_to(syntax, text, position).matches

  require position >= 0
  decreases position

  claim every i, each in matches {
    each.closer_at < position
      and every earlier in matches[..i] { earlier.closer_at < each.closer_at }
  }

  if position > 0 { closers_come_in_order(syntax, text, position - 1) }
}
