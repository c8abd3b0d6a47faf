// Why the reader agrees with the plain reading: first as it reads, and then in the home lines that
// it finds. Only reading.stet uses this.
part of reading

// Whether this is what the plain reading has found by the same position, between two tokens.
spec fn Reading.is_in_step(self, syntax: Syntax, text: Str) -> Bool {
  state = plain.read_up_to(syntax, text, @position)
  @agrees(syntax, state)
    and state.marker_end <= @position
    and are_outer_lines(@outer_lines, syntax, text, @position)
}

spec fn has_token_starts(stops: [Bool; 256], syntax: Syntax) -> Bool {
  stops['\n']
    and stops['\r']
    and (if syntax.escape is some(escape) { stops["{escape}".bytes[0]] })
    and has_pair_starts(stops, syntax.pairs)
    and has_marker_starts(stops, syntax.comments)
}

spec fn has_pair_starts(stops: [Bool; 256], pairs: [Pair]) -> Bool {
  every pair in pairs {
    stops["{pair.open}".bytes[0]] and stops["{pair.close}".bytes[0]]
  }
}

spec fn has_marker_starts(stops: [Bool; 256], comments: [Comment]) -> Bool {
  every comment in comments {
    (if comment.opener().get(0) is some(byte) { stops[byte] })
      and if comment.closer() is some(closer) and closer.get(0) is some(byte) { stops[byte] }
  }
}

proof fn ordinary_token(
  syntax: Syntax,
  stops: [Bool; 256],
  state: plain.State,
  before: Str,
  rest: Str,
) {
  require syntax.is_valid() and has_token_starts(stops, syntax)
  require state.place.is_of(syntax) and not state.is_escaped
  require rest.size > 0 and not stops[rest[0]]
  require before.size + rest.size <= Size.max_items()
  claim state.after_token(syntax, before, rest) == state
}

// The bytes that the reader passes over mean nothing to the plain reading either.
proof fn ordinary_run(syntax: Syntax, stops: [Bool; 256], text: Str, start: Int, end: Int) {
  spec state = plain.read_up_to(syntax, text, start)

  require 0 <= start <= end <= text.size
  require syntax.is_valid() and has_token_starts(stops, syntax)
  require state.place.is_of(syntax) and not state.is_escaped
  require every at in start..end { not stops[text[at]] }
  decreases end - start

  claim plain.read_up_to(syntax, text, end) == state

  if start < end {
    ordinary_run(syntax, stops, text, start, end - 1)
    if text.size <= Size.max_items() and text.is_boundary(end - 1) {
      ordinary_token(syntax, stops, state, text[..end - 1], text[end - 1..])
    }
  }
}

// The later bytes of a token mean nothing by themselves.
proof fn rest_of_token(syntax: Syntax, text: Str, start: Int, end: Int) {
  spec state = plain.read_up_to(syntax, text, start + 1)

  require 0 <= start < end
  require every at in start + 1..end { at < state.marker_end or not text.is_boundary(at) }
  decreases end - start

  claim plain.read_up_to(syntax, text, end) == state

  if start + 1 < end { rest_of_token(syntax, text, start, end - 1) }
}

proof fn same_openers(reading: Reading, state: plain.State, position: Int) {
  require reading.has_brackets_of(state)
  claim state.has_opener_from(position) == any _, openers in reading.unclosed {
    any at in openers { at >= position }
  }

  if state.brackets.first_where(opener => opener.at >= position) is some(opener) {
    plain.openers_are_brackets(state.brackets, opener.pair.close)
  } else {
    prove every char, openers in reading.unclosed {
      every at in openers { at < position }
    }
  }
}

spec fn Match.crosses(self, line: Int, place: Int) -> Bool {
  @opener_at < line <= @closer_at < place
}

spec fn are_sorted_by_closer(matches: [Match]) -> Bool {
  every j in 0..matches.size {
    every i in 0..j { matches[i].closer_at < matches[j].closer_at }
  }
}

// Whether each outer line after this one, down to the place, is ruled out as its home line.
spec fn Reading.has_none_nearer(self, home: Int, place: Int) -> Bool {
  every line in @outer_lines {
    if home < line <= place {
      any each in @matches { each.crosses(line, place) }
    }
  }
}

proof fn is_home(reading: Reading, syntax: Syntax, text: Str, place: Int, home: Size) {
  require reading.is_reading_of(syntax, text) and home <= place <= text.size
  require (home == 0 or reading.outer_lines.has(home)) and reading.has_none_nearer(home, place)
  require if are_sorted_by_closer(reading.matches) {
    every each in reading.matches { not each.crosses(home, place) }
  }

  claim home == plain.home_line(syntax, text, place)

  plain.closers_come_in_order(syntax, text, text.size)
}
