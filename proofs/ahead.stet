// Why the closers that are waiting are all there is between the caret and the text's old tail.
part of proved

// Whether the closers fill the text from the selection up to its tail, innermost first, and their
// openers are all before the selection.
spec fn are_ahead(closers: [Supplied], text: [u8], selection: Selection, tail: Int) -> Bool {
  limit = text.size - tail
  line = line_of(text, selection)
  0 <= selection.start()
    and selection.end() <= limit <= text.size
    and leads_on(closers, text, selection.end(), limit, line)
    and (every each in closers {
      each.opener_end() <= selection.start()
        and selection.end() <= each.closer_at
        and each.closer_end() <= limit
        and leads_on(closers, text, each.closer_end(), limit, line)
    })
    and every a in closers {
      every b in closers { a == b or encloses(a, b) or encloses(b, a) }
    }
}

spec fn line_of(text: [u8], selection: Selection) -> Int {
  if 0 <= selection.start() <= text.size {
    plain.last_line_start(text[..selection.start()])
  } else {
    0
  }
}

spec fn leads_on(closers: [Supplied], text: [u8], position: Int, limit: Int, line: Int) -> Bool {
  position == limit or any each in closers { follows(each, text, position, line) }
}

// Only a bracket that was opened above the caret's line can start the line below.
spec fn follows(closer: Supplied, text: [u8], position: Int, line: Int) -> Bool {
  closer.starts_at(position) or (closer.is_next(text, position) and closer.opener_at < line)
}

spec fn encloses(outer: Supplied, inner: Supplied) -> Bool {
  outer.opener_at < inner.opener_at and inner.closer_end() <= outer.closer_at
}

spec fn has_same_tail(text: [u8], other: [u8], tail: Int) -> Bool {
  0 <= tail <= min(text.size, other.size) and text[text.size - tail..] == other[other.size - tail..]
}

// Whether each opener and closer is in the text, and isn't white space, as padding is.
spec fn are_in_text(closers: [Supplied], text: [u8]) -> Bool {
  every each in closers {
    words.has_char_at(text, each.pair.open, each.opener_at)
      and words.has_char_at(text, each.pair.close, each.closer_at)
      and not each.pair.open.is_space()
      and not each.pair.close.is_space()
      and if each.padding_at is some(at) { words.has_char_at(text, ' ', at) }
  }
}

// Padding moves with its closer, unless it's before the cut.
spec fn is_moved(each: Supplied, kept: Supplied, cut: Int, growth: Int) -> Bool {
  kept.pair == each.pair
    and kept.opener_at == each.opener_at
    and kept.closer_at == each.closer_at + growth
    and if each.is_padded() and each.closer_at > cut { kept.is_padded() }
}

// Whether the closers from a cut on are all kept, and moved by the same amount.
spec fn keeps_from(earlier: [Supplied], later: [Supplied], cut: Int, growth: Int) -> Bool {
  every each in earlier {
    if each.closer_at >= cut {
      any kept in later { is_moved(each, kept, cut, growth) }
    }
  }
}

spec fn comes_from(kept: Supplied, earlier: [Supplied], cut: Int, growth: Int) -> Bool {
  any each in earlier { each.closer_at >= cut and is_moved(each, kept, cut, growth) }
}

// Whether a pair has just been put around the selection, and ends at a position.
spec fn is_innermost(added: Supplied, selection: Selection, next: Selection, end: Int) -> Bool {
  added.opener_at == selection.start()
    and added.opener_end() == next.start()
    and added.closer_at == next.end()
    and added.closer_end() == end
}

proof fn openers_are_before(closers: [Supplied], text: [u8], start: Int, end: Int) {
  require are_in_text(closers, text) and 0 <= start <= end <= text.size
  require every at in start..end { text[at] is ' ' | '\t' }
  require every each in closers { each.opener_end() <= end }
  claim every each in closers { each.opener_end() <= start }
}

proof fn one_is_next(closers: [Supplied], text: [u8], position: Int) {
  require are_in_text(closers, text)
  claim every a in closers {
    every b in closers {
      if a.is_next(text, position) and b.is_next(text, position) { a.closer_at == b.closer_at }
    }
  }
}

// The closer that is next after a position is the innermost of those beyond it.
proof fn next_is_innermost(
  closers: [Supplied],
  text: [u8],
  selection: Selection,
  position: Int,
  tail: Int,
  outer: Supplied,
) {
  require are_ahead(closers, text, selection, tail) and are_in_text(closers, text)
  require position == selection.end() or any each in closers { each.closer_end() == position }
  require closers.has(outer) and position <= outer.closer_at
  claim any inner in closers {
    follows(inner, text, position, line_of(text, selection))
      and (inner == outer or encloses(outer, inner))
  }

  prove text[outer.closer_at] is not ' ' | '\t' | '\r' | '\n'
}

// Whether closers are removed until the next one's opener isn't part of a marker.
spec fn stops_at_marker(
  syntax: Syntax,
  closers: [Supplied],
  before: Str,
  char: Char,
  end: Int,
  stop: Int,
) -> Bool {
  (stop == end or any each in closers { each.closer_end() == stop })
    and every comment in syntax.comments {
      if plain.marker_start(comment, before, char) is some(at) {
        every each in closers {
          not each.starts_at(stop) or not (at <= each.opener_at < before.size)
        }
      }
    }
}

// The closers that a marker removes end at stop, and the key has taken the closers before the cut.
proof fn rest_may_remain(
  syntax: Syntax,
  closers: [Supplied],
  text: Str,
  selection: Selection,
  char: Char,
  stop: Int,
  cut: Int,
  tail: Int,
) {
  spec start = selection.start()
  spec end = selection.end()

  require syntax.is_valid() and text.is_boundary(start) and end <= stop <= cut
  require are_ahead(closers, text, selection, tail) and are_in_text(closers, text)
  require every each in closers {
    if is_its_turn(syntax, each, char, text, start, end) { each.closer_at < cut }
  }

  require stops_at_marker(syntax, closers, text[..start], char, end, stop)

  claim every each in closers {
    if each.closer_at >= cut {
      is_left_open(syntax, text[..start], char, closers, each.pair, each.opener_at)
    }
  } by {
    next_is_innermost(closers, text, selection, end, tail, each)
    prove every comment in syntax.comments {
      if plain.marker_start(comment, text[..start], char) is some(at) { each.opener_at < at }
    } by {
      plain.marker_is_on_last_line(syntax, comment, text[..start], char)
      next_is_innermost(closers, text, selection, stop, tail, each)
    }
  }
}

// The text from a cut on is kept, so the closers there still lead from each to the next.
proof fn still_leads_on(
  earlier: [Supplied],
  later: [Supplied],
  was: [u8],
  text: [u8],
  cut: Int,
  position: Int,
  limit: Int,
  line: Int,
  next_line: Int,
) {
  spec growth = text.size - was.size

  require 0 <= cut <= position and has_same_tail(text, was, was.size - cut) and line <= next_line
  require keeps_from(earlier, later, cut, growth) and leads_on(earlier, was, position, limit, line)

  claim leads_on(later, text, position + growth, limit + growth, next_line)
}

// The closers are still ahead after an edit that keeps the text from a cut on, and adds no pair but
// one around the selection.
proof fn edit_keeps_closers_ahead(
  earlier: [Supplied],
  later: [Supplied],
  was: [u8],
  text: [u8],
  selection: Selection,
  next: Selection,
  cut: Int,
  tail: Int,
) {
  spec growth = text.size - was.size

  spec line = line_of(was, selection)
  spec next_line = line_of(text, next)

  require are_ahead(earlier, was, selection, tail) and line <= next_line
  require cut == selection.end() or any each in earlier { each.closer_end() == cut }
  require has_same_tail(text, was, was.size - cut) and keeps_from(earlier, later, cut, growth)
  require every kept in later {
    is_innermost(kept, selection, next, cut + growth) or comes_from(kept, earlier, cut, growth)
  }

  require every a in later {
    every b in later { a.closer_at != b.closer_at or a == b }
  }

  require every each in earlier { each.opener_end() <= next.start() }
  require 0 <= next.start() and next.end() <= cut + growth
  require next.end() == cut + growth
    or any kept in later { follows(kept, text, next.end(), next_line) }

  claim are_ahead(later, text, next, tail) and has_same_tail(text, was, tail)

  limit = was.size - tail
  still_leads_on(earlier, later, was, text, cut, cut, limit, line, next_line)
  prove every each in earlier {
    if each.closer_at >= cut {
      leads_on(later, text, each.closer_end() + growth, limit + growth, next_line)
    }
  } by {
    still_leads_on(earlier, later, was, text, cut, each.closer_end(), limit, line, next_line)
  }

  prove every a in later {
    every b in later { a == b or encloses(a, b) or encloses(b, a) }
  }
}
