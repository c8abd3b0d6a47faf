// Remembers which closers the package supplied, and follows them as the text changes.
import ./edits { Edit, is_range }
import ./plain
import ./syntax { Pair, Syntax }
import ./words { has_char_at }

// A closer that the package inserted, the opener that it was inserted for, and the space that the
// package added between them, if that is still there.
pub data Supplied { pair: Pair, opener_at: Size, closer_at: Size, padding_at: Size? = none }

pub fn Supplied.opener_end(self) -> Int { @opener_at + @pair.open.utf8_size() }

pub fn Supplied.closer_end(self) -> Int { @closer_at + @pair.close.utf8_size() }

// Whether the padding is at a position, and the closer comes straight after it.
pub fn Supplied.is_padded_at(self, position: Int) -> Bool {
  @padding_at == position and @closer_at - 1 == position
}

// The positions only mean something in one text, so a copy of it is kept beside them.
pub type Memory { pub readonly text: Text = "", pub readonly supplied: List<Supplied> = [] }
  // Each closer really is where it's remembered to be, and so is its opener, somewhere before it.
  claim every supplied in @supplied {
    has_char_at(@text, supplied.pair.close, supplied.closer_at)
      and has_char_at(@text, supplied.pair.open, supplied.opener_at)
      and supplied.opener_end() <= supplied.closer_at
  }

  // Neither can be taken for indentation or a line break.
  claim every supplied in @supplied {
    not supplied.pair.open.is_space() and not supplied.pair.close.is_space()
  }

  // Padding is a space between the two.
  claim every supplied in @supplied {
    if supplied.padding_at is some(at) {
      supplied.opener_end() <= at < supplied.closer_at and has_char_at(@text, ' ', at)
    }
  }

  // A closer was supplied for just one opener.
  claim every a in @supplied {
    every b in @supplied { a.closer_at != b.closer_at or a == b }
  }

pub fn Memory.new() -> Memory { Memory {} }

// Whether a byte of the text is part of a closer that is remembered as supplied.
pub spec fn Memory.is_supplied(self, position: Int) -> Bool {
  any supplied in @supplied {
    supplied.closer_at <= position < supplied.closer_at + supplied.pair.close.utf8_size()
  }
}

// Whether a byte of the text is remembered as padding.
pub spec fn Memory.is_padding(self, position: Int) -> Bool {
  any supplied in @supplied { supplied.padding_at == position }
}

// Forgets every closer if the text isn't the one that was expected. Comparing the two texts could
// only guess at what changed, and a wrong guess would take the writer's closer for one of ours.
pub fn Memory.catch_up(edit self, text: Str) {
  if @text != text { self = Memory { text } }
}

// Returns the pair whose closer is at a position.
pub fn Memory.find_closer(self, position: Int) -> Supplied? {
  claim if result is some(supplied) { supplied.closer_at == position }

  @supplied.first_where(supplied => supplied.closer_at == position)
}

// Returns the pair whose closer is at a position, or comes straight after its own padding there.
pub fn Memory.find_closer_past_padding(self, position: Int) -> Supplied? {
  // Without this claim, `stet add` would warn that the loop in end_of_closers may not end.
  claim if result is some(found) { found.closer_at >= position }
  claim if result is some(found) { @supplied.has(found) }
  claim every each in @supplied { (result == each) == each.starts_at(position) }

  @supplied.first_where(each => each.closer_at == position or each.is_padded_at(position))
}

// Returns the end of the run of supplied closers and their padding that begins at start, counting
// only those whose openers are in a marker.
pub fn Memory.end_of_closers(self, start: Size, marker_start: Size, marker_end: Size) -> Size {
  claim result >= start and every position in start..result {
    any supplied in @supplied {
      supplied.covers(position) and marker_start <= supplied.opener_at < marker_end
    }
  }

  claim result == start or any supplied in @supplied { supplied.closer_end() == result }
  claim every supplied in @supplied {
    not supplied.starts_at(result) or not (marker_start <= supplied.opener_at < marker_end)
  }

  var end = start
  while @find_closer_past_padding(end) is some(supplied)
      and marker_start <= supplied.opener_at < marker_end {
    // With the text's size here, `stet add` would warn that this loop may not end.
    decreases Int.max_value() - end

    end = supplied.closer_end()
  }

  end
}

// Follows an edit. A closer is forgotten if the edit replaces it or its opener.
pub fn Memory.apply(edit self, change: Edit) {
  require is_range(@text, change.start, change.end)
  claim @text.bytes == change.applied_to(old @text)
  claim every position: Int {
    if @is_supplied(position) {
      change.origin_of(position) is some(origin) and (old self).is_supplied(origin)
    }
  }

  claim every position: Int {
    if @is_padding(position) {
      change.origin_of(position) is some(origin) and (old self).is_padding(origin)
    }
  }

  claim every kept in @supplied {
    any earlier in old @supplied { earlier.becomes(kept, :replace(change)) }
  }

  claim every earlier in old @supplied {
    if earlier.survives(change) {
      any kept in @supplied { earlier.becomes(kept, :replace(change)) }
    }
  }

  @supplied = @supplied.filter_map(supplied => supplied.after(change))
  prove every kept in @supplied {
    any earlier in old @supplied { earlier.becomes(kept, :replace(change)) }
  }

  @text.replace_range(change.start, change.end, change.inserted)
}

// Puts a pair around a range, which may be empty, and remembers its closer.
pub fn Memory.add_pair(edit self, pair: Pair, start: Size, end: Size) {
  require is_range(@text, start, end)
  proved require not pair.open.is_space() and not pair.close.is_space()
  spec before = old @text
  spec closer_at = end + pair.open.utf8_size()
  spec closer_end = closer_at + pair.close.utf8_size()
  claim @text.bytes
    == before.bytes[..start]
      + "{pair.open}".bytes
      + before.bytes[start..end]
      + "{pair.close}".bytes
      + before.bytes[end..]

  // Apart from the new closer, only what was supplied before is supplied now.
  claim every position: Int {
    if @is_supplied(position) {
      if position < start {
        (old self).is_supplied(position)
      } else if position < closer_at {
        position >= start + pair.open.utf8_size()
          and (old self).is_supplied(position - pair.open.utf8_size())
      } else {
        position < closer_end or (old self).is_supplied(position - closer_end + end)
      }
    }
  }

  spec added = Supplied { pair, opener_at: start, closer_at }
  claim @supplied.has(added)
  claim every kept in @supplied {
    kept == added or any earlier in old @supplied { earlier.becomes(kept, :wrap(pair, start, end)) }
  }

  claim every earlier in old @supplied {
    any kept in @supplied { earlier.becomes(kept, :wrap(pair, start, end)) }
  }

  @apply(Edit { start: end, end, inserted: "{pair.close}" })
  @apply(Edit { start, end: start, inserted: "{pair.open}" })
  @supplied.push(Supplied { pair, opener_at: start, closer_at: end + pair.open.utf8_size() })
}

// Puts two spaces in an empty pair, and remembers the second as its padding.
pub fn Memory.pad(edit self, position: Size) {
  require @text.is_boundary(position)
  spec change = Edit { start: position, end: position, inserted: "  " }
  proved require any each in @supplied { each.is_empty_at(position) }
  claim @text.bytes == change.applied_to(old @text)
  claim every kept in @supplied {
    any earlier in old @supplied { earlier.becomes(kept, :pad(position)) }
  }

  claim every earlier in old @supplied {
    any kept in @supplied { earlier.becomes(kept, :pad(position)) }
  }

  @apply(Edit { start: position, end: position, inserted: "  " })
  @supplied = @supplied.map(supplied => supplied.with_padding(position + 1))
}

// Forgets one closer, which from now on is the writer's own.
pub fn Memory.hand_over(edit self, position: Int) {
  claim @text == old @text
  claim every kept in @supplied { kept.closer_at != position and (old @supplied).has(kept) }
  claim every earlier in old @supplied { earlier.closer_at == position or @supplied.has(earlier) }

  @supplied.retain(supplied => supplied.closer_at != position)
}

fn Supplied.after(self, change: Edit) -> Supplied? {
  proved require 0 <= change.start <= change.end
  proved require if @padding_at is some(at) { at <= @closer_at }
  proved require @opener_at <= @closer_at and Size.of(@closer_at + change.inserted.size) is not none
  claim if result is some(kept) { @becomes(kept, :replace(change)) } else { not @survives(change) }

  Supplied {
    pair: @pair,
    opener_at: try moved(@opener_at, @opener_end(), change),
    closer_at: try moved(@closer_at, @closer_end(), change),
    padding_at: if @padding_at is some(at) { moved(at, at + 1, change) } else { none },
  }
}

// Takes the space at a position for padding, if this closer is just after it.
fn Supplied.with_padding(self, position: Size) -> Supplied {
  if @closer_at == position + 1 { Supplied { ..self, padding_at: position } } else { self }
}

// Returns where a range starts after an edit, or none if the edit touches its text.
fn moved(start: Size, end: Int, change: Edit) -> Size? {
  proved require 0 <= change.start <= change.end
  proved require Size.of(start + change.inserted.size) is not none

  if end <= change.start { return start }
  if start < change.end { return none }
  start - (change.end - change.start) + change.inserted.size
}

pub spec fn Supplied.is_empty_at(self, position: Int) -> Bool {
  @opener_end() == position and @closer_at == position
}

// Whether a text ends in code, where the closer would close its own opener.
pub spec fn Supplied.is_open_after(self, syntax: Syntax, before: Str) -> Bool {
  state = plain.read(syntax, before)
  state.can_open() and state.opener_closed_by(@pair.close) == @opener_at
}

// Whether the padding is just before the closer.
pub spec fn Supplied.is_padded(self) -> Bool { @padding_at == @closer_at - 1 }

// Whether the closer is at a position, or its padding is and then the closer.
pub spec fn Supplied.starts_at(self, position: Int) -> Bool {
  @closer_at == position or (@is_padded() and @closer_at == position + 1)
}

// Whether a byte is part of the closer, or is padding just before it.
pub spec fn Supplied.covers(self, position: Int) -> Bool {
  @starts_at(position) or @closer_at <= position < @closer_end()
}

// Whether the closer starts at a position, or is a bracket that starts the line after it.
pub spec fn Supplied.is_next(self, text: [u8], position: Int) -> Bool {
  @starts_at(position) or (@pair.kind == :bracket and plain.is_new_line(text, position, @closer_at))
}

// Whether an edit leaves both the opener and the closer alone.
pub spec fn Supplied.survives(self, change: Edit) -> Bool {
  (@opener_end() <= change.start or change.end <= @opener_at)
    and (@closer_end() <= change.start or change.end <= @closer_at)
}

// The three ways in which the text moves under the pairs that are remembered. Padding puts two
// spaces at a position, and a wrap puts a pair around a range, which it leaves alone.
pub spec type Move = replace(Edit) | pad(Int) | wrap(Pair, Int, Int)

// Where a byte is after a move that leaves it in the text.
spec fn Move.destination_of(self, position: Int) -> Int {
  match self {
    :replace(change) =>
      position + shift(position, change.start, change.inserted.size - (change.end - change.start))
    :pad(at) => position + shift(position, at, 2)
    :wrap(pair, start, end) => position
      + shift(position, start, pair.open.utf8_size())
      + shift(position, end, pair.close.utf8_size())
  }
}

// How far a byte goes when the text grows at some place.
spec fn shift(position: Int, at: Int, growth: Int) -> Int {
  if position < at { 0 } else { growth }
}

// Whether the other is this same pair after a move.
pub spec fn Supplied.becomes(self, other: Supplied, move: Move) -> Bool {
  (if move is :replace(change) { @survives(change) })
    and other.pair == @pair
    and other.opener_at == move.destination_of(@opener_at)
    and other.closer_at == move.destination_of(@closer_at)
    and if @padding_after(move) is some(at) {
      other.padding_at == at
    } else {
      other.padding_at is none
    }
}

// A pair keeps its padding unless that is replaced. The pair that is padded gets the second space.
spec fn Supplied.padding_after(self, move: Move) -> Int? {
  if move is :pad(caret) and @closer_at == caret { return caret + 1 }
  at = try @padding_at
  if move is :replace(change) and change.start <= at < change.end { return none }
  move.destination_of(at)
}
