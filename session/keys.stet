// What each key does to the text and to the closers that are remembered.
part of autoclose

// Finishing a comment marker is tried first, since a marker wins over a delimiter, and its last
// character may be one. The rest can't overlap: a space is no delimiter, and a key that closes
// something opens nothing. So opening is left for last, as it can take the most reading.
fn Session.type_char(edit self, char: Char, text: Str, selection: Selection) -> Response {
  proved require @is_editing(text, selection.start(), selection.end())

  // Without these claims, those of press need a longer search than `stet add` makes.
  spec stroke = Keystroke { session: old self, key: :char(char), text, selection, response: result }
  claim stroke.counts_no_other_closer_as_supplied(@memory)
  claim stroke.follows_closers_through_edit(@memory)

  start = selection.start()
  end = selection.end()
  proof blocks.only_closes(@syntax, @layout, text[..start], char)

  closers_end = @end_of_marker_closers(char, text, start, end)
  if closers_end > end { return @replace(start, closers_end, "{char}") }

  if char == ' ' and selection.is_empty() and @wants_padding(text, start) { return @pad(start) }

  if @closer_to_step_over(char, text, start, end) is some(closer_at) {
    return @step_over(char, text, start, closer_at)
  }

  match pairing.effect_of(@syntax, text, start, end, char) {
    :wraps(pair) => @surround(pair, text, selection)
    :goes_before => @put_before(char, selection)
    :replaces => @put_in(char, text, start, end)
  }
}

// The * of (* turns a bracket into a comment marker, so its closer would be left over. Returns
// where such closers end after the selection, or the selection's own end if there are none.
fn Session.end_of_marker_closers(self, char: Char, text: Str, start: Size, end: Size) -> Size {
  proved require @is_editing(text, start, end)

  marker_start = @syntax.marker_completed_by(text[..start], char) else return end
  @memory.end_of_closers(end, marker_start, start)
}

// Whether a space that is typed at the caret gets another after it.
fn Session.wants_padding(self, text: Str, caret: Size) -> Bool {
  proved require @is_editing(text, caret, caret)
  claim result
    == any each in @memory.supplied { is_due_padding(@syntax, @layout, each, text, caret) }

  supplied = @memory.find_closer(caret) else return false
  supplied.opener_end() == caret
    and supplied.pair.kind == :bracket
    and @layout.padded_brackets.has(supplied.pair.open)
    and @syntax.marker_completed_by(text[..caret], ' ') is none
    and @is_open_in_code(supplied, text[..caret])
}

// Whether a text ends in code, where a supplied closer would close its own opener.
fn Session.is_open_in_code(self, supplied: Supplied, before: Str) -> Bool {
  claim result == supplied.is_open_after(@syntax, before)

  reading = Reading.of(@syntax, before)
  reading.can_open() and reading.opener_closed_by(supplied.pair.close) == supplied.opener_at
}

// The next closer is stepped over only if the key would close the very opener that it was supplied
// for. Otherwise the writer means another one, or a character of a string or a comment.
fn Session.closer_to_step_over(self, char: Char, text: Str, start: Size, end: Size) -> Size? {
  proved require @is_editing(text, start, end)
  claim if result is some(at) {
    end <= at and words.has_char_at(text, char, at) and any supplied in @memory.supplied {
      supplied.closer_at == at and is_its_turn(@syntax, supplied, char, text, start, end)
    }
  } else {
    every supplied in @memory.supplied {
      not is_its_turn(@syntax, supplied, char, text, start, end)
    }
  }

  claim result is none or not plain.would_open(@syntax, text[..start], char) by {
    plain.closes_only_brackets(@syntax, text[..start], char)
  }

  supplied = @memory.find_closer_past_padding(end) else try @bracket_below(text, end)
  is_closed = supplied.pair.close == char
    and Reading.of(@syntax, text[..start]).opener_closed_by(char) == supplied.opener_at
  if is_closed { supplied.closer_at } else { none }
}

// If a line ends at a position, returns the supplied bracket that the next line starts with.
fn Session.bracket_below(self, text: Str, position: Size) -> Supplied? {
  proved require @memory.text == text
  claim if result is some(found) { @memory.supplied.has(found) }
  claim every each in @memory.supplied {
    (result == each)
      == (each.pair.kind == :bracket and plain.is_new_line(text, position, each.closer_at))
  }

  supplied = try @memory.find_closer(try lines.past_new_line(text, position))
  if supplied.pair.kind == :bracket { supplied } else { none }
}

fn Session.backspace(edit self, text: Str, selection: Selection) -> Response {
  proved require @is_editing(text, selection.start(), selection.end())

  caret = selection.caret
  if not selection.is_empty() or caret == 0 {
    return @replace(selection.start(), selection.end(), "")
  }

  if @memory.find_closer(caret) is some(supplied) and supplied.opener_end() == caret {
    return @replace(supplied.opener_at, supplied.closer_end(), "")
  }

  if @is_in_padded_pair(text, caret) { return @replace(caret - 1, caret + 1, "") }

  if @bracket_below(text, caret) is some(supplied) and @is_split_at(supplied, text, caret) {
    return @replace(supplied.opener_end(), supplied.closer_at, "")
  }

  @replace(unicode.grapheme_start(text, caret - 1), caret, "")
}

// Whether the caret is in code, in a pair that holds just a space before it and padding after it.
fn Session.is_in_padded_pair(self, text: Str, caret: Size) -> Bool {
  proved require @is_editing(text, caret, caret)
  claim result == @has_padded_pair_at(text, caret)

  supplied = @memory.find_closer_past_padding(caret) else return false
  supplied.is_padded_at(caret)
    and supplied.opener_end() == caret - 1
    and text[caret - 1] == ' '
    and @is_open_in_code(supplied, text[..caret])
}

// Whether only a line break and indentation lie between the caret and an opener that is still in
// code.
fn Session.is_split_at(self, supplied: Supplied, text: Str, caret: Size) -> Bool {
  proved require @memory.text == text and @memory.supplied.has(supplied)
  proved require supplied.pair.kind == :bracket
    and plain.is_new_line(text, caret, supplied.closer_at)
  claim result == is_split(@syntax, supplied, text, caret)

  opener_end = supplied.opener_end()
  lines.past_new_line(text, opener_end) == caret
    and pairing.is_between_brackets(@syntax, text[..opener_end], text[supplied.closer_at..])
}

fn Session.enter(edit self, text: Str, start: Size, end: Size) -> Response {
  proved require @is_editing(text, start, end)

  margin = blocks.margin_after(@syntax, @layout, text[..start])
  new_line = @layout.new_line(margin.indentation)
  inner_line = new_line + @layout.one_level()
  if not pairing.is_between_brackets(@syntax, text[..start], text[end..]) {
    return @replace(start, end, if margin.is_deeper { inner_line } else { new_line })
  }

  response = @replace(start, end, inner_line + new_line)
  Response { ..response, selection: Selection.at(start + inner_line.size) }
}

// Puts a character in place of the selection. If it's a closing bracket, it may line up.
fn Session.put_in(edit self, char: Char, text: Str, start: Size, end: Size) -> Response {
  proved require @is_editing(text, start, end)

  lead = blocks.alignment(@syntax, @layout, text[..start], char)
  @replace(lead.start, end, "{lead.indentation}{char}")
}

// Removes everything from the selection's start up to a supplied closer, which may line up, and
// leaves the caret after that closer.
fn Session.step_over(edit self, closer: Char, text: Str, start: Size, closer_at: Size) -> Response {
  proved require @is_editing(text, start, closer_at) and words.has_char_at(text, closer, closer_at)

  lead = blocks.alignment(@syntax, @layout, text[..start], closer)
  @memory.hand_over(closer_at)
  response = @replace(lead.start, closer_at, lead.indentation)
  Response { ..response, selection: Selection.at(response.selection.caret + closer.utf8_size()) }
}

// Puts a pair around a selection, which may be empty, and leaves the same text selected.
fn Session.surround(edit self, pair: Pair, text: Str, selection: Selection) -> Response {
  proved require @is_editing(text, selection.start(), selection.end())
  proved require not pair.open.is_space() and not pair.close.is_space()

  start = selection.start()
  end = selection.end()
  @memory.add_pair(pair, start, end)
  Response {
    change: Edit { start, end, inserted: "{pair.open}{text[start..end]}{pair.close}" },
    selection: pushed_by(pair.open, selection),
  }
}

// Puts an opener before a selection, with no closer, and leaves the same text selected.
fn Session.put_before(edit self, opener: Char, selection: Selection) -> Response {
  proved require edits.is_range(@memory.text, selection.start(), selection.end())

  response = @replace(selection.start(), selection.start(), "{opener}")
  Response { ..response, selection: pushed_by(opener, selection) }
}

// The same text, selected in the same direction, once an opener has gone in before it.
fn pushed_by(opener: Char, selection: Selection) -> Selection {
  proved require Size.of(selection.end()) is not none

  shift = opener.utf8_size()
  Selection { anchor: selection.anchor + shift, caret: selection.caret + shift }
}

// Puts two spaces in an empty pair, and leaves the caret between them.
fn Session.pad(edit self, caret: Size) -> Response {
  proved require any each in @memory.supplied { each.is_empty_at(caret) }

  @memory.pad(caret)
  Response {
    change: Edit { start: caret, end: caret, inserted: "  " },
    selection: Selection.at(caret + 1),
  }
}

// Replaces a range, and leaves the caret after the new text.
fn Session.replace(edit self, start: Size, end: Size, take inserted: Text) -> Response {
  proved require edits.is_range(@memory.text, start, end)

  change = Edit { start, end, inserted }
  @memory.apply(change)
  Response { selection: Selection.at(start + change.inserted.size), change }
}

// Whether the session has caught up with this text, and the range fits it.
spec fn Session.is_editing(self, text: Str, start: Int, end: Int) -> Bool {
  @memory.text == text and edits.is_range(text, start, end)
}
