// Inserts, steps over and removes closing brackets and quotes as someone types.
//
// Make a Session for each text that is being edited, and give it every key. The host keeps the
// text, and makes the edit that comes back. Positions are offsets into the text's UTF-8 bytes.

pub module

// A panic or a hang on a keystroke would take the host's editor with it.
must not panic
must terminate

part session/keys

import unicode
import ./core/blocks
import ./core/edits
import ./core/layout as layouts
import ./core/lines
import ./core/memory { Memory, Supplied }
import ./core/pairing
import ./core/plain
import ./core/reading { Reading }
import ./core/syntax as syntaxes
import ./core/words

pub type Syntax = syntaxes.Syntax
pub type Pair = syntaxes.Pair
pub type PairKind = syntaxes.PairKind
pub type Comment = syntaxes.Comment
pub type BadSyntax = syntaxes.BadSyntax
pub type Layout = layouts.Layout
pub type Indent = layouts.Indent
pub type LineBreak = layouts.LineBreak
pub type Selection = edits.Selection
pub type Edit = edits.Edit
pub type BadRange = edits.BadRange

pub type Key = char(Char) | backspace | enter

// The edit to make, and the selection in the text once it has been made.
pub data Response { change: Edit, selection: Selection }

pub type Session { syntax: Syntax, layout: Layout, memory: Memory }
  claim @syntax.is_valid()
  claim every pub method { identical(@syntax, old @syntax) and @layout == old @layout }

pub fn Session.new(take syntax: Syntax, take layout: Layout = Layout {}) -> Session
    fails BadSyntax {
  claim succeeds == (old syntax).is_valid()
  claim if succeeds {
    identical(result.syntax, old syntax) and result.layout == old layout
  }

  claim if succeeds {
    every position: Int {
      not result.memory.is_supplied(position) and not result.memory.is_padding(position)
    }
  }

  syntax.check()
  Session { syntax, layout, memory: Memory.new() }
}

// Says what a key does, given the text and the selection as they were before it was pressed. If the
// text isn't as the last edit left it, every closer in it is taken to be the writer's own.
pub fn Session.press(edit self, key: Key, text: Str, selection: Selection) -> Response
    fails BadRange {
  spec start = selection.start()
  spec end = selection.end()

  claim succeeds == edits.is_range(text, start, end)
  claim if fails { identical(self, old self) }

  // The host can always make the edit, and then the selection.
  claim if succeeds {
    edits.is_range(text, result.change.start, result.change.end)
      and edits.is_range(@memory.text, result.selection.start(), result.selection.end())
  }

  // Whatever is stepped over, or removed from beyond the selection, is a supplied closer, padding,
  // or the line break and indentation between the selection and a supplied closer.
  claim if succeeds {
    joins_lines = plain.is_new_line(text, end, result.change.end)
      and (old self).has_supplied(text, result.change.end)
    every position in end..result.reach() {
      (old self).has_supplied(text, position)
        or (old self).has_padding(text, position)
        or (joins_lines and position < result.change.end)
    }
  }

  // Only Backspace touches the text before the selection, apart from the indentation that is all
  // there is before a closing bracket.
  claim if succeeds and key != :backspace {
    result.change.start
      == if key is :char(char) and blocks.lines_up(@syntax, @layout, text[..start], char) {
        plain.last_line_start(text[..start])
      } else {
        start
      }
  }

  // Nothing comes to count as supplied, except the closer that this key adds.
  claim if succeeds {
    every position: Int {
      if @memory.is_supplied(position) {
        result.is_new_closer(key, position)
          or (result.origin_of(key, start, position) is some(origin)
            and (old self).has_supplied(text, origin))
      }
    }
  }

  // Nor does anything come to count as padding, except the space that this key adds.
  claim if succeeds {
    every position: Int {
      if @memory.is_padding(position) {
        (result.pads(key) and position == result.selection.caret)
          or (result.origin_of(key, start, position) is some(origin)
            and (old self).has_padding(text, origin))
      }
    }
  }

  // The text that the session expects next is the one that the host will have.
  claim if succeeds { @memory.text.bytes == result.change.applied_to(text) }

  // A character ends up where it was typed, just before the caret or the selection. A closing
  // bracket that starts its line lines up with its opener.
  claim if succeeds and key is :char(char) {
    before = blocks.lined_up(@syntax, @layout, text[..start], char)
    result.selection.start() == before.size + char.utf8_size()
      and @memory.text.bytes[..result.selection.start()] == before + "{char}".bytes
  }

  // A pair goes around the selection, which is kept with its direction, and nothing else changes.
  claim if succeeds and key is :char(char) and result.adds_pair(key) {
    @syntax.pair_opened_by(char) is some(pair)
      and result.change.start == start
      and result.change.end == end
      and result.change.inserted == "{char}{text[start..end]}{pair.close}"
      and result.selection.anchor == selection.anchor + char.utf8_size()
      and result.selection.caret == selection.caret + char.utf8_size()
  }

  // Where an opener may start a pair, the same text stays selected, in the same direction, unless
  // that is just one opening quote.
  claim if succeeds and key is :char(char) and plain.would_open(@syntax, text[..start], char) {
    plain.is_opening_quote(@syntax, text[..end], start)
      or (result.selection.anchor == selection.anchor + char.utf8_size()
        and result.selection.caret == selection.caret + char.utf8_size()
        and @memory.text.bytes[result.selection.start()..result.selection.end()]
          == text.bytes[start..end])
  }

  // No other character leaves anything selected. An opener that does, and adds no pair, just goes
  // in before the selection.
  claim if succeeds and key is :char(char) and not result.selection.is_empty() {
    start < end
      and plain.would_open(@syntax, text[..start], char)
      and not plain.is_opening_quote(@syntax, text[..end], start)
      and (result.adds_pair(key)
        or (result.replaces(start, start) and result.change.inserted == "{char}"))
  }

  // A pair is only added in code, and never for an apostrophe that follows a letter.
  claim if succeeds and key is :char(char) and result.adds_pair(key) {
    plain.would_open(@syntax, text[..start], char)
      and plain.read(@syntax, text[..end]).can_end_wrap(@syntax, char)
  }

  claim if succeeds and key is :char('\'' | '’') and ends_in_letter(text[..start]) {
    not result.adds_pair(key)
  }

  // A space pads just an empty pair of listed brackets in code, whose closer was supplied.
  claim if succeeds {
    result.pads(key)
      == (key == :char(' ') and start == end and any supplied in (old self).closers_in(text) {
        is_due_padding(@syntax, @layout, supplied, text, start)
      })
  }

  // Padding only adds spaces, and never in a comment or a string.
  claim if succeeds and result.pads(key) {
    result.replaces(start, start)
      and result.change.inserted == "  "
      and result.selection == Selection.at(start + 1)
      and plain.read(@syntax, text[..start]).place is :code
  }

  // A key steps over the next closer, bringing it up or removing its padding if need be, exactly
  // when it would close the opener that the closer was supplied for. If it also completes a comment
  // marker, it may replace the closer.
  claim if succeeds and key is :char(char) {
    closers = (old self).closers_in(text)
    if result.steps(key) {
      any supplied in closers {
        is_its_turn(@syntax, supplied, char, text, start, end)
          and supplied.closer_at == result.change.end
          and supplied.closer_end() == result.reach()
      }
    } else {
      (every supplied in closers { not is_its_turn(@syntax, supplied, char, text, start, end) })
        or (plain.completes_marker(@syntax, text[..start], char) and result.change.end > end)
    }
  }

  // An opener in code does wrap a selection, and does get its closer at the end of the text.
  claim if succeeds and key is :char(char) and (start < end or end == text.size) {
    result.adds_pair(key)
      == (plain.would_open(@syntax, text[..start], char)
        and plain.read(@syntax, text[..end]).can_end_wrap(@syntax, char))
  }

  // Apart from the gap before a closer that it steps over, a character replaces or keeps just the
  // selection. It removes closers after that only by completing a marker, and then goes on until
  // the next closer's opener isn't part of that marker.
  claim if succeeds and key is :char(char) {
    closers = (old self).closers_in(text)
    stop = result.end_without_gap(key, end)
    (stop == end
        or (plain.completes_marker(@syntax, text[..start], char)
          and any supplied in closers { supplied.closer_end() == stop }))
      and every comment in @syntax.comments {
        if plain.marker_start(comment, text[..start], char) is some(at) {
          every supplied in closers {
            not supplied.starts_at(stop) or not (at <= supplied.opener_at < start)
          }
        }
      }
  }

  // It removes no closer or padding but those whose openers are part of a marker that it completes.
  claim if succeeds and key is :char(char) {
    every position in end..result.end_without_gap(key, end) {
      any comment in @syntax.comments {
        plain.marker_start(comment, text[..start], char) is some(at)
          and any supplied in (old self).closers_in(text) {
            supplied.covers(position) and at <= supplied.opener_at < start
          }
      }
    }
  }

  // A closer is remembered until it's stepped over, or it or its opener is replaced. So is its
  // padding, unless that is replaced first.
  claim if succeeds and (start == end or not result.adds_pair(key)) {
    result.carries_over(key, (old self).closers_in(text), @memory.supplied)
  }

  // A wrap replaces nothing, so it keeps every one.
  claim if succeeds and result.adds_pair(key) {
    any added in @memory.supplied {
      result.supplies(key, added) and every earlier in (old self).closers_in(text) {
        any kept in @memory.supplied { earlier.becomes(kept, :wrap(added.pair, start, end)) }
      }
    }
  }

  // Apart from its own, it remembers no other.
  claim if succeeds and result.adds_pair(key) {
    every kept in @memory.supplied {
      result.supplies(key, kept) or any added in @memory.supplied {
        result.supplies(key, added) and any earlier in (old self).closers_in(text) {
          earlier.becomes(kept, :wrap(added.pair, start, end))
        }
      }
    }
  }

  // The closer that this key adds is remembered too.
  claim if succeeds and key is :char(char) and result.adds_pair(key) {
    any supplied in @memory.supplied {
      result.supplies(key, supplied) and @syntax.pair_opened_by(char) == supplied.pair
    }
  }

  // Backspace deletes the selection, or else an empty pair that was supplied, or else what
  // padding or a split put inside one, or else one grapheme.
  claim if succeeds and key is :backspace {
    result.change.inserted.is_empty()
      and result.selection == Selection.at(result.change.start)
      and if start < end or start == 0 {
        result.replaces(start, end)
      } else if (old self).empty_pair_at(text, start) is some(pair) {
        result.replaces(start - pair.open.utf8_size(), start + pair.close.utf8_size())
          and text[result.change.start..result.change.end] == "{pair.open}{pair.close}"
      } else if (old self).has_padded_pair_at(text, start) {
        result.replaces(start - 1, start + 1) and text.bytes[start - 1..start + 1] == [' ', ' ']
      } else if (old self).split_pair_at(text, start) is some(supplied) {
        result.replaces(supplied.opener_end(), supplied.closer_at)
      } else {
        result.replaces(unicode.grapheme_start(text, start - 1), start)
      }
  }

  // So it never takes a closer such as the ) of `)a` along with the character after it.
  claim if succeeds and key is :backspace and start == end and start >= 2 {
    if text[start - 2] is ' '..='~' and text[start - 1] is ' '..='~' {
      result.change.start == start - 1
        or every byte in text.bytes[result.change.start..result.change.end] {
          byte is ' ' | '\t' | '\r' | '\n'
        }
    }
  }

  // Enter replaces the selection with a new line, which is one level deeper in a block or a split.
  // A split also puts the closer on a line of its own, which isn't.
  claim if succeeds and key is :enter {
    line = @layout.break_bytes() + blocks.base_indentation(@syntax, @layout, text[..start])
    splits = plain.is_between_brackets(@syntax, text[..start], text[end..])
    is_deeper = splits or blocks.goes_deeper(@syntax, @layout, text[..start])
    caret_line = if is_deeper { line + @layout.level() } else { line }
    result.replaces(start, end)
      and result.change.inserted.bytes == (if splits { caret_line + line } else { caret_line })
      and result.selection.is_empty()
      and result.selection.caret == start + caret_line.size
  }

  // So it only ever adds white space.
  claim if succeeds and key is :enter {
    every byte in result.change.inserted.bytes { byte is ' ' | '\t' | '\r' | '\n' }
  }

  edits.check_range(text, selection.start(), selection.end())
  @memory.catch_up(text)
  match key {
    :char(char) => @type_char(char, text, selection)
    :backspace => @backspace(text, selection)
    :enter => @enter(text, selection.start(), selection.end())
  }
}

// Tells the session of an edit that didn't come from a key, such as a paste or a completion, so
// that it goes on remembering the closers around it. The text is as it was before the edit.
pub fn Session.note_edit(edit self, text: Str, change: Edit) fails BadRange {
  claim succeeds == edits.is_range(text, change.start, change.end)
  claim if fails { identical(self, old self) }

  // Nothing that the host inserts counts as supplied.
  claim if succeeds {
    every position: Int {
      if @memory.is_supplied(position) {
        change.origin_of(position) is some(origin) and (old self).has_supplied(text, origin)
      }
    }
  }

  // Nor does it count as padding.
  claim if succeeds {
    every position: Int {
      if @memory.is_padding(position) {
        change.origin_of(position) is some(origin) and (old self).has_padding(text, origin)
      }
    }
  }

  // A closer is still remembered, unless the edit replaces it or its opener.
  claim if succeeds {
    every supplied in (old self).closers_in(text) {
      if supplied.survives(change) {
        any kept in @memory.supplied { supplied.becomes(kept, :replace(change)) }
      }
    }
  }

  claim if succeeds { @memory.text.bytes == change.applied_to(text) }

  edits.check_range(text, change.start, change.end)
  @memory.catch_up(text)
  @memory.apply(change)
}

// Makes every closer the writer's own, as when a formula is committed or a file is loaded again.
pub fn Session.forget(edit self) {
  claim every position: Int {
    not @memory.is_supplied(position) and not @memory.is_padding(position)
  }

  @memory = Memory.new()
}

// The claims above are written in these terms.

// Whether the session takes a byte of this text for part of a closer that it supplied.
spec fn Session.has_supplied(self, text: Str, position: Int) -> Bool {
  @memory.text == text and @memory.is_supplied(position)
}

// Whether it takes a byte of this text for a space that it added.
spec fn Session.has_padding(self, text: Str, position: Int) -> Bool {
  @memory.text == text and @memory.is_padding(position)
}

internal spec fn Session.language(self) -> Syntax { @syntax }

internal spec fn Session.line_layout(self) -> Layout { @layout }

// The closers that the session takes for its own in this text.
internal spec fn Session.closers_in(self, text: Str) -> [Supplied] {
  if @memory.text == text { @memory.supplied } else { [] }
}

// The supplied pair whose opener is just before the caret and whose closer is just after it.
spec fn Session.empty_pair_at(self, text: Str, caret: Int) -> Pair? {
  @closers_in(text)
    .first_where(each => each.opener_end() == caret and each.closer_at == caret)?.pair
}

// Whether a space at the caret would be in code, and all there is in a pair of listed brackets.
spec fn is_due_padding(
  syntax: Syntax,
  layout: Layout,
  supplied: Supplied,
  text: Str,
  caret: Int,
) -> Bool {
  supplied.is_empty_at(caret)
    and supplied.pair.kind == :bracket
    and layout.padded_brackets.has(supplied.pair.open)
    and supplied.is_open_after(syntax, text[..caret])
    and not plain.completes_marker(syntax, text[..caret], ' ')
}

// Whether a supplied pair in code holds just a space, the caret and its padding.
spec fn Session.has_padded_pair_at(self, text: Str, caret: Int) -> Bool {
  any each in @closers_in(text) {
    each.opener_end() == caret - 1
      and text[caret - 1] == ' '
      and each.padding_at == caret
      and each.closer_at == caret + 1
      and each.is_open_after(@syntax, text[..caret])
  }
}

// The supplied pair of brackets that holds just a line of indentation, which the caret ends.
spec fn Session.split_pair_at(self, text: Str, caret: Int) -> Supplied? {
  @closers_in(text).first_where(each => is_split(@syntax, each, text, caret))
}

spec fn is_split(syntax: Syntax, supplied: Supplied, text: Str, caret: Int) -> Bool {
  opener_end = supplied.opener_end()
  supplied.pair.kind == :bracket
    and plain.is_new_line(text, opener_end, caret)
    and plain.is_new_line(text, caret, supplied.closer_at)
    and not (text[caret - 1] == '\r' and text[caret] == '\n')
    and text.is_boundary(opener_end)
    and text.is_boundary(supplied.closer_at)
    and plain.is_between_brackets(syntax, text[..opener_end], text[supplied.closer_at..])
}

// Whether a character would close the opener of a closer that is next after the selection.
internal spec fn is_its_turn(
  syntax: Syntax,
  supplied: Supplied,
  char: Char,
  text: Str,
  start: Int,
  end: Int,
) -> Bool {
  supplied.is_next(text, end)
    and supplied.pair.close == char
    and plain.read(syntax, text[..start]).opener_closed_by(char) == supplied.opener_at
}

// The position in the old text up to which everything is replaced or left behind the caret.
internal spec fn Response.reach(self) -> Int {
  @change.end + max(0, @selection.end() - (@change.start + @change.inserted.size))
}

spec fn Response.replaces(self, start: Int, end: Int) -> Bool {
  @change.start == start and @change.end == end
}

// Whether anything is inserted after the character that was typed.
spec fn Response.adds_more(self, key: Key) -> Bool {
  key is :char(_) and @selection.start() < @change.start + @change.inserted.size
}

spec fn Response.adds_pair(self, key: Key) -> Bool { @adds_more(key) and key != :char(' ') }

spec fn Response.pads(self, key: Key) -> Bool { @adds_more(key) and key == :char(' ') }

spec fn Response.is_new_closer(self, key: Key, position: Int) -> Bool {
  @adds_pair(key) and @selection.end() <= position < @change.start + @change.inserted.size
}

// Whether this is the pair that the key adds.
spec fn Response.supplies(self, key: Key, supplied: Supplied) -> Bool {
  @adds_pair(key)
    and supplied.opener_at == @change.start
    and supplied.closer_at == @selection.end()
    and supplied.padding_at is none
}

// Whether the caret ends up beyond what is inserted.
spec fn Response.steps(self, key: Key) -> Bool {
  key is :char(_) and @selection.start() > @change.start + @change.inserted.size
}

// Where the edit or the selection that it keeps ends, leaving out the padding or the new line
// before a closer that is stepped over.
internal spec fn Response.end_without_gap(self, key: Key, end: Int) -> Int {
  if @steps(key) { end } else { @reach() }
}

spec fn Response.steps_over(self, key: Key, supplied: Supplied) -> Bool {
  @steps(key) and supplied.closer_at == @change.end
}

// Whether the later closers are the earlier ones that the key left alone, and any that it added.
internal spec fn Response.carries_over(
  self,
  key: Key,
  earlier: [Supplied],
  later: [Supplied],
) -> Bool {
  (every supplied in earlier {
    if supplied.survives(@change) and not @steps_over(key, supplied) {
      any kept in later { @carries(key, supplied, kept) }
    }
  })
    and every kept in later {
      @supplies(key, kept) or any supplied in earlier {
        @carries(key, supplied, kept) and not @steps_over(key, supplied)
      }
    }
}

spec fn Response.carries(self, key: Key, supplied: Supplied, kept: Supplied) -> Bool {
  if @pads(key) {
    supplied.becomes(kept, :pad(@change.start))
  } else {
    supplied.becomes(kept, :replace(@change))
  }
}

// Where a byte of the edited text came from. The edit for a wrap repeats the selected text, which
// is the same text as before.
spec fn Response.origin_of(self, key: Key, start: Int, position: Int) -> Int? {
  if @adds_pair(key) and @selection.start() <= position < @selection.end() {
    return position - @selection.start() + start
  }

  @change.origin_of(position)
}

// Whether the text ends in a letter, which may be stored with any number of separate accents.
spec fn ends_in_letter(text: Str) -> Bool {
  decreases text.size

  // No real text is this long, but a user's project has to be told so to prove the call below.
  if text.size > Size.max_items() { return false }
  char = words.last_char(text) else return false
  unicode.is_letter(char)
    or (plain.is_accent(char) and ends_in_letter(text[..text.size - char.utf8_size()]))
}
