// Inserts, steps over and removes closing brackets and quotes as someone types.
//
// Make a Session for each text that is being edited, and give it every key. The host keeps the
// text, and makes the edit that comes back. Positions are offsets into the text's UTF-8 bytes.

pub module

// A panic or a hang on a keystroke would take the host's editor with it.
must not panic
must terminate

part session/keys
part promises/keystroke, promises/every_key, promises/pairs, promises/padding, promises/stepping
part promises/markers, promises/remembering, promises/backspace, promises/enter

import unicode
import ./core/blocks
import ./core/edits
import ./core/layout as layouts
import ./core/lines
import ./core/memory { Memory, Supplied }
import ./core/pairing
import ./core/plain
import ./core/reading { Reading }
import ./core/syntax as syntaxes
import ./core/words

pub type Syntax = syntaxes.Syntax
pub type Pair = syntaxes.Pair
pub type PairKind = syntaxes.PairKind
pub type Comment = syntaxes.Comment
pub type BadSyntax = syntaxes.BadSyntax
pub type Layout = layouts.Layout
pub type Indent = layouts.Indent
pub type LineBreak = layouts.LineBreak
pub type Selection = edits.Selection
pub type Edit = edits.Edit
pub type BadRange = edits.BadRange

pub type Key = char(Char) | backspace | enter

// The edit to make, and the selection in the text once it has been made.
pub data Response { change: Edit, selection: Selection }

pub type Session { syntax: Syntax, layout: Layout, memory: Memory }
  claim @syntax.is_valid()
  claim every pub method { identical(@syntax, old @syntax) and @layout == old @layout }

pub fn Session.new(take syntax: Syntax, take layout: Layout = Layout {}) -> Session
    fails BadSyntax {
  claim succeeds == (old syntax).is_valid()
  claim if succeeds {
    identical(result.syntax, old syntax) and result.layout == old layout
  }

  claim if succeeds {
    every position: Int {
      not result.memory.is_supplied(position) and not result.memory.is_padding(position)
    }
  }

  syntax.check()
  Session { syntax, layout, memory: Memory.new() }
}

// Says what a key does, given the text and the selection as they were before it was pressed. If the
// text isn't as the last edit left it, every closer in it is taken to be the writer's own.
pub fn Session.press(edit self, key: Key, text: Str, selection: Selection) -> Response
    fails BadRange {
  claim succeeds == edits.is_range(text, selection.start(), selection.end())
  claim if fails { identical(self, old self) }

  // Each group of promises is spelled out in the file of that name in promises/.
  spec stroke = Keystroke { session: old self, key, text, selection, response: result }

  // Every key
  claim if succeeds { stroke.fits_the_text(@memory) }
  claim if succeeds { stroke.expects_the_edited_text(@memory) }
  claim if succeeds { stroke.leaves_earlier_text_alone() }
  claim if succeeds { stroke.takes_only_what_was_supplied() }
  claim if succeeds { stroke.puts_char_where_typed(@memory) }

  // Pairs
  claim if succeeds { stroke.pairs_only_in_code() }
  claim if succeeds { stroke.never_pairs_an_apostrophe() }
  claim if succeeds { stroke.pairs_when_due() }
  claim if succeeds { stroke.puts_pair_around_selection() }
  claim if succeeds { stroke.keeps_selection_for_opener(@memory) }
  claim if succeeds { stroke.keeps_no_other_selection() }

  // Padding
  claim if succeeds { stroke.pads_exactly_when_due() }
  claim if succeeds { stroke.pads_with_two_spaces_in_code() }
  claim if succeeds { stroke.counts_no_other_space_as_padding(@memory) }

  // Stepping
  claim if succeeds { stroke.steps_exactly_when_due() }

  // Markers
  claim if succeeds { stroke.removes_all_closers_of_marker() }
  claim if succeeds { stroke.removes_only_closers_of_marker() }

  // Remembering
  claim if succeeds { stroke.counts_no_other_closer_as_supplied(@memory) }
  claim if succeeds { stroke.remembers_new_closer(@memory) }
  claim if succeeds { stroke.follows_closers_through_edit(@memory) }
  claim if succeeds { stroke.follows_closers_through_wrap(@memory) }
  claim if succeeds { stroke.invents_no_closer_in_wrap(@memory) }

  // Backspace
  claim if succeeds { stroke.backspace_deletes_what_is_due() }
  claim if succeeds { stroke.backspace_takes_one_ascii_char() }

  // Enter
  claim if succeeds { stroke.enter_starts_indented_line() }
  claim if succeeds { stroke.enter_adds_only_white_space() }

  edits.check_range(text, selection.start(), selection.end())
  @memory.catch_up(text)
  match key {
    :char(char) => @type_char(char, text, selection)
    :backspace => @backspace(text, selection)
    :enter => @enter(text, selection.start(), selection.end())
  }
}

// Tells the session of an edit that didn't come from a key, such as a paste or a completion, so
// that it goes on remembering the closers around it. The text is as it was before the edit.
pub fn Session.note_edit(edit self, text: Str, change: Edit) fails BadRange {
  claim succeeds == edits.is_range(text, change.start, change.end)
  claim if fails { identical(self, old self) }

  // Nothing that the host inserts counts as supplied.
  claim if succeeds {
    every position: Int {
      if @memory.is_supplied(position) {
        change.origin_of(position) is some(origin) and (old self).has_supplied(text, origin)
      }
    }
  }

  // Nor does it count as padding.
  claim if succeeds {
    every position: Int {
      if @memory.is_padding(position) {
        change.origin_of(position) is some(origin) and (old self).has_padding(text, origin)
      }
    }
  }

  // A closer is still remembered, unless the edit replaces it or its opener.
  claim if succeeds {
    every supplied in (old self).closers_in(text) {
      if supplied.survives(change) {
        any kept in @memory.supplied { supplied.becomes(kept, :replace(change)) }
      }
    }
  }

  claim if succeeds { @memory.text.bytes == change.applied_to(text) }

  edits.check_range(text, change.start, change.end)
  @memory.catch_up(text)
  @memory.apply(change)
}

// Makes every closer the writer's own, as when a formula is committed or a file is loaded again.
pub fn Session.forget(edit self) {
  claim every position: Int {
    not @memory.is_supplied(position) and not @memory.is_padding(position)
  }

  @memory = Memory.new()
}
