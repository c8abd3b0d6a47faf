// Edits blocks at random, and compares each Enter, Backspace, space and closing bracket with a slow
// model that follows the words of README.md and NOTES.md.
import autoclose { Key, Layout, Selection }
import random
import unicode
import ../core/languages { javascript }
import ./helpers/editor { Editor }
import ./helpers/model { ending_of, home_line, indentation_of, is_new_line, line_start, lined_up }

// A byte of the text. A supplied closer shares a number with its opener, and so does padding.
data Cell { byte: u8, opens: Int? = none, supplied_for: Int? = none, pads: Int? = none }

// The text on each side of the selection.
data Sides { before: List<Cell>, after: List<Cell> }

fn cells(text: Str) -> List<Cell> { text.bytes.map(byte => Cell { byte }) }

fn text_of(cells: [Cell]) -> Text { cells.map(cell => cell.byte).utf8_lossy() }

fn are_partners(opener: Cell, closer: Cell) -> Bool {
  opener.opens is not none and opener.opens == closer.supplied_for
}

// Whether what is next is some padding, and then the closer of its pair.
fn Sides.is_before_padding(self) -> Bool {
  @after is [space, closer, ..] and space.pads is not none and space.pads == closer.supplied_for
}

// How much white space there is before the next line's first character, if the caret ends its line.
fn Sides.gap_below(self) -> Int? {
  size = try @after.find_where(cell => not cell.byte.is_space())
  if is_new_line(text_of(@after[..size])) { size } else { none }
}

// Whether a byte is the bracket that another would close after it.
fn opens_for(before: [Cell], closer: Cell) -> Bool {
  ending_of(javascript, text_of(before)).bracket_closed_by(Char(closer.byte)) == before.size - 1
}

fn Sides.space(edit self, layout: Layout, has_selection: Bool) {
  if not has_selection
      and @before.last() is some(last)
      and @after.first() is some(next)
      and layout.padded_brackets.has(Char(last.byte))
      and are_partners(last, next)
      and opens_for(@before, next) {
    @after.insert(0, Cell { byte: ' ', pads: last.opens })
  }

  @before.push(Cell { byte: ' ' })
}

fn Sides.close(edit self, layout: Layout, char: Char) {
  text = text_of(@before)
  gap = if @is_before_padding() { 1 } else { @gap_below() else 0 }
  if ending_of(javascript, text).bracket_closed_by(char) is some(opener_at)
      and @after.get(gap) is some(next)
      and are_partners(@before[opener_at], next) {
    @after.remove_range(0, gap + 1)
  }

  line = line_start(text)
  lined = if layout.indents_blocks { lined_up(javascript, text, char) } else { text }
  if lined != text { @before = @before[..line] + cells(lined[line..]) }
  @before.push(Cell { byte: u8(Int(char)) })
}

fn Sides.enter(edit self, layout: Layout) {
  text = text_of(@before)
  ending = ending_of(javascript, text)
  is_like_code = ending.is_in_line_comment or not (ending.is_in_string or ending.is_in_comment)
  goes_by_home = layout.indents_blocks and is_like_code
  home = if goes_by_home { home_line(javascript, text) } else { line_start(text) }
  line =
    cells((if layout.line_break == :crlf { "\r\n" } else { "\n" }) + indentation_of(text[home..]))

  splits = @after.first() is some(next) and opens_for(@before, next)
  is_open = ending.brackets.any(each => each.at >= home and each.closed_at is none)
  @before.extend(line)
  if splits or (goes_by_home and is_open) { @before.push(Cell { byte: '\t' }) }
  if splits { @after = line + @after }
}

fn Sides.backspace(edit self) {
  text = text_of(@before)
  last = @before.last() else return
  if @after.first() is some(next) and are_partners(last, next) {
    _ = @before.pop()
    _ = @after.remove(0)
    return
  }

  if @is_before_padding()
      and @before is [.., opener, space]
      and space.byte == ' '
      and are_partners(opener, @after[1])
      and opens_for(@before[..@before.size - 1], @after[1]) {
    _ = @before.pop()
    _ = @after.remove(0)
    return
  }

  above = text.trim_end().size
  if @gap_below() is some(gap)
      and is_new_line(text[above..])
      and not (last.byte == '\r' and @after[0].byte == '\n')
      and above > 0
      and are_partners(@before[above - 1], @after[gap])
      and opens_for(@before[..above], @after[gap]) {
    @before.truncate(above)
    @after.remove_range(0, gap)
    return
  }

  @before.truncate(unicode.grapheme_start(text, text.size - 1))
}

// Presses a key, and returns the cells after it. Whether any other character adds a pair, keeps the
// selection or steps over a quote isn't in question here, so the model takes that from the editor.
fn pressed(edit editor: Editor, layout: Layout, all: [Cell], key: Key, step: Int) -> List<Cell> {
  (start, end) = (editor.selection.start(), editor.selection.end())
  var sides = Sides { before: all[..start], after: all[end..] }
  editor.press(key)
  match key {
    :enter => sides.enter(layout)
    :backspace => if start == end { sides.backspace() }
    :char(' ') => sides.space(layout, start < end)
    :char(char) if char is ')' | ']' => sides.close(layout, char)
    :char(char) => {
      growth = editor.text.size - sides.before.size - sides.after.size
      sides.before.push(Cell { byte: u8(Int(char)), opens: step })
      if growth == 0 { _ = sides.after.remove(0) }
      if not editor.selection.is_empty() and growth == 1 + end - start {
        sides.after = all[start..end] + sides.after
      } else if growth > 1 {
        closer = Cell { byte: editor.text[end + 1], supplied_for: step }
        sides.after = all[start..end] + [closer] + sides.after
      }
    }
  }

  expect editor.text == text_of(sides.before + sides.after)
  expect editor.selection.start() == sides.before.size
  sides.before + sides.after
}

test "every Enter, Backspace, space and closing bracket does what the model does" (seed: u64) {
  set_time_limit(120s)
  var rng = random.new(seed)
  for (keys, padded) in [
    ("(([))]", ""),
    ("(([))] a\r\n", ""),
    ("(([))]\"`/*\\ ", ""),
    ("(())``  \r\n", ""),
    ("(())/*/* \n", ""),
    ("(()  ", "("),
    ("(([))]   a", "(["),
    ("(([)]\"/*\\    ", "(\")"),
  ] {
    layout = Layout {
      indent: :tab,
      line_break: if rng.below(2) == 0 { :lf } else { :crlf },
      indents_blocks: rng.below(4) > 0,
      padded_brackets: padded.char_list(),
    }

    var editor = Editor.new(javascript, " |", layout), all = cells(" ")
    for step in 0..80 {
      anywhere = rng.below(all.size + 1)
      match rng.below(16) {
        0 => editor.selection = Selection.at(anywhere)
        1 if step % 2 == 0 => editor.selection.anchor = anywhere
        2..=4 => all = pressed(edit editor, layout, all, :backspace, step)
        5..=8 => all = pressed(edit editor, layout, all, :enter, step)
        else =>
          all = pressed(edit editor, layout, all, :char(Char(keys[rng.below(keys.size)])), step)
      }
    }
  }
}
