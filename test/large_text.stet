// Types at the start, in the middle and at the end of a text of ten megabytes, over all of it,
// and after a comment or a string that holds it.
import autoclose { Key, Layout, Pair, Selection, Session, Syntax }

const syntax = Syntax {
  pairs: [
    Pair.bracket('(', ')'),
    Pair.bracket('[', ']'),
    Pair.bracket('{', '}'),
    Pair.quote('"'),
    Pair.quote('\''),
    Pair.multiline_quote('`'),
  ],
  escape: '\\',
  comments: [:line("//"), :block("/*", "*/")],
  raw_quotes: ['`'],
}

const filler = "\n  if (totals[index] > limit) \{ report(\"too large :(\", index) } // it's rare\n"
const line_count = 130_000
const line = `f(a["b)"], 'c')`

// Here ⌫ is Backspace, and a line break is Enter.
const block_keys = "f(\n⌫\na[\nb]\n)"
const block = "f(\n    a[\n        b]\n)"

const padded_keys = "[ ⌫ a, [ b ]]"
const padded = "[ a, [ b ]]"

table key_for(char: Char) -> Key {
  '⌫'  => :backspace
  '\n' => :enter
  else => :char(char)
}

data WrongText { caret: Int }

fn type_after(lines_before: Int, keys: Str, typed: Str, layout: Layout = Layout {}) {
  before = filler.repeat(lines_before)
  after = filler.repeat(line_count - lines_before)
  var session = Session.new(syntax, layout)
  var text = before + after, selection = Selection.at(before.size)

  started = Clock.monotonic()
  for char in keys.chars {
    response = session.press(key_for(char), text, selection)
    response.change.apply(edit text)
    selection = response.selection
  }

  Console.print("{(Clock.monotonic() - started) / keys.char_count()} a key, at byte {before.size}")
  if text != before + typed + after { fail WrongText { caret: before.size } }
}

// Presses one key in a text that ends with its selection, which may be empty.
fn press_at_end(key: Key, text: Str, anchor: Int, expected: Str) {
  var session = Session.new(syntax), edited = copy text
  started = Clock.monotonic()
  response = session.press(key, text, Selection { anchor, caret: text.size })
  Console.print("{Clock.monotonic() - started} for {key}, from byte {anchor} to {text.size}")
  response.change.apply(edit edited)
  if edited != expected { fail WrongText { caret: text.size } }
}

fn main() {
  for lines_before in [0, line_count / 2, line_count] {
    type_after(lines_before, line, line)
    type_after(lines_before, block_keys, block)
    type_after(lines_before, padded_keys, padded, Layout { padded_brackets: ['['] })
  }

  code = filler.repeat(line_count)
  press_at_end(:char('('), "{code}// a", 0, "({code}// a")
  press_at_end(:char('`'), "{code}\\", 0, "`{code}\\`")
  for text in ["\t/*{code}*/", "\t`{code}\\`"] {
    press_at_end(:enter, text, text.size, "{text}\n\t")
  }
}
