// A formula bar that types its arguments, and shows the text after each key. In an argument, ⌫ is
// Backspace and ⏎ is Enter.
import autoclose { Key, Pair, Selection, Session, Syntax }

const syntax = Syntax {
  pairs: [Pair.bracket('(', ')'), Pair.bracket('[', ']'), Pair.quote('"'), Pair.quote('\'')],
  escape: '\\',
  comments: [:line("//"), :block("/*", "*/")],
}

const sample = `if(a[⌫, ":)", it's)`

table key_for(char: Char) -> Key {
  '⌫'  => :backspace
  '⏎'  => :enter
  else => :char(char)
}

fn show_typing(keys: Str) {
  var session = Session.new(syntax), text = "", selection = Selection.at(0)
  for char in keys.chars {
    response = session.press(key_for(char), text, selection)
    response.change.apply(edit text)
    selection = response.selection

    picture = "{text[..selection.caret]}|{text[selection.caret..]}"
    Console.print("{char}   {picture.replace("\n", "\n    ")}")
  }
}

fn main() {
  lines = Env.args()
  if lines.is_empty() { show_typing(sample) }
  for line in lines { show_typing(line.utf8_lossy()) }
}
