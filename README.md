# autoclose
Closes brackets and quotes as someone types in a formula bar or an editor. It remembers which closers it supplied, so it never swallows one that the writer typed.

Add it to a Stet project with `stet add DIR editing/autoclose`, where DIR is this folder.

```stet
import editing/autoclose { Pair, Selection, Session, Syntax }

fn main() {
  var session = Session.new(Syntax {
    pairs: [Pair.bracket('(', ')'), Pair.quote('"'), Pair.quote('\'')],
    escape: '\\',
    comments: [:line("//"), :block("/*", "*/")],
  })

  var text = "", selection = Selection.at(0)
  for char in `len("a)"`.chars {
    response = session.press(:char(char), text, selection)
    response.change.apply(edit text)
    selection = response.selection
  }

  Console.print("{text[..selection.caret]}|{text[selection.caret..]}")  // len("a)"|)
}
```

demo/main.stet is a program that shows the text after each key of its arguments.

## What a key does
Here `|` is the caret.

| Before | Key | After | |
|-|-|-|-|
| `f\|` | `(` | `f(\|)` | An opener gets a closer. |
| `f(a\|)` | `)` | `f(a)\|` | A supplied closer is stepped over. If the writer typed that one, the key adds another. |
| `f(\|)` | Backspace | `f\|` | A supplied closer goes with its opener. |
| `f\| a)` | `(` | `f(\| a)` | The text already has a spare closer. |
| `don\|` | `'` | `don'\|` | An apostrophe isn't a quote. |
| `"a \|"` | `(` | `"a (\|"` | No pair is added in a string or a comment. |
| `a`, selected | `(` | `(a)` | The selection is wrapped, and stays selected. |
| `f(\|)` | Enter | three lines | The caret is on the middle one, which is indented. |

NOTES.md has the finer rules.

## Calls
Make one Session for each text. Positions are offsets into the text's UTF-8 bytes.

| Call | What it does |
|-|-|
| `Session.new(syntax, layout)` | Fails with `BadSyntax` if a delimiter is white space or has two meanings, or a comment marker is empty or has a line break. The layout is optional, and is four spaces and LF unless you pass, say, `Layout { indent: :tab, line_break: :crlf }`. |
| `press(key, text, selection)` | Takes `:char(c)`, `:backspace` or `:enter`, and returns the `change` to make and the `selection` after it. Fails with `BadRange` if the selection is outside the text or splits a character. |
| `note_edit(text, change)` | Reports any other edit, such as a paste, Delete, an undo or a completion, with the text as it was before. |
| `forget()` | Makes every closer the writer's own. |

If the text changes and the session isn't told, it forgets its closers. It can't notice a change that leaves the same text, such as pasting `)` over `)`, so report those. Moving the caret needs no call.

| In a `Syntax` | What it holds |
|-|-|
| `pairs` | `Pair.bracket('(', ')')`, `Pair.quote('"')`, `Pair.multiline_quote(mark)`, or `Pair { open: '“', close: '”', kind: :quote }`. Each delimiter is one character. List Python's `"""` as a block comment. |
| `escape` | A character such as `\`. Leave it out where a quote is escaped by doubling it, as in a spreadsheet. |
| `comments` | `:line("//")`, `:block("/*", "*/")` or `:nested("(*", "*)")`. |
| `string_prefixes` | Words after which `'` starts a string, such as `["f", "r", "b"]` for Python. |

A session keeps a copy of the text, and a delimiter key reads the text from its start, which takes about 3 ms for each megabyte.

## What's proved
These hold for any syntax, text, selection and key.
- Whatever a key steps over, or removes from after the selection, is a closer that the package inserted. Nothing else ever counts as one, whether it was typed, pasted or there already. This relies on the host to report a change that leaves the same text.
- A typed character ends up where it was typed. Only Backspace touches the text before the selection.
- A pair goes around the selection, which is kept whole, and no other text changes.
- No pair is added for an apostrophe that follows a letter.
- No pair is added where the package finds a comment or a string. Finding them is only tested.
- A key or an edit is refused exactly when its range doesn't fit the text, and then the session is unchanged.

## What's only tested
- Typing a balanced line key by key produces exactly that line. This is tried on every line of up to six keys from the meaningful characters of five syntaxes, on longer generated lines, and with generated comment markers.
- Strings and comments are found correctly, by examples and against a plain reading of the text.
- Closers do get added, stepped over and removed when they should, and a spare closer is noticed.
- Backspace deletes the right text before the caret, and Enter inserts the right lines.
- No call panics. Ranges and sums inside the package are checked at run time.
