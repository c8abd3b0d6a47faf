# autoclose
Closes brackets and quotes as someone types in a formula bar or an editor. It remembers which closers it supplied, so it never swallows one that the writer typed.

Add it to a Stet project with `stet add DIR editing/autoclose`, where DIR is this folder.

```stet
import editing/autoclose { Pair, Selection, Session, Syntax }

fn main() {
  var session = Session.new(Syntax {
    pairs: [Pair.bracket('(', ')'), Pair.quote('"'), Pair.quote('\'')],
    escape: '\\',
    comments: [:line("//"), :block("/*", "*/")],
  })

  var text = "", selection = Selection.at(0)
  for char in `len("a)"`.chars {
    response = session.press(:char(char), text, selection)
    response.change.apply(edit text)
    selection = response.selection
  }

  Console.print("{text[..selection.caret]}|{text[selection.caret..]}")  // len("a)"|)
}
```

demo/main.stet is a program that shows the text after each key of its arguments.

## What a key does
Here `|` is the caret.

| Before | Key | After | |
|-|-|-|-|
| `f\|` | `(` | `f(\|)` | An opener gets a closer. |
| `f(a\|)` | `)` | `f(a)\|` | A supplied closer is stepped over. If the writer typed that one, the key adds another. |
| `f(\|)` | Backspace | `f\|` | A supplied closer goes with its opener. |
| `f\| a)` | `(` | `f(\| a)` | The text already has a spare closer. |
| `=\|$A$1` | `(` | `=(\|$A$1` | No closer goes just before a word, another opener or one of `$ @ # - ! ~`. |
| `don\|` | `'` | `don'\|` | An apostrophe isn't a quote. |
| `"a \|"` | `(` | `"a (\|"` | No pair is added in a string or a comment. |
| `a`, selected | `(` | `(a)` | The selection is wrapped, and stays selected. |
| `a // b`, selected | `(` | `(a // b` | A selection that ends in a comment, in a string or with an escape gets only the opener, and stays selected. |
| The first `"` of `"a"`, selected | `'` | `'\|a"` | Just one opening quote is replaced. |
| `f(\|)` | Enter | three lines | The caret is on the middle one, which is indented. |

A block is typed to its end like any line. Here `⏎` is a line break, and `·` is a space of indentation.

| Before | Key | After | |
|-|-|-|-|
| `f(a,\|)` | Enter | `f(a,⏎····\|)` | A bracket that is left open makes the next line one level deeper. |
| `f(a,⏎····b);\|` | Enter | `f(a,⏎····b);⏎\|` | Once it's closed, lines go back to the indentation of the one where it was opened. |
| `/**⏎·*/\|` | Enter | `/**⏎·*/⏎\|` | Code never takes its indentation from a line that starts inside a block comment or a string. |
| `[⏎····1\|⏎]` | `]` | `[⏎····1]\|` | A supplied closer is brought up from the next line. |
| `{⏎····a⏎····\|⏎}` | `}` | `{⏎····a⏎}\|` | A closer that starts its line lines up with its block. This one was supplied, so it is brought up too. |
| `{⏎····\|⏎}` | Backspace | `{\|}` | A split is taken back, if its closer was supplied. |

If your style puts a space inside each bracket, list the opening brackets in the layout, as in `Layout { padded_brackets: ['{', '['] }`. None is listed unless you do. Here `·` is a space, and the one that the package adds is the pair's *padding*.

| Before | Key | After | |
|-|-|-|-|
| `{\|}` | Space | `{·\|·}` | An empty pair in code is padded, if its closer was supplied. |
| `{·\|·}` | Backspace | `{\|}` | Both spaces are taken back. |
| `{·a·\|·}` | `}` | `{·a·}\|` | The closer takes the padding away, so the line is just what was typed. |
| `{·a\|·}` | `}` | `{·a}\|` | That holds if no space was typed before it, too. To keep the padding, move past it. |

If one kind of string has no escapes, list its opening quote in the syntax, as in ``raw_quotes: ['`']``. No quote is raw unless you do. Here the backtick is.
- In a raw string the escape character is an ordinary one, even before a line break. So typing ``s = `\` `` gives just that, and the code below it gets pairs.
- A raw quote wraps a selection that ends in code with an escape. A backtick over `C:\dir\` gives `` `C:\dir\` ``.
- In code, an escape still takes the meaning from a raw quote, so `` \` `` starts no string.

NOTES.md has the finer rules, and says what a *home line* is.

## Calls
Make one Session for each text. Positions are offsets into the text's UTF-8 bytes.

| Call | What it does |
|-|-|
| `Session.new(syntax, layout)` | Fails with `BadSyntax` if a delimiter is white space or has two meanings, or a comment marker is empty or has a line break. The layout is optional, and is four spaces and LF unless you pass, say, `Layout { indent: :tab, line_break: :crlf }`. With `indents_blocks: false`, Enter keeps the line's indentation except in a split, and a closer changes none. `padded_brackets` lists the brackets to pad, and ignores any other character. |
| `press(key, text, selection)` | Takes `:char(c)`, `:backspace` or `:enter`, and returns the `change` to make and the `selection` after it. Fails with `BadRange` if the selection is outside the text or splits a character. |
| `note_edit(text, change)` | Reports any other edit, such as a paste, Delete, an undo or a completion, with the text as it was before. |
| `forget()` | Makes every closer the writer's own. |

If the text changes and the session isn't told, it forgets its closers. It can't notice a change that leaves the same text, such as pasting `)` over `)`, so report those. Moving the caret needs no call.

| In a `Syntax` | What it holds |
|-|-|
| `pairs` | `Pair.bracket('(', ')')`, `Pair.quote('"')`, `Pair.multiline_quote(mark)`, or `Pair { open: '“', close: '”', kind: :quote }`. Each delimiter is one character. |
| `escape` | A character such as `\`. Leave it out where a quote is escaped by doubling it, as in a spreadsheet. |
| `comments` | `:line("//")`, `:block("/*", "*/")` or `:nested("(*", "*)")`. |
| `string_prefixes` | Words after which `'` starts a string, such as Python's `f`. Without them, typing `f'{x}'` leaves an extra `'`. |
| `raw_quotes` | The opening quotes, multiline or not, of strings that have no escapes, such as Go's backtick or the shell's `'`. Any other character is ignored, so a bracket is never raw. |

Here is a whole syntax for Python. A delimiter is one character, so both kinds of triple quote are listed as block comments. No quote is raw, since a backslash keeps a quote from ending even an `r` string.

```stet
const python = Syntax {
  pairs: [
    Pair.bracket('(', ')'),
    Pair.bracket('[', ']'),
    Pair.bracket('{', '}'),
    Pair.quote('"'),
    Pair.quote('\''),
  ],
  escape: '\\',
  comments: [:line("#"), :block(`"""`, `"""`), :block("'''", "'''")],
  string_prefixes: [
    "r", "u", "b", "f", "t", "R", "U", "B", "F", "T",
    "br", "bR", "Br", "BR", "rb", "rB", "Rb", "RB",
    "fr", "fR", "Fr", "FR", "rf", "rF", "Rf", "RF",
    "tr", "tR", "Tr", "TR", "rt", "rT", "Rt", "RT",
  ],
}
```

A session keeps a copy of the text, and a delimiter key reads the text from its start, which takes about 3 ms for each megabyte of code, and 10 for Japanese prose. So does Enter if blocks are indented, and so does a space that pads a pair, or a Backspace that takes padding or a split back. An opener over a selection, splitting a pair or lining a closer up can read it twice.

## Limits
Only an opener in code keeps a selection. Other keys replace it, and that includes these.
- **An opener inside a string or a comment.** `(` over the `b` of `"a b c"` gives `"a ( c"`. The same goes for an opener that is escaped, is an apostrophe or finishes a comment marker.
- **The second quote of `"""` or `**`.** The first wraps the selection, and the second closes that string, so `""` over `a` gives `""`.

An operand is only recognized if it starts with a word, an opener or one of `$ @ # - ! ~`. Others still get a closer in front of them, so `ABS(` typed before `.5` gives `ABS().5`.

One spare closer turns its pair off in the text above it. Above a shell script's `case $x in a) ;; esac`, a `(` gets no closer, though a `[` still does.

A string that is nested in an interpolation can be read as code, and so get pairs. The inner string's first quote seems to end the outer one, so `(` gets a closer after the `x` of `` `${a ? `x y` : b}` ``.

Enter has three limits.
- **It indents the contents of a multiline string.** The new line keeps the indentation of the one above, and that becomes part of the string.
- **A block that opens on a continuation line is a level too deep.** After `if a &&⏎····b {`, the block is indented from the line of the `b`. It comes out right if the condition is in parentheses.
- **After a lone CR, it can add no line.** If the layout's line break is LF, the two join into one CRLF.

These can leave an extra bracket or quote, which the writer has to delete.
- **Code that a syntax can't describe.** The `//` of `url(http://x)` starts a comment, so a `)` is left over. The `'` of Rust's `&'a T` starts a string, and so does the `"` of the regular expression `/"/`.
- **An apostrophe after punctuation, or an inch mark.** Each is taken for an opening quote, so `U.S.'s` and `27" wide` get a partner.
- **Python's triple quotes.** Listed as a comment, such a string ends at an escaped `\"""` or `\'''`, so a pair can be added in the rest of it.
- **A `'` after a letter.** It's an apostrophe unless the word is in `string_prefixes`, so the second `'` of `f'{x}'` or of `f''(x)` opens a string.
- **An apostrophe inside single quotes.** It ends the string, so the last `'` of `'it's fine.'` opens another.
- **A `‘` inside a word.** Where `‘` opens a quote, `Hawai‘i` gets a `’`.
- **A raw string that has lost its opening quote.** Its text is then code, where an escape hides the closing quote. So a backtick that is typed back in front of `` \` `` gets a partner.
- **A quote that is typed back before a comment marker.** A quote after `//` is never taken for a spare one, so a `"` that is typed back in front of `//x"` gets a partner. The same happens when a string such as `"/to?url=http://x"` is split by typing `" + a + "`.

## What's proved
These hold for any accepted syntax and layout, and any text. Code, strings and comments are what your syntax makes them. So if `#` starts a comment, the shell's `${#a}` isn't balanced, and typing it leaves an extra `}`.

**The writer's closers**
- After the caret or the selection, a key only ever steps over or removes a closer that the package supplied, padding that it added, or the line break and indentation just before such a closer.
- Nothing else ever counts as a supplied closer or as padding, whether it was typed, pasted or there already. This relies on the host to report a change that leaves the same text.
- Unless it's selected, a closer is removed by a typed character only when that finishes a comment marker that its opener is part of, as the `*` of `(*` does. The closer's padding goes with it.
- Backspace deletes the selection. With none, it deletes the first of these that is at the caret: an empty pair whose closer was supplied, the two spaces of an empty padded pair in code, the white space of a split whose closer was supplied, or one grapheme. Finding the grapheme is left to Stet's `unicode` package.

**Supplied closers**
- A key steps over a supplied closer just after the caret or the selection exactly when it would close the opener that the closer was supplied for. The same goes for a bracket with only its padding, or only a line break and indentation, in between, and that white space is removed. If the key also finishes a comment marker, it may replace the closer instead.
- A supplied closer is remembered through keys and reported edits, until it's stepped over or brought up, or it or its opener is replaced. So is its padding, unless that is replaced first.

**Balanced text**

Text is balanced if it closes each bracket and string that it opens, in the right order, and has no stray closing bracket. It's read after the text before it, so `"b"` isn't balanced after `"a `. These proofs cover typing into a new session, with no Backspace, caret move or other edit along the way.
- Typing a balanced line key by key produces exactly that line, whatever text is before it, after it or selected in its place. If blocks are indented, this leaves out a line that starts by closing a bracket, such as `} else {}`, since its indentation may change.
- If you type any characters and Enters at a caret, the text before the caret is the old text and then those keys, apart from indentation. That includes the indentation of lines inside a multiline string.
- If you typed those at the end of a line, and they're balanced as they came out, the text after the caret is just what was there before. So no closer is left over.

**Pairs**
- No pair is added in a comment or a string, raw or not, or for an opener that is escaped.
- No pair is added for a `'` or a `’` that follows a letter, even one that is stored with separate accents.
- An opener in code wraps a selection, and gets its closer at the end of the text, unless it's escaped, is an apostrophe or finishes a comment marker. If the selection ends in a comment, in a string or, like `C:\dir\`, with an escape, that opener goes before it with no closer, unless the selection is just one opening quote. Then the opener replaces it, as any other character does. A raw quote does wrap a selection that ends in code with an escape.
- An opener that wraps a selection or goes before it keeps it whole, selected and in the same direction, and changes no other text.
- A space pads a pair exactly when nothing is selected and the caret is in code between a listed bracket and the closer supplied for it, with nothing else between them, unless the space finishes a comment marker. The edit is then just two spaces, with the caret between them. So nothing is padded in a comment or a string, or if no bracket is listed.

**Every key**
- A typed character ends up where it was typed, and only Backspace touches the text before the selection. The one exception is lining up. If blocks are indented, a bracket that closes something and starts its line gets the indentation of its opener's home line, unless it could be the start of a comment marker.
- Enter replaces the selection with a line break and the home line's indentation, one level deeper if a bracket from that line on is still open. In a string or a block comment, or if blocks aren't indented, it just keeps the line's indentation.
- In an empty pair of brackets in code, Enter puts the caret on a line that is one level deeper, and the closer on the next line, without that level.
- The edit that comes back fits the text, and the selection fits the edited text.
- A key or an edit is refused exactly when its range doesn't fit the text, and then the session is unchanged. A syntax is refused exactly for the reasons under Calls.
- No call panics or runs forever, short of running out of memory. How long one takes isn't proved. `stet release` checks this one, and `stet prove` doesn't. Stet doesn't carry it into your project, so a caller there can say `must only panic explicitly`, but not `must not panic`.

What counts as code, a string, a comment, a balanced line or a home line is defined in core/plain.stet, and the package's own reader is proved to agree with it. The claims are in autoclose.stet, and those about typing balanced text are in proved.stet. They take Stet's Unicode tables as given.

## What's only tested
- The definitions in core/plain.stet say what a person would expect. The reader is tried on examples, and against another plain reading on every text of up to five pieces from eleven alphabets and on longer generated ones. "Balanced" is compared with that reading too.
- Enter, Backspace, spaces and closing brackets agree with a slow model of the rules in NOTES.md, under random editing.
- Balanced keys are still balanced once they've been indented, which the proof about several lines needs. That is tried on short and on generated texts. It can be false where a comment marker starts with a space or a tab, since indentation can then begin a comment.
- When an opener with more text after it gets a closer: it does unless a word, another opener or one of `$ @ # - ! ~` comes next, or the text has a spare closer. Finding a spare quote is a guess, which NOTES.md describes.
- A balanced line also comes out as typed inside a pair that the session supplied earlier. If its first space pads that pair, the padding stays after it.
- The one-line helpers that the claims share with the code are right: where a selection or a supplied pair starts and ends, whether a range fits, a comment's markers, and the pair that a character opens.
- The syntax for Python above reads each kind of string rightly, with any prefix. That is tried on generated strings, which hold no escaped triple quote or interpolation.
- A program that imports the package can be released. slow/import_and_release.sh tries that with the example above, and has to be run by hand after a claim or a proof changes.
