# autoclose
This Stet package closes brackets and quotes as someone types in a formula bar or an editor. It remembers which closers it supplied, so it never swallows one that the writer typed.

You describe your language's brackets, quotes and comments, and then pass each key along with the text and the selection. The package returns the edit to make and the new selection. Your program, which this page calls the *host*, keeps the text.

## Try it
Make a project and add the package to it, where DIR is this folder.

```sh
stet new . tool empty
stet add DIR editing/autoclose
```

Put this in src/main.stet, and run it with `stet run`. It types `len("a)"` and prints `len("a)"|)`, where `|` is the caret and the last `)` was supplied.

```stet
import editing/autoclose { Pair, Selection, Session, Syntax }

fn main() {
  var session = Session.new(Syntax {
    pairs: [Pair.bracket('(', ')'), Pair.quote('"'), Pair.quote('\'')],
    escape: '\\',
    comments: [:line("//"), :block("/*", "*/")],
  })

  var text = "", selection = Selection.at(0)
  for char in `len("a)"`.chars {
    response = session.press(:char(char), text, selection)
    response.change.apply(edit text)
    selection = response.selection
  }

  Console.print("{text[..selection.caret]}|{text[selection.caret..]}")
}
```

A program that imports the package can take minutes to release the first time, because Stet proves much of the package again.

To try other keys, run `stet run demo/main.stet -- 'f([a]'` in this folder, which shows the text after each one.

## What a key does
Here `|` is the caret.

| Before | Key | After | |
|-|-|-|-|
| `f\|` | `(` | `f(\|)` | An opener gets a closer. |
| `f(a\|)` | `)` | `f(a)\|` | A supplied closer is stepped over. If the writer typed that one, the key adds another. |
| `f(\|)` | Backspace | `f\|` | A supplied closer goes with its opener. |
| `f\| a)` | `(` | `f(\| a)` | The text already has a spare closer. |
| `=\|$A$1` | `(` | `=(\|$A$1` | No closer goes just before a word, another opener or one of `$ @ # - ! ~`. |
| `don\|` | `'` | `don'\|` | An apostrophe isn't a quote. |
| `"a \|"` | `(` | `"a (\|"` | No pair is added in a string or a comment. |
| `a`, selected | `(` | `(a)` | The selection is wrapped, and stays selected. |
| `a // b`, selected | `(` | `(a // b` | A selection that ends in a comment, in a string or with an escape gets only the opener, and stays selected. |
| The first `"` of `"a"`, selected | `'` | `'\|a"` | Just one opening quote is replaced. |
| `f(\|)` | Enter | three lines | The caret is on the middle one, which is indented. |

A block is typed to its end like any line. Here `⏎` is a line break, and `·` is a space of indentation.

| Before | Key | After | |
|-|-|-|-|
| `f(a,\|)` | Enter | `f(a,⏎····\|)` | A bracket that is left open makes the next line one level deeper. |
| `f(a,⏎····b);\|` | Enter | `f(a,⏎····b);⏎\|` | Once it's closed, lines go back to the indentation of the one where it was opened. |
| `/**⏎·*/\|` | Enter | `/**⏎·*/⏎\|` | Code never takes its indentation from a line that starts inside a block comment or a string. |
| `[⏎····1\|⏎]` | `]` | `[⏎····1]\|` | A supplied closer is brought up from the next line. |
| `{⏎····a⏎····\|⏎}` | `}` | `{⏎····a⏎}\|` | A closer that starts its line lines up with its block. This one was supplied, so it is brought up too. |
| `{⏎····\|⏎}` | Backspace | `{\|}` | A split is taken back, if its closer was supplied. |

If your style puts a space inside each bracket, list the opening brackets in the layout, as in `Layout { padded_brackets: ['{', '['] }`. None is listed unless you do. Here `·` is a space, and the one that the package adds is the pair's *padding*.

| Before | Key | After | |
|-|-|-|-|
| `{\|}` | Space | `{·\|·}` | An empty pair in code is padded, if its closer was supplied. |
| `{·\|·}` | Backspace | `{\|}` | Both spaces are taken back. |
| `{·a·\|·}` | `}` | `{·a·}\|` | The closer takes the padding away, so the line is just what was typed. |
| `{·a\|·}` | `}` | `{·a}\|` | That holds if no space was typed before it, too. To keep the padding, move past it. |

If one kind of string has no escapes, list its opening quote in the syntax, as in ``raw_quotes: ['`']``. No quote is raw unless you do. Here the backtick is.
- In a raw string the escape character is an ordinary one, even before a line break. So typing ``s = `\` `` gives just that, and the code below it gets pairs.
- A raw quote wraps a selection that ends in code with an escape. A backtick over `C:\dir\` gives `` `C:\dir\` ``.
- In code, an escape still takes the meaning from a raw quote, so `` \` `` starts no string.

NOTES.md has the finer rules, and says which line is the *home line* that Enter and closers take their indentation from.

## Calls
Make one Session for each text. Positions are offsets into the text's UTF-8 bytes.

| Call | What it does |
|-|-|
| `Session.new(syntax, layout)` | Fails with `BadSyntax` if a delimiter is white space or has two meanings, or a comment marker is empty or has a line break. The layout is optional, and is four spaces and LF unless you pass, say, `Layout { indent: :tab, line_break: :crlf }`. With `indents_blocks: false`, Enter keeps the line's indentation except in a split, and a closer changes none. `padded_brackets` lists the brackets to pad, and ignores any other character. |
| `press(key, text, selection)` | Takes `:char(c)`, `:backspace` or `:enter`, and returns the `change` to make and the `selection` after it. Fails with `BadRange` if the selection is outside the text or splits a character. |
| `note_edit(text, change)` | Reports any other edit, such as a paste, Delete, an undo or a completion, with the text as it was before. |
| `forget()` | Makes every closer the writer's own. |

If the text changes and the session isn't told, it forgets its closers. It can't notice a change that leaves the same text, such as pasting `)` over `)`, so report those. Moving the caret needs no call, and a closer is remembered wherever it goes.

| In a `Syntax` | What it holds |
|-|-|
| `pairs` | `Pair.bracket('(', ')')`, `Pair.quote('"')`, `Pair.multiline_quote(mark)`, or `Pair { open: '“', close: '”', kind: :quote }`. Each delimiter is one character. |
| `escape` | A character such as `\`. Leave it out where a quote is escaped by doubling it, as in a spreadsheet. |
| `comments` | `:line("//")`, `:block("/*", "*/")` or `:nested("(*", "*)")`. |
| `string_prefixes` | Words after which `'` starts a string, such as Python's `f`. Without them, typing `f'{x}'` leaves an extra `'`. |
| `raw_quotes` | The opening quotes, multiline or not, of strings that have no escapes, such as Go's backtick or the shell's `'`. Any other character is ignored, so a bracket is never raw. |

Here is a whole syntax for Python. A delimiter is one character, so both kinds of triple quote are listed as block comments. No quote is raw, since a backslash keeps a quote from ending even an `r` string.

```stet
const python = Syntax {
  pairs: [
    Pair.bracket('(', ')'),
    Pair.bracket('[', ']'),
    Pair.bracket('{', '}'),
    Pair.quote('"'),
    Pair.quote('\''),
  ],
  escape: '\\',
  comments: [:line("#"), :block(`"""`, `"""`), :block("'''", "'''")],
  string_prefixes: [
    "r", "u", "b", "f", "t", "R", "U", "B", "F", "T",
    "br", "bR", "Br", "BR", "rb", "rB", "Rb", "RB",
    "fr", "fR", "Fr", "FR", "rf", "rF", "Rf", "RF",
    "tr", "tR", "Tr", "TR", "rt", "rT", "Rt", "RT",
  ],
}
```

## Speed
A session keeps a copy of the text, and a delimiter key reads the text from its start, which takes about 3 ms for each megabyte of code, and 10 for Japanese prose. So does Enter if blocks are indented, and so does a space that pads a pair, or a Backspace that takes padding or a split back. An opener over a selection, splitting a pair or lining a closer up can read it twice.

Those times are for native code. A JavaScript or WebAssembly build is slower.

## Limits
Only an opener in code keeps a selection. Other keys replace it, and that includes these.
- **An opener inside a string or a comment.** `(` over the `b` of `"a b c"` gives `"a ( c"`. The same goes for an opener that is escaped, is an apostrophe or finishes a comment marker.
- **The second quote of `"""` or `**`.** The first wraps the selection, and the second closes that string, so `""` over `a` gives `""`.

An operand is only recognized if it starts with a word, an opener or one of `$ @ # - ! ~`. Others still get a closer in front of them, so `ABS(` typed before `.5` gives `ABS().5`.

One spare closer turns its pair off in the text above it. Above a shell script's `case $x in a) ;; esac`, a `(` gets no closer, though a `[` still does.

A string that is nested in an interpolation can be read as code, and so get pairs. The inner string's first quote seems to end the outer one, so `(` gets a closer after the `x` of `` `${a ? `x y` : b}` ``.

Enter has three limits.
- **It indents the contents of a multiline string.** The new line keeps the indentation of the one above, and that becomes part of the string.
- **A block that opens on a continuation line is a level too deep.** After `if a &&⏎····b {`, the block is indented from the line of the `b`. It comes out right if the condition is in parentheses.
- **After a lone CR, it can add no line.** If the layout's line break is LF, the two join into one CRLF.

These can leave an extra bracket or quote, which the writer has to delete.
- **Code that a syntax can't describe.** The `//` of `url(http://x)` starts a comment, so a `)` is left over. The `'` of Rust's `&'a T` starts a string, and so does the `"` of the regular expression `/"/`.
- **An apostrophe after punctuation, or an inch mark.** Each is taken for an opening quote, so `U.S.'s` and `27" wide` get a partner.
- **Python's triple quotes.** Listed as a comment, such a string ends at an escaped `\"""` or `\'''`, so a pair can be added in the rest of it.
- **A `'` after a letter.** It's an apostrophe unless the word is in `string_prefixes`, so the second `'` of `f'{x}'` or of `f''(x)` opens a string.
- **An apostrophe inside single quotes.** It ends the string, so the last `'` of `'it's fine.'` opens another.
- **A `‘` inside a word.** Where `‘` opens a quote, `Hawai‘i` gets a `’`.
- **A raw string that has lost its opening quote.** Its text is then code, where an escape hides the closing quote. So a backtick that is typed back in front of `` \` `` gets a partner.
- **A quote that is typed back before a comment marker.** A quote after `//` is never taken for a spare one, so a `"` that is typed back in front of `//x"` gets a partner. The same happens when a string such as `"/to?url=http://x"` is split by typing `" + a + "`.

## What's proved
The spec makes three promises, and each is proved for any accepted syntax and layout, and any text. Code, strings and comments are what your syntax makes them.

**1. Only a closer that the package supplied is ever stepped over or removed automatically.** The only other text that a key takes from after the caret or the selection is the package's own padding, or the line break and indentation just before a supplied closer. Nothing that was typed, pasted or already there ever counts as supplied, so long as the host reports a change that leaves the same text.

**2. Typing a balanced line key by key produces exactly that line.** A line is balanced if it closes each bracket and string that it opens, in the right order, and has no stray closing bracket. Any text may be before it, after it or selected in its place, but the line is read after what comes before it, so `"b"` isn't balanced after `"a `. The proof covers typing into a new session, with no Backspace, caret move or other edit along the way. If blocks are indented, it leaves out a line that starts by closing a bracket, such as `} else {}`, whose indentation may change.

**3. No pair is added inside a comment or a string, or for an apostrophe that follows a letter.** That includes raw strings, both `'` and `’`, and a letter that is stored with separate accents.

### The other rules that are proved
**Several lines.** Whatever characters and Enters you type at a caret in a new session, the text before the caret is the old text and then those keys, apart from indentation. If you typed them at the end of a line, and they're balanced as they came out, no closer is left over.

**Pairs.** An opener gets no closer if it's escaped, is an apostrophe or finishes a comment marker. Any other opener in code gets one at the end of the text. It wraps a selection, or goes before one that ends where its closer can't go. Either way the selection is kept whole and in the same direction, unless it's just one opening quote, which is replaced.

**Stepping.** A key steps over the next supplied closer exactly when it would close the opener that the closer was supplied for. The one exception is a key that finishes a comment marker, which removes the next closers if their openers are part of that marker.

**Remembering.** A supplied closer is remembered through keys and reported edits, until it's stepped over or brought up, or it or its opener is replaced. So is its padding, unless that is replaced first.

**Padding.** A space pads a pair exactly when nothing is selected, the caret is in code in an empty pair of listed brackets whose closer was supplied, and the space finishes no comment marker. The edit is then just two spaces.

**Backspace.** It deletes the selection. With none, it deletes an empty supplied pair, takes padding or a split back, or else deletes one grapheme, as Stet's `unicode` package finds it.

**Indentation.** Enter and closing brackets indent as NOTES.md says. Apart from lining a closer up, a character ends up where it was typed, and only Backspace touches the text before the selection.

**Every call.** The edit and the selection that come back fit the text. A key or an edit is refused exactly when its range doesn't fit, and then the session is unchanged. A syntax is refused exactly for the reasons under Calls.

**No panics or hangs.** No call panics or runs forever, short of running out of memory. `stet release` checks this one, and `stet prove` doesn't. Stet doesn't carry it into your project, so a caller there can say `must only panic explicitly`, but not `must not panic`.

The proofs take Stet's Unicode tables as given, and say nothing about how long a call takes.

## What's only tested
- The proofs rest on the definitions of code, a string, a comment and a balanced line in core/plain.stet. That those say what a person would expect is tested on examples, and against a separate reading on short and on generated texts.
- Enter, Backspace, spaces and closing brackets are compared with a slow model of their rules, under random editing.
- The proof about several lines needs balanced keys to stay balanced once they've been indented, which is tried on short and on generated texts. It can be false where a comment marker starts with a space or a tab.
- Whether an opener with more text after it gets a closer is only tested. It does unless an operand comes next or the text has a spare closer, and finding a spare quote is a guess, which NOTES.md describes.
- A balanced line also comes out as typed inside a pair that the session supplied earlier. If its first space pads that pair, the padding stays after it.
- The claims share a few one-line helpers with the code, which only the tests check. They say where a selection or a supplied pair starts and ends, whether a range fits, what a comment's markers are, and which pair a character opens.
- The syntax for Python above is tried on generated strings of each kind, with any prefix. They hold no escaped triple quote or interpolation.
- slow/import_and_release.sh checks that a program that imports the package can be released, using the example above.

## Working on the package
| Where | What is there |
|-|-|
| autoclose.stet | The calls, and the list of what is promised about each. |
| promises/ | What each promise about a key means, with a file for each subject. |
| session/ and core/ | What each key does, and the reader, the memory and the rules that it uses. |
| core/plain.stet | The definitions that the claims use, and a map of the lemmas in core/proofs/. The package's own reader is proved to agree with them. |
| proved.stet | The claims about typing balanced text, and a map of their proofs in proofs/. |
| tests/ | The tests, with a file for each subject. What they share is in tests/helpers/ and core/languages.tests. |

Check a change with `stet prove --thorough` and `stet test --thorough --scripts`. If it touches a claim or a proof, run slow/import_and_release.sh by hand too.
