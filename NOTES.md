# Notes

## Open questions
None.

## Rules that must always hold
1. A closer that I wrote myself is never stepped over or brought up, and never removed unless I delete it.
2. If I type a balanced line key by key, over any selection or none, I get exactly that line, even with raw strings in it. If I type balanced text of several lines at the end of a line, I get exactly that text, apart from indentation, unless that indentation begins a comment.
3. No pair is added inside a comment or a string, raw or not.
4. No pair is added for an apostrophe that follows a letter.
5. Every character that I type ends up where I typed it, except that a closing bracket may change the indentation before it.
6. Wrapping a selection loses none of it. Where an opener may start a pair, it never deletes my selection, unless that is just one opening quote.
7. No key crashes or hangs my editor, and the edit and selection that come back fit my text.
8. Padding changes only spaces, and never happens in a comment or a string. The only space that it adds, or removes from after the caret, is its own.

## Other rules
- With nothing selected, an opener that is typed just before a word, another opener or one of `$ @ # - ! ~` gets no closer. That holds whatever the sign means there, even if it starts a comment.
- A spare closer is looked for in all of the text after the caret, but for a quote that isn't multiline, only on the same line. Each kind of bracket is counted by itself.
- A quote that could be spare is taken to be. That includes a `'` or `’` at the end of a word, as in `dogs'`, and any that is there when a string or a block comment is left unfinished.
- A `'` or `’` after a digit, an underscore or an accent is an apostrophe too.
- A `'` after a letter starts a string only after a word that the host lists in `string_prefixes`. Without that list, `f'{x}'` isn't a balanced line, and nor is `f''(x)`.
- An apostrophe ends a string in single quotes, as in programming languages, so `'it's fine.'` isn't a balanced line.
- Only `'` and `’` are apostrophes. Where `‘` opens a quote, `Hawai‘i` gets a `’`.
- A quote after a line comment's marker is never a spare one, so `// it's` doesn't stop a pair being added before it.
- A syntax has only pairs, an escape, comments, string prefixes and raw quotes. It can't describe a regular expression, an interpolation, or an escape in Python's triple-quoted strings.
- An opener *may start a pair* if it's in code, and isn't escaped, an apostrophe or the end of a comment marker. Any other character replaces a selection.
- An *opening quote* is one that starts a string where it stands. A comment marker isn't one, even if it's spelled with quotes, so an opener goes before a selected `"""`.
- A closer that is typed straight after a wrap, or after an opener that went before the selection, replaces the selected text, so `[]` typed over a selection gives `[]`.
- The escape character works in code and in strings, but not in comments or raw strings. Before a line break, it carries a string that isn't raw on to the next line.
- An escaped quote in the code after the caret is never a spare one, even if it's raw.
- The longest comment marker wins, and a marker wins over a delimiter. An opening or closing marker doesn't count where it would begin or end inside a word, so `REM` isn't one in `THEOREM` or `REMAINDER`. A word is letters, digits, underscores and accents, but a delimiter just after a marker isn't part of it.
- When a key turns an opener into part of a comment marker, as the `*` of `(*` does, the closer that was supplied for it is removed, if it's next after the caret or the selection. If its padding comes first, both go. An opener that completes a marker gets no closer.
- A closer or Enter over a selection deletes the selection, and then acts as it would at a caret.
- A supplied closer is remembered wherever the caret goes. It becomes the writer's own once it's stepped over or brought up, or its opener is deleted.
- Enter splits any empty pair of brackets in code, whoever typed them. It doesn't split quotes, since that would indent the string's contents.
- Backspace deletes the selection or one grapheme, unless it deletes an empty pair, or takes padding or a split back.

### Padding
A pair's *padding* is the one space that the package added to it. The layout's `padded_brackets` lists the opening brackets whose pairs get it, and is empty unless the host fills it. A character there that opens no bracket has no effect.

- When nothing is selected, and the caret is in code between a listed bracket and the closer supplied for it, with nothing else between them, a space adds padding after the caret. A space that completes a comment marker adds none.
- When a pair holds only a space and then its padding, and the caret is in code between them, Backspace takes both back. It needn't be the very space that brought the padding.
- The closer still counts as supplied after either key.
- When only its padding lies between the caret and a supplied closer, a key that would close its opener removes the padding and steps over the closer. So typing `{ a }` gives `{ a }`, and typing `{ a}` gives `{ a}`, as rules 2 and 5 require. With any other space in between, the key adds a closer.
- Padding is remembered until it's replaced or its closer becomes the writer's own. It only matters while it's just before that closer.
- To Enter, padding is a space like any other, so `{ | }` isn't split.

### Blocks
Indentation is the spaces and tabs that start a line, and may be empty. A line break is LF, CR or CRLF. Brackets are those in code.

- When the caret is at the end of its line, and the next line starts, after its indentation, with a supplied closing bracket, a key that would close that bracket's opener brings it up. The line break and that indentation go, the closer is stepped over, and whatever follows it is kept. With anything else in between, even a blank line, the key adds a closer. A quote is never brought up.
- When nothing is selected, the caret ends a line that holds only indentation, the line above ends with an opening bracket, and the line below starts, after its indentation, with the closer supplied for it, Backspace joins the two. The caret is left between them, and the closer still counts as supplied.
- A character that is typed between the CR and the LF of a CRLF makes them two line breaks, so a closer can be brought up there. To Backspace they are one.
- The *home line* of a place is the nearest line, at or above it, that starts outside strings and block comments, and such that no bracket opened before that line is closed between the line's start and the place. A line that an escape carries a string on to starts inside that string.
- The layout's `indents_blocks` is on unless the host turns it off. With it on:
  - Enter gives the new line the indentation of the caret's home line, counting only what is before the caret. It goes one level deeper if any bracket opened from the start of that line on is still open at the caret.
  - When Enter splits a pair, the closer's line gets the home line's indentation, and the middle line one level more.
  - Enter in a line comment follows those rules too. In a string or a block comment, it keeps the line's indentation.
  - A closing bracket that is typed with only indentation before it replaces that with the indentation of its opener's home line, copied exactly, whether it's added, stepped over or brought up. One that closes nothing changes no indentation.
  - Nor does one that could be the start of a comment marker, as `)` could where `)*` opens a comment. So the balanced line `  )* note` comes out as typed.
  - Indentation can begin a comment whose marker starts with a space or a tab. If ` #` opens one, typing `[`, Enter and `#]` leaves an extra `]`.
- With it off, Enter keeps the line's indentation, and only the middle line of a split is one level deeper. A closer changes no indentation.
