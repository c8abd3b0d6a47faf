# Notes

## Open questions
None.

## Rules that must always hold
1. A closer that I wrote myself is never stepped over or brought up, and never removed unless I delete it.
2. If I type a balanced line key by key, over any selection or none, I get exactly that line, even with raw strings in it. If I type balanced text of several lines at the end of a line, I get exactly that text, apart from indentation, unless that indentation begins a comment.
3. No pair is added inside a comment or a string, raw or not.
4. No pair is added for an apostrophe that follows a letter.
5. Every character that I type ends up where I typed it, except that a closing bracket may change the indentation before it.
6. Wrapping a selection loses none of it. Where an opener may start a pair, it never deletes my selection, unless that is just one opening quote.
7. No key crashes or hangs my editor, and the edit and selection that come back fit my text.
8. Padding changes only spaces, and never happens in a comment or a string. The only space that it adds, or removes from after the caret, is its own.

## Other rules
These are the ones that neither SPEC.md nor README.md gives.

### Reading a text
- Only `'` and `’` are apostrophes. They are that after a digit, an underscore or an accent, as well as after a letter.
- The escape character works in code and in strings that aren't raw, but not in comments. Before a line break, it carries such a string on to the next line.
- The longest comment marker wins, and a marker wins over a delimiter.
- An opening or closing marker doesn't count where it would begin or end inside a word, so `REM` isn't one in `THEOREM` or `REMAINDER`. A word is letters, digits, underscores and accents, but a delimiter just after a marker isn't part of it.

### Openers and closers
- An opener *may start a pair* if it's in code, and isn't escaped, an apostrophe or the end of a comment marker.
- No closer goes just before one of `$ @ # - ! ~`, whatever the sign means there, even if it starts a comment.
- A spare closer is looked for in all of the text after the caret, but for a quote that isn't multiline, only on the same line. Each kind of bracket is counted by itself.
- A quote that could be spare is taken to be, unless it's escaped in code or comes after a line comment's marker. That includes a `'` or `’` at the end of a word, as in `dogs'`, and any that is there when a string or a block comment is left unfinished.
- When a key turns an opener into part of a comment marker, as the `*` of `(*` does, the closer that was supplied for it is removed, if it's next after the caret or the selection. If its padding comes first, both go.

### Selections
- An *opening quote* is one that starts a string where it stands. A comment marker isn't one, even if it's spelled with quotes, so an opener goes before a selected `"""`.
- A closer or Enter deletes the selection, and then acts as it would at a caret. That includes a selection that an opener has just kept, so `[]` typed over one gives `[]`.

### Padding
- When a pair holds only a space and then its padding, and the caret is in code between them, Backspace takes both back, and the closer still counts as supplied. It needn't be the very space that brought the padding.
- Padding only matters while it's just before its closer. With any other space between the caret and a supplied closer, typing the closer adds another.
- To Enter, padding is a space like any other, so `{ | }` isn't split.

### Blocks
Indentation is the spaces and tabs that start a line, and may be empty. A line break is LF, CR or CRLF. Brackets are those in code.

The *home line* of a place is the nearest line, at or above it, that starts outside strings and block comments, and such that no bracket opened before that line is closed between the line's start and the place. A line that an escape carries a string on to starts inside that string.

- Enter splits any empty pair of brackets, whoever typed them. It doesn't split quotes, since that would indent the string's contents.
- When the caret is at the end of its line, and the next line starts, after its indentation, with a supplied closing bracket, a key that would close that bracket's opener brings it up, and keeps whatever follows it. With anything else in between, even a blank line, the key adds a closer. A quote is never brought up.
- When nothing is selected, the caret ends a line that holds only indentation, the line above ends with an opening bracket, and the line below starts, after its indentation, with the closer supplied for it, Backspace joins the two. The caret is left between them, and the closer still counts as supplied.
- A character that is typed between the CR and the LF of a CRLF makes them two line breaks, so a closer can be brought up there. To Backspace they are one.

If blocks are indented:
- Enter gives the new line the indentation of the caret's home line, counting only what is before the caret. It goes one level deeper if any bracket opened from the start of that line on is still open. A line comment counts as code here, but in a string or a block comment, Enter keeps the line's indentation.
- When Enter splits a pair, the closer's line gets the home line's indentation, and the middle line one level more.
- A closing bracket that is typed with only indentation before it replaces that with the indentation of its opener's home line, copied exactly, whether it's added, stepped over or brought up. It doesn't if it closes nothing, or if it could be the start of a comment marker, as `)` could where `)*` opens a comment.
- Indentation can begin a comment whose marker starts with a space or a tab. If ` #` opens one, typing `[`, Enter and `#]` leaves an extra `]`.
