# Notes

## Open questions
- **Is the `'` in Python's `f'{x}'` an apostrophe?** The spec says that an apostrophe after a letter gets no pair, but not whether it can start a string. Here it starts one only after a word that the host lists in `string_prefixes`. Without that list, `f'{x}'` isn't a balanced line, since its second `'` opens a string, and typing it leaves an extra `'`. So does `f''(x)`.
- **Does an apostrophe end a string in single quotes?** Here it does, as in programming languages. So the prose `'it's fine.'` isn't a balanced line, and typing it leaves an extra `'`.
- **May a selection be wrapped inside a comment or a string?** Here it may not, since that would add a pair. The key replaces the selection, as any other key does. So `(` also replaces a selected `f(a) // note`, whose end is in a comment.
- **Should a syntax be able to describe Python's `"""` strings, or regular expressions such as `/"/`?** The spec names only pairs, an escape and comments. Listed as a comment, a `"""` string ends at an escaped `\"""`, so a pair can be added in the rest of it. The `"` of `/"/` starts a string. Either can leave an extra quote.
- **Is a quote after a line comment's marker a spare one?** Here it isn't, so that `// it's` doesn't stop a pair being added before it. The cost is that typing `" + a + "` after the first quote of `"/to?url=http://x"` leaves an extra `"`.
- **Should a closer that is typed straight after a wrap keep the selected text?** Here it replaces it, so that `[]` typed over a selection gives `[]`, as the spec's rule about balanced lines asks.
- **Is `‘` after a letter an apostrophe?** Here only `'` and `’` are. So where `‘` opens a quote, `Hawai‘i` gets a `’`.

## Rules that must always hold
1. A closer that I wrote myself is never stepped over, and never removed unless I delete it.
2. If I type a balanced line key by key, I get exactly that line.
3. No pair is added inside a comment or a string.
4. No pair is added for an apostrophe that follows a letter.
5. Every character that I type ends up where I typed it.
6. Wrapping a selection loses none of it.
7. No key crashes or hangs my editor, and the edit and selection that come back fit my text.

## Other rules
- An opener that is typed just before a word or another opener gets no closer.
- A spare closer is looked for in all of the text after the caret, but for a quote that isn't multiline, only on the same line. Each kind of bracket is counted by itself.
- A quote that could be spare is taken to be. That includes a `'` or `’` at the end of a word, as in `dogs'`, and any that is there when a string or a block comment is left unfinished.
- A `'` or `’` after a digit, an underscore or an accent is an apostrophe too.
- The escape character works in code and in strings, but not in comments. Before a line break, it carries a string on to the next line.
- The longest comment marker wins, and a marker wins over a delimiter. An opening or closing marker doesn't count where it would begin or end inside a word, so `REM` isn't one in `THEOREM` or `REMAINDER`. A word is letters, digits, underscores and accents, but a delimiter just after a marker isn't part of it.
- When a key turns an opener into part of a comment marker, as the `*` of `(*` does, the closer that was supplied for it is removed, if it's next after the caret or the selection. An opener that completes a marker gets no closer.
- A closer that is typed over a selection deletes the selection, and then steps over a supplied closer as it would at a caret.
- A supplied closer is remembered wherever the caret goes. It becomes the writer's own once it's stepped over, or its opener is deleted.
- Enter splits any empty pair of brackets in code, whoever typed them. It doesn't split quotes, since that would indent the string's contents.
- Any other Enter keeps the line's indentation, and any other Backspace deletes the selection or one grapheme.
