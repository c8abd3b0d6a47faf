# Notes

## Open questions
- **Is the `'` in Python's `f'{x}'` an apostrophe?** The spec says that an apostrophe after a letter gets no pair, but not whether it can start a string. Here it starts one only after a word that the host lists in `string_prefixes`. Without that list, `f'{x}'` isn't a balanced line, since its second `'` opens a string.
- **Does an apostrophe end a string in single quotes?** Here it does, as in programming languages. So the prose `'it's fine.'` isn't a balanced line.
- **May a selection be wrapped inside a comment or a string?** Here it may not, since that would add a pair. The key replaces the selection, as any other key does.

## Rules that must always hold
1. A closer that I wrote myself is never stepped over, and never removed unless I delete it.
2. If I type a balanced line key by key, I get exactly that line.
3. No pair is added inside a comment or a string.
4. No pair is added for an apostrophe that follows a letter.
5. Every character that I type ends up where I typed it.
6. Wrapping a selection loses none of it.
