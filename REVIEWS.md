# Reviews

## 2027-01-07, at 371e5e0: no bug found
In the examples, `|` is the caret, `^` is the other end of a selection, `⏎` is Enter or a line break, and `·` is a space.

### What I tried
All of it went through a caller that isn't committed.
- 20,000 random sessions of 60 keys, moves, selections and pastes, in eight syntaxes, with and without padding. Every text and selection matched a separate model of the rules in NOTES.md, which I wrote after reading the code.
- The 6,744 of those that pad nothing, against the package as it was before padding. Nothing differed.
- 18,000 lines of Python's standard library, typed key by key, with and without padding. They came out as typed, apart from indentation.
- By hand: padding beside comment markers, strings and Enter; emoji, flags and accents under Backspace; mixed line breaks; reported and unreported edits; and ranges that don't fit.
- Seventeen kinds of text at 1 and 10 MB, among them one-line JSON, millions of open brackets and one huge grapheme. Time grows in step with size. At 10 MB a key took up to about 80 ms in code, and 0.5 s in the worst text.
- `stet release`, which proves the `must not panic` and `must terminate` lines, and the release of a program that imports the package. Both pass.

### For the owner to decide
Each of these follows from a rule or a named limit, or is tested as deliberate, but could hurt a user. The worst is first.

1. **A key that was meant to wrap a selection can delete it.**
   - The second quote of `"""`, or of Markdown's `**`, deletes what the first one wrapped. Typing `"""` over `^some text|` gives `"""|`.
   - A selection that ends in the escape character isn't wrapped. Typing `"` over `^C:\dir\|` gives `"|`. A test expects this, but NOTES.md doesn't give the rule, and README.md called the wrap proved.
   - Nor is one with an end in a comment or a string. `(` over `^f(a) // note|` gives `(|`. In prose where `'` is a quote, that includes all of the line after `'90s`.
2. **Enter in a multiline string indents the string's contents.** Typing ``{⏎x = `a⏎b` `` gives the string `a⏎····b`. The promise about several lines counts that as indentation.
3. **Code after a block comment or a multiline string takes the indentation of its last line.** After `/**⏎·*·doc⏎·*/|`, typing `⏎f() {⏎a⏎}` gives `·f() {⏎·····a⏎·}`, with every line one space off. If a string in a block ends at the left margin, the next line starts there too.
4. **Ordinary code that a syntax can't describe leaves extra brackets, as well as quotes.** README.md's limits mention only quotes, and of these cases only regular expressions.

   | Typed | Left over after the caret | Because |
   |-|-|-|
   | `echo ${#a}`, `[ $# -eq 0 ]` | `}`, `]` | `#` starts a comment |
   | `url(http://x)` | `)` | `//` starts a comment |
   | `s.split(/[(]/)` | `])` | a regular expression is read as code |
   | `fn f(x: &'a str)`, `(the '90s)`, `(C++'s)` | `')` | the `'` starts a string |

5. **One spare closer turns that pair off in all of the text above it.** Above a shell script's `case $x in a) ;; esac`, typing `f(` gives `f(|`.
6. **Enter doesn't split a padded pair.** `{·` and Enter give `{·⏎····|·}`, as the ticket asks. A writer who doesn't go on to type the `}` has to mend the block.
7. **Enter just after a lone CR adds no line, if the layout's line break is LF.** The two join into one CRLF, so in a file with CR line breaks, Enter at the start of a line seems to do nothing. A layout can't ask for CR.
8. **A closer that is pasted over a supplied one is stepped over, unless the host reports the paste.** README.md warns of this.

## 2027-01-07, at 148b3de: no bug found
This one looks where the review above didn't, and writes its examples the same way.

### What I tried
All of it went through a project that adds the package with `stet add`, and isn't committed.
- Where a pair is added, against Go's and Python's own tokenizers, at about 280,000 edges of strings and comments in 3,000 real files. They differed only as in gaps 9 and 10, and once at the README's `\"""`.
- Deleting a bracket or a quote from real Go and Python and typing it again, about 140,000 times. No bracket was added or lost. 55 closers changed their indentation, some as in gap 11, and 193 of 17,000 opening quotes got an extra one, mostly as in gap 12.
- 500 Go files typed key by key, with tabs and padding. They came out as typed, apart from indentation and gap 9.
- 200,000 balanced lines, with typos that Backspace took back. All came out as meant.
- 30,000 sessions that tracked who wrote each character, through pastes, reported and unreported undos, and going back to a copy of the session. None of the writer's closers was stepped over or removed.
- 50,000 sessions run twice, the second time with multi-byte delimiters, CRLF and the syntax in reverse order. Nothing differed.
- An apostrophe after each of Unicode's 145,672 letters, and Backspace against Node's graphemes on 200,000 texts. Nothing was wrong.
- JavaScript and WebAssembly builds against the native one, on 10,000 sessions. Nothing differed. In 700 KB of code an opener took about 70 ms in JavaScript and 7 ms in WebAssembly, so the README's times are for native code.
- A session that remembers 30,000 closers, where a key took under 5 ms.
- By hand: spreadsheet, SQL, HTML, Haskell, Jinja and Markdown syntaxes, each kind of `BadSyntax`, and the demo.

### For the owner to decide
These follow from the rules too, and are numbered on from those above. The worst is first.

9. **A raw string that ends in the escape character turns the text below it inside out.** A syntax can't say that one kind of quote has no escapes, and the README's limits don't mention it. Typing Go's ``s := `\` `` leaves an extra backtick. With that deleted, the code below counts as a string, so `f(` gets no closer, blocks aren't indented, and `(` deletes a selection instead of wrapping it. Pairs are added inside later raw strings. This affected 21 of 1,500 files of Go's own source. The shell's `'\'` leaves an extra quote too.
10. **Pairs are added in some strings that a syntax takes for code.**
    - The README tells a Python host to list `"""`, but not `'''`. Then `'''⏎a·|⏎'''` gets a pair, and typing `'''a⏎b'''` leaves an extra `'`. That affected 24 of 1,500 files, and none once `'''` was listed too.
    - A string inside an interpolation is read as code, so `(` gets a closer in `` `${a ? `x | y` : b}` `` and in `"$(echo "a | b")"`. The code of an interpolation is read as a string, so `(` over `` `${^a|}` `` deletes the `a`.
11. **A block that opens on a continuation line is one level too deep, and so is the code after it.** After `if a &&⏎····b·|`, typing `{⏎c⏎}⏎d` gives `{⏎········c⏎····}⏎····d`. Typing the `}` of a correctly indented one again moves it out of line. It's right if the condition is in parentheses.
12. **A string that holds a line comment's marker can get an extra quote when its opener is typed back.** In Python, `"` at `c = |#fff"` gives `c = "|"#fff"`. NOTES.md has the rule, but the README's limit speaks only of splitting a string.
13. **An opener before an operand that starts with a symbol gets a closer that is in the way.** In a formula bar, `SUM(` at `=|A1` gives `=SUM(|A1`, but at `=|$A$1` it gives `=SUM(|)$A$1`. Going to the end and typing `)` then gives `=SUM()$A$1)`. The same goes for `-A1`, `.5` and `!a`.
14. **In prose, an apostrophe after punctuation and an inch mark get a partner.** `U.S.'s`, `**Bob**'s` and `` `foo`'s `` each leave an extra `'`, and `27" monitor` leaves an extra `"`.
