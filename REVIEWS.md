# Reviews

## 2027-01-07, at 371e5e0: no bug found
In the examples, `|` is the caret, `^` is the other end of a selection, `⏎` is Enter or a line break, and `·` is a space.

### What I tried
All of it went through a caller that isn't committed.
- 20,000 random sessions of 60 keys, moves, selections and pastes, in eight syntaxes, with and without padding. Every text and selection matched a separate model of the rules in NOTES.md, which I wrote after reading the code.
- The 6,744 of those that pad nothing, against the package as it was before padding. Nothing differed.
- 18,000 lines of Python's standard library, typed key by key, with and without padding. They came out as typed, apart from indentation.
- By hand: padding beside comment markers, strings and Enter; emoji, flags and accents under Backspace; mixed line breaks; reported and unreported edits; and ranges that don't fit.
- Seventeen kinds of text at 1 and 10 MB, among them one-line JSON, millions of open brackets and one huge grapheme. Time grows in step with size. At 10 MB a key took up to about 80 ms in code, and 0.5 s in the worst text.
- `stet release`, which proves the `must not panic` and `must terminate` lines, and the release of a program that imports the package. Both pass.

### For the owner to decide
Each of these follows from a rule or a named limit, or is tested as deliberate, but could hurt a user. The worst is first.

1. **A key that was meant to wrap a selection can delete it.**
   - The second quote of `"""`, or of Markdown's `**`, deletes what the first one wrapped. Typing `"""` over `^some text|` gives `"""|`.
   - A selection that ends in the escape character isn't wrapped. Typing `"` over `^C:\dir\|` gives `"|`. A test expects this, but NOTES.md doesn't give the rule, and README.md called the wrap proved.
   - Nor is one with an end in a comment or a string. `(` over `^f(a) // note|` gives `(|`. In prose where `'` is a quote, that includes all of the line after `'90s`.
2. **Enter in a multiline string indents the string's contents.** Typing ``{⏎x = `a⏎b` `` gives the string `a⏎····b`. The promise about several lines counts that as indentation.
3. **Code after a block comment or a multiline string takes the indentation of its last line.** After `/**⏎·*·doc⏎·*/|`, typing `⏎f() {⏎a⏎}` gives `·f() {⏎·····a⏎·}`, with every line one space off. If a string in a block ends at the left margin, the next line starts there too.
4. **Ordinary code that a syntax can't describe leaves extra brackets, as well as quotes.** README.md's limits mention only quotes, and of these cases only regular expressions.

   | Typed | Left over after the caret | Because |
   |-|-|-|
   | `echo ${#a}`, `[ $# -eq 0 ]` | `}`, `]` | `#` starts a comment |
   | `url(http://x)` | `)` | `//` starts a comment |
   | `s.split(/[(]/)` | `])` | a regular expression is read as code |
   | `fn f(x: &'a str)`, `(the '90s)`, `(C++'s)` | `')` | the `'` starts a string |

5. **One spare closer turns that pair off in all of the text above it.** Above a shell script's `case $x in a) ;; esac`, typing `f(` gives `f(|`.
6. **Enter doesn't split a padded pair.** `{·` and Enter give `{·⏎····|·}`, as the ticket asks. A writer who doesn't go on to type the `}` has to mend the block.
7. **Enter just after a lone CR adds no line, if the layout's line break is LF.** The two join into one CRLF, so in a file with CR line breaks, Enter at the start of a line seems to do nothing. A layout can't ask for CR.
8. **A closer that is pasted over a supplied one is stepped over, unless the host reports the paste.** README.md warns of this.
