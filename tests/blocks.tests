// Typing balanced text of several lines produces exactly that text, apart from indentation.
import autoclose { Layout, Pair, Syntax }
import ./balanced_lines { Language, balanced_line, padding_all, samples }
import ./helpers/editor { Editor, typing }
import ./helpers/model { ending_of, indentation_of }
import ./helpers/picks { Picks }

const syntax = Syntax {
  pairs: [
    Pair.bracket('(', ')'),
    Pair.bracket('[', ']'),
    Pair.bracket('{', '}'),
    Pair.quote('"'),
    Pair.multiline_quote('`'),
  ],
  comments: [:line("//"), :block("/*", "*/")],
}

const two_spaces = Layout { indent: :spaces(2) }

// In these pictures, ⏎ is a line break and · is a space of indentation.
fn typed_into(picture: Str, keys: Str, layout: Layout = two_spaces) -> Text {
  text = typing(syntax, picture.replace("⏎", "\n").replace("·", " "), keys, layout)
  text.split('\n')
    .map(line => {
      depth = indentation_of(line).size
      "·".repeat(depth) + line[depth..]
    })
    .join("⏎")
}

fn typed(keys: Str) -> Text { typed_into("|", keys) }

test "a block is typed to its end" {
  keys = `if (a) {⏎f(x);⏎} else {⏎g();⏎}`
  expect typed(keys) == `if (a) {⏎··f(x);⏎} else {⏎··g();⏎}|`
  expect typing(syntax, "|", keys, Layout { indent: :tab, line_break: :crlf })
    == "if (a) \{\r\n\tf(x);\r\n} else \{\r\n\tg();\r\n}|"
}

test "a closer that is brought up keeps the others waiting" {
  expect typed(`f({⏎a: [⏎1]`) == `f({⏎··a: [⏎····1]|⏎})`
  expect typed(`f({⏎a: [⏎1]⏎});⏎g`) == `f({⏎··a: [⏎····1]⏎});⏎g|`
}

test "a long condition or call doesn't push the next line in" {
  keys = `if (a &&⏎b) {⏎c(d(1,⏎2));⏎`
  expect typed(keys) == `if (a &&⏎··b) {⏎··c(d(1,⏎····2));⏎··|⏎}`
  expect typed(keys + "}") == `if (a &&⏎··b) {⏎··c(d(1,⏎····2));⏎}|`
}

test "a block may start with a comment" {
  expect typed(`if (a) { // why (⏎f();⏎}`) == `if (a) { // why (⏎··f();⏎}|`
}

test "the writer's own closers stay where they are" {
  expect typed_into(`{⏎··a⏎··|⏎}`, "}") == `{⏎··a⏎}|⏎}`
  expect typed_into(`{⏎··|⏎}`, "⌫") == `{⏎·|⏎}`
  expect typed_into("a⏎··|", "}") == "a⏎··}|"
}

test "a block is taken back a key at a time" {
  expect typed(`x = {⏎`) == `x = {⏎··|⏎}`
  expect typed(`x = {⏎⌫`) == `x = {|}`
  expect typed(`x = {⏎⌫⌫`) == "x = |"
}

test "a closer in a comment or a string closes no block" {
  expect typed(`{⏎/* (⏎}`) == `{⏎··/* (⏎··}|⏎}`
  expect typed("f(`a⏎)") == "f(`a⏎)|`)"
}

test "a block is still closed if blocks aren't indented" {
  expect typed_into("|", `if (a) {⏎f(x,⏎y);⏎}`, Layout { ..two_spaces, indents_blocks: false })
    == `if (a) {⏎··f(x,⏎··y);⏎··}|`
}

fn unindented(text: Str) -> Text {
  text.split('\n').map(line => line[indentation_of(line).size..]).join("\n")
}

fn expect_typed(editor: Editor, text: Str, after: Str) {
  caret = editor.selection.caret
  expect editor.selection.is_empty() and editor.text[caret..] == after
  expect unindented(editor.text[..caret].replace("\r\n", "\n")) == unindented(text)
}

// Types every text that adds up to `more` keys to this one, and returns how many were balanced.
fn check_texts(language: Language, editor: Editor, text: Str, more: Int) -> Int {
  var balanced = 0
  if ending_of(language.syntax, text).is_balanced() {
    expect_typed(editor, text, "\n]")
    balanced += 1
  }

  if more == 0 { return balanced }
  for key in language.keys.chars {
    var next = copy editor
    next.press(if key == '\n' { :enter } else { :char(key) })
    balanced += check_texts(language, next, "{text}{key}", more - 1)
  }

  balanced
}

fn with_enter(language: Language) -> Language {
  Language { ..language, keys: language.keys + "\n" }
}

const layouts: List<Layout> = [
  two_spaces,
  Layout { indent: :tab, line_break: :crlf },
  Layout { indent: :spaces(0), indents_blocks: false },
]

test "every balanced text of up to five keys comes out as it was typed" {
  set_time_limit(120s)
  language = with_enter(samples[each(0..samples.size)])
  editor = Editor.new(language.syntax, "|\n]", layouts[each(0..layouts.size)])
  expect check_texts(language, editor, "", 5) > 1000
}

test "so does every one of up to eight brackets and line breaks" {
  set_time_limit(120s)
  editor = Editor.new(syntax, "|\n]", layouts[each(0..layouts.size)])
  expect check_texts(Language { syntax, keys: "()\{}\n" }, editor, "", 8) > 1000
}

test "and every one of up to seven brackets, spaces and line breaks when pairs are padded" {
  set_time_limit(120s)
  editor = Editor.new(syntax, "|\n]", padding_all(syntax))
  expect check_texts(Language { syntax, keys: "()\{} \n" }, editor, "", 7) > 1000
}

test "a long balanced text comes out as it was typed, at the end of any line" (picks: Picks<40>) {
  set_time_limit(120s)
  for sample in samples {
    language = with_enter(with_enter(sample))
    text = balanced_line(language, picks)
    for layout in layouts {
      for (before, after) in [("", ""), (" g( ", "\n )"), ("g(\n\t", "\r\n)\"]")] {
        var editor = Editor.new(language.syntax, "{before}|{after}", layout)
        editor.type_keys(text.replace("\n", "⏎"))
        expect_typed(editor, before + text, after)
      }
    }
  }
}

test "so does one whose pairs are padded" (picks: Picks<40>) {
  set_time_limit(120s)
  for sample in samples {
    language = Language { ..sample, keys: sample.keys + "\n   " }
    text = balanced_line(language, picks)
    var editor = Editor.new(language.syntax, " g( |\n )", padding_all(language.syntax))
    editor.type_keys(text.replace("\n", "⏎"))
    expect_typed(editor, " g( " + text, "\n )")
  }
}

test "a marker that starts with a space can start in the indentation" {
  shell = Syntax { pairs: [Pair.bracket('[', ']')], comments: [:line(" #")] }
  expect typing(shell, "|", "[⏎#]", two_spaces) == "[\n  #]|\n]"
}
