// Typing balanced text of several lines produces exactly that text, apart from indentation.
import autoclose { Layout, Pair, Syntax }
import ./helpers/editor { Editor, typing }
import ./helpers/model { indentation_of }
import ./helpers/picks { Picks }
import ./helpers/samples { Sample, padding_all, samples }

const syntax = Syntax {
  pairs: [
    Pair.bracket('(', ')'),
    Pair.bracket('[', ']'),
    Pair.bracket('{', '}'),
    Pair.quote('"'),
    Pair.multiline_quote('`'),
  ],
  comments: [:line("//"), :block("/*", "*/")],
}

const two_spaces = Layout { indent: :spaces(2) }

// In these pictures, ⏎ is a line break and · is a space of indentation.
fn typed_into(picture: Str, keys: Str, layout: Layout = two_spaces) -> Text {
  text = typing(syntax, picture.replace("⏎", "\n").replace("·", " "), keys, layout)
  text.split('\n')
    .map(line => {
      depth = indentation_of(line).size
      "·".repeat(depth) + line[depth..]
    })
    .join("⏎")
}

fn typed(keys: Str) -> Text { typed_into("|", keys) }

test "a block is typed to its end" {
  keys = `if (a) {⏎f(x);⏎} else {⏎g();⏎}`
  expect typed(keys) == `if (a) {⏎··f(x);⏎} else {⏎··g();⏎}|`
  expect typing(syntax, "|", keys, Layout { indent: :tab, line_break: :crlf })
    == "if (a) \{\r\n\tf(x);\r\n} else \{\r\n\tg();\r\n}|"
}

test "a closer that is brought up keeps the others waiting" {
  expect typed(`f({⏎a: [⏎1]`) == `f({⏎··a: [⏎····1]|⏎})`
  expect typed(`f({⏎a: [⏎1]⏎});⏎g`) == `f({⏎··a: [⏎····1]⏎});⏎g|`
}

test "a long condition or call doesn't push the next line in" {
  keys = `if (a &&⏎b) {⏎c(d(1,⏎2));⏎`
  expect typed(keys) == `if (a &&⏎··b) {⏎··c(d(1,⏎····2));⏎··|⏎}`
  expect typed(keys + "}") == `if (a &&⏎··b) {⏎··c(d(1,⏎····2));⏎}|`
}

test "a block may start with a comment" {
  expect typed(`if (a) { // why (⏎f();⏎}`) == `if (a) { // why (⏎··f();⏎}|`
}

test "the writer's own closers stay where they are" {
  expect typed_into(`{⏎··a⏎··|⏎}`, "}") == `{⏎··a⏎}|⏎}`
  expect typed_into(`{⏎··|⏎}`, "⌫") == `{⏎·|⏎}`
  expect typed_into("a⏎··|", "}") == "a⏎··}|"
}

test "a block is taken back a key at a time" {
  expect typed(`x = {⏎`) == `x = {⏎··|⏎}`
  expect typed(`x = {⏎⌫`) == `x = {|}`
  expect typed(`x = {⏎⌫⌫`) == "x = |"
}

test "a closer in a comment or a string closes no block" {
  expect typed(`{⏎/* (⏎}`) == `{⏎··/* (⏎··}|⏎}`
  expect typed("f(`a⏎)") == "f(`a⏎)|`)"
}

test "a block is still closed if blocks aren't indented" {
  expect typed_into("|", `if (a) {⏎f(x,⏎y);⏎}`, Layout { ..two_spaces, indents_blocks: false })
    == `if (a) {⏎··f(x,⏎··y);⏎··}|`
}

fn unindented(text: Str) -> Text {
  text.split('\n').map(line => line[indentation_of(line).size..]).join("\n")
}

fn expect_typed(editor: Editor, text: Str, after: Str) {
  caret = editor.selection.caret
  expect editor.selection.is_empty() and editor.text[caret..] == after
  expect unindented(editor.text[..caret].replace("\r\n", "\n")) == unindented(text)
}

// Types every text of up to max_count keys at the end of a line, and returns how many were
// balanced.
fn check_at_line_end(sample: Sample, layout: Layout, max_count: Int) -> Int {
  sample.check_balanced(Editor.new(sample.syntax, "|\n]", layout), max_count, (editor, text) => {
    expect_typed(editor, text, "\n]")
  })
}

const layouts: List<Layout> = [
  two_spaces,
  Layout { indent: :tab, line_break: :crlf },
  Layout { indent: :spaces(0), indents_blocks: false },
]

test "every balanced text of up to five keys comes out as it was typed" {
  set_time_limit(120s)
  sample = samples[each(0..samples.size)].with_keys("\n")
  expect check_at_line_end(sample, layouts[each(0..layouts.size)], 5) > 1000
}

test "every balanced text of up to eight brackets and line breaks comes out as it was typed" {
  set_time_limit(120s)
  expect check_at_line_end(Sample.of(syntax, "()\{}\n"), layouts[each(0..layouts.size)], 8) > 1000
}

test "every balanced text of up to seven keys comes out as it was typed when pairs are padded" {
  set_time_limit(120s)
  expect check_at_line_end(Sample.of(syntax, "()\{} \n"), padding_all(syntax), 7) > 1000
}

test "a long balanced text comes out as it was typed, at the end of any line" (picks: Picks<40>) {
  set_time_limit(120s)
  for sample in samples {
    text = sample.with_keys("\n\n").balanced_text(picks)
    for layout in layouts {
      for (before, after) in [("", ""), (" g( ", "\n )"), ("g(\n\t", "\r\n)\"]")] {
        var editor = Editor.new(sample.syntax, "{before}|{after}", layout)
        editor.type_text(text)
        expect_typed(editor, before + text, after)
      }
    }
  }
}

test "a long balanced text comes out as it was typed when pairs are padded" (picks: Picks<40>) {
  set_time_limit(120s)
  for sample in samples {
    text = sample.with_keys("\n   ").balanced_text(picks)
    var editor = Editor.new(sample.syntax, " g( |\n )", padding_all(sample.syntax))
    editor.type_text(text)
    expect_typed(editor, " g( " + text, "\n )")
  }
}

test "a marker that starts with a space can start in the indentation" {
  shell = Syntax { pairs: [Pair.bracket('[', ']')], comments: [:line(" #")] }
  expect typing(shell, "|", "[⏎#]", two_spaces) == "[\n  #]|\n]"
}
