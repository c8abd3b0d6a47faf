// A space in an empty pair of listed brackets gets another after the caret.
import autoclose { Comment, Edit, Layout, Pair, Response, Selection, Syntax }
import ../core/languages { ocaml, prose }
import ./helpers/editor { Editor, typing }

const syntax = Syntax {
  pairs: [Pair.bracket('(', ')'), Pair.bracket('[', ']'), Pair.bracket('{', '}'), Pair.quote('"')],
  comments: [:line("//"), :block("/*", "*/")],
}

const padded = Layout { padded_brackets: ['{', '['] }

fn typed(keys: Str) -> Text { typing(syntax, "|", keys, padded) }

fn with_comment(take comment: Comment) -> Syntax { Syntax { ..syntax, comments: [comment] } }

test "a space pads an empty pair" {
  expect typed(`import { `) == `import { | }`
  expect typed(`import { a, b`) == `import { a, b| }`
  expect typed(`{ a: [ 1`) == `{ a: [ 1| ] }`
  expect typed(`{ f(x)`) == `{ f(x)| }`
  expect typing(prose, "|", "「 é", Layout { padded_brackets: ['「'] }) == "「 é| 」"
}

test "a space and its padding come in one edit" {
  var editor = Editor.new(syntax, "|", padded)
  editor.type_keys("[")
  expect editor.session.press(:char(' '), "[]", Selection.at(1))
    == Response { change: Edit { start: 1, end: 1, inserted: "  " }, selection: Selection.at(2) }
}

test "only a listed bracket is padded" {
  expect typed("f( a") == "f( a|)"
  expect typing(syntax, "|", `{ `) == `{ |}`
  expect typing(syntax, "|", `{ `, Layout { padded_brackets: ['}', 'a', ' '] }) == `{ |}`
  expect typing(syntax, "|", `" `, Layout { padded_brackets: ['{', '[', '"'] }) == `" |"`
}

test "only a plain space in an empty supplied pair is padded" {
  expect typed(`{a `) == `{a |}`
  expect typed(`{a← `) == `{ |a}`
  expect typed(`{  `) == `{  | }`
  expect typed("[\t") == "[\t|]"
  expect typed("[\u{a0}") == "[\u{a0}|]"
  expect typing(syntax, `{|}`, " ", padded) == `{ |}`
  expect typed("[]← ") == "[ |]"
}

test "a space over a selection just replaces it" {
  expect typing(syntax, "^a|", "[ ", padded) == "[ |]"
}

test "nothing is padded in a string or a comment" {
  expect typing(syntax, "|", `"{ `, Layout { padded_brackets: ['{', '[', '"'] }) == `"{ |"`
  expect typed("[←//→ ") == "//[ |]"
  expect typed("[←/*→ ") == "/*[ |]"
  expect typed(`[←"→ `) == `"[ |]`
}

test "nothing is padded after an opener that has been escaped" {
  expect typing(Syntax { ..syntax, escape: '\\' }, "|", `[[←\→ `, padded) == `[\[ |]]`
}

test "nothing is padded by a space that opens a comment" {
  expect typing(with_comment(:block("[ ", "]")), "|", "[ ", padded) == "[ |"
  expect typing(with_comment(:line(" ")), "|", "[ ", padded) == "[ |]"
}

test "Enter doesn't split a padded pair" { expect typed("[ ⏎") == "[ \n    | ]" }

test "the closer takes the padding away, so a line comes out as it was typed" {
  line = each(`import { a, b } from "x"`, "[ -f x ]", `{ a: [ 1 ] }`, `{ a: [ 1]}`, "[ ]", "[   ]")
  expect typed(line) == "{line}|"
}

test "a block with padded pairs comes out as it was typed" {
  expect typed("[ ⏎a⏎]") == "[ \n    a\n]|"
  expect typed("[ (⏎a) ]") == "[ (\n    a) ]|"
  expect typed("(⏎[ a ])") == "(\n    [ a ])|"
}

test "a closer over a selection deletes that and the padding" {
  var editor = Editor.new(syntax, "|", padded)
  editor.type_keys("[ ab")
  editor.selection.anchor = 3
  editor.type_keys("]")
  expect editor.picture() == "[ a]|"
}

test "padding that the caret has passed stays" {
  expect typed("[ a→]") == "[ a ]|"
  expect typed("[ a→]←←]") == "[ a]| ]"
}

test "padding stays unless the key would close its own opener" {
  expect typed("[ a)") == "[ a)| ]"
  expect typed("[ a←[→]") == "[ [a]| ]"
  expect typed("[ // ]") == "[ // ]| ]"
}

test "a closer never takes the writer's own space" {
  expect typed("[a ←]") == "[a]| ]"
  expect typed("[ a ←]") == "[ a]|  ]"
  expect typed("[ a→ ←←]") == "[ a]|  ]"
  expect typed("[ a→⌫ ←]") == "[ a]| ]"
}

test "a closer never takes a space that was pasted over the padding" {
  var editor = Editor.new(syntax, "|", padded)
  editor.type_keys("[ a")
  editor.paste(Edit { start: 3, end: 4, inserted: " " })
  editor.type_keys("←]")
  expect editor.picture() == "[ a]| ]"
}

test "padding is remembered as the text changes around it" {
  expect typed("[ a←←←é→→→]") == "é[ a]|"
  expect typed("[ a→b⌫←]") == "[ a]|"
}

test "padding goes with a closer whose opener becomes a comment marker" {
  expect typing(with_comment(:block("[ [ !", "!")), "|", "([ [ !", padded) == "([ [ !|)"

  layout = Layout { padded_brackets: ['('] }
  expect typing(ocaml, "|", "( (* a *) )", layout) == "( (* a *) )|"
  expect typing(ocaml, "|", "( (*", layout) == "( (*| )"
}

test "Backspace takes both spaces back, and the closer is still a supplied one" {
  expect typed(`x = { ⌫`) == `x = {|}`
  expect typed(`x = { ⌫⌫`) == "x = |"
  expect typed(`x = { ⌫a}`) == `x = {a}|`
  expect typing(prose, "|", "「 ⌫", Layout { padded_brackets: ['「'] }) == "「|」"
}

test "Backspace takes padding back once the pair holds nothing else, and a space pads it again" {
  expect typed(`{ a⌫`) == `{ | }`
  expect typed(`{ a⌫⌫`) == `{|}`
  expect typed(`{ a⌫⌫ `) == `{ | }`
  expect typed(`{ →a⌫←⌫`) == `{|}`
}

test "Backspace never takes the writer's own space from after the caret" {
  expect typing(syntax, `{ | }`, "⌫", padded) == `{| }`
  expect typed("(  ←⌫") == "(| )"
  expect typed("[ →⌫ ←⌫") == "[| ]"
  expect typed("[ →]←←⌫") == "[| ]"
}

test "except between the two spaces of an empty padded pair, Backspace ignores padding" {
  expect typed("[ →⌫") == "[ |]"
  expect typed("[ ←⌫") == "|  ]"
  expect typed("[  ⌫") == "[ | ]"
  expect typed("[ →a←←⌫") == "[| a]"
  expect typed("[ a←⌫→⌫") == "[| ]"
}

test "padding isn't taken back over a selection" {
  var editor = Editor.new(syntax, "|", padded)
  editor.type_keys("[ ")
  editor.selection.anchor = 1
  editor.type_keys("⌫")
  expect editor.picture() == "[| ]"
}

test "padding isn't taken back once its pair is in a comment or a string" {
  expect typed("[ ←←//→→⌫") == "//[| ]"
  expect typed(`[ ←←"→→⌫`) == `"[| ]`
}
