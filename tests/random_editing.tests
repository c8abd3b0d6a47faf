// Edits at random, while keeping a separate record of who wrote each byte.
import autoclose { Edit, Key, Layout, Response, Selection, Session, Syntax }
import random
import ../core/languages { batch, go, javascript, ocaml, prose, python, shell, swedish }
import ./helpers/editor { Editor }
import ./helpers/model {
  ending_of, ends_in_word, indentation_of, is_new_line, lined_up, may_start_pair,
}

type Author = writer | package

data Trial { syntax: Syntax, editor: Editor, authors: List<Author> }

fn Trial.record(edit self, change: Edit, authors: [Author]) {
  @authors = @authors[..change.start] + authors + @authors[change.end..]
}

fn by(author: Author, size: Int) -> List<Author> { List.filled(size, author) }

fn Trial.expect_supplied(self, start: Int, end: Int) {
  expect @authors[start..end].all(author => author == :package)
}

fn Trial.expect_code_at(self, position: Int) {
  ending = ending_of(@syntax, @editor.text[..position])
  expect not ending.is_in_string and not ending.is_in_comment and not ending.is_escaped
}

// Whether a character may start a pair, and more is selected than one opening quote.
fn Trial.keeps_selection(self, char: Char) -> Bool {
  (start, end) = (@editor.selection.start(), @editor.selection.end())
  is_one_quote = @editor.text[start..end].char_count() == 1
    and ending_of(@syntax, @editor.text[..end]).is_in_string
  may_start_pair(@syntax, @editor.text[..start], char) and not is_one_quote
}

fn Trial.press(edit self, key: Key) {
  text = copy @editor.text
  start = @editor.selection.start()
  end = @editor.selection.end()
  response = @editor.session.press(key, text, @editor.selection)
  change = response.change

  // Whatever is removed beyond the selection was supplied, or leads to a closer that was.
  removed_end = max(end, change.end)
  if is_new_line(text[end..removed_end]) {
    @expect_supplied(removed_end, removed_end + 1)
  } else {
    @expect_supplied(end, removed_end)
  }

  kept = if key is :char(char) and @keeps_selection(char) { text[start..end] } else { "" }

  match key {
    :char(char) => @record_char(char, start, end, response)
    :backspace | :enter => @record(change, by(:writer, change.inserted.size))
  }

  change.apply(edit @editor.text)
  @editor.selection = response.selection
  expect @editor.text[response.selection.start()..response.selection.end()] == kept
  if key is :char(char) {
    expect @editor.text[..response.selection.start()]
      == "{lined_up(@syntax, text[..start], char)}{char}"
  }
}

fn Trial.record_char(edit self, char: Char, start: Int, end: Int, response: Response) {
  change = response.change
  size = char.utf8_size()
  indentation = if char.is_space() { "" } else { indentation_of(change.inserted) }
  if change.inserted == indentation {
    @expect_supplied(change.end, change.end + size)
    @record(Edit { ..change, end: change.end + size }, by(:writer, indentation.size + size))
  } else if change.inserted == "{indentation}{char}" {
    @record(change, by(:writer, change.inserted.size))
  } else if char == ' ' {
    @expect_code_at(start)
    @expect_supplied(end, end + 1)
    expect start == end and change == Edit { start, end, inserted: "  " }
    @record(change, [:writer, :package])
  } else {
    @expect_code_at(start)
    ending = ending_of(@syntax, @editor.text[..end])
    expect not ending.is_in_string and not ending.is_in_comment
    expect not ending.is_escaped or @syntax.raw_quotes.has(char)
    expect char is not '\'' | '’' or not ends_in_word(@editor.text[..start])

    pair = @syntax.pairs.first_where(pair => pair.open == char) else panic("it opened a pair")
    expect change.inserted == "{char}{@editor.text[start..end]}{pair.close}"
    @record(change, by(:writer, size) + @authors[start..end] + by(:package, pair.close.utf8_size()))
  }
}

fn Trial.any_position(self, edit rng: random.Rng) -> Int {
  @editor.text.first_bytes(rng.below(@editor.text.size + 1)).size
}

fn Trial.take_step(edit self, edit rng: random.Rng, keys: [Char]) {
  char = keys[rng.below(keys.size)]
  selection = @editor.selection
  paste = Edit { start: selection.start(), end: selection.end(), inserted: "{char}" }
  match rng.below(24) {
    0..=3 => @press(:backspace)
    4 => @press(:enter)
    5 | 6 => @editor.selection = Selection.at(@any_position(edit rng))
    7 => {
      @editor.selection = Selection { anchor: @any_position(edit rng), caret: selection.caret }
    }
    8 => {
      @record(paste, by(:writer, paste.inserted.size))
      @editor.paste(paste)
    }
    9 if selection.is_empty() => {
      // The session isn't told of this paste, and the caret stays in front of it.
      @record(paste, by(:writer, paste.inserted.size))
      paste.apply(edit @editor.text)
      @press(:char(char))
    }
    else => @press(:char(char))
  }
}

fn try_keys(edit rng: random.Rng, syntax: Syntax, layout: Layout, keys: Str) {
  var trial = Trial { syntax, editor: Editor.new(syntax, "|", layout), authors: [] }
  for _ in 0..100 { trial.take_step(edit rng, keys.char_list()) }
  expect trial.authors.size == trial.editor.text.size
}

test "no rule is broken by any mix of keys, moves, selections and pastes" (seed: u64) {
  set_time_limit(120s)
  var rng = random.new(seed)
  for (syntax, keys) in [
    (javascript, `(())[]"'\/*a `),
    (go, "(())\"``\\\\/ "),
    (shell, `(())"''\\# `),
    (python, `(())""'#f `),
    (ocaml, `(())*"`),
    (prose, "「「」」“”'é "),
    (swedish, "(())’’'e\u{301}1_\r "),
    (batch, "(())\"^R 1\r\n"),
  ] {
    try_keys(edit rng, syntax, Layout {}, keys)
    try_keys(edit rng, syntax, Layout { padded_brackets: keys.char_list() }, keys + "   ")
  }
}

test "any syntax that is accepted can be typed in" (syntax: Syntax, text: Text, keys: List<Key>) {
  session = Session.new(syntax) catch _ { return }
  var editor = Editor {
    session,
    text,
    selection: Selection.at(text.first_bytes(text.size / 2).size),
  }

  for key in keys {
    for pair in syntax.pairs.first_items(2) { editor.press(:char(pair.open)) }
    editor.press(key)
    expect editor.text.is_boundary(editor.selection.caret)
  }
}
