// A slow, plain reading of a text, which shares no code with the package. The only letters that it
// knows are a to z and é.
import autoclose { Pair, Syntax }

pub data Ending {
  is_in_string: Bool = false,
  is_in_comment: Bool = false,
  is_escaped: Bool = false,
  // Whether some closing bracket didn't match the innermost open one.
  has_mismatch: Bool = false,
  // What it would take to close everything that is open, innermost last.
  missing: List<Text> = [],
}

pub fn Ending.is_balanced(self) -> Bool { @missing.is_empty() and not @has_mismatch }

pub fn ends_in_letter(text: Str) -> Bool { text.char_list().last() is some('a'..='z' | 'é') }

pub fn ending_of(syntax: Syntax, text: Str) -> Ending {
  var ending = Ending {}, rest = text
  while not rest.is_empty() {
    before = text[..text.size - rest.size]
    comment = syntax.comments
      .filter(each => match each {
        :line(open) | :block(open, _) | :nested(open, _) => rest.starts_with(open)
      })
      .max_by(each => match each {
        :line(open) | :block(open, _) | :nested(open, _) => open.size
      })

    match comment {
      some(:line(_)) => {
        rest = rest.cut('\n').1 else return Ending { ..ending, is_in_comment: true }
      }
      some(:block(open, close)) => ending.skip_block(edit rest, open, close, false)
      some(:nested(open, close)) => ending.skip_block(edit rest, open, close, true)
      none => ending.skip_code(edit rest, syntax, before)
    }
  }

  ending
}

fn Ending.skip_block(edit self, edit rest: Str, open: Str, close: Str, nests: Bool) {
  rest = rest[open.size..]
  @missing.push(close)
  while not rest.is_empty() {
    if rest.starts_with(close) {
      rest = rest[close.size..]
      _ = @missing.pop()
      return
    }

    if nests and rest.starts_with(open) {
      @skip_block(edit rest, open, close, nests)
      if @is_in_comment { return }
    } else {
      _ = rest.next_char()
    }
  }

  @is_in_comment = true
}

fn Ending.skip_code(edit self, edit rest: Str, syntax: Syntax, before: Str) {
  char = rest.next_char() else return
  if syntax.escape == char {
    @is_escaped = rest.next_char() is none
    return
  }

  for pair in syntax.pairs {
    if pair.kind == :bracket and char == pair.open { @missing.push("{pair.close}") }
    if pair.kind == :bracket and char == pair.close and @missing.pop() != "{char}" {
      @has_mismatch = true
    }

    if pair.kind == :bracket or char != pair.open { continue }

    has_prefix = syntax.string_prefixes.any(prefix => {
      before.ends_with(prefix) and not ends_in_letter(before[..before.size - prefix.size])
    })

    if char != '\'' or has_prefix or not ends_in_letter(before) {
      @skip_string(edit rest, syntax, pair)
    }
  }
}

fn Ending.skip_string(edit self, edit rest: Str, syntax: Syntax, pair: Pair) {
  while rest.next_char() is some(char) {
    if char == pair.close or (char == '\n' and pair.kind == :quote) { return }
    if syntax.escape == char { @is_escaped = rest.next_char() is none }
  }

  @is_in_string = true
  @missing.push("{pair.close}")
}
