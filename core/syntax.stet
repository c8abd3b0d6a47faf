// What a host says about the language that is being typed.
import ./lines
import ./plain
import ./words

pub data Syntax {
  pairs: List<Pair>,
  // Takes the meaning from the character after it, in code and in strings that aren't raw.
  escape: Char? = none,
  comments: List<Comment> = [],
  // Words after which an apostrophe starts a string, such as Python's "f" and "r".
  string_prefixes: List<Text> = [],
  // The opening quotes of raw strings, in which the escape character is an ordinary one.
  raw_quotes: List<Char> = [],
}

// Brackets nest and hold code. Quotes hold a string, which ends with its line unless the quote is
// multiline.
pub type PairKind = bracket | quote | multiline_quote

pub data Pair { open: Char, close: Char, kind: PairKind }

pub fn Pair.bracket(open: Char, close: Char) -> Pair { Pair { open, close, kind: :bracket } }

pub fn Pair.quote(mark: Char) -> Pair { Pair { open: mark, close: mark, kind: :quote } }

pub fn Pair.multiline_quote(mark: Char) -> Pair {
  Pair { open: mark, close: mark, kind: :multiline_quote }
}

// A comment's opening marker, and its closing one if it has any. A nested comment can hold others
// of its own kind.
pub type Comment = line(Text) | block(Text, Text) | nested(Text, Text)

pub fn Comment.opener(self) -> Str {
  match self {
    :line(open) | :block(open, _) | :nested(open, _) => open
  }
}

pub fn Comment.closer(self) -> Str? {
  match self {
    :line(_) => none
    :block(_, close) | :nested(_, close) => close
  }
}

pub type BadSyntax = blank_delimiter(Char) | two_meanings(Char) | bad_marker(Text)

BadSyntax is Shown {
  fn text(self) -> Text {
    match self {
      :blank_delimiter(char) => "U+{Int(char).hex(4)} is white space, so it can't be a delimiter"
      :two_meanings(char) => "{char} has two meanings among the pairs and the escape character"
      :bad_marker(marker) => "the comment marker \"{marker}\" is empty or has a line break"
    }
  }
}

// Refuses a syntax in which text would have no one reading.
pub fn Syntax.check(self) fails BadSyntax {
  claim succeeds == @is_valid()

  var meaningful_in_code = List<Char>()
  if @escape is some(escape) { meaningful_in_code.push(escape) }
  for at, pair in @pairs {
    invariant every char: Char {
      meaningful_in_code.count_of(char) == meanings(@escape, @pairs[..at], char)
    }

    meaningful_in_code.push(pair.open)
    if pair.kind == :bracket { meaningful_in_code.push(pair.close) }
  }

  for index, char in meaningful_in_code {
    invariant every other: Char {
      meaningful_in_code[..index].count_of(other) <= if other.is_space() { 0 } else { 1 }
    }

    if char.is_space() { fail :blank_delimiter(char) }
    if meaningful_in_code[..index].has(char) { fail :two_meanings(char) }
  }

  // A closing quote only counts inside its string, so “ can both end „this“ and start “that”.
  for pair in @pairs {
    if pair.close.is_space() { fail :blank_delimiter(pair.close) }
    if @escape == pair.close { fail :two_meanings(pair.close) }
  }

  for comment in @comments {
    check_marker(comment.opener())
    if comment.closer() is some(closer) { check_marker(closer) }
  }
}

fn check_marker(marker: Str) fails BadSyntax {
  claim succeeds == is_marker(marker)

  if marker.is_empty() or marker.has('\n') or marker.has('\r') { fail :bad_marker(marker) }
}

pub fn Syntax.pair_opened_by(self, char: Char) -> Pair? {
  @pairs.first_where(pair => pair.open == char)
}

// A bracket is never raw, even if it's listed.
pub fn Syntax.is_raw(self, pair: Pair) -> Bool {
  claim result == plain.is_raw(self, pair)

  pair.kind != :bracket and @raw_quotes.has(pair.open)
}

// If typing char after a text spells a comment's opening marker, returns where the longest one
// starts.
pub fn Syntax.marker_completed_by(self, before: Str, char: Char) -> Size? {
  claim (result is not none) == plain.completes_marker(self, before, char)
  claim if result is some(first) {
    any comment in @comments { plain.marker_start(comment, before, char) == first }
  }

  claim every comment in @comments {
    if plain.marker_start(comment, before, char) is some(at) {
      result is some(first) and first <= at
    }
  }

  starts = @comments.filter_map(comment => comment.marker_start(before, char))
  starts.min()
}

// Whether char could be part of a comment's opening marker when only indentation is before it.
pub fn Syntax.may_start_marker(self, char: Char) -> Bool {
  claim result == plain.may_start_marker(self, char)

  @comments.any(comment => {
    marker = comment.opener()
    marker[lines.indentation(marker).size..].starts_with("{char}")
  })
}

fn Comment.marker_start(self, before: Str, char: Char) -> Size? {
  claim if result is some(at) {
    plain.marker_start(self, before, char) == at
  } else {
    plain.marker_start(self, before, char) is none
  }

  head = try @opener().strip_suffix("{char}")
  earlier = try before.strip_suffix(head)
  if words.joins_word(earlier, @opener()) { none } else { earlier.size }
}

// Whether text has just one reading in this syntax.
pub spec fn Syntax.is_valid(self) -> Bool {
  (every char: Char {
    meanings(@escape, @pairs, char) <= if char.is_space() { 0 } else { 1 }
  })
    and (every pair in @pairs { not pair.close.is_space() and @escape != pair.close })
    and every comment in @comments {
      is_marker(comment.opener()) and if comment.closer() is some(closer) { is_marker(closer) }
    }
}

// How many things a character can do in code: escape, open a pair or close a bracket.
spec fn meanings(escape: Char?, pairs: [Pair], char: Char) -> Int {
  (if escape == char { 1 } else { 0 })
    + pairs.count(pair => pair.open == char)
    + pairs.count(pair => pair.kind == :bracket and pair.close == char)
}

spec fn is_marker(marker: Str) -> Bool {
  marker.size > 0 and every byte in marker.bytes { byte is not '\n' | '\r' }
}

pub spec fn Syntax.closes_bracket(self, char: Char) -> Bool {
  any pair in @pairs { pair.kind == :bracket and pair.close == char }
}
