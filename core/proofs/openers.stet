// What can be open in the plain reading, and in what order. The reader, stepping, lining up and the
// proofs about balanced text all use this.
part of plain

// Whether each opener comes after those that are listed before it, and before an end.
spec fn are_outermost_first(openers: [Opener], end: Int) -> Bool {
  every i, opener in openers {
    opener.at < end and every earlier in openers[..i] { earlier.at < opener.at }
  }
}

// Whatever is open belongs to the syntax, and the innermost opener is the latest.
pub proof fn state_is_well_formed(syntax: Syntax, text: Str, position: Int) {
  require position >= 0

  spec state = read_up_to(syntax, text, position)

  decreases position

  claim state.place.is_of(syntax) and are_outermost_first(state.openers(), position)

  if position > 0 {
    state_is_well_formed(syntax, text, position - 1)
    earlier = read_up_to(syntax, text, position - 1)
    if text.size <= Size.max_items() and text.is_boundary(position - 1) {
      token_keeps_state_well_formed(syntax, earlier, text[..position - 1], text[position - 1..])
    }
  }
}

proof fn token_keeps_state_well_formed(syntax: Syntax, state: State, before: Str, rest: Str) {
  require before.size + rest.size <= Size.max_items()
  require state.place.is_of(syntax) and are_outermost_first(state.openers(), before.size)

  spec next = state.after_token(syntax, before, rest)
  claim next.place.is_of(syntax) and are_outermost_first(next.openers(), before.size + 1)

  if words.first_char(rest) is some(char) { closing_keeps_order(state.brackets, char, before.size) }
}

proof fn closing_keeps_order(brackets: [Opener], char: Char, end: Int) {
  require are_outermost_first(brackets, end)
  decreases brackets.size
  claim are_outermost_first(closed_by(brackets, char), end)

  if brackets.last() is some(last) {
    closing_keeps_order(brackets[..brackets.size - 1], char, last.at)
  }
}

// An opener stays open until its closer comes, or there is a mismatch.
pub proof fn token_keeps_opener_open(
  syntax: Syntax,
  state: State,
  before: Str,
  rest: Str,
  opener: Opener,
) {
  require state.openers().has(opener) and state.place.is_of(syntax)

  spec next = state.after_token(syntax, before, rest)
  claim next.openers().has(opener)
    or next.mismatch_at == before.size
    or (state.openers().last() == opener
      and words.first_char(rest) == opener.pair.close
      and not continues_word(syntax, rest)
      and state.opener_closed_by(opener.pair.close) == opener.at)
}

// What a character could close are just the open brackets of its kind.
pub proof fn openers_are_brackets(brackets: [Opener], char: Char) {
  decreases brackets.size
  claim every at in openers_for(brackets, char) {
    any opener in brackets { opener.at == at }
  }

  claim every opener in brackets {
    if opener.pair.close == char { openers_for(brackets, char).has(opener.at) }
  }

  if brackets.size > 0 { openers_are_brackets(brackets[..brackets.size - 1], char) }
}

// Whatever a character closes in code is one of the syntax's brackets, and lies in the text.
pub proof fn closes_only_brackets(syntax: Syntax, text: Str, char: Char) {
  spec state = read(syntax, text)
  claim if state.can_open() and state.opener_closed_by(char) is some(at) {
    syntax.closes_bracket(char) and at < text.size
  }

  state_is_well_formed(syntax, text, text.size)
  has_only_brackets(syntax, text, text.size, char)
}

proof fn has_only_brackets(syntax: Syntax, text: Str, position: Int, char: Char) {
  decreases position
  claim syntax.closes_bracket(char)
    or openers_for(read_up_to(syntax, text, position).brackets, char).is_empty()

  if position > 0 { has_only_brackets(syntax, text, position - 1, char) }
}

pub spec fn State.has_openers_in(self, syntax: Syntax, text: Str) -> Bool {
  (every opener in @brackets { opener.pair.kind == :bracket })
    and if @place is :string(quote) {
      quote.pair.kind != :bracket
        and syntax.pairs.has(quote.pair)
        and words.has_char_at(text, quote.pair.open, quote.at)
    }
}

// Each opener is of its own kind, and a string starts with its quote.
pub proof fn openers_are_in_text(syntax: Syntax, text: Str, position: Int) {
  decreases position
  claim read_up_to(syntax, text, position).has_openers_in(syntax, text)

  if position > 0 {
    at = position - 1
    openers_are_in_text(syntax, text, at)
    if text.is_boundary(at) {
      token_keeps_openers_in_text(syntax, read_up_to(syntax, text, at), text, at)
    }
  }
}

proof fn token_keeps_openers_in_text(syntax: Syntax, state: State, text: Str, at: Int) {
  require text.is_boundary(at) and state.has_openers_in(syntax, text)
  claim state.after_token(syntax, text[..at], text[at..]).has_openers_in(syntax, text)

  if words.first_char(text[at..]) is some(char) { closing_adds_nothing(state.brackets, char) }
}

proof fn closing_adds_nothing(brackets: [Opener], char: Char) {
  require every opener in brackets { opener.pair.kind == :bracket }
  decreases brackets.size
  claim every opener in closed_by(brackets, char) { opener.pair.kind == :bracket }

  if brackets.size > 0 { closing_adds_nothing(brackets[..brackets.size - 1], char) }
}

pub proof fn splits_in_code(syntax: Syntax, before: Str, after: Str) {
  require syntax.is_valid() and is_between_brackets(syntax, before, after)
  claim read(syntax, before).place is :code

  openers_are_in_text(syntax, before, before.size)
  if read(syntax, before).place is :string(quote) {
    prove every pair in syntax.pairs {
      if words.last_char(before) == pair.open and quote.at == before.size - pair.open.utf8_size() {
        pair == quote.pair
      }
    } by {
      prove syntax.pairs.count(each => each.open == pair.open) <= 1
    }
  }
}
