// What is promised about adding a pair, and about the selection that an opener is typed over.
part of autoclose

// A pair is only added in code, by an opener that is neither escaped, an apostrophe nor the end of
// a comment marker.
spec fn Keystroke.pairs_only_in_code(self) -> Bool {
  if @key is :char(char) and @adds_pair() { @has_place_for_pair(char) }
}

// No pair is added for an apostrophe that follows a letter. This is said in the spec's own words,
// so it would still catch a slip in plain.stet's definition of an apostrophe.
spec fn Keystroke.never_pairs_an_apostrophe(self) -> Bool {
  if @key is :char('\'' | '’') and ends_in_letter(@earlier_text()) { not @adds_pair() }
}

// An opener in code does wrap a selection, and does get its closer at the end of the text.
spec fn Keystroke.pairs_when_due(self) -> Bool {
  if @key is :char(char) and (@start() < @end() or @end() == @text.size) {
    @adds_pair() == @has_place_for_pair(char)
  }
}

// A pair goes around the selection, which is kept with its direction, and nothing else changes.
spec fn Keystroke.puts_pair_around_selection(self) -> Bool {
  if @key is :char(char) and @adds_pair() {
    @syntax().pair_opened_by(char) is some(pair)
      and @replaces(@start(), @end())
      and @response.change.inserted == "{char}{@text[@start()..@end()]}{pair.close}"
      and @moves_selection_past(char)
  }
}

// Where an opener may start a pair, the same text stays selected, in the same direction, unless
// that is just one opening quote.
spec fn Keystroke.keeps_selection_for_opener(self, after: Memory) -> Bool {
  kept = @response.selection
  if @key is :char(char) and plain.would_open(@syntax(), @earlier_text(), char) {
    @selects_opening_quote()
      or (@moves_selection_past(char)
        and after.text.bytes[kept.start()..kept.end()] == @text.bytes[@start()..@end()])
  }
}

// No other character leaves anything selected. An opener that does, and adds no pair, just goes
// in before the selection.
spec fn Keystroke.keeps_no_other_selection(self) -> Bool {
  if @key is :char(char) and not @response.selection.is_empty() {
    @start() < @end()
      and plain.would_open(@syntax(), @earlier_text(), char)
      and not @selects_opening_quote()
      and (@adds_pair()
        or (@replaces(@start(), @start()) and @response.change.inserted == "{char}"))
  }
}

// The promises above are written in these terms.

// Whether a character would open a pair at the selection's start, and that could close at its end.
spec fn Keystroke.has_place_for_pair(self, char: Char) -> Bool {
  plain.would_open(@syntax(), @earlier_text(), char)
    and plain.read(@syntax(), @text[..@end()]).can_end_wrap(@syntax(), char)
}

spec fn Keystroke.selects_opening_quote(self) -> Bool {
  plain.is_opening_quote(@syntax(), @text[..@end()], @start())
}

spec fn Keystroke.moves_selection_past(self, char: Char) -> Bool {
  @response.selection.anchor == @selection.anchor + char.utf8_size()
    and @response.selection.caret == @selection.caret + char.utf8_size()
}

// Whether the text ends in a letter, which may be stored with any number of separate accents.
spec fn ends_in_letter(text: Str) -> Bool {
  decreases text.size

  // No real text is this long, but a user's project has to be told so to prove the call below.
  if text.size > Size.max_items() { return false }
  char = words.last_char(text) else return false
  unicode.is_letter(char)
    or (plain.is_accent(char) and ends_in_letter(text[..text.size - char.utf8_size()]))
}
