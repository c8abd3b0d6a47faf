// What is promised about the closers that go when their openers become part of a comment marker, as
// the ( of (* does.
part of autoclose

// Apart from the gap before a closer that it steps over, a character replaces or keeps just the
// selection. It removes closers after that only by completing a marker, and then goes on until
// the next closer's opener isn't part of that marker.
spec fn Keystroke.removes_all_closers_of_marker(self) -> Bool {
  if @key is :char(char) {
    stop = @removed_closers_end()
    (stop == @end()
        or (plain.completes_marker(@syntax(), @earlier_text(), char)
          and any supplied in @earlier_closers() { supplied.closer_end() == stop }))
      and every comment in @syntax().comments {
        if plain.marker_start(comment, @earlier_text(), char) is some(at) {
          every supplied in @earlier_closers() {
            not supplied.starts_at(stop) or not (at <= supplied.opener_at < @start())
          }
        }
      }
  }
}

// A character removes no closer or padding but those whose openers are part of a marker that it
// completes.
spec fn Keystroke.removes_only_closers_of_marker(self) -> Bool {
  if @key is :char(char) {
    every position in @end()..@removed_closers_end() {
      any comment in @syntax().comments {
        plain.marker_start(comment, @earlier_text(), char) is some(at)
          and any supplied in @earlier_closers() {
            supplied.covers(position) and at <= supplied.opener_at < @start()
          }
      }
    }
  }
}

// Where the closers that a character removes from after the selection end. With none, that is the
// selection's end. A step removes none, though it may take the padding or the new line before one.
internal spec fn Keystroke.removed_closers_end(self) -> Int {
  if @steps() { @end() } else { @consumed_end() }
}
