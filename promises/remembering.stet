// What is promised about which closers count as supplied after a key.
part of autoclose

// Nothing comes to count as supplied, except the closer that this key adds.
spec fn Keystroke.counts_no_other_closer_as_supplied(self, after: Memory) -> Bool {
  every position: Int {
    if after.is_supplied(position) {
      (@adds_pair() and @response.selection.end() <= position < @inserted_end())
        or (@origin_of(position) is some(origin) and @session.has_supplied(@text, origin))
    }
  }
}

// The closer that this key adds is remembered.
spec fn Keystroke.remembers_new_closer(self, after: Memory) -> Bool {
  if @key is :char(char) and @adds_pair() {
    any supplied in after.supplied {
      @supplies(supplied) and @syntax().pair_opened_by(char) == supplied.pair
    }
  }
}

// A closer is remembered until it's stepped over, or it or its opener is replaced. So is its
// padding, unless that is replaced first. The edit for a wrap only seems to replace the selection,
// so that has the next two promises instead.
spec fn Keystroke.follows_closers_through_edit(self, after: Memory) -> Bool {
  if @start() == @end() or not @adds_pair() { @carries_over(@earlier_closers(), after.supplied) }
}

// A wrap replaces nothing, so it keeps every closer.
spec fn Keystroke.follows_closers_through_wrap(self, after: Memory) -> Bool {
  if @adds_pair() {
    any added in after.supplied {
      @supplies(added) and every earlier in @earlier_closers() {
        any kept in after.supplied { earlier.becomes(kept, :wrap(added.pair, @start(), @end())) }
      }
    }
  }
}

// A wrap remembers no closer but its own and the earlier ones.
spec fn Keystroke.invents_no_closer_in_wrap(self, after: Memory) -> Bool {
  if @adds_pair() {
    every kept in after.supplied {
      @supplies(kept) or any added in after.supplied {
        @supplies(added) and any earlier in @earlier_closers() {
          earlier.becomes(kept, :wrap(added.pair, @start(), @end()))
        }
      }
    }
  }
}

// The promises above are written in these terms.

// Whether this is the pair that the key adds.
spec fn Keystroke.supplies(self, supplied: Supplied) -> Bool {
  @adds_pair()
    and supplied.opener_at == @response.change.start
    and supplied.closer_at == @response.selection.end()
    and supplied.padding_at is none
}

// Whether the later closers are the earlier ones that the key left alone, and any that it added.
internal spec fn Keystroke.carries_over(self, earlier: [Supplied], later: [Supplied]) -> Bool {
  (every supplied in earlier {
    if supplied.survives(@response.change) and not @steps_over(supplied) {
      any kept in later { @moves_pair(supplied, kept) }
    }
  })
    and every kept in later {
      @supplies(kept)
        or any supplied in earlier { @moves_pair(supplied, kept) and not @steps_over(supplied) }
    }
}

spec fn Keystroke.steps_over(self, supplied: Supplied) -> Bool {
  @steps() and supplied.closer_at == @response.change.end
}

// Whether the key's edit makes one remembered pair into the other.
spec fn Keystroke.moves_pair(self, supplied: Supplied, kept: Supplied) -> Bool {
  if @pads() {
    supplied.becomes(kept, :pad(@response.change.start))
  } else {
    supplied.becomes(kept, :replace(@response.change))
  }
}
