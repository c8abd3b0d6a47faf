// An opener that is typed back into a line finds the closer that it had, and adds no other.
import autoclose { Pair, Syntax }
import ../core/languages { javascript, prose, python, swedish }
import ./helpers/editor { typing }
import ./helpers/picks { Picks, spelled }

const british = Syntax { pairs: [Pair { open: '‘', close: '’', kind: :quote }] }

// No piece starts a line comment, since a closer after one is taken to be part of it.
const pieces: List<Text> = ["a", "f", "e\u{301}", "1", "_", " ", ".", "(b)"]

test "an opener that is typed back in front of its closer restores the line" (
  contents: Picks<6>,
  later_contents: Picks<6>,
) {
  for syntax in [javascript, python, prose, swedish, british] {
    for pair in syntax.pairs {
      // A string may hold any other delimiter, whether or not that has a partner.
      others = syntax.pairs
        .filter(other => pair.kind != :bracket and other != pair)
        .map(other => "{other.open}")
      enclosed = "{spelled(pieces + others, contents)}{pair.close}"
      for tail in ["", ";", " + {pair.open}{spelled(pieces, later_contents)}{pair.close}"] {
        rest = enclosed + tail
        expect typing(syntax, "x = |{rest}", "{pair.open}") == "x = {pair.open}|{rest}"
      }
    }
  }
}
