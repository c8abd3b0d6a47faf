import ./core/languages { javascript }
import ./tests/helpers/model { ending_of }
import ./tests/helpers/picks { Picks, spelled }
import ./tests/helpers/samples { samples }

expect retyped(javascript, "g(f(a))", 2, 6) == "g(f(a))"

expect retyped(javascript, "(x)", 0, 3, "f(a) // note", is_backward: each(false, true)) == "(x)"

// A line that isn't balanced is left with the closer that was supplied.
expect retyped(javascript, "f(a", 0, 3) == "f(a)"

type SampleIndex = Int where 0 <= it < samples.size

// The proof would say little if its "balanced" left lines out, so that definition is tried against
// the tests' own.
fn sample_line(index: SampleIndex, picks: Picks<16>, is_balanced: Bool) -> Text {
  spec syntax = samples[index].syntax
  tested claim if is_balanced { plain.is_balanced(syntax, result, 0) }
  tested claim ending_of(syntax, result).is_in_comment
    or plain.is_balanced(syntax, result, 0) == ending_of(syntax, result).is_balanced()

  sample = samples[index]
  if is_balanced { sample.balanced_text(picks) } else { spelled(sample.pieces, picks) }
}

test "the proof means the same by a balanced line as these tests do" (
  picks: Picks<16>,
  is_balanced: Bool,
) {
  for index, sample in samples {
    line = sample_line(index, picks, is_balanced)
    if ending_of(sample.syntax, line).is_balanced() {
      expect retyped(sample.syntax, line, 0, line.size) == line
    }
  }
}

test "the proof about several lines is about the keys that a host would press" {
  layout = Layout { indent: :tab, line_break: :crlf }
  outcome = " f(\r\n \ta\r\n )"
  expect typed_between(javascript, layout, " f", "(\r\na\r\n)", "\n)", outcome)
    == Typed { before: outcome, after: "\n)" }

  // Before the end of a line, Enter can split the writer's own pair.
  expect typed_between(javascript, layout, "(", "\r\n", ")", "(\r\n\t").after == "\r\n)"
}

// That proof reads the text as it comes out, so it would say little if indenting could unbalance
// it.
fn sample_block(index: SampleIndex, picks: Picks<16>) -> Text {
  spec syntax = samples[index].syntax
  tested claim succeeds and plain.is_balanced(syntax, result, 0)

  sample = samples[index].with_keys("\n\n")
  typed_between(sample.syntax, Layout {}, "", sample.balanced_text(picks), "", "").before
}

test "balanced text is still balanced once it has been indented" (picks: Picks<16>) {
  for index, sample in samples {
    expect ending_of(sample.syntax, sample_block(index, picks)).is_balanced()
  }
}
