test "an edit replaces its range" {
  var text = "é(a)"
  Edit { start: 3, end: 4, inserted: "bc" }.apply(edit text)
  expect text == "é(bc)"
}

test "an edit that doesn't fit changes nothing" {
  (start, end) = each((-1, 0), (0, 4), (3, 2), (1, 2), (0, 1))
  var text = "éa"
  expect Edit { start, end, inserted: "x" }.apply(edit text) fails BadRange { .. }
  expect text == "éa"
}

test "a selection may run in either direction" {
  selection = each(Selection { anchor: 2, caret: 5 }, Selection { anchor: 5, caret: 2 })
  expect selection.start() == 2 and selection.end() == 5 and not selection.is_empty()
}

expect Selection.at(3).is_empty()

expect "{BadRange { start: 1, end: 2 }}"
  == "bytes 1 to 2 aren't a range of whole characters in the text"
