import system { FakeStdout }

test "the demo shows the text after each key" {
  var stdout = FakeStdout.new()
  with Console = edit stdout { show_typing("([⌫a)") }
  expect stdout.out.utf8_lossy() == "(   (|)\n[   ([|])\n⌫   (|)\na   (a|)\n)   (a)|\n"
}
