// Python's strings, in the syntax that the README gives for it.
import ../core/languages { python }
import ./editor { typing }

test "no pair is added in a string in three single quotes" {
  expect typing(python, "'''\na |\n'''", "(") == "'''\na (|\n'''"
}

test "such a string comes out as it was typed" {
  expect typing(python, "|", "'''a⏎b'''") == "'''a\nb'''|"
}
