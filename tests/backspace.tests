import ../core/languages { javascript, prose }
import ./editor { typing }

test "deleting the opener of an empty pair removes its supplied closer" {
  expect typing(javascript, "f|", "(⌫") == "f|"
  expect typing(javascript, "|", `[("a⌫⌫⌫`) == "[|]"
  expect typing(prose, "a|", "「⌫") == "a|"
}

test "the writer's own closer is never removed" {
  expect typing(javascript, "f(|)", "⌫") == "f|)"
  expect typing(javascript, "|", "()←⌫") == "|)"
  expect typing(javascript, "|", "(a←)←⌫") == "|)a)"
}

test "a supplied closer stays when the character before it isn't its opener" {
  expect typing(javascript, "|", `"\"⌫`) == `"\|"`
  expect typing(javascript, "|", "(a←(→⌫⌫") == "(|)"
}

test "a closer whose opener was deleted is the writer's own" {
  expect typing(javascript, "|", "(a←⌫(→)") == "(a)|)"
}

test "a supplied closer that was deleted isn't mistaken for the next one" {
  expect typing(javascript, "(|)", "(→⌫⌫") == "(|)"
}

test "otherwise Backspace deletes the selection, or what looks like one character" {
  expect typing(javascript, "a^bc|d", "⌫") == "a|d"
  expect typing(javascript, "a{each("é", "e\u{301}", "\r\n", "🇳🇿")}|b", "⌫") == "a|b"
  expect typing(javascript, "|a", "⌫") == "|a"
}
