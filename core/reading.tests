import ./languages { basic, javascript, lua, ocaml, prose, python }

fn context_after(syntax: Syntax, text: Str) -> Context { Reading.of(syntax, text).context() }

test context_after {
  javascript, ""          => :code
  javascript, `"a`        => :string
  javascript, `"a"`       => :code
  javascript, `"a\"`      => :string
  javascript, `"a\\"`     => :code
  javascript, `\"`        => :code
  javascript, `"it's`     => :string
  javascript, `"//"`      => :code
  javascript, "\"a\n"     => :code
  javascript, "\"a\r"     => :code
  javascript, "\"a\\\n"   => :string
  javascript, "\"a\\\r\n" => :string
  javascript, "`a\n"      => :string
  javascript, "don't"     => :code
  javascript, "say 'a"    => :string
  javascript, "say 'a'"   => :code
  javascript, "a /"       => :code
  javascript, "a //"      => :comment
  javascript, "// \"a\n"  => :code
  javascript, "// a\\\n"  => :code
  javascript, "/* a\n"    => :comment
  javascript, "/*/"       => :comment
  javascript, "/* /* */"  => :code
  ocaml, "(* (* *)"       => :comment
  ocaml, "(* (* *) *)"    => :code
  lua, "--[ a\n"          => :code
  lua, "--[[ a\n"         => :comment
  lua, "--[[ a\n]]"       => :code
  python, "f'a"           => :string
  python, "x = rb'a"      => :string
  python, "elf's"         => :code
  python, "\"\"\"a\n"     => :comment
  basic, "x' a"           => :comment
  basic, "1 REM a"        => :comment
  basic, "THEOREM a"      => :code
  basic, `"a\"`           => :code
  prose, "“a“"            => :string
  prose, "“a”"            => :code
}

fn opener_closed(text: Str, char: Char) -> Size? {
  Reading.of(javascript, text).opener_closed_by(char)
}

test opener_closed {
  "a(b(", ')'     => 3
  "a(b()", ')'    => 1
  "a(b())", ')'   => none
  ")(", ')'       => 1
  "([", ')'       => 0
  "(", ']'        => none
  `(")"`, ')'     => 0
  `("`, ')'       => none
  `("`, '"'       => 1
  `("\`, '"'      => none
  `(\`, ')'       => none
  `(\(`, ')'      => 0
  "(/* ( */", ')' => 0
  "(//", ')'      => none
}

expect Reading.of(javascript, "a").can_open()
expect not Reading.of(javascript, each(`\`, `"`, "//")).can_open()
