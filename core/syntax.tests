const round = Pair.bracket('(', ')')

test "an ordinary syntax is accepted" {
  syntax = Syntax {
    pairs: [round, Pair.quote('"'), Pair.multiline_quote('`')],
    escape: '\\',
    comments: [:line("//"), :nested("(*", "*)")],
  }

  expect syntax.check() succeeds
  expect syntax.pair_opened_by('(') == round
  expect syntax.pair_opened_by(')') is none
}

test "a closing quote may open another kind of string" {
  german = Pair { open: '„', close: '“', kind: :quote }
  english = Pair { open: '“', close: '”', kind: :quote }
  expect Syntax { pairs: [german, english] }.check() succeeds
}

test "a character can't have two meanings" {
  expect Syntax { pairs: [round, Pair.bracket('(', ']')] }.check() fails :two_meanings('(')
  expect Syntax { pairs: [round, Pair.bracket('[', ')')] }.check() fails :two_meanings(')')
  expect Syntax { pairs: [Pair.bracket('|', '|')] }.check() fails :two_meanings('|')
  expect Syntax { pairs: [Pair.quote('"')], escape: '"' }.check() fails :two_meanings('"')

  guillemets = Pair { open: '«', close: '»', kind: :quote }
  expect Syntax { pairs: [guillemets], escape: '»' }.check() fails :two_meanings('»')
}

test "white space can't be a delimiter" {
  syntax = each(
    Syntax { pairs: [Pair.bracket('\n', ')')] },
    Syntax { pairs: [Pair { open: '#', close: '\n', kind: :quote }] },
    Syntax { pairs: [], escape: '\n' },
  )

  expect syntax.check() fails :blank_delimiter('\n')
}

test "a comment marker has some text and no line break" {
  marker = each("", "#\n", "\r")
  comment = each(Comment.line(marker), Comment.block("/*", marker), Comment.nested(marker, "*/"))
  expect Syntax { pairs: [], comments: [comment] }.check() fails :bad_marker(_)
}

test "a refusal says what is wrong" {
  expect "{BadSyntax.blank_delimiter(' ')}" == "U+0020 is white space, so it can't be a delimiter"
  expect "{BadSyntax.two_meanings('|')}"
    == "| has two meanings among the pairs and the escape character"
  expect "{BadSyntax.bad_marker("")}" == "the comment marker \"\" is empty or has a line break"
}
