// Syntaxes that the tests share.
import ./syntax { Pair, Syntax }

const brackets: List<Pair> = [
  Pair.bracket('(', ')'),
  Pair.bracket('[', ']'),
  Pair.bracket('{', '}'),
]

pub const javascript = Syntax {
  pairs: brackets + [Pair.quote('"'), Pair.quote('\''), Pair.multiline_quote('`')],
  escape: '\\',
  comments: [:line("//"), :block("/*", "*/")],
}

pub const go = Syntax { ..javascript, raw_quotes: ['`'] }

// Its raw quote isn't multiline.
pub const shell = Syntax {
  pairs: brackets + [Pair.quote('"'), Pair.quote('\'')],
  escape: '\\',
  comments: [:line("#")],
  raw_quotes: ['\''],
}

// This is the one that README.md gives.
pub const python = Syntax {
  pairs: [
    Pair.bracket('(', ')'),
    Pair.bracket('[', ']'),
    Pair.bracket('{', '}'),
    Pair.quote('"'),
    Pair.quote('\''),
  ],
  escape: '\\',
  comments: [:line("#"), :block(`"""`, `"""`), :block("'''", "'''")],
  string_prefixes: [
    "r", "u", "b", "f", "t", "R", "U", "B", "F", "T",
    "br", "bR", "Br", "BR", "rb", "rB", "Rb", "RB",
    "fr", "fR", "Fr", "FR", "rf", "rF", "Rf", "RF",
    "tr", "tR", "Tr", "TR", "rt", "rT", "Rt", "RT",
  ],
}

pub const ocaml = Syntax {
  pairs: brackets + [Pair.quote('"')],
  escape: '\\',
  comments: [:nested("(*", "*)")],
}

pub const lua = Syntax { pairs: brackets, comments: [:line("--"), :block("--[[", "]]")] }

pub const basic = Syntax {
  pairs: brackets + [Pair.quote('"')],
  comments: [:line("'"), :line("REM ")],
}

pub const prose = Syntax {
  pairs: [Pair.bracket('「', '」'), Pair { open: '“', close: '”', kind: :quote }, Pair.quote('\'')],
}

// A quote that opens with the same ’ as an apostrophe.
pub const swedish = Syntax { pairs: brackets + [Pair.quote('’'), Pair.quote('\'')] }

// Markers that begin with a letter, kept short so that a few keys can spell them.
pub const batch = Syntax {
  pairs: brackets + [Pair.quote('"')],
  escape: '^',
  comments: [:line("R "), :nested("R(1", "R)")],
}

// Markers that are whole words, and a quote that could be part of a word.
pub const algol = Syntax {
  pairs: brackets + [Pair.quote('_')],
  comments: [:block("co", "co"), :nested("b", "e")],
}
