fn kinds(source: Str) -> List<TokenKind> { tokens(source).map(token => token.kind) }

test "words, numbers, marks and comments" {
  expect kinds("if iffy<=12 # a comment\n::")
    == [:mark("if"), :name("iffy"), :mark("<="), :digits("12"), :mark("::"), :end]
  expect tokens(" ab  ").map(token => (token.span.start, token.span.end)) == [(1, 3), (3, 3)]
}

test "a text has four escapes, and may hold a #" {
  expect kinds(`"é#\n\t\"\\"`) == [:text("é#\n\t\"\\"), :end]
}

test "mistakes are reported where they are" {
  expect tokens("a $") fails SyntaxError { message: "unexpected character", at: 2 }
  expect tokens("1st") fails SyntaxError { message: "a name can't start with a digit", at: 0 }
  expect tokens(` "a\q"`) fails SyntaxError { message: "unknown escape", at: 3 }
  expect tokens(" \"a\n\"") fails SyntaxError { message: "this text has no closing quote", at: 1 }
  expect tokens("\"\t\"") fails SyntaxError {
    message: "a text can't hold a control character",
    at: 1,
  }
}
