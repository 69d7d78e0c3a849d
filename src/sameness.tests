import ./parser

fn are_same_texts(written: Str, reread: Str) -> Bool {
  are_same(parser.parse_program(written), parser.parse_program(reread))
}

test "layout, a let's name and the spelling of a constant list make no difference" {
  expect are_same_texts(
    `def f(x) = let a = x in a :: ("b" :: []) :: 1 :: []`,
    `def f(x) =   let b = (x) in [b, ["b"], 1]  # comment`,
  )
}

test "any other change does" {
  source =
    `def f(x, y) = let a = head(x) in if a then g(y + 1) else ["b"] def g(z) = 2 def h(z) = 2`
  (from, to) = each(
    ("head", "tail"),
    ("if a", "if x"),
    ("g(y", "h(y"),
    ("y + 1", "y - 1"),
    ("y + 1", "1 + y"),
    (`["b"]`, `[["b"]]`),
    ("def h", "def i"),
    ("h(z)", "h(w)"),
    ("def h(z) = 2", ""),
  )
  expect not are_same_texts(source, source.replace(from, to))
}
