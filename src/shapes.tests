import ./parser

test "a partly known list's summary is the start of all that would be written" {
  item = each(
    "1",
    "[]",
    `"日本"`,
    "[[1, 2], 3]",
    `"a text that's so long that it is cut short even on its own"`,
  )
  count = each(0..25)
  known = Shape.known(parser.parse_value(item))
  inner = list([Shape.unknown] + List.filled(count, known))
  written = "[?{", {item}".repeat(count)}]"
  expect inner.summary() == values.summarized(written)
  expect list([inner, :unknown]).summary() == values.summarized("[{written}, ?]")
}
