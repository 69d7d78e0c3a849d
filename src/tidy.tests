import ./helpers
import ./parser
import ./printer
import ./syntax { Function }

fn tidied_body(body: Str) -> Text {
  program = parser.parse_program("def f(x, y) = {body}")
  function = Function { ..program.functions[0], body: tidied(program.functions[0].body, 2) }
  helpers.on_one_line(printer.function_source(program, function)).trim_prefix("def f(x, y) = ")
}

test "a value that's used once, and first, is moved to where it's used" {
  expect tidied_body("let a = tail(x) in let b = tail(a) in head(b)") == "head(tail(tail(x)))"
  expect tidied_body("let a = x + 1 in let b = y + 1 in 2 * f(a, b)") == "2 * f(x + 1, y + 1)"
  expect tidied_body("let a = -x in let b = y / a in if b then b else x")
    == "let b = y / -x in if b then b else x"
}

test "a value stays if moving it would repeat it, drop it or change the order" {
  body = each(
    "let a = x / y in a + a",
    "let a = x / y in 1",
    "let a = x / y in if x then a else 0",
    "let a = x / y in head(x) + a",
    "let a = x / y in f(head(x), a)",
    "let a = x / y in let b = head(x) in b + b + a",
  )
  expect tidied_body(body) == body
}

test "a later goes, and a constant that was under one says so" {
  program = parser.parse_program("def f(x) = later(1) + later(x) * 1")
  [delayed, product] = tidied(program.functions[0].body, 1).children() else panic("it's a sum")
  expect delayed.constant() == :number(1) and delayed.was_later
  expect product.children().all(operand => operand.is_atom() and not operand.was_later)
}

test "a long run of lets doesn't become one deep expression" {
  program = parser.parse_program("def f(x) = {"let x = x + 1 + 1 + 1 in ".repeat(300)}x")
  expect tidied(program.functions[0].body, 1).nests_within(100)
}
