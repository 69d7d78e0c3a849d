import ./helpers
import ./samples
import ./specializer { Limits }
import ./variants

const limits = Limits { unfolding: 60, copies: 8 }

const library = """
  def same(a) = a
  def square(v) = v * v
  def first(a, b) = a
  def pick(c, a) = if c then a else 1
  def count(l) = if is_empty(l) then 0 else 1 + count(tail(l))
  def even(n) = n == 0 or odd(n - 1)
  def odd(n) = n != 0 and even(n - 1)
  def last(l) = if is_empty(tail(l)) then head(l) else inner(tail(l))
  def inner(l) = if is_empty(l) then 0 else last(l)
  def fallback(l) = if is_empty(l) then 0 else pick(l, l)
  """

// What's left of the body of f(z, u, x, y), where z is 0 and u is 1, on one line.
fn left_of(body: Str) -> Text {
  remaining = helpers.specialized("def f(z, u, x, y) = {body}\n{library}", ["z=0", "u=1"], limits)
  (entry, _) = remaining.cut_text("\n#")
  helpers.on_one_line(entry).trim_prefix("# f(z = 0, u = 1, x, y) def f(x, y) = ")
}

test "an operation that hands back a number is left out, however its 0 or 1 is known" {
  (zero, one) = each(("0", "1"), ("z", "u"), ("(u - 1)", "square(-u)"))
  e = each("x * y", "-x", "x % y")
  body = each(
    "({e}) + {zero}",
    "{zero} + ({e})",
    "({e}) - {zero}",
    "({e}) * {one}",
    "{one} * ({e})",
    "({e}) / {one}",
    "{zero} + ({e}) * {one} / {one} - {zero}",
  )
  expect left_of(body) == e
}

test "so is one that hands back true or false" {
  e = each("x < y", "x != 4", "not(x)", "is_text(x)", "x == 1 or y == 1")
  body = each(
    "({e}) and true",
    "({e}) or false",
    "if {e} then true else false",
    "(({e}) and u > z) or u < z",
  )
  expect left_of(body) == e
}

test "nothing else is simplified" {
  body = each(
    "[0 - x * y, 1 / (x - y), (x - y) % 1, (x - y) * 0, 0 * (x - y), x * y + 1, (x - y) * -1]",
    "[x < y and false, x < y or true, if x < y then false else true, (x < y) == true]",
  )
  expect left_of(body) == body
}

test "a later constant isn't known" {
  (body, left) = each(
    ("-x * later(u)", "-x * 1"),
    ("later(0) + -x", "0 + -x"),
    ("let a = later(1) in a * -x", "1 * -x"),
    ("-x + later(0) * 1", "-x + 0"),
    ("x < y and later(true)", "x < y and true"),
    ("later(-x) * 1", "-x"),
  )
  expect left_of(body) == left
}

test "an operand's type is seen through lets and branches" {
  (body, left) = each(
    ("let d = x - y in d * 1 + d", "let d = x - y in d + d"),
    ("(let d = x - y in d * d) + 0", "let d = x - y in d * d"),
    ("(if x then -y else 2) + 0", "if x then -y else 2"),
    ("(if x then -y else fail(y)) + 0", "if x then -y else fail(y)"),
    ("pick(x, -y * 1)", "pick(x, -y)"),
  )
  expect left_of(body) == left
}

test "an operation stays where it may be what catches a wrong type" {
  body = each(
    "x + 0",
    "1 * head(x)",
    "x and true",
    "(x < y) + 0",
    "x - y and true",
    `"a" + 0`,
    "[x] * 1",
    "(if x then -y else y) + 0",
    "let a = head(x) in [a * 1, a]",
  )
  expect left_of(body) == body
}

test "the first of several stays, and a let may move once one has gone" {
  expect left_of("x * 1 + 0") == "x * 1"
  expect left_of("let d = x - y in let a = d / x in d * 1 + a") == "let d = x - y in d + d / x"
}

test "a let that would then only rename a variable goes too, and no other does" {
  (body, left) = each(
    ("let d = x - y in square(d * u + z) - d", "let d = x - y in d * d - d"),
    ("let d = x - y in square(later(d) * 1) - d", "let d = x - y in d * d - d"),
    (
      "let d = x - y in let a = d * 1 in let b = a + 0 in let c = b / x in [d, pick(a, b), c, c]",
      "let d = x - y in let c = d / x in [d, pick(d, d), c, c]",
    ),
    ("let d = x - y in first(d, d * 1) - d", "let d = x - y in d - d"),
    ("square(-x * 1)", "let v = -x in v * v"),
    ("square(later(x)) + 0", "let v = x in v * v"),
  )
  expect left_of(body) == left
}

test "an operation goes if what's done next would fail in just the same way" {
  (body, left) = each(
    ("(0 + head(x)) % 18", "head(x) % 18"),
    ("[-(x + 0), not(y and true)]", "[-x, not(y)]"),
    ("if x or false then 1 else 2", "if x then 1 else 2"),
    ("x * 1 + y * 1", "x + y"),
    ("x * 1 < y", "x < y"),
    ("-x + head(y) * 1", "-x + head(y)"),
    ("x * (x * (x * 1))", "x * (x * x)"),
    ("x * 1 + 3 * (x * x)", "x + 3 * (x * x)"),
    ("[x * 1, pick(y, 2 * x)]", "[x, pick(y, 2 * x)]"),
    ("2 * (if x then y + 0 else 1)", "2 * (if x then y else 1)"),
    ("2 * (let a = -x in y + 0)", "2 * (let a = -x in y)"),
    ("same(head(x) + 0) * 2", "head(x) * 2"),
    ("square(x * u + z)", "x * x"),
    ("square(head(x) * u)", "let v = head(x) in v * v"),
    ("let a = x * 1 in let b = y * 1 in (a - b) * (a + b)", "(x - y) * (x + y)"),
    ("let a = x * 1 in [x / y, a]", "[x / y, x]"),
  )
  expect left_of(body) == left
}

test "but not if something else could fail first, or would fail in other words" {
  body = each(
    "x + y * 1",
    "(x + 0) * head(y)",
    "x * 1 + y * x",
    "[x * 1, y - x]",
    "x + 0 == y",
    "not(x + 0)",
    "-(x and true)",
    "pick(y, x + 0)",
    "let a = x + 0 in y * a + a",
    "let a = x + 0 in if y then a * a else 0",
  )
  expect left_of(body) == body
}

test "a variable's type is sure once it has been accepted" {
  (body, left) = each(
    ("if x <= 0 then 0 else x * 1", "if x <= 0 then 0 else x"),
    ("[x - y, x + 0, y + 0]", "[x - y, x, y]"),
    ("[x + 0, x * 1]", "[x + 0, x]"),
    ("pick(-x, x + 0)", "pick(-x, x)"),
    ("let a = -x in [a, a, x + 0]", "let a = -x in [a, a, x]"),
    ("[let a = -x in a * a, x + 0]", "[let a = -x in a * a, x]"),
    ("[x and y, x or false]", "[x and y, x]"),
    ("if is_number(x) then x + 0 else x + 0", "if is_number(x) then x else x + 0"),
    ("if not(is_number(x)) then x + 0 else x + 0", "if not(is_number(x)) then x + 0 else x"),
    ("if x > 0 and y > 0 then y + 0 else y + 0", "if x > 0 and y > 0 then y else y + 0"),
    ("if x or y then y and true else y and true", "if x or y then y and true else y"),
  )
  expect left_of(body) == left
}

test "but not by a check that may not have been made, or that accepts any type" {
  body = each(
    "[if y then -x else 0, x + 0]",
    "if y then -x else x + 0",
    "[x == 1, x + 0]",
    "[is_number(x), x + 0]",
    "[not(x), x + 0]",
    "[let a = head(x) in a * a, let a = head(y) in [a + 0, a]]",
  )
  expect left_of(body) == body
}

test "a call's type is sure if all that its copy can return has that type" {
  (body, left) = each(
    ("count(x) * u", "count(x)"),
    ("even(x) and true", "even(x)"),
    ("pick(x, 2) + z", "pick_1(x)"),
    ("pick(x, y) + z", "pick(x, y) + 0"),
    ("even(x) + z", "even(x) + 0"),
    ("[last(x), inner(y) + z]", "[last(x), inner(y) + 0]"),
    ("[pick(x, y), fallback(y) + z]", "[pick(x, y), fallback(y) + 0]"),
  )
  expect left_of(body) == left
}

test "work that comes with the 0 or 1 is still done in its order" {
  (body, left) = each(
    ("first(z, head(y)) + -x", "let b = head(y) in -x"),
    ("let d = -x in [d * first(u, head(y)), d]", "let d = -x in [let b = head(y) in d, d]"),
    ("-x + first(z, head(y))", "-x + (let b = head(y) in 0)"),
    ("x + first(z, head(y))", "x + (let b = head(y) in 0)"),
    (
      "if x < y then first(true, head(y)) else false",
      "if x < y then let b = head(y) in true else false",
    ),
  )
  expect left_of(body) == left
}

// Whether the code is plainly sure not to have the wrong type. `kinds` has each variable's.
fn kind_of(expr: Expr, kinds: [Kind?]) -> Kind? {
  match expr.form {
    :literal(:number(_)) | :unary(:negate, _) => :number
    :literal(:truth(_)) | :unary(:invert | :is_empty | :is_list | :is_number | :is_text, _) =>
      :truth
    :binary(:add | :subtract | :multiply | :divide | :remainder, _, _) => :number
    :binary(:prepend, _, _) => none
    :binary(_, _, _) => :truth
    :variable(slot) => kinds[slot]
    :bind(_, value, body) => kind_of(body.value, kinds + [kind_of(value.value, kinds)])
    :branch(_, yes, no) if kind_of(yes.value, kinds) == kind_of(no.value, kinds) =>
      kind_of(yes.value, kinds)
    else => none
  }
}

fn has_litter(expr: Expr, kinds: [Kind?]) -> Bool {
  if expr.form is :bind(_, value, body) {
    return has_litter(value.value, kinds)
      or has_litter(body.value, kinds + [kind_of(value.value, kinds)])
  }

  parts = expr.children()
  is_litter = match (
    expr.form,
    parts.map(part => part.constant()?.source() else "e").join(" ")[..],
  ) {
    (:binary(:add | :subtract, _, _), "e 0") | (:binary(:multiply | :divide, _, _), "e 1") =>
      kind_of(parts[0], kinds) is some(:number)
    (:binary(:add, _, _), "0 e") | (:binary(:multiply, _, _), "1 e") =>
      kind_of(parts[1], kinds) is some(:number)
    (:branch(_, _, _), "e true false") => kind_of(parts[0], kinds) is some(:truth)
    else => false
  }

  is_litter or parts.any(part => has_litter(part, kinds))
}

test "none is left in a made-up program on an operand that's plainly of the right type" (
  seed: u32,
) {
  var sample = samples.either(seed)
  if sample.source().contains("later") { return }
  entry = variants.of(0, sample.some_inputs())
  for function in specializer.specialize(sample.program(), entry, limits).program.functions {
    expect not has_litter(function.body, function.parameters.map(_ => none))
  }
}
