// Writes the tree out in full, with each variable as its slot.
fn shape(expr: Expr) -> Text {
  parts = expr.children().map(child => shape(child)).join(" ")
  match expr.form {
    :literal(value) => value.source()
    :variable(slot) => "${slot}"
    :bind(_, _, _) => "(let {parts})"
    :branch(_, _, _) => "(if {parts})"
    :unary(operator, _) => "({operator.spelling} {parts})"
    :binary(operator, _, _) => "({operator.spelling} {parts})"
    :call(function, _) => "(#{function} {parts})"
  }
}

fn parsed(body: Str) -> Text {
  shape(parse_program("def f(a, b) = {body} def g(c) = c").functions[0].body)
}

fn refusal(source: Str) -> Text {
  _ = parse_program(source) catch e { return "{e.at}: {e.message}" }
  "accepted"
}

test "operators bind and group as usual" {
  expect parsed("1 - 2 - 3 * -a % -4") == "(- (- 1 2) (% (* 3 (- $0)) -4))"
  expect parsed("a + 1 :: 2 :: b == b") == "(== (:: (+ $0 1) (:: 2 $1)) $1)"
  expect parsed("a and b or a < b and a") == "(if (if $0 $1 false) true (if (< $0 $1) $0 false))"
  expect parsed("(1 + 2) * if a then 3 else 4 + 5") == "(* (+ 1 2) (if $0 3 (+ 4 5)))"
}

test "a name means its nearest binding, and a function may be defined later" {
  expect parsed("let a = a in g(let c = a in c) + a") == "(let $0 (+ (#1 (let $2 $3)) $2))"
}

test "lists, and values on their own" {
  expect parsed("[a, 1, [],]") == "(:: $0 [1, []])"
  expect parse_value(`[-9223372036854775808, "a", true]`).source()
    == `[-9223372036854775808, "a", true]`
  expect parse_value("1 + 1") fails SyntaxError { message: "expected a constant", .. }
  expect parse_value("1 1") fails SyntaxError { at: 2, .. }
}

test "a constant's name is read just as its value would be, wherever it's defined" {
  value = each("3", "0", "-3", "-9223372036854775808", "true", `"a"`, "[]", `[1, ["a"]]`)
  body = each("k", "-k", "--k * 2", "-(k)", "a -k", "[k, k]", "[k, a, k]", "a :: k", "g(k) or k")
  source = each(
    "def k = {value} def f(a, b) = {body} def g(c) = c",
    "def f(a, b) = {body} def k = {value} def g(c) = c",
    "def f(a, b) = {body} def g(c) = c def k = {value}",
  )
  expect shape(parse_program(source).functions[0].body) == parsed(body.replace("k", value))
}

test "a parameter or a let hides a constant, for as long as it's in scope" {
  expect parsed("[a, -a] def a = 1") == "(:: $0 (:: (- $0) []))"
  expect parsed("(let k = k in -k) + k def k = 1") == "(+ (let 1 (- $2)) 1)"
}

test "a constant has no names or operations" {
  value = each("1 + 2", "1 :: []", "-(1)", "j", "[1, j]", "f()", "head([1])", "let a = 1 in 2")
  expect refusal("def j = 1 def k = {value} def f() = 1")
    == "18: expected a constant, with no names or operations"
}

test "the other mistakes with constants are reported where they are" {
  expect refusal("def k = 1") == "9: there's no function, only constants"
  expect refusal("def k = 1 def k = 1 def f() = 1") == "14: `k` is defined twice"
  expect refusal("def k = 1 def k() = 1") == "14: `k` is defined twice"
  expect refusal("def k() = 1 def k = 1") == "16: `k` is defined twice"
  expect refusal("def head = 1") == "4: `head` is built in"
  expect refusal("def k 1") == "6: expected `(` or `=`"
  expect refusal("def k = def f() = 1") == "8: expected an expression"
  expect refusal("def k = 1 2 def f() = 1") == "10: expected the end of the constant"
  expect refusal("def k = 1 def f() = -k(2)") == "21: there's no function `k`"
}

test "mistakes are reported where they are" {
  expect refusal("") == "0: expected `def`"
  expect refusal("def f() =") == "9: expected an expression"
  expect refusal("def f() = 1 2") == "12: expected an operator or `def`"
  expect refusal("def f() = [1 2]") == "13: expected `,` or `]`"
  expect refusal("def f(a, a) = 1") == "9: `a` is already a parameter"
  expect refusal("def f() = 1 def f() = 2") == "16: `f` is defined twice"
  expect refusal("def head(a) = 1") == "4: `head` is built in"
  expect refusal("def f() = (let a = 1 in a) + a") == "29: `a` isn't a variable here"
  expect refusal("def f() = g()") == "10: there's no function `g`"
  expect refusal("def f(a) = f()") == "11: `f` takes 1 argument, not 0"
  expect refusal("def f() = not(1, 2)") == "10: `not` takes 1 argument, not 2"
  expect refusal("def f() = 1 < 2 < 3") == "16: comparisons don't chain, so join them with `and`"
  expect refusal("def f() = 9223372036854775808") == "10: this number doesn't fit in 64 bits"
}

test "nesting is limited, whether or not the parser recurses" {
  piece = each("1 + ", "1 :: ", "let a = 1 in ", "- ")
  expect refusal("def f(a) = {piece.repeat(3_999)}a") == "accepted"
  expect refusal("def f(a) = {piece.repeat(4_000)}a")
    == "11: this nests more than 4,000 levels deep"
}

test "damaged source is read or refused, without a panic" (position: u8, inserted: Char?) {
  source = each(
    `def f(a, b) = let c = [a, "x"] in if -a < 1 or b then g(c) else head(c) def g(c) = c`,
    `def j = [-1, "x"] def k = 2 def f(a) = a :: j == -k`,
  )
  at = Int(position) % source.size
  _ = refusal(
    if inserted is some(c) { "{source[..at]}{c}{source[at + 1..]}" } else { source[..at] }
  )
}
