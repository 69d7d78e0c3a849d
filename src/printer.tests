import ./lexer { nowhere }
import ./machine
import ./model
import ./parser
import ./samples

fn program_source(program: Program) -> Text {
  program.functions.map(function => function_source(program, function)).join("\n")
}

fn reprinted(source: Str) -> Text { program_source(parser.parse_program(source)) }

test "only the parentheses that matter are written" {
  body = each(
    "a - b - (a - b) * -a % -3",
    "(a :: b) :: a + 1 :: b",
    "(a < b) == (a or b) and (a and b) and -(3) != --f(a, -(a + b))",
    "[a, 1, not(b), f(let c = a in c, b)]",
    "(if a then b else 1) + (let c = a in c)",
  )
  expect reprinted("def f(a, b) = ({body})") == "def f(a, b) = {body}"
}

test "a list is written in brackets, however its constant end was written" {
  body = each("[a + 1, 1, 2]", "a + 1 :: [1, 2]", "a + 1 :: 1 :: 2 :: []")
  expect reprinted("def f(a) = {body}") == "def f(a) = [a + 1, 1, 2]"
}

test "a list is laid out in the same way whether or not it's a constant" {
  constant = reprinted("def f() = -[{"1000, ".repeat(30)}]")
  expect constant == reprinted("def f() = -({"1000 :: ".repeat(30)}[])")
  expect constant.lines().all(line => line.size <= 82)
}

test "a variable that shadows another gets a name of its own" {
  expect reprinted("def f(a, a_2) = let a = a in a + a_2")
    == "def f(a, a_2) = let a_3 = a in a_3 + a_2"
}

test "a free name is found even if each name that's taken is in the way" {
  expect free_name("a", Set(), 1) == "a"
  expect free_name("a", Set.of(["a", "a_1", "a_2"].map(name => copy name)), 1) == "a_3"
}

test "long code is broken into lines" {
  source = """
    def f(first_number, second_number) =
      let total = first_number + second_number in
      let difference = first_number - second_number in
      if total < 0 then f(total, difference)
      else if total == 0 then
        first_number * first_number * first_number + second_number * second_number
            + difference
      else 0
    """
  expect reprinted(source.replace("\n", " ")) == source
}

const large = "[100, 11, 12, 13, 14, 15, 16, 17, 18, 19, 20, 21, 22, 23, 24]"

// The definitions of a program in which `k` is a large constant.
fn defined(source: Str) -> Definitions {
  definitions(parser.parse_program("{source} def k = {large}"))
}

test "a constant's name skips those that functions and variables are printed with" {
  (source, name) = each(
    ("def f(a) = k == k", "constant_1"),
    ("def f(a) = k == k def constant_1(constant_2) = 1", "constant_3"),
    ("def f(constant_2) = k == k", "constant_1"),
    ("def f(a) = (let constant_1 = a in a) + (k == k)", "constant_2"),
    ("def f(constant, constant_1) = let constant = 1 in k == k", "constant_3"),
    ("def f(a) = constant_1 == k def constant_1 = {large}", "constant_1"),
  )
  expect defined(source).constants == ["def {name} = {large}"]
}

test "the parts of a constant aren't counted or named" {
  expect defined("def f(a) = [k, k] == k").constants == []
  expect defined("def f(a) = [k == k, [k], a]").functions[0].count("constant_1") == 2
}

test "a list that ends in a named constant is written with ::" {
  expect defined("def f(a) = [k, a :: 1 :: a :: k, -(a :: k), a]").functions
    == ["def f(a) = [constant_1, a :: 1 :: a :: constant_1, -(a :: constant_1), a]"]
}

test "a constant is laid out as a function is" {
  long = "[{"1000, ".repeat(each(12, 30))}]"
  expect defined("def f() = {long} == {long}").constants
    == [reprinted("def constant() = {long}").replace("constant()", "constant_1")]
}

test "an expression that's as deep as is allowed can be read once it's printed" {
  a = syntax.variable(nowhere, 0)
  operator = each(Binary.less, Binary.prepend, Binary.subtract)
  shape = each(0..6)
  var body = copy a
  for _ in 1..syntax.max_nesting {
    body = match shape {
      0 => syntax.binary(nowhere, operator, a, body)
      1 => syntax.binary(nowhere, operator, body, a)
      2 => syntax.branch(nowhere, body, a, a)
      3 => syntax.branch(nowhere, body, a, syntax.literal(nowhere, :truth(false)))
      _ if body.form is not :binary(_, _, _) => syntax.binary(nowhere, operator, a, body)
      4 => syntax.unary(nowhere, :negate, body)
      else => syntax.bind(nowhere, syntax.named("b"), body, a)
    }
  }

  program = Program { functions: [Function { name: "f", parameters: ["a"], body, span: nowhere }] }
  expect parser.parse_program(program_source(program)) succeeds
}

test "a made-up program means the same once it's printed" (seed: u32) {
  var sample = samples.new(seed)
  printed = program_source(sample.program())
  expect reprinted(printed) == printed

  inputs = sample.inputs()
  expected = model.outcome(sample.definitions, inputs) else return
  run = machine.run(parser.parse_program(printed), 0, samples.to_values(inputs))
  expect samples.outcome(run.answer) == expected
}
