import ./lexer { nowhere }
import ./machine
import ./model
import ./parser
import ./samples

fn program_source(program: Program) -> Text {
  program.functions.map(function => function_source(program, function)).join("\n")
}

fn reprinted(source: Str) -> Text { program_source(parser.parse_program(source)) }

test "only the parentheses that matter are written" {
  body = each(
    "a - b - (a - b) * -a % -3",
    "(a :: b) :: a + 1 :: b",
    "(a < b) == (a or b) and (a and b) and -(3) != --f(a, -(a + b))",
    "[a, 1, not(b), f(let c = a in c, b)]",
    "(if a then b else 1) + (let c = a in c)",
  )
  expect reprinted("def f(a, b) = ({body})") == "def f(a, b) = {body}"
}

test "a list is written in brackets, however its constant end was written" {
  body = each("[a + 1, 1, 2]", "a + 1 :: [1, 2]", "a + 1 :: 1 :: 2 :: []")
  expect reprinted("def f(a) = {body}") == "def f(a) = [a + 1, 1, 2]"
}

test "a list is laid out in the same way whether or not it's a constant" {
  constant = reprinted("def f() = -[{"1000, ".repeat(30)}]")
  expect constant == reprinted("def f() = -({"1000 :: ".repeat(30)}[])")
  expect constant.lines().all(line => line.size <= 82)
}

test "a variable that shadows another gets a name of its own" {
  expect reprinted("def f(a, a_2) = let a = a in a + a_2")
    == "def f(a, a_2) = let a_3 = a in a_3 + a_2"
}

test "a free name is found even if each name that's taken is in the way" {
  expect free_name("a", Set(), 1) == "a"
  expect free_name("a", Set.of(["a", "a_1", "a_2"].map(name => copy name)), 1) == "a_3"
}

test "long code is broken into lines" {
  source = """
    def f(first_number, second_number) =
      let total = first_number + second_number in
      let difference = first_number - second_number in
      if total < 0 then f(total, difference)
      else if total == 0 then
        first_number * first_number * first_number + second_number * second_number
            + difference
      else 0
    """
  expect reprinted(source.replace("\n", " ")) == source
}

test "an expression that's as deep as is allowed can be read once it's printed" {
  a = syntax.variable(nowhere, 0)
  operator = each(Binary.less, Binary.prepend, Binary.subtract)
  shape = each(0..6)
  var body = copy a
  for _ in 1..syntax.max_nesting {
    body = match shape {
      0 => syntax.binary(nowhere, operator, a, body)
      1 => syntax.binary(nowhere, operator, body, a)
      2 => syntax.branch(nowhere, body, a, a)
      3 => syntax.branch(nowhere, body, a, syntax.literal(nowhere, :truth(false)))
      _ if body.form is not :binary(_, _, _) => syntax.binary(nowhere, operator, a, body)
      4 => syntax.unary(nowhere, :negate, body)
      else => syntax.bind(nowhere, "b", body, a)
    }
  }

  program = Program { functions: [Function { name: "f", parameters: ["a"], body, span: nowhere }] }
  expect parser.parse_program(program_source(program)) succeeds
}

test "a made-up program means the same once it's printed" (seed: u32) {
  var sample = samples.new(seed)
  printed = program_source(sample.program())
  expect reprinted(printed) == printed

  inputs = sample.inputs()
  expected = model.outcome(sample.definitions, inputs) else return
  run = machine.run(parser.parse_program(printed), 0, inputs.map(input => samples.to_value(input)))
  expect samples.outcome(run.answer) == expected
}
