import random
import ./lexer
import ./machine
import ./printer
import ./samples
import ./syntax { Expr }

test "a text that parses as another program is refused" {
  program = parser.parse_program("def f(x) = x - (1 - 2)")
  expect check_reads_as("def f(x) = x - (1 - 2)\n# note", program) succeeds
  text = each("def f(x) = x - 1 - 2", "def f(x) = x - (1 - 2)\n# note\n-1")
  expect check_reads_as(text, program) fails Unreadable { .. }
}

test "a made-up program's text is accepted, and asks for just the unknown inputs" (seed: u32) {
  var sample = samples.either(seed)
  program = sample.program()
  entry = variants.of(0, sample.some_inputs())
  limits = Limits { unfolding: sample.pick([Size(0), 3, 60]), copies: sample.pick([Size(0), 8]) }
  text = specialized_text(program, entry, limits, sample.source())

  var unknown = List<Text>()
  for at, name in program.functions[0].parameters {
    if entry.known[at] is :unknown { unknown.push(name) }
  }

  reread = parser.parse_program(text)
  expect reread.functions[0].name == program.functions[0].name
  expect reread.functions[0].parameters == unknown
}

test "calls that nest half as deep as is allowed are accepted, however wide they are" {
  (width, depth) = each((1, 1_990), (3, 1_990), (10, 450), (900, 5), (1_100, 4))
  body = each("z", "if z then a0 else z")
  source = """
    def f(x) = {"g({"-x, ".repeat(width)}".repeat(depth)}last(x){")".repeat(depth)}
    def g({List.filled_by(width, at => "a{at}, ").join("")}z) = {body}
    def last(x) = {"- ".repeat(990)}x
    """
  entry = variants.of(0, [none])
  limits = Limits { unfolding: 10, copies: 1 }
  expect specialized_text(parser.parse_program(source), entry, limits, none) succeeds
}

test "what's known isn't kept if that would make the program too deep, and the reason says so" {
  (body, reason) = each(
    ("let l = repeat(5000, x) in [head(l), l]", "unfolding it nested too deeply"),
    ("{"one(-x, -x) + ".repeat(2_100)}0", "left unknown, to stay within the limit on nesting"),
    ("head([{"[-x, -x], ".repeat(2_100)}])", "keeping what's known of it would pass the limit"),
  )
  source = """
    def f(x) = {body}
    def repeat(n, x) = if n == 0 then [] else x :: repeat(n - 1, x)
    def one(a, b) = 1
    """
  program = parser.parse_program(source)
  text = specialized_text(program, unknown_x, Limits { unfolding: 10_000, copies: 3 }, source)
  expect machine.run(parser.parse_program(text), 0, [:number(1)]).answer
    == machine.run(program, 0, [:number(1)]).answer
  expect text.contains(reason)
}

test "any text that's accepted as an input can be printed, in code and comments" (contents: Text) {
  value = parser.parse_value("\"{contents}\"") catch _ { return }
  source = "def f(x, k) = if x then k else fail([k])"
  entry = variants.of(0, [none, value])
  limits = Limits { unfolding: 1, copies: 1 }
  expect specialized_text(parser.parse_program(source), entry, limits, source) succeeds
}

// The first of each kind is printed in 60 bytes, and the second in 61.
const constants: List<Text> = [
  "[10, 11, 12, 13, 14, 15, 16, 17, 18, 19, 20, 21, 22, 23, 24]",
  "[100, 11, 12, 13, 14, 15, 16, 17, 18, 19, 20, 21, 22, 23, 24]",
  `"The quantity at this café must be a number from 1 to\tten"`,
  `"The quantity at this café must be a number from 1 to\tten."`,
]

// Makes up code in which the same constants are reached in many ways: whole, as parts, as the ends
// of lists, and in pieces that only join once they're printed. Its names get in the way, too.
fn code_with_constants(edit rng: random.Rng, depth: Int) -> Text {
  if depth == 0 or rng.chance(0.1) {
    long = constants[1]
    leaves = constants + ["x", "x", "1", "[]", "tail(0 :: {long})", "(later(100) :: tail({long}))"]
    return leaves[rng.below(leaves.size)]
  }

  a = code_with_constants(edit rng, depth - 1)
  b = code_with_constants(edit rng, depth - 1)
  forms = [
    "[{a}, {b}]",
    "[later({a}), {b}]",
    "({a} :: {b})",
    "({a} == {b})",
    "(if x == {a} then {b} else {a})",
    "(let constant = is_list(x) in [{a}, constant, constant, {b}])",
    "constant({a}, {b})",
  ]
  forms[rng.below(forms.size)]
}

fn program_with_constants(seed: u32) -> Program {
  var rng = random.new(seed)
  entry = code_with_constants(edit rng, 4)
  helper = constants[rng.below(constants.size)]
  parser.parse_program("def f(x) = {entry} def constant(a, b) = if a == b then {helper} else b")
}

const unknown_x = variants.of(0, [none])
const few = Limits { unfolding: 10, copies: 3 }

// The whole constants of a program, in order, as `run` prints them.
fn constants_of(program: Program) -> List<Text> {
  program.functions.flat_map(function => constants_in(function.body))
}

fn constants_in(expr: Expr) -> List<Text> {
  if expr.form is :literal(value) { return [value.source()] }
  expr.children().flat_map(child => constants_in(child))
}

// The constants in a text's functions, with a named one as its name in quotes, and the definitions.
data Written { uses: List<Text>, definitions: List<(Text, Text)> }

fn written_in(text: Str) -> Written {
  var marked = "", definitions = List<(Text, Text)>()
  for section in text.split_text("\n\n") {
    if section.strip_prefix("def ") is some(rest) and rest.cut_text(" =") is (name, some(value)) {
      definitions.push((name, parser.parse_value(value).source()))
      marked.add("def {name} = \"{name}\"\n")
    } else {
      marked.add("{section}\n")
    }
  }

  Written { uses: constants_of(parser.parse_program(marked)), definitions }
}

test "no whole constant of over 60 bytes is written twice" (seed: u32) {
  expect constants.map(constant => constant.size) == [60, 61, 60, 61]

  written = written_in(specialized_text(program_with_constants(seed), unknown_x, few, none))
  all = written.uses + written.definitions.map(definition => definition.1)
  expect all.filter(one => one.size > 60 and all.count(other => other == one) > 1) == []
}

// What would be printed if nothing were named.
fn unnamed_text(program: Program) -> Text {
  remaining = specializer.specialize(program, unknown_x, few).program
  remaining.functions.map(function => printer.function_source(remaining, function)).join("\n")
}

test "just the repeated large constants are named, in order, by the first free names" (seed: u32) {
  program = program_with_constants(seed)
  unnamed = unnamed_text(program)
  tokens = lexer.tokens(unnamed)
  all = constants_of(parser.parse_program(unnamed))
  var expected = Written { uses: [], definitions: [] }, number = 0
  for one in all {
    if one.size <= 60 or all.count(other => other == one) == 1 {
      expected.uses.push(one)
      continue
    }

    while not expected.definitions.any(definition => definition.1 == one) {
      number += 1
      name = "constant_{number}"
      if not tokens.any(token => token.kind == :name(name)) {
        expected.definitions.push((name, one))
      }
    }

    for (name, value) in expected.definitions {
      if value == one { expected.uses.push("\"{name}\"") }
    }
  }

  expect written_in(specialized_text(program, unknown_x, few, none)) == expected
}

test "naming changes no answer, failure or count of steps, and can be done again" (seed: u32) {
  program = program_with_constants(seed)
  unnamed = parser.parse_program(unnamed_text(program))
  named = parser.parse_program(specialized_text(program, unknown_x, few, none))
  again = specialized_text(named, unknown_x, few, none)
  expect again == specialized_text(unnamed, unknown_x, few, none)

  for input in constants + ["1", "[]"] {
    x = parser.parse_value(input)
    expect machine.run(named, 0, [x]) == machine.run(unnamed, 0, [x])
    expect machine.run(parser.parse_program(again), 0, [x]).answer
      == machine.run(program, 0, [x]).answer
  }
}
