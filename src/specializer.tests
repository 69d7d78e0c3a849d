import tasks
import ./costs
import ./decisions
import ./helpers { roomy, specialized }
import ./machine
import ./model
import ./parser
import ./samples
import ./values { Value }

// Which copies are made.

test "a function that's specialized twice for the same values is emitted once" {
  source = """
    def main(x, y, k) = [larger(x, k), larger(y, 1 + 2), larger(x, 4), larger(k, x), larger(x, y)]
    def larger(a, b) = if a > b then a else b
    def unused() = 0
    """
  expect specialized(source, ["k=3"]) == """
    # main(x, y, k = 3)
    def main(x, y) =
      [larger_1(x), larger_1(y), larger_2(x), larger_3(x), larger(x, y)]
    # larger(a, b = 3)
    def larger_1(a) = if a > 3 then a else 3
    # larger(a, b = 4)
    def larger_2(a) = if a > 4 then a else 4
    # larger(a = 3, b)
    def larger_3(b) = if 3 > b then 3 else b
    # larger(a, b)
    def larger(a, b) = if a > b then a else b
    """
}

test "lists that are equal share a copy, however they were built" {
  source = """
    def main(x, k) = [f(x, k), f(x, [1] :: ["a"]), f(x, tail([[[0]], [1], "a"]))]
    def f(x, k) = if x then k else 0
    """
  expect specialized(source, [`k=[[1], "a"]`]).contains("[f_1(x), f_1(x), f_1(x)]")
}

test "a recursive call with the same known values goes back to the same copy" {
  source = "def power(x, n) = if n == 0 then 1 else x * power(x, n - 1)"
  expect specialized(source, ["x=2"]) == """
    # power(x = 2, n)
    def power(n) = if n == 0 then 1 else 2 * power(n - 1)
    """
}

fn calls_in(expr: Expr) -> List<Size> {
  inner = expr.children().flat_map(child => calls_in(child))
  if expr.form is :call(function, _) { inner + [function] } else { inner }
}

test "the limits bound the copies of a made-up program, and the work of making them" (seed: u32) {
  var sample = samples.either(seed)
  program = sample.program()
  known = sample.some_inputs()
  limits = Limits { unfolding: sample.pick([Size(1), 3, 20]), copies: sample.pick([Size(0), 1, 3]) }
  result = specialize(program, variants.of(0, known), limits)
  for function in 0..program.functions.size {
    made = result.variants[1..].filter(variant => variant.function == function)
    expect made.count(variant => not variant.knows_nothing()) <= limits.copies
  }

  starts = 1 + program.functions.sum(function => function.parameters.size)
  written = program.functions.map(function => calls_in(function.body).size)
  tried = written[0] + written.sum() * (limits.copies + 1)
  expect result.unfolded_calls <= starts * tried * limits.unfolding
}

test "a copy limit that's just enough for a made-up program changes nothing" (seed: u32) {
  var sample = samples.either(seed)
  program = sample.program()
  entry = variants.of(0, sample.some_inputs())
  limits = Limits { unfolding: 20, copies: 8 }
  causes = entry.known.map(_ => Cause.input("n"))
  copies = Copies.new(program, entry, causes, Policy.new(program), limits.copies)
  var effort = Effort.new()
  wanted = attempt(program, copies, limits, edit effort) catch _ { return }

  knowing = wanted.variants.filter(variant => not variant.knows_nothing())
  enough = knowing.group_by(variant => variant.function).map((_, all) => all.size).max() else 0
  expect specialize(program, entry, Limits { ..limits, copies: enough }).variants == wanted.variants
}

test "every function of a specialized program is called, starting from the entry" (seed: u32) {
  var sample = samples.either(seed)
  entry = variants.of(0, sample.some_inputs())
  limits = Limits { unfolding: sample.pick([Size(0), 3, 60]), copies: sample.pick([Size(1), 8]) }
  functions = specialize(sample.program(), entry, limits).program.functions
  var reached = Set<Size>(), pending: List<Size> = [0]
  while pending.pop() is some(function) {
    if not reached.has(function) { pending.append(calls_in(functions[function].body)) }
    reached.add(function)
  }

  expect reached.size == functions.size
}

// The answers.

test "a made-up program gives the same answers once it's specialized and printed" (seed: u32) {
  var sample = samples.either(seed)
  program = sample.program()
  fixed = sample.inputs()
  known = sample.split(fixed).known
  limits = Limits {
    unfolding: sample.pick([Size(0), 1, 3, 60, 60]),
    copies: sample.pick([Size(0), 1, 3, 8]),
  }

  result = specialize(program, variants.of(0, known), limits)
  expect Set.of(result.variants).size == result.program.functions.size

  remaining = parser.parse_program(result.source(program))
  for _ in 0..4 {
    var all = sample.inputs(), rest = List<Value>()
    for at in 0..all.size {
      if known[at] is none { rest.push(samples.to_value(all[at])) } else { all[at] = fixed[at] }
    }

    expected = model.outcome(sample.definitions, all) else continue
    expect samples.outcome(machine.run(remaining, 0, rest, max_steps: 1_000_000).answer) == expected
  }
}

test "a specialized program has no answer where the original runs forever" (seed: u32) {
  var sample = samples.either(seed)
  program = sample.program()
  all = sample.inputs()
  split = sample.split(all)
  entry = variants.of(0, split.known)
  remaining = specialize(program, entry, Limits { unfolding: 20, copies: 8 }).program
  run = machine.run(remaining, 0, split.remaining, max_steps: 2_000) catch _ { return }
  expect machine.run(program, 0, samples.to_values(all), max_steps: 10_000_000).answer == run.answer
}

test "a value that grows too large to print is finished at run time" {
  set_time_limit(120s)
  (grown, times) = each(("[list, list]", 100), ("[list]", 5_000))
  source = """
    def main() = grow({times}, [])
    def grow(n, list) = if n == 0 then list else grow(n - 1, {grown})
    """
  remaining = specialized(source, limits: Limits { ..roomy, unfolding: 10_000 })
  :value(answer) =
    machine.run(parser.parse_program(remaining), 0, []).answer else panic("it failed")
  expect remaining.size < 1_000_000 and answer.nesting() == times
}

test "a partly known list that grows too large is finished at run time too" {
  (grown, times) = each(("[list, list]", 100), ("[list]", 5_000))
  source = """
    def main(x) = grow({times}, [x])
    def grow(n, list) = if n == 0 then list else grow(n - 1, {grown})
    """
  remaining = specialized(source, limits: Limits { ..roomy, unfolding: 10_000 })
  :value(answer) =
    machine.run(parser.parse_program(remaining), 0, [:number(1)]).answer else panic("it failed")
  expect remaining.size < 1_000_000 and answer.nesting() == times + 1
}

// The first parameter is unknown, and each list that's given ends in `long`. The megabyte leaves
// too little stack for anything to recurse along that.
fn check_with_long_lists(seed: u32, long: Value) {
  var sample = samples.new(seed, is_about_lists: true), known: List<Value?> = [none]
  for input in sample.inputs()[1..] {
    start = samples.to_value(input)
    var value = if start.is_list() { copy long } else { copy start }
    for item in reverse start.items() { value = values.prepend(item, value) }
    known.push(value)
  }

  program = sample.program()
  limits = Limits { unfolding: sample.pick([Size(0), 5]), copies: sample.pick([Size(1), 4]) }
  remaining = tasks.isolated(limits: tasks.Limits { memory: 1 << 20 }, () => {
    specialize(program, variants.of(0, known), limits).program
  })

  all = known.map(given => given else :number(2))
  before = machine.run(program, 0, all, max_steps: 2_000) catch _ { return }
  expect machine.run(remaining, 0, [:number(2)], max_steps: 1_000_000).answer == before.answer
}

test "a made-up program is specialized however long its known lists are" (seed: u32) {
  set_time_limit(120s)
  var long: Value = :empty
  for item in 0..110_000 { long = values.prepend(:number(item % 10), long) }
  for step in 0..10 { check_with_long_lists(seed +% u32(step), long) }
}

// The work that's left for run time.

// Whether any operation, test or `let` is left whose inputs are all there.
fn has_work_left(expr: Expr) -> Bool {
  is_ready = match expr.form {
    :literal(_) | :variable(_) | :call(_, _) => false
    :bind(_, value, _) => value.value.is_atom()
    :branch(condition, _, _) => condition.form is :literal(:truth(_))
    :unary(operator, operand) =>
      operand.form is :literal(value) and operator.apply(value) is :value(_)
    :binary(operator, left, right) =>
      left.form is :literal(a) and right.form is :literal(b) and operator.apply(a, b) is :value(_)
  }

  is_ready or expr.children().any(child => has_work_left(child))
}

test "with every input known, a made-up program that ends becomes its answer" (seed: u32) {
  var sample = samples.either(seed)
  all = sample.inputs()
  expected = model.outcome(sample.definitions, all) else return
  if expected.starts_with("failed") or sample.source().contains("later") { return }

  entry = variants.of(0, all.map(input => some(samples.to_value(input))))
  [only] = specialize(sample.program(), entry, roomy).program.functions else panic("a copy is left")
  expect only.body.constant()?.source() == expected
}

test "nothing that could be computed is left in a made-up program" (seed: u32) {
  var sample = samples.either(seed)
  if sample.source().contains("later") { return }
  known = sample.some_inputs()
  result = specialize(sample.program(), variants.of(0, known), Limits { unfolding: 60, copies: 8 })
  expect not result.program.functions.any(function => has_work_left(function.body))
}

test "the operations, tests and calls that are left are just those that have to wait" (seed: u32) {
  study = decisions.study(seed, for_reasons: false) else return
  functions = study.specialized.program.functions
  expect functions.size == study.left.size
  for number, expected in study.left {
    expect expected.allows(decisions.left_in(functions[number].body, expected.lists))
  }
}

// What a run costs.

// A made-up program before or after it's specialized, on inputs for which it ends.
data Measured { run: machine.Run, cost: costs.Cost }

fn measured(program: Program, given: [Value], parts: [Int] = []) -> Measured {
  Measured { run: machine.run(program, 0, given), cost: costs.of_run(program, given, parts) }
}

fn before_and_after(seed: u32, is_about_lists: Bool = false) -> (Measured, Measured)? {
  var sample = samples.new(seed, is_about_lists)
  given = sample.inputs()
  _ = try model.outcome(sample.definitions, given)
  split = sample.split(given)
  program = sample.program()
  limits = Limits { unfolding: sample.pick([Size(0), 3, 30]), copies: sample.pick([Size(0), 4]) }
  result = specialize(program, variants.of(0, split.known), limits)
  parts = List.filled_by(result.variants.size, number => {
    whole_parameters = result.variants[number].known.count(shape => shape is :unknown)
    result.program.functions[number].parameters.size - whole_parameters
  })

  (measured(program, samples.to_values(given)), measured(result.program, split.remaining, parts))
}

// Whether the run failed at a `not` that took the place of a test, as rule 7 in NOTES.md allows.
fn has_operation_for_test(before: Measured, after: Measured) -> Bool {
  after.run.answer is :fault(:wrong_type(:truth, _))
    and after.cost.operations == before.cost.operations + 1
    and after.cost.tests < before.cost.tests
}

test "a specialized program never does more operations, tests or calls" (seed: u32) {
  (before, after) = before_and_after(seed, each(false, true)) else return
  expect after.cost.operations <= before.cost.operations or has_operation_for_test(before, after)
  expect after.cost.tests <= before.cost.tests
  expect after.cost.calls <= before.cost.calls

  // Naming an argument takes the machine two steps, and reading it takes a third. Starting an
  // expression takes one, even if a failure inside it means that it's never done. Passing a part
  // of a list takes two.
  extra = 3 * after.cost.lets + after.cost.unfinished + 2 * after.cost.parts
  expect after.run.steps <= before.run.steps + extra
}

test "but in a run that fails, an operation may be what fails in place of a test" {
  source = "def f(b) = not(b and true)"
  before = measured(parser.parse_program(source), [:number(1)])
  after = measured(parser.parse_program(specialized(source)), [:number(1)])
  expect after.run.answer == before.run.answer
  expect (before.cost.operations, before.cost.tests) == (0, 1)
  expect (after.cost.operations, after.cost.tests) == (1, 0)
  expect before_and_after(11_130) is some(pair) and has_operation_for_test(pair.0, pair.1)
}

test "passing a list's items can take more steps than passing the list did" {
  (before, after) = before_and_after(1_597_921_260) else panic("it ends")
  without_parts = before.run.steps + 3 * after.cost.lets + after.cost.unfinished
  expect (after.run.steps, without_parts) == (65, 59)
  expect after.run.steps <= without_parts + 2 * after.cost.parts
}

test "the lets that stand in for an unfolded call can take more steps than the call did" {
  source = "def f(x) = g(x + 1, x + 2) def g(a, b) = a * a + b * b"
  before = measured(parser.parse_program(source), [:number(1)])
  after = measured(parser.parse_program(specialized(source)), [:number(1)])
  expect (before.run.steps, before.cost) == (26, costs.Cost { operations: 5, calls: 1 })
  expect (after.run.steps, after.cost) == (27, costs.Cost { operations: 5, lets: 2 })
  expect before_and_after(3675).map(pair => (pair.0.run.steps, pair.1.run.steps)) == (141, 153)
}

test "a failure that's moved inside an expression is reached after that has been started" {
  source = "def f(x) = let a = head(x) in - - -a"
  before = measured(parser.parse_program(source), [:empty])
  after = measured(parser.parse_program(specialized(source)), [:empty])
  expect (before.run.steps, before.cost.unfinished) == (4, 2)
  expect (after.run.steps, after.cost.unfinished) == (6, 4)
}

test "the made-up programs take far fewer steps in all, even at low limits" {
  pairs = List.filled_by(100, seed => before_and_after(u32(seed))).filter_map(pair => pair)
  expect 3 * pairs.sum(pair => pair.1.run.steps) < 2 * pairs.sum(pair => pair.0.run.steps)
}
