import tasks
import ./costs
import ./decisions
import ./helpers { roomy, specialized }
import ./machine
import ./model
import ./parser
import ./samples
import ./values { Value }

test "a function that's specialized twice for the same values is emitted once" {
  source = """
    def main(x, y, k) = [larger(x, k), larger(y, 1 + 2), larger(x, 4), larger(k, x), larger(x, y)]
    def larger(a, b) = if a > b then a else b
    def unused() = 0
    """
  expect specialized(source, ["k=3"]) == """
    # main(x, y, k = 3)
    def main(x, y) =
      [larger_1(x), larger_1(y), larger_2(x), larger_3(x), larger(x, y)]
    # larger(a, b = 3)
    def larger_1(a) = if a > 3 then a else 3
    # larger(a, b = 4)
    def larger_2(a) = if a > 4 then a else 4
    # larger(a = 3, b)
    def larger_3(b) = if 3 > b then 3 else b
    # larger(a, b)
    def larger(a, b) = if a > b then a else b
    """
}

test "lists that are equal share a copy, however they were built" {
  source = """
    def main(x, k) = [f(x, k), f(x, [1] :: ["a"]), f(x, tail([[[0]], [1], "a"]))]
    def f(x, k) = if x then k else 0
    """
  expect specialized(source, [`k=[[1], "a"]`]).contains("[f_1(x), f_1(x), f_1(x)]")
}

test "a recursive call with the same known values goes back to the same copy" {
  source = "def power(x, n) = if n == 0 then 1 else x * power(x, n - 1)"
  expect specialized(source, ["x=2"]) == """
    # power(x = 2, n)
    def power(n) = if n == 0 then 1 else 2 * power(n - 1)
    """
}

test "a known value that keeps changing is passed at run time, and the others stay known" {
  source = "def count(step, n, total) = if total > n then total else count(step, n, total + step)"
  expect specialized(source, ["step=5", "total=0"]) == """
    # count(step = 5, n, total = 0)
    def count(n) = if 0 > n then 0 else count_1(n, 5)
    # count(step = 5, n, total)
    def count_1(n, total) = if total > n then total else count_1(n, total + 5)
    """
}

test "a loop that's too long to unfold stays a loop, and is specialized for its steady values" {
  source = """
    def main(x) = repeat([2, 7], 1000000, x)
    def repeat(line, times, x) =
      if times == 0 then x else repeat(line, times - 1, x / head(line) + head(tail(line)))
    """
  expect specialized(source) == """
    # main(x)
    def main(x) = repeat_1(1000000, x)
    # repeat(line = [2, 7], times, x)
    def repeat_1(times, x) =
      if times == 0 then x else repeat_1(times - 1, x / 2 + 7)
    """
}

test "an unfolding recurses through 50,000 expressions, however many arguments its calls have" {
  others = List.filled_by(each(0, 1, 6), at => ", a{at}")

  // Each time has an `if`, and a call, which counts twice.
  (times, is_computed) = each((16_666, true), (16_667, false))
  source = """
    def f() = down({times}{", 1".repeat(others.size)})
    def down(n{others.join("")}) = if n == 0 then 7 else down(n - 1{others.join("")})
    """
  remaining = specialized(source, limits: Limits { ..roomy, unfolding: 1_000_000 })
  expect remaining.ends_with("def f() = 7") == is_computed
}

test "a computation that never ends is left for run time" {
  source =
    "def main(x) = if x then up(0) + same(1) else 0 def up(n) = up(n + 1) def same(n) = same(n)"
  expect specialized(source) == """
    # main(x)
    def main(x) = if x then up(0) + same_1() else 0
    # up(n)
    def up(n) = up(n + 1)
    # same(n = 1)
    def same_1() = same_1()
    """
}

test "a value that grows too large to print is finished at run time" {
  set_time_limit(120s)
  (grown, times) = each(("[list, list]", 100), ("[list]", 5_000))
  source = """
    def main() = grow({times}, [])
    def grow(n, list) = if n == 0 then list else grow(n - 1, {grown})
    """
  remaining = specialized(source, limits: Limits { ..roomy, unfolding: 10_000 })
  :value(answer) =
    machine.run(parser.parse_program(remaining), 0, []).answer else panic("it failed")
  expect remaining.size < 1_000_000 and answer.nesting() == times
}

test "a partly known list that grows too large is finished at run time too" {
  (grown, times) = each(("[list, list]", 100), ("[list]", 5_000))
  source = """
    def main(x) = grow({times}, [x])
    def grow(n, list) = if n == 0 then list else grow(n - 1, {grown})
    """
  remaining = specialized(source, limits: Limits { ..roomy, unfolding: 10_000 })
  :value(answer) =
    machine.run(parser.parse_program(remaining), 0, [:number(1)]).answer else panic("it failed")
  expect remaining.size < 1_000_000 and answer.nesting() == times + 1
}

test "a long text isn't printed thousands of times" {
  repeated = each("grow(12, text)", "compare(9, text, x)")
  source = """
    def main(text, x) = {repeated}
    def grow(n, a) = if n == 0 then a else grow(n - 1, [a, a])
    def compare(n, a, x) = if n == 0 then x == a else [compare(n - 1, a, x), compare(n - 1, a, x)]
    """
  text = "text=\"{"a".repeat(20_000)}\""
  expect specialized(source, [text], Limits { ..roomy, unfolding: 10_000 }).size < 100_000
}

type Uses = Int where 2 <= it <= 120

test "a constant counts toward the size of an unfolding just where it's printed" (uses: Uses) {
  (use, copies, is_printed) = each(
    ("x == table", Size(20), true),
    ("pick(table, x)", Size(20), false),
    ("pick(table, pick(table, x))", Size(20), false),
    ("pick(later(table), x)", Size(20), true),
    ("pick(table, x)", Size(0), true),
  )
  source = """
    def f(x) = repeat([{"0, ".repeat(1_800)}], {uses}, x)
    def repeat(table, n, x) = if n == 0 then [] else ({use}) :: repeat(table, n - 1, x)
    def pick(table, x) = if x then head(table) else 1
    """
  is_left = specialized(source, limits: Limits { ..roomy, copies }).contains("def repeat")
  expect is_left == (is_printed and uses * 1_800 > 100_000)
}

test "a function may have as many copies as the limit, and no more" {
  source = "def main(x) = [f(x, 1), f(x, 2)] def f(x, k) = if x then k else 0"
  expect specialized(source, limits: Limits { ..roomy, copies: 2 }).contains("[f_1(x), f_2(x)]")
  expect specialized(source, limits: Limits { ..roomy, copies: 1 }).contains("[f(x, 1), f(x, 2)]")
}

test "the copy that knows nothing doesn't take a specialized copy's place" {
  source = "def main(x) = [f(x, x), f(x, 1), f(x, 2)] def f(x, k) = if x then k else 0"
  expect specialized(source, limits: Limits { ..roomy, copies: 2 })
    .contains("[f(x, x), f_1(x), f_2(x)]")
}

fn unfolded_calls(source: Str) -> Int { helpers.job(source).specialized(roomy).unfolded_calls }

test "a call that runs away is followed once, however many copies and fresh starts meet it" {
  source = """
    def f(x) = g(x, [])
    def g(x, seen) = spin(x) + g(x, 1 :: seen) + (if x then 1 else 2)
    def spin(x) = 1 + spin(x)
    """

  // The first calls of `g` and `spin` reach the limit. Then each copy of `g` takes one call.
  expect unfolded_calls(source) == 2 * roomy.unfolding + roomy.copies + 1
}

test "when both limits are reached by calls that all differ, the work is their product" {
  source = "def f(x) = g(x, 0) def g(x, k) = if x then up(k) else g(x, k + 1) def up(n) = up(n + 1)"
  expect unfolded_calls(source) == (roomy.copies + 1) * (roomy.unfolding + 1) + 2
}

test "a runaway with a long body is given up before it has made all of its calls" {
  // Each call leaves 1,000 operations, or 500 if its list might never have to be built.
  (end, calls) = each(("x", 101), ("[]", 201))
  source = "def f(x) = spin(x) def spin(x) = ({"-x :: ".repeat(500)}{end}) == spin(x)"
  expect unfolded_calls(source) == calls
}

test "an unfolding stops in the call that passes the limit on size, wherever its code is kept" {
  operations = each(400, 3_000)
  work = each("({"- ".repeat(operations)}x)", "({"x + ".repeat(operations)}x)")
  body = each("{work} + spin(x)", "let a = {work} in spin(x)", "spin({work})")
  expect unfolded_calls("def f(x) = spin(x) def spin(x) = {body}") == 100_000 / operations + 1
}

test "an unfolding that makes its code as its calls return is stopped too, and followed once" {
  source = """
    def f(x) = down(500, x) + down(500, x)
    def down(n, x) = if n == 0 then 0 else down(n - 1, x) + {"- ".repeat(1_000)}x
    """
  expect unfolded_calls(source) == 501 + 1  // The copy of `down` takes one.
}

test "the code of a call that had to wait doesn't count toward the limit on size" {
  source = """
    def f(x) = repeat(200, x)
    def repeat(n, x) = if n == 0 then 0 else pick(x) + repeat(n - 1, x)
    def pick(x) = if {"- ".repeat(1_000)}x > 0 then 1 else 0
    """
  expect not specialized(source).contains("def repeat")
}

test "a runaway that leads back to its caller still shows which arguments change" {
  source = "def f(x) = if x then b(1) else a(0, 7) def a(n, k) = b(n + 1) def b(n) = a(n, 7)"
  expect specialized(source).contains("else a_1(0)")
}

fn calls_in(expr: Expr) -> List<Size> {
  inner = expr.children().flat_map(child => calls_in(child))
  if expr.form is :call(function, _) { inner + [function] } else { inner }
}

test "the limits bound the copies of a made-up program, and the work of making them" (seed: u32) {
  var sample = samples.either(seed)
  program = sample.program()
  known = sample.some_inputs()
  limits = Limits { unfolding: sample.pick([Size(1), 3, 20]), copies: sample.pick([Size(0), 1, 3]) }
  result = specialize(program, variants.of(0, known), limits)
  for function in 0..program.functions.size {
    made = result.variants[1..].filter(variant => variant.function == function)
    expect made.count(variant => not variant.knows_nothing()) <= limits.copies
  }

  starts = 1 + program.functions.sum(function => function.parameters.size)
  written = program.functions.map(function => calls_in(function.body).size)
  tried = written[0] + written.sum() * (limits.copies + 1)
  expect result.unfolded_calls <= starts * tried * limits.unfolding
}

test "a copy limit that's just enough for a made-up program changes nothing" (seed: u32) {
  var sample = samples.either(seed)
  program = sample.program()
  entry = variants.of(0, sample.some_inputs())
  limits = Limits { unfolding: 20, copies: 8 }
  causes = entry.known.map(_ => Cause.input("n"))
  copies = Copies.new(program, entry, causes, Policy.new(program), limits.copies)
  var effort = Effort.new()
  wanted = attempt(program, copies, limits, edit effort) catch _ { return }

  knowing = wanted.variants.filter(variant => not variant.knows_nothing())
  enough = knowing.group_by(variant => variant.function).map((_, all) => all.size).max() else 0
  expect specialize(program, entry, Limits { ..limits, copies: enough }).variants == wanted.variants
}

test "a made-up program gives the same answers once it's specialized and printed" (seed: u32) {
  var sample = samples.either(seed)
  program = sample.program()
  fixed = sample.inputs()
  known = sample.split(fixed).known
  limits = Limits {
    unfolding: sample.pick([Size(0), 1, 3, 60, 60]),
    copies: sample.pick([Size(0), 1, 3, 8]),
  }

  result = specialize(program, variants.of(0, known), limits)
  expect Set.of(result.variants).size == result.program.functions.size

  remaining = parser.parse_program(result.source(program))
  for _ in 0..4 {
    var all = sample.inputs(), rest = List<Value>()
    for at in 0..all.size {
      if known[at] is none { rest.push(samples.to_value(all[at])) } else { all[at] = fixed[at] }
    }

    expected = model.outcome(sample.definitions, all) else continue
    expect samples.outcome(machine.run(remaining, 0, rest, max_steps: 1_000_000).answer) == expected
  }
}

test "a specialized program has no answer where the original runs forever" (seed: u32) {
  var sample = samples.either(seed)
  program = sample.program()
  all = sample.inputs()
  split = sample.split(all)
  entry = variants.of(0, split.known)
  remaining = specialize(program, entry, Limits { unfolding: 20, copies: 8 }).program
  run = machine.run(remaining, 0, split.remaining, max_steps: 2_000) catch _ { return }
  expect machine.run(program, 0, samples.to_values(all), max_steps: 10_000_000).answer == run.answer
}

// Whether any operation, test or `let` is left whose inputs are all there.
fn has_work_left(expr: Expr) -> Bool {
  is_ready = match expr.form {
    :literal(_) | :variable(_) | :call(_, _) => false
    :bind(_, value, _) => value.value.is_atom()
    :branch(condition, _, _) => condition.form is :literal(:truth(_))
    :unary(operator, operand) =>
      operand.form is :literal(value) and operator.apply(value) is :value(_)
    :binary(operator, left, right) =>
      left.form is :literal(a) and right.form is :literal(b) and operator.apply(a, b) is :value(_)
  }

  is_ready or expr.children().any(child => has_work_left(child))
}

test "with every input known, a made-up program that ends becomes its answer" (seed: u32) {
  var sample = samples.either(seed)
  all = sample.inputs()
  expected = model.outcome(sample.definitions, all) else return
  if expected.starts_with("failed") or sample.source().contains("later") { return }

  entry = variants.of(0, all.map(input => some(samples.to_value(input))))
  [only] = specialize(sample.program(), entry, roomy).program.functions else panic("a copy is left")
  expect only.body.constant()?.source() == expected
}

test "nothing that could be computed is left in a made-up program" (seed: u32) {
  var sample = samples.either(seed)
  if sample.source().contains("later") { return }
  known = sample.some_inputs()
  result = specialize(sample.program(), variants.of(0, known), Limits { unfolding: 60, copies: 8 })
  expect not result.program.functions.any(function => has_work_left(function.body))
}

test "the operations, tests and calls that are left are just those that have to wait" (seed: u32) {
  study = decisions.study(seed, for_reasons: false) else return
  functions = study.specialized.program.functions
  expect functions.size == study.left.size
  for number, expected in study.left {
    expect expected.allows(decisions.left_in(functions[number].body, expected.lists))
  }
}

test "every function of a specialized program is called, starting from the entry" (seed: u32) {
  var sample = samples.either(seed)
  entry = variants.of(0, sample.some_inputs())
  limits = Limits { unfolding: sample.pick([Size(0), 3, 60]), copies: sample.pick([Size(1), 8]) }
  functions = specialize(sample.program(), entry, limits).program.functions
  var reached = Set<Size>(), pending: List<Size> = [0]
  while pending.pop() is some(function) {
    if not reached.has(function) { pending.append(calls_in(functions[function].body)) }
    reached.add(function)
  }

  expect reached.size == functions.size
}

test "no copy is made for a call in an unfolding that was given up" {
  source = """
    def f(x) = down(x, 5000)
    def down(x, n) = if n == 0 then 0 else pick(x, n) + down(x, n - 1)
    def pick(x, n) = if x then n else 0
    """
  expect specialized(source).count("def pick") == 1
}

// A made-up program before or after it's specialized, on inputs for which it ends.
data Measured { run: machine.Run, cost: costs.Cost }

fn measured(program: Program, given: [Value], parts: [Int] = []) -> Measured {
  Measured { run: machine.run(program, 0, given), cost: costs.of_run(program, given, parts) }
}

fn before_and_after(seed: u32, is_about_lists: Bool = false) -> (Measured, Measured)? {
  var sample = samples.new(seed, is_about_lists)
  given = sample.inputs()
  _ = try model.outcome(sample.definitions, given)
  split = sample.split(given)
  program = sample.program()
  limits = Limits { unfolding: sample.pick([Size(0), 3, 30]), copies: sample.pick([Size(0), 4]) }
  result = specialize(program, variants.of(0, split.known), limits)
  parts = List.filled_by(result.variants.size, number => {
    whole_parameters = result.variants[number].known.count(shape => shape is :unknown)
    result.program.functions[number].parameters.size - whole_parameters
  })

  (measured(program, samples.to_values(given)), measured(result.program, split.remaining, parts))
}

// Whether the run failed at a `not` that took the place of a test, as rule 7 in NOTES.md allows.
fn has_operation_for_test(before: Measured, after: Measured) -> Bool {
  after.run.answer is :fault(:wrong_type(:truth, _))
    and after.cost.operations == before.cost.operations + 1
    and after.cost.tests < before.cost.tests
}

test "a specialized program never does more operations, tests or calls" (seed: u32) {
  (before, after) = before_and_after(seed, each(false, true)) else return
  expect after.cost.operations <= before.cost.operations or has_operation_for_test(before, after)
  expect after.cost.tests <= before.cost.tests
  expect after.cost.calls <= before.cost.calls

  // Naming an argument takes the machine two steps, and reading it takes a third. Starting an
  // expression takes one, even if a failure inside it means that it's never done. Passing a part
  // of a list takes two.
  extra = 3 * after.cost.lets + after.cost.unfinished + 2 * after.cost.parts
  expect after.run.steps <= before.run.steps + extra
}

test "but in a run that fails, an operation may be what fails in place of a test" {
  source = "def f(b) = not(b and true)"
  before = measured(parser.parse_program(source), [:number(1)])
  after = measured(parser.parse_program(specialized(source)), [:number(1)])
  expect after.run.answer == before.run.answer
  expect (before.cost.operations, before.cost.tests) == (0, 1)
  expect (after.cost.operations, after.cost.tests) == (1, 0)
  expect before_and_after(11_130) is some(pair) and has_operation_for_test(pair.0, pair.1)
}

test "passing a list's items can take more steps than passing the list did" {
  (before, after) = before_and_after(1_597_921_260) else panic("it ends")
  without_parts = before.run.steps + 3 * after.cost.lets + after.cost.unfinished
  expect (after.run.steps, without_parts) == (65, 59)
  expect after.run.steps <= without_parts + 2 * after.cost.parts
}

test "the lets that stand in for an unfolded call can take more steps than the call did" {
  source = "def f(x) = g(x + 1, x + 2) def g(a, b) = a * a + b * b"
  before = measured(parser.parse_program(source), [:number(1)])
  after = measured(parser.parse_program(specialized(source)), [:number(1)])
  expect (before.run.steps, before.cost) == (26, costs.Cost { operations: 5, calls: 1 })
  expect (after.run.steps, after.cost) == (27, costs.Cost { operations: 5, lets: 2 })
  expect before_and_after(3675).map(pair => (pair.0.run.steps, pair.1.run.steps)) == (141, 153)
}

test "a failure that's moved inside an expression is reached after that has been started" {
  source = "def f(x) = let a = head(x) in - - -a"
  before = measured(parser.parse_program(source), [:empty])
  after = measured(parser.parse_program(specialized(source)), [:empty])
  expect (before.run.steps, before.cost.unfinished) == (4, 2)
  expect (after.run.steps, after.cost.unfinished) == (6, 4)
}

test "the made-up programs take far fewer steps in all, even at low limits" {
  pairs = List.filled_by(100, seed => before_and_after(u32(seed))).filter_map(pair => pair)
  expect 3 * pairs.sum(pair => pair.1.run.steps) < 2 * pairs.sum(pair => pair.0.run.steps)
}

// Each of these unfolds hundreds of thousands of calls, and has no code to show for them.
const long_unfoldings: List<Text> = [
  "def f(x) = fib(25) def fib(n) = if n < 2 then n else fib(n - 1) + fib(n - 2)",
  """
    def f(x) = g(x, 16)
    def g(x, n) = if n == 0 then x else let a = g(x, n - 1) in first(g(a, n - 1), [n, "a"])
    def first(a, b) = a
    """,
  // This one makes a partly known list in each call, and passes it on.
  """
    def f(x) = head(g([x, 0], 17))
    def g(s, n) = if n == 0 then [head(s), head(tail(s)) + 1] else g(g(s, n - 1), n - 1)
    """,
  // This one is given up at the limit.
  "def f(x) = g(x, 20) def g(x, n) = if n == 0 then x else g(g(x, n - 1), n - 1)",
]

// The test fails if this takes over a megabyte. The stack counts too, and takes about a quarter.
fn calls_in_little_memory(source: Str) -> Int {
  job = helpers.job(source)
  tasks.isolated(limits: tasks.Limits { memory: 1 << 20 }, () => {
    job.specialized(Limits { unfolding: 300_000, copies: 0 }).unfolded_calls
  })
}

test "an unfolding keeps no memory for the steps that it has finished" {
  set_time_limit(120s)
  expect calls_in_little_memory(each(long_unfoldings)) > 190_000
}

test "an unfolding keeps no memory for the calls inside one that had to wait" {
  set_time_limit(120s)
  source = """
    def f(x) = g(x, 16)
    def g(x, n) = if (if n == 0 then x else g(x, n - 1) == g(x, n - 1)) then 1 else 0
    """
  expect calls_in_little_memory(source) > 130_000
}

test "code that's thrown away leaves no memory behind, whatever it waited for" {
  set_time_limit(120s)
  leaf = each("x", "-x", "1 / n", "later(n)", "if x then 1 else 0")
  inner = "g(x, n - 1)"
  condition =
    each("{inner} == {inner}", "let a = {inner} in {inner} == a", "same({inner}, {inner})")
  source = """
    def f(x) = g(x, 16)
    def g(x, n) = if n == 0 then {leaf} else if {condition} then 1 else 0
    def same(a, b) = a == b
    """
  expect calls_in_little_memory(source) > 130_000
}

// The first parameter is unknown, and each list that's given ends in `long`. The megabyte leaves
// too little stack for anything to recurse along that.
fn check_with_long_lists(seed: u32, long: Value) {
  var sample = samples.new(seed, is_about_lists: true), known: List<Value?> = [none]
  for input in sample.inputs()[1..] {
    start = samples.to_value(input)
    var value = if start.is_list() { copy long } else { copy start }
    for item in reverse start.items() { value = values.prepend(item, value) }
    known.push(value)
  }

  program = sample.program()
  limits = Limits { unfolding: sample.pick([Size(0), 5]), copies: sample.pick([Size(1), 4]) }
  remaining = tasks.isolated(limits: tasks.Limits { memory: 1 << 20 }, () => {
    specialize(program, variants.of(0, known), limits).program
  })

  all = known.map(given => given else :number(2))
  before = machine.run(program, 0, all, max_steps: 2_000) catch _ { return }
  expect machine.run(remaining, 0, [:number(2)], max_steps: 1_000_000).answer == before.answer
}

test "a made-up program is specialized however long its known lists are" (seed: u32) {
  set_time_limit(120s)
  var long: Value = :empty
  for item in 0..110_000 { long = values.prepend(:number(item % 10), long) }
  for step in 0..10 { check_with_long_lists(seed +% u32(step), long) }
}
