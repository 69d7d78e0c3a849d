import ./helpers { Job }
import ./notes { Delay, Route }
import ./printer
import ./syntax { Function }

const library = """
  def power(x, n) = if n == 0 then 1 else x * power(x, n - 1)
  def twice(a) = a + a
  def first(a, b) = a
  def larger(a, b) = if a > b then a else b
  def clamp(a) = larger(a, 1 - 1)
  def forever(a) = forever(a)
  """

// The body of f(x, k), where k is 3.
fn job_for(body: Str) -> Job { helpers.job("def f(x, k) = {body}\n{library}", ["k=3"]) }

fn reduced_body(job: Job, unfold_limit: Size, edit notes: Notes) -> Expr {
  var effort = Effort.new()
  policy = Policy.new(job.program)
  reduce(job.program, job.entry, [:input("x")], policy, unfold_limit, edit notes, edit effort).body
}

// What's left of that body, on one line.
fn reduced(body: Str, unfold_limit: Size = 100) -> Text {
  job = job_for(body)
  var notes = Notes.new()
  left = reduced_body(job, unfold_limit, edit notes)
  function = Function { ..job.program.functions[0], parameters: ["x"], body: left }
  helpers.on_one_line(printer.function_source(job.program, function)).trim_prefix("def f(x) = ")
}

test "what depends only on known values is computed" {
  expect reduced("let a = k * 2 in x + (a + head([k]))") == "x + 9"
  expect reduced("if k > 2 then x else fail(k)") == "x"
  expect reduced("if x then k + 1 else power(2, k)") == "if x then 4 else 8"
}

test "a call whose tests are all decided is unfolded" {
  expect reduced("power(x, k)") == "x * (x * (x * 1))"
}

test "a call with a test that can't be decided stays, even inside one that's unfolded" {
  expect reduced("larger(k + 1, x)") == "larger(4, x)"
  expect reduced("clamp(x)") == "larger(x, 0)"
}

test "unfolding doesn't repeat, drop or reorder an argument's work" {
  expect reduced("twice(x * x)") == "let a = x * x in a + a"
  expect reduced("first(k, head(x))") == "let b = head(x) in 3"
  expect reduced("first(x + 1, x / 2)") == "let a = x + 1 in let b = x / 2 in a"
}

test "a known result doesn't wait for the work that comes with it" {
  expect reduced("if first(k, x + 1) > 2 then 7 else 0") == "let b = x + 1 in 7"
  expect reduced("power(2, let a = -x in k) + first(1, x / 2)")
    == "let a = -x in let b = x / 2 in 9"
  expect reduced("head(x) + first(k, -x) * 2") == "head(x) + (let b = -x in 6)"
  expect reduced("first(k, -x) * 2 + head(x)") == "let b = -x in 6 + head(x)"
  expect reduced("larger(first(k, -x), x)") == "let b = -x in larger(3, x)"
}

test "an operation that fails is left to fail at run time" {
  expect reduced("if x then k / 0 else head([])") == "if x then 3 / 0 else head([])"
  expect reduced("if k then 1 else 2") == "if 3 then 1 else 2"
}

test "later keeps a known value for run time" {
  expect reduced("later(k + 1) * 2") == "later(4) * 2"
}

test "each outermost call is unfolded within the limit, or not at all" {
  expect reduced("power(2, k) + power(3, k)", unfold_limit: 4) == "35"
  expect reduced("power(2, k) + twice(k)", unfold_limit: 3) == "power(2, later(3)) + 6"
  expect reduced("twice(k)", unfold_limit: 0) == "twice(3)"
}

test "however high the limit is, unfolding stops before it nests too deeply" {
  expect reduced("forever(x)", unfold_limit: 1_000_000_000) == "forever(x)"
  expect reduced("power(x, 2000)", unfold_limit: 1_000_000_000) == "power(x, later(2000))"
}

test "a call that ran away is left in the same way again, and doesn't stop a shorter one" {
  expect reduced("power(x, 200) + power(x, 200) + power(x, 1)")
    == "power(x, later(200)) + power(x, later(200)) + x * 1"
}

test "a large constant isn't repeated all through an unfolding" {
  table = "[{"0, ".repeat(19_999)}0]"
  expect reduced("power({table}, 4) + x").count(table) == 4
  expect reduced("power({table}, 6) + x") == "power({table}, later(6)) + x"
}

// Returns what was noted about the whole body of f(x, k), where k is 3.
fn delays_of(body: Str) -> List<Delay> {
  job = job_for(body)
  var notes = Notes.new()
  _ = reduced_body(job, 10, edit notes)
  tally = notes.tally(0, job.program.functions[0].body.span) else panic("it's always reached")
  tally.delays.keys()
}

test "a delay is traced back to the input, by the route that it took" {
  (body, route) = each(
    ("x", Route.variable),
    ("k + x", Route.operand),
    ("if x then 1 else 2", Route.condition),
    ("if k > 0 then x else 2", Route.branch_taken),
    ("let a = -x in 1", Route.bound_value),
    ("let a = k in x", Route.body),
    ("first(k, -x)", Route.argument),
    ("twice(x)", Route.unfolded),
    ("larger(x, k)", Route.copied),
  )
  expect delays_of(body) == [Delay { route, cause: :input("x") }]
}

test "a delay can also begin at a failure, a limit or a later" {
  expect delays_of("twice(k)") == []
  expect delays_of("1 + k / 0")
    == [Delay { route: :operand, cause: :failure(Span { start: 18, end: 23 }, "division by zero") }]
  expect delays_of("forever(k)")
    == [Delay { route: :itself, cause: :unfold_limit(Span { start: 14, end: 24 }, :calls) }]
  expect delays_of("later(k)")
    == [Delay { route: :itself, cause: :later(Span { start: 14, end: 22 }) }]
}
