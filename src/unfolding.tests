import tasks
import ./helpers { roomy, specialized }
import ./specializer { Limits }

// What's left of a call that reaches a limit.

test "a computation that never ends is left for run time" {
  source =
    "def main(x) = if x then up(0) + same(1) else 0 def up(n) = up(n + 1) def same(n) = same(n)"
  expect specialized(source) == """
    # main(x)
    def main(x) = if x then up(0) + same_1() else 0
    # up(n)
    def up(n) = up(n + 1)
    # same(n = 1)
    def same_1() = same_1()
    """
}

test "a loop that's too long to unfold stays a loop, and is specialized for its steady values" {
  source = """
    def main(x) = repeat([2, 7], 1000000, x)
    def repeat(line, times, x) =
      if times == 0 then x else repeat(line, times - 1, x / head(line) + head(tail(line)))
    """
  expect specialized(source) == """
    # main(x)
    def main(x) = repeat_1(1000000, x)
    # repeat(line = [2, 7], times, x)
    def repeat_1(times, x) =
      if times == 0 then x else repeat_1(times - 1, x / 2 + 7)
    """
}

test "a runaway that leads back to its caller still shows which arguments change" {
  source = "def f(x) = if x then b(1) else a(0, 7) def a(n, k) = b(n + 1) def b(n) = a(n, 7)"
  expect specialized(source).contains("else a_1(0)")
}

test "no copy is made for a call in an unfolding that was given up" {
  source = """
    def f(x) = down(x, 5000)
    def down(x, n) = if n == 0 then 0 else pick(x, n) + down(x, n - 1)
    def pick(x, n) = if x then n else 0
    """
  expect specialized(source).count("def pick") == 1
}

test "a loop that's too long to unfold is still specialized for the lists that it doesn't change" {
  source = """
    def f(x) = go([x, 3], [1000000, x])
    def go(k, s) = if head(s) == 0 then head(k) else go(k, head(s) - head(tail(k)) :: tail(s))
    """
  expect specialized(source) == """
    # f(x)
    def f(x) = go_1(x, [1000000, x])
    # go(k = [?, 3], s)
    def go_1(k_1, s) =
      if head(s) == 0 then k_1 else go_1(k_1, head(s) - 3 :: tail(s))
    """
}

test "at the unfolding limit, a list is passed whole if its known parts end up different" {
  (item, call) = each(
    ("head(tail(s))", "go_1(20000, x)"),
    ("(head(tail(s)) + 1) % 2", "go_1(20000, x)"),
    ("(head(tail(s)) + 1) % 3", "go(20000, [x, 0])"),
  )
  source = """
    def f(x) = go(20000, [x, 0])
    def go(n, s) = if n == 0 then head(s) else go(n - 1, [head(s) + 1, {item}])
    """
  expect specialized(source, limits: Limits { ..roomy, unfolding: 2_000 }).lines()[1]
    == "def f(x) = {call}"
}

// The limits on depth and size.

test "an unfolding recurses through 50,000 expressions, however many arguments its calls have" {
  others = List.filled_by(each(0, 1, 6), at => ", a{at}")

  // Each time has an `if`, and a call, which counts twice.
  (times, is_computed) = each((16_666, true), (16_667, false))
  source = """
    def f() = down({times}{", 1".repeat(others.size)})
    def down(n{others.join("")}) = if n == 0 then 7 else down(n - 1{others.join("")})
    """
  remaining = specialized(source, limits: Limits { ..roomy, unfolding: 1_000_000 })
  expect remaining.ends_with("def f() = 7") == is_computed
}

test "a long text isn't printed thousands of times" {
  repeated = each("grow(12, text)", "compare(9, text, x)")
  source = """
    def main(text, x) = {repeated}
    def grow(n, a) = if n == 0 then a else grow(n - 1, [a, a])
    def compare(n, a, x) = if n == 0 then x == a else [compare(n - 1, a, x), compare(n - 1, a, x)]
    """
  text = "text=\"{"a".repeat(20_000)}\""
  expect specialized(source, [text], Limits { ..roomy, unfolding: 10_000 }).size < 100_000
}

type Uses = Int where 2 <= it <= 120

test "a constant counts toward the size of an unfolding just where it's printed" (uses: Uses) {
  (use, copies, is_printed) = each(
    ("x == table", Size(20), true),
    ("pick(table, x)", Size(20), false),
    ("pick(table, pick(table, x))", Size(20), false),
    ("pick(later(table), x)", Size(20), true),
    ("pick(table, x)", Size(0), true),
  )
  source = """
    def f(x) = repeat([{"0, ".repeat(1_800)}], {uses}, x)
    def repeat(table, n, x) = if n == 0 then [] else ({use}) :: repeat(table, n - 1, x)
    def pick(table, x) = if x then head(table) else 1
    """
  is_left = specialized(source, limits: Limits { ..roomy, copies }).contains("def repeat")
  expect is_left == (is_printed and uses * 1_800 > 100_000)
}

test "the code of a call that had to wait doesn't count toward the limit on size" {
  source = """
    def f(x) = repeat(200, x)
    def repeat(n, x) = if n == 0 then 0 else pick(x) + repeat(n - 1, x)
    def pick(x) = if {"- ".repeat(1_000)}x > 0 then 1 else 0
    """
  expect not specialized(source).contains("def repeat")
}

// The work of unfolding.

fn unfolded_calls(source: Str) -> Int { helpers.job(source).specialized(roomy).unfolded_calls }

test "a call that runs away is followed once, however many copies and fresh starts meet it" {
  source = """
    def f(x) = g(x, [])
    def g(x, seen) = spin(x) + g(x, 1 :: seen) + (if x then 1 else 2)
    def spin(x) = 1 + spin(x)
    """

  // The first calls of `g` and `spin` reach the limit. Then each copy of `g` takes one call.
  expect unfolded_calls(source) == 2 * roomy.unfolding + roomy.copies + 1
}

test "when both limits are reached by calls that all differ, the work is their product" {
  source = "def f(x) = g(x, 0) def g(x, k) = if x then up(k) else g(x, k + 1) def up(n) = up(n + 1)"
  expect unfolded_calls(source) == (roomy.copies + 1) * (roomy.unfolding + 1) + 2
}

test "a runaway with a long body is given up before it has made all of its calls" {
  // Each call leaves 1,000 operations, or 500 if its list might never have to be built.
  (end, calls) = each(("x", 101), ("[]", 201))
  source = "def f(x) = spin(x) def spin(x) = ({"-x :: ".repeat(500)}{end}) == spin(x)"
  expect unfolded_calls(source) == calls
}

test "an unfolding stops in the call that passes the limit on size, wherever its code is kept" {
  operations = each(400, 3_000)
  work = each("({"- ".repeat(operations)}x)", "({"x + ".repeat(operations)}x)")
  body = each("{work} + spin(x)", "let a = {work} in spin(x)", "spin({work})")
  expect unfolded_calls("def f(x) = spin(x) def spin(x) = {body}") == 100_000 / operations + 1
}

test "an unfolding that makes its code as its calls return is stopped too, and followed once" {
  source = """
    def f(x) = down(500, x) + down(500, x)
    def down(n, x) = if n == 0 then 0 else down(n - 1, x) + {"- ".repeat(1_000)}x
    """
  expect unfolded_calls(source) == 501 + 1  // The copy of `down` takes one.
}

// The memory that it takes.

// Each of these unfolds hundreds of thousands of calls, and has no code to show for them.
const long_unfoldings: List<Text> = [
  "def f(x) = fib(25) def fib(n) = if n < 2 then n else fib(n - 1) + fib(n - 2)",
  """
    def f(x) = g(x, 16)
    def g(x, n) = if n == 0 then x else let a = g(x, n - 1) in first(g(a, n - 1), [n, "a"])
    def first(a, b) = a
    """,
  // This one makes a partly known list in each call, and passes it on.
  """
    def f(x) = head(g([x, 0], 17))
    def g(s, n) = if n == 0 then [head(s), head(tail(s)) + 1] else g(g(s, n - 1), n - 1)
    """,
  // This one is given up at the limit.
  "def f(x) = g(x, 20) def g(x, n) = if n == 0 then x else g(g(x, n - 1), n - 1)",
]

// The test fails if this takes over a megabyte. The stack counts too, and takes about a quarter.
fn calls_in_little_memory(source: Str) -> Int {
  job = helpers.job(source)
  tasks.isolated(limits: tasks.Limits { memory: 1 << 20 }, () => {
    job.specialized(Limits { unfolding: 300_000, copies: 0 }).unfolded_calls
  })
}

test "an unfolding keeps no memory for the steps that it has finished" {
  set_time_limit(120s)
  expect calls_in_little_memory(each(long_unfoldings)) > 190_000
}

test "an unfolding keeps no memory for the calls inside one that had to wait" {
  set_time_limit(120s)
  source = """
    def f(x) = g(x, 16)
    def g(x, n) = if (if n == 0 then x else g(x, n - 1) == g(x, n - 1)) then 1 else 0
    """
  expect calls_in_little_memory(source) > 130_000
}

test "code that's thrown away leaves no memory behind, whatever it waited for" {
  set_time_limit(120s)
  leaf = each("x", "-x", "1 / n", "later(n)", "if x then 1 else 0")
  inner = "g(x, n - 1)"
  condition =
    each("{inner} == {inner}", "let a = {inner} in {inner} == a", "same({inner}, {inner})")
  source = """
    def f(x) = g(x, 16)
    def g(x, n) = if n == 0 then {leaf} else if {condition} then 1 else 0
    def same(a, b) = a == b
    """
  expect calls_in_little_memory(source) > 130_000
}
