// These tests run the real main on a simulated machine.
import server/scenarios { CommandResult, run_command, start_command, write_file }

const power = """
  def power(x, n) =
    if n == 0 then 1 else x * power(x, n - 1)
  def same(a) = a
  """

const table = "[7, 12, 3, 16, 0, 9, 14, 5, 1, 17, 10, 4, 13, 8, 2, 15, 6, 11]"

const glob_file: [u8] = embed "../examples/glob.fun"
const interpreter_file: [u8] = embed "../examples/interpreter.fun"
const glob = glob_file.utf8_lossy()
const interpreter = interpreter_file.utf8_lossy()

fn with_tool(scene: fn()) {
  files: List<(Str, [u8])> = [("power.fun", power), ("bad.fun", "def f(x) =\n  x + y")]
  scenarios.run(main, autostart: false, files: files, scene)
}

// Specializes a program, which has to succeed, and returns all that's printed but the last newline.
fn specialized(source: Str, words: Str = "") -> Text {
  write_file("p.fun", source)
  result = run_command("specialize p.fun {words}")
  expect (result.exit_code, result.stderr) == (0, "") and result.stdout.ends_with("\n")
  result.stdout.trim_suffix("\n")
}

fn run_source(source: Str, words: Str) -> CommandResult {
  write_file("p.fun", source)
  run_command("run p.fun {words}")
}

fn refused(message: Str) -> CommandResult {
  CommandResult { exit_code: 2, stderr: "mix: {message}\n" }
}

// The two commands and their options.

test "run prints the answer" with scenarios {
  with_tool(() => {
    expect run_command("run power.fun n=10 x=-2") == CommandResult { stdout: "1024\n" }
    expect run_command(`run power.fun --entry same 'a=["b=c", [true]]' --show-steps`)
      == CommandResult { stdout: "[\"b=c\", [true]]\n", stderr: "1 step\n" }
  })
}

test "specialize prints a program that needs only the other inputs" with scenarios {
  with_tool(() => {
    remaining = "# power(x, n = 3)\ndef power(x) = x * (x * x)"
    expect specialized(power, "n=3 -q") == remaining

    annotated = specialized(power, "n=3")
    expect annotated.starts_with("{remaining}\n\n# Annotated source")
    expect run_source(annotated, "x=5") == CommandResult { stdout: "125\n" }
  })
}

test "specialize takes any function as the entry, with all of its inputs or none" with scenarios {
  with_tool(() => {
    expect specialized(power, "x=2 n=5").contains("def power() = 32\n")
    expect specialized(power, "--entry same").contains("def same(a) = a\n")
    expect run_command("specialize power.fun y=1") == refused("`power` has no parameter `y`")
  })
}

test "work whose result isn't needed is still done" with scenarios {
  source = """
    def f(x, y) = if first(3, x + 1) > 2 then head([7, x / y]) * 3 else 0
    def first(a, b) = a
    """
  with_tool(() => {
    expect specialized(source, "-q")
      == "# f(x, y)\ndef f(x, y) = let b = x + 1 in let item = x / y in 21"
  })
}

test "a copy that needs a list and its tail whole is passed both, after its items" with scenarios {
  source = """
    def f(n, x) = pick(n, [3, x])
    def pick(n, s) = if n > head(s) then s else tail(s)
    """
  remaining = """
    # f(n, x)
    def f(n, x) = let s = [x] in pick_1(n, x, 3 :: s, s)

    # pick(n, s = [3, ?])
    def pick_1(n, s_1, s, s_part) = if n > 3 then s else s_part
    """
  with_tool(() => { expect specialized(source, "-q") == remaining })
}

// Interpreters, which are compiled away.

test "specializing an interpreter for a script compiles the script" with scenarios {
  script = `'script=[["if", ["<", "x", 2], "x", ["+", ["call", 0, ["-", "x", 1]], ["call", 0, ["-", "x", 2]]]]]'`
  with_tool(() => {
    compiled = specialized(interpreter, script)
    expect compiled.lines().filter(line => line.starts_with("def")) == [
      "def interpret(x) = evaluate_1(x)",
      "def evaluate_1(x) = if x < 2 then x else evaluate_1(x - 1) + evaluate_1(x - 2)",
    ]

    expect run_source(interpreter, "{script} x=10").stdout == "55\n"
    expect run_source(compiled, "x=10").stdout == "55\n"
  })
}

const price = """
  def price(rule, qty, unit) = eval(rule, [["qty", qty], ["unit", unit]])
  def eval(t, env) =
    if is_number(t) then t
    else if is_text(t) then lookup(t, env)
    else if head(t) == "let" then eval(at(t, 3), [at(t, 1), eval(at(t, 2), env)] :: env)
    else if head(t) == "if" then (if eval(at(t, 1), env) then eval(at(t, 2), env) else eval(at(t, 3), env))
    else op(head(t), eval(at(t, 1), env), eval(at(t, 2), env))
  def lookup(name, env) =
    if is_empty(env) then fail(["unbound", name])
    else if head(head(env)) == name then at(head(env), 1) else lookup(name, tail(env))
  def op(o, a, b) =
    if o == "+" then a + b else if o == "-" then a - b else if o == "*" then a * b
    else if o == "/" then a / b else if o == "<" then a < b else fail(o)
  def at(l, i) = if i == 0 then head(l) else at(tail(l), i - 1)
  """

test "an interpreter that keeps its variables in a list is compiled away" with scenarios {
  rule =
    `["let", "t", ["*", "qty", "unit"], ["if", ["<", 100, "t"], ["-", "t", ["/", "t", 10]], "t"]]`
  remaining = """
    # price(rule = ["let", "t", ["*", "qty", "unit"], ["if", ["<", 100, "t"], [..., qty, unit)
    def price(qty, unit) = eval_1(qty * unit, qty, unit)

    # eval(t = ["if", ["<", 100, "t"], ["-", "t", ["/", "t", 10]], "t"], env = [["t", ?], ["qty", ?], ["unit", ?]])
    def eval_1(env_1, env_2, env_3) =
      if 100 < env_1 then env_1 - env_1 / 10 else env_1
    """
  with_tool(() => {
    expect specialized(price, "-q 'rule={rule}'") == remaining
    expect run_source(remaining, "qty=20 unit=10 --show-steps")
      == CommandResult { stdout: "180\n", stderr: "27 steps\n" }
  })
}

test "an interpreter that keeps its stack in a list is compiled away" with scenarios {
  source = """
    def vm(code, x) = go(code, [], x)
    def go(code, s, x) =
      if is_empty(code) then head(s)
      else let i = head(code) in
      if is_number(i) then go(tail(code), i :: s, x)
      else if i == "x" then go(tail(code), x :: s, x)
      else if i == "add" then go(tail(code), head(tail(s)) + head(s) :: tail(tail(s)), x)
      else go(tail(code), head(tail(s)) * head(s) :: tail(tail(s)), x)
    """
  code = `["x", 2, 3, "add", "mul", "x", "add"]`
  with_tool(() => {
    expect specialized(source, "-q 'code={code}'")
      == "# vm(code = {code}, x)\ndef vm(x) = x * 5 + x"
  })
}

// An expression for interpreter.fun, which adds up `count` tests.
fn sum_of_tests(count: Int) -> Text {
  if count == 1 { return `["if", ["<", "x", 1], 2, "x"]` }
  "[\"+\", {sum_of_tests(count / 2)}, {sum_of_tests(count - count / 2)}]"
}

test "a script with many tests is compiled too" with scenarios {
  with_tool(() => {
    compiled = specialized(interpreter, "-q 'script=[{sum_of_tests(120)}]'")
    expect compiled.lines().filter(line => line.starts_with("def"))
      == ["def interpret(x) =", "def evaluate_1(x) = if x < 1 then 2 else x"]

    expect run_source(compiled, "x=3").stdout == "360\n"
  })
}

test "a script that's a tree of tests gets a copy for each" with scenarios {
  low = `["if", ["<", "x", -2], ["+", "x", -3], ["+", "x", -1]]`
  high = `["if", ["<", "x", 2], ["+", "x", 1], ["+", "x", 3]]`
  start =
    "def f(x) = interpret(rules, x)\ndef rules = [[\"if\", [\"<\", \"x\", 0], {low}, {high}]]\n"
  script = `script = [["if", ["<", "x", 0], ["if", ["<", "x", -2], ["+", "x", -3]...`
  with_tool(() => {
    expect specialized(start + interpreter, "-q") == """
      # f(x)
      def f(x) = evaluate_1(x)

      # evaluate({script}, term = ["if", ["<", "x", 0], ["if", ["<", "x", -2], ["+", "x", -3],..., x)
      def evaluate_1(x) = if x < 0 then evaluate_2(x) else evaluate_3(x)

      # evaluate({script}, term = {low}, x)
      def evaluate_2(x) = if x < -2 then x + -3 else x + -1

      # evaluate({script}, term = {high}, x)
      def evaluate_3(x) = if x < 2 then x + 1 else x + 3
      """
  })
}

test "a matcher that's specialized for a pattern accepts the same paths" with scenarios {
  (path, answer) = each(
    (`["src", "a", "test"]`, "true\n"),
    (`["src", "a", "b", "c", "test"]`, "true\n"),
    (`["src", "test"]`, "false\n"),
    ("[]", "false\n"),
  )
  pattern = `'pattern=["src", "**", "*", "test"]'`
  with_tool(() => {
    expect run_source(glob, "{pattern} 'path={path}'").stdout == answer
    expect run_source(specialized(glob, pattern), "'path={path}'").stdout == answer
  })
}

// Constants, in the source and in the output.

test "a program may define constants, and still starts at its first function" with scenarios {
  source = """
    def rate = -3
    def f(x) = [x * rate, g(x), let rate = 7 in rate, sizes]
    def sizes = [1, ["a"], true]
    def g(rate) = rate + head(sizes)
    """
  with_tool(() => {
    expect run_source(source, "x=5")
      == CommandResult { stdout: "[-15, 6, 7, [1, [\"a\"], true]]\n" }
    expect run_source(source, "--entry rate") == refused("there's no function `rate`")
  })
}

test "a constant is known when specializing" with scenarios {
  source = "def f(x) = x * head(tail(table)) + rate\ndef table = {table}\ndef rate = 4"
  with_tool(() => {
    expect specialized(source, "-q") == "# f(x)\ndef f(x) = x * 12 + 4"
  })
}

test "a table that's used twice is printed once" with scenarios {
  source = """
    def hash(table, n, data) = go(table, n, data, 0)
    def go(table, n, data, h) =
      if n == 0 then h else go(table, n - 1, tail(data), at(table, (h + head(data)) % 18))
    def at(l, i) = if i == 0 then head(l) else at(tail(l), i - 1)
    """
  remaining = """
    # hash(table = [7, 12, 3, 16, 0, 9, 14, 5, 1, 17, 10, 4, 13, 8, 2, 15, 6, 1..., n = 2, data)
    def hash(data) =
      let data_2 = tail(data) in
      let h = at(constant_1, head(data) % 18) in
      let data_3 = tail(data_2) in
      at(constant_1, (h + head(data_2)) % 18)

    # at(l, i)
    def at(l, i) = if i == 0 then head(l) else at(tail(l), i - 1)

    def constant_1 = {table}
    """
  words = "--copy-limit 5 'table={table}' n=2"
  with_tool(() => {
    expect specialized(source, "{words} -q") == remaining
    expect specialized(source, words).starts_with("{remaining}\n\n# Annotated source")
  })
}

test "a constant of 60 bytes isn't named, and nor is one that's used once" with scenarios {
  source = """
    def f(x, y) = let a = [10, 11, 12, 13, 14, 15, 16, 17, 18, 19, 20, 21, 22, 23, 24] in
      if x == a then y == a else y == [100, 11, 12, 13, 14, 15, 16, 17, 18, 19, 20, 21, 22, 23, 24]
    """
  remaining = """
    # f(x, y)
    def f(x, y) =
      if x == [10, 11, 12, 13, 14, 15, 16, 17, 18, 19, 20, 21, 22, 23, 24] then
        y == [10, 11, 12, 13, 14, 15, 16, 17, 18, 19, 20, 21, 22, 23, 24]
      else y == [100, 11, 12, 13, 14, 15, 16, 17, 18, 19, 20, 21, 22, 23, 24]
    """
  with_tool(() => { expect specialized(source, "-q") == remaining })
}

test "texts and the ends of lists are named, and the output can be specialized" with scenarios {
  text = `"The quantity at the café must be a number from one to ten."`
  list = "[100, 11, 12, 13, 14, 15, 16, 17, 18, 19, 20, 21, 22, 23, 24]"
  source = """
    def f(constant_1, y) =
      if y == {text} then constant_1 :: {list}
      else if y == {list} then 0
      else fail({text})
    """
  remaining = """
    # f(constant_1, y)
    def f(constant_1, y) =
      if y == constant_2 then constant_1 :: constant_3
      else if y == constant_3 then 0
      else fail(constant_2)

    def constant_2 = {text}

    def constant_3 = {list}
    """
  with_tool(() => {
    expect specialized(source, "-q") == remaining
    expect specialized(specialized(source), "-q") == remaining
  })
}

// Operations that change nothing.

test "an unfolded sum doesn't end in + 0" with scenarios {
  source = """
    def distance(p, x, y) = sum(p, [x, y])
    def sum(p, v) =
      if is_empty(p) then 0
      else let d = head(v) - head(p) in d * d + sum(tail(p), tail(v))
    """
  remaining = """
    # distance(p = [1, 2], x, y)
    def distance(x, y) = let d = x - 1 in d * d + (let d_2 = y - 2 in d_2 * d_2)
    """
  with_tool(() => { expect specialized(source, "-q 'p=[1, 2]'") == remaining })
}

test "nor does a sum of calls that are left" with scenarios {
  source = """
    def score(x) = r0(x) + r1(x) + other(x) + 0
    def other(x) = if x > 0 then 1 else r0(x) + r1(x)
    def r0(x) = if x > 0 then 0 else 2
    def r1(x) = if x > 1 then 1 else 2
    """
  remaining = """
    # score(x)
    def score(x) = r0(x) + r1(x) + other(x)

    # r0(x)
    def r0(x) = if x > 0 then 0 else 2

    # r1(x)
    def r1(x) = if x > 1 then 1 else 2

    # other(x)
    def other(x) = if x > 0 then 1 else r0(x) + r1(x)
    """
  with_tool(() => { expect specialized(source, "-q") == remaining })
}

test "a + 0 stays if its 0 comes after work, and so does a * 1 that checks a type" with scenarios {
  source = "def dot(w, v) = if is_empty(w) then 0 else head(w) * head(v) + dot(tail(w), tail(v))"
  remaining = """
    # dot(w = [2, 1], v)
    def dot(v) =
      2 * head(v)
          + (let v_2 = tail(v) in 1 * head(v_2) + (let v_3 = tail(v_2) in 0))
    """
  with_tool(() => { expect specialized(source, "-q 'w=[2, 1]'") == remaining })
}

test "each way of adding 0 or multiplying by 1 is left out" with scenarios {
  source = "def f(z, u, a, b) = [a * b + z, z + a * b, a * b - z, (a - b) * u, u * (a + b), -a / u]"
  remaining = """
    # f(z = 0, u = 1, a, b)
    def f(a, b) = [a * b, a * b, a * b, a - b, a + b, -a]
    """
  with_tool(() => { expect specialized(source, "-q z=0 u=1") == remaining })
}

test "the other operations with 0 and 1 stay" with scenarios {
  source = "def f(z, u, a, b) = [z - a * b, u / (a - b), (a - b) % u, (a - b) * z, -a * later(u)]"
  remaining = """
    # f(z = 0, u = 1, a, b)
    def f(a, b) = [0 - a * b, 1 / (a - b), (a - b) % 1, (a - b) * 0, -a * 1]
    """
  with_tool(() => { expect specialized(source, "-q z=0 u=1") == remaining })
}

test "a chain of tests doesn't end in true or false" with scenarios {
  source = """
    def f(l, x) = [all(l, x), any(l, x), if is_text(x) then true else false]
    def all(l, x) = if is_empty(l) then true else x != head(l) and all(tail(l), x)
    def any(l, x) = if is_empty(l) then false else x == head(l) or any(tail(l), x)
    """
  remaining = """
    # f(l = [3, 4], x)
    def f(x) = [all_1(x), any_1(x), is_text(x)]

    # all(l = [3, 4], x)
    def all_1(x) = x != 3 and all_2(x)

    # any(l = [3, 4], x)
    def any_1(x) = x == 3 or any_2(x)

    # all(l = [4], x)
    def all_2(x) = x != 4

    # any(l = [4], x)
    def any_2(x) = x == 4
    """
  with_tool(() => { expect specialized(source, "-q 'l=[3, 4]'") == remaining })
}

test "a scale of 1 and an offset of 0 leave nothing behind" with scenarios {
  source = """
    def f(scale, offset, x, y) = let d = x - y in square(d * scale + offset) - d
    def square(v) = v * v
    """
  remaining = """
    # f(scale = 1, offset = 0, x, y)
    def f(x, y) = let d = x - y in d * d - d
    """
  with_tool(() => {
    expect specialized(source, "-q scale=1 offset=0") == remaining
  })
}

test "a power doesn't end in * 1" with scenarios {
  source = """
    def f(n, x) = power(x + 1, n)
    def power(b, n) = if n == 0 then 1 else b * power(b, n - 1)
    """
  remaining = """
    # f(n = 3, x)
    def f(x) = let b = x + 1 in b * (b * b)
    """
  with_tool(() => { expect specialized(source, "-q n=3") == remaining })
}

test "a weight of 1 is left out of a loop" with scenarios {
  source = "def total(weight, n) = if n <= 0 then 0 else weight * (n * n) + total(weight, n - 1)"
  remaining = """
    # total(weight = 1, n)
    def total(n) = if n <= 0 then 0 else n * n + total(n - 1)
    """
  with_tool(() => { expect specialized(source, "-q weight=1") == remaining })
}

test "a * 1 on a call goes only if its copy always returns a number" with scenarios {
  source = """
    def f(x, y) = [size(x) * 1, pick(x, y) * 1, head(-x :: -y :: y)]
    def size(l) = if is_empty(l) then 0 else 1 + size(tail(l))
    def pick(c, a) = if c then a else 1
    """
  remaining = """
    # f(x, y)
    def f(x, y) = [size(x), pick(x, y) * 1, head(-x :: -y :: y)]

    # size(l)
    def size(l) = if is_empty(l) then 0 else 1 + size(tail(l))

    # pick(c, a)
    def pick(c, a) = if c then a else 1
    """
  with_tool(() => { expect specialized(source, "-q") == remaining })
}

test "an operation that catches a wrong type still does once it's specialized" with scenarios {
  with_tool(() => {
    expect run_source(specialized(power, "n=1"), "x=true") == CommandResult {
      exit_code: 1,
      stderr: "mix: the program failed: expected a number, but got true\n",
    }
  })
}

// The annotated source.

test "a function that's never called and a branch that's never reached are shown" with scenarios {
  source = """
    def unused(a) = a
    def f(k, x) = if k > 0 then x else fail(k)
    """
  remaining = """
    # f(k = 1, x)
    def f(x) = x

    # Annotated source: --- is done now, ^^^ waits for run time, ... is never reached.
    #
    # unused: never called
    #
    # f, with k known: specialized once
    #    2 | def f(k, x) = if k > 0 then x else fail(k)
    #      |               ^^^^^^^^^^^^^^^^^^^^^^^^^^^^ the branch taken needs the input `x`
    #      |                  ----- now
    #      |                             ^ it needs the input `x`
    #      |                                    ....... never reached
    """
  with_tool(() => { expect specialized(source, "--entry f k=1") == remaining })
}

test "a call whose result is known is still marked for its argument's work" with scenarios {
  source = """
    def f(x) = keep(4, x / 2) + 1
    def keep(a, b) = a
    """
  remaining = """
    # f(x)
    def f(x) = let b = x / 2 in 5

    # Annotated source: --- is done now, ^^^ waits for run time, ... is never reached.
    #
    # f, with nothing known: specialized once
    #    1 | def f(x) = keep(4, x / 2) + 1
    #      |            ------------------ now
    #      |            ^^^^^^^^^^^^^^ unfolded, but an argument needs the input `x`
    #      |                    ^^^^^ an operand needs the input `x`
    #      |                    ^ it needs the input `x`
    #
    # keep, with a known: computed now, once
    """
  with_tool(() => { expect specialized(source) == remaining })
}

test "an operation that's left out is still marked as waiting" with scenarios {
  source = "def f(k, x) = x * x * (k - 1)"
  remaining = """
    # f(k = 2, x)
    def f(x) = x * x

    # Annotated source: --- is done now, ^^^ waits for run time, ... is never reached.
    #
    # f, with k known: specialized once
    #    1 | def f(k, x) = x * x * (k - 1)
    #      |               ^^^^^^^^^^^^^^^ an operand needs the input `x`
    #      |               ^^^^^ an operand needs the input `x`
    #      |               ^ it needs the input `x`
    #      |                   ^ it needs the input `x`
    #      |                        ----- now
    """
  with_tool(() => { expect specialized(source, "k=2") == remaining })
}

test "the marks stay under their expressions from line 10,000 on" with scenarios {
  start = """
    # f(k = 2, x)
    def f(x) = 2 * x

    # Annotated source: --- is done now, ^^^ waits for run time, ... is never reached.
    #
    # f, with k known: specialized once
    """
  with_tool(() => {
    expect specialized("{"\n".repeat(9_999)}def f(k, x) = k * x\n", "k=2") == """
      {start}
      # 10000 | def f(k, x) = k * x
      #       |               ^^^^^ an operand needs the input `x`
      #       |               - now
      #       |                   ^ it needs the input `x`
      """
    expect specialized("{"\n".repeat(9_998)}def f(k, x) = k *\n  x\n", "k=2") == """
      {start}
      # 9999 | def f(k, x) = k *
      #      |               ^^^ an operand needs the input `x`
      #      |               - now
      # 10000 |   x
      #       |   ^ it needs the input `x`
      """
  })
}

// The limits.

test "a loop that's within the default limit is computed" with scenarios {
  source = "def sum(n, a, step) = if n == 0 then a else sum(n - 1, a + step, step)"
  with_tool(() => {
    expect specialized(source, "-q n=9000 a=0 step=2")
      == "# sum(n = 9000, a = 0, step = 2)\ndef sum() = 18000"
  })
}

test "the limits can be set" with scenarios {
  with_tool(() => {
    expect specialized(power, "n=9 --unfold-limit 8").contains("power_1(x, 8)")
    expect specialized(power, "n=9 --unfold-limit 0").contains("power_9(x)")
    expect specialized(power, "n=9 --unfold-limit 0 --copy-limit 9").contains("power_1(x, 8)")
  })
}

test "a call that passes the unfolding limit goes to a copy that's a loop" with scenarios {
  remaining = """
    # power(x, n = 9)
    def power(x) = x * power_1(x, 8)

    # power(x, n)
    def power_1(x, n) = if n == 0 then 1 else x * power_1(x, n - 1)
    """
  with_tool(() => {
    expect specialized(power, "-q --unfold-limit 8 n=9") == remaining
  })
}

test "a helper may lose its copy to those of a loop that are then thrown away" with scenarios {
  source = """
    def f(x) = [clamp(x, 255), sum(0, x)]
    def sum(i, x) = if i > x then 0 else clamp(x, i) + sum(i + 1, x)
    def clamp(x, top) = if x > top then top else x
    """
  with_tool(() => {
    expect specialized(source, "-q").contains("def f(x) = [clamp(x, 255), sum(0, x)]")
    expect specialized(source.replace("sum(0,", "sum(later(0),"), "-q")
      .contains("def f(x) = [clamp_1(x), sum(0, x)]")
  })
}

test "a state machine that also counts gets a copy for each state" with scenarios {
  (states, parameters, next) = each(
    (30, "state, count", "STATE % 30, count + 1"),
    (40, "count, state", "count + 1, STATE % 40"),
  )
  source = """
    def f(s) = go(0, 0, s)
    def go({parameters}, s) =
      if is_empty(s) then count
      else if head(s) then go({next.replace("STATE", "2 * state")}, tail(s))
      else go({next.replace("STATE", "(2 * state + 1)")}, tail(s))
    """
  copies = List.filled_by(states, state => """
    # go({parameters.replace("state", "state = {state}")}, s)
    def go_{state + 1}(count, s) =
      if is_empty(s) then count
      else if head(s) then go_{2 * state % states + 1}(count + 1, tail(s))
      else go_{(2 * state + 1) % states + 1}(count + 1, tail(s))
    """)
  with_tool(() => {
    expect specialized(source, "-q") == "# f(s)\ndef f(s) = go_1(0, s)\n\n{copies.join("\n\n")}"
  })
}

test "a lookup in a table that's longer than the copy limit is left for run time" with scenarios {
  at = "def at(l, i) = if i == 0 then head(l) else at(tail(l), i - 1)"
  digits = "[{List.filled_by(300, i => "{i % 10}").join(", ")}]"
  with_tool(() => {
    remaining = specialized("def f(i) = at(table, i)\n{at}\ndef table = {digits}\n", "-q")
    expect remaining.replace("\n      ", " ")
      == "# f(i)\ndef f(i) =\n  at({digits}, i)\n\n# at(l, i)\n{at}"
  })
}

test "specialize doesn't print a program that's too deep to be read" with scenarios {
  with_tool(() => {
    write_file("deep.fun", "def f(x) = {"x :: ".repeat(3_990)}power(x, 20)\n{power}")
    expect run_command("specialize deep.fun") == CommandResult {
      exit_code: 1,
      stderr: "mix: the remaining program can't be read back: this nests more than 4,000 levels deep\n",
    }
  })
}

test "the parentheses that specialize adds don't make a program too deep" with scenarios {
  with_tool(() => {
    remaining = specialized("def f(x) = {"1 + if x then 1 else ".repeat(1_500)}0", "-q")
    expect run_source(remaining, "x=false").stdout == "1500\n"
  })
}

// Failures, mistakes and exit codes.

test "a program that fails or is stopped exits with 1" with scenarios {
  with_tool(() => {
    expect run_command("run power.fun x=2 n=64") == CommandResult {
      exit_code: 1,
      stderr: "mix: the program failed: a number doesn't fit in 64 bits\n",
    }

    expect run_command("run power.fun x=2 n=-1 --max-steps 1000")
      == CommandResult { exit_code: 1, stderr: "mix: the program was stopped by --max-steps\n" }
  })
}

test "an endless tail call is stopped by --max-steps too" with scenarios {
  with_tool(() => {
    expect run_source("def f(x) = f(x + 1)", "x=1 --max-steps 1000")
      == CommandResult { exit_code: 1, stderr: "mix: the program was stopped by --max-steps\n" }
  })
}

test "a failure's message cuts a value short after 60 bytes" with scenarios {
  start = `["the order was refused, since the quantity is outside the a`
  with_tool(() => {
    expect run_source("def f(x) = fail({start}llowed range\", x])", "x=7")
      == CommandResult { exit_code: 1, stderr: "mix: the program failed: fail({start}...)\n" }
  })
}

test "a text can't hold a control character, such as a right-to-left mark" with scenarios {
  with_tool(() => {
    write_file("p.fun", "def f(x) = x == \"a\u{200f}b\"")
    expect run_command("specialize p.fun")
      == refused("p.fun:1:19: a text can't hold a control character")
  })
}

test "a mistake in the program or its inputs exits with 2" with scenarios {
  with_tool(() => {
    expect run_command("run none.fun") == refused("\"none.fun\": no such file or folder")
    expect run_command("run bad.fun x=1") == refused("bad.fun:2:7: `y` isn't a variable here")
    expect run_command("run power.fun --entry f") == refused("there's no function `f`")
    expect run_command("run power.fun x=1") == refused("`n` needs a value")
    expect run_command("run power.fun x") == refused("expected NAME=VALUE, but got `x`")
    expect run_command("run power.fun y=1") == refused("`power` has no parameter `y`")
    expect run_command("run power.fun x=1 x=1") == refused("`x` is given twice")
    expect run_command("run power.fun x=[1") == refused("in the value of `x`: expected `,` or `]`")
    expect run_command("run power.fun x=a") == refused(
      "in the value of `x`: `a` isn't a variable here (a text needs quotes, as in 'x=\"a\"')"
    )
    expect run_command("run power.fun x=1 n=1 --max-steps=-1").exit_code == 2
  })
}

test "a mistake in a constant exits with 2" with scenarios {
  (source, message) = each(
    ("def f(x) = x\ndef f = 2\n", "2:5: `f` is defined twice"),
    ("def f(x) = x + k\ndef k = 1 + 2\n", "2:9: expected a constant, with no names or operations"),
    ("def k = 1\n", "1:10: there's no function, only constants"),
  )
  with_tool(() => {
    expect run_source(source, "x=1") == refused("p.fun:{message}")
  })
}

test "a reader that goes away ends the tool with 141" with scenarios {
  with_tool(() => {
    process = start_command("run power.fun x=1 n=1")
    process.close_output()
    expect process.wait_for_exit(1m) == 141
  })
}
