import ./costs
import ./helpers { specialized }
import ./machine
import ./parser
import ./values

test "a copy takes the unknown items of a list, and has the others built in" {
  source = """
    def f(n, x) = go(n, [x, 3])
    def go(n, s) = if n == 0 then head(s) else go(n - 1, [head(s) * head(tail(s)), head(tail(s))])
    """
  expect specialized(source) == """
    # f(n, x)
    def f(n, x) = go_1(n, x)
    # go(n, s = [?, 3])
    def go_1(n, s_1) = if n == 0 then s_1 else go_1(n - 1, s_1 * 3)
    """
}

test "each item is passed from left to right, used or not, by a name that's free" {
  source = """
    def f(x, y) = [g([[x, 1], -y, [[y]]], x, y), g([[y, 1], y, [[x]]], y, y)]
    def g(e, e_2, z) = if z then head(tail(e)) else e_2
    """
  expect specialized(source) == """
    # f(x, y)
    def f(x, y) = [g_1(x, -y, y, x, y), g_1(y, y, x, y, y)]
    # g(e = [[?, 1], ?, [[?]]], e_2, z)
    def g_1(e_1, e_3, e_4, e_2, z) = if z then e_3 else e_2
    """
}

test "arguments that have the same digest still get a copy each" {
  twin = Int.wrap(values.text("a").digest())
  source = """
    def f(x) = [g(x, "a"), g(x, {twin}), g(x, ["a"]), g(x, [{twin}]), g(x, {twin}), g(x, ["a"])]
    def g(x, k) = if x then k else 0
    """
  expect specialized(source).contains("[g_1(x), g_2(x), g_3(x), g_4(x), g_2(x), g_3(x)]")
}

test "a copy that needs a list whole is passed it, and still uses what's known of it" {
  source = """
    def f(n, x) = go(n, [3, x, x])
    def go(n, s) = if n == 0 then [] else pick(n, s) :: go(n - 1, s)
    def pick(n, s) = if n > head(s) then tail(s) else 0
    """
  expect specialized(source) == """
    # f(n, x)
    def f(n, x) = go_1(n, x, x, [x, x])
    # go(n, s = [3, ?, ?])
    def go_1(n, s_1, s_2, s_part) =
      if n == 0 then []
      else pick_1(n, s_1, s_2, s_part) :: go_1(n - 1, s_1, s_2, s_part)
    # pick(n, s = [3, ?, ?])
    def pick_1(n, s_1, s_2, s_part) = if n > 3 then s_part else 0
    """
}

test "a list that's needed whole in each round of a loop costs no more than it did" {
  whole = each("s", "tail(s)", "[s, tail(s), head(s)]", "s == later(s)", "n :: s")
  next = each("s", "[n] :: tail(s)", "[head(s), n, head(tail(s))]")
  source = """
    def f(n) = let s = [[n], n, 1] in [go(n, s), go(n, s), s]
    def go(n, s) = if n == 0 then [] else ({whole}) :: go(n - 1, {next})
    """
  (before, after) = (parser.parse_program(source), parser.parse_program(specialized(source)))
  expect machine.run(after, 0, [:number(50)]).answer == machine.run(before, 0, [:number(50)]).answer
  expect costs.of_run(after, [:number(50)]).operations
    <= costs.of_run(before, [:number(50)]).operations
}
