import ./costs
import ./helpers { roomy, specialized }
import ./machine
import ./parser
import ./specializer { Limits }
import ./values

test "a copy takes the unknown items of a list, and has the others built in" {
  source = """
    def f(n, x) = go(n, [x, 3])
    def go(n, s) = if n == 0 then head(s) else go(n - 1, [head(s) * head(tail(s)), head(tail(s))])
    """
  expect specialized(source) == """
    # f(n, x)
    def f(n, x) = go_1(n, x)
    # go(n, s = [?, 3])
    def go_1(n, s_1) = if n == 0 then s_1 else go_1(n - 1, s_1 * 3)
    """
}

test "each item is passed from left to right, used or not, by a name that's free" {
  source = """
    def f(x, y) = [g([[x, 1], -y, [[y]]], x, y), g([[y, 1], y, [[x]]], y, y)]
    def g(e, e_2, z) = if z then head(tail(e)) else e_2
    """
  expect specialized(source) == """
    # f(x, y)
    def f(x, y) = [g_1(x, -y, y, x, y), g_1(y, y, x, y, y)]
    # g(e = [[?, 1], ?, [[?]]], e_2, z)
    def g_1(e_1, e_3, e_4, e_2, z) = if z then e_3 else e_2
    """
}

test "arguments that have the same digest still get a copy each" {
  twin = Int.wrap(values.text("a").digest())
  source = """
    def f(x) = [g(x, "a"), g(x, {twin}), g(x, ["a"]), g(x, [{twin}]), g(x, {twin}), g(x, ["a"])]
    def g(x, k) = if x then k else 0
    """
  expect specialized(source).contains("[g_1(x), g_2(x), g_3(x), g_4(x), g_2(x), g_3(x)]")
}

test "a copy that needs a list whole is passed it, and still uses what's known of it" {
  source = """
    def f(n, x) = go(n, [3, x, x])
    def go(n, s) = if n == 0 then [] else pick(n, s) :: go(n - 1, s)
    def pick(n, s) = if n > head(s) then tail(s) else 0
    """
  expect specialized(source) == """
    # f(n, x)
    def f(n, x) = go_1(n, x, x, [x, x])
    # go(n, s = [3, ?, ?])
    def go_1(n, s_1, s_2, s_part) =
      if n == 0 then []
      else pick_1(n, s_1, s_2, s_part) :: go_1(n - 1, s_1, s_2, s_part)
    # pick(n, s = [3, ?, ?])
    def pick_1(n, s_1, s_2, s_part) = if n > 3 then s_part else 0
    """
}

test "a list that's needed whole in each round of a loop costs no more than it did" {
  whole = each("s", "tail(s)", "[s, tail(s), head(s)]", "s == later(s)", "n :: s")
  next = each("s", "[n] :: tail(s)", "[head(s), n, head(tail(s))]")
  source = """
    def f(n) = let s = [[n], n, 1] in [go(n, s), go(n, s), s]
    def go(n, s) = if n == 0 then [] else ({whole}) :: go(n - 1, {next})
    """
  (before, after) = (parser.parse_program(source), parser.parse_program(specialized(source)))
  expect machine.run(after, 0, [:number(50)]).answer == machine.run(before, 0, [:number(50)]).answer
  expect costs.of_run(after, [:number(50)]).operations
    <= costs.of_run(before, [:number(50)]).operations
}

test "a list that keeps growing is passed whole, and a wholly known one is still built in" {
  source = """
    def reverse(l) = go(l, [])
    def go(l, acc) = if is_empty(l) then acc else go(tail(l), head(l) :: acc)
    """
  expect specialized(source, limits: Limits { ..roomy, copies: each(Size(1), 20, 200) }) == """
    # reverse(l)
    def reverse(l) = go_1(l)
    # go(l, acc = [])
    def go_1(l) = if is_empty(l) then [] else go(tail(l), [head(l)])
    # go(l, acc)
    def go(l, acc) = if is_empty(l) then acc else go(tail(l), head(l) :: acc)
    """
}

test "a counter in a list becomes unknown" {
  source = """
    def f(n) = go([["i", 0], ["n", n]])
    def go(e) = if get("i", e) == get("n", e) then get("i", e) else go([["i", get("i", e) + 1], head(tail(e))])
    def get(k, e) = if head(head(e)) == k then head(tail(head(e))) else get(k, tail(e))
    """
  expect specialized(source, limits: Limits { ..roomy, copies: each(Size(1), 20, 200) }) == """
    # f(n)
    def f(n) = go_1(0, n)
    # go(e = [["i", ?], ["n", ?]])
    def go_1(e_1, e_2) = if e_1 == e_2 then e_1 else go_1(e_1 + 1, e_2)
    """
}

// What each copy of `go` knows of its parameter `s`.
fn lists_of_go(source: Str) -> Text {
  remaining = specialized(source)
  comments = remaining.lines().filter_map(line => line.strip_prefix("# go(n, s"))
  comments.map(rest => rest.trim_suffix(")").strip_prefix(" = ") else "whole").join(" ")
}

test "a counter doesn't hide the item in its position in a list of another length" {
  source = """
    def f(n) = [go(n, [0, n]), go(n, [5, n, n])]
    def go(n, s) =
      if n == 0 then 0 else if is_empty(tail(tail(s))) then go(n - 1, [head(s) + 1, n]) else go(n - 1, s)
    """
  expect lists_of_go(source) == "[?, ?] [5, ?, ?]"
}

test "just the items that keep changing become unknown, or else the list is passed whole" {
  (starts, next, lists) = each(
    (["[n, 0, 7]"], "[n, b + 1, c]", "[?, ?, 7]"),
    (["[n, 0, 7]"], "[n, b + 1, c - 2]", "[?, ?, ?]"),
    (["[n, 0, 0]"], "[n, b + 1, b / 3]", "[?, ?, ?]"),
    (["[n, 0, 7]", "[n, 0, 8]"], "[n, b + 1, c]", "[?, ?, 7] [?, ?, 8]"),
    (["[n, [], 7]"], "[n, 1 :: b, c]", "[?, ?, 7]"),
    (["[1, 0, 7]"], "[n, b + 1, c]", "[1, 0, 7] [?, ?, 7]"),
    (["[n, 0, 7]"], "n :: b + 1 :: tail(s)", "whole"),
    (["[n, [n], 7]"], "[n, n :: b, c]", "whole"),
  )
  source = """
    def f(n) = [{starts.map(start => "go(n, {start})").join(", ")}]
    def go(n, s) = let b = head(tail(s)) in let c = head(tail(tail(s))) in
      if n == 0 then c else go(n - 1, {next})
    """
  expect lists_of_go(source) == lists
}

test "only what varies gives way, whether that's a known value or a list" {
  (first, next, comment) = each(
    ("0", "i + 1", "# go(n, s = [?, 3], i, k = 7)"),
    ("[n]", "n :: i", "# go(n, s = [?, 3], i, k = 7)"),
  )
  source = """
    def f(n) = [go(n, [n, 3], n, n), go(n, [n, 3], {first}, 7)]
    def go(n, s, i, k) = if n == 0 then head(s) else go(n - 1, s, {next}, k)
    """
  expect specialized(source).lines().filter(line => line.starts_with("# go"))
    == ["# go(n, s = [?, 3], i, k)", comment]
}

test "the parameter that took a new value last gives way, or of two, the one with more values" {
  (last, comments) = each(
    ("1, 2", "# g(x, a = 1, b) # g(x, a = 2, b) # g(x, a = 3, b)"),
    ("4, 1", "# g(x, a, b = 1)"),
    ("4, 2", "# g(x, a, b = 1) # g(x, a, b = 2)"),
  )
  source = """
    def f(x) = [g(x, 1, 1), g(x, 2, 1), g(x, 3, 1), g(x, {last})]
    def g(x, a, b) = if x then a else b
    """
  remaining = specialized(source, limits: Limits { ..roomy, copies: 3 })
  expect remaining.lines().filter(line => line.starts_with("# g")).join(" ") == comments
}

type States = Int where 1 <= it <= 64
type Holder = alone | in_list

fn Holder.holding(self, value: Str) -> Text {
  if self is :alone { value } else { "[{value}, s]" }
}

fn Holder.held_in(self, name: Str) -> Text {
  if self is :alone { name } else { "head({name})" }
}

test "a counter costs a state machine none of its copies" (
  states: States,
  state_holder: Holder,
  count_holder: Holder,
  is_state_first: Bool,
  has_three_ways: Bool,
  counts_by_list: Bool,
) {
  (zero, one_more) = if counts_by_list { ("[]", "1 ::") } else { ("0", "1 +") }
  ways = if has_three_ways { 3 } else { 2 }
  counted = count_holder.holding("{one_more} {count_holder.held_in("count")}")
  steps = List.filled_by(ways, way => {
    next = state_holder.holding("({ways} * {state_holder.held_in("state")} + {way}) % {states}")
    arguments = if is_state_first { "{next}, {counted}" } else { "{counted}, {next}" }
    "if head(s) == {way} then go({arguments}, 7, tail(s)) else"
  })

  // The copies should be the same as if the user had said that the count is to wait.
  [found, wanted] = [zero, "later({zero})"].map(start => {
    (state, count) = (state_holder.holding("0"), count_holder.holding(start))
    source = """
      def f(s) = go({if is_state_first { "{state}, {count}" } else { "{count}, {state}" }}, 7, s)
      def go({if is_state_first { "state, count" } else { "count, state" }}, k, s) =
        {steps.join(" ")} k
      """
    specialized(source, limits: Limits { ..roomy, copies: 200 })
      .lines()
      .filter(line => line.starts_with("# go"))
      .join("\n")
  }) else panic("there are two")

  expect found == wanted and found.count("# go") == states
}

test "a parameter may take 1,000 unknown items, and past that its lists are all passed whole" {
  (count, is_split) = each((1_000, true), (1_001, false))
  list = each("[{"x, ".repeat(count)}]", "repeat({count}, x)")
  source = """
    def f(x) = [g(x, [x, 1]), g(x, {list})]
    def g(x, l) = if x then head(l) else 0
    def repeat(n, x) = if n == 0 then [] else x :: repeat(n - 1, x)
    """
  remaining = specialized(source, limits: Limits { ..roomy, unfolding: 2_000 })
  expect remaining.contains("l_1000") == is_split and remaining.contains("l = [?, 1]") == is_split
}

test "at the unfolding limit, a list is passed whole if its known parts end up different" {
  (item, call) = each(
    ("head(tail(s))", "go_1(20000, x)"),
    ("(head(tail(s)) + 1) % 2", "go_1(20000, x)"),
    ("(head(tail(s)) + 1) % 3", "go(20000, [x, 0])"),
  )
  source = """
    def f(x) = go(20000, [x, 0])
    def go(n, s) = if n == 0 then head(s) else go(n - 1, [head(s) + 1, {item}])
    """
  expect specialized(source, limits: Limits { ..roomy, unfolding: 2_000 }).lines()[1]
    == "def f(x) = {call}"
}

test "a loop that's too long to unfold is still specialized for the lists that it doesn't change" {
  source = """
    def f(x) = go([x, 3], [1000000, x])
    def go(k, s) = if head(s) == 0 then head(k) else go(k, head(s) - head(tail(k)) :: tail(s))
    """
  expect specialized(source) == """
    # f(x)
    def f(x) = go_1(x, [1000000, x])
    # go(k = [?, 3], s)
    def go_1(k_1, s) =
      if head(s) == 0 then k_1 else go_1(k_1, head(s) - 3 :: tail(s))
    """
}
