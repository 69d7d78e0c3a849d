import ./helpers { roomy, specialized }
import ./specializer { Limits }

test "a function may have as many copies as the limit, and no more" {
  source = "def main(x) = [f(x, 1), f(x, 2)] def f(x, k) = if x then k else 0"
  expect specialized(source, limits: Limits { ..roomy, copies: 2 }).contains("[f_1(x), f_2(x)]")
  expect specialized(source, limits: Limits { ..roomy, copies: 1 }).contains("[f(x, 1), f(x, 2)]")
}

test "the copy that knows nothing doesn't take a specialized copy's place" {
  source = "def main(x) = [f(x, x), f(x, 1), f(x, 2)] def f(x, k) = if x then k else 0"
  expect specialized(source, limits: Limits { ..roomy, copies: 2 })
    .contains("[f(x, x), f_1(x), f_2(x)]")
}

test "a known value that keeps changing is passed at run time, and the others stay known" {
  source = "def count(step, n, total) = if total > n then total else count(step, n, total + step)"
  expect specialized(source, ["step=5", "total=0"]) == """
    # count(step = 5, n, total = 0)
    def count(n) = if 0 > n then 0 else count_1(n, 5)
    # count(step = 5, n, total)
    def count_1(n, total) = if total > n then total else count_1(n, total + 5)
    """
}

test "the parameter that took a new value last gives way, or of two, the one with more values" {
  (last, comments) = each(
    ("1, 2", "# g(x, a = 1, b) # g(x, a = 2, b) # g(x, a = 3, b)"),
    ("4, 1", "# g(x, a, b = 1)"),
    ("4, 2", "# g(x, a, b = 1) # g(x, a, b = 2)"),
  )
  source = """
    def f(x) = [g(x, 1, 1), g(x, 2, 1), g(x, 3, 1), g(x, {last})]
    def g(x, a, b) = if x then a else b
    """
  remaining = specialized(source, limits: Limits { ..roomy, copies: 3 })
  expect remaining.lines().filter(line => line.starts_with("# g")).join(" ") == comments
}

test "only what varies gives way, whether that's a known value or a list" {
  (first, next, comment) = each(
    ("0", "i + 1", "# go(n, s = [?, 3], i, k = 7)"),
    ("[n]", "n :: i", "# go(n, s = [?, 3], i, k = 7)"),
  )
  source = """
    def f(n) = [go(n, [n, 3], n, n), go(n, [n, 3], {first}, 7)]
    def go(n, s, i, k) = if n == 0 then head(s) else go(n - 1, s, {next}, k)
    """
  expect specialized(source).lines().filter(line => line.starts_with("# go"))
    == ["# go(n, s = [?, 3], i, k)", comment]
}

type States = Int where 1 <= it <= 64
type Holder = alone | in_list

fn Holder.holding(self, value: Str) -> Text {
  if self is :alone { value } else { "[{value}, s]" }
}

fn Holder.held_in(self, name: Str) -> Text {
  if self is :alone { name } else { "head({name})" }
}

test "a counter costs a state machine none of its copies" (
  states: States,
  state_holder: Holder,
  count_holder: Holder,
  is_state_first: Bool,
  has_three_ways: Bool,
  counts_by_list: Bool,
) {
  (zero, one_more) = if counts_by_list { ("[]", "1 ::") } else { ("0", "1 +") }
  ways = if has_three_ways { 3 } else { 2 }
  counted = count_holder.holding("{one_more} {count_holder.held_in("count")}")
  steps = List.filled_by(ways, way => {
    next = state_holder.holding("({ways} * {state_holder.held_in("state")} + {way}) % {states}")
    arguments = if is_state_first { "{next}, {counted}" } else { "{counted}, {next}" }
    "if head(s) == {way} then go({arguments}, 7, tail(s)) else"
  })

  // The copies should be the same as if the user had said that the count is to wait.
  [found, wanted] = [zero, "later({zero})"].map(start => {
    (state, count) = (state_holder.holding("0"), count_holder.holding(start))
    source = """
      def f(s) = go({if is_state_first { "{state}, {count}" } else { "{count}, {state}" }}, 7, s)
      def go({if is_state_first { "state, count" } else { "count, state" }}, k, s) =
        {steps.join(" ")} k
      """
    specialized(source, limits: Limits { ..roomy, copies: 200 })
      .lines()
      .filter(line => line.starts_with("# go"))
      .join("\n")
  }) else panic("there are two")

  expect found == wanted and found.count("# go") == states
}

test "a list that keeps growing is passed whole, and a wholly known one is still built in" {
  source = """
    def reverse(l) = go(l, [])
    def go(l, acc) = if is_empty(l) then acc else go(tail(l), head(l) :: acc)
    """
  expect specialized(source, limits: Limits { ..roomy, copies: each(Size(1), 20, 200) }) == """
    # reverse(l)
    def reverse(l) = go_1(l)
    # go(l, acc = [])
    def go_1(l) = if is_empty(l) then [] else go(tail(l), [head(l)])
    # go(l, acc)
    def go(l, acc) = if is_empty(l) then acc else go(tail(l), head(l) :: acc)
    """
}

test "a counter in a list becomes unknown" {
  source = """
    def f(n) = go([["i", 0], ["n", n]])
    def go(e) = if get("i", e) == get("n", e) then get("i", e) else go([["i", get("i", e) + 1], head(tail(e))])
    def get(k, e) = if head(head(e)) == k then head(tail(head(e))) else get(k, tail(e))
    """
  expect specialized(source, limits: Limits { ..roomy, copies: each(Size(1), 20, 200) }) == """
    # f(n)
    def f(n) = go_1(0, n)
    # go(e = [["i", ?], ["n", ?]])
    def go_1(e_1, e_2) = if e_1 == e_2 then e_1 else go_1(e_1 + 1, e_2)
    """
}

// What each copy of `go` knows of its parameter `s`.
fn lists_of_go(source: Str) -> Text {
  remaining = specialized(source)
  comments = remaining.lines().filter_map(line => line.strip_prefix("# go(n, s"))
  comments.map(rest => rest.trim_suffix(")").strip_prefix(" = ") else "whole").join(" ")
}

test "a counter doesn't hide the item in its position in a list of another length" {
  source = """
    def f(n) = [go(n, [0, n]), go(n, [5, n, n])]
    def go(n, s) =
      if n == 0 then 0 else if is_empty(tail(tail(s))) then go(n - 1, [head(s) + 1, n]) else go(n - 1, s)
    """
  expect lists_of_go(source) == "[?, ?] [5, ?, ?]"
}

test "just the items that keep changing become unknown, or else the list is passed whole" {
  (starts, next, lists) = each(
    (["[n, 0, 7]"], "[n, b + 1, c]", "[?, ?, 7]"),
    (["[n, 0, 7]"], "[n, b + 1, c - 2]", "[?, ?, ?]"),
    (["[n, 0, 0]"], "[n, b + 1, b / 3]", "[?, ?, ?]"),
    (["[n, 0, 7]", "[n, 0, 8]"], "[n, b + 1, c]", "[?, ?, 7] [?, ?, 8]"),
    (["[n, [], 7]"], "[n, 1 :: b, c]", "[?, ?, 7]"),
    (["[1, 0, 7]"], "[n, b + 1, c]", "[1, 0, 7] [?, ?, 7]"),
    (["[n, 0, 7]"], "n :: b + 1 :: tail(s)", "whole"),
    (["[n, [n], 7]"], "[n, n :: b, c]", "whole"),
  )
  source = """
    def f(n) = [{starts.map(start => "go(n, {start})").join(", ")}]
    def go(n, s) = let b = head(tail(s)) in let c = head(tail(tail(s))) in
      if n == 0 then c else go(n - 1, {next})
    """
  expect lists_of_go(source) == lists
}

test "a parameter may take 1,000 unknown items, and past that its lists are all passed whole" {
  (count, is_split) = each((1_000, true), (1_001, false))
  list = each("[{"x, ".repeat(count)}]", "repeat({count}, x)")
  source = """
    def f(x) = [g(x, [x, 1]), g(x, {list})]
    def g(x, l) = if x then head(l) else 0
    def repeat(n, x) = if n == 0 then [] else x :: repeat(n - 1, x)
    """
  remaining = specialized(source, limits: Limits { ..roomy, unfolding: 2_000 })
  expect remaining.contains("l_1000") == is_split and remaining.contains("l = [?, 1]") == is_split
}
