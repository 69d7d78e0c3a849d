import ./helpers
import ./specializer { Limits }

// What's left of the body of f(x, y), on one line.
fn left_of(body: Str) -> Text {
  source = "def f(x, y) = {body}\ndef same(a) = a\ndef both(a) = [a, a]"
  remaining = helpers.specialized(source, limits: Limits { unfolding: 9, copies: 9 })
  helpers.on_one_line(remaining).trim_prefix("# f(x, y) def f(x, y) = ")
}

test "a list that's only taken apart is never built, but its work is done in order" {
  expect left_of("let p = [x / y, y / x] in head(tail(p)) - head(p)")
    == "let item = x / y in y / x - item"
  expect left_of("head(head(tail([-x, [7, -y], x / y]))) * 3")
    == "let item = -x in let item_2 = -y in let item_3 = x / y in 21"
  expect left_of("tail(same([x, y, 1]))") == "[y, 1]"
}

test "what the known parts of a list settle is done now, and the rest waits" {
  (body, left) = each(
    ("[[1, x] == [2, x], [x] != [], is_number([x])]", "[false, true, false]"),
    (
      "[is_list([x]), is_empty([x]), is_text([x]), is_empty(tail([x]))]",
      "[true, false, false, true]",
    ),
    (
      "[[x] == [y, x], [x] == 1, [y, [x]] == [x, 2], [x, [y, 1]] != [1, [1, 2]]]",
      "[false, false, false, true]",
    ),
    ("[[1, x] == [1, 2], [x] != [x], [x] == y]", "[[1, x] == [1, 2], [x] != [x], [x] == y]"),
    ("[head(1 :: x), head(later([1, x]))]", "[head(1 :: x), head([1, x])]"),
    ("head(if x then [1, y] else [1, y])", "head(if x then [1, y] else [1, y])"),
    ("[head(x :: 1), -[x], if [x] then 1 else 2]", "[head(x :: 1), -[x], if [x] then 1 else 2]"),
  )
  expect left_of(body) == left
}

test "a list that's needed whole many times is built once, and no sooner than it's needed" {
  expect left_of("let p = [x, y] in [p, p, tail(p)]")
    == "let p = [y] in let p_2 = x :: p in [p_2, p_2, p]"
  expect left_of("head([both(both([-x]))])") == "let a = [-x] in let a_2 = [a, a] in [a_2, a_2]"
  expect left_of("let p = [x, 1] in if y then head(p) else p == p")
    == "if y then x else let p = [x, 1] in p == p"
  expect left_of("[[x], [x]]") == "[[x], [x]]"
}

test "a list that's just built, or is put onto an unknown one, is printed as it's written" {
  deep = "{"-".repeat(20)}x"
  body = each("[[{deep}, y], [-y, -x]]", "head({deep} :: -y :: x)")
  expect left_of(body) == body
}

test "so is one that's only named or passed along on its way out" {
  list = "[[-x, -y], [x / y, {"-x, ".repeat(3)}1]]"
  expect left_of(each("same({list})", "let p = {list} in same(p)")) == list
  expect left_of("let p = {list} in both(p)") == "let p = {list} in [p, p]"
}

test "but it isn't built for a use that's never reached, or whose result is taken apart" {
  body = each(
    "let p = [y] in if 1 > 2 then p else x",
    "let p = [y] in x",
    "head(head(both(same([x, y]))))",
    "head(let p = [x, y] in same(p))",
  )
  expect left_of(body) == "x"
}
