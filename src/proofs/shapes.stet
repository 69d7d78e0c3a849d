part of shapes

spec fn is_pair(code: Expr) -> Bool { code.form is :binary(:prepend, _, _) | :literal(:pair(_)) }

pub spec fn head_in(list: Expr) -> Expr {
  match list.form {
    :binary(:prepend, head, _) => head.value
    :literal(:pair(pair)) => Expr { span: list.span, form: :literal(pair.head) }
    else => list
  }
}

spec fn tail_in(list: Expr) -> Expr {
  match list.form {
    :binary(:prepend, _, tail) => tail.value
    :literal(:pair(pair)) => Expr { span: list.span, form: :literal(pair.tail) }
    else => list
  }
}

// What's left of a list after so many items.
pub spec fn after(list: Expr, count: Int) -> Expr {
  decreases max(count, 0)

  if count <= 0 { list } else { tail_in(after(list, count - 1)) }
}

spec fn spells(code: Expr, value: Value) -> Bool {
  decreases meaning.size(code)
  claim if result {
    every setting: Setting { value_of(code, setting.slots) == value }
  }

  match code.form {
    :literal(found) => found == value
    :binary(:prepend, head, tail) =>
      value is :pair(pair) and spells(head.value, pair.head) and spells(tail.value, pair.tail)
    else => false
  }
}

spec fn are_first_items(items: [Shape], list: Expr) -> Bool {
  every i in 0..items.size {
    is_pair(after(list, i)) and items[i].fits(head_in(after(list, i)))
  }
}

// Whether the code is a list of just so many items, and each has its shape.
pub spec fn are_items(items: [Shape], list: Expr) -> Bool {
  are_first_items(items, list) and after(list, items.size).form is :literal(:empty)
}

// This is only for showing that a loop ends.
spec fn known_nodes(shape: Shape) -> Int {
  if shape is :known(value) { values.node_count(value) } else { 0 }
}
