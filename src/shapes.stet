// What a copy knows about one of its arguments.
part proofs/shapes

import ./catalog { Digested }
import ./meaning
import ./operations { max_built_weight }
import ./residues { are_halves, value_of }
import ./syntax { Expr }
import ./tidy { Setting }
import ./values { Value }

// A `pair` is a list with an unknown item in it somewhere. Its tail is never `unknown`.
pub type Shape = unknown | known(Value) | pair(head: Frozen<Shape>, tail: Frozen<Shape>)

pub Shape is Digested {
  fn digest(self) -> u64 {
    match self {
      :unknown => 1 << 62  // This is a number that's seldom known.
      :known(value) => value.digest()
      :pair(head, tail) => values.combined(head.value.digest(), tail.value.digest())
    }
  }

  // A partly known list is never too long for `==`. Copies are looked up outside any unfolding, so
  // the stack has as much room for a known one.
  fn is_same_as(self, other: Shape) -> Bool {
    if self is :known(ours) and other is :known(theirs) {
      values.are_equal(ours, theirs, max_path: max_built_weight)
    } else {
      self == other
    }
  }
}

// The way to a list that's inside another. The last step is the outermost here.
pub type Path = whole | head(Frozen<Path>) | tail(Frozen<Path>)

pub spec fn Shape.covers(self, value: Value) -> Bool {
  match self {
    :unknown => true
    :known(known) => known == value
    :pair(head, tail) =>
      value is :pair(pair) and head.value.covers(pair.head) and tail.value.covers(pair.tail)
  }
}

// The parts of the value that the shape leaves unknown, from left to right.
pub spec fn Shape.items(self, value: Value) -> [Value] {
  claim result.size == @item_count()

  match self {
    :unknown => [value]
    :known(_) => []
    :pair(head, tail) => head.value.items(head_of(value)) + tail.value.items(tail_of(value))
  }
}

pub spec fn Shape.item_count(self) -> Int {
  claim result >= 0

  match self {
    :unknown => 1
    :known(_) => 0
    :pair(head, tail) => head.value.item_count() + tail.value.item_count()
  }
}

// This is only for showing that a recursion ends.
pub spec fn Shape.size(self) -> Int {
  claim result > 0

  if self is :pair(head, tail) { 1 + head.value.size() + tail.value.size() } else { 1 }
}

pub spec fn Path.of(self, value: Value) -> Value {
  match self {
    :whole => value
    :head(before) => head_of(before.value.of(value))
    :tail(before) => tail_of(before.value.of(value))
  }
}

spec fn head_of(list: Value) -> Value {
  if list is :pair(pair) { pair.head } else { list }
}

spec fn tail_of(list: Value) -> Value {
  if list is :pair(pair) { pair.tail } else { list }
}

// Whether the code has each value and list that this shape knows, in its place.
pub spec fn Shape.fits(self, code: Expr) -> Bool {
  match self {
    :unknown => true
    :known(value) => spells(code, value)
    :pair(head, tail) =>
      is_pair(code) and head.value.fits(head_in(code)) and tail.value.fits(tail_in(code))
  }
}

// Whether the code's value has this shape, and `items` give its unknown items.
pub spec fn Shape.splits(self, code: Expr, items: [Expr]) -> Bool {
  items.size == @item_count() and every setting: Setting { @splits_in(code, items, setting.slots) }
}

pub spec fn Shape.splits_in(self, code: Expr, items: [Expr], slots: [Value]) -> Bool {
  if value_of(code, slots) is some(value) {
    @covers(value)
      and items.size == @item_count()
      and every i in 0..items.size { value_of(items[i], slots) == @items(value)[i] }
  }
}

pub spec fn Path.leads_to(self, inner: Expr, code: Expr) -> Bool {
  every setting: Setting {
    if value_of(code, setting.slots) is some(value) { value_of(inner, setting.slots) == @of(value) }
  }
}

// All that's known of some code.
pub fn of(code: Expr) -> Shape {
  claim result.fits(code)

  match code.form {
    :literal(value) => :known(value)
    :binary(:prepend, head, tail) if code.label is not none =>
      :pair(Frozen.of(of(head.value)), Frozen.of(of(tail.value)))
    else => :unknown
  }
}

pub fn list(items: [Shape]) -> Shape {
  claim every code: Expr {
    if are_items(items, code) { result.fits(code) }
  }

  var list: Shape = :known(:empty)
  for at, item in reverse items {
    invariant every code: Expr {
      if are_items(items, code) { list.fits(after(code, at)) }
    }

    list = if item is :known(head) and list is :known(tail) {
      :known(values.prepend(head, tail))
    } else {
      :pair(Frozen.of(copy item), Frozen.of(list))
    }
  }

  list
}

pub fn Shape.unknown_items(self) -> Size {
  claim result == @item_count()

  match self {
    :unknown => 1
    :known(_) => 0
    :pair(head, tail) => head.value.unknown_items() + tail.value.unknown_items()
  }
}

// Adds the code of each unknown item.
pub fn Shape.add_items(self, code: Expr, edit items: List<Expr>) {
  proved require @fits(code)
  decreases @size()
  claim (old items).is_prefix_of(items) and @splits(code, items[(old items).size..])

  match self {
    :unknown => items.push(code)
    :known(_) => {}
    :pair(head, tail) => {
      (first, rest) = halves(code)
      head.value.add_items(first, edit items)
      tail.value.add_items(rest, edit items)
    }
  }
}

// The code of the list that this leads to, in the code of an atom.
pub fn Path.within(self, code: Expr) -> Expr {
  claim @leads_to(result, code)

  match self {
    :whole => code
    :head(before) | :tail(before) => {
      list = before.value.within(code)
      if list.form is not (:binary(:prepend, _, _) | :literal(:pair(_))) {
        panic("a list that's needed whole is in its argument")
      }

      if self is :head(_) { halves(list).0 } else { halves(list).1 }
    }
  }
}

fn halves(list: Expr) -> (Expr, Expr) {
  proved require is_pair(list)
  claim are_halves(result.0, result.1, list)
  claim result.0 == head_in(list) and result.1 == tail_in(list)

  match list.form {
    :binary(:prepend, head, tail) => (head.value, tail.value)
    :literal(:pair(pair)) =>
      (syntax.literal(list.span, pair.head), syntax.literal(list.span, pair.tail))
    else => panic("it's proved to be a pair")
  }
}

// Returns none unless it's known to be a list.
pub fn Shape.list_items(self) -> List<Shape>? {
  claim every code: Expr {
    if result is some(items) and @fits(code) { are_items(items, code) }
  }

  var items = List<Shape>(), rest = copy self
  while rest.halves() is some((head, tail)) {
    invariant every code: Expr {
      if @fits(code) {
        are_first_items(items, code) and rest.fits(after(code, items.size))
      }
    }

    decreases (rest.size(), known_nodes(rest))

    items.push(head)
    rest = tail
  }

  if rest is :known(:empty) { items } else { none }
}

fn Shape.halves(self) -> (Shape, Shape)? {
  match self {
    :pair(head, tail) => (head.value, tail.value)
    :known(:pair(pair)) => (:known(pair.head), :known(pair.tail))
    else => none
  }
}

// Writes the start of it, for a comment.
pub fn Shape.summary(self) -> Text { values.summarized(@source()) }

// Stops once it has written enough for a summary. Only that many bytes are sure to be right.
fn Shape.source(self) -> Text {
  match self {
    :unknown => "?"
    :known(value) => value.summary()
    :pair(_, _) => {
      var out = "[", separator = "", rest = copy self
      while out.size <= values.max_summary_bytes and rest.halves() is some((head, tail)) {
        out.add("{separator}{head.source()}")
        separator = ", "
        rest = tail
      }

      "{out}]"
    }
  }
}
