// What a copy knows about one of its arguments.
import ./residues { are_halves, value_of }
import ./syntax { Expr }
import ./tidy { Setting }
import ./values { Value }

// A `pair` is a list with an unknown item in it somewhere. Its tail is never `unknown`.
pub type Shape = unknown | known(Value) | pair(head: Frozen<Shape>, tail: Frozen<Shape>)

// The way to a list that's inside another. The last step is the outermost here.
pub type Path = whole | head(Frozen<Path>) | tail(Frozen<Path>)

pub spec fn Shape.covers(self, value: Value) -> Bool {
  match self {
    :unknown => true
    :known(known) => known == value
    :pair(head, tail) =>
      value is :pair(pair) and head.value.covers(pair.head) and tail.value.covers(pair.tail)
  }
}

// The parts of the value that the shape leaves unknown, from left to right.
pub spec fn Shape.items(self, value: Value) -> [Value] {
  claim result.size == @item_count()

  match self {
    :unknown => [value]
    :known(_) => []
    :pair(head, tail) => head.value.items(head_of(value)) + tail.value.items(tail_of(value))
  }
}

pub spec fn Shape.item_count(self) -> Int {
  claim result >= 0

  match self {
    :unknown => 1
    :known(_) => 0
    :pair(head, tail) => head.value.item_count() + tail.value.item_count()
  }
}

// This is only for showing that a recursion ends.
pub spec fn Shape.size(self) -> Int {
  claim result > 0

  if self is :pair(head, tail) { 1 + head.value.size() + tail.value.size() } else { 1 }
}

pub spec fn Path.of(self, value: Value) -> Value {
  match self {
    :whole => value
    :head(before) => head_of(before.value.of(value))
    :tail(before) => tail_of(before.value.of(value))
  }
}

spec fn head_of(list: Value) -> Value {
  if list is :pair(pair) { pair.head } else { list }
}

spec fn tail_of(list: Value) -> Value {
  if list is :pair(pair) { pair.tail } else { list }
}

// Whether the code's value has this shape, and `items` give its unknown items.
pub spec fn Shape.splits(self, code: Expr, items: [Expr]) -> Bool {
  items.size == @item_count() and every setting: Setting { @splits_in(code, items, setting.slots) }
}

pub spec fn Shape.splits_in(self, code: Expr, items: [Expr], slots: [Value]) -> Bool {
  if value_of(code, slots) is some(value) {
    @covers(value)
      and items.size == @item_count()
      and every i in 0..items.size { value_of(items[i], slots) == @items(value)[i] }
  }
}

pub spec fn Path.leads_to(self, inner: Expr, code: Expr) -> Bool {
  every setting: Setting {
    if value_of(code, setting.slots) is some(value) { value_of(inner, setting.slots) == @of(value) }
  }
}

// All that's known of some code.
pub fn of(code: Expr) -> Shape {
  match code.form {
    :literal(value) => :known(value)
    :binary(:prepend, head, tail) if code.label is not none =>
      :pair(Frozen.of(of(head.value)), Frozen.of(of(tail.value)))
    else => :unknown
  }
}

pub fn list(items: [Shape]) -> Shape {
  var list: Shape = :known(:empty)
  for item in reverse items {
    list = if item is :known(head) and list is :known(tail) {
      :known(values.prepend(head, tail))
    } else {
      :pair(Frozen.of(copy item), Frozen.of(list))
    }
  }

  list
}

pub fn Shape.unknown_items(self) -> Size {
  claim result == @item_count()

  match self {
    :unknown => 1
    :known(_) => 0
    :pair(head, tail) => head.value.unknown_items() + tail.value.unknown_items()
  }
}

// Adds the code of each unknown item. `code` is an atom's, and has at least this shape.
pub fn Shape.add_items(self, code: Expr, edit items: List<Expr>) {
  decreases @size()
  claim (old items).is_prefix_of(items) and @splits(code, items[(old items).size..])

  match self {
    :unknown => items.push(code)
    :known(value) => if not (code.form is :literal(found) and values.are_equal(found, value)) {
      panic("a shape only knows what its code does")
    }
    :pair(head, tail) => {
      (first, rest) = halves(code)
      head.value.add_items(first, edit items)
      tail.value.add_items(rest, edit items)
    }
  }
}

// The code of the list that this leads to, in the code of an atom.
pub fn Path.within(self, code: Expr) -> Expr {
  claim @leads_to(result, code)

  match self {
    :whole => code
    :head(before) => halves(before.value.within(code)).0
    :tail(before) => halves(before.value.within(code)).1
  }
}

fn halves(list: Expr) -> (Expr, Expr) {
  claim are_halves(result.0, result.1, list)

  match list.form {
    :binary(:prepend, head, tail) => (head.value, tail.value)
    :literal(:pair(pair)) =>
      (syntax.literal(list.span, pair.head), syntax.literal(list.span, pair.tail))
    else => panic("a shape only has a pair where its code does")
  }
}

// Returns none unless it's known to be a list.
pub fn Shape.list_items(self) -> List<Shape>? {
  if self is not (:pair(_, _) | :known(:empty | :pair(_))) { return none }
  var items = List<Shape>()
  @add_list_items(edit items)
  items
}

fn Shape.add_list_items(self, edit items: List<Shape>) {
  if self is :pair(head, tail) {
    items.push(head.value)
    tail.value.add_list_items(edit items)
  } else if self is :known(list) {
    items.append(list.items().map(item => Shape.known(item)))
  }
}

// Writes the start of it, for a comment.
pub fn Shape.summary(self) -> Text { values.summarized(@source()) }

fn Shape.source(self) -> Text {
  match self {
    :unknown => "?"
    :known(value) => value.summary()
    :pair(_, _) => "[{(@list_items() else []).map(item => item.source()).join(", ")}]"
  }
}
