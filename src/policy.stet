// What the copies of a function may know of each of its parameters. At a limit, they know less.
import ./catalog { Catalog }
import ./items { Item }
import ./needs { Needs }
import ./notes { Cause }
import ./shapes { Shape }
import ./syntax { Expr, Parameter, Program }
import ./variants { Variant }

pub const max_unknown_items = 1_000

pub type Policy {
  // Without this, a result with any unknown item or work is wholly unknown.
  pub readonly keeps_parts: Bool = true,
  pub readonly needs: Frozen<Needs>,
  built_in: Set<Parameter>,  // The others are passed at run time, even if they're known.
  split: Set<Parameter>,  // The others have their partly known lists passed whole.
  too_long: Set<Parameter> = Set(),  // These had too many unknown items to be split.
  hidden: Map<Parameter, List<Item>> = Map(),  // These items are unknown, even if they're known.
  hidings_left: Size,
}

// Each fresh start lowers this, so they come to an end.
pub spec fn Policy.rank(self) -> (Int, Int, Int, Int) {
  (if @keeps_parts { 1 } else { 0 }, @built_in.size, @split.size, @hidings_left)
}

pub spec fn Policy.is_below(self, other: Policy) -> Bool { @rank() < other.rank() }

pub fn Policy.new(program: Program) -> Policy {
  var all = Set<Parameter>()
  for function, original in program.functions {
    for position in 0..original.parameters.size { all.add(Parameter { function, position }) }
  }

  // That's enough to hide every item that could be passed, one at a time.
  Policy {
    needs: Frozen.of(needs.of(program)),
    built_in: all,
    split: all,
    hidings_left: all.size * max_unknown_items,
  }
}

// The last resort, if the `let`s and lists that come of keeping parts nest too deeply to be read.
pub fn Policy.without_parts(program: Program) -> Policy {
  Policy { ..Policy.new(program), keeps_parts: false }
}

// Whether a copy has the known parts of this argument built in.
pub fn Policy.builds_in(self, parameter: Parameter, argument: Expr) -> Bool {
  if argument.form is :literal(_) { return @built_in.has(parameter) }
  argument.label is not none and @split.has(parameter)
}

pub fn Policy.shape_for(self, parameter: Parameter, argument: Expr) -> Shape {
  claim result.fits(argument)

  if not @builds_in(parameter, argument) { return :unknown }
  shape = shapes.of(argument)
  if shape is :pair(_, _) and @hidden.get(parameter) is some(changing) {
    items.hidden(shape, changing)
  } else {
    shape
  }
}

// Why something that's known of an argument isn't built in.
pub fn Policy.cause_for(self, parameter: Parameter, argument: Expr) -> Cause {
  if @builds_in(parameter, argument) { return :changing_item(parameter) }
  is_too_long = argument.label is not none and @too_long.has(parameter)
  if is_too_long { :too_many_items(parameter) } else { :copy_limit(parameter) }
}

// Returns none unless the variant would take too many parameters.
pub fn Policy.for_fewer_items(self, variant: Variant) -> Policy? {
  claim if result is some(next) { next.is_below(self) }

  for position, shape in variant.known {
    parameter = Parameter { function: variant.function, position }
    if shape.unknown_items() > max_unknown_items and @split.has(parameter) {
      var next = @passing_whole(parameter)
      next.too_long.add(parameter)
      return next
    }
  }

  none
}

// Has one parameter give way, as README.md says. `copies` are those that one function needs, which
// are more than `limit`. The last is the latest.
pub fn Policy.for_fewer_copies(self, copies: [Variant], limit: Size) -> Policy {
  claim result.is_below(self)

  by_values = copies.map(variant => knowing_only(variant, shape => shape is :known(_)))
  if are_too_many(by_values, limit) {
    return @passing_at_run_time(last_to_vary(by_values, @built_in), copies[0].known.size)
  }

  by_lists = copies.map(variant => knowing_only(variant, shape => shape is :pair(_, _)))
  parameter = last_to_vary(by_lists, @split)
  @hiding_changing_items(parameter, by_lists) else @passing_whole(parameter)
}

fn knowing_only(variant: Variant, is_kept: fn(Shape) -> Bool) -> Variant {
  known = variant.known.map(shape => if is_kept(shape) { shape } else { Shape.unknown })
  Variant { ..variant, known }
}

// Whether the latest is one of more than `limit` different copies that know something.
fn are_too_many(copies: [Variant], limit: Size) -> Bool {
  var knowing = Catalog<Variant>.new()
  for variant in copies {
    if not variant.knows_nothing() { _ = knowing.add(variant) }
  }

  knowing.entries.size > limit and not copies[copies.size - 1].knows_nothing()
}

// A counter never runs out of new values, and a state does, though it may have more of them so far.
// So this picks the parameter that took a new value last, and of several, the one with the most.
fn last_to_vary(copies: [Variant], among: Set<Parameter>) -> Parameter {
  claim among.has(result)

  var best: Parameter? = none, highest = (0, 0)
  for position in 0..copies[0].known.size {
    parameter = Parameter { function: copies[0].function, position }
    firsts = first_to_have_each(copies, position)
    latest = firsts.last() else continue
    if (latest, firsts.size) > highest and among.has(parameter) {
      best = parameter
      highest = (latest, firsts.size)
    }
  }

  best else panic("the copies differ in a parameter that hasn't given way")
}

// Which of the copies were the first to know each of a parameter's values or lists.
fn first_to_have_each(copies: [Variant], position: Size) -> List<Int> {
  var seen = Catalog<Shape>.new(), firsts = List<Int>()
  for at, variant in copies {
    shape = variant.known[position]
    if shape is not :unknown and seen.add(shape) { firsts.push(at) }
  }

  firsts
}

// Has the parameter passed at run time, even where it's known. The function's lists may only have
// given way because of this parameter, so they get another try.
fn Policy.passing_at_run_time(self, parameter: Parameter, parameters: Size) -> Policy {
  proved require @built_in.has(parameter)
  claim result.is_below(self)

  var next = copy self
  _ = next.built_in.swap_remove(parameter)
  _ = next.split.swap_remove(parameter)
  for position in 0..parameters {
    other = Parameter { ..parameter, position }
    if next.built_in.has(other) {
      next.split.add(other)
      _ = next.too_long.swap_remove(other)
      _ = next.hidden.swap_remove(other)
    }
  }

  next
}

// Makes the items that keep changing in the parameter's lists unknown. Returns none if it can't.
fn Policy.hiding_changing_items(self, parameter: Parameter, copies: [Variant]) -> Policy? {
  claim if result is some(next) { next.is_below(self) }

  firsts = first_to_have_each(copies, parameter.position)
  changing = items.changing(firsts.map(at => copies[at].known[parameter.position]))
  if changing.is_empty() or @hidings_left == 0 { return none }

  var next = copy self
  next.hidden.get_or_insert(parameter, []).append(changing)
  next.hidings_left -= 1
  next
}

// Has the parameter's partly known lists passed whole. A wholly known value is still built in.
fn Policy.passing_whole(self, parameter: Parameter) -> Policy {
  proved require @split.has(parameter)
  claim result.is_below(self)

  var next = copy self
  _ = next.split.swap_remove(parameter)
  next
}
