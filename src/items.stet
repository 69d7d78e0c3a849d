// Finds the known items that keep changing from one partly known list to the next, and hides them.
import ./catalog { Catalog }
import ./operations { max_built_nesting }
import ./shapes { Shape }
import ./syntax { Expr }
import ./values { Value }

// Where an item is, from the outermost list in. Lists of different lengths have nothing in common.
pub type Item = List<Step>

pub data Step { length: Size, index: Size }

// A list counts by its length alone, since its own items are looked at next.
type Appearance = unknown | plain(Value) | list(length: Size)

// A shape, and whether it was first seen in the later half of the lists.
data Sighting { shape: Shape, is_late: Bool }

// `late_values` are those that were first seen in the later half of the lists.
data Change { item: Item, values: Size, late_values: Size }

// `lists` all differ, and are in the order that they were met. A counter takes the most values, or
// if it's a slow one, it's still taking new ones at the end. A setting does neither.
pub fn changing(lists: [Shape]) -> List<Item> {
  seen =
    List.filled_by(lists.size, at => Sighting { shape: lists[at], is_late: 2 * at >= lists.size })
  var changes = List<Change>()
  add_changes(seen, [], max_built_nesting, edit changes)
  most = changes.map(change => change.values).max() else 0
  changes
    .filter(change => 2 * change.values > most or change.late_values > 1)
    .map(change => change.item)
}

fn add_changes(seen: [Sighting], around: Item, levels: Size, edit changes: List<Change>) {
  decreases levels

  if levels == 0 { return }
  lists = seen.filter_map(one => (try one.shape.list_items(), one.is_late))
  for length, alike in lists.group_by(list => list.0.size) {
    if alike.size == 1 { continue }
    for index in 0..length {
      var distinct = Catalog<Shape>.new(), found = List<Sighting>()
      for (items, is_late) in alike {
        if distinct.add(items[index]) { found.push(Sighting { shape: items[index], is_late }) }
      }

      if found.size == 1 { continue }
      var values = Map<Appearance, Bool>()
      for one in found {
        if appearance(one.shape) is some(value) { _ = values.get_or_insert(value, one.is_late) }
      }

      item = copy around + [Step { length, index }]
      late_values = values.count((_, is_late) => is_late)
      if values.size > 1 {
        changes.push(Change { item, values: values.size, late_values })
      }

      add_changes(found, item, levels - 1, edit changes)
    }
  }
}

// Only a known item can be hidden, so a partly known one doesn't count.
fn appearance(shape: Shape) -> Appearance? {
  match shape {
    :unknown => :unknown
    :known(value) => if value.is_list() { :list(value.items().size) } else { :plain(value) }
    :pair(_, _) => none
  }
}

spec fn knows_no_more(vague: Shape, shape: Shape) -> Bool {
  every code: Expr {
    if shape.fits(code) { vague.fits(code) }
  }
}

pub fn hidden(shape: Shape, items: [Item]) -> Shape {
  claim knows_no_more(result, shape)

  hidden_below(shape, items.map(item => item[..]), max_built_nesting)
}

fn hidden_below(shape: Shape, items: [[Step]], levels: Size) -> Shape {
  decreases levels
  claim knows_no_more(result, shape)

  if shape is :known(_) and items.any(item => item.is_empty()) { return :unknown }
  if items.is_empty() or levels == 0 { return shape }
  var parts = shape.list_items() else return shape
  inside = items.filter(item => item.first()?.length == parts.size)
  for index, below in inside.group_by(item => item[0].index) {
    parts[index] = hidden_below(parts[index], below.map(item => item[1..]), levels - 1)
  }

  shapes.list(parts)
}
