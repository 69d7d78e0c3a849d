part of given

spec fn are_at(items: [Value], slots: [Value], first: Int) -> Bool {
  0 <= first and first + items.size <= slots.size and slots[first..first + items.size] == items
}

// Whether the atom has any value of that shape, when its items are in the slots from `first` on.
spec fn is_atom_for(atom: Residue, shape: Shape, first: Int) -> Bool {
  every filling: Filling { filling.suits(atom, shape, first) }
}

spec data Filling { slots: List<Value>, value: Value }

spec fn Filling.suits(self, atom: Residue, shape: Shape, first: Int) -> Bool {
  if shape.covers(@value) and are_at(shape.items(@value), @slots, first) {
    value_of(code_of(atom), @slots) == @value
  }
}

proof fn a_pair_is_given(list: Residue, shape: Shape, first: Int) {
  require list is :partial(cell)
    and shape is :pair(head, tail)
    and is_atom_for(cell.head, head.value, first)
    and is_atom_for(cell.tail, tail.value, first + head.value.item_count())
  claim is_atom_for(list, shape, first)

  :pair(head, tail) = shape else return
  :partial(cell) = list else return
  prove every filling: Filling { filling.suits(list, shape, first) } by {
    if filling.value is :pair(pair) and are_at(shape.items(filling.value), filling.slots, first) {
      prove Filling { ..filling, value: pair.head }.suits(cell.head, head.value, first)
      prove Filling { ..filling, value: pair.tail }.suits(
        cell.tail,
        tail.value,
        first + head.value.item_count(),
      )
    }
  }
}

proof fn where_they_remain(variant: Variant, inputs: [Value], position: Int) {
  require 0 <= position < inputs.size <= variant.known.size
  decreases inputs.size
  claim are_at(
    variant.known[position].items(inputs[position]),
    variant.remaining(inputs),
    unknown_before(variant.known, position),
  )

  if position < inputs.size - 1 {
    where_they_remain(variant, inputs[..inputs.size - 1], position)
  }
}

proof fn all_are_given(atoms: [Residue], variant: Variant) {
  require atoms.size == variant.known.size
  require every i in 0..atoms.size {
    is_atom_for(atoms[i], variant.known[i], unknown_before(variant.known, i))
  }

  claim every trial: Trial {
    if variant.covers(trial.inputs) {
      stand_for(atoms, variant.remaining(trial.inputs), trial.inputs)
    }
  } by {
    slots = variant.remaining(trial.inputs)
    prove every i in 0..atoms.size { value_of(code_of(atoms[i]), slots) == trial.inputs[i] } by {
      where_they_remain(variant, trial.inputs, i)
      prove Filling { slots, value: trial.inputs[i] }.suits(
        atoms[i],
        variant.known[i],
        unknown_before(variant.known, i),
      )
    }
  }
}
