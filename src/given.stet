// A copy's arguments, as the reducer sees them. Each unknown item is a variable.
part proofs/given

import ./lexer { nowhere }
import ./notes { Cause }
import ./residues { Residue, Source, code_of, in_slot, stand_for, value_of }
import ./shapes { Shape }
import ./values { Value }
import ./variants { Part, Trial, Variant, unknown_before }

// `lists` says where each partly known list is, by its number.
pub data Given { atoms: List<Residue> = [], slots: Size = 0, lists: List<Part> = [] }

pub spec fn Given.is_for(self, variant: Variant) -> Bool {
  @slots == unknown_before(variant.known, variant.known.size) and every trial: Trial {
    if variant.covers(trial.inputs) {
      stand_for(@atoms, variant.remaining(trial.inputs), trial.inputs)
    }
  }
}

// `causes` says why each item is unknown.
pub fn to(variant: Variant, causes: [Cause]) -> Given {
  claim result.is_for(variant) by { all_are_given(result.atoms, variant) }

  var given = Given {}
  for position, shape in variant.known {
    invariant given.atoms.size == position
      and given.slots == unknown_before(variant.known, position)

    atom = given.atom(shape, Part { position, path: :whole }, causes)
    given.atoms.push(atom)
  }

  given
}

fn Given.atom(edit self, shape: Shape, part: Part, causes: [Cause]) -> Residue {
  claim @slots == old @slots + shape.item_count() and @atoms == old @atoms
  claim is_atom_for(result, shape, old @slots)

  match shape {
    :known(value) => :known(value)
    :unknown => {
      @slots += 1
      in_slot(@slots - 1, Frozen.of(copy causes[@slots - 1]))
    }
    :pair(head, tail) => {
      spec start = @slots
      before = Frozen.of(part.path)
      first = @atom(head.value, Part { ..part, path: :head(before) }, causes)
      rest = @atom(tail.value, Part { ..part, path: :tail(before) }, causes)
      source = Source { number: @lists.size, name: "list", span: nowhere, context: none }
      @lists.push(part)
      list = residues.partial(nowhere, source, first, rest)
      proof a_pair_is_given(list, shape, start)
      list
    }
  }
}
