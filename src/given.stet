// A copy's arguments, as the reducer sees them. Each unknown item is a variable.
import ./lexer { nowhere }
import ./notes { Cause }
import ./residues { Residue, Source, in_slot }
import ./shapes { Shape }
import ./variants { Part, Variant }

// `lists` says where each partly known list is, by its number.
pub data Given { atoms: List<Residue> = [], slots: Size = 0, lists: List<Part> = [] }

// `causes` says why each item is unknown.
pub fn to(variant: Variant, causes: [Cause]) -> Given {
  var given = Given {}
  for position, shape in variant.known {
    atom = given.atom(shape, Part { position, path: :whole }, causes)
    given.atoms.push(atom)
  }

  given
}

fn Given.atom(edit self, shape: Shape, part: Part, causes: [Cause]) -> Residue {
  match shape {
    :known(value) => :known(value)
    :unknown => {
      @slots += 1
      in_slot(@slots - 1, Frozen.of(copy causes[@slots - 1]))
    }
    :pair(head, tail) => {
      before = Frozen.of(part.path)
      first = @atom(head.value, Part { ..part, path: :head(before) }, causes)
      rest = @atom(tail.value, Part { ..part, path: :tail(before) }, causes)
      source = Source { number: @lists.size, name: "list", span: nowhere, context: none }
      @lists.push(part)
      residues.partial(nowhere, source, first, rest)
    }
  }
}
