// The work that unfolding has taken so far, and the calls on which it was wasted. This outlives the
// copies and their fresh starts, so that each of them doesn't run into the same limit again.
import ./notes { Exceeded }
import ./residues { Residue }
import ./shapes
import ./variants { Variant }

// Looking a call up takes time for each item of its known values, so larger ones aren't remembered.
const max_remembered_weight = 1_000

// An outermost call whose unfolding was given up at a limit.
pub data Runaway {
  exceeded: Exceeded,
  depth: Size,            // How deep the call was.
  is_steady: List<Bool>,  // Whether its recursion left each argument known and unchanged.
  entered: Set<Size>,     // The functions that it had reached.
}

pub type Effort { pub readonly unfolded_calls: Int = 0, runaways: Map<Variant, Runaway> = Map() }

pub fn Effort.new() -> Effort { Effort {} }

// An unfolding counts once, though one that is kept is gone through again for its notes.
pub fn Effort.count_calls(edit self, calls: Int) { @unfolded_calls += calls }

pub fn Effort.remember(edit self, function: Size, atoms: [Residue], runaway: Runaway) {
  if are_small(atoms) { @runaways[variant_of(function, atoms)] = runaway }
}

// How the same call ran away before, if it's sure to do so again at this depth.
pub fn Effort.recall(self, function: Size, atoms: [Residue], depth: Size) -> read Runaway? {
  if @runaways.is_empty() or not are_small(atoms) { return none }
  runaway = try @runaways.get(variant_of(function, atoms))
  if runaway.exceeded is :nesting and depth < runaway.depth { none } else { runaway }
}

fn are_small(atoms: [Residue]) -> Bool {
  atoms.all(atom => atom.measures().weight <= max_remembered_weight)
}

fn variant_of(function: Size, atoms: [Residue]) -> Variant {
  Variant { function, known: atoms.map(atom => shapes.of(atom.code())) }
}
