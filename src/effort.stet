// The work that unfolding has taken so far, and the calls on which it was wasted. This outlives the
// copies and their fresh starts, so that each of them doesn't run into the same limit again.
import ./notes { Exceeded }
import ./residues { Residue }
import ./shapes
import ./variants { Variant }

// A Map hashes each item of a key's known values, so a call with larger ones isn't remembered.
// That's why this needs no `Catalog`.
const max_remembered_weight = 1_000

// An outermost call whose unfolding was given up at a limit.
pub data Runaway {
  exceeded: Exceeded,
  depth: Size,               // How deep the call was.
  is_unchanged: List<Bool>,  // Whether its recursion left each argument known and unchanged.
  entered: Set<Size>,        // The functions that it had reached.
}

pub type Effort { pub readonly unfolded_calls: Int = 0, runaways: Map<Variant, Runaway> = Map() }

pub fn Effort.new() -> Effort { Effort {} }

// An unfolding counts once, though one that is kept is gone through again for its notes.
pub fn Effort.count_calls(edit self, calls: Int) { @unfolded_calls += calls }

pub fn Effort.remember(edit self, function: Size, atoms: [Residue], runaway: Runaway) {
  if key_for(function, atoms) is some(key) { @runaways[key] = runaway }
}

// How the same call ran away before, if it's sure to do so again at this depth.
pub fn Effort.recall(self, function: Size, atoms: [Residue], depth: Size) -> read Runaway? {
  if @runaways.is_empty() { return none }
  runaway = try @runaways.get(try key_for(function, atoms))
  if runaway.exceeded is :nesting and depth < runaway.depth { none } else { runaway }
}

// Returns none if the call is too large to be a key.
fn key_for(function: Size, atoms: [Residue]) -> Variant? {
  if atoms.any(atom => atom.measures().weight > max_remembered_weight) { return none }
  Variant { function, known: atoms.map(atom => shapes.of(atom.code())) }
}
