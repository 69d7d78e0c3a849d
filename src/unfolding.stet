// Keeps the books of one outermost call while the reducer unfolds it, and stops it at its limits.
// An outermost call is one that's written in the body of the copy that's being made.
import ./bulk
import ./effort { Effort, Runaway }
import ./notes { Cause, Exceeded }
import ./policy { Policy }
import ./residues { Outcome, Residue }
import ./shapes
import ./values

// The reducer recurses, so it stops unfolding before it could run out of stack. That leaves about
// 1,200 bytes for each level, which test/depth.sh checks.
pub const max_depth_of_unfolding = 50_000

// An unfolding that's deeper or heavier than this is too much code to be worth having.
pub const max_unfolded_nesting = 1_000
const max_unfolded_weight = 100_000

// Why an unfolding is abandoned. `must_wait` gives up the innermost call, and `limit` the
// outermost.
pub type Stop = must_wait(Frozen<Cause>) | limit(Exceeded)

pub type Unfolding {
  function: Size,                    // The outermost call's.
  limit: Size,                       // How many calls it may unfold into, counting itself.
  pub readonly calls: Size = 0,      // How many it has begun.
  operations: Int = 0,               // How many it has left for run time.
  latest_atoms: List<Residue> = [],  // The arguments of the latest call of `function`.
  entered: Set<Size> = Set(),        // The functions that it has reached.
  undecided: Set<Size> = Set(),      // The numbers of the calls that must wait.
}

// One of its calls, and where the books stood as that began. The outermost call is number 0.
pub type Begun { number: Size, operations: Int, undecided: Size }

pub fn Unfolding.new(function: Size, limit: Size) -> Unfolding { Unfolding { function, limit } }

// Starts the same unfolding over. Its calls get the same numbers, so it knows which must wait.
pub fn Unfolding.rewind(edit self) {
  @calls = 0
  @operations = 0
  @entered = Set()
}

// Fails if a limit rules the call out. `depth` is the reducer's. Unfolding takes about 7% longer if
// this isn't inline.
pub inline fn Unfolding.begin_call(
  edit self,
  function: Size,
  atoms: [Residue],
  depth: Size,
  effort: Effort,
) -> Begun {
  claim if succeeds { depth <= max_depth_of_unfolding }

  if function == @function { @latest_atoms = copy atoms }
  if @calls == @limit { fail Stop.limit(:calls) }
  if depth > max_depth_of_unfolding { fail Stop.limit(:nesting) }
  if not @entered.has(function) { @enter(function, atoms, depth, effort) }
  begun = Begun { number: @calls, operations: @operations, undecided: @undecided.size }
  @calls += 1
  begun
}

// Stops at once if a function's first call is one that ran away before. One that leads back to the
// outermost function has to be followed, to see which of that one's arguments it changes.
fn Unfolding.enter(edit self, function: Size, atoms: [Residue], depth: Size, effort: Effort) {
  @entered.add(function)
  runaway = effort.recall(function, atoms, depth) else return
  if runaway.entered.has(@function) { return }
  @entered.add_all(runaway.entered)
  fail Stop.limit(runaway.exceeded)
}

// Whether the call was found to wait, before the unfolding was rewound.
pub fn Unfolding.must_wait(self, call: Begun) -> Bool { @undecided.has(call.number) }

// Records that a call must wait, so its code is thrown away. The calls inside it are forgotten:
// they'll get no notes anyway, and keeping them would take memory for each step.
pub inline fn Unfolding.abandon(edit self, call: Begun) {
  while @undecided.size > call.undecided {
    decreases @undecided.size

    latest = copy @undecided.key_at(@undecided.size - 1)
    _ = @undecided.swap_remove(latest)
  }

  @undecided.add(call.number)
  @operations = call.operations
}

// Counts an operation that's left for run time, and fails as soon as there are too many.
pub fn Unfolding.count_operation(edit self) {
  @operations += 1
  if @operations > max_unfolded_weight { fail Stop.limit(:size) }
}

// What's worth remembering of an unfolding that's given up. `atoms` and `depth` are those of the
// outermost call.
pub fn Unfolding.runaway(self, atoms: [Residue], depth: Size, exceeded: Exceeded) -> Runaway {
  is_unchanged = List.filled_by(atoms.size, at => are_known_alike(atoms[at], @latest_atoms[at]))
  Runaway { exceeded, depth, is_unchanged, entered: @entered }
}

fn are_known_alike(first: Residue, latest: Residue) -> Bool {
  match (first, latest) {
    (:known(a), :known(b)) => values.are_equal(a, b)
    (:partial(a), :partial(b)) => shapes.of(a.code) == shapes.of(b.code)
    else => false
  }
}

// The limit that a finished unfolding passes, if any. Only code counts, and not a result that's
// known or partly known.
pub fn excess_of(unfolded: Outcome, policy: Policy) -> Exceeded? {
  code = if unfolded.residue is :delayed(_, _) {
    unfolded.code()
  } else {
    Outcome { lets: unfolded.lets, residue: :known(:empty) }.code()
  }

  if not bulk.outline_nests_within(code, max_unfolded_nesting) { return :nesting }
  if bulk.weight(code, policy) > max_unfolded_weight { :size } else { none }
}
