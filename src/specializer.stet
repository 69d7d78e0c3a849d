// Specializes a whole program: the entry, and a copy for each call that's left in it, and so on.
part proofs/specializer

import ./building { Scene }
import ./bulk
import ./copies { Callees, Copies, StartAgain, are_wholes, wholes_in }
import ./effort { Effort }
import ./given { Given }
import ./identities
import ./meaning
import ./notes { Cause, Notes }
import ./operators { Answer }
import ./policy { Policy }
import ./printer
import ./reducer { Reduced, calls_per_body }
import ./residues { code_of, stand_for, value_of }
import ./syntax { Expr, Function, Program, max_nesting }
import ./tidy { Setting }
import ./values { Value }
import ./variants { Part, Trial, Variant, is_body_for, unknown_before }

pub data Limits {
  unfolding: Size,  // How many calls one call may unfold into.
  copies: Size,     // How many specialized copies one function may have.
}

// `variants` says what each of the program's functions is a copy of. The first is the entry.
pub data Specialized {
  program: Program,
  variants: List<Variant>,
  wholes: List<List<Part>>,  // The lists that each is passed whole, after its remaining inputs.
  notes: Notes,
  unfolded_calls: Int,  // The work that it took, including all that was thrown away.
}

// Whether the function at `number`, given just the remaining inputs and any `wholes`, ends as the
// original does, and only if it does. The original may need more fuel, for the calls that were
// unfolded.
pub spec fn is_copy_of(
  original: Program,
  variant: Variant,
  wholes: [Part],
  specialized: Program,
  number: Int,
) -> Bool {
  every trial: Trial {
    if variant.covers(trial.inputs) {
      meaning.keeps(
        meaning.of_call(original, variant.function, trial.inputs, trial.fuel),
        meaning.of_call(specialized, number, variant.passed(wholes, trial.inputs), trial.fuel),
      )
        and meaning.keeps(
          meaning.of_call(specialized, number, variant.passed(wholes, trial.inputs), trial.fuel),
          meaning.of_call(original, variant.function, trial.inputs, trial.fuel * calls_per_body),
        )
    }
  }
}

// Whether each function is a copy of its variant, and no variant has two.
pub spec fn Specialized.has_one_copy_each(self, original: Program) -> Bool {
  @program.functions.size == @variants.size
    and @wholes.size == @variants.size
    and (every number, variant in @variants {
      is_copy_of(original, variant, @wholes[number], @program, number)
    })
    and every number, variant in @variants {
      every earlier in 0..number { @variants[earlier] != variant }
    }
}

pub fn specialize(program: Program, entry: Variant, limits: Limits) -> Specialized {
  // On the remaining inputs, the specialized program gives the same answer as the original, and
  // runs forever where that does.
  claim is_copy_of(program, entry, [], result.program, 0)

  // A function specialized twice for the same known values is emitted once.
  claim result.has_one_copy_each(program)

  // Specializing always finishes.
  claim terminates

  inputs = parameters_of(program.functions[entry.function], entry, [])
  causes = inputs.map(name => Cause.input(name))

  // Starting again, without the parameter that kept changing, gives one loop where carrying on
  // would give a long chain of copies with that loop at its end.
  var policy = Policy.new(program), effort = Effort.new()
  loop {
    decreases (policy.rank().0, policy.rank().1, policy.rank().2, policy.rank().3)

    copies = Copies.new(program, entry, causes, policy, limits.copies)
    specialized = attempt(program, copies, limits, edit effort) catch e {
      policy = e.policy
      continue
    }

    return specialized
  }
}

fn attempt(
  program: Program,
  take copies: Copies,
  limits: Limits,
  edit effort: Effort,
) -> Specialized {
  claim if succeeds {
    result.has_one_copy_each(program)
      and copies.variants.entries.is_prefix_of(result.variants)
      and every wholes in result.wholes.first_items(1) { wholes.is_empty() }
  }

  claim if fails StartAgain { policy } { policy.is_below(copies.policy) }

  var reduced = List<Reduced>(), notes = Notes.new(), callers = Map<Size, Set<Size>>()
  while reduced.size < copies.variants.entries.size {
    invariant every number, one in reduced {
      is_body_for(program, copies.variants.entries[number], one.body)
        and one.given.is_for(copies.variants.entries[number])
    }

    decreases copies.variants.entries.size + copies.room() - reduced.size

    next = reduced.size
    var one = reducer.reduce(
      program,
      copies.variants.entries[next],
      copies.causes[next],
      copies.policy,
      limits.unfolding,
      edit notes,
      edit effort,
    )
    check_nesting(program, copies.policy, bulk.outline_nests_within(one.body, max_nesting))
    for call in replace(edit one.calls, []) {
      callers.get_or_insert(copies.request(call), Set()).add(next)
    }

    reduced.push(one)
  }

  wholes = wholes_needed(copies, reduced, callers)
  var functions = List<Function>()
  spec callees = Callees { variants: copies.variants.entries, wholes }
  spec var all_linked: List<Expr> = []
  for number, name in names(program, copies.variants.entries) {
    invariant functions.size == number and all_linked.size == number
    invariant every at in 0..number {
      functions[at].parameters.size == count_passed(copies.variants.entries[at], wholes[at])
        and callees.are_linked(reduced[at].body, all_linked[at], reduced[at].given.slots)
        and is_finished(copies.variants.entries[at], wholes[at], all_linked[at], functions[at].body)
    }

    variant = copies.variants.entries[number]
    original = program.functions[variant.function]
    given = reduced[number].given
    linked = copies.link(wholes, reduced[number].body, given.slots)
    spec all_linked += [linked]
    body = finished(program, copies.policy, variant, given, wholes[number], linked, edit notes)
    parameters = parameters_of(original, variant, wholes[number])
    functions.push(Function { ..original, name, parameters, body })
  }

  tidied = Program { functions }
  specialized = identities.left_out(tidied)
  proof every_copy_is_right(Stages {
    original: program,
    callees,
    bodies: reduced.map(one => one.body),
    linked: all_linked,
    tidied,
    specialized,
  })

  Specialized {
    program: specialized,
    variants: copies.variants.entries,
    wholes,
    notes,
    unfolded_calls: effort.unfolded_calls,
  }
}

// A copy doesn't build a list that it's given in parts, since its caller may have built it already.
// So if it needs one whole, so do its callers.
fn wholes_needed(
  copies: Copies,
  reduced: [Reduced],
  callers: Map<Size, Set<Size>>,
) -> List<List<Part>> {
  claim result.size == reduced.size and (result.is_empty() or result[0].is_empty())

  var wholes: List<List<Part>> = reduced.map(_ => []), found = Set<(Size, Size)>()
  var pending = Set.of(List.filled_by(reduced.size, number => Size(number)))

  // Each round but the last finds at least one list.
  for _ in 0..=reduced.sum(one => one.given.lists.size) {
    for number in replace(edit pending, Set()) {
      Reduced { given, body, .. } = reduced[number]
      if number == 0 or given.lists.is_empty() { continue }
      plan = building.plan(copies.link(wholes, body, given.slots), given.lists.size)
      for list in plan.given_needed {
        if found.has((number, list)) { continue }
        found.add((number, list))
        wholes[number].push(given.lists[list])
        pending.add_all(callers[number])
      }
    }
  }

  wholes
}

// Has each list built once, and tidies up.
fn finished(
  program: Program,
  policy: Policy,
  variant: Variant,
  given: Given,
  wholes: [Part],
  linked: Expr,
  edit notes: Notes,
) -> Expr {
  proved require given.is_for(variant)
  claim if succeeds { is_finished(variant, wholes, linked, result) }
  claim if fails StartAgain { policy: next } { next.is_below(policy) }

  plan = building.plan(linked, given.lists.size)
  plan.mark_in(edit notes)
  check_nesting(program, policy, plan.lets() <= max_nesting)

  arguments = given.atoms.map(atom => atom.code())
  lists = wholes_in(wholes, variant.known, arguments)
  built = plan.applied_to(linked, given.slots, lists)

  // This keeps tidying on the stack. The needless `let`s don't count, since it takes them out.
  check_nesting(program, policy, bulk.outline_nests_within(built, max_nesting))

  body = tidy.tidied(built, given.slots + lists.size)

  // Tidying can also move a value deeper. What's left has to fit just as the parser will count it.
  check_nesting(program, policy, body.nests_within(max_nesting))
  proof finishing(variant, given, wholes, arguments, lists, linked, built, body)
  body
}

// Each pass recurses through the code before it, and the last one's has to be read back.
fn check_nesting(program: Program, policy: Policy, fits: Bool) {
  claim if fails StartAgain { policy: next } { next.is_below(policy) }

  if policy.keeps_parts and not fits { fail StartAgain { policy: Policy.without_parts(program) } }
}

fn parameters_of(function: Function, variant: Variant, wholes: [Part]) -> List<Text> {
  claim result.size == count_passed(variant, wholes)

  var taken = Set.of(function.parameters), chosen = List<Text>()
  for position, shape in variant.known {
    invariant chosen.size == unknown_before(variant.known, position)

    name = function.parameters[position]
    if shape is :unknown {
      chosen.push(name)
      continue
    }

    for item in 0..shape.unknown_items() {
      chosen.push(printer.free_name(name, taken, item + 1))
      taken.add(chosen[chosen.size - 1])
    }
  }

  for at, part in wholes {
    name = function.parameters[part.position]
    chosen.push(
      if part.path is :whole { name } else { printer.free_name("{name}_part", taken, at + 1) }
    )
    taken.add(chosen[chosen.size - 1])
  }

  chosen
}

// The entry keeps its name, and so does a copy that knows nothing. The others are numbered.
fn names(program: Program, variants: [Variant]) -> List<Text> {
  claim result.size == variants.size

  var taken = Set.of(program.functions.map(function => function.name)), chosen = List<Text>()
  var numbered = List.filled(program.functions.size, 0)  // How many of each function's copies.
  for number, variant in variants {
    original = program.functions[variant.function].name
    if number == 0 or (variant.knows_nothing() and variant.function != variants[0].function) {
      chosen.push(original)
      continue
    }

    numbered[variant.function] += 1
    name = printer.free_name(original, taken, numbered[variant.function])
    taken.add(name)
    chosen.push(name)
  }

  chosen
}

// Writes the specialized program, with a comment on each function that says what it knows.
pub fn Specialized.source(self, original: Program) -> Text {
  definitions = printer.definitions(@program)
  var sections = List<Text>()
  for number, function in definitions.functions {
    sections.push("# {description(original, @variants[number])}\n{function}\n")
  }

  for constant in definitions.constants { sections.push("{constant}\n") }
  sections.join("\n")
}

fn description(program: Program, variant: Variant) -> Text {
  function = program.functions[variant.function]
  var parts = List<Text>()
  for position, name in function.parameters {
    shape = variant.known[position]
    parts.push(if shape is :unknown { name } else { "{name} = {shape.summary()}" })
  }

  "{function.name}({parts.join(", ")})"
}
