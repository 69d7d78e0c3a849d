import random
import ./parser

// Looks at every caller again, whether or not that could widen it.
fn plain_results(program: Program, calls: [List<Size>]) -> List<Sort> {
  var signatures = program.functions.map(_ => Signature { parameters: 1, result: :nothing })
  var pending = List.filled_by(signatures.size, at => at)
  while pending.pop() is some(at) {
    found = simplified(program.functions[at].body, Scope.new(1), signatures).sort
    if signatures[at].result.joined(found) == signatures[at].result { continue }
    signatures[at].result = signatures[at].result.joined(found)
    for caller, callees in calls {
      if callees.has(at) { pending.push_unique(caller) }
    }
  }

  signatures.map(signature => signature.result)
}

// Each of A and B is a call, or some other part.
const bodies: List<Text> = [
  "if x then A else B",
  "if A then B else 1",
  "A + B",
  "let a = A in if a == x then a else B",
  "let a = A in if a > 0 then a else B",
  "let a = A in if a then a else B",
  "let a = if x then A else B in if is_number(a) then a else 1",
  "let a = A in let b = if a > 0 then a else B in if b then b else false",
]

test "passing over a caller never changes what a copy is found to return" (seed: u32) {
  var rng = random.new(seed)
  for _ in 0..20 {
    var source = "", calls = List<List<Size>>()
    for at in 0..6 {
      var body = copy bodies[rng.below(bodies.size)], callees = List<Size>()
      for hole in ["A", "B"] {
        choice = rng.below(11)
        if choice < 6 { callees.push(choice) }
        part = if choice < 6 {
          "f{choice}(x)"
        } else {
          ["1", "2", "true", "false", "x"][choice - 6]
        }

        body = body.replace(hole, part)
      }

      source.add("def f{at}(x) = {body}\n")
      calls.push(callees)
    }

    program = parser.parse_program(source)
    expect signatures_of(program).map(one => one.result) == plain_results(program, calls)
  }
}
