import ./parser
import ./model
import ./samples

fn outcome(source: Str) -> Text {
  match run(parser.parse_program(source), 0, []).answer {
    :value(value) => value.source()
    :fault(fault) => fault.message()
  }
}

test "variables, branches and calls" {
  expect outcome("def f() = let a = 2 in let a = a * 3 in [a, g(a, 1)] def g(a, b) = a - b")
    == "[6, 5]"
  expect outcome("def f() = false and 1 / 0 or true or 1 / 0") == "true"
  expect outcome("def f() = if 1 then 2 else 3") == "expected true or false, but got 1"
}

test "evaluation is strict, and goes from left to right" {
  expect outcome("def f() = let unused = fail(1) in 2") == "fail(1)"
  expect outcome("def f() = fail(1) + fail(2)") == "fail(1)"
  expect outcome("def f() = g(fail(1), fail(2)) def g(a, b) = b") == "fail(1)"
}

test "recursion can go deep" {
  expect outcome("def f() = sum(50000) def sum(n) = if n == 0 then 0 else n + sum(n - 1)")
    == "1250025000"
}

test "a run can be limited to a number of steps" {
  program = parser.parse_program("def f() = 1 + 2 def forever() = forever()")
  expect run(program, 0, [], max_steps: 5) == Run { answer: :value(:number(3)), steps: 5 }
  expect run(program, 0, [], max_steps: 4) fails OutOfSteps {}
  expect run(program, 1, [], max_steps: 1000) fails OutOfSteps {}
}

test "made-up programs give the same answers as in the model" (seed: u32) {
  var sample = samples.new(seed)
  inputs = sample.inputs()
  expected = model.outcome(sample.definitions, inputs) else return
  answer = run(sample.program(), 0, samples.to_values(inputs)).answer
  expect samples.outcome(answer) == expected
}

test "the made-up programs mostly succeed, but some fail and some don't end" {
  var succeeded = 0, failed = 0, endless = 0
  for seed in 0..300 {
    var sample = samples.new(u32(seed))
    inputs = sample.inputs()
    match model.outcome(sample.definitions, inputs) {
      some(outcome) => if outcome.starts_with("failed") { failed += 1 } else { succeeded += 1 }
      none => endless += 1
    }
  }

  expect succeeded > 150 and failed > 20 and endless > 10
}

test "the made-up inputs include nested lists, and texts that need escapes" {
  var inputs = List<Value>()
  for seed in 0..300 {
    var sample = samples.new(u32(seed))
    inputs.append(samples.to_values(sample.inputs()))
  }

  expect inputs.count(input => input.nesting() > 1) > 20
  for escape in [`\n`, `\t`, `\"`, `\\`] {
    expect inputs.count(input => input.source().contains(escape)) > 5
  }
}
