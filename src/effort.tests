test "a call that nested too deeply may still fit where it starts higher up" {
  atoms: List<Residue> = [:known(:number(1))]
  exceeded = each(Exceeded.calls, Exceeded.nesting)
  var effort = Effort.new()
  effort.remember(0, atoms, Runaway { exceeded, depth: 5, is_unchanged: [true], entered: Set() })
  expect effort.recall(0, atoms, 5) is not none
  expect (effort.recall(0, atoms, 4) is none) == (exceeded is :nesting)
  expect effort.recall(0, [:known(:number(2))], 5) is none
}
