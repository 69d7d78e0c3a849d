test "a call that nested too deeply may still fit where it starts higher up" {
  variant = Variant { function: 0, known: [:number(1)] }
  exceeded = each(Exceeded.calls, Exceeded.nesting)
  var effort = Effort.new()
  effort.remember(variant, Runaway { exceeded, depth: 5, is_steady: [true], entered: Set() })
  expect effort.recall(variant, 5) is not none
  expect (effort.recall(variant, 4) is none) == (exceeded is :nesting)
  expect effort.recall(Variant { function: 0, known: [:number(2)] }, 5) is none
}
