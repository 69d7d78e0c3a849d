fn list(items: [Value]) -> Value {
  var built: Value = :empty
  for item in reverse items { built = prepend(item, built) }
  built
}

fn nested(depth: Int, innermost: Value) -> Value {
  var value = innermost
  for _ in 0..depth { value = list([value]) }
  value
}

test "a value is written as it would be in a program" {
  value = list([:number(-1), list([:truth(true), :empty]), text("a\"\\\n\té")])
  expect value.source() == `[-1, [true, []], "a\"\\\n\té"]`
  expect value.weight() == 5 and value.nesting() == 2
}

test "a value that doubles a hundred times still has a weight and a summary" {
  var value: Value = :number(1)
  for _ in 0..100 { value = list([value, value]) }
  expect value.weight() == 1 << 60
  expect value.summary() == "[".repeat(60) + "..."
}

test "a value's weight bounds the bytes that it's written in" (number: Int, piece: Text, n: u8) {
  item = each(Value.number(number), Value.truth(false), Value.empty, text(piece.repeat(Int(n))))
  value = each(item, list([item]), list([list([item, item]), item]))
  expect value.source().size <= 40 * (1 + value.weight())
}

test "deep values are compared and written" {
  deep = nested(100_000, :number(1))
  expect are_equal(deep, nested(100_000, :number(1)))
  expect not are_equal(deep, nested(100_000, :number(2)))
  expect not are_equal(deep, nested(99_999, :number(1)))
  expect deep.source() == "[".repeat(100_000) + "1" + "]".repeat(100_000)
}

test "small values that differ have different digests, whatever their items' order and nesting" {
  var all: List<Value> = [:number(0), :number(1), :truth(true), :truth(false), text(""), text("a")]
  for _ in 0..2 {
    pairs = all.flat_map(first => all.map(second => list([first, second])))
    all = Set.of(all + pairs + all.map(only => list([only])) + [Value.empty]).keys()
  }

  expect all.size > 2_000 and Set.of(all.map(value => value.digest())).size == all.size
}

test "a summary is the start of all that would be written" {
  filling = each("a", "é", "日", "😀", "\n")
  long = text("a".repeat(each(0..4)) + filling.repeat(each(14, 15, 20, 29, 30, 56, 58, 100)))
  value = each(long, list([long, :number(1)]))
  expect value.summary() == summarized(value.source())
}
