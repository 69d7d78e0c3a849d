import ./samples

test "a text that parses as another program is refused" {
  program = parser.parse_program("def f(x) = x - (1 - 2)")
  expect check_reads_as("def f(x) = x - (1 - 2)\n# note", program) succeeds
  text = each("def f(x) = x - 1 - 2", "def f(x) = x - (1 - 2)\n# note\n-1")
  expect check_reads_as(text, program) fails Unreadable { .. }
}

test "a made-up program's text is accepted, and asks for just the unknown inputs" (seed: u32) {
  var sample = samples.new(seed)
  program = sample.program()
  entry = Variant { function: 0, known: sample.some_inputs() }
  limits = Limits { unfolding: sample.pick([Size(0), 3, 60]), copies: sample.pick([Size(0), 8]) }
  text = specialized_text(program, entry, limits, sample.source())

  var unknown = List<Text>()
  for at, name in program.functions[0].parameters {
    if entry.known[at] is none { unknown.push(name) }
  }

  reread = parser.parse_program(text)
  expect reread.functions[0].name == program.functions[0].name
  expect reread.functions[0].parameters == unknown
}

test "calls that nest half as deep as is allowed are accepted, however wide they are" {
  (width, depth) = each((1, 1_990), (3, 1_990), (10, 450), (900, 5), (1_100, 4))
  body = each("z", "if z then a0 else z")
  source = """
    def f(x) = {"g({"-x, ".repeat(width)}".repeat(depth)}last(x){")".repeat(depth)}
    def g({List.filled_by(width, at => "a{at}, ").join("")}z) = {body}
    def last(x) = {"- ".repeat(990)}x
    """
  entry = Variant { function: 0, known: [none] }
  limits = Limits { unfolding: 10, copies: 1 }
  expect specialized_text(parser.parse_program(source), entry, limits, none) succeeds
}

test "any text that's accepted as an input can be printed, in code and comments" (contents: Text) {
  value = parser.parse_value("\"{contents}\"") catch _ { return }
  source = "def f(x, k) = if x then k else fail([k])"
  entry = Variant { function: 0, known: [none, value] }
  limits = Limits { unfolding: 1, copies: 1 }
  expect specialized_text(parser.parse_program(source), entry, limits, source) succeeds
}
