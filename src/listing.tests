import ./decisions
import ./helpers
import ./parser
import ./samples
import ./specializer
import ./variants { Variant }

const limits = Limits { unfolding: 20, copies: 5 }

// Returns the listing without its legend.
fn annotated(source: Str, words: [Text]) -> Text {
  job = helpers.job(source, words)
  annotate(source, job.program, job.specialized(limits).notes, limits).lines()[2..].join("\n")
}

test "each expression is marked as done now, delayed or never reached" {
  source = """
    def power(x, n) =
      if n < 0 then fail(n)
      else if n == 0 then one()
      else x * power(x, n - 1)
    def one() = 1
    def unused(a) = a
    """
  expect annotated(source, ["n=2"]) == """
    # power, with n known: specialized 3 times
    #    1 | def power(x, n) =
    #    2 |   if n < 0 then fail(n)
    #      |   ^^^^^^^^^^^^^^^^^^^^^ the branch taken needs the input `x` (2 of 3 times)
    #      |      ----- now
    #      |                 ....... never reached
    #    3 |   else if n == 0 then one()
    #      |        ^^^^^^^^^^^^^^^^^^^^ the branch taken needs the input `x` (2 of 3 times)
    #      |           ------ now
    #      |                       ----- now
    #    4 |   else x * power(x, n - 1)
    #      |        ^^^^^^^^^^^^^^^^^^^ an operand needs the input `x`
    #      |        ^ it needs the input `x`
    #      |            ^^^^^^^^^^^^^^^ unfolded, but its result needs the input `x` (1 of 2 times)
    #      |                  ^ it needs the input `x`
    #      |                     ----- now
    #
    # one: computed now, once
    #
    # unused: never called
    """
}

test "the work inside an expression that's done now still has its reason" {
  expect annotated("def f(x) = first(3, -x) > 2\ndef first(a, b) = a", []) == """
    # f, with nothing known: specialized once
    #    1 | def f(x) = first(3, -x) > 2
    #      |            ---------------- now
    #      |            ^^^^^^^^^^^^ unfolded, but an argument needs the input `x`
    #      |                     ^^ an operand needs the input `x`
    #      |                      ^ it needs the input `x`
    #
    # first, with a known: computed now, once
    """
}

test "a call isn't blamed for the `let` of a deeper call at the same place" {
  source = """
    def f(x) = g(2, x)
    def g(n, x) = if n == 0 then 0 else g(n - 1, if n == 1 then -x else x)
    """
  expect annotated(source, [])
    .contains("unfolded, but an argument needs the input `x` (1 of 2 times)")
}

test "what's done early on a list is done now, and an unknown item keeps its own reason" {
  source = """
    def f(x, y) = let p = [x, 1] in
      if is_empty(p) then 0 else g(head(tail([x, y])), p)
    def g(a, l) = head(tail(l)) + a :: l
    """
  expect annotated(source, []) == """
    # f, with nothing known: specialized once
    #    1 | def f(x, y) = let p = [x, 1] in
    #      |               ^^^^^^^^^^^^^^^^^ its body needs the input `y`
    #      |                       ^^^^^^ an operand needs the input `x`
    #      |                        ^ it needs the input `x`
    #    2 |   if is_empty(p) then 0 else g(head(tail([x, y])), p)
    #      |   ^^^^^^^^^^^^^^^^^^^^^^^^^^^^^^^^^^^^^^^^^^^^^^^^^^^ the branch taken needs the input `y`
    #      |      ----------- now
    #      |                       . never reached
    #      |                              ^^^^^^^^^^^^^^^^^^^^^^^^ unfolded, but its result needs the input `y`
    #      |                                ^^^^^^^^^^^^^^^^^^ it needs the input `y`
    #      |                                     ------------ now
    #      |                                                    - now
    #
    # g, with l partly known: specialized once
    #    3 | def g(a, l) = head(tail(l)) + a :: l
    #      |               ^^^^^^^^^^^^^^^^^^^^^^ an operand needs the input `y`
    #      |               ^^^^^^^^^^^^^^^^^ an operand needs the input `y`
    #      |               ------------- now
    #      |                               ^ it needs the input `y`
    #      |                                    ^ it needs the input `x`
    """
}

test "each kind of cause has its own explanation" {
  library = """
    def count(n, i) = if i == n then i else count(n, i + 1)
    def double(n, a) = if n == 0 then a else double(n - 1, [a, a])
    def tick(s) = if head(s) == head(tail(s)) then s else tick(head(s) + 1 :: tail(s))
    def grow(n, s) = if n then head(s) else grow(n, n :: s)
    """
  (body, reason) = each(
    ("count(x, 0)", "calls a copy, as a test in the function needs the input `x`"),
    ("count(x, 0)", "it needs `i`, which varies too much for 5 copies of `count`"),
    ("tick([0, x])", "it needs an item of `s`, which varies too much for 5 copies of `tick`"),
    ("grow(x, [x])", "it needs `s`, which varies too much for 5 copies of `grow`"),
    (
      "grow(x, [{"x, ".repeat(1_001)}])",
      "it needs `s`, which has more than the limit of 1,000 unknown items for a copy of `grow`",
    ),
    ("tick([0, 50, x])", "it needs the work left at 1:12, where unfolding passed the limit"),
    ("let a = double(15, x) in head([a, a])", "a list that's too large to build now"),
    ("count(50, 0)", "unfolding it passed the limit of 20 calls"),
    ("-count(50, 0)", "needs the work left at 1:13, where unfolding passed the limit of 20 calls"),
    ("1 / 0", "it fails (division by zero), which has to happen at run time"),
    ("if 1 then 2 else 3", "its test needs the code at 1:15, which fails (expected true or false"),
    ("later(1)", "it's marked to be left until later"),
    ("1 + later(1)", "an operand needs the `later` at 1:16"),
    ("double(17, 1)", "unfolding it made too much code"),
    ("let a = double(15, 1) in [a, a]", "the list is too large to build now"),
  )
  expect annotated("def f(x) = {body}\n{library}", []).contains(reason)
}

test "each route has its own words, and names the input that it leads to" {
  (body, reason) = each(
    ("y", "it"),
    ("k + y", "an operand"),
    ("if y then x else k", "its test"),
    ("if k > 0 then y else x", "the branch taken"),
    ("let a = -y in k", "the value that it binds"),
    ("let a = x in y", "its body"),
    ("first(k, -y)", "unfolded, but an argument"),
    ("first(y, x)", "unfolded, but its result"),
    ("choose(k, x, y)", "calls a copy, as a test in the function"),
  )
  source = """
    def f(x, k, y) = {body}
    def first(x, y) = x
    def choose(x, y, k) = if k then x else y
    """
  expect annotated(source, ["k=3"]).lines()[2].ends_with("^ {reason} needs the input `y`")
}

test "underlines stay in line after tabs and wide characters, and controls aren't passed on" {
  expect annotated("def f(x) = # \u{1b}\r\n\t[\"日本\", x]\r\n", []) == """
    # f, with nothing known: specialized once
    #    1 | def f(x) = # \u{fffd}
    #    2 |  ["日本", x]
    #      |  ^^^^^^^^^^^ an operand needs the input `x`
    #      |           ^ it needs the input `x`
    """
}

test "a long line is shown in pieces" {
  listing = annotated("def f(x) = {"x + ".repeat(100)}x", [])
  expect listing.count("#    1 | ") == 5 and listing.count("^ ") == 201
  expect listing.lines().all(line => line.size < 150)
}

fn has_remarks_throughout(expr: Expr, remarks: [Remark]) -> Bool {
  is_operation = expr.span != nowhere and not expr.is_atom()
  (not is_operation or remarks.any(remark => remark.span == expr.span and remark.underline == "^"))
    and expr.children().all(child => has_remarks_throughout(child, remarks))
}

test "every operation and call that's left of a made-up program has its reason shown" (seed: u32) {
  var sample = samples.either(seed)
  source = sample.source()
  program = sample.program()
  known = sample.some_inputs()
  result = specializer.specialize(program, variants.of(0, known), limits)

  listing = Listing.new(source, program, result.notes, limits)
  var remarks = List<Remark>()
  for context, number in result.notes.contexts {
    remarks.append(listing.remarks_on(program.functions[context.function], number))
  }

  expect result.program.functions.all(function => has_remarks_throughout(function.body, remarks))
  text = annotate(source, program, result.notes, limits)
  expect text.count("^ ") == 1 + remarks.count(remark => remark.underline == "^")
  expect text.lines().all(line => line.starts_with("#"))
}

test "each reason for a made-up program is true, and so is each count" (seed: u32) {
  study = decisions.study(seed, for_reasons: true) else return
  notes = study.specialized.notes
  listing = Listing.new(study.source, study.program, notes, study.limits)
  by_place = study.visits.group_by(visit => (visit.context, visit.span))
  expect study.visits.all(visit => notes.contexts.has(visit.context))
  for context, number in notes.contexts {
    for remark in listing.remarks_on(study.program.functions[context.function], number) {
      expect (remark.underline == ".") == not by_place.has((context, remark.span))
      visits = by_place.get((context, remark.span)) else continue
      built = study.built.filter(visit => visit.context == context and visit.span == remark.span)
      reasons = (visits + built).flat_map(visit => visit.reasons)
      expect (remark.underline == "-") == reasons.is_empty()

      tally = notes.tally(number, remark.span) else panic("it was reached")
      expect tally.computed == visits.count(visit => visit.reasons.is_empty())
      expect tally.computed + tally.delayed == visits.size
      expect tally.delays.keys().filter(delay => not reasons.has(delay)) == []
      for name in study.program.functions[0].parameters {
        is_needed = reasons.any(reason => reason.cause == :input(name))
        expect is_needed or not remark.message.contains("the input `{name}`")
      }
    }
  }
}

// What a terminal shows in those columns of a line.
fn in_columns(line: Str, first: Int, end: Int) -> Text {
  var found = "", column = 0
  for char in line.chars {
    if first <= column < end { found.push_char(char) }
    column += unicode.display_width("{char}")
  }

  found
}

test "each mark is under its expression, on whatever line that is" (seed: u32) {
  var sample = samples.either(seed)
  blank_lines = sample.pick([10, 100, 1_000, 10_000, 100_000]) - sample.pick([1, 2, 5])
  source = "\n".repeat(blank_lines) + sample.source().replace(" else ", "\n  else ")
  program = parser.parse_program(source)
  notes = specializer.specialize(program, variants.of(0, sample.some_inputs()), limits).notes
  listing = Listing.new(source, program, notes, limits)
  for context, number in notes.contexts {
    function = program.functions[context.function]
    remarks = listing.remarks_on(function, number)
    var row = "", marked: Size = 0
    for line in listing.excerpt(function.span, remarks).lines() {
      (margin, some(marks)) = line.cut('|') else panic("each line has a margin")
      if margin.trim() != "#" {
        row = line
        continue
      }

      Remark { span, underline, .. } = remarks[marked]
      marked += 1
      first = line.size - marks.trim_start().size
      end = first + marks.trim_start().cut(' ').0.count(underline)
      written = source[span.start..span.end]
      above = in_columns(row, first, end)
      expect source[..span.start].ends_with(in_columns(row, margin.size + 2, first))
      expect above == written or (written.starts_with(above) and row.ends_with(above))
      expect not above.is_empty()
    }

    expect marked == remarks.size
  }
}
