// Writes the annotated source. It's all comments, so that it can follow the remaining program.
import printf
import scan
import unicode
import ./lexer { Span, nowhere }
import ./notes { Cause, Context, Delay, Exceeded, Notes, Route, Tally }
import ./policy { max_unknown_items }
import ./specializer { Limits }
import ./syntax { Expr, Function, Parameter, Program }

// A longer line is shown in pieces. Otherwise each of its underlines could be as long as it is.
const max_row_bytes = 100

const max_reasons_shown = 3

type Listing {
  source: Str,
  lines: scan.LineIndex,
  program: read Program,
  notes: read Notes,
  limits: Limits,
}

data Remark { span: Span, underline: Str, message: Text }

fn Listing.new(source: Str, program: Program, notes: Notes, limits: Limits) -> Listing {
  Listing { source, lines: scan.LineIndex.new(source), program, notes, limits }
}

pub fn annotate(source: Str, program: Program, notes: Notes, limits: Limits) -> Text {
  listing = Listing.new(source, program, notes, limits)
  var sections: List<List<Text>> = program.functions.map(_ => [])
  for context, number in notes.contexts {
    sections[context.function].push(listing.section(context, number))
  }

  var out = "# Annotated source: --- is done now, ^^^ waits for run time, ... is never reached.\n"
  for at, function in program.functions {
    if sections[at].is_empty() { out.add("#\n# {function.name}: never called\n") }
    for section in sections[at] { out.add("#\n{section}") }
  }

  out
}

fn Listing.section(self, context: Context, number: Size) -> Text {
  function = @program.functions[context.function]
  whole = @notes.tally(number, function.body.span) else panic("a context's body is reached")
  heading = "# {function.name}{knowledge(function, context)}"
  count = whole.computed + whole.delayed
  times = if count == 1 { "once" } else { count.with_noun("time") }
  remarks = @remarks_on(function, number)
  if whole.delayed == 0 and not remarks.any(remark => remark.underline == "^") {
    return "{heading}: computed now, {times}\n"
  }

  "{heading}: specialized {times}\n{@excerpt(function.span, remarks)}"
}

fn knowledge(function: Function, context: Context) -> Text {
  var whole = List<Text>(), part = List<Text>()
  for position, name in function.parameters {
    if context.known[position] is :whole { whole.push(name) }
    if context.known[position] is :part { part.push(name) }
  }

  match (whole.is_empty(), part.is_empty()) {
    _ if function.parameters.is_empty() => ""
    (_, true) => ", with {in_words(whole)} known"
    (true, false) => ", with {in_words(part)} partly known"
    (false, false) => ", with {in_words(whole)} known, and {in_words(part)} partly known"
  }
}

fn in_words(take names: List<Text>) -> Text {
  var others = names
  last = others.pop() else "nothing"
  if others.is_empty() { last } else { "{others.join(", ")} and {last}" }
}

// The remarks come out in the order of their starts.
fn Listing.remarks_on(self, function: Function, context: Size) -> List<Remark> {
  var remarks = List<Remark>()
  _ = @collect_remarks(function.body, context, edit remarks)
  remarks
}

// An expression that's done now gets no remarks for its parts, unless they leave something. Returns
// whether it makes a list that's built at run time.
fn Listing.collect_remarks(self, expr: Expr, context: Size, edit remarks: List<Remark>) -> Bool {
  span = expr.span
  var shows_parts = true, builds = false
  if span != nowhere {
    tally = @notes.tally(context, span) else {
      remarks.push(Remark { span, underline: ".", message: "never reached" })
      return false
    }

    if expr.form is :literal(_) { return false }
    builds = tally.is_built
    if tally.delays.is_empty() {
      remarks.push(Remark { span, underline: "-", message: "now" })
      shows_parts = tally.has_parts_left
    } else {
      remarks.push(Remark { span, underline: "^", message: @explanation(tally) })
    }
  }

  before = remarks.size
  for child in expr.children() {
    if @collect_remarks(child, context, edit remarks) { builds = true }
  }

  if not shows_parts and not builds { remarks.truncate(before) }
  builds
}

fn Listing.explanation(self, tally: Tally) -> Text {
  delays = tally.delays.keys()
  var reasons = delays.first_items(max_reasons_shown).map(delay => @reason(delay))
  if delays.size > reasons.size {
    reasons.push("and {(delays.size - reasons.size).with_noun("other reason")}")
  }

  share = if tally.computed == 0 or tally.is_built {
    ""
  } else {
    " ({tally.delayed} of {tally.delayed + tally.computed} times)"
  }

  "{reasons.join("; ")}{share}"
}

fn Listing.reason(self, delay: Delay) -> Text {
  match (delay.route, delay.cause) {
    (:itself, :later(_)) => "it's marked to be left until later"
    (:itself, :failure(_, message)) => "it fails ({message}), which has to happen at run time"
    (:itself, :too_large) => "the list is too large to build now"
    (:itself, :too_deep) => "keeping what's known of it would pass the limit on nesting"
    (:itself, :unfold_limit(_, exceeded)) => "unfolding it {@excess(exceeded)}"
    (route, cause) => "{subject(route)} needs {@origin(cause)}"
  }
}

table subject(route: Route) -> Str {
  :itself or :variable => "it"
  :operand             => "an operand"
  :condition           => "its test"
  :branch_taken        => "the branch taken"
  :bound_value         => "the value that it binds"
  :body                => "its body"
  :argument            => "unfolded, but an argument"
  :unfolded            => "unfolded, but its result"
  :copied              => "calls a copy, as a test in the function"
}

fn Listing.origin(self, cause: Cause) -> Text {
  match cause {
    :input(name) => "the input `{name}`"
    :later(span) => "the `later` at {@position(span)}"
    :failure(span, message) => "the code at {@position(span)}, which fails ({message})"
    :too_large => "a list that's too large to build now"
    :too_deep => "a value that was left unknown, to stay within the limit on nesting"
    :unfold_limit(span, exceeded) =>
      "the work left at {@position(span)}, where unfolding {@excess(exceeded)}"
    :copy_limit(parameter) => @varies(parameter)
    :changing_item(parameter) => "an item of {@varies(parameter)}"
    :too_many_items(parameter) => @about(
      parameter,
      "has more than the limit of {max_unknown_items.with_commas()} unknown items for a copy",
    )
  }
}

fn Listing.varies(self, parameter: Parameter) -> Text {
  @about(parameter, "varies too much for {@limits.copies.with_noun("copy", "copies")}")
}

fn Listing.about(self, parameter: Parameter, fault: Str) -> Text {
  function = @program.functions[parameter.function]
  "`{function.parameters[parameter.position]}`, which {fault} of `{function.name}`"
}

fn Listing.excess(self, exceeded: Exceeded) -> Text {
  match exceeded {
    :calls => "passed the limit of {@limits.unfolding.with_noun("call")}"
    :nesting => "nested too deeply"
    :size => "made too much code"
  }
}

fn Listing.position(self, span: Span) -> Text {
  at = @lines.position(span.start)
  "{at.line}:{at.column}"
}

// Shows some source, with each remark below the row that it starts in.
fn Listing.excerpt(self, span: Span, remarks: [Remark]) -> Text {
  var out = "", start = span.start, next: Size = 0
  while start < span.end {
    (row, _) = @source[start..span.end].first_bytes(max_row_bytes).cut('\n')
    end = start + row.size
    number = "{@lines.line_at(start)}".pad_start(4)
    out.add("# {number} | {shown(row)}".trim_end())
    out.add("\n")
    while remarks.get(next) is some(remark) and remark.span.start < end {
      margin = " ".repeat(width(@source[start..remark.span.start]))
      underline = remark.underline.repeat(
        width(@source[remark.span.start..min(remark.span.end, end)].trim_end())
      )
      out.add("# {" ".repeat(number.size)} | {margin}{underline} {remark.message}\n")
      next += 1
    }

    start = if @source.get(end) == '\n' { end + 1 } else { end }
  }

  out
}

// A comment in the source may hold anything.
fn shown(text: Str) -> Text {
  printf.replace_control_chars(text.replace("\t", " ").replace("\r", " "))
}

fn width(text: Str) -> Int { unicode.display_width(shown(text)) }
