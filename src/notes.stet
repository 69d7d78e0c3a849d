// What happened to each expression of the source: whether it was computed, and if not, why not.
import ./lexer { Span }
import ./syntax { Parameter }

// Where a delay began.
pub type Cause =
  | input(name: Text)
  | later(Span)
  | failure(Span, message: Text)
  | too_large
  | too_deep
  | unfold_limit(Span, Exceeded)
  | copy_limit(Parameter)
  | changing_item(Parameter)
  | too_many_items(Parameter)

pub type Exceeded = calls | nesting | size

// How the cause reached an expression.
pub type Route =
  | itself
  | variable
  | operand
  | condition
  | branch_taken
  | bound_value
  | body
  | argument
  | unfolded
  | copied

pub data Delay { route: Route, cause: Cause }

// A function's expressions are counted apart for each choice of which parameters are known.
pub data Context { function: Size, known: List<Knowledge> }

pub type Knowledge = nothing | part | whole

pub data Tally {
  computed: Int = 0,
  delayed: Int = 0,
  delays: Set<Delay> = Set(),
  has_parts_left: Bool = false,  // Whether some of it had to wait, even when its result didn't.
  is_built: Bool = false,        // Whether it made a partly known list that's needed whole.
}

pub type Notes {
  pub readonly contexts: Map<Context, Size> = Map(),
  tallies: Map<(Size, Span), Tally> = Map(),
}

pub fn Notes.new() -> Notes { Notes {} }

pub fn Notes.number_of(edit self, context: Context) -> Size {
  next = @contexts.size
  @contexts.get_or_insert(context, next)
}

// `delay` is none if the expression was computed.
pub fn Notes.mark(edit self, context: Size, span: Span, take delay: Delay?, has_parts_left: Bool) {
  edit tally = @tallies.get_or_insert_by((context, span), () => Tally {})
  if has_parts_left { tally.has_parts_left = true }
  if delay is some(why) {
    tally.delayed += 1
    tally.delays.add(why)
  } else {
    tally.computed += 1
  }
}

// That's only found out afterward, so the expression has been counted as computed.
pub fn Notes.mark_built(edit self, context: Size, span: Span, cause: Cause) {
  edit tally = @tallies.get_or_insert((context, span), Tally {})
  tally.is_built = true
  tally.delays.add(Delay { route: :operand, cause })
}

// Returns none if the expression was never reached in that context.
pub fn Notes.tally(self, context: Size, span: Span) -> read Tally? { @tallies.get((context, span)) }
