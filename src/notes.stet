// What happened to each expression of the source: whether it was computed, and if not, why not.
import ./lexer { Span }
import ./syntax { Parameter }

// Where a delay began.
pub type Cause =
  | input(name: Text)
  | later(Span)
  | failure(Span, message: Text)
  | too_large
  | unfold_limit(Span, Exceeded)
  | copy_limit(Parameter)

pub type Exceeded = calls | nesting | size

// How the cause reached an expression.
pub type Route =
  | itself
  | variable
  | operand
  | condition
  | branch_taken
  | bound_value
  | body
  | argument
  | unfolded
  | copied

pub data Delay { route: Route, cause: Cause }

// A function's expressions are counted apart for each choice of which parameters are known.
pub data Context { function: Size, is_known: List<Bool> }

pub data Tally {
  computed: Int = 0,
  delayed: Int = 0,
  delays: Set<Delay> = Set(),
  has_lets: Bool = false,  // Whether a result that didn't wait came with work that did.
}

pub type Notes {
  pub readonly contexts: Map<Context, Size> = Map(),
  tallies: Map<(Size, Span), Tally> = Map(),
}

pub fn Notes.new() -> Notes { Notes {} }

pub fn Notes.number_of(edit self, context: Context) -> Size {
  next = @contexts.size
  @contexts.get_or_insert(context, next)
}

// `delay` is none if the expression was computed.
pub fn Notes.mark(edit self, context: Size, span: Span, take delay: Delay?, has_lets: Bool) {
  edit tally = @tallies.get_or_insert((context, span), Tally {})
  if has_lets { tally.has_lets = true }
  if delay is some(why) {
    tally.delayed += 1
    tally.delays.add(why)
  } else {
    tally.computed += 1
  }
}

// Returns none if the expression was never reached in that context.
pub fn Notes.tally(self, context: Size, span: Span) -> read Tally? { @tallies.get((context, span)) }
