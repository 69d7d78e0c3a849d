// The values that a program computes with, and how they're written.
import fnv
import splitmix

// A list is a chain of shared pairs, so copying any value takes constant time.
pub type Value = number(Int) | truth(Bool) | text(Frozen<Wording>) | empty | pair(Frozen<Pair>)

// `tail` is always a list. Sharing lets a value double at each step, so a pair stores its measures:
// working them out could take longer than anyone would wait. `==` compares them too, so only this
// module may make a pair: with a wrong measure, equal lists would differ and get a copy each.
// The digest comes first, so that `==` stops there for most lists that differ.
pub type Pair {
  digest: u32,
  longest_path: PathLength,
  weight: Measure,
  nesting: Measure,
  pub readonly head: Value,
  pub readonly tail: Value,
}
  claim @tail is :empty | :pair(_)
  claim @digest == u32.wrap(combined(@head.digest(), @tail.digest()))
  claim @longest_path == min(1 + max(@head.longest_path(), @tail.longest_path()), max_path_length)
  claim @weight == min(1 + @head.weight() + @tail.weight(), max_measure)
  claim @nesting == min(max(1 + @head.nesting(), @tail.nesting()), max_measure)

pub type Wording { digest: u64, contents: Text }
  claim @digest == fnv.hash_64(@contents)

// A measure stops growing at a count that's far too large to print.
pub type Measure = Int where 0 <= it <= max_measure

const max_measure = 1 << 60

// This stops growing too, long after there's no recursing that far.
type PathLength = u32 where it <= max_path_length

const max_path_length = 1 << 30

pub const max_summary_bytes = 60
const longest_char = 4

// About as much room as a large number takes.
const bytes_per_item = 16

// The number of items in the value, at any depth. A long text counts as many.
pub fn Value.weight(self) -> Measure {
  match self {
    :pair(pair) => pair.weight
    :text(wording) => wording.contents.size / bytes_per_item
    :number(_) | :truth(_) | :empty => 0
  }
}

// How many lists the deepest item is inside.
pub fn Value.nesting(self) -> Measure {
  if self is :pair(pair) { pair.nesting } else { 0 }
}

// Equal values have the same digest, and others seldom do. It takes constant time, where a Map's
// own hash would recurse through the whole value.
pub fn Value.digest(self) -> u64 {
  match self {
    :pair(pair) => pair.digest
    :text(wording) => wording.digest
    :number(number) => u64.wrap(number)
    // These keep clear of the numbers that programs tend to have.
    :truth(truth) => splitmix.mix(if truth { 1 } else { 2 })
    :empty => splitmix.mix(3)
  }
}

// The digest of one thing that's followed by another.
pub fn combined(first: u64, rest: u64) -> u64 { splitmix.mix(first *% splitmix.increment +% rest) }

// The most pairs on any way down through heads and tails, which is how far the built-in comparison
// may recurse. For a flat list that's its length, where its `nesting` is 1.
fn Value.longest_path(self) -> PathLength {
  if self is :pair(pair) { pair.longest_path } else { 0 }
}

pub fn Value.is_list(self) -> Bool { self is :empty | :pair(_) }

// It has none unless it's a list.
pub fn Value.items(self) -> List<Value> {
  var items = List<Value>(), rest = copy self
  while copy rest is :pair(pair) {
    decreases node_count(rest)

    items.push(pair.head)
    rest = pair.tail
  }

  items
}

pub fn text(contents: Str) -> Value {
  :text(Frozen.of(Wording { digest: fnv.hash_64(contents), contents }))
}

pub fn prepend(head: Value, tail: Value) -> Value {
  require tail.is_list()
  claim result is :pair(pair) and pair.head == head and pair.tail == tail

  weight = min(1 + head.weight() + tail.weight(), max_measure)
  nesting = min(max(1 + head.nesting(), tail.nesting()), max_measure)
  digest = u32.wrap(combined(head.digest(), tail.digest()))
  longest_path = min(1 + max(head.longest_path(), tail.longest_path()), max_path_length)
  :pair(Frozen.of(Pair { digest, longest_path, weight, nesting, head, tail }))
}

// Compares two values, however long or deeply nested they are. The built-in comparison takes no
// time for a part that they share, but it recurses, so it gets no path over `max_path`. The
// default fits on the stack even at the bottom of an unfolding.
pub fn are_equal(left: Value, right: Value, max_path: Size = 10_000) -> Bool {
  claim result == (left == right)

  if left.longest_path() <= max_path { return left == right }

  var pending: List<(Value, Value)> = [(left, right)]
  while pending.pop() is some((first, second)) {
    invariant (left == right) == every pair in pending { pair.0 == pair.1 }
    decreases pending.sum(pair => node_count(pair.0))

    if first is :pair(one) and second is :pair(other) and one.longest_path > max_path {
      if one.digest != other.digest or one.weight != other.weight { return false }
      pending.push((one.tail, other.tail))
      pending.push((one.head, other.head))
    } else if first != second {
      return false
    }
  }

  true
}

pub spec fn node_count(value: Value) -> Int {
  claim result > 0

  if value is :pair(pair) { 1 + node_count(pair.head) + node_count(pair.tail) } else { 1 }
}

// Writes the value as it would be written in a program.
pub fn Value.source(self) -> Text { @source_up_to(Int.max_value() - longest_char) }

// Writes the start of the value, for a message or a comment.
pub fn Value.summary(self) -> Text { summarized(@source_up_to(max_summary_bytes)) }

pub fn summarized(written: Str) -> Text {
  if written.size <= max_summary_bytes {
    written
  } else {
    "{written.first_bytes(max_summary_bytes)}..."
  }
}

// Stops once it has written more than `room` bytes. Only that many are sure to be right, since a
// long text is cut short.
fn Value.source_up_to(self, room: Int) -> Text {
  var out = "", next: Value? = self
  var open_lists = List<Value>()  // What's left to write of each list that has been opened.
  while out.size <= room {
    if next.take() is some(value) {
      match value {
        :number(number) => out.add_int(number)
        :truth(truth) => out.add("{truth}")
        :text(wording) => out.add(quoted(wording.contents.first_bytes(room + longest_char)))
        :empty => out.add("[]")
        :pair(pair) => {
          out.add("[")
          open_lists.push(pair.tail)
          next = pair.head
        }
      }
    } else {
      rest = open_lists.pop() else break
      if rest is :pair(pair) {
        out.add(", ")
        open_lists.push(pair.tail)
        next = pair.head
      } else {
        out.add("]")
      }
    }
  }

  out
}

fn quoted(contents: Str) -> Text {
  escaped = contents.replace("\\", "\\\\").replace("\"", "\\\"")
  "\"{escaped.replace("\n", "\\n").replace("\t", "\\t")}\""
}
