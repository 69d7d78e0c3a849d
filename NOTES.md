# Notes

## Open questions
- The spec doesn't give the language. This one is strict and first-order, and checks its types as it
  runs. Should it have functions as values?
- The spec doesn't say whether a failure is an "answer". Here it is: a program that would divide by
  zero still does so after it's specialized, and only on the inputs where it did before.
- The spec says "a smaller program". Here that means less work at run time, and no function that
  isn't called. Unfolding a loop can make the text longer. Work is counted as in rule 7.
  `run --show-steps` also counts the `let`s that stand in for an unfolded call, and the expressions
  that a failure cuts short, so its number can go up. Should such a call be left as it is?
- A known value is printed in full wherever it's used. So a 133 KB program that compares `x` with
  one table 500 times becomes 70 MB. Should a large constant be named once? That would take a call,
  against rule 7, or a new kind of definition.
- Should there be a budget for the whole job? Each limit applies to one call or one function. So a
  program with 400 counting loops takes about 40 s, for a fresh start each, and 20 endless calls that
  differ in each of 200 copies take about 20 s. A budget would leave some known work undone.
- A program or an input that nests very deeply can leave a program that's too deep to read.
  That's refused. Should it be specialized less instead?
- A known result waits if it comes with unknown work. With `def first(a, b) = a`, the test in
  `if first(3, x + 1) > 2` stays. Should that work be moved out, so that the test can be decided?
- `--max-steps` counts `==` as one step, and printing the answer as none. Neither ends in any useful
  time on a list that has been doubled 60 times. Should they count each item?
- In `[g(x), g(y)]`, the shared copy of `g` is said to need `x`. Should it name `y` too?

## Rules that must always hold
1. On the remaining inputs, the specialized program gives the same answer as the original, or fails
   in the same way. Where the original runs forever, so does it.
2. A function specialized twice for the same known values is emitted once.
3. Specializing always finishes. When unfolding reaches its limit, the work is left for run time.
4. Short of a limit, no operation or test whose inputs are all known is left for run time, unless it
   would fail.
5. The annotated source gives a reason for each delayed expression.
6. What's printed is a program that can be run as it stands.
7. On any inputs, the specialized program does no more operations, tests or calls than the original.
   Each of its functions can be reached from the entry.

## Other rules
- A value is wholly known or wholly unknown, so `head([1, x])` waits for `x`.
- Work on unknown values is never dropped or simplified, since it might fail. So `x * 1` stays, and
  `let a = head(x) in 3` counts as delayed.
- `/` rounds toward zero, and `%` has the sign of its left operand. Texts can only be compared with
  `==` and `!=`.
- `a and b` means `if a then b else false`, and `a or b` means `if a then true else b`. So `b` needn't
  be true or false.
- The unfolding limit is counted afresh for each call that's written in a copy's own body. Such a call
  is unfolded in full or not at all.
- Whatever that limit is, an unfolding is also given up if it recurses through 50,000 expressions,
  with calls counted twice, or makes code that's over 1,000 levels deep or has over 100,000 parts.
- An argument that takes work gets a `let`. A call isn't unfolded where that could put over 1,000 of
  those around each other.
- A call whose unfolding was stopped partway by a limit isn't followed again for the same known
  values, unless one has over 1,000 items. If it would pass several limits, its reason may name any.
- A list with over 100,000 items in all, or over 1,000 levels, isn't built early.
- In those counts of items and parts, each 16 bytes of a text count as one more. A constant counts
  wherever it's printed, and so not as an argument that a copy has built in.
- The copy of a function that knows nothing doesn't count toward the copy limit. An entry that knows
  something does, but it's made even if the limit is 0.
- The entry keeps its name, and its unknown parameters keep theirs. A copy that knows nothing keeps
  its function's name if that's free, and the others are numbered.
- A function is annotated once for each set of its parameters that was known. Where several calls
  share a copy, the reasons for its unknown parameters are those of the first call.
- An expression may nest 4,000 levels deep, or 8,000 counting its parentheses and the brackets of its
  constants. Each item of a list is a level, up to the last that isn't a constant. If the remaining
  program would nest deeper, nothing is printed and the exit code is 1.
- A line ends with LF or CR LF. A file that starts with a byte-order mark is refused.
- `run` has no limit on recursion but memory, and a call in tail position takes none.
