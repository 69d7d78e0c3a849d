# Notes

## Rules that must always hold
1. On the remaining inputs, the specialized program gives the same answer as the original. A failure
   counts as an answer, so it fails in the same way, and on just the same inputs. Where the original
   runs forever, so does it.
2. A function specialized twice for the same known values, or known parts, is emitted once.
3. Specializing always finishes. When unfolding reaches its limit, the work is left for run time.
4. Short of a limit, no operation or test that's settled by known values, or by the known parts of a
   list, is left for run time, unless it would fail. A partly known list that's only taken apart is
   never built.
5. The annotated source gives a reason for each delayed expression.
6. What's printed is a program that can be run, or specialized again, as it stands.
7. On any inputs, the specialized program does no more operations, tests or calls than the original,
   even where a list is needed whole many times. The exception is that in a run that fails, an
   operation may be what fails in place of a test, since `not(b and true)` becomes `not(b)`. Each of
   its functions can be reached from the entry. That's what "a smaller program" means, so its text
   can be longer.
8. No whole constant of over 60 bytes is written twice in the remaining code.
9. Naming a constant changes no answer, failure or count of steps.
10. Unfolding keeps no memory for a step that it has finished, apart from the code that it has made.
11. Work on unknown values is done once and in its original order. Only an operation that changes
    nothing is ever left out, and its operand's work is still done.

## Other rules

### The language
- Functions aren't values.
- No two definitions share a name, whether they're functions or constants, and none takes a built-in
  function's. A file needs at least one function.
- After `def k = 3`, `-k` is the number -3, and so takes one step.
- `/` rounds toward zero, and `%` has the sign of its left operand. Texts can only be compared with
  `==` and `!=`.
- `a and b` means `if a then b else false`, and `a or b` means `if a then true else b`. So `b` needn't
  be true or false.
- An expression may nest 4,000 levels deep, or 8,000 counting its parentheses and the brackets of its
  constants. Each item of a list is a level, up to the last that isn't a constant. If the remaining
  program would nest deeper, nothing is printed and the exit code is 1.
- A line ends with LF or CR LF. A file that starts with a byte-order mark is refused.
- `run` has no limit on recursion but memory, and a call in tail position takes none.
- Besides operations, tests and calls, `run --show-steps` counts `let`s, the items that a copy is
  passed, and the expressions that a failure cuts short. So specializing can raise its number.

### Unfolding and its limits
- The unfolding limit is counted afresh for each call that's written in a copy's own body. Such a call
  is unfolded in full or not at all.
- Whatever that limit is, an unfolding is also given up if it recurses through 50,000 expressions,
  with calls counted twice, or makes code that's over 1,000 levels deep or has over 100,000 parts.
- An argument that takes work gets a `let`. A call isn't unfolded where that could put over 1,000 of
  those around each other.
- If keeping parts known would make any function nest over 4,000 levels, the whole program is
  specialized again with every list and result either wholly known or wholly unknown.
- A call whose unfolding was stopped partway by a limit isn't followed again for the same known
  values, unless one has over 1,000 items. If it would pass several limits, its reason may name any.
- A list with over 100,000 items in all, or over 1,000 levels, isn't built early.
- In those counts of items and parts, each 16 bytes of a text count as one more. A constant counts in
  full wherever it's used, even by name, but not as an argument that a copy has built in. A partly
  known list counts as a constant does.

### The copy limit
- The copy of a function that knows nothing doesn't count toward the limit. An entry that knows
  something does, but it's made even if the limit is 0. In choosing what gives way:
  - "Last" goes by the order in which the copies are asked for: all of the entry's calls, then all of
    its first copy's, and so on. Of parameters that still tie, the first gives way.
  - A known item "keeps changing" if it has taken over half as many values as the most varied item, or
    took two new ones in the later half of the lists. An item is told by its position, and by the
    lengths of the lists around it.
  - A parameter that's passed at run time has its partly known lists passed whole too.

### Partly known lists
- A partly known list that's needed whole at several places is built once, before the smallest
  expression that holds them all. That may be an `if` whose other branch doesn't need it.
- A list that's built up through the parameter of a function with an `if`, as an accumulator is, is
  partly known on its way. So its items' work gets `let`s, even if the list is then just returned.
- A copy that needs a partly known argument whole, or a list inside it, is passed that list after all
  of its other parameters. For a parameter `env`, those are called `env`, `env_part` and so on.

### Operations that change nothing
- Whether one of these could change a failure is judged as follows. They're left out after all else is
  decided, so they count toward the limits.
  - The operand's type is seen from operators, `let`s, both branches of an `if` and what a copy
    returns. A variable's is also sure after an operation or a test has accepted it, or `is_number`
    has, but not past the end of the branch that did so. A copy's parameters may have any type,
    whatever its callers pass, since `--entry` can run it.
  - What's done next is looked for in the operation, test or `let` that takes the result, and not in a
    copy that it's passed to or returned from. It has to refuse the same value in the same words. So
    `x * (x * 1)` loses its `* 1`, but `x + y * 1` doesn't, since `x + y` would blame `x` and not `y`
    if both are texts. Of several in a row on a value that may have the wrong type, the first stays.
  - If the 0 or 1 on the right comes with work of its own, the operation only goes if its operand is a
    variable that's sure to be a number. So `a * b + (let v = tail(v) in 0)` keeps its `+`.

### Names and annotations
- The entry keeps its name, and its unknown parameters keep theirs. A copy that knows nothing keeps
  its function's name if that's free, and the others are numbered.
- A copy's item names skip all of the function's own parameters, even those that are built in. Its
  comment cuts a known or partly known value short after 60 bytes.
- A whole constant is all that the remaining program would be read as having there. So `[later(1), 2]`
  leaves one constant, and the one that ends `[x, table]` is a list that holds the table.
- Constants are numbered in the order of their first uses in the output, whatever the source called
  them. A number is skipped if a function, a parameter or a `let` is printed with that name.
- A function is annotated once for each choice of known and partly known parameters. Where several calls
  share a copy, the reasons for its unknown parameters are those of the first call.
- `let a = head(x) in 3` is marked as delayed, though what's done with its 3 is done now.
- A partly known list is marked as done now, except where it's needed whole, and where one that's
  built was written. That reason has no count of times.
