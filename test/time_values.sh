#!/bin/sh
# Specializing takes only seconds where the known values are very large.
set -eu
. "$(dirname "$0")/helpers"

# Prints a list of so many digits, and then a last item.
digits() { awk -v n="$1" -v last="$2" 'BEGIN { printf "["; for (i = 0; i < n; i++) printf "%d, ", i % 10; print last "]" }'; }

at='def at(l, i) = if i == 0 then head(l) else at(tail(l), i - 1)'

# A lookup in a long table is left for run time. How long a list the stack can take a recursion
# through depends on the build.
for size in 3000000 1000000; do
  echo "def f(i) = at(table, i) $at def table = $(digits $size 9)" > original.fun
  within 30 specialize -q
  grep -qxF "$at" remaining.fun
  [ "$("$PROGRAM" run remaining.fun i=999997)" = 7 ]
done

# Long tables are told apart by their last items, and equal ones share a copy. They also get past
# each limit, inside other lists too.
cat > original.fun <<END
def f(x) = [pick(x, one), pick(x, same), pick(x, other), up(x, 0, one), down(50000, one, same),
  pick(x, tail(both)), pick(x, tail(tail(one))), one == same, one != other]
def pick(x, l) = if x > 0 then is_list(head(l)) else x
def up(x, i, l) = if i > x then head(l) + i else up(x, i + 1, l)
def down(n, a, b) = if n == 0 then head(tail(a)) else down(n - 1, a, b)
def one = $(digits 2500000 1)
def same = $(digits 2500000 1)
def other = $(digits 2500000 2)
def both = [0, $(digits 1000000 1)]
END
within 60 specialize --copy-limit 5
grep -qF '[pick_1(x), pick_1(x), pick_2(x), ' remaining.fun
[ "$("$PROGRAM" run remaining.fun x=7)" = '[false, false, false, 8, 1, true, false, true, true]' ]

# A script of 750 KB, which is passed to each call of its interpreter, is compiled.
awk 'function tree(depth, i) {
  if (depth == 0) { printf "[\"+\", \"x\", %d]", i; return }
  printf "[\"if\", [\"<\", \"x\", %d], ", i
  tree(depth - 1, i - 2 ^ (depth - 1))
  printf ", "
  tree(depth - 1, i + 2 ^ (depth - 1))
  printf "]"
}
BEGIN { printf "def f(x) = interpret(rules, x)\ndef rules = ["; tree(14, 0); print "]" }' |
  cat - "$(dirname "$0")/../examples/interpreter.fun" > original.fun
within 15 specialize -q --copy-limit 20000
[ "$(grep -c '^def evaluate' remaining.fun)" = 16383 ]
[ "$("$PROGRAM" run remaining.fun x=1000)" = 2001 ]

# No large value makes a copy take longer, whatever it's like and however it's passed along. The
# copies fit within the first limit, and the second makes the counter give way.
numbers="[$(seq -s , 90000)]"
rows="[$(seq -s , -f '[%g, "a", [true]]' 90000)]"
words="\"$(seq -s ' ' 300000)\""
for value in "$numbers" "$rows" "$words"; do
  for passed in 'large' '[large, 1]' '[x, large]' 'x :: listed'; do
    cat > original.fun <<END
def f(x) = let listed = if is_list(large) then large else [large] in go($passed, 0, x)
def go(v, i, x) = if x > i then go(v, (i + 1) % 30000, x - 1) else is_list(v)
def large = $value
END
    within 15 specialize -q --copy-limit 30000
    within 15 specialize -q --copy-limit 29999
  done
done

# Nor does one that's in the same list as the counter that gives way.
cat > original.fun <<END
def f(x) = go([0, x, large], x)
def go(v, x) = if x > head(v) then go(head(v) + 1 :: tail(v), x - 1) else head(v)
def large = $numbers
END
within 15 specialize -q --copy-limit 30000
grep -q '^# go(v = \[?, ?, \[1, 2, 3' remaining.fun

# Nor do values that look alike at both ends.
ends=$(seq -s , 30)
for alike in "\"$ends %g $ends\"" "[$ends, [%g], $ends]"; do
  cat > original.fun <<END
def f(x) = go(all, x)
def go(l, x) = if is_empty(l) or x == 0 then 0 else pick(head(l), x) + go(tail(l), x - 1)
def pick(v, x) = if x > 0 then 1 else is_list(v)
def all = [$(seq -s , -f "$alike" 30000)]
END
  within 15 specialize -q --copy-limit 40000
  grep -q '^def pick_30000(x)' remaining.fun
done
