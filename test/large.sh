#!/bin/sh
# Specializes programs with very large known values, with the built program, $PROGRAM.
set -eu

# Prints a list of so many digits, and then a last item.
digits() { awk -v n="$1" -v last="$2" 'BEGIN { printf "["; for (i = 0; i < n; i++) printf "%d, ", i % 10; print last "]" }'; }

at='def at(l, i) = if i == 0 then head(l) else at(tail(l), i - 1)'

# A lookup in a long table is left for run time. How long a list the stack can take a recursion
# through depends on the build.
for size in 3000000 1000000; do
  echo "def f(i) = at(table, i) $at def table = $(digits $size 9)" > original.fun
  (ulimit -t 30 && "$PROGRAM" specialize original.fun -q > remaining.fun)
  grep -qxF "$at" remaining.fun
  [ "$("$PROGRAM" run remaining.fun i=999997)" = 7 ]
done

# Long tables are told apart by their last items, and equal ones share a copy. They also get past
# each limit, inside other lists too.
cat > original.fun <<END
def f(x) = [pick(x, one), pick(x, same), pick(x, other), up(x, 0, one), down(50000, one, same),
  pick(x, tail(both)), pick(x, tail(tail(one))), one == same, one != other]
def pick(x, l) = if x > 0 then is_list(head(l)) else x
def up(x, i, l) = if i > x then head(l) + i else up(x, i + 1, l)
def down(n, a, b) = if n == 0 then head(tail(a)) else down(n - 1, a, b)
def one = $(digits 2500000 1)
def same = $(digits 2500000 1)
def other = $(digits 2500000 2)
def both = [0, $(digits 1000000 1)]
END
(ulimit -t 60 && "$PROGRAM" specialize original.fun --copy-limit 5 > remaining.fun)
grep -qF '[pick_1(x), pick_1(x), pick_2(x), ' remaining.fun
[ "$("$PROGRAM" run remaining.fun x=7)" = '[false, false, false, 8, 1, true, false, true, true]' ]
