#!/bin/sh
# Specializes programs with very large known values, with the built program, $PROGRAM.
set -eu

# Prints a list of so many digits, and then a last item.
digits() { awk -v n="$1" -v last="$2" 'BEGIN { printf "["; for (i = 0; i < n; i++) printf "%d, ", i % 10; print last "]" }'; }

at='def at(l, i) = if i == 0 then head(l) else at(tail(l), i - 1)'

# A lookup in a long table is left for run time. How long a list the stack can take a recursion
# through depends on the build.
for size in 3000000 1000000; do
  echo "def f(i) = at(table, i) $at def table = $(digits $size 9)" > original.fun
  (ulimit -t 30 && "$PROGRAM" specialize original.fun -q > remaining.fun)
  grep -qxF "$at" remaining.fun
  [ "$("$PROGRAM" run remaining.fun i=999997)" = 7 ]
done
