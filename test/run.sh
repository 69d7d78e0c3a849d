#!/bin/sh
# Runs the built program, $PROGRAM, on recursion and lists that are far deeper than a native stack.
set -eu

cat > deep.fun <<'END'
def main(n) = [length(count(n)), count(n) == count(n)]
def count(n) = if n == 0 then [] else n :: count(n - 1)
def length(items) = if is_empty(items) then 0 else 1 + length(tail(items))
END

[ "$("$PROGRAM" run deep.fun n=2000000)" = '[2000000, true]' ]
