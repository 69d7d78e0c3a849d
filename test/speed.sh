#!/bin/sh
# Specializes large programs that should each take a second or two, with the built program, $PROGRAM.
set -eu

# Takes any options for specializing.
quickly() { (ulimit -t 15 && "$PROGRAM" specialize original.fun -q "$@" > remaining.fun); }

# A script of 750 KB, which is passed to each call of its interpreter, is compiled.
awk 'function tree(depth, i) {
  if (depth == 0) { printf "[\"+\", \"x\", %d]", i; return }
  printf "[\"if\", [\"<\", \"x\", %d], ", i
  tree(depth - 1, i - 2 ^ (depth - 1))
  printf ", "
  tree(depth - 1, i + 2 ^ (depth - 1))
  printf "]"
}
BEGIN { printf "def f(x) = interpret(rules, x)\ndef rules = ["; tree(14, 0); print "]" }' |
  cat - "$(dirname "$0")/../examples/interpreter.fun" > original.fun
quickly --copy-limit 20000
[ "$(grep -c '^def evaluate' remaining.fun)" = 16383 ]
[ "$("$PROGRAM" run remaining.fun x=1000)" = 2001 ]
