#!/bin/sh
# Programs that are as deep as is allowed, or that unfold without end, don't run specializing out of
# stack, and still give the answer that the original gives.
set -eu
. "$(dirname "$0")/helpers"

echo "def f(x) = $(repeat 'let x = x + 1 in ' 3990) x" > original.fun
expect_same_answer 1

echo "def f(x) = $(repeat 'if x then ' 3990) 1 $(repeat 'else 2 ' 3990)" > original.fun
expect_same_answer true

echo "def f(x) = $(repeat '[' 3990) x $(repeat ']' 3990)" > original.fun
expect_same_answer 1

echo "def f(x) = $(repeat '[' 7990) 1 $(repeat ']' 7990)" > original.fun
expect_same_answer 1

# The deepest constant is named in the deepest code.
cat > original.fun <<END
def deep = $(repeat '[' 7990) 1 $(repeat ']' 7990)
def f(x) = $(repeat '[' 3990) x == deep, x == deep $(repeat ']' 3990)
END
expect_same_answer 1

# Thousands of items that take work are taken apart, or put onto a list that's unknown.
echo "def f(x) = head([$(repeat '-x, ' 3990)])" > original.fun
expect_same_answer 1 -q

echo "def f(x) = head($(repeat '-x :: ' 3990) later([]))" > original.fun
expect_same_answer 1 -q

# A call's arguments don't add to the depth.
cat > original.fun <<END
def f(x) = $(repeat "last($(repeat '1, ' 100)" 3000) x $(repeat ')' 3000)
def last($(seq -s , -f a%g 100), z) = z
END
expect_same_answer 1 -q

# With a `let` for each argument, this would nest 290,000 deep.
cat > original.fun <<END
def f(x) = $(repeat "last($(repeat '-x, ' 100)" 2900) x $(repeat ')' 2900)
def last($(seq -s , -f a%g 100), z) = z
END
expect_same_answer 1 -q

# The specializer's own stack is deepest in an endless unfolding of a deep body.
cat > original.fun <<END
def f(x) = if x then 0 else forever(x)
def forever(x) = $(repeat 'first(1, 2, ' 3990) forever(x) $(repeat ')' 3990)
def first(a, b, c) = c
END
expect_same_answer true --unfold-limit 1000000000

cat > original.fun <<END
def f(x) = if x then 0 else forever(x)
def forever(x) = $(repeat '- ' 3990) forever(x)
END
expect_same_answer true --unfold-limit 1000000000

echo 'def f(x) = if x then 0 else forever() def forever() = forever()' > original.fun
expect_same_answer true --unfold-limit 1000000000

# The specializer's stack is as deep for an endless list as for the other endless unfoldings.
cat > original.fun <<END
def f(x) = if x then 0 else head(forever(x))
def forever(x) = $(repeat '-x :: ' 3990) forever(x)
END
expect_same_answer true --unfold-limit 1000000000

# It's deepest of all if the last call starts just within the limit on depth.
cat > original.fun <<END
def f(x) = if x then 0 else $(repeat '- ' 2090) forever(x)
def forever(x) = $(repeat '- ' 3990) forever(x)
END
expect_same_answer true -q --unfold-limit 1000000000
