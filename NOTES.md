# Notes

## Open questions
- The spec doesn't give the language. This one is strict and first-order, and checks its types as it
  runs. Should it have functions as values?
- The spec doesn't say whether a failure is an "answer". Here it is: a program that would divide by
  zero still does so after it's specialized, and only on the inputs where it did before.

## Rules that must always hold
1. On the remaining inputs, the specialized program gives the same answer as the original, or fails
   in the same way.
2. A function specialized twice for the same known values is emitted once.
3. Specializing always finishes. When unfolding reaches its limit, the work is left for run time.
4. Short of a limit, nothing that could be computed from the known inputs is left for run time.
5. The annotated source gives a reason for each delayed expression.
6. What's printed is a program that can be run as it stands.
