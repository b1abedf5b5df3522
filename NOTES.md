# Notes

## Open questions about the spec
- Should a plan stop once no chord improves the picture? The spec speaks of a fixed number of hops,
  so a plan always has exactly as many as were asked for. When every chord would do harm, the one
  that does the least is taken.

## Rules that must always hold
1. I get the same nails on any computer, with any number of workers.
2. Each hop is the one that a plain search on one thread would pick: the chord with the best score,
   and of equal ones the lowest nail.
3. I can wind the plan with one unbroken thread: each hop starts where the last one ended, and goes
   to another nail that is on my ring.
4. Replaying my plan against my picture gives exactly the residual that planning ended with.
5. No number overflows, however dark the thread or long the plan.
6. A damaged picture or plan is refused with a reason, and my picture is never overwritten.
