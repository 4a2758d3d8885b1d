# Notes

## Open questions
SPEC.md is a short brief. These are the guesses that the owner is most likely to want changed.

- **May a customer reuse their own dough?** The brief speaks of "other customers' increases". Here a
  customer who cuts one order and raises another can take their own dough too, since they would
  otherwise pay to bin it and pay again to rush more.
- **Can a planned batch grow?** Here it can't. An increase gets loaves that a cut released, or goes
  into a rush batch.
- **Is there always room for a rush batch?** The brief gives no mixer or oven capacity, so here a
  rush batch can always start at once.
- **Does bread go stale?** The brief gives no shelf life, so released loaves may go to any order in
  the plan that they're ready in time for. A plan should cover one delivery day.

## Rules that must always hold
1. Dough is redirected only to a product that it can still become at its current stage.
2. I pay no waste charge for loaves that someone else takes, or that were never started, and never
   more than was spent on the loaves that are thrown away.
3. Every planned loaf is delivered, redirected, wasted or never started, and the counts balance.
4. I get the number of loaves that I last asked for, on time, or I'm told how many I'm short.
   Somebody else's change never alters my order.
5. No dough is thrown away while an increase that could have used it is rushed or left short.
6. Rush charges add up to the fees of the extra batches, and sharing a batch never costs me more
   than rushing alone.
