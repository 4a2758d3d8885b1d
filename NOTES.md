# Notes

## Open questions
SPEC.md is a short brief. These are the guesses that the owner is most likely to want changed.

- **Can released loaves replace ones that an unchanged order hasn't started?** The brief pairs cuts
  with increases, so here they can't. Bagged loaves may be binned, and charged for, while the same
  product is mixed for someone else.
- **Should a later set of changes make up for an earlier one?** Here each is final. Loaves that were
  wasted a minute ago can't fill an increase, a rush fee stands if the increase is withdrawn, and
  spare room in an earlier rush batch isn't used.

## Rules that must always hold
1. Dough is redirected only to a product that it can still become at its current stage.
2. I pay no waste charge for loaves that someone else takes, or that were never started, and never
   more than was spent on the loaves that are thrown away.
3. Every planned loaf is delivered, redirected, wasted or never started, and the counts balance.
4. I get the number of loaves that I last asked for, on time, or I'm told how many I'm short.
   Somebody else's change never alters my order.
5. No dough is thrown away while an increase that could have used it is rushed or left short.
6. Rush charges add up to the fees of the extra batches, and sharing a batch never costs me more
   than rushing alone.
7. A plan's time never runs backwards from one set of changes to the next.
8. I never pay more for a cut or a rush, or go shorter, than if my changes were the only ones in the
   set.

## Other rules
- A customer may reuse their own dough: what one of their orders releases can go to another.
- A planned batch never grows. An increase gets loaves that a cut released, or goes into a rush batch.
- A rush batch can always start at once. Mixers and ovens have no limit.
- There's no shelf life, since a plan covers one delivery day. Released loaves may go to any order
  that they're ready in time for.
- The next three rules apply within the two limits that README.md gives under "Other customers". So
  dearer dough may be binned, and an increase that's too late to rush may go short, while a customer
  keeps their own loaves.
- When released loaves are scarce, increases that are too late to rush get them first, and then the
  others in order of arrival. The pairing doesn't try to save a rush batch by favoring anyone.
- When takers are scarce, the dough that has cost most is saved first. Among equals, the earlier cut
  is spared.
- If an order is spread over several batches, its cut comes from those that someone else can use,
  and then from the cheapest. Its remaining loaves may then come later, though still in time.
- Released loaves of a batch that hasn't started can go to any product of that dough. They count as
  redirected, and carry no rush charge.
- If an order is changed twice in one set of changes, the last counts, and sets its place in line.
- Wasted loaves are gone: a later set of changes can't take them, and refunds nothing.
- A set of changes is refused as a whole if it names an unknown order, or alters one that was due
  before `at`.
- A plan is refused if a batch mixes doughs or would be late for one of its orders, or if an order's
  batches don't make exactly its loaves.
- Orders, batches, doughs and products need unique names. Other stages don't.
- A cost per loaf has up to four decimal places, and a fee two. Odd cents of a shared fee go to the
  largest remainders, and then to whoever asked first.
- A loaf's normal price isn't the library's business: it returns only the extra charges.
- In the revised plan, an order cut to 0 stays and a batch left empty goes. One dough's rush batches
  are one entry, which starts at `at` and has the first free id of `rush-1`, `rush-2` and so on.
- The command refuses a JSON field that it doesn't know.
