# Notes

## Rules that must always hold
1. Dough, spare or not, is redirected only to a product that it can still become at its current
   stage.
2. However many calls it takes, a cut's charge less its credits is just what was spent on its loaves
   that nobody took, rounded down to a cent. So I pay no waste charge for loaves that someone else
   takes, or that were never started.
3. Every planned loaf is delivered, redirected, wasted or never started, and the counts balance. So
   do those of the spares, none of which is taken twice, or once it has lapsed.
4. I get the number of loaves that I last asked for, on time, or I'm told how many I'm short,
   and pay no rush charge for those. Somebody else's change never alters my order.
5. In any plan that's accepted, no dough is thrown away, or left on offer, while an increase in that
   set, which the tree lets it serve in time, is rushed or left short.
6. Rush charges add up to the fees of the extra batches, and sharing a batch never costs me more
   than rushing alone.
7. A plan's time never runs backwards from one set of changes to the next.
8. In a set of changes, I never pay more, after credits, or go shorter on any order, than if my
   changes and my spares were the only ones.
9. A revised plan that I pass on unedited, with the same doughs, is never refused for its spares.

## Other rules
**Who gets which loaves**
- Released loaves and spares aren't reserved. They may go to any order that they're ready in time
  for, including another of the same customer's. If Di takes Ann's, and Ann later wants them back,
  Ann keeps her credit, and her increase is treated like any other.
- There's no shelf life, since a plan covers one delivery day. Spares at their last stage stay on
  offer even once the order that they were cut from is past due.
- Released loaves of a batch that hasn't started can go to any product of that dough. They count as
  redirected, and carry no rush charge.
- An order that doesn't change keeps its own batches.
- If an order is changed twice in one set of changes, the last counts, and sets its place in line.
- The next three rules give way to rule 8, by the three limits that README.md gives under "Other
  customers". So dearer dough may be binned, and an increase that's too late to rush may go short,
  while a customer keeps their own loaves.
- When released loaves are scarce, increases that are too late to rush get them first, and then the
  others in order of arrival, even if another order would save a rush batch.
- When takers are scarce, the dough that has cost most is saved first. Among equals, the earlier cut
  is spared. The cuts that left spares count as earlier than the set's own, oldest first.
- If an order is spread over several batches, its cut comes from those that someone else can use,
  and then from the cheapest. Its remaining loaves may then come later, though still in time.

**Rushes and money**
- A rush batch can always start at once, since mixers and ovens have no limit. Its unused room isn't
  spare.
- Each cut of an order is charged, rounded and credited by itself.
- A cost per loaf has up to four decimal places, and a fee two. Odd cents of a shared fee go to the
  largest remainders, and then to whoever asked first.
- A loaf's normal price isn't the library's business: it returns only the extra charges.

**The revised plan**
- An order cut to 0 stays, and a batch left empty goes once it has no spares.
- One dough's rush batches are one entry, which starts at `at` and has the first free id of `rush-1`,
  `rush-2` and so on.

**What's refused**
- A set of changes is refused as a whole if it names an unknown order, or alters one that was due
  before `at`.
- A plan is refused if a batch mixes doughs or would be late for one of its orders, or if an order's
  batches don't make exactly its loaves.
- A plan is refused if its spares name an unknown order or batch, or don't fit that batch's dough,
  even if they've lapsed. To fit, they pass the checks in README.md, they're of the same dough as
  their order, the batch's lines and its other spares, their `stage` and `until` agree with the tree,
  and they've cost nothing if they haven't started. Their cost needn't be today's. So if an edit to a
  batch's start or a stage's minutes makes a spare untrue, it has to be corrected or removed.
- If several stages have a spare's `stage` and `until`, it's at the one on the way to its order's
  product. If that has none, because the order's product was changed, its `can_become` says which.
- Orders, batches, doughs and products need unique names. Other stages don't.
- White space at the start or end of a customer's name includes tabs, line breaks and no-break
  spaces, but not zero-width characters.
- The command refuses a JSON field that it doesn't know, and a `min_loaves` of `null`.
