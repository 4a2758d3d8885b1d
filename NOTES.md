# Notes

## Open questions
None.

## Rules that must always hold
1. Dough, spare or not, is redirected only to a product that it can still become at its current
   stage.
2. After credits, I pay no waste charge for loaves that someone else takes, or that were never
   started, and never more than was spent on the loaves that are thrown away.
3. Every planned loaf is delivered, redirected, wasted or never started, and the counts balance.
4. I get the number of loaves that I last asked for, on time, or I'm told how many I'm short,
   and pay no rush charge for those. Somebody else's change never alters my order.
5. In any plan that's accepted, no dough is thrown away, or left on offer, while an increase in that
   set, which the tree lets it serve in time, is rushed or left short.
6. Rush charges add up to the fees of the extra batches, and sharing a batch never costs me more
   than rushing alone.
7. A plan's time never runs backwards from one set of changes to the next.
8. In a set of changes, I never pay more, after credits, or go shorter on any order, than if my
   changes and my spares were the only ones.
9. However many calls it takes, a cut's charge less its credits is just what was spent on its loaves
   that nobody took, rounded down to a cent.
10. No spare is taken twice, or once it has lapsed, and carried + new = taken + lapsed + on offer.
11. A revised plan that I pass on unedited, with the same doughs, is never refused for its spares.

## Other rules
- A customer may reuse their own dough: what one of their orders releases can go to another.
- A planned batch never grows, except by its own spares. An increase gets spares or loaves that a cut
  released, or goes into a rush batch.
- An order that doesn't change keeps its own batches, even while spares of its product are on offer.
- Spares aren't reserved for the customer who cut them. If Di takes Ann's, and Ann later wants them
  back, Ann keeps her credit, and her increase is treated like any other.
- A customer's loaves of one dough aren't rushed if, after the pairing, those that a rush could
  deliver in time total less than `min_loaves`. The one exception is for rule 8: they're rushed if
  they'd have reached it with just that customer's changes and spares, even if just one loaf is left.
- Loaves from an earlier set of changes, rushed or short, don't count toward `min_loaves`.
- An earlier rush fee or shortfall stands, and a rush batch's unused room isn't spare.
- A rush batch can always start at once. Mixers and ovens have no limit.
- There's no shelf life, since a plan covers one delivery day. Released loaves may go to any order
  that they're ready in time for.
- The next three rules apply within the three limits that README.md gives under "Other customers". So
  dearer dough may be binned, and an increase that's too late to rush may go short, while a customer
  keeps their own loaves.
- When released loaves are scarce, increases that are too late to rush get them first, and then the
  others in order of arrival. The pairing doesn't favor anyone to save a rush batch, or because
  they're under `min_loaves`.
- When takers are scarce, the dough that has cost most is saved first. Among equals, the earlier cut
  is spared. The cuts that left spares count as earlier than the set's own, oldest first.
- If an order is spread over several batches, its cut comes from those that someone else can use,
  and then from the cheapest. Its remaining loaves may then come later, though still in time.
- Released loaves of a batch that hasn't started can go to any product of that dough. They count as
  redirected, and carry no rush charge.
- If an order is changed twice in one set of changes, the last counts, and sets its place in line.
- A cut's wasted and never started loaves stay on offer as spares, at the stage and cost that they
  had, until their next stage would begin. At their last stage they never lapse, even once the order
  that they were cut from is past due.
- Each cut of an order is charged, rounded and credited by itself.
- A set of changes is refused as a whole if it names an unknown order, or alters one that was due
  before `at`.
- A plan is refused if a batch mixes doughs or would be late for one of its orders, or if an order's
  batches don't make exactly its loaves.
- A plan is refused if its spares name an unknown order or batch, or don't fit that batch's dough,
  even if they've lapsed. To fit, they're of the same dough as their order, the batch's lines and its
  other spares, their `stage` and `until` agree with the tree, the batch had begun that stage by the
  plan's time, `can_become` names each of its products once and no others, and they've cost nothing
  if they haven't started. Their cost needn't be today's. So if an edit by hand to a batch's start or
  a stage's minutes makes a spare's `stage` or `until` untrue, it has to be corrected or removed.
- If several stages have a spare's `stage` and `until`, it's at the one on the way to its order's
  product. If that has none, because the order's product was changed, its `can_become` says which.
- Orders, batches, doughs and products need unique names. Other stages don't.
- White space at the start or end of a customer's name includes tabs, line breaks and no-break
  spaces, but not zero-width characters.
- A cost per loaf has up to four decimal places, and a fee two. Odd cents of a shared fee go to the
  largest remainders, and then to whoever asked first.
- A loaf's normal price isn't the library's business: it returns only the extra charges.
- In the revised plan, an order cut to 0 stays and a batch left empty goes once it has no spares.
  One dough's rush batches are one entry, which starts at `at` and has the first free id of `rush-1`,
  `rush-2` and so on.
- The command refuses a JSON field that it doesn't know, and a `min_loaves` of `null`.
