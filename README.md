# Late Bread Order Changes

A library, with a small command, that prices last-minute changes to wholesale bread orders. It works
out what the dough released by each cut can still become, gives it to orders that have gone up, and
returns the cancellation charges, the rush charges and the revised orders and batches. Loaves that
nobody takes stay on offer to later changes, and their cut is credited if they're taken.

## The command

    stet build src/late-bread/main.stet -o tmp/late-bread
    tmp/late-bread examples/doughs.json examples/plan.json examples/changes.json

That prints [examples/report.txt](examples/report.txt). Add `--print json` for all of it as JSON, or
`--print plan` for just the revised plan, which is the plan to use for any later changes. It exits
with 1 if the input is wrong, 2 for a bad option or an unreadable file, and 3 if output was lost.

| File | What's in it |
|-|-|
| [doughs](examples/doughs.json) | For each dough, a tree of stages with their minutes and cost per loaf, the size and fee of a rush batch, and any smallest rush. A stage with no `next` is a product. |
| [plan](examples/plan.json) | The orders, each with the time it's due, and the batches, each with its start and the loaves that it makes for each order. For a customer's new order, list it with 0 loaves. A revised plan also has `revised_at`, and any `spares`. |
| [changes](examples/changes.json) | The time `at` which they take effect, and each order's new total, in order of arrival. |

A plan is refused if two customers' names differ only by white space at their start or end, whether or
not their orders change, and the problem names an order of each. Otherwise a customer is known by the
exact text of their name, so "Di" and "di" are two customers.

To set the smallest rush that you sell of a dough, add `min_loaves` to its `rush`:

    "rush": { "batch_size": 600, "fee": 85.00, "min_loaves": 50 }

It's a whole number from 0 up, and may exceed the batch size. Without it, or with 0 or 1, any number
of loaves is rushed. A rush's `terms` in the result repeat it only if it was given. In a program,
it's an optional field of `RushTerms`.

A revised plan's `revised_at` is the `at` of its changes, even if they changed nothing. Changes dated
before it are refused as a whole, and the same moment is accepted. A plan without it takes any `at`,
so the first `at` is taken on trust.

A plan's `spares` has an entry for each cut with loaves still on offer, oldest first. It's left out
when there are none, and you needn't write it: just pass on the revised plan.

    "spares": [{
      "order": "F-101",
      "lots": [{
        "batch": "W1", "stage": "baked and cooled", "spent_per_loaf": 0.3545,
        "can_become": ["white medium", "white thick"], "until": "2027-01-08T00:35:00.000Z",
        "loaves": 150
      }],
      "spent_on_lapsed": 0.0000
    }]

A lot has no `stage` if its batch hadn't started, and no `until` if it never lapses.
`spent_on_lapsed` is what the cut's lapsed loaves cost, which is needed to work out its charge again.

A plan is refused unless each lot's `can_become` names all the products that its dough can become
from its stage, once each and in any order, and no others. That goes for lapsed spares too. So
**adding a product to the doughs can mean correcting the spares:** add it to the `can_become` of each
lot that could become it. The problem names the order and the batch of the first that needs it.

It's refused in the same way if a lot is at a stage that its batch hadn't begun by the plan's
`revised_at`, or by the changes' `at` if it has none. That can follow from making a batch start
later, or making a stage longer.

In the result, `credits` has an entry for each earlier cut that had spares taken, and `spare_loaves`
counts the spares: `carried` + `new` = `taken` + `lapsed` + `on_offer`. The tally in `loaves` leaves
carried spares out, since they were counted when they were cut.

## The library

In your own project, run `stet add DIR bakery/late_bread`, where DIR is this folder. Then
`import bakery/late_bread`, and call `late_bread.revise(doughs, plan, changes)`. It returns a
`Revision`, or fails with a `Problem`, and uses no clock or files.
[late_bread.stet](late_bread.stet) lists the types, and [examples/demo.stet](examples/demo.stet) is
a whole program that calls it.

## How it prices

- **Stages.** Dough is at a stage from the moment that it begins. From then, that stage's cost is
  spent, and the dough can only become the products below it in the tree.
- **Increases** get spares and released loaves that will be ready when they're due. The rest is
  rushed if a batch started now would be in time, and is otherwise reported as short.
- **The smallest rush** is judged after the pairing, for each customer and dough. If the loaves that
  they still need in this set of changes, and that a rush could deliver in time, total less than
  `min_loaves`, those are short and cost nothing. There's one exception, so that other customers
  never leave you shorter: if you'd have reached the minimum without their loaves, what you still
  need is rushed, however little it is.
- **A cut** is charged what was spent on the loaves that are wasted. Loaves that are redirected or
  never started are free.
- **Spares** are a cut's wasted and never started loaves. They keep their stage, cost and choice of
  products, and lapse at the moment that their next stage would begin, or their batch would start.
  At their last stage they never lapse. A spare that's taken goes back into its own batch.
- **A credit** is the fall in a cut's charge when that's worked out again, at its original costs,
  without the spares that have been taken so far. Lapsed loaves stay charged.
- **Other customers** never make you pay more for a set of changes, after credits, or go shorter,
  than if your changes and your spares were the only ones. None of your cuts wastes more loaves from
  any batch than it would then, none of your earlier cuts has fewer started spares taken from any
  batch, and none of your increases gets fewer redirected loaves, though they needn't be your own.
- **Rush batches** of one dough are shared. Their fees are split in proportion to the batches that
  each customer would have needed alone.

[NOTES.md](NOTES.md) has the rules that always hold, and how ties and odd cases are settled.

## How sure it is

The claims on `revise` say what a caller gets, in the terms of [src/promises.stet](src/promises.stet).
They cover every revision that's returned. That valid input gets one, and isn't refused or met with
a panic, is only tested.

The proofs and checks cover one call at a time, and trust the count and cost of the spares in the plan
that it's given. So always pass on the latest revised plan. If you use an older one, or edit those,
the same loaves can be given away and credited twice.

Below, an *account* is the part of a cancellation that says what became of the order's loaves in one
batch. The *pairing* is the step that decides who gets which released loaves and spares.

**Proved**
- *The tree.* Every product is found, with the names, times and costs of the stages on its way.
  Times are capped at about 36,000 years.
- *Stages.* Each account has the last stage that its batch had begun at the time of the changes, and
  what had been spent by then. It lists exactly the products that its dough can still become.
- *Cuts.* Each order that goes down has one cancellation, which accounts for all of its loaves. The
  charge is the wasted loaves times what was spent on each, rounded down to a cent. So loaves that
  are redirected are free, and those of a batch that hasn't started are never counted as wasted.
- *Spares.* A cut's wasted and never started loaves go into the revised plan, with their stage, cost
  and choice of products. Earlier spares that are neither taken nor lapsed stay in it, unchanged. The
  counts in `spare_loaves` balance, and agree with both plans, the cancellations and the credits.
- *Given spares.* In a plan that's accepted, each spare is at a stage that dough would be at, if it
  had started with the spare's batch. That's judged at `revised_at` (or `at`, if there's none), or just
  before the spare lapsed if that's earlier. It lists all the products that such dough can still
  become, and no others. That this is the batch's own dough, and the right branch, is only tested.
- *Customers.* In a plan that's accepted, no two names differ only by white space at their ends.
- *Credits.* Each earlier cut that has spares taken gets one credit, for its own customer, oldest cut
  first. The credit brings the cut's charge down to what was spent on its untaken loaves, lapsed or
  not, rounded down to a cent. While the cut has spares, the revised plan keeps that amount unrounded.
- *Increases.* Each order that goes up has one increase, and each extra loaf is redirected, rushed or
  reported short. It gets just the loaves that the accounts and credits send it, and they send none
  to an order that didn't go up. Loaves are rushed only if they'd be in time.
- *The smallest rush.* Take the loaves of one dough that a customer still needs after the pairing,
  and that a rush could deliver in time. They're all rushed or all short. They're rushed if they
  reach `min_loaves`, or if there's no minimum. They're short if the customer asked for fewer than
  `min_loaves` extra on those orders to begin with. If it's redirected loaves that took them under
  the minimum, whether they're rushed is only tested.
- *Counts.* For each account, each cut and the whole plan, the loaves that are delivered,
  redirected, wasted and never started add up to those planned. For the whole plan, `planned` is all
  the loaves in the given plan's batches, and those not delivered are the accounts' totals.
- *Orders.* Each ends at its last requested total, less its shortfall, and nothing else in it changes.
- *Rushes.* Each dough that needs one has one, at its own fee and batch size, with the fewest batches
  that hold its loaves. A customer is charged once in it, for their own rushed loaves, and no more
  than batches of their own would cost. The charges add up to exactly the fees.
- *Time.* A revised plan has the time of its changes. Changes from before their plan's time are
  never accepted, so it never runs backwards.

**Checked on every call,** which panics if a check fails. The pairing and the building of the revised
batches aren't proved, but it's proved that no revision is returned unless these hold.
- A cut releases exactly the loaves that were cut. So the overall `delivered` is what the orders had
  and still want.
- Dough is redirected only to a product on its list, and no account gives away more than it has.
- A spare is taken only as a product on its list, only before its `until`, and never twice.
- No dough is thrown away, or left on offer, while an increase in the same set of changes that could
  use it, going by its list, is rushed or left short. A rush or a shortfall from an earlier set stands.

**Only tested,** mostly against a model that tries every fate for every loaf of small random plans,
over four sets of changes in a row
- In a set of changes, you never pay more, after credits, or go shorter, than you would alone. Each
  call does check that the pairing keeps to the limits under "Other customers", but working those
  limits out is only tested.
- A spare's `until` is when its next stage would begin, and the spares stay in order of age.
- A revised plan that's passed on unedited, with the same doughs, is never refused for its spares.
- After a product is added, a spare's list is edited or a batch is moved, the plan is either refused,
  or leaves no spare on offer that the tree would let a rushed or short increase use.
- Over many calls, a cut's charge less all of its credits is what was spent on its untaken loaves.
- A rush of fewer than `min_loaves` is sold if its customer would have reached the minimum alone, and
  not otherwise. A minimum never changes the pairing.
- No other pairing redirects more, and none within those limits leaves fewer loaves short for lack of
  time, or wastes less money. A cut never costs more than it would if nobody took any of its loaves.
- Who is served first, which loaves are cancelled in a tie, and the order of the results.
- A cut has just one account for each line of its order, so no batch is counted in place of another.
- The revised batches hold what the accounts and credits say, grow only by their own spares, and keep
  their starts. An emptied one stays just while it has spares.
- Each customer's exact share of a rush fee, and who pays the odd cents.
- Which input is refused and with what words, the ids of rush batches, the report and the command.

## How fast it is

These times are for the whole command, and vary by about half with the machine's load.

| The night | Seconds |
|-|-|
| 20,000 changes over 10 doughs | 0.4 |
| 5,000 changes to one dough, with two batches to an order | 0.1 to 0.3 |
| 50,000 of those | 1 to 4 |
| 5,000 changes to one dough, with ten batches to an order | 0.3 to 1 |
| Those, if the dough has thousands of batches, and the increases due last arrive first | up to 5 |
| Those, if the dough has hundreds of products | 3 to 7 |
| Those, if it has both | about 10 |

The times for one dough hold against the spares of as many cuts too, with due times spread over eight
hours, and with half or twice the demand. With hundreds of products, every lot lists them, so such a
night can also take 2 GB of memory.
