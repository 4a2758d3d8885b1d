# Late Bread Order Changes

A library, with a small command, that prices last-minute changes to wholesale bread orders. It works
out what the dough released by each cut can still become, gives it to orders that have gone up, and
returns the cancellation charges, the rush charges and the revised orders and batches. Loaves that
nobody takes stay on offer to later changes, and their cut is credited if they're taken.

## The command

    stet build src/late-bread/main.stet -o tmp/late-bread
    tmp/late-bread examples/doughs.json examples/plan.json examples/changes.json

That prints [examples/report.txt](examples/report.txt). Add `--print json` for all of it as JSON, or
`--print plan` for just the revised plan, which is the plan to use for any later changes. It exits
with 1 if the input is wrong, 2 for a bad option or an unreadable file, and 3 if output was lost.

| File | What's in it |
|-|-|
| [doughs](examples/doughs.json) | For each dough, a tree of stages with their minutes and cost per loaf, the size and fee of a rush batch, and any smallest rush. A stage with no `next` is a product. |
| [plan](examples/plan.json) | The orders, each with the time it's due, and the batches, each with its start and the loaves that it makes for each order. For a customer's new order, list it with 0 loaves. A revised plan also has `revised_at`, and any `spares`. |
| [changes](examples/changes.json) | The time `at` which they take effect, and each order's new total, in order of arrival. |

To set the smallest rush that you sell of a dough, add `min_loaves` to its `rush`:

    "rush": { "batch_size": 600, "fee": 85.00, "min_loaves": 50 }

It's a whole number from 0 up, and may exceed the batch size. Without it, or with 0 or 1, any number
of loaves is rushed. A rush's `terms` in the result repeat it only if it was given. In a program,
it's an optional field of `RushTerms`.

A revised plan's `revised_at` is the `at` of its changes, even if they changed nothing. Changes dated
before it are refused as a whole, and the same moment is accepted. A plan without it takes any `at`,
so the first `at` is taken on trust.

A plan's `spares` has an entry for each cut with loaves still on offer, oldest first. It's left out
when there are none, and you needn't write it: just pass on the revised plan.

    "spares": [{
      "order": "F-101",
      "lots": [{
        "batch": "W1", "stage": "baked and cooled", "spent_per_loaf": 0.3545,
        "can_become": ["white medium", "white thick"], "until": "2027-01-08T00:35:00.000Z",
        "loaves": 150
      }],
      "spent_on_lapsed": 0.0000
    }]

A lot has no `stage` if its batch hadn't started, and no `until` if it never lapses.
`spent_on_lapsed` is what the cut's lapsed loaves cost, which is needed to work out its charge again.

In the result, `credits` has an entry for each earlier cut that had spares taken, and `spare_loaves`
counts the spares: `carried` + `new` = `taken` + `lapsed` + `on_offer`. The tally in `loaves` leaves
carried spares out, since they were counted when they were cut.

## The library

In your own project, run `stet add DIR bakery/late_bread`, where DIR is this folder. Then
`import bakery/late_bread`, and call `late_bread.revise(doughs, plan, changes)`. It returns a
`Revision`, or fails with a `Problem`, and uses no clock or files.
[late_bread.stet](late_bread.stet) lists the types, and [examples/demo.stet](examples/demo.stet) is
a whole program that calls it.

## How it prices

- **Stages.** Dough is at a stage from the moment that it begins. From then, that stage's cost is
  spent, and the dough can only become the products below it in the tree.
- **Increases** get spares and released loaves that will be ready when they're due. The rest is
  rushed if a batch started now would be in time, and is otherwise reported as short.
- **The smallest rush** is judged after the pairing, for each customer and dough. If the loaves that
  they still need in this set of changes, and that a rush could deliver in time, total less than
  `min_loaves`, those are short and cost nothing. There's one exception, so that other customers
  never leave you shorter: if you'd have reached the minimum without their loaves, what you still
  need is rushed, however little it is.
- **A cut** is charged what was spent on the loaves that are wasted. Loaves that are redirected or
  never started are free.
- **Spares** are a cut's wasted and never started loaves. They keep their stage, cost and choice of
  products, and lapse at the moment that their next stage would begin, or their batch would start.
  At their last stage they never lapse. A spare that's taken goes back into its own batch.
- **A credit** is the fall in a cut's charge when that's worked out again, at its original costs,
  without the spares that have been taken so far. Lapsed loaves stay charged.
- **Other customers** never make you pay more for a set of changes, after credits, or go shorter,
  than if your changes and your spares were the only ones. None of your cuts wastes more loaves from
  any batch than it would then, none of your earlier cuts has fewer started spares taken from any
  batch, and none of your increases gets fewer redirected loaves, though they needn't be your own.
- **Rush batches** of one dough are shared. Their fees are split in proportion to the batches that
  each customer would have needed alone.

[NOTES.md](NOTES.md) has the open questions, and how ties and odd cases are settled.

## How sure it is

The claims on `revise` say what a caller gets, in the terms of [src/promises.stet](src/promises.stet).
They cover every revision that's returned. That valid input gets one, and isn't refused or met with
a panic, is only tested.

**Proved**
- *The tree.* Every product is found, with the names, times and costs of the stages on its way.
  Times stop growing at about 36,000 years.
- *Stages.* Each account has the last stage that its batch had begun at the time of the changes, and
  what had been spent by then. It lists exactly the products of that dough whose routes go through
  every stage that has begun.
- *Cuts.* Each order that goes down has one cancellation, which accounts for all of its loaves. The
  charge is the wasted loaves times what was spent on each, rounded down to a cent. So loaves that
  are redirected are free, and those of a batch that hasn't started are never counted as wasted.
- *Spares.* A cut's wasted and never started loaves go into the revised plan, with their stage, cost
  and choices. A plan's spares that are neither taken nor lapsed stay in it, unchanged. The counts
  are those of the plan given, the tally, the credits and the revised plan, and they balance.
- *Credits.* Each earlier cut that has spares taken has one credit, oldest first, for its own
  customer. What a cut stands at in the plan is first its charge. A credit takes that down to what
  was spent on its untaken loaves, lapsed or not, rounded down to a cent, and the revised plan
  carries the exact amount on while the cut has spares.
- *Increases.* Each order that goes up has one increase, for the difference. Its `redirected` is just
  what the accounts and credits give it, and they give to no other orders. It's rushed only if that
  would be in time.
- *The smallest rush.* A customer's loaves of one dough that could be rushed in time are either all
  rushed or all short. They're short only if they total less than its `min_loaves`, so never if it
  has none. They're rushed only if those orders went up by at least that many, counting redirected
  loaves. Which it is between those two bounds is only tested.
- *Tallies.* In each, planned = delivered + redirected + wasted + never started. In the overall one,
  `planned` is the sum of all the batches' lines, and the last three are the accounts' totals.
- *Orders.* Each ends at its last requested total, less its shortfall, and nothing else in it changes.
- *Rushes.* Each dough that needs one has one, at its own fee and batch size, with the fewest batches
  that hold its loaves. A customer is charged once in it, for their own loaves, and no more than
  batches of their own would cost. The charges add up to exactly the fees.
- *Time.* A revised plan has the time of its changes. Changes from before their plan's time are
  never accepted, so it never runs backwards.

**Checked on every call,** which panics if the check fails. The proofs stop at the pairing, which
decides who gets which loaves, and at the building of the revised batches. It's proved that no
revision is returned without these checks holding.
- A cut releases exactly the loaves that were cut. So the overall `delivered` is what the orders had
  and still want.
- Dough is redirected only to a product on its list, and no account gives away more than it has.
- A spare is taken only as a product on its list, only before its `until`, and never twice.
- No dough is thrown away, or left on offer, while an increase that it suits is rushed or left short.
- The revised batches make exactly the revised orders, in time.

The pairing also checks, on every call, that it has kept to the limits that it was given.

**Only tested,** mostly against a model that tries every fate for every loaf of small random plans,
over four sets of changes in a row
- The pairing's limits are what each customer would get alone, and nobody pays more for a cut, after
  credits, or for a rush, or goes shorter, than they would then.
- A spare's `until` is when its next stage would begin, and the spares stay in order of age.
- Over many calls, a cut's charge less all of its credits is what was spent on its untaken loaves.
  The proofs cover one call at a time.
- Loaves under `min_loaves` are rushed just when their customer would have reached it alone, and a
  minimum never changes the pairing.
- No other pairing redirects more, and none within the limits leaves fewer loaves short for lack of
  time, or wastes less money. A cut never costs more than it would if nobody took any of its loaves.
- Who is served first, which loaves are cancelled in a tie, and the order of the results.
- A cut has just one account for each line of its order, so no batch is counted in place of another.
- The revised batches hold what the accounts and credits say, grow only by their own spares, and keep
  their starts. An emptied one stays just while it has spares.
- Each customer's exact share of a rush fee, and who pays the odd cents.
- Which input is refused and with what words, the ids of rush batches, the report and the command.

20,000 changes over 10 doughs take under a second. With two batches to an order, 5,000 changes to
one dough take about 0.1 seconds, and 50,000 about three. With ten, 5,000 take half a second, or
three if the dough has hundreds of products. Against the spares of 5,000 cuts, 5,000 changes usually
take under a second. They take two to four if supply and demand nearly balance, or if there are ten
batches to an order and hundreds of products.
