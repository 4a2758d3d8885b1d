# Late Bread Order Changes

A library, with a small command, that prices last-minute changes to wholesale bread orders. It works
out what the dough released by each cut can still become, gives it to orders that have gone up, and
returns the cancellation charges, the rush charges and the revised orders and batches.

## The command

    stet build -o tmp/late-bread
    tmp/late-bread examples/doughs.json examples/plan.json examples/changes.json

That prints [examples/report.txt](examples/report.txt). Add `--print json` for all of it as JSON, or
`--print plan` for just the revised plan, which is the plan to use for any later changes. It exits
with 1 if the input is wrong, 2 for a bad option or an unreadable file, and 3 if output was lost.

| File | What's in it |
|-|-|
| [doughs](examples/doughs.json) | For each dough, a tree of stages with their minutes and cost per loaf, and the size and fee of a rush batch. A stage with no `next` is a product. |
| [plan](examples/plan.json) | The orders, each with the time it's due, and the batches, each with its start and the loaves that it makes for each order. For a customer's new order, list it with 0 loaves. |
| [changes](examples/changes.json) | The time `at` which they take effect, and each order's new total, in order of arrival. |

## The library

Import [src/late_bread.stet](src/late_bread.stet), and call `revise(doughs, plan, changes)`. It
returns a `Revision`, or fails with a `Problem`, and uses no clock or files.
[examples/demo.stet](examples/demo.stet) is a whole program that calls it.

## How it prices

- **Stages.** Dough is at a stage from the moment that it begins. From then, that stage's cost is
  spent, and the dough can only become the products below it in the tree.
- **Increases** get released loaves that will be ready when they're due. The rest is rushed if a
  batch started now would be in time, and is otherwise reported as short.
- **A cut** is charged what was spent on the loaves that are wasted. Loaves that are redirected or
  never started are free.
- **Rush batches** of one dough are shared. Their fees are split in proportion to the batches that
  each customer would have needed alone.

[NOTES.md](NOTES.md) has the open questions, and how ties and odd cases are settled.

## How sure it is

**Proved**
- In every tally, planned = delivered + redirected + wasted + never started, and the overall tally's
  `planned` is the sum of all the batches.
- A cancellation charge is the wasted loaves times what was spent on each, rounded down to a cent.
  With nothing wasted it's 0, and a loaf with no stage is never counted as wasted.
- Dough is listed as able to become a product only if it's the same dough, and every stage that it
  has begun is on that product's route.
- A rush has the fewest batches that hold its loaves, its charges add up to exactly their fees, and
  no charge is more than its loaves would cost in batches of their own.

**Checked on every call,** which panics if the check fails
- Dough is redirected only to a product on its list, and no batch gives away more than it has.
- The revised batches make exactly the revised orders, in time.

**Only tested,** mostly against a model that tries every fate for every loaf of small random plans
- Reading the routes, stage times and costs from the tree, and finding the stage that dough is at.
- Each order ends at its last requested total, less any shortfall, and other orders are left alone.
- No other pairing leaves fewer loaves short, redirects more or wastes less money, and other
  customers never raise the charge for a cut.
- Adding up each customer's rushed loaves, the tie-breaks, and the command.

20,000 changes over 10 doughs take about a second. The time grows with the square of the changes to
one dough: 5,000 take half a second, and 50,000 take a minute.
