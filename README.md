# Late Bread Order Changes

By the time a shop changes tomorrow's bread order, its dough may already be mixed, shaped or bagged.
This library, with its small command, tells a wholesale bakery what such changes should cost.

An order that goes down is a **cut**, and one that goes up is an **increase**. The library works out
what the dough of each cut can still become, and gives it to increases that can use it. The customer
who cut pays only what was spent on the loaves that nobody takes. Those stay on offer as **spares**,
and that customer gets a **credit** if a later increase takes them. What an increase still needs is
made in an extra **rush** batch, for a fee. If it can't be rushed, the order is left **short**.

## Working a night

You give the command three JSON files. The [doughs](examples/doughs.json) say how each bread is made,
the [plan](examples/plan.json) has the orders and the batches that make them, and the
[changes](examples/changes.json) have the orders' new totals. In this example it's 23:00, and Freshway
has cut two orders, while Cornerstore and Market Hall want more. Run this from the project's folder:

    stet build src/late-bread/main.stet -o tmp/late-bread
    tmp/late-bread examples/doughs.json examples/plan.json examples/changes.json

The command prints this report:

    Cancellation charges
    order  customer   cut  redirected  never started  wasted  charge
    F-101  Freshway  1000         850              0     150   53.17
    F-102  Freshway    40          40              0       0    0.00

    Released dough
    order  batch  stage             can become                          released  wasted  spent each
    F-101  W1     baked and cooled  white medium, white thick                400     150      0.3545
    F-101  W2     not started       white medium, white thick, bloomer       600       0      0.0000
    F-102  R1     baked and cooled  dark rye                                  40       0      0.5300

    Redirections
    from   batch  to     as           loaves
    F-101  W1     C-201  white thick     250
    F-101  W2     M-301  bloomer         600
    F-102  R1     M-302  dark rye         40

    Increases
    order  customer     extra  redirected  rushed  short
    C-201  Cornerstore    250         250       0      0
    M-301  Market Hall    750         600     150      0
    M-302  Market Hall     60          40       0     20

    Rush charges
    dough  extra batches  customer     loaves  charge
    white  1 at 85.00     Market Hall     150   85.00

    Revised orders
    order  customer     product       loaves
    F-101  Freshway     white medium     500
    F-102  Freshway     dark rye         160
    C-201  Cornerstore  white thick      550
    M-301  Market Hall  bloomer          750
    M-302  Market Hall  dark rye         140

    Spare loaves
    order  batch  can become                 until                     loaves
    F-101  W1     white medium, white thick  2027-01-08T00:35:00.000Z     150

    Planned loaves: 2100 = 1060 delivered + 890 redirected + 150 wasted + 0 never started
    Spare loaves: 0 carried + 150 new = 0 taken + 0 lapsed + 150 on offer

Freshway cut 1,000 white loaves. Cornerstore takes 250 that are baked but not yet sliced, and Market
Hall takes the 600 that haven't been started, as bloomers. Nobody wants the other 150, so Freshway
pays the 53.17 that was spent on them. They stay on offer until 00:35, when they would be sliced.
Market Hall pays 85.00 to rush the rest of its bloomers, and is 20 short of rye, which takes too long
to rush.

Each set of changes also gives you a **revised plan**, and the next set has to be priced against that.
At 23:30 Cornerstore [asks for another 100](examples/later_changes.json). So save the revised plan,
and run the command on it:

    tmp/late-bread examples/doughs.json examples/plan.json examples/changes.json --print plan > tmp/revised.json
    tmp/late-bread examples/doughs.json tmp/revised.json examples/later_changes.json

This time it prints:

    Credits
    order  customer  loaves  credit
    F-101  Freshway     100   35.45

    Redirections
    from   batch  to     as           loaves
    F-101  W1     C-201  white thick     100

    Increases
    order  customer     extra  redirected  rushed  short
    C-201  Cornerstore    100         100       0      0

    Revised orders
    order  customer     product       loaves
    F-101  Freshway     white medium     500
    F-102  Freshway     dark rye         160
    C-201  Cornerstore  white thick      650
    M-301  Market Hall  bloomer          750
    M-302  Market Hall  dark rye         140

    Spare loaves
    order  batch  can become                 until                     loaves
    F-101  W1     white medium, white thick  2027-01-08T00:35:00.000Z      50

    Planned loaves: 2100 = 2100 delivered + 0 redirected + 0 wasted + 0 never started
    Spare loaves: 150 carried + 0 new = 100 taken + 0 lapsed + 50 on offer

Cornerstore gets 100 of the spares, Freshway is credited 35.45 for them, and 50 stay on offer. A third
set would be priced against this set's revised plan, and so on through the night.

**Always pass on the latest revised plan.** The program remembers nothing between calls, and trusts
the count and cost of the spares in the plan that it's given. If you use an older plan, or edit those
numbers, the same loaves can be given away and credited twice.

Add `--print json` to get the whole result as JSON. The command exits with 1 if the input is wrong,
with 2 for a bad option or an unreadable file, and with 3 if its output was lost.

## Calling the library

In your own project, run `stet add DIR bakery/late_bread`, where DIR is this folder. Then
`import bakery/late_bread`, and call `late_bread.revise(doughs, plan, changes)`. It returns a
`Revision`, or fails with a `Problem`, and uses no clock or files.
[late_bread.stet](late_bread.stet) lists the types, and [examples/demo.stet](examples/demo.stet) is
a whole program that calls it.

## How it prices

- **Stages.** Dough goes through stages, such as mixing, shaping and baking. They form a tree, since
  one dough can go on to several products. Dough is at a stage from the moment that the stage begins.
  From then, that stage's cost is spent, and the dough can only become the products below it.
- **Cuts.** The loaves that a cut releases are *redirected* if an increase takes them. The others are
  *wasted*, or *never started* if their batch hasn't begun. A cut is charged what was spent on its
  wasted loaves, rounded down to a cent. Loaves that are redirected or never started are free.
- **Increases.** An increase gets spares and released loaves that will be ready when it's due. The
  step that decides who gets which is called the *pairing*. The rest is rushed if a batch started now
  would be in time, and is otherwise reported as short. A planned batch never grows to make room,
  and a rush fee or a shortfall from an earlier set of changes stands.
- **Spares.** A cut's wasted and never started loaves become spares, and keep their stage, cost and
  choice of products. They *lapse*, and can no longer be taken, at the moment that their next stage
  would begin or their batch would start. At their last stage they never lapse. A spare that's taken
  goes back into its own batch.
- **Credits.** When spares are taken, their cut's charge is worked out again, at its original costs,
  without those that have been taken so far. The credit is the fall in that charge. Lapsed loaves
  stay charged.
- **Rush batches.** Customers share the rush batches of one dough. The fees are split in proportion
  to the batches that each customer would have needed alone.
- **The smallest rush.** A dough may have a minimum, `min_loaves`, which is judged for each customer
  after the pairing, and never changes it. Take the loaves of that dough that the customer still
  needs in this set of changes, and that a rush could deliver in time. If they total less than the
  minimum, they're short and cost nothing. There's one exception, so that other customers never leave
  you shorter. If you'd have reached the minimum without their loaves, what you still need is rushed,
  however little it is.
- **Other customers.** They never make you pay more for a set of changes, after credits, or go
  shorter, than if your changes and your spares were the only ones. For that, the pairing keeps to
  three limits. None of your cuts wastes more loaves from any batch than it would then. None of your
  earlier cuts has fewer started spares taken from any batch. And none of your increases gets fewer
  redirected loaves, though they needn't be your own.

[NOTES.md](NOTES.md) has the rules that always hold, and says how ties and odd cases are settled.

## The files

### The doughs
[This file](examples/doughs.json) lists the doughs. Each has a tree of stages, with their minutes and
their cost per loaf, and a stage with no `next` is a product. Its `rush` gives the size and the fee of
a rush batch. To set the smallest rush that you sell, add `min_loaves`:

    "rush": { "batch_size": 600, "fee": 85.00, "min_loaves": 50 }

That's a whole number from 0 up, and may exceed the batch size. Without it, or with 0 or 1, any number
of loaves is rushed. In a program, it's an optional field of `RushTerms`.

### The plan
[The plan](examples/plan.json) lists the orders, each with the time that it's due. It also lists the
batches, each with its start and a line for the loaves that it makes for each order. For a customer's
new order, list it with 0 loaves.

A customer is known by the exact text of their name, so "Di" and "di" are two customers. But a plan is
refused if two names differ only by white space at their start or end, whether or not their orders
change. The problem names an order of each.

### The changes
[The changes](examples/changes.json) give the time `at` which they take effect, and each order's new
total, in order of arrival.

### The revised plan
A revised plan can have two more fields. You needn't write either of them.

`revised_at` is the `at` of its changes, even if they changed nothing. Changes dated before it are
refused as a whole, and the same moment is accepted. A plan without it takes any `at`, so **the first
`at` is taken on trust.**

`spares` has an entry for each cut with loaves still on offer, oldest first, and is left out when
there are none. Each of an entry's `lots` holds spares from one batch:

    "spares": [{
      "order": "F-101",
      "lots": [{
        "batch": "W1", "stage": "baked and cooled", "spent_per_loaf": 0.3545,
        "can_become": ["white medium", "white thick"], "until": "2027-01-08T00:35:00.000Z",
        "loaves": 150
      }],
      "spent_on_lapsed": 0.0000
    }]

A lot has no `stage` if its batch hadn't started, and no `until` if it never lapses.
`spent_on_lapsed` is what the cut's lapsed loaves cost, which is needed to work out its charge again.

A plan is refused unless each lot's `can_become` names all the products that its dough can become
from its stage, once each and in any order, and no others. That goes for lapsed spares too. So
**adding a product to the doughs can mean correcting the spares.** Add it to the `can_become` of each
lot that could become it. The problem names the order and the batch of the first that needs it.

A plan is refused in the same way if a lot is at a stage that its batch hadn't begun by the plan's
`revised_at`, or by the changes' `at` if it has none. That can follow from making a batch start
later, or making a stage longer.

### The result
`--print json` prints these fields, which are also those of the library's `Revision`.

| Field | What's in it |
|-|-|
| `cancellations` | Each cut has one, with its charge and its `accounts`. An *account* says what became of the order's loaves in one batch. |
| `credits` | Each earlier cut that had spares taken has one. |
| `increases` | Each increase has one, which says how many loaves were redirected, rushed and short. |
| `rushes` | Each dough that's rushed has one, with each customer's charge. Its `terms` repeat `min_loaves` only if that was given. |
| `loaves` | This counts the planned loaves by what became of them. It leaves out the spares that the plan came with, since they were counted when they were cut. |
| `spare_loaves` | This counts the spares, as `carried` + `new` = `taken` + `lapsed` + `on_offer`. The carried ones came with the plan. |
| `plan` | This is the revised plan. |

## What's proved, and what's only tested

A rule that's *proved* holds for every result that the library returns, whatever the input. One that's
*checked on every call* is tested as the library runs, and it panics rather than return a result that
breaks it. The proofs and checks cover one call at a time. That valid input gets a result, and isn't
refused or met with a panic, is only tested.

### Proved
- **The tree.** Every product in the doughs is found, with the names, times and costs of the stages on
  its way. Times are capped at about 36,000 years.
- **Stages.** Each account has the last stage that its batch had begun at the time of the changes, and
  what had been spent by then. It lists exactly the products that its dough can still become.
- **Cuts.** Each order that goes down has one cancellation, which accounts for all of its loaves. The
  charge is the wasted loaves times what was spent on each, rounded down to a cent. So loaves that
  are redirected are free, and those of a batch that hasn't started are never counted as wasted.
- **Increases.** Each order that goes up has one increase, and each extra loaf is redirected, rushed or
  reported short. It gets just the loaves that the accounts and credits send it, and they send none
  to an order that didn't go up. Loaves are rushed only if they'd be in time.
- **Orders.** Each order ends at its last requested total, less its shortfall, and nothing else in it
  changes.
- **Counts.** For each account, each cut and the whole plan, the loaves that are delivered,
  redirected, wasted and never started add up to those planned. For the whole plan, `planned` is all
  the loaves in the given plan's batches, and those not delivered are the accounts' totals.
- **Spares.** A cut's wasted and never started loaves go into the revised plan, with their stage, cost
  and choice of products. Earlier spares that are neither taken nor lapsed stay in it, unchanged. The
  counts in `spare_loaves` balance, and agree with both plans, the cancellations and the credits.
- **Credits.** Each earlier cut that has spares taken gets one credit, for its own customer, oldest cut
  first. The credit brings the cut's charge down to what was spent on its untaken loaves, lapsed or
  not, rounded down to a cent. While the cut has spares, the revised plan keeps that amount unrounded.
- **Rushes.** Each dough that needs a rush has one, at its own fee and batch size, with the fewest
  batches that hold its loaves. A customer is charged once in it, for their own rushed loaves, and no
  more than batches of their own would cost. The charges add up to exactly the fees.
- **The smallest rush.** Take the loaves of one dough that a customer still needs after the pairing,
  and that a rush could deliver in time. They're all rushed or all short. They're rushed if they
  reach `min_loaves`, or if there's no minimum. They're short if the customer asked for fewer than
  `min_loaves` extra on those orders to begin with. If it's redirected loaves that took them under
  the minimum, whether they're rushed is only tested.
- **Time.** A revised plan has the time of its changes. Changes from before their plan's time are
  never accepted, so it never runs backwards.
- **Customers.** In a plan that's accepted, no two names differ only by white space at their ends.
- **The spares that you pass in.** In a plan that's accepted, each lot is at a stage that some dough
  would be at, if it had started with the lot's batch. It lists all the products that such dough can
  still become, and no others. That's judged at `revised_at` (or at `at`, if there's none), or just
  before the lot lapsed if that's earlier. That this is the batch's own dough, and the right branch of
  its tree, is only tested.

### Checked on every call
The pairing and the building of the revised batches aren't proved. But it's proved that no result is
returned unless these hold.
- A cut releases exactly the loaves that were cut. So the overall `delivered` is what the orders had
  and still want.
- Dough is redirected only to a product on its `can_become` list, and no account gives away more than
  it has.
- A spare is taken only as a product on its list, only before its `until`, and never twice.
- No dough is thrown away, or left on offer, while an increase in the same set of changes that could
  use it, going by its list, is rushed or left short.
- The revised batches make exactly the revised orders' loaves, in time.

### Only tested
Most of these are compared with a slow model, which tries every fate for every loaf of small random
plans, over four sets of changes in a row.
- In a set of changes, you never pay more, after credits, or go shorter, than you would alone. Each
  call does check that the pairing keeps to the three limits under "Other customers", but working
  those limits out is only tested.
- No other pairing redirects more loaves. None within those limits leaves fewer short for lack of
  time, or wastes less money. A cut never costs more than it would if nobody took any of its loaves.
- Over many calls, a cut's charge less all of its credits is what was spent on its untaken loaves.
- A spare's `until` is when its next stage would begin, and the spares stay in order of age.
- A revised plan that's passed on unedited, with the same doughs, is never refused for its spares.
- After a product is added, a spare's list is edited or a batch is moved, the plan is either refused,
  or leaves no spare on offer that the tree would let a rushed or short increase use.
- A rush of fewer than `min_loaves` is sold if its customer would have reached the minimum alone, and
  not otherwise. A minimum never changes the pairing.
- A cut has just one account for each line of its order, so no batch is counted in place of another.
- The revised batches hold what the accounts and credits say, grow only by their own spares, and keep
  their starts. An emptied batch stays just while it has spares.
- Each customer pays their exact share of a rush fee, and the odd cents fall as NOTES.md says.
- Increases are served, ties are settled and results are listed in the right order.
- Bad input is refused with a message that says why, and rush batches get ids that are free.
- The command reads its files, and prints its report and its JSON, as this page says.

## How fast it is

These times are for the whole command, and vary by about half with the machine's load.

| The night | Seconds |
|-|-|
| 20,000 changes over 10 doughs | 0.4 |
| 5,000 changes to one dough, with two batches to an order | 0.1 to 0.3 |
| 50,000 of those | 1 to 4 |
| 5,000 changes to one dough, with ten batches to an order | 0.3 to 1 |
| Those, if the dough has thousands of batches, and the increases due last arrive first | up to 5 |
| Those, if the dough has hundreds of products | 3 to 7 |
| Those, if it has both | about 10 |

The times for one dough hold against the spares of as many cuts too, with due times spread over eight
hours, and with half or twice the demand. With hundreds of products, every account and lot lists them,
so such a night can also take 2 GB of memory.
