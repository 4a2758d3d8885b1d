# Reviews

## 2027-01-07, of 5d2fb0e
**No bug found.** All of this went through the built command.
- 3,000 random nights of six calls each, with random trees, stages of 0 minutes, many ties and
  minimums. A separate checker agreed on stages, charges, lapse times, the revised batches, the most
  loaves that can be redirected, and who is rushed. Nobody paid more or went shorter than they did
  alone, and sending a set again, against its revised plan, changed nothing.
- Files that were cut short, doubled, linked or piped from the command itself, repeated and misspelled
  fields, time zones and microseconds, extreme numbers, a very deep tree, control characters in
  names, and a full disk.
- 5,000 changes to one dough took under two seconds, even against the spares of 5,000 cuts. 20,000
  against as many took 10 to 12 seconds, which is beyond the size that was asked for.

### For the owner to decide
README.md or NOTES.md allows each of these, but each could hurt someone. They use the example's
doughs, on 2027-01-07. Batch W1 starts at 01:00, and makes Ann's 100 white medium. The others start
with no loaves, and want white medium unless it says otherwise. All orders are due at 12:00.

1. **One loaf can still be rushed for 85.00, despite a minimum.** With `min_loaves` 50, at 03:00 Ann
   cuts to 41 and Di asks for 60. Di gets Ann's 59, and pays 85.00 to rush the last one. The ticket
   "Don't rush a handful of loaves" would leave her 1 short, for nothing. This is the open question
   in NOTES.md: the program puts rule 8 before the ticket.
2. **A customer goes short under the minimum when everyone could be served at no extra cost.** With
   `min_loaves` 50, at 03:00 Ann cuts to 70, Ed asks for 500 white thick, and Di asks for 30. Ed gets
   Ann's 30 and pays 85.00 to rush 470, and Di is 30 short. If Di asks before Ed, nobody is short, and
   he pays the same. The ticket does ask for the pairing to stay as it was.
3. **A shortfall isn't filled by a later cut.** At 09:00 Di asks for 50, and is 50 short. At 09:01 Ann
   cuts 50, and pays 20.77. They stay on offer, and Di gets them only if she asks again. An earlier
   ticket settled this, but the minimum makes shortfalls more common.
4. **The plan that's given is taken on trust.** At 03:00 Ann cuts to 0, and pays 35.45. Each of these
   is then accepted at 04:00, with no warning:
   - Two calls use that same revised plan. Each gives away the 100 spares, and credits Ann 35.45.
   - Her entry in `spares` is pasted twice. 200 loaves are given away, and she's credited 70.90.
   - Its `spent_per_loaf` is edited to 35.45. She's credited 3,545.00 when the 100 are taken.
5. **A spare's `can_become` may list less than the tree allows.** After that same cut, add a product
   beside white medium and white thick. An order for 60 of it at 04:00 is rushed for 85.00, while 100
   unsliced loaves stay on offer. The same happens if white thick is deleted from the list by hand.
   README.md says that spares keep their choices, but NOTES.md says that a plan is refused unless
   they "agree with the tree".
6. **A wrong date in the first set of changes makes a cut free.** Ann's cut to 0 costs 41.55 at 06:00.
   Dated a day early, it costs nothing, and her bagged loaves count as never started. An earlier
   ticket accepted this.

## 2027-01-07, of 1baf31b
**One bug, of speed. No wrong answer was found.** This review looked where the one above didn't.
- Large nights of other shapes: one cut shared among 5,000 increases, a single customer, 2,000
  batches, and increases with widely spread due times. The last of those found the bug.
- 2,000 random nights of 30 orders, some with two lines in one batch, against a separate solver. It
  agreed on the most loaves redirected, the fewest short for lack of time, and the least money wasted.
- The library, called from another project, with saved and reloaded plans and extreme times. Odd ways
  to write money, counts and times, through the command. Edits by hand to a plan that has spares.

### Bug: 5,000 changes to one dough can take over a minute
**Input.** The example's doughs, and 50 batches of white that start ten minutes apart. 5,000 orders,
each spread over ten batches, are cut to 0. 5,000 others, due between 04:20 and 12:23, then go up by
about as much in all. Save this as tmp/night.py, and run it in tmp/:

    import json
    time = lambda m: f"2027-01-07T{m // 60:02}:{m % 60:02}:00Z"
    def save(name, value): json.dump(value, open(name, "w"))
    N, K, products = 5000, 10, ["white medium", "white thick", "bloomer"]
    batches = [dict(id=f"W{b}", start=time(10 * b), lines=[]) for b in range(50)]
    orders, cuts, increases = [], [], []
    for i in range(N):
        lots = [1 + (37 * i + 61 * k) % 199 for k in range(K)]
        for k in range(K): batches[(i + 5 * k) % 50]["lines"].append(dict(order=f"a{i}", loaves=lots[k]))
        both = dict(customer=f"shop {i % 500}", product=products[i % 3])
        orders.append(dict(both, id=f"a{i}", loaves=sum(lots), due=time(780)))
        orders.append(dict(both, id=f"b{i}", loaves=0, due=time(260 + 7 * i % 490)))
        cuts.append(dict(order=f"a{i}", loaves=0))
        increases.append(dict(order=f"b{i}", loaves=1 + 53 * i % (200 * K)))
    save("plan.json", dict(orders=orders, batches=batches))
    save("cuts.json", dict(at=time(100), orders=cuts))
    save("increases.json", dict(at=time(101), orders=increases))
    save("mixed.json", dict(at=time(100), orders=cuts[:N // 2] + increases[:N // 2]))

Then, in the same folder, with the command built as README.md says:

    ./late-bread ../examples/doughs.json plan.json cuts.json --print plan > revised.json
    time ./late-bread ../examples/doughs.json revised.json increases.json > /dev/null
    time ./late-bread ../examples/doughs.json plan.json mixed.json > /dev/null

**The right answer** is a few seconds at most for each. The ticket on spares asks that of "5,000
changes to one dough, against as many spares", and the one before it says "Keep that size to a few
seconds". README.md gives two to four seconds against the spares of 5,000 cuts, even with ten batches
to an order, and half a second without spares.

**What it did.** The 5,000 increases against the spares took **75 to 105 seconds**. The mixed set, of
2,500 cuts and 2,500 increases with no spares, took **16 seconds**. Both finished, and their counts
balanced.
- With 1, 2, 3 and 5 batches to an order (`K`), the increases took 1.6, 4, 8 and 21 seconds.
- Supply and demand needn't balance. With half or twice the demand, they took 54 and 47 seconds.
- With 1,000 changes (`N`) they took 2 seconds, and with 2,500 they took 15. The owner has said that
  a real night has far fewer than 5,000, so a usual one may not meet this.

### For the owner to decide
These use the same doughs, date and batch W1 as the six cases above, which all still stand.

1. **Moving a batch by hand isn't caught if its spares are at their last stage.** At 05:10 Ann cuts to
   0, and pays 41.55 for bagged loaves. W1's start is then edited to 06:40. At 05:20 the plan is
   accepted, with bagged spares in a batch that hasn't started, and Cy pays 85.00 to rush 100
   bloomers. Had she cut at 03:00, the same edit would be refused. The last ticket says that a plan
   is refused if an edit "makes a spare's time untrue", but these spares have no `until`.
2. **A customer is known only by the exact text of their name.** With `min_loaves` 50, at 03:00 Di
   asks for 30 on an order under "Di", and 20 on one under "Di ". Both are short, where one spelling
   would have had all 50 rushed. The report's tables show the two names alike.

## Since those reviews
The bug of speed is mended. Plans are now refused in the first review's case 5, and in both of the
second's. The owner has settled the first review's other five cases as they stand.
