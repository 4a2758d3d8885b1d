#!/usr/bin/env python3
"""Times the built program on 5,000 changes to one dough, against the spares of 5,000 earlier cuts,
and audits the credits and the spares. spread_nights.py has the nights that are harder to pair.
"""
import json
import random
from collections import Counter

from nights import STAGE_MINUTES, STAGES, minute, run, stage, stages_begun

CUTS, CHANGES, BATCHES, SECONDS = 5000, 5000, 50, 4
EARLIER, NOW, STAGE_COST = 400, 410, 517  # That's 0.0517.
DOUGHS = [{"rush": {"batch_size": 500, "fee": 80}, "first_stage": stage("0", STAGE_COST / 10_000)}]
rng = random.Random(1)


def revise(night, plan, at, totals):
    return json.loads(run(night, DOUGHS, plan, at, totals.items(), seconds=SECONDS))


starts = {f"W{n}": 12 * n for n in range(BATCHES)}
lines = {batch: [] for batch in starts}
orders, portions = {}, {}
for order in map(str, range(CUTS + CHANGES)):
    portions[order] = {batch: rng.randrange(1, 200)
                       for batch in rng.sample(list(starts), rng.choice((1, 1, 1, 2)))}
    for batch, loaves in portions[order].items():
        lines[batch].append({"order": order, "loaves": loaves})
    ready = max(starts[batch] for batch in portions[order]) + STAGE_MINUTES * STAGES
    orders[order] = {
        "id": order,
        "customer": f"shop {rng.randrange(500)}",
        "product": "0" + "".join(rng.choices("012", k=STAGES - 1)),
        "loaves": sum(portions[order].values()),
        "due": minute(max(NOW, ready) + rng.randrange(60)),
    }

batches = [{"id": batch, "start": minute(starts[batch]), "lines": lines[batch]} for batch in starts]
cut_orders, other_orders = list(orders)[:CUTS], list(orders)[CUTS:]
first = revise("the cuts", {"orders": list(orders.values()), "batches": batches}, EARLIER,
               dict.fromkeys(cut_orders, 0))
assert len(first["plan"]["spares"]) == CUTS

# Nobody wants more of one family of products, so some spares are left though other bread is rushed.
wanted = {order: 0 if orders[order]["product"].startswith("022")
          else rng.randrange(int(4.2 * orders[order]["loaves"])) for order in other_orders}
second = revise("the changes", first["plan"], NOW, wanted)


def begun(batch, at):
    return stages_begun(starts[batch], at)


def has_lapsed(batch):
    return begun(batch, NOW) != begun(batch, EARLIER)


def suits(source, batch, order):
    shared = orders[source]["product"][:max(begun(batch, EARLIER), 1)]
    ready = minute(starts[batch] + STAGE_MINUTES * STAGES)
    return orders[order]["product"].startswith(shared) and ready <= orders[order]["due"]


def taken_in(revision):
    taken = Counter()
    for credit in revision["credits"]:
        for to in credit["redirections"]:
            assert suits(credit["order"], to["batch"], to["order"]), credit
            assert not has_lapsed(to["batch"]), credit
            taken[credit["order"], to["batch"]] += to["loaves"]
    return taken


# Each cut ends up paying for just the loaves that nobody took.
taken = taken_in(second)
left = {(order, batch): loaves - taken[order, batch]
        for order in cut_orders for batch, loaves in portions[order].items()}
assert min(left.values()) >= 0
credits = Counter({credit["order"]: round(credit["credit"] * 100) for credit in second["credits"]})
for cut in first["cancellations"]:
    order = cut["order"]
    spent = sum(left[order, batch] * begun(batch, EARLIER) * STAGE_COST for batch in portions[order])
    assert round(cut["charge"] * 100) - credits[order] == spent // 100, cut

counts = second["spare_loaves"]
assert counts == {
    "carried": sum(orders[order]["loaves"] for order in cut_orders),
    "new": second["loaves"]["wasted"] + second["loaves"]["never_started"],
    "taken": sum(taken.values()),
    "lapsed": sum(loaves for (_, batch), loaves in left.items() if has_lapsed(batch)),
    "on_offer": sum(lot["loaves"] for cut in second["plan"]["spares"] for lot in cut["lots"]),
}, counts
assert all(counts.values()), counts

# No spare is left on offer while an increase that could have used it is rushed or left short.
unfilled = [each["order"] for each in second["increases"] if each["redirected"] < each["extra"]]
on_offer = [lot for lot, loaves in left.items() if loaves and not has_lapsed(lot[1])]
assert unfilled and on_offer
assert not any(suits(source, batch, order) for source, batch in on_offer for order in unfilled)

# No cut has fewer started spares taken, and no increase gets less, than if its customer were alone.
redirected = {each["order"]: each["redirected"] for each in second["increases"]}
for customer in (f"shop {number}" for number in range(5)):
    own = {order for order in orders if orders[order]["customer"] == customer}
    plan = first["plan"] | {"spares": [cut for cut in first["plan"]["spares"] if cut["order"] in own]}
    alone = revise(customer, plan, NOW, {order: n for order, n in wanted.items() if order in own})
    assert all(redirected[each["order"]] >= each["redirected"] for each in alone["increases"]), customer
    for (order, batch), loaves in taken_in(alone).items():
        assert taken[order, batch] >= loaves or not begun(batch, EARLIER), (order, batch)
