#!/usr/bin/env python3
"""Runs the built program on a large night, in which every order changes, and audits its answer.

Its arguments, if any, are the numbers of orders, of doughs and of batches to an order.
"""
import json
import math
import os
import random
import resource
import subprocess
import sys
import tempfile
from collections import Counter
from datetime import datetime, timedelta, timezone

ORDERS, DOUGHS, BATCHES_PER_ORDER = map(int, sys.argv[1:] or (20_000, 10, 2))
BATCHES_PER_DOUGH = 50
NOW, STAGE_MINUTES, BRANCHINGS = 400, 60, 3
rng = random.Random(1)


def minute(number):
    return (datetime(2027, 1, 7, tzinfo=timezone.utc) + timedelta(minutes=number)).isoformat()


def stage(name, depth):
    """A stage's name is its parent's and one more digit, so a shared stage is a shared prefix."""
    following = [stage(f"{name}{i}", depth - 1) for i in range(3)] if depth else []
    return {"name": name, "minutes": STAGE_MINUTES, "cost_per_loaf": 0.05, "next": following}


def rush_cents(terms, loaves):
    return math.ceil(loaves / terms["batch_size"]) * terms["fee"] * 100


doughs = [{"rush": {"batch_size": 500 + dough, "fee": 80 + dough},
           "first_stage": stage(str(dough), BRANCHINGS)}
          for dough in range(DOUGHS)]
starts = {f"{dough}/{n}": 12 * n for dough in range(DOUGHS) for n in range(BATCHES_PER_DOUGH)}
lines = {batch: [] for batch in starts}
orders, wanted = {}, {}
for order in map(str, range(ORDERS)):
    dough = rng.randrange(DOUGHS)
    lots = {f"{dough}/{n}": rng.randrange(1, 200)
            for n in rng.sample(range(BATCHES_PER_DOUGH), BATCHES_PER_ORDER)}
    for batch, loaves in lots.items():
        lines[batch].append({"order": order, "loaves": loaves})
    ready = max(starts[batch] for batch in lots) + STAGE_MINUTES * (BRANCHINGS + 1)
    orders[order] = {
        "id": order,
        "customer": f"shop {rng.randrange(500)}",
        "product": str(dough) + "".join(rng.choices("012", k=BRANCHINGS)),
        "loaves": sum(lots.values()),
        "due": minute(max(NOW, ready) + rng.randrange(60)),
    }
    # Demand holds, falls or rises by dough, so that some loaves find no taker and some are rushed.
    wanted[order] = rng.randrange(int((2, 1.3, 3)[dough % 3] * sum(lots.values())))

batches = [{"id": batch, "start": minute(starts[batch]), "lines": lines[batch]} for batch in starts]


def revise(totals):
    inputs = {
        "doughs.json": doughs,
        "plan.json": {"orders": list(orders.values()), "batches": batches},
        "changes.json": {"at": minute(NOW),
                         "orders": [{"order": order, "loaves": n} for order, n in totals.items()]},
    }
    with tempfile.TemporaryDirectory() as work:
        for name, contents in inputs.items():
            with open(os.path.join(work, name), "w") as file:
                json.dump(contents, file)
        command = [os.environ["PROGRAM"], *inputs, "--print", "json"]
        return json.loads(subprocess.check_output(command, cwd=work))


revision = revise(wanted)

# It has to take no more than a few seconds. This is processor time, so a busy machine adds little.
seconds = resource.getrusage(resource.RUSAGE_CHILDREN).ru_utime
assert seconds < 8, seconds

tally = revision["loaves"]
fates = [tally[fate] for fate in ("delivered", "redirected", "wasted", "never_started")]
assert sum(fates) == sum(order["loaves"] for order in orders.values()), tally

wasted = set()  # What the wasted dough could have become, as a prefix, and when it would be ready.
for cut in revision["cancellations"]:
    cents = 0
    for account in cut["accounts"]:
        begun = min(max((NOW - starts[account["batch"]]) // STAGE_MINUTES + 1, 0), BRANCHINGS + 1)
        shared = orders[cut["order"]]["product"][:max(begun, 1)]
        assert all(to["product"].startswith(shared) for to in account["redirections"]), account
        cents += account["loaves"]["wasted"] * begun * 5
        if account["loaves"]["wasted"]:
            wasted.add((shared, minute(starts[account["batch"]] + STAGE_MINUTES * (BRANCHINGS + 1))))
    assert round(cut["charge"] * 100) == cents, cut

made = Counter()
for batch in revision["plan"]["batches"]:
    for line in batch["lines"]:
        made[line["order"]] += line["loaves"]
short = Counter({increase["order"]: increase["short"] for increase in revision["increases"]})
assert all(made[order] + short[order] == loaves for order, loaves in wanted.items())

# No dough is thrown away while an increase that could have used it is rushed or left short.
rushed = {str(dough): Counter() for dough in range(DOUGHS)}
for increase in revision["increases"]:
    order = orders[increase["order"]]
    rushed[order["product"][0]][order["customer"]] += increase["rushed"]
    if increase["redirected"] < increase["extra"]:
        assert not any(order["product"].startswith(shared) and ready <= order["due"]
                       for shared, ready in wasted), increase

# Rush charges add up to their own dough's fees, and nobody pays more than they would alone.
assert [rush["dough"] for rush in revision["rushes"]] == [name for name in rushed if +rushed[name]]
for rush in revision["rushes"]:
    terms, needs = doughs[int(rush["dough"])]["rush"], +rushed[rush["dough"]]
    cents = {each["customer"]: round(each["charge"] * 100) for each in rush["charges"]}
    assert len(rush["charges"]) == len(needs) and cents.keys() == needs.keys(), rush
    assert sum(cents.values()) == rush_cents(terms, sum(needs.values())), rush
    assert all(cents[customer] <= rush_cents(terms, needs[customer]) for customer in needs), rush

# No cut wastes more of a batch, and no increase gets less, than if its customer had been alone.
accounts = {cut["order"]: cut["accounts"] for cut in revision["cancellations"]}
redirected = {increase["order"]: increase["redirected"] for increase in revision["increases"]}
for customer in (f"shop {number}" for number in range(5)):
    alone = revise({order: n for order, n in wanted.items() if orders[order]["customer"] == customer})
    assert all(redirected[each["order"]] >= each["redirected"] for each in alone["increases"]), customer
    for cut in alone["cancellations"]:
        for shared, own in zip(accounts[cut["order"]], cut["accounts"], strict=True):
            assert shared["loaves"]["wasted"] <= own["loaves"]["wasted"], cut

# Doughs with different demand leave none of those audits with nothing to look at.
if DOUGHS > 1:
    assert all(fates) and wasted and len(revision["rushes"]) > 1, tally

# With a minimum, the pairing is the same, and each customer's rush of a dough is whole or refused.
LEAST = 150
for dough in doughs:
    dough["rush"]["min_loaves"] = LEAST
before = resource.getrusage(resource.RUSAGE_CHILDREN).ru_utime
limited = revise(wanted)
seconds = resource.getrusage(resource.RUSAGE_CHILDREN).ru_utime - before
assert seconds < 8, seconds
assert limited["cancellations"] == revision["cancellations"]

billed = {(rush["dough"], each["customer"]): each["loaves"]
          for rush in limited["rushes"] for each in rush["charges"]}
assert all(rushed[dough][customer] == loaves for (dough, customer), loaves in billed.items())
for usual, increase in zip(revision["increases"], limited["increases"], strict=True):
    dough, customer = orders[usual["order"]]["product"][0], usual["customer"]
    if (dough, customer) in billed:
        assert increase == usual, increase
    else:
        assert rushed[dough][customer] < LEAST, increase
        assert increase == usual | {"rushed": 0, "short": usual["short"] + usual["rushed"]}, increase

# A rush under the minimum is sold just if the customer would have had one alone.
small = [(dough, customer) for dough, needs in rushed.items()
         for customer, loaves in needs.items() if 0 < loaves < LEAST]
sold, refused = [need for need in small if need in billed], [need for need in small if need not in billed]
for dough, customer in sold[:2] + refused[:2]:
    alone = revise({order: n for order, n in wanted.items() if orders[order]["customer"] == customer})
    assert any(rush["dough"] == dough for rush in alone["rushes"]) == ((dough, customer) in billed)

if DOUGHS > 1:
    assert sold and refused
