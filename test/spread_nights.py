#!/usr/bin/env python3
"""Times the built program on large nights of one dough, with orders spread over many batches and
increases due at many different times. Those make the pairing move a lot of loaves to make room.
"""
import json
import random
from pathlib import Path

from nights import minute, run

ORDERS, SECONDS = 5000, 5
PRODUCTS = ["white medium", "white thick", "bloomer"]
DOUGHS = (Path(__file__).resolve().parent / "../examples/doughs.json").read_text()


def timed(night, plan, at, totals, output="json"):
    return run(night, DOUGHS, plan, at, totals, seconds=SECONDS, output=output)


def plan_for(starts, shops):
    """Each shop is (customers, product, portions, due). Its order a(i) is made by the portions, which
    are (batch, loaves), and its order b(i) has no loaves, and is due then."""
    batches = [{"id": f"W{n}", "start": minute(start), "lines": []} for n, start in enumerate(starts)]
    orders = []
    for i, ((first, second), product, portions, due) in enumerate(shops):
        for batch, loaves in portions:
            batches[batch]["lines"].append({"order": f"a{i}", "loaves": loaves})
        orders.append({"id": f"a{i}", "customer": f"shop {first}", "product": product,
                       "loaves": sum(loaves for _, loaves in portions), "due": minute(780)})
        orders.append({"id": f"b{i}", "customer": f"shop {second}", "product": product,
                       "loaves": 0, "due": minute(due)})
    return json.dumps({"orders": orders, "batches": batches})


# Ten batches to an order, and due times over eight hours.
plan = plan_for(range(0, 500, 10), [
    ([i % 500] * 2, PRODUCTS[i % 3],
     [((i + 5 * k) % 50, 1 + (37 * i + 61 * k) % 199) for k in range(10)], 260 + 7 * i % 490)
    for i in range(ORDERS)])
cuts = [(f"a{i}", 0) for i in range(ORDERS)]
increases = [(f"b{i}", 1 + 53 * i % 2000) for i in range(ORDERS)]
with_spares = timed("the cuts", plan, 100, cuts, "plan")

counts = json.loads(timed("the increases", with_spares, 101, increases))["spare_loaves"]
assert counts == {"carried": 4_999_854, "new": 0, "taken": 4_940_162, "lapsed": 0,
                  "on_offer": 59_692}, counts

tally = json.loads(timed("the mixed set", plan, 100, cuts[:2500] + increases[:2500]))["loaves"]
assert (tally["redirected"], tally["wasted"], tally["never_started"]) == (2_466_781, 0, 33_045), tally

for demand in 0.5, 2:
    scaled = [(order, int(loaves * demand)) for order, loaves in increases]
    timed(f"{demand} times the increases", with_spares, 101, scaled)
    timed(f"a mixed set with {demand} times the increases", plan, 100, cuts[:2500] + scaled[:2500])

# Any night of that size has to be as quick, so these draw its shape.
for seed in range(10):
    rng = random.Random(seed)
    batches, portions = rng.choice((50, 200)), rng.choice((3, 10))
    customers = rng.choice((1, 500, 5000))
    kept, demand, at = rng.choice((0, 0, 0.5)), rng.choice((0.5, 1, 1, 2)), rng.choice((-5, 100, 250))
    dues = [rng.uniform(260, 750) for _ in range(ORDERS)]
    dues = rng.choice((dues, sorted(dues), sorted(dues, reverse=True)))
    shops = [([rng.randrange(customers)] * 2, rng.choice(PRODUCTS),
              [(batch, rng.randrange(1, 200)) for batch in rng.sample(range(batches), portions)], due)
             for due in dues]
    plan = plan_for([500 * n / batches for n in range(batches)], shops)
    cuts = [(f"a{i}", int(sum(loaves for _, loaves in shop[2]) * kept)) for i, shop in enumerate(shops)]
    increases = [(f"b{i}", int(rng.randrange(200 * portions) * (1 - kept) * demand))
                 for i in range(ORDERS)]

    night = f"night {seed}"
    timed(night, timed(night, plan, at, cuts, "plan"), at + 1, increases)
    timed(night, plan, at, cuts[::2] + increases[::2])

# The longest chain of moves: each increase takes one batch, and could wait for just the next. The
# last can only use the first batch, so all the others have to move up one. Nobody has loaves of
# their own to take first.
plan = plan_for([n / 10 for n in range(ORDERS)], [
    ((i, ORDERS + i), PRODUCTS[0],
     [((i + 7 * k) % ORDERS, 10) for k in range(10)], 260 + (i + 1) % ORDERS / 10)
    for i in range(ORDERS)])
totals = [(f"a{i}", 0) for i in range(ORDERS)] + [(f"b{i}", 100) for i in range(ORDERS)]
tally = json.loads(timed("the chain", plan, -1, totals))["loaves"]
assert tally["redirected"] == 100 * ORDERS, tally
