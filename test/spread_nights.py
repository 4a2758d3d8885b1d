#!/usr/bin/env python3
"""Times the built program on large nights of one dough, with orders spread over many batches and
increases due at many different times. Those make the pairing move a lot of loaves to make room.
"""
import json
import os
import random
import resource
import subprocess
import tempfile
from datetime import datetime, timedelta, timezone

ORDERS, SECONDS = 5000, 5
PRODUCTS = ["white medium", "white thick", "bloomer"]
DOUGHS = os.path.join(os.path.dirname(os.path.abspath(__file__)), "../examples/doughs.json")


def minute(number):
    return (datetime(2027, 1, 7, tzinfo=timezone.utc) + timedelta(minutes=number)).isoformat()


def revise(night, plan, at, totals):
    """The limit is on processor time, so a busy machine adds little."""
    changes = {"at": minute(at), "orders": [{"order": order, "loaves": n} for order, n in totals]}
    with tempfile.TemporaryDirectory() as work:
        for name, contents in ("plan.json", plan), ("changes.json", changes):
            with open(os.path.join(work, name), "w") as file:
                file.write(json.dumps(contents))
        run = subprocess.run(
            [os.environ["PROGRAM"], DOUGHS, "plan.json", "changes.json", "--print", "json"],
            cwd=work, stdout=subprocess.PIPE,
            preexec_fn=lambda: resource.setrlimit(resource.RLIMIT_CPU, (SECONDS, SECONDS)))
    assert run.returncode == 0, f"{night} failed, or took over {SECONDS} seconds"
    return json.loads(run.stdout)


def plan_for(starts, shops):
    """Each shop is (customer, product, lots, due). Its order a(i) is made by the lots, which are
    (batch, loaves), and its order b(i) has no loaves, and is due then."""
    batches = [{"id": f"W{n}", "start": minute(start), "lines": []} for n, start in enumerate(starts)]
    orders = []
    for i, (customer, product, lots, due) in enumerate(shops):
        for batch, loaves in lots:
            batches[batch]["lines"].append({"order": f"a{i}", "loaves": loaves})
        both = {"customer": f"shop {customer}", "product": product}
        orders.append(both | {"id": f"a{i}", "loaves": sum(n for _, n in lots), "due": minute(780)})
        orders.append(both | {"id": f"b{i}", "loaves": 0, "due": minute(due)})
    return {"orders": orders, "batches": batches}


# Ten batches to an order, and due times over eight hours.
plan = plan_for(range(0, 500, 10), [
    (i % 500, PRODUCTS[i % 3],
     [((i + 5 * k) % 50, 1 + (37 * i + 61 * k) % 199) for k in range(10)], 260 + 7 * i % 490)
    for i in range(ORDERS)])
cuts = [(f"a{i}", 0) for i in range(ORDERS)]
increases = [(f"b{i}", 1 + 53 * i % 2000) for i in range(ORDERS)]
with_spares = revise("the cuts", plan, 100, cuts)["plan"]

counts = revise("the increases", with_spares, 101, increases)["spare_loaves"]
assert counts == {"carried": 4_999_854, "new": 0, "taken": 4_940_162, "lapsed": 0,
                  "on_offer": 59_692}, counts

tally = revise("the mixed set", plan, 100, cuts[:2500] + increases[:2500])["loaves"]
assert (tally["redirected"], tally["wasted"], tally["never_started"]) == (2_466_781, 0, 33_045), tally

for demand in 0.5, 2:
    scaled = [(order, int(loaves * demand)) for order, loaves in increases]
    revise(f"{demand} times the increases", with_spares, 101, scaled)
    revise(f"a mixed set with {demand} times the increases", plan, 100, cuts[:2500] + scaled[:2500])

# Any night of that size has to be as quick, so these draw its shape.
for seed in range(10):
    rng = random.Random(seed)
    batches, lots, customers = rng.choice((50, 200)), rng.choice((3, 10)), rng.choice((1, 500, 5000))
    kept, demand, at = rng.choice((0, 0, 0.5)), rng.choice((0.5, 1, 1, 2)), rng.choice((-5, 100, 250))
    dues = [rng.uniform(260, 750) for _ in range(ORDERS)]
    dues = rng.choice((dues, sorted(dues), sorted(dues, reverse=True)))
    plan = plan_for([500 * n / batches for n in range(batches)], [
        (rng.randrange(customers), rng.choice(PRODUCTS),
         [(batch, rng.randrange(1, 200)) for batch in rng.sample(range(batches), lots)], due)
        for due in dues])
    cuts = [(order["id"], int(order["loaves"] * kept)) for order in plan["orders"][::2]]
    increases = [(f"b{i}", int(rng.randrange(200 * lots) * (1 - kept) * demand)) for i in range(ORDERS)]

    night = f"night {seed}"
    revise(night, revise(night, plan, at, cuts)["plan"], at + 1, increases)
    revise(night, plan, at, cuts[::2] + increases[::2])

# The longest chain of moves: each increase takes one batch, and could wait for just the next. The
# last can only use the first batch, so all the others have to move up one.
plan = plan_for([n / 10 for n in range(ORDERS)], [
    (i, PRODUCTS[0], [((i + 7 * k) % ORDERS, 10) for k in range(10)], 260 + (i + 1) % ORDERS / 10)
    for i in range(ORDERS)])
for order in plan["orders"]:
    order["customer"] = order["id"]  # Nobody has loaves of their own to take first.
totals = [(f"a{i}", 0) for i in range(ORDERS)] + [(f"b{i}", 100) for i in range(ORDERS)]
tally = revise("the chain", plan, -1, totals)["loaves"]
assert tally["redirected"] == 100 * ORDERS, tally
