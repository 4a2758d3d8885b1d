#!/usr/bin/env python3
"""Runs the built program on a large night, in which every order changes, and audits its answer."""
import json
import os
import random
import subprocess
from collections import Counter
from datetime import datetime, timedelta, timezone

ORDERS, DOUGHS, BATCHES_PER_DOUGH = 20_000, 10, 50
NOW, STAGE_MINUTES, BRANCHINGS = 400, 60, 3
rng = random.Random(1)


def minute(number):
    return (datetime(2027, 1, 7, tzinfo=timezone.utc) + timedelta(minutes=number)).isoformat()


def stage(name, depth):
    """A stage's name is its parent's and one more digit, so a shared stage is a shared prefix."""
    following = [stage(f"{name}{i}", depth - 1) for i in range(3)] if depth else []
    return {"name": name, "minutes": STAGE_MINUTES, "cost_per_loaf": 0.05, "next": following}


doughs = [{"rush": {"batch_size": 500, "fee": 80}, "first_stage": stage(str(dough), BRANCHINGS)}
          for dough in range(DOUGHS)]
starts = {f"{dough}/{n}": 12 * n for dough in range(DOUGHS) for n in range(BATCHES_PER_DOUGH)}
lines = {batch: [] for batch in starts}
orders, wanted = {}, {}
for order in map(str, range(ORDERS)):
    dough = rng.randrange(DOUGHS)
    lots = {f"{dough}/{n}": rng.randrange(1, 200) for n in rng.sample(range(BATCHES_PER_DOUGH), 2)}
    for batch, loaves in lots.items():
        lines[batch].append({"order": order, "loaves": loaves})
    ready = max(starts[batch] for batch in lots) + STAGE_MINUTES * (BRANCHINGS + 1)
    orders[order] = {
        "id": order,
        "customer": f"shop {rng.randrange(500)}",
        "product": str(dough) + "".join(rng.choices("012", k=BRANCHINGS)),
        "loaves": sum(lots.values()),
        "due": minute(max(NOW, ready) + rng.randrange(60)),
    }
    # Demand falls for every other dough, so that some loaves find no taker.
    wanted[order] = rng.randrange(int((1.3 if dough % 2 else 2) * sum(lots.values())))

batches = [{"id": batch, "start": minute(starts[batch]), "lines": lines[batch]} for batch in starts]
inputs = {
    "doughs.json": doughs,
    "plan.json": {"orders": list(orders.values()), "batches": batches},
    "changes.json": {"at": minute(NOW),
                     "orders": [{"order": order, "loaves": n} for order, n in wanted.items()]},
}
for name, contents in inputs.items():
    with open(name, "w") as file:
        json.dump(contents, file)

revision = json.loads(subprocess.check_output([os.environ["PROGRAM"], *inputs, "--print", "json"]))

tally = revision["loaves"]
fates = [tally[fate] for fate in ("delivered", "redirected", "wasted", "never_started")]
assert all(fates) and sum(fates) == sum(order["loaves"] for order in orders.values()), tally

for cut in revision["cancellations"]:
    cents = 0
    for account in cut["accounts"]:
        begun = min(max((NOW - starts[account["batch"]]) // STAGE_MINUTES + 1, 0), BRANCHINGS + 1)
        shared = orders[cut["order"]]["product"][:max(begun, 1)]
        assert all(to["product"].startswith(shared) for to in account["redirections"]), account
        cents += account["loaves"]["wasted"] * begun * 5
    assert round(cut["charge"] * 100) == cents, cut

made = Counter()
for batch in revision["plan"]["batches"]:
    for line in batch["lines"]:
        made[line["order"]] += line["loaves"]
short = Counter({increase["order"]: increase["short"] for increase in revision["increases"]})
assert all(made[order] + short[order] == loaves for order, loaves in wanted.items())
