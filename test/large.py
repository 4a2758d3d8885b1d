#!/usr/bin/env python3
"""Times the built program on a large night, in which every order changes, and audits its answer.
It does that without a smallest rush, and then with one.

Its arguments, if any, are the numbers of orders, of doughs and of batches to an order.
"""
import json
import math
import random
import sys
from collections import Counter

from nights import STAGE_MINUTES, STAGES, minute, run, stage, stages_begun

ORDERS, DOUGHS, BATCHES_PER_ORDER = map(int, sys.argv[1:] or (20_000, 10, 2))
BATCHES_PER_DOUGH, NOW, MIN_LOAVES, SECONDS = 50, 400, 150, 8

doughs = [{"rush": {"batch_size": 500 + dough, "fee": 80 + dough},
           "first_stage": stage(str(dough), 0.05)}
          for dough in range(DOUGHS)]
starts = {f"{dough}/{n}": 12 * n for dough in range(DOUGHS) for n in range(BATCHES_PER_DOUGH)}


def draw_night(rng):
    """Returns the orders by id, the batches, and each order's new total."""
    lines = {batch: [] for batch in starts}
    orders, wanted = {}, {}
    for order in map(str, range(ORDERS)):
        dough = rng.randrange(DOUGHS)
        portions = {f"{dough}/{n}": rng.randrange(1, 200)
                    for n in rng.sample(range(BATCHES_PER_DOUGH), BATCHES_PER_ORDER)}
        for batch, loaves in portions.items():
            lines[batch].append({"order": order, "loaves": loaves})
        ready = max(starts[batch] for batch in portions) + STAGE_MINUTES * STAGES
        orders[order] = {
            "id": order,
            "customer": f"shop {rng.randrange(500)}",
            "product": str(dough) + "".join(rng.choices("012", k=STAGES - 1)),
            "loaves": sum(portions.values()),
            "due": minute(max(NOW, ready) + rng.randrange(60)),
        }
        # Demand holds, falls or rises by dough, so some loaves find no taker and some are rushed.
        wanted[order] = rng.randrange(int((2, 1.3, 3)[dough % 3] * sum(portions.values())))

    batches = [{"id": batch, "start": minute(starts[batch]), "lines": lines[batch]} for batch in starts]
    return orders, batches, wanted


orders, batches, wanted = draw_night(random.Random(1))


def revise(bakery, only=None):
    """Revises the plan with these doughs, by everyone's changes or `only` one customer's."""
    totals = [(order, n) for order, n in wanted.items() if only in (None, orders[order]["customer"])]
    plan = {"orders": list(orders.values()), "batches": batches}
    return json.loads(run(only or "the night", bakery, plan, NOW, totals, seconds=SECONDS))


def shared_prefix(cut, account):
    """The start of the name of every product that the account's dough can still become."""
    return orders[cut["order"]]["product"][:max(stages_begun(starts[account["batch"]], NOW), 1)]


def wasted_dough(revision):
    """What the wasted dough could have become, as a prefix, and when it would have been ready."""
    return {(shared_prefix(cut, account), minute(starts[account["batch"]] + STAGE_MINUTES * STAGES))
            for cut in revision["cancellations"] for account in cut["accounts"]
            if account["loaves"]["wasted"]}


def rushed_loaves(revision):
    """The loaves that each customer has rushed, by dough."""
    rushed = {str(dough): Counter() for dough in range(DOUGHS)}
    for increase in revision["increases"]:
        order = orders[increase["order"]]
        rushed[order["product"][0]][order["customer"]] += increase["rushed"]
    return rushed


def billed_loaves(revision):
    return {(rush["dough"], each["customer"]): each["loaves"]
            for rush in revision["rushes"] for each in rush["charges"]}


def fates(revision):
    return [revision["loaves"][fate] for fate in ("delivered", "redirected", "wasted", "never_started")]


def rush_cents(terms, loaves):
    return math.ceil(loaves / terms["batch_size"]) * terms["fee"] * 100


def audit_counts(revision):
    """Every planned loaf has a fate, and every loaf that's wanted is made or reported short."""
    assert sum(fates(revision)) == sum(order["loaves"] for order in orders.values()), revision["loaves"]

    made = Counter()
    for batch in revision["plan"]["batches"]:
        for line in batch["lines"]:
            made[line["order"]] += line["loaves"]
    short = Counter({increase["order"]: increase["short"] for increase in revision["increases"]})
    assert all(made[order] + short[order] == loaves for order, loaves in wanted.items())


def audit_cuts(revision):
    """Dough goes only where the tree allows, and a cut pays for just its wasted loaves."""
    for cut in revision["cancellations"]:
        cents = 0
        for account in cut["accounts"]:
            shared = shared_prefix(cut, account)
            assert all(to["product"].startswith(shared) for to in account["redirections"]), account
            cents += account["loaves"]["wasted"] * stages_begun(starts[account["batch"]], NOW) * 5
        assert round(cut["charge"] * 100) == cents, cut


def audit_waste(revision):
    """No dough is thrown away while an increase that could have used it is rushed or left short."""
    wasted = wasted_dough(revision)
    for increase in revision["increases"]:
        order = orders[increase["order"]]
        if increase["redirected"] < increase["extra"]:
            assert not any(order["product"].startswith(shared) and ready <= order["due"]
                           for shared, ready in wasted), increase


def audit_rushes(revision):
    """Rush charges add up to their own dough's fees, and nobody pays more than they would alone."""
    rushed = rushed_loaves(revision)
    assert [rush["dough"] for rush in revision["rushes"]] == [name for name in rushed if +rushed[name]]
    for rush in revision["rushes"]:
        terms, needs = doughs[int(rush["dough"])]["rush"], +rushed[rush["dough"]]
        cents = {each["customer"]: round(each["charge"] * 100) for each in rush["charges"]}
        assert len(rush["charges"]) == len(needs) and cents.keys() == needs.keys(), rush
        assert sum(cents.values()) == rush_cents(terms, sum(needs.values())), rush
        assert all(cents[customer] <= rush_cents(terms, needs[customer]) for customer in needs), rush


def audit_against_being_alone(revision):
    """No cut wastes more of a batch, and no increase gets less, than if its customer were alone."""
    accounts = {cut["order"]: cut["accounts"] for cut in revision["cancellations"]}
    redirected = {increase["order"]: increase["redirected"] for increase in revision["increases"]}
    for customer in (f"shop {number}" for number in range(5)):
        alone = revise(doughs, only=customer)
        assert all(redirected[each["order"]] >= each["redirected"] for each in alone["increases"]), customer
        for cut in alone["cancellations"]:
            for shared, own in zip(accounts[cut["order"]], cut["accounts"], strict=True):
                assert shared["loaves"]["wasted"] <= own["loaves"]["wasted"], cut


def audit_minimum(usual, limited):
    """With a minimum, the pairing is the same, and a customer's rush of a dough is whole or refused."""
    assert limited["cancellations"] == usual["cancellations"]

    rushed, billed = rushed_loaves(usual), billed_loaves(limited)
    assert all(rushed[dough][customer] == loaves for (dough, customer), loaves in billed.items())
    for before, increase in zip(usual["increases"], limited["increases"], strict=True):
        dough, customer = orders[before["order"]]["product"][0], before["customer"]
        if (dough, customer) in billed:
            assert increase == before, increase
        else:
            assert rushed[dough][customer] < MIN_LOAVES, increase
            assert increase == before | {"rushed": 0, "short": before["short"] + before["rushed"]}, increase


def audit_small_rushes(usual, limited, bakery):
    """A rush under the minimum is sold just if the customer would have had one alone."""
    billed = billed_loaves(limited)
    small = [(dough, customer) for dough, needs in rushed_loaves(usual).items()
             for customer, loaves in needs.items() if 0 < loaves < MIN_LOAVES]
    sold = [need for need in small if need in billed]
    refused = [need for need in small if need not in billed]
    for dough, customer in sold[:2] + refused[:2]:
        alone = revise(bakery, only=customer)
        assert any(rush["dough"] == dough for rush in alone["rushes"]) == ((dough, customer) in billed)

    if DOUGHS > 1:
        assert sold and refused


def main():
    usual = revise(doughs)
    for audit in audit_counts, audit_cuts, audit_waste, audit_rushes, audit_against_being_alone:
        audit(usual)

    # Doughs with different demand leave none of those audits with nothing to look at.
    if DOUGHS > 1:
        assert all(fates(usual)) and wasted_dough(usual) and len(usual["rushes"]) > 1, usual["loaves"]

    with_minimum = [dough | {"rush": dough["rush"] | {"min_loaves": MIN_LOAVES}} for dough in doughs]
    limited = revise(with_minimum)
    audit_minimum(usual, limited)
    audit_small_rushes(usual, limited, with_minimum)


main()
