import ./mornings { morning_with_bo }
import ./recipes { RushTerms }
import ./samples { batch, changes, minute, order, sample_doughs, stage }
import ./spares { Spare }

fn night() -> Plan {
  Plan {
    orders: [
      order("ann", "thin", 300),
      order("bo", "thick", 50),
      order("cy/north", "bloomer", 0),
      order("cy/south", "bloomer", 0),
      order("di", "rye loaf", 20, due: 250),
      order("ed", "bloomer", 0),
    ],
    batches: [
      batch("W1", 0, [("ann", 200), ("bo", 50)]),
      batch("R1", 0, [("di", 20)]),
      batch("W2", 400, [("ann", 100)]),
    ],
  }
}

fn revised(plan: Plan, at: Int, totals: [(Str, Int)]) -> Revision {
  revise(sample_doughs(), plan, changes(at, totals))
}

test "with no changes, everything is delivered" {
  expect revised(night(), 100, []) == Revision {
    cancellations: [],
    credits: [],
    increases: [],
    rushes: [],
    loaves: Tally.all_delivered(370),
    spare_loaves: spare_counts.tally([], Tally.all_delivered(0)),
    plan: Plan { ..night(), revised_at: minute(100) },
  }
}

test "a cut is partly redirected, partly never started and partly wasted" {
  revision = revised(night(), 100, [("ann", 120), ("bo", 80)])
  loaves = revision.loaves
  expect (loaves.planned, loaves.delivered, loaves.redirected, loaves.wasted, loaves.never_started)
    == (370, 190, 30, 50, 100)
  expect revision.cancellations.map(each => each.charge) == [12.50]
  expect revision.rushes.is_empty()
  expect revision.plan.orders.map(each => each.loaves) == [120, 80, 0, 0, 20, 0]
  expect revision.plan.batches == [
    batch("W1", 0, [("ann", 120), ("bo", 80)]),
    batch("R1", 0, [("di", 20)]),
    batch("W2", 400, []),
  ]
}

fn counts(tally: SpareTally) -> (Int, Int, Int, Int, Int) {
  (tally.carried, tally.new, tally.taken, tally.lapsed, tally.on_offer)
}

test "a cut's wasted and never started loaves stay on offer, each until its next stage" {
  first = revised(night(), 100, [("ann", 120), ("bo", 80)])
  tins = Spare {
    batch: "W1",
    stage: "tin",
    spent_per_loaf: 0.25,
    can_become: ["thin", "thick"],
    until: minute(120),
    loaves: 50,
  }

  unstarted = Spare {
    batch: "W2",
    spent_per_loaf: 0,
    can_become: ["thin", "thick", "bloomer"],
    until: minute(400),
    loaves: 100,
  }

  expect first.plan.spares == [Spares { order: "ann", lots: [tins, unstarted] }]
  expect counts(first.spare_loaves) == (0, 150, 0, 0, 150)

  second = revised(first.plan, 150, [("ann", 113)])
  bagged = Spare {
    batch: "W1",
    stage: "thin",
    spent_per_loaf: 0.50,
    can_become: ["thin"],
    loaves: 7,
  }

  expect second.plan.spares == [
    Spares { order: "ann", lots: [unstarted], spent_on_lapsed: 12.50 },
    Spares { order: "ann", lots: [bagged] },
  ]
  expect counts(second.spare_loaves) == (150, 7, 0, 50, 107)
  expect second.loaves.planned == 220
}

test "customers share a rush batch, and each pays once for all of their orders" {
  revision = revised(night(), 100, [("cy/north", 10), ("ed", 20), ("cy/south", 30)])
  [rush] = revision.rushes else panic("one dough is rushed")
  expect rush.dough == "white" and rush.batches == 1
  expect rush.charges.map(each => "{each.customer} {each.loaves} {each.charge}")
    == ["cy 40 15.00", "ed 20 15.00"]
  expect revision.plan.batches.last()
    == batch("rush-1", 100, [("cy/north", 10), ("ed", 20), ("cy/south", 30)])
}

fn rush_bills(revision: Revision) -> List<Text> {
  revision.rushes.map(rush => {
    "{rush.batches} {rush.dough}: {rush.charges.map(each => "{each.customer} {each.charge}").join(", ")}"
  })
}

test "each dough is rushed at its own fee and batch size" {
  expect rush_bills(revised(night(), 10, [("di", 70)])) == ["2 rye: di 90.00"]

  both = revised(night(), 10, [("di", 70), ("ed", 50)])
  expect rush_bills(both) == ["1 white: ed 30.00", "2 rye: di 90.00"]
  expect both.plan.batches[3..]
    == [batch("rush-1", 10, [("ed", 50)]), batch("rush-2", 10, [("di", 50)])]
}

test "the odd cents of a shared fee go to the largest remainders, and then to whoever asked first" {
  doughs = [Dough { ..sample_doughs()[0], rush: RushTerms { batch_size: 100, fee: 0.05 } }]
  plan = Plan { orders: ["ann/1", "ann/2", "bo"].map(id => order(id, "thin", 0)), batches: [] }
  expect rush_bills(revise(doughs, plan, changes(0, [("bo", 1), ("ann/1", 1)])))
    == ["1 white: bo 0.03, ann 0.02"]
  expect rush_bills(revise(doughs, plan, changes(0, [("ann/2", 1), ("bo", 1), ("ann/1", 1)])))
    == ["1 white: ann 0.03, bo 0.02"]
  expect rush_bills(revise(doughs, plan, changes(0, [("bo", 1), ("ann/1", 101)])))
    == ["2 white: bo 0.03, ann 0.07"]
}

test "an increase that's too late to rush is short, and costs nothing" {
  expect revised(night(), 50, [("di", 25)]).plan.orders[4].loaves == 25

  revision = revised(night(), 51, [("di", 25)])
  [only] = revision.increases else panic("one order goes up")
  expect (only.order, only.customer) == ("di", "di")
  expect (only.extra, only.redirected, only.rushed, only.short) == (5, 0, 0, 5)
  expect revision.rushes.is_empty() and revision.plan == Plan { ..night(), revised_at: minute(51) }
}

test "a customer can take their own dough" {
  plan = revised(night(), 0, [("cy/north", 10)]).plan
  revision = revised(plan, 100, [("cy/north", 0), ("cy/south", 10)])
  expect revision.cancellations[0].charge == 0 and revision.rushes.is_empty()
}

// What becomes of the loaves that are cut, and who pays, when Ann has a second order to move hers
// to.
fn fates(w1: Str, at: Str, totals: [(Str, Int)]) -> List<Text> {
  var day = morning_with_bo(w1)
  day.add_order("A2", "Ann", "white medium")
  revision = day.revision(at, totals)
  cuts = revision.cancellations.map(cut => {
    var fates = cut.accounts[0].redirections.map(to => "{to.loaves} to {to.order}")
    if cut.loaves.wasted > 0 { fates.push("{cut.loaves.wasted} wasted") }
    if cut.loaves.never_started > 0 { fates.push("{cut.loaves.never_started} unstarted") }
    "{cut.order}: {fates.join(", ")}, for {cut.charge}"
  })

  shortfalls = revision.increases.filter(each => each.short > 0)
  cuts + rush_bills(revision) + shortfalls.map(each => "{each.order}: {each.short} short")
}

test "moving loaves between my orders is free, though someone else cut the same bread first" {
  expect fates("01:00", "06:00", [("B1", 0), ("A1", 0), ("A2", 100)])
    == ["B1: 100 wasted, for 41.55", "A1: 100 to A2, for 0.00"]
  expect fates("01:00", "06:00", [("B1", 0), ("A1", 0), ("A2", 150)])
    == ["B1: 50 to A2, 50 wasted, for 20.77", "A1: 100 to A2, for 0.00"]
}

test "moving loaves between my orders is free, though dearer ones are then binned" {
  expect fates("05:30", "06:00", [("B1", 0), ("A1", 0), ("A2", 100)])
    == ["B1: 100 wasted, for 41.55", "A1: 100 to A2, for 0.00"]
}

test "my increase gets someone else's loaves if mine are taken too, or never started" {
  expect fates("05:30", "06:00", [("B1", 0), ("A1", 0), ("A2", 100), ("C1", 100)])
    == ["B1: 100 to A2, for 0.00", "A1: 100 to C1, for 0.00"]
  expect fates("07:00", "06:00", [("B1", 0), ("A1", 0), ("A2", 100)])
    == ["B1: 100 to A2, for 0.00", "A1: 100 unstarted, for 0.00"]
}

test "I keep the loaves that I move, though someone else asked for more first" {
  totals = [("B1", 200), ("A1", 0), ("A2", 100)]
  expect fates("01:00", "06:00", totals) == ["A1: 100 to A2, for 0.00", "1 white: Bo 85.00"]
  expect fates("01:00", "09:00", totals) == ["A1: 100 to A2, for 0.00", "B1: 100 short"]
}

test "later changes are priced against the revised plan" {
  first = revised(night(), 100, [("ann", 120), ("bo", 80), ("ed", 5)])
  expect first.plan.batches.map(each => each.id) == ["W1", "R1", "W2"]

  // The 30 loaves that were redirected to Bo have since been bagged as thick ones. Ann's
  // 50 spares in tins have lapsed, and the 95 that weren't started are still on offer.
  second = revised(first.plan, 150, [("bo", 50), ("ann", 225)])
  expect second.cancellations[0].charge == 15.60
  expect second.increases[0].redirected == 95 and second.increases[0].rushed == 10

  third = revised(second.plan, 160, [("ed", 6)])
  expect third.plan.batches.map(each => each.id) == ["W1", "R1", "W2", "rush-1", "rush-2"]
}

test "a revised plan takes changes from its own moment on, to the microsecond" {
  plan = revised(night(), 100, []).plan
  expect revised(plan, 100, [("bo", 0)]).plan.revised_at == minute(100)
  expect revise(sample_doughs(), plan, Changes {
    at: minute(100) - 1us,
    orders: [],
  }) fails Problem.backdated(minute(100) - 1us, minute(100))
}

test "a batch with no lines stays in the plan just while it has spares" {
  spare = Spare {
    batch: "W1",
    spent_per_loaf: 0,
    can_become: ["thin", "thick", "bloomer"],
    until: minute(50),
    loaves: 5,
  }

  plan = Plan {
    orders: [order("ann", "thin", 0)],
    batches: [batch("W1", 50, [])],
    spares: [Spares { order: "ann", lots: [spare] }],
  }

  expect revised(plan, 49, []).plan == Plan { ..plan, revised_at: minute(49) }
  expect revised(plan, 50, []).plan
    == Plan { orders: plan.orders, batches: [], revised_at: minute(50) }
}

test "a rush batch gets the first id that's free" {
  plan = Plan {
    orders: [order("ann", "thin", 3), order("bo", "rye loaf", 0)],
    batches: ["rush-2", "rush-1", "rush-4"].map(id => batch(id, each(0, 10, 20), [("ann", 1)])),
  }

  expect revised(plan, 10, [("bo", 1), ("ann", 4)]).plan.batches[3..]
    == [batch("rush-3", 10, [("ann", 1)]), batch("rush-5", 10, [("bo", 1)])]
}

test "the most extreme numbers are priced or refused, and never overflow" {
  most = Int.max_value()
  shaped = [stage("a", each(0, most), 0), stage("b", 0, each(0, 900_000_000_000_000))]
  rush = RushTerms { batch_size: each(1, most), fee: each(0, 90_000_000_000_000_000) }
  doughs = [Dough { first_stage: stage("white", 10, 0, shaped), rush }]
  loaves = each(1, most / 2, most)
  plan = Plan {
    orders: [order("ann", "b", loaves), order("bo", "a", 0), order("cy", "a", 0)],
    batches: [batch("B1", 0, [("ann", loaves)])],
  }

  asked = changes(each(5, 10), [("ann", 0), ("bo", each(1, most / 2, most - 2)), ("cy", 1)])
  revision = revise(doughs, plan, asked) catch problem {
    expect problem is :too_many_loaves | :too_much_money
    return
  }

  expect revision.loaves.redirected + revision.loaves.wasted == loaves

  later = revise(doughs, revision.plan, changes(each(10, 15), [
    ("ann", each(1, most / 2)),
  ])) catch problem {
    expect problem is :too_many_loaves | :too_much_money
    return
  }

  expect later.spare_loaves.carried == revision.loaves.wasted
}
