import ./earlier_cuts { carry }
import ./samples { batch, dough, minute, order, sample_recipes, stage }

// Ten of Ann's loaves, in a batch that starts at minute 0.
fn tins() -> Spare {
  Spare {
    batch: "B1",
    stage: "tin",
    spent_per_loaf: 0.25,
    can_become: ["thin", "thick"],
    until: minute(120),
    loaves: 10,
  }
}

// These are from an earlier batch.
fn bagged() -> Spare {
  Spare { ..tins(), batch: "B0", stage: "thin", can_become: ["thin"], until: none }
}

fn unstarted(can_become: List<Text> = ["thin", "thick", "bloomer"]) -> Spare {
  Spare { batch: "B1", spent_per_loaf: 0, can_become, until: minute(0), loaves: 10 }
}

fn of(order: Str, lots: [Spare]) -> Spares { Spares { order, lots } }

// What's still on offer once these are checked and carried. Di's order is for rye, and is made by
// these lines of the batch.
fn carried(spares: [Spares], at: Moment = minute(100), rye: Int = 0) -> List<Spares> {
  plan = Plan {
    orders: [order("ann", "thin", 0), order("di", "rye loaf", rye)],
    batches: [batch("B0", -60, []), batch("B1", 0, if rye > 0 { [("di", rye)] } else { [] })],
    spares,
  }

  recipes = sample_recipes()
  schedule = Schedule.new(recipes, plan)
  check(recipes, plan, schedule, at)
  carry(plan, schedule, at).map(cut => cut.rest())
}

test "spares lapse at the moment that their next stage would begin, and stay charged" {
  spares = [Spares { order: "ann", lots: [tins(), bagged()], spent_on_lapsed: 0.0001 }]
  expect carried(spares, minute(120) - 1us) == spares
  expect carried(spares, minute(each(120, 999_999)))
    == [Spares { order: "ann", lots: [bagged()], spent_on_lapsed: 2.5001 }]
}

test "spares that haven't started lapse when their batch does" {
  spares = [of("ann", [unstarted()])]
  expect carried(spares, minute(0) - 1us) == spares
  expect carried(spares, minute(0)) == [of("ann", [])]
}

test "spares name an order and a batch of the plan" {
  expect carried([of("bo", [tins()])]) fails Problem.unknown_order("bo")
  expect carried([of("ann", [Spare { ..tins(), batch: "B2" }])]) fails Problem.unknown_batch("B2")
}

test "spares are of the same dough as their order, their batch and its other spares" {
  expect carried([of("di", [tins()])]) fails Problem.unfit_spares("di", "B1")
  expect carried([of("ann", [tins()])], rye: 1) fails Problem.unfit_spares("ann", "B1")

  rye = of("di", [unstarted(["rye loaf"])])
  expect carried([rye], minute(-1), rye: each(0, 1)) == [rye]
  expect carried([of("ann", [tins()]), rye]) fails Problem.unfit_spares("di", "B1")
}

test "spares that disagree with the tree are refused, even if they've lapsed" {
  spare = each(
    Spare { ..tins(), can_become: [] },
    Spare { ..tins(), can_become: ["thick"] },
    Spare { ..tins(), can_become: ["thin", "thick", "thin"] },
    unstarted(["thin", "thick"]),
    Spare { ..tins(), can_become: ["thin", "bloomer"] },
    Spare { ..tins(), can_become: ["thin", "rye loaf"] },
    Spare { ..tins(), can_become: ["thin", "tin"] },
    Spare { ..tins(), stage: "baked" },
    Spare { ..tins(), stage: none },
    Spare { ..tins(), until: minute(119) },
    Spare { ..tins(), until: minute(150) },
    Spare { ..tins(), until: none },
    Spare { ..bagged(), can_become: ["thin", "thick"] },
    Spare { ..bagged(), until: minute(100) },
    Spare { ..unstarted(), spent_per_loaf: 0.20 },
  )
  at = minute(each(100, 999))
  expect carried([of("ann", [spare])], at) fails Problem.unfit_spares("ann", spare.batch)
}

test "spares are refused until the moment that their stage begins" {
  (spare, begins) = each((tins(), minute(60)), (bagged(), minute(90)))
  spares = [of("ann", [spare])]
  expect carried(spares, begins) == spares
  expect carried(spares, begins - 1us) fails Problem.unfit_spares("ann", spare.batch)
}

test "spares can't be moved to another branch whose stage has the same name and times" {
  twins = ["a", "b"].map(name => stage("baked", 10, 0, [stage(name, 10, 0)]))
  recipes = Recipes.new([dough(stage("white", 10, 0, twins))])
  spare = Spare { ..tins(), stage: "baked", can_become: ["a"], until: minute(20) }
  expect fits(spare, recipes, recipes.products[0], minute(0), minute(15))
  expect not fits(
    Spare { ..spare, can_become: ["b"] },
    recipes,
    recipes.products[0],
    minute(0),
    minute(15),
  )
}

// Otherwise a plan could be accepted, and then its revised plan refused.
test "which branch spares are on doesn't change as time passes" {
  sooner = stage("baked", 20, 0, [stage("a", 10, 0)])
  later = stage("rested", 10, 0, [stage("baked", 10, 0, [stage("b", 10, 0)])])
  recipes = Recipes.new([dough(stage("white", 10, 0, [sooner, later]))])
  spare = Spare { ..tins(), stage: "baked", can_become: ["a"], until: minute(30) }
  ordered = recipes.products[each(0, 1)]
  expect fits(spare, recipes, ordered, minute(0), minute(15))
    == fits(spare, recipes, ordered, minute(0), minute(each(25, 99)))
}

test "spares whose cost can't be added up are refused" {
  many = Spare { ..tins(), loaves: Int.max_value() / 2500 }
  lots = [many, each(tins(), Spare { ..many, spent_per_loaf: 1 })]
  expect carried([of("ann", lots)]) fails Problem.too_much_money
}

test "more spares than can be counted are refused" {
  many = Spare { ..unstarted(), loaves: Int.max_value() }
  expect carried([of("ann", [many]), of("ann", [tins()])]) fails Problem.too_many_loaves
}

test "of two cuts whose spares are refused, the earlier one's problem is reported" {
  too_dear = of("ann", [Spare { ..tins(), loaves: Int.max_value() / 2 }])
  unfit = of("ann", [Spare { ..tins(), stage: "baked" }])
  expect carried([too_dear, unfit]) fails Problem.too_much_money
  expect carried([unfit, too_dear]) fails Problem.unfit_spares("ann", "B1")
}
