import ./plans { Batch, Order }
import ./recipes { Dough }
import ./samples { batch, changes, dough, order, sample_doughs, stage }

// A line for each portion that loses loaves, such as "ann B1: 3 to bo, 2 wasted".
fn released(
  orders: [Order],
  batches: [Batch],
  at: Int,
  totals: [(Str, Int)],
  doughs: [Dough] = sample_doughs(),
) -> List<Text> {
  recipes = Recipes.new(doughs)
  plan = Plan { orders, batches }
  schedule = Schedule.new(recipes, plan)
  requests = Requests.new(schedule, changes(at, totals))
  demands = requests.demands(recipes, schedule)
  var lines = List<Text>(), no_spares = List<EarlierCut>()
  for each in release(recipes, plan, schedule, requests, demands, edit no_spares).releases {
    account = each.account
    var parts = account.redirections.map(to => "{to.loaves} to {to.order}")
    if account.loaves.wasted > 0 { parts.push("{account.loaves.wasted} wasted") }
    if account.loaves.never_started > 0 { parts.push("{account.loaves.never_started} unstarted") }
    owner = orders[requests.cuts[each.cut].booking].id
    if not parts.is_empty() { lines.push("{owner} {account.batch}: {parts.join(", ")}") }
  }

  lines
}

// Ann cuts 10 thin loaves from a batch that starts at minute 0, and Bo asks for 6 of a product.
fn one_cut(at: Int, product: Str, due: Int) -> Text {
  orders = [order("ann", "thin", 10), order("bo", product, 0, due)]
  released(orders, [batch("B1", 0, [("ann", 10)])], at, [("ann", 0), ("bo", 6)]).join("; ")
}

test one_cut {
  -1, "bloomer", 999  => "ann B1: 6 to bo, 4 unstarted"
  -1, "rye loaf", 999 => "ann B1: 10 unstarted"
  59, "bloomer", 999  => "ann B1: 6 to bo, 4 wasted"
  60, "bloomer", 999  => "ann B1: 10 wasted"
  149, "thick", 999   => "ann B1: 6 to bo, 4 wasted"
  150, "thick", 999   => "ann B1: 10 wasted"
  500, "thin", 500    => "ann B1: 6 to bo, 4 wasted"
  10, "bloomer", 240  => "ann B1: 6 to bo, 4 wasted"
  10, "bloomer", 239  => "ann B1: 10 wasted"
}

test "a cut comes out of the cheapest batches, unless someone takes the dearer ones" {
  orders = [order("ann", "thin", 30), order("bo", "thin", 0, due: 200)]
  batches = [
    batch("bagged", 0, [("ann", 10)]),
    batch("later", 300, [("ann", 10)]),
    batch("mixed", 190, [("ann", 10)]),
  ]
  expect released(orders, batches, 200, [("ann", 15)])
    == ["ann later: 10 unstarted", "ann mixed: 5 wasted"]
  expect released(orders, batches, 200, [("ann", 15), ("bo", 4)])
    == ["ann bagged: 4 to bo", "ann later: 10 unstarted", "ann mixed: 1 wasted"]
}

test "dough that can become anything is kept for the increase that nothing else suits" {
  orders = [
    order("ann", "thin", 5),
    order("bo", "thin", 5),
    order("cy", "thin", 0),
    order("di", "thick", 0),
  ]
  batches = [batch("B1", 0, [("ann", 5)]), batch("B2", 100, [("bo", 5)])]
  expect released(orders, batches, 155, [("bo", 0), ("ann", 0), ("cy", 5), ("di", 5)])
    == ["bo B2: 5 to di", "ann B1: 5 to cy"]
}

test "the dearest dough is saved first, and then that of the earlier cut" {
  orders = [
    order("ann", "thin", 5),
    order("bo", "thin", 5),
    order("cy", "thin", 5),
    order("di", "thin", 0),
  ]
  batches = [batch("B1", 100, [("ann", 5), ("bo", 5)]), batch("B2", 0, [("cy", 5)])]
  expect released(orders, batches, 130, [("bo", 0), ("ann", 0), ("cy", 0), ("di", 8)])
    == ["bo B1: 3 to di, 2 wasted", "ann B1: 5 wasted", "cy B2: 5 to di"]
}

test "a batch that hasn't started is cancelled before one that has, even if that has cost nothing" {
  free = [dough(stage("water", 60, 0, [stage("roll", 10, 0.10)]))]
  orders = [order("ann", "roll", 5), order("bo", "roll", 5), order("cy", "roll", 0)]
  batches = [batch("later", 30, [("ann", 5)]), batch("begun", 0, [("bo", 5)])]

  // Bo's cut is the later one, so it would be left untaken if only the costs were compared.
  expect released(orders, batches, 10, [("ann", 0), ("bo", 0), ("cy", 5)], free)
    == ["ann later: 5 unstarted", "bo begun: 5 to cy"]
}

test "of a cut's batches that have cost the same, the later one is cancelled first" {
  orders = [order("ann", "thin", 10)]
  early = batch("early", 0, [("ann", 5)])
  late = batch("late", 10, [("ann", 5)])
  batches = each([early, late], [late, early])
  expect released(orders, batches, 20, [("ann", 7)]) == ["ann late: 3 wasted"]
  expect released(orders, batches, -1, [("ann", 7)]) == ["ann late: 3 unstarted"]
}

test "an increase that can't be rushed is served first, and then the earlier one" {
  orders = [
    order("ann", "thin", 8),
    order("bo", "thin", 0),
    order("cy", "thin", 0),
    order("di", "thin", 0, due: 200),
  ]
  expect released(orders, [batch("B1", 0, [("ann", 8)])], 100, [
    ("cy", 5),
    ("bo", 5),
    ("di", 5),
    ("ann", 0),
  ]) == ["ann B1: 5 to di, 3 to cy"]
}
