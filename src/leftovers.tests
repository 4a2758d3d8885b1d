import ./changes { Requests }
import ./increases { settle }
import ./plans { Plan }
import ./revisions { revise }
import ./samples { batch, order, sample_doughs }

// What the check makes of a pairing that overlooks Bo's increase, when Ann cuts all of her order.
fn is_caught(at: Int, product: Str, due: Int) -> Bool {
  plan = Plan {
    orders: [order("ann", "thin", 10), order("bo", product, 0, due)],
    batches: [batch("B1", 20, [("ann", 5)]), batch("B2", 0, [("ann", 5)])],
  }

  recipes = Recipes.new(sample_doughs())
  schedule = Schedule.new(recipes, plan)
  requests = Requests.new(schedule, samples.changes(at, [("ann", 0), ("bo", 1)]))
  untaken = revise(sample_doughs(), plan, samples.changes(at, [("ann", 0)])).plan.spares[0].lots
  demands = requests.demands(recipes, schedule)
  overlooked = settle(recipes.doughs, demands, [], [], [0])
  suit_an_unfilled_increase(recipes, schedule, demands, untaken, overlooked)
}

test is_caught {
  100, "thick", 999   => true
  100, "thick", 170   => true
  100, "thick", 169   => false
  100, "bloomer", 999 => false
  -1, "thick", 999    => true
  -1, "rye loaf", 999 => false
}
