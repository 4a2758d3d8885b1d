// Small random bakeries and their changes, and edits that someone might make to them by hand.
import random
import ../changes { Change, Changes }
import ../plans { Batch, Line, Order, Plan }
import ../recipes { Dough, RushTerms, Stage }
import ../samples { minute }
import ../units { Amount, ExactAmount }
import ./nights { Night, is_in_time, makes, products_of, stages_of }

// Times are multiples of ten minutes and costs are few, so that ties are common.
fn random_stage(edit rng: random.Rng, name: Str, depth: Int) -> Stage {
  var next = List<Stage>()
  if depth > 0 {
    for branch in 0..rng.below(3) {
      next.push(random_stage(edit rng, "{name}{branch}", depth - 1))
    }
  }

  Stage {
    // Only doughs and products need names of their own.
    name: if name.size == 1 or next.is_empty() { name } else { ["shaped", "baked"][rng.below(2)] },
    minutes: 10 * rng.below(3),
    cost_per_loaf: ExactAmount.units(1234 * rng.below(3)),
    next,
  }
}

pub fn random_night(seed: u64, order_count: Int = 6, has_minimums: Bool = false) -> Night {
  var rng = random.new(seed)
  var doughs = List<Dough>()
  var orders = List<Order>()
  var batches = List<Batch>()
  for name in ["w", "r"] {
    rush = RushTerms { batch_size: 1 + rng.below(4), fee: Amount.units(rng.below(1000)) }
    doughs.push(Dough { first_stage: random_stage(edit rng, name, 3), rush })
  }

  for number in 0..order_count {
    var stage = copy doughs[rng.below(5) / 4].first_stage
    while rng.choice(stage.next) is some(next) { stage = next }
    due = minute(50 + 10 * rng.below(6))
    orders.push(Order {
      id: "{number}",
      customer: "c{rng.below(3)}",
      product: stage.name,
      loaves: 0,
      due,
    })
  }

  for number in 0..4 {
    dough = doughs[rng.below(5) / 4].first_stage
    var batch = Batch { id: "B{number}", start: minute(10 * rng.below(6)), lines: [] }
    for edit order in orders {
      if makes(dough, order.product)
          and is_in_time(doughs, batch.start, order)
          and rng.below(2) == 0 {
        // Now and then an order has a second line in a batch, which may be for no loaves.
        var lines: List<Int> = [1 + rng.below(2)]
        if rng.below(8) == 0 { lines.push(rng.below(2)) }
        for loaves in lines { batch.lines.push(Line { order: order.id, loaves }) }
        order.loaves += lines.sum()
      }
    }

    batches.push(batch)
  }

  rng.shuffle(edit orders)

  totals = random_totals(edit rng, orders)
  changes = Changes { at: minute(10 * rng.below(6)), orders: totals }
  if has_minimums {
    for edit dough in doughs {
      dough.rush.min_loaves = [0, 1, 2, 2, 2, 3, 3, 5][rng.below(8)]
    }
  }

  Night { doughs, plan: Plan { orders, batches }, changes }
}

// Most orders are changed once, but some aren't changed and some are changed twice.
fn random_totals(edit rng: random.Rng, orders: [Order]) -> List<Change> {
  var totals = List<Change>()
  for order in orders {
    for _ in 0..[0, 1, 1, 1, 1, 1, 2, 2][rng.below(8)] {
      totals.push(Change { order: order.id, loaves: rng.below(order.loaves + 3) })
    }
  }

  rng.shuffle(edit totals)
  totals
}

// A night's four sets of changes, each against the revised plan of the one before.
pub fn random_calls(seed: u64, order_count: Int = 6, has_minimums: Bool = false) -> List<Night> {
  var rng = random.new(~seed), calls = List<Night>()
  var night = random_night(seed, order_count, has_minimums)
  for _ in 0..4 {
    calls.push(night)
    revision = night.revised()
    at = night.changes.at + [0, 0, 5, 10, 10, 20][rng.below(6)] * 1m
    orders = random_totals(edit rng, revision.plan.orders.filter(order => order.due >= at))
    night = Night {
      doughs: night.doughs,
      plan: revision.plan,
      changes: Changes { at, orders },
      past: night.past_after(revision),
    }
  }

  calls
}

// Puts a new product after one of the stages that already have some.
fn add_product(edit rng: random.Rng, edit stage: Stage) {
  if stage.next.is_empty() { return }
  way = rng.below(stage.next.size)
  if stage.next[way].next.is_empty() or rng.below(3) == 0 {
    stage.next.insert(way, Stage { name: "new", minutes: 10, cost_per_loaf: 0 })
  } else {
    add_product(edit rng, edit stage.next[way])
  }
}

// The night after someone adds a product, or rewrites one spare's list.
pub fn with_choices_edited(night: Night, edit rng: random.Rng) -> Night {
  var edited = copy night
  edit lots = edited.plan.spares[rng.below(night.plan.spares.size)].lots
  edit listed = lots[rng.below(lots.size)].can_become
  products = night.doughs.flat_map(dough => products_of(dough.first_stage))
  other = products[rng.below(products.size)]
  stages = stages_of(night.doughs, other)
  match rng.below(6) {
    0 => _ = listed.remove(rng.below(listed.size))
    1 => listed.push(other)
    2 => listed[rng.below(listed.size)] = other
    3 => listed = products_of(stages[rng.below(stages.size)])
    4 => rng.shuffle(edit listed)
    else => add_product(edit rng, edit edited.doughs[0].first_stage)
  }

  edited
}

// The night after someone moves a batch with its spares' times, or changes the plan's own time.
pub fn with_times_edited(night: Night, edit rng: random.Rng) -> Night {
  var edited = copy night
  moved = night.plan.spares[rng.below(night.plan.spares.size)].lots[0].batch
  delay = [-10m, 0m, 1us, 10m, 20m][rng.below(5)]
  for edit batch in edited.plan.batches {
    if batch.id == moved { batch.start += delay }
  }

  for edit cut in edited.plan.spares {
    for edit spare in cut.lots {
      if spare.batch == moved { spare.until = spare.until.map(until => until + delay) }
    }
  }

  // This keeps the batch in time for its orders.
  for edit order in edited.plan.orders { order.due += 20m }
  match rng.below(3) {
    0 => edited.plan.revised_at = none
    1 => edited.plan.revised_at = night.plan.revised_at.map(at => at - 10m)
    else => {}
  }

  edited
}
