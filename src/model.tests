// Compares the library with a slow model on small random bakeries. The model shares no logic with
// the library: it walks the tree as given, and tries every fate for every loaf.
import random
import ./changes { Change, Changes }
import ./late_bread { Revision }
import ./plans { Batch, Line, Order, Plan }
import ./recipes { Dough, RushTerms, Stage }
import ./samples { minute }
import ./units { Amount, ExactAmount }

// Every order has a change, at the same position, though it may leave the total as it is.
data Night { doughs: List<Dough>, plan: Plan, changes: Changes }

// Times are multiples of ten minutes and costs are few, so that ties are common.
fn random_stage(edit rng: random.Rng, name: Str, depth: Int) -> Stage {
  var next = List<Stage>()
  if depth > 0 {
    for branch in 0..rng.below(3) {
      next.push(random_stage(edit rng, "{name}{branch}", depth - 1))
    }
  }

  Stage {
    name,
    minutes: 10 * rng.below(3),
    cost_per_loaf: ExactAmount.units(1234 * rng.below(3)),
    next,
  }
}

fn random_night(seed: u64) -> Night {
  var rng = random.new(seed)
  var doughs = List<Dough>()
  var orders = List<Order>()
  var batches = List<Batch>()
  for name in ["w", "r"] {
    rush = RushTerms { batch_size: 1 + rng.below(4), fee: Amount.units(rng.below(1000)) }
    doughs.push(Dough { first_stage: random_stage(edit rng, name, 3), rush })
  }

  for number in 0..6 {
    var stage = copy doughs[rng.below(5) / 4].first_stage
    while rng.choice(stage.next) is some(next) { stage = next }
    due = minute(50 + 10 * rng.below(6))
    orders.push(Order {
      id: "{number}",
      customer: "c{rng.below(3)}",
      product: stage.name,
      loaves: 0,
      due,
    })
  }

  for number in 0..4 {
    dough = doughs[rng.below(5) / 4].first_stage
    var batch = Batch { id: "B{number}", start: minute(10 * rng.below(6)), lines: [] }
    for edit order in orders {
      if makes(dough, order.product)
          and is_in_time(doughs, batch.start, order)
          and rng.below(2) == 0 {
        loaves = 1 + rng.below(2)
        batch.lines.push(Line { order: order.id, loaves })
        order.loaves += loaves
      }
    }

    batches.push(batch)
  }

  rng.shuffle(edit orders)
  totals = orders.map(order => Change { order: order.id, loaves: rng.below(order.loaves + 3) })
  Night {
    doughs,
    plan: Plan { orders, batches },
    changes: Changes { at: minute(10 * rng.below(6)), orders: totals },
  }
}

fn makes(stage: Stage, product: Str) -> Bool {
  if stage.next.is_empty() {
    stage.name == product
  } else {
    stage.next.any(next => makes(next, product))
  }
}

// The stages from the dough down to the product.
fn stages_of(doughs: [Dough], product: Str) -> List<Stage> {
  var stages = List<Stage>(), choices = doughs.map(dough => dough.first_stage)
  while choices.first_where(stage => makes(stage, product)) is some(stage) {
    stages.push(stage)
    choices = stage.next
  }

  stages
}

fn is_in_time(doughs: [Dough], start: Moment, order: Order) -> Bool {
  start + stages_of(doughs, order.product).sum(stage => stage.minutes) * 1m <= order.due
}

// What has been done by now to dough for a product, in a batch that starts at `start`.
fn Night.begun(self, product: Str, start: Moment) -> List<Stage> {
  var begun = List<Stage>(), clock = start
  for stage in stages_of(@doughs, product) {
    if clock <= @changes.at { begun.push(stage) }
    clock += stage.minutes * 1m
  }

  begun
}

fn Night.can_become(self, product: Str, start: Moment, other: Str) -> Bool {
  makes(@begun(product, start).last() else stages_of(@doughs, product)[0], other)
}

// In hundredths of a cent.
fn Night.spent(self, product: Str, start: Moment) -> Int {
  @begun(product, start).sum(stage => stage.cost_per_loaf.units)
}

fn Night.position(self, id: Str) -> Size {
  @plan.orders.find_where(order => order.id == id) else panic("no order {id}")
}

fn Night.difference(self, order: Size) -> Int {
  @changes.orders[order].loaves - @plan.orders[order].loaves
}

// A loaf of an order that has been cut, and the increases that it would suit.
data Loaf { order: Size, spent: Int, suits: List<Size> }

fn Night.loaves_of_cut_orders(self) -> List<Loaf> {
  var loaves = List<Loaf>()
  for batch in @plan.batches {
    for line in batch.lines {
      order = @position(line.order)
      if @difference(order) >= 0 { continue }
      product = @plan.orders[order].product
      var suits = List<Size>()
      for other, taker in @plan.orders {
        if @difference(other) > 0
            and @can_become(product, batch.start, taker.product)
            and is_in_time(@doughs, batch.start, taker) {
          suits.push(other)
        }
      }

      loaves.grow_by(line.loaves, Loaf { order, spent: @spent(product, batch.start), suits })
    }
  }

  loaves
}

// The least waste for each way that the loaves can leave the orders' differences. Each loaf is
// kept, cancelled, or given to an increase that it suits.
fn Night.all_endings(self) -> Map<List<Int>, Int> {
  var endings = Map.of_pairs([(List.filled_by(@plan.orders.size, order => @difference(order)), 0)])
  for loaf in @loaves_of_cut_orders() {
    var next = copy endings
    for left, waste in endings {
      if left[loaf.order] == 0 { continue }
      var released = copy left
      released[loaf.order] += 1
      keep_least(edit next, released, waste + loaf.spent)
      for taker in loaf.suits {
        var taken = copy released
        taken[taker] -= 1
        if taken[taker] >= 0 { keep_least(edit next, taken, waste) }
      }
    }

    endings = next
  }

  endings.retain((left, _) => left.all(difference => difference >= 0))
  endings
}

fn keep_least(edit endings: Map<List<Int>, Int>, left: List<Int>, waste: Int) {
  endings[left] = min(waste, endings.get(left) else waste)
}

fn expect_the_best_pairing(night: Night, revision: Revision) {
  short = revision.increases.sum(each => each.short)
  unfilled = short + revision.increases.sum(each => each.rushed)
  waste = revision.cancellations.sum(cut => {
    cut.accounts.sum(account => account.loaves.wasted * account.spent_per_loaf.units)
  })

  var is_possible = false
  for left, other_waste in night.all_endings() {
    var other_short = 0
    for at, order in night.plan.orders {
      if not is_in_time(night.doughs, night.changes.at, order) { other_short += left[at] }
    }

    expect short <= other_short and unfilled <= left.sum() and waste <= other_waste
    if (short, unfilled, waste) == (other_short, left.sum(), other_waste) { is_possible = true }
  }

  expect is_possible
}

fn expect_fair_cancellations(night: Night, revision: Revision) {
  for cut in revision.cancellations {
    order = night.position(cut.order)
    product = night.plan.orders[order].product
    expect cut.loaves.delivered == night.changes.orders[order].loaves

    var waste = 0
    for account in cut.accounts {
      batch =
        night.plan.batches.first_where(each => each.id == account.batch) else panic("no batch")
      waste += account.loaves.wasted * night.spent(product, batch.start)
      expect account.stage == night.begun(product, batch.start).last()?.name
      for to in account.redirections {
        taker = night.plan.orders[night.position(to.order)]
        expect night.can_become(product, batch.start, taker.product)
        expect is_in_time(night.doughs, batch.start, taker)
      }
    }

    // Other customers can only lower the bill for a cut.
    costs = night.loaves_of_cut_orders().filter(loaf => loaf.order == order).map(loaf => loaf.spent)
    expect waste <= costs.sorted()[..-night.difference(order)].sum()
    expect cut.charge.units == waste / 100
  }
}

fn expect_every_order_met(night: Night, revision: Revision) {
  lines = revision.plan.batches.flat_map(batch => batch.lines)
  for at, order in night.plan.orders {
    short = revision.increases.first_where(each => each.order == order.id)?.short else 0
    loaves = night.changes.orders[at].loaves - short
    expect revision.plan.orders[at] == Order { ..order, loaves }
    expect lines.filter(line => line.order == order.id).sum(line => line.loaves) == loaves
    expect revision.cancellations.any(cut => cut.order == order.id) == (night.difference(at) < 0)
  }

  // A planned batch never grows, and keeps all that it makes for an order that wasn't cut.
  for batch in night.plan.batches {
    after = revision.plan.batches.filter(each => each.id == batch.id).flat_map(each => each.lines)
    expect after.sum(line => line.loaves) <= batch.lines.sum(line => line.loaves)
    for line in batch.lines {
      if night.difference(night.position(line.order)) >= 0 {
        expect after.any(each => each.order == line.order and each.loaves >= line.loaves)
      }
    }
  }
}

// Splits cents by weight. Each odd cent goes to the first of those who are furthest below their
// exact part.
fn split(cents: Int, weights: [Int]) -> List<Int> {
  var shares = weights.map(weight => cents * weight / weights.sum())
  while shares.sum() < cents {
    owed = List.filled_by(shares.size, at => cents * weights[at] - shares[at] * weights.sum())
    shares[owed.find_where(each => each == owed.max()) else panic("someone pays")] += 1
  }

  shares
}

fn expect_rushes_billed(night: Night, revision: Revision) {
  var rushes = revision.rushes[..]
  for dough in night.doughs {
    rushed = revision.increases.filter(each => {
      each.rushed > 0
        and makes(dough.first_stage, night.plan.orders[night.position(each.order)].product)
    })

    if rushed.is_empty() { continue }
    rush = rushes[0]
    rushes = rushes[1..]
    batches = rushed.sum(each => each.rushed).ceil_div(dough.rush.batch_size)
    expect rush.dough == dough.first_stage.name and rush.terms == dough.rush
    expect rush.batches == batches

    var customers = List<Text>()
    for each in rushed { customers.push_unique(each.customer) }
    loaves = customers.map(customer => {
      rushed.filter(each => each.customer == customer).sum(each => each.rushed)
    })

    alone = loaves.map(count => count.ceil_div(dough.rush.batch_size))
    expect rush.charges.map(each => each.customer) == customers
    expect rush.charges.map(each => Int(each.loaves)) == loaves
    expect rush.charges.map(each => each.charge.units)
      == split(dough.rush.fee.units * batches, alone)
  }

  expect rushes.is_empty()
}

test "a revision is fair, and as good as the best that the model can find" (seed: u64) {
  for variation in 0..10 {
    night = random_night(seed *% 10 +% u64(variation))
    revision = late_bread.revise(night.doughs, night.plan, night.changes)
    expect_the_best_pairing(night, revision)
    expect_fair_cancellations(night, revision)
    expect_every_order_met(night, revision)
    expect_rushes_billed(night, revision)
  }
}

test "the random nights often reach each fate" {
  revisions = List.filled_by(200, seed => {
    night = random_night(u64(seed))
    late_bread.revise(night.doughs, night.plan, night.changes)
  })

  expect revisions.count(each => each.loaves.redirected > 0) >= 40
  expect revisions.count(each => each.loaves.wasted > 0) >= 40
  expect revisions.count(each => each.loaves.never_started > 0) >= 20
  expect revisions.count(each => not each.rushes.is_empty()) >= 40
  expect revisions.count(each => each.increases.any(increase => increase.short > 0)) >= 10
}
