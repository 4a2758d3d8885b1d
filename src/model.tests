// Compares the library with a slow model on small random bakeries. The model shares no logic with
// the library: it walks the tree as given, and tries every fate for every loaf. It keeps its own
// record of earlier cuts, and never goes by the plan's spares.
import random
import ./accounts { Tally }
import ./changes { Change, Changes }
import ./plans { Batch, Line, Order, Plan }
import ./problems { Problem }
import ./recipes { Dough, RushTerms, Stage }
import ./revisions { Revision, revise }
import ./samples { minute }
import ./units { Amount, ExactAmount }

data Night { doughs: List<Dough>, plan: Plan, changes: Changes, past: List<PastCut> = [] }

// A cut from an earlier set. `owed` is its charge less its credits, in cents.
data PastCut { order: Size, at: Moment, owed: Int, untaken: List<Untaken> }

// A loaf that was cut, and that nobody has taken. It's kept here even if it has lapsed.
data Untaken { batch: Text, start: Moment }

// Times are multiples of ten minutes and costs are few, so that ties are common.
fn random_stage(edit rng: random.Rng, name: Str, depth: Int) -> Stage {
  var next = List<Stage>()
  if depth > 0 {
    for branch in 0..rng.below(3) {
      next.push(random_stage(edit rng, "{name}{branch}", depth - 1))
    }
  }

  Stage {
    // Only doughs and products need names of their own.
    name: if name.size == 1 or next.is_empty() { name } else { ["shaped", "baked"][rng.below(2)] },
    minutes: 10 * rng.below(3),
    cost_per_loaf: ExactAmount.units(1234 * rng.below(3)),
    next,
  }
}

fn random_night(seed: u64, order_count: Int = 6, has_minimums: Bool = false) -> Night {
  var rng = random.new(seed)
  var doughs = List<Dough>()
  var orders = List<Order>()
  var batches = List<Batch>()
  for name in ["w", "r"] {
    rush = RushTerms { batch_size: 1 + rng.below(4), fee: Amount.units(rng.below(1000)) }
    doughs.push(Dough { first_stage: random_stage(edit rng, name, 3), rush })
  }

  for number in 0..order_count {
    var stage = copy doughs[rng.below(5) / 4].first_stage
    while rng.choice(stage.next) is some(next) { stage = next }
    due = minute(50 + 10 * rng.below(6))
    orders.push(Order {
      id: "{number}",
      customer: "c{rng.below(3)}",
      product: stage.name,
      loaves: 0,
      due,
    })
  }

  for number in 0..4 {
    dough = doughs[rng.below(5) / 4].first_stage
    var batch = Batch { id: "B{number}", start: minute(10 * rng.below(6)), lines: [] }
    for edit order in orders {
      if makes(dough, order.product)
          and is_in_time(doughs, batch.start, order)
          and rng.below(2) == 0 {
        // Now and then an order has a second line in a batch, which may be for no loaves.
        var lines: List<Int> = [1 + rng.below(2)]
        if rng.below(8) == 0 { lines.push(rng.below(2)) }
        for loaves in lines { batch.lines.push(Line { order: order.id, loaves }) }
        order.loaves += lines.sum()
      }
    }

    batches.push(batch)
  }

  rng.shuffle(edit orders)

  totals = random_totals(edit rng, orders)
  changes = Changes { at: minute(10 * rng.below(6)), orders: totals }
  if has_minimums {
    for edit dough in doughs {
      dough.rush.min_loaves = [0, 1, 2, 2, 2, 3, 3, 5][rng.below(8)]
    }
  }

  Night { doughs, plan: Plan { orders, batches }, changes }
}

// Most orders are changed once, but some aren't changed and some are changed twice.
fn random_totals(edit rng: random.Rng, orders: [Order]) -> List<Change> {
  var totals = List<Change>()
  for order in orders {
    for _ in 0..[0, 1, 1, 1, 1, 1, 2, 2][rng.below(8)] {
      totals.push(Change { order: order.id, loaves: rng.below(order.loaves + 3) })
    }
  }

  rng.shuffle(edit totals)
  totals
}

// A night's four sets of changes, each against the revised plan of the one before.
fn random_calls(seed: u64, order_count: Int = 6, has_minimums: Bool = false) -> List<Night> {
  var rng = random.new(~seed), calls = List<Night>()
  var night = random_night(seed, order_count, has_minimums)
  for _ in 0..4 {
    calls.push(night)
    revision = night.revised()
    at = night.changes.at + [0, 0, 5, 10, 10, 20][rng.below(6)] * 1m
    orders = random_totals(edit rng, revision.plan.orders.filter(order => order.due >= at))
    night = Night {
      doughs: night.doughs,
      plan: revision.plan,
      changes: Changes { at, orders },
      past: night.past_after(revision),
    }
  }

  calls
}

fn makes(stage: Stage, product: Str) -> Bool {
  if stage.next.is_empty() {
    stage.name == product
  } else {
    stage.next.any(next => makes(next, product))
  }
}

fn products_of(stage: Stage) -> List<Text> {
  if stage.next.is_empty() { [stage.name] } else { stage.next.flat_map(next => products_of(next)) }
}

// The stages from the dough down to the product.
fn stages_of(doughs: [Dough], product: Str) -> List<Stage> {
  var stages = List<Stage>(), choices = doughs.map(dough => dough.first_stage)
  while choices.first_where(stage => makes(stage, product)) is some(stage) {
    stages.push(stage)
    choices = stage.next
  }

  stages
}

fn is_in_time(doughs: [Dough], start: Moment, order: Order) -> Bool {
  start + stages_of(doughs, order.product).sum(stage => stage.minutes) * 1m <= order.due
}

// What has been done by now to dough for a product, in a batch that starts at `start`.
fn Night.begun(self, product: Str, start: Moment) -> List<Stage> {
  @begun_by(@changes.at, product, start)
}

fn Night.begun_by(self, at: Moment, product: Str, start: Moment) -> List<Stage> {
  var begun = List<Stage>(), clock = start
  for stage in stages_of(@doughs, product) {
    if clock <= at { begun.push(stage) }
    clock += stage.minutes * 1m
  }

  begun
}

fn Night.choices(self, product: Str, start: Moment) -> List<Text> {
  products_of(@begun(product, start).last() else stages_of(@doughs, product)[0])
}

fn Night.can_become(self, product: Str, start: Moment, other: Str) -> Bool {
  @choices(product, start).has(other)
}

// In hundredths of a cent.
fn Night.spent(self, product: Str, start: Moment) -> Int {
  @begun(product, start).sum(stage => stage.cost_per_loaf.units)
}

fn Night.position(self, id: Str) -> Size {
  @plan.orders.find_where(order => order.id == id) else panic("no order {id}")
}

// The position of the order's last change, which is its place in line.
fn Night.arrival(self, order: Size) -> Size? {
  @changes.orders.find_last_where(change => change.order == @plan.orders[order].id)
}

fn Night.difference(self, order: Size) -> Int {
  @changes.orders[@arrival(order) else return 0].loaves - @plan.orders[order].loaves
}

// The orders that go up (1) or down (-1), in order of arrival.
fn Night.changed(self, sign: Int) -> List<Size> {
  List
    .filled_by(@plan.orders.size, order => Size(order))
    .filter(order => @difference(order).sign() == sign)
    .sorted_by(order => @arrival(order) else 0)
}

fn Night.can_rush(self, order: Size) -> Bool {
  is_in_time(@doughs, @changes.at, @plan.orders[order])
}

fn Night.start_of(self, id: Str) -> Moment {
  @plan.batches.first_where(batch => batch.id == id)?.start else panic("no batch {id}")
}

fn Night.customers(self) -> List<Text> { Set.of(@plan.orders.map(order => order.customer)).keys() }

// The same night, if this customer's changes and spares were the only ones.
fn Night.alone(self, customer: Str) -> Night {
  var night = copy self
  night.changes.orders.retain(change => @plan.orders[@position(change.order)].customer == customer)
  night.plan.spares.retain(cut => @plan.orders[@position(cut.order)].customer == customer)
  for edit cut in night.past {
    if @plan.orders[cut.order].customer != customer {
      cut = PastCut { ..cut, owed: 0, untaken: [] }
    }
  }

  night
}

fn Night.revised(self) -> Revision { revise(@doughs, @plan, @changes) }

fn Night.dough_of(self, order: Size) -> Dough {
  product = @plan.orders[order].product
  @doughs.first_where(dough => makes(dough.first_stage, product)) else panic("no {product}")
}

// Whether this order's customer still needs the smallest rush of its dough, after the pairing.
fn Night.reaches_minimum(self, revision: Revision, order: Size) -> Bool {
  dough = @dough_of(order)
  least = dough.rush.min_loaves else return true
  counted = revision.increases.filter(each => {
    other = @position(each.order)
    each.customer == @plan.orders[order].customer and @dough_of(other) == dough and @can_rush(other)
  })

  counted.sum(each => each.extra - each.redirected) >= least
}

// Whether what the order still needs is rushed. Nobody loses a rush that they'd have had alone.
fn Night.is_rushed(self, revision: Revision, order: Size) -> Bool {
  if not @can_rush(order) { return false }
  @reaches_minimum(revision, order)
    or @reaches_minimum(@alone(@plan.orders[order].customer).revised(), order)
}

// A loaf is on offer for as long as no stage would have begun since it was cut.
fn Night.spares_of(self, cut: PastCut, at: Moment) -> List<Untaken> {
  product = @plan.orders[cut.order].product
  cut.untaken.filter(loaf => {
    @begun_by(at, product, loaf.start).size == @begun_by(cut.at, product, loaf.start).size
  })
}

// The position in `past` of each credit's cut. If two cuts of an order have spares in one batch,
// the older one's go first.
fn Night.credited(self, revision: Revision) -> List<Size> {
  var cuts = List<Size>(), next: Size = 0
  for credit in revision.credits {
    next += @past[next..].find_where(cut => {
      cut.order == @position(credit.order)
        and @spares_of(cut, @changes.at).any(loaf => loaf.batch == credit.redirections[0].batch)
    }) else panic("{credit.order} has no such spares")

    cuts.push(next)
    next += 1
  }

  cuts
}

// The record of cuts once this revision's credits are paid, and its cuts are added.
fn Night.past_after(self, revision: Revision) -> List<PastCut> {
  var past = copy @past
  for at, position in @credited(revision) {
    edit cut = past[position]
    cut.owed -= revision.credits[at].credit.units
    for to in revision.credits[at].redirections {
      for _ in 0..to.loaves {
        loaf = cut.untaken.find_where(each => each.batch == to.batch) else panic("it's taken twice")
        _ = cut.untaken.remove(loaf)
      }
    }
  }

  for cut in revision.cancellations {
    untaken = cut.accounts.flat_map(account => {
      loaf = Untaken { batch: account.batch, start: @start_of(account.batch) }
      List.filled(account.loaves.wasted + account.loaves.never_started, loaf)
    })

    past.push(PastCut {
      order: @position(cut.order),
      at: @changes.at,
      owed: cut.charge.units,
      untaken,
    })
  }

  past
}

// The most loaves that a cut may waste, by order and batch, the fewest redirected loaves that an
// increase may get, by order, and the most started spares that may be left, by position in `past`
// and batch. What isn't listed has no limit.
data Limits {
  wasted: Map<(Text, Text), Int> = Map(),
  redirected: Map<Text, Int> = Map(),
  left: Map<(Size, Text), Int> = Map(),
}

// The limits that are set by doing no worse than on these nights.
fn limits_of(nights: [Night]) -> Limits {
  var limits = Limits {}
  for night in nights {
    revision = night.revised()
    for each in revision.increases { limits.redirected[each.order] = each.redirected }
    for cut in revision.cancellations {
      for account in cut.accounts {
        limits.wasted.get_or_insert((cut.order, account.batch), 0) += account.loaves.wasted
      }
    }

    after = night.past_after(revision)
    for at, cut in night.past {
      for loaf in night.spares_of(cut, night.changes.at) {
        if loaf.start > cut.at { continue }
        limits.left[(at, loaf.batch)] = after[at].untaken.count(each => each == loaf)
      }
    }
  }

  limits
}

fn Night.limits(self) -> Limits { limits_of(@customers().map(customer => @alone(customer))) }

// How bad it is to cancel some loaves. Each field only settles a tie in the ones above it.
data Loss {
  spent: Int = 0,
  started: Int = 0,
  loaves: Int = 0,
  notice: Int = 0,     // This is higher for a cut that arrived earlier.
  earliness: Int = 0,  // This is higher for a batch that starts earlier.
}

Loss is Ordered

fn Loss.plus(self, other: Loss, times: Int = 1) -> Loss {
  Loss {
    spent: @spent + times * other.spent,
    started: @started + times * other.started,
    loaves: @loaves + times * other.loaves,
    notice: @notice + times * other.notice,
    earliness: @earliness + times * other.earliness,
  }
}

// The loss from cancelling one loaf of an order, in a batch that starts at `start`.
fn Night.loss(self, order: Size, start: Moment) -> Loss {
  @loss_with_notice(order, start, -(@arrival(order) else panic("it was cut")))
}

// The loss from leaving one spare of a past cut on offer. Those cuts came before all of the set's.
fn Night.spare_loss(self, cut: Size, start: Moment) -> Loss {
  @loss_with_notice(@past[cut].order, start, @past.size - cut)
}

fn Night.loss_with_notice(self, order: Size, start: Moment, notice: Int) -> Loss {
  Loss {
    spent: @spent(@plan.orders[order].product, start),
    started: if start <= @changes.at { 1 } else { 0 },
    loaves: 1,
    notice,
    earliness: (@changes.at - start) / 1m,
  }
}

// The increases that a loaf of this order would suit.
fn Night.suited_by(self, order: Size, start: Moment) -> List<Size> {
  @changed(1).filter(other => {
    taker = @plan.orders[other]
    @can_become(@plan.orders[order].product, start, taker.product)
      and is_in_time(@doughs, start, taker)
  })
}

// A loaf of an order that has been cut, and the increases that it would suit.
data Loaf { order: Size, batch: Text, loss: Loss, suits: List<Size> }

fn Night.loaves_of_cut_orders(self) -> List<Loaf> {
  var loaves = List<Loaf>()
  for batch in @plan.batches {
    for line in batch.lines {
      order = @position(line.order)
      if @difference(order) >= 0 { continue }
      suits = @suited_by(order, batch.start)
      loss = @loss(order, batch.start)
      loaves.grow_by(line.loaves, Loaf { order, batch: batch.id, loss, suits })
    }
  }

  loaves
}

// The least loss for each way that the loaves can leave the orders' differences, within the limits.
// Each loaf is kept, cancelled, or given to an increase that it suits. So is each spare, except
// that keeping it is a loss.
fn Night.all_endings(self, limits: Limits) -> Map<List<Int>, Loss> {
  var endings =
    Map.of_pairs([(List.filled_by(@plan.orders.size, order => @difference(order)), Loss {})])
  var counted = Map<(Text, Text), Int>()
  for loaf in @loaves_of_cut_orders() {
    // An order's loaves in one batch are all alike, so it's the first few that may be wasted.
    lot = (@plan.orders[loaf.order].id, loaf.batch)
    counted.increment(lot)
    is_spared =
      loaf.loss.started > 0 and limits.wasted.get(lot) is some(most) and counted[lot] > most

    var next = copy endings
    for left, loss in endings {
      if left[loaf.order] == 0 { continue }
      var released = copy left
      released[loaf.order] += 1
      if not is_spared { keep_least(edit next, released, loss.plus(loaf.loss)) }
      for taker in loaf.suits {
        var taken = copy released
        taken[taker] -= 1
        if taken[taker] >= 0 { keep_least(edit next, taken, loss) }
      }
    }

    endings = next
  }

  for at, cut in @past {
    var seen = Map<Text, Int>()
    for loaf in @spares_of(cut, @changes.at) {
      seen.increment(loaf.batch)
      must_go = limits.left.get((at, loaf.batch)) is some(most) and seen[loaf.batch] > most
      suits = @suited_by(cut.order, loaf.start)
      if_left = @spare_loss(at, loaf.start)

      var next = Map<List<Int>, Loss>()
      for left, loss in endings {
        if not must_go { keep_least(edit next, left, loss.plus(if_left)) }
        for taker in suits {
          var taken = copy left
          taken[taker] -= 1
          if taken[taker] >= 0 { keep_least(edit next, taken, loss) }
        }
      }

      endings = next
    }
  }

  endings.retain((left, _) => left.all(difference => difference >= 0))
  for id, least in limits.redirected {
    order = @position(id)
    endings.retain((left, _) => @difference(order) - left[order] >= least)
  }

  endings
}

fn keep_least(edit endings: Map<List<Int>, Loss>, left: List<Int>, loss: Loss) {
  if endings.get(left) is some(least) and least <= loss { return }
  endings[left] = loss
}

fn expect_the_best_pairing(night: Night, revision: Revision, limits: Limits) {
  too_late = revision.increases.filter(each => not night.can_rush(night.position(each.order)))
  short = too_late.sum(each => each.short)
  var unfilled = List.filled(night.plan.orders.size, 0)
  for each in revision.increases {
    unfilled[night.position(each.order)] = each.rushed + each.short
  }

  var loss = Loss {}
  for cut in revision.cancellations {
    for account in cut.accounts {
      cancelled = account.loaves.wasted + account.loaves.never_started
      loss =
        loss.plus(night.loss(night.position(cut.order), night.start_of(account.batch)), cancelled)
    }
  }

  for at, cut in night.past_after(revision)[..night.past.size] {
    for loaf in night.spares_of(cut, night.changes.at) {
      loss = loss.plus(night.spare_loss(at, loaf.start))
    }
  }

  urgent = night.changed(1).filter(order => not night.can_rush(order))
  line = urgent + night.changed(1).filter(order => night.can_rush(order))
  endings = night.all_endings(limits)
  expect endings.get(unfilled) == loss and short == urgent.sum(order => unfilled[order])
  for left, other_loss in endings {
    expect short <= urgent.sum(order => left[order])
    expect unfilled.sum() <= left.sum() and loss <= other_loss

    // An increase could only get more at the expense of one that's ahead of it in line.
    expect line.map(order => unfilled[order]) <= line.map(order => left[order])
  }
}

fn expect_within(limits: Limits, night: Night) {
  reached = limits_of([night])
  for lot, most in limits.left { expect reached.left[lot] <= most }
  for lot, most in limits.wasted { expect reached.wasted[lot] <= most }
  for order, least in limits.redirected { expect reached.redirected[order] >= least }
}

// The fewest loaves that any pairing at all leaves to be rushed or short.
fn Night.least_unfilled(self) -> Int? { @all_endings(Limits {}).map((left, _) => left.sum()).min() }

fn expect_fair_cancellations(night: Night, revision: Revision) {
  for cut in revision.cancellations {
    order = night.position(cut.order)
    product = night.plan.orders[order].product
    expect cut.loaves.delivered == night.plan.orders[order].loaves + night.difference(order)

    expect cut.customer == night.plan.orders[order].customer

    lots = night.plan.batches.flat_map(batch => {
      batch.lines.filter(line => line.order == cut.order).map(line => (batch.id, line.loaves))
    })

    expect cut.accounts.map(account => (account.batch, account.loaves.planned)) == lots

    var waste = 0
    for account in cut.accounts {
      start = night.start_of(account.batch)
      waste += account.loaves.wasted * night.spent(product, start)
      expect account.stage == night.begun(product, start).last()?.name
      expect account.spent_per_loaf.units == night.spent(product, start)
      expect account.can_become == night.choices(product, start)
      for to in account.redirections {
        taker = night.plan.orders[night.position(to.order)]
        expect to.product == taker.product and to.loaves > 0
        expect night.can_become(product, start, taker.product)
        expect is_in_time(night.doughs, start, taker)
      }
    }

    // A cut never costs more than it would if nobody took any of its loaves.
    costs =
      night.loaves_of_cut_orders().filter(loaf => loaf.order == order).map(loaf => loaf.loss.spent)
    expect waste <= costs.sorted()[..-night.difference(order)].sum()
    expect cut.charge.units == waste / 100
  }
}

// Spares go only where they suit, and each cut ends up paying for just the loaves that nobody took.
fn expect_fair_credits(night: Night, revision: Revision) {
  for at, position in night.credited(revision) {
    credit = revision.credits[at]
    cut = night.past[position]
    expect credit.customer == night.plan.orders[cut.order].customer
    expect credit.loaves == credit.redirections.sum(to => to.loaves)
    for to in credit.redirections {
      taker = night.position(to.order)
      expect to.loaves > 0 and to.product == night.plan.orders[taker].product
      expect night.spares_of(cut, night.changes.at).any(loaf => loaf.batch == to.batch)
      expect night.suited_by(cut.order, night.start_of(to.batch)).has(taker)
    }
  }

  for cut in night.past_after(revision) {
    product = night.plan.orders[cut.order].product
    begun = cut.untaken.flat_map(loaf => night.begun_by(cut.at, product, loaf.start))
    expect cut.owed == begun.sum(stage => stage.cost_per_loaf.units) / 100
  }
}

// The revised plan offers just the loaves that the model does, and the counts are theirs.
fn expect_true_spares(night: Night, revision: Revision) {
  now = night.changes.at
  offering = night.past_after(revision).filter(cut => not night.spares_of(cut, now).is_empty())
  expect revision.plan.spares.map(cut => night.position(cut.order))
    == offering.map(cut => cut.order)
  for at, cut in offering {
    lots = revision.plan.spares[at].lots
    expect lots.flat_map(spare => List.filled(spare.loaves, spare.batch))
      == night.spares_of(cut, now).map(loaf => loaf.batch)

    product = night.plan.orders[cut.order].product
    for spare in lots {
      start = night.start_of(spare.batch)
      begun = night.begun(product, start)
      expect spare.loaves > 0 and revision.plan.batches.any(batch => batch.id == spare.batch)
      expect spare.stage == begun.last()?.name and spare.can_become == night.choices(product, start)
      expect spare.spent_per_loaf.units == night.spent(product, start)
      if begun.size == stages_of(night.doughs, product).size {
        expect spare.until is none
      } else {
        expect spare.until == start + begun.sum(stage => stage.minutes) * 1m
      }
    }
  }

  counts = revision.spare_loaves
  expect counts.carried
    == night.past.sum(cut => night.spares_of(cut, night.plan.revised_at else now).size)
  expect counts.lapsed == counts.carried - night.past.sum(cut => night.spares_of(cut, now).size)
  expect counts.new == revision.loaves.wasted + revision.loaves.never_started
  expect counts.taken == revision.credits.sum(credit => credit.loaves)
  expect counts.on_offer == offering.sum(cut => night.spares_of(cut, now).size)
}

fn loaves_for(order: Str, lines: [Line]) -> Int {
  lines.filter(line => line.order == order).sum(line => line.loaves)
}

fn expect_every_order_met(night: Night, revision: Revision) {
  expect revision.cancellations.map(cut => night.position(cut.order)) == night.changed(-1)
  expect revision.increases.map(each => night.position(each.order)) == night.changed(1)

  lines = revision.plan.batches.flat_map(batch => batch.lines)
  for at, order in night.plan.orders {
    short = revision.increases.first_where(each => each.order == order.id)?.short else 0
    loaves = order.loaves + night.difference(at) - short
    expect revision.plan.orders[at] == Order { ..order, loaves }
    expect loaves_for(order.id, lines) == loaves
  }

  // A planned batch only grows by its spares, and keeps all that it makes for an order that wasn't
  // cut.
  for batch in night.plan.batches {
    after = revision.plan.batches.filter(each => each.id == batch.id).flat_map(each => each.lines)
    spares = night.past.flat_map(cut => night.spares_of(cut, night.changes.at))
    expect after.sum(line => line.loaves)
      <= batch.lines.sum(line => line.loaves) + spares.count(loaf => loaf.batch == batch.id)
    for line in batch.lines {
      if night.difference(night.position(line.order)) >= 0 {
        expect loaves_for(line.order, after) >= loaves_for(line.order, batch.lines)
      }
    }
  }
}

fn fates(tally: Tally) -> List<Int> {
  [tally.delivered, tally.redirected, tally.wasted, tally.never_started]
}

// The tally, the increases and the revised batches all tell the same story as the accounts.
fn expect_the_books_agree(night: Night, revision: Revision) {
  accounts = revision.cancellations.flat_map(cut => cut.accounts)
  uncut = night.plan.orders.filter(order => night.difference(night.position(order.id)) >= 0)
  var totals = List.filled_by(4, fate => accounts.sum(account => fates(account.loaves)[fate]))
  totals[0] += uncut.sum(order => order.loaves)
  expect fates(revision.loaves) == totals

  redirections = accounts.flat_map(account => account.redirections)
  taken = revision.credits.flat_map(credit => credit.redirections)
  for each in revision.increases {
    order = night.position(each.order)
    expect each.customer == night.plan.orders[order].customer
    expect each.extra == night.difference(order)
    expect each.redirected
      == redirections.filter(to => to.order == each.order).sum(to => to.loaves)
        + taken.filter(to => to.order == each.order).sum(to => to.loaves)
    expect if night.is_rushed(revision, order) { each.short == 0 } else { each.rushed == 0 }
  }

  // The loaves that each batch makes for each order.
  var made = Map<(Text, Text), Int>()
  for batch in night.plan.batches {
    for line in batch.lines {
      if uncut.any(order => order.id == line.order) {
        made.get_or_insert((batch.id, line.order), 0) += line.loaves
      }
    }
  }

  for cut in revision.cancellations {
    for account in cut.accounts {
      made.get_or_insert((account.batch, cut.order), 0) += account.loaves.delivered
      for to in account.redirections {
        made.get_or_insert((account.batch, to.order), 0) += to.loaves
      }
    }
  }

  for to in taken { made.get_or_insert((to.batch, to.order), 0) += to.loaves }
  made.retain((_, loaves) => loaves > 0)
  for batch in revision.plan.batches {
    expect not batch.lines.is_empty()
      or revision.plan.spares.any(cut => cut.lots.any(spare => spare.batch == batch.id))
    is_rush = not night.plan.batches.any(each => each.id == batch.id)
    expect not is_rush or batch.id.starts_with("rush-")
    expect batch.start == if is_rush { night.changes.at } else { night.start_of(batch.id) }
    for line in batch.lines {
      expect is_in_time(night.doughs, batch.start, night.plan.orders[night.position(line.order)])
      if is_rush {
        expect revision.increases.any(
          each => each.order == line.order and each.rushed == line.loaves
        )
      } else {
        expect made.swap_remove((batch.id, line.order)) == line.loaves
      }
    }
  }

  expect made.is_empty()
}

// Splits cents by weight. Each odd cent goes to the first of those who are furthest below their
// exact part.
fn split(cents: Int, weights: [Int]) -> List<Int> {
  var shares = weights.map(weight => cents * weight / weights.sum())
  while shares.sum() < cents {
    owed = List.filled_by(shares.size, at => cents * weights[at] - shares[at] * weights.sum())
    shares[owed.find_where(each => each == owed.max()) else panic("someone pays")] += 1
  }

  shares
}

fn expect_rushes_billed(night: Night, revision: Revision) {
  var rushes = revision.rushes[..]
  for dough in night.doughs {
    rushed = revision.increases.filter(each => {
      each.rushed > 0
        and makes(dough.first_stage, night.plan.orders[night.position(each.order)].product)
    })

    if rushed.is_empty() { continue }
    rush = rushes[0]
    rushes = rushes[1..]
    batches = rushed.sum(each => each.rushed).ceil_div(dough.rush.batch_size)
    expect rush.dough == dough.first_stage.name and rush.terms == dough.rush
    expect rush.batches == batches

    var customers = List<Text>()
    for each in rushed { customers.push_unique(each.customer) }
    loaves = customers.map(customer => {
      rushed.filter(each => each.customer == customer).sum(each => each.rushed)
    })

    alone = loaves.map(count => count.ceil_div(dough.rush.batch_size))
    expect rush.charges.map(each => each.customer) == customers
    expect rush.charges.map(each => Int(each.loaves)) == loaves
    expect rush.charges.map(each => each.charge.units)
      == split(dough.rush.fee.units * batches, alone)
  }

  expect rushes.is_empty()
}

fn expect_as_modeled(night: Night) {
  for customer in night.customers() {
    alone = night.alone(customer)
    expect_the_best_pairing(alone, alone.revised(), Limits {})
  }

  revision = night.revised()
  limits = night.limits()
  expect_within(limits, night)
  expect_the_best_pairing(night, revision, limits)
  expect night.least_unfilled() == revision.increases.sum(each => each.rushed + each.short)
  expect_fair_cancellations(night, revision)
  expect_fair_credits(night, revision)
  expect_true_spares(night, revision)
  expect_every_order_met(night, revision)
  expect_the_books_agree(night, revision)
  expect_rushes_billed(night, revision)
}

test "a revision is fair, and as good as the best that the model can find" (seed: u64) {
  for variation in 0..10 {
    expect_as_modeled(random_night(seed *% 10 +% u64(variation)))
  }
}

test "so is each later one, with the spares of those before it" (seed: u64) {
  for variation in 0..3 {
    for night in random_calls(seed *% 3 +% u64(variation))[1..] { expect_as_modeled(night) }
  }
}

test "so is each one when the doughs have minimums" (seed: u64) {
  for variation in 0..3 {
    for night in random_calls(seed *% 3 +% u64(variation), has_minimums: true) {
      expect_as_modeled(night)
    }
  }
}

test "a minimum changes no pairing, and decides just what's rushed and what's short" (seed: u64) {
  for night in random_calls(seed, 24, has_minimums: true) {
    var without = copy night
    for edit dough in without.doughs { dough.rush.min_loaves = none }
    revision = night.revised()
    usual = without.revised()
    expect revision.cancellations == usual.cancellations and revision.credits == usual.credits
    expect revision.loaves == usual.loaves and revision.plan.spares == usual.plan.spares
    expect_the_books_agree(night, revision)
    expect_rushes_billed(night, revision)
  }
}

// In cents.
fn rush_charge(revision: Revision, dough: Str, customer: Str) -> Int {
  charges = revision.rushes.filter(rush => rush.dough == dough).flat_map(rush => rush.charges)
  charges.filter(each => each.customer == customer).sum(each => each.charge.units)
}

fn expect_no_worse_than_alone(night: Night) {
  together = night.revised()
  past = night.past_after(together)
  for customer in night.customers() {
    own_night = night.alone(customer)
    alone = own_night.revised()
    for cut in alone.cancellations {
      expect together.cancellations.any(
        each => each.order == cut.order and each.charge <= cut.charge
      )
    }

    for at, cut in own_night.past_after(alone)[..night.past.size] {
      if night.plan.orders[cut.order].customer == customer { expect past[at].owed <= cut.owed }
    }

    for increase in alone.increases {
      expect together.increases.any(
        each => each.order == increase.order and each.short <= increase.short
      )
    }

    for dough in night.doughs {
      name = dough.first_stage.name
      expect rush_charge(together, name, customer) <= rush_charge(alone, name, customer)
    }
  }

  expect_within(night.limits(), night)
}

test "nobody pays more or goes shorter than if their changes and spares were the only ones" (
  seed: u64,
) {
  for order_count in [6, 12, 24, 48] {
    for night in random_calls(seed, order_count) { expect_no_worse_than_alone(night) }
  }
}

test "nor when the doughs have minimums" (seed: u64) {
  for order_count in [6, 12, 24] {
    for night in random_calls(seed, order_count, has_minimums: true) {
      expect_no_worse_than_alone(night)
    }
  }
}

// The problem with the first spare, if any, whose list isn't what the tree allows.
fn Night.first_untrue_list(self) -> Problem? {
  for cut in @plan.spares {
    product = @plan.orders[@position(cut.order)].product
    for spare in cut.lots {
      begun = @begun_by(@plan.revised_at else @changes.at, product, @start_of(spare.batch))
      choices = products_of(begun.last() else stages_of(@doughs, product)[0])
      if spare.can_become.sorted() != choices.sorted() {
        return Problem.unfit_spares(cut.order, spare.batch)
      }
    }
  }

  none
}

fn Night.problem(self) -> Problem? {
  _ = @revised() catch problem { return problem }
  none
}

// Puts a new product after one of the stages that already have some.
fn add_product(edit rng: random.Rng, edit stage: Stage) {
  if stage.next.is_empty() { return }
  way = rng.below(stage.next.size)
  if stage.next[way].next.is_empty() or rng.below(3) == 0 {
    stage.next.insert(way, Stage { name: "new", minutes: 10, cost_per_loaf: 0 })
  } else {
    add_product(edit rng, edit stage.next[way])
  }
}

// The night after someone adds a product, or rewrites one spare's list.
fn Night.with_choices_edited(self, edit rng: random.Rng) -> Night {
  var night = copy self
  edit lots = night.plan.spares[rng.below(@plan.spares.size)].lots
  edit listed = lots[rng.below(lots.size)].can_become
  products = @doughs.flat_map(dough => products_of(dough.first_stage))
  other = products[rng.below(products.size)]
  stages = stages_of(@doughs, other)
  match rng.below(6) {
    0 => _ = listed.remove(rng.below(listed.size))
    1 => listed.push(other)
    2 => listed[rng.below(listed.size)] = other
    3 => listed = products_of(stages[rng.below(stages.size)])
    4 => rng.shuffle(edit listed)
    else => add_product(edit rng, edit night.doughs[0].first_stage)
  }

  night
}

test "a plan is accepted just if each spare lists what the tree lets it become" (seed: u64) {
  var rng = random.new(seed)
  for night in random_calls(seed).filter(each => not each.plan.spares.is_empty()) {
    expect night.problem() is none
    for _ in 0..20 {
      edited = night.with_choices_edited(edit rng)
      expect edited.problem() == edited.first_untrue_list()
      if edited.problem() is none {
        expect_the_best_pairing(edited, edited.revised(), edited.limits())
      }
    }
  }
}

// The night after someone moves a batch with its spares' times, or changes the plan's own time.
fn Night.with_times_edited(self, edit rng: random.Rng) -> Night {
  var night = copy self
  moved = @plan.spares[rng.below(@plan.spares.size)].lots[0].batch
  delay = [-10m, 0m, 1us, 10m, 20m][rng.below(5)]
  for edit batch in night.plan.batches {
    if batch.id == moved { batch.start += delay }
  }

  for edit cut in night.plan.spares {
    for edit spare in cut.lots {
      if spare.batch == moved { spare.until = spare.until.map(until => until + delay) }
    }
  }

  // This keeps the batch in time for its orders.
  for edit order in night.plan.orders { order.due += 20m }
  match rng.below(3) {
    0 => night.plan.revised_at = none
    1 => night.plan.revised_at = @plan.revised_at.map(at => at - 10m)
    else => {}
  }

  night
}

// The problem with the first spare, if any, that has been through more stages than its batch has on
// the edited night.
fn Night.first_spare_ahead_of(self, edited: Night) -> Problem? {
  revised_at = @plan.revised_at else panic("it has been revised")
  edited_at = edited.plan.revised_at else edited.changes.at
  for cut in @plan.spares {
    product = @plan.orders[@position(cut.order)].product
    for spare in cut.lots {
      if @begun_by(revised_at, product, @start_of(spare.batch)).size
          > @begun_by(edited_at, product, edited.start_of(spare.batch)).size {
        return Problem.unfit_spares(cut.order, spare.batch)
      }
    }
  }

  none
}

test "a plan is accepted just if each spare's batch had begun its stage" (seed: u64) {
  var rng = random.new(seed)
  for night in random_calls(seed).filter(each => not each.plan.spares.is_empty()) {
    for _ in 0..20 {
      edited = night.with_times_edited(edit rng)
      expect edited.problem() == night.first_spare_ahead_of(edited)
      if edited.problem() is none { expect_spares_as_their_batches_are(edited) }
    }
  }
}

// What's left on offer is what its batch really holds, and no increase that goes without suits it.
fn expect_spares_as_their_batches_are(night: Night) {
  revision = night.revised()
  wanting = revision.increases.filter(each => each.redirected < each.extra)
  for cut in revision.plan.spares {
    order = night.position(cut.order)
    for spare in cut.lots {
      start = night.start_of(spare.batch)
      expect spare.stage == night.begun(night.plan.orders[order].product, start).last()?.name
      expect not wanting.any(each => night.suited_by(order, start).has(night.position(each.order)))
    }
  }
}

test "the limits often rule out pairings of the random nights" {
  nights = List.filled_by(200, seed => random_night(u64(seed)))
  expect nights.count(night => night.all_endings(night.limits()) != night.all_endings(Limits {}))
    >= 40
}

test "the random nights often reach each fate" {
  revisions = List.filled_by(200, seed => random_night(u64(seed)).revised())
  expect revisions.count(each => each.loaves.redirected > 0) >= 40
  expect revisions.count(each => each.loaves.wasted > 0) >= 40
  expect revisions.count(each => each.loaves.never_started > 0) >= 20
  expect revisions.count(each => not each.rushes.is_empty()) >= 40
  expect revisions.count(each => each.increases.any(increase => increase.short > 0)) >= 10
}

test "later calls often take spares, let them lapse, and meet the limit on them" {
  nights = List.filled_by(100, seed => random_calls(u64(seed))).flat_map(calls => calls[1..])
  revisions = nights.map(night => night.revised())
  expect revisions.count(each => each.credits.any(credit => credit.credit > 0)) >= 40
  expect revisions.count(each => each.credits.size > 1) >= 20
  expect revisions.count(each => each.spare_loaves.lapsed > 0) >= 20
  expect nights.count(night => {
    limits = night.limits()
    night.all_endings(limits) != night.all_endings(Limits { ..limits, left: Map() })
  }) >= 20
}

test "minimums often refuse a rush, and often give way to what a customer would have had alone" {
  nights = List.filled_by(100, seed => random_calls(u64(seed), 12, has_minimums: true))
  var refused = 0, under = 0
  for night in nights.flat_map(calls => calls) {
    revision = night.revised()
    for each in revision.increases {
      order = night.position(each.order)
      if each.short > 0 and night.can_rush(order) { refused += 1 }
      if each.rushed > 0 and not night.reaches_minimum(revision, order) { under += 1 }
    }
  }

  expect refused >= 40 and under >= 20
}
