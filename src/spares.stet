// Loaves that a cut released and nobody took. They stay in the plan, on offer, until they lapse.
import json { Json }
import ./accounts { Account, Cancellation, Tally }
import ./plans { Order, Plan, Schedule }
import ./problems { Problem }
import ./recipes { Product }
import ./units { Amount, Charge, Cost, ExactAmount, Loaves }

// What one cut has on offer. Its loaves that have lapsed stay charged, and its charge is only
// rounded once, so `spent_on_lapsed` is needed to work that out again.
pub data Spares { order: Text, lots: List<Spare>, spent_on_lapsed: Cost = 0 }

// Loaves of one batch, held at the stage that they had when they were cut.
pub data Spare {
  batch: Text,
  stage: Text? = none,  // This is none if the batch hadn't started.
  spent_per_loaf: Cost,
  can_become: List<Text>,
  until: Moment? = none,  // They lapse at this moment, or never if they're at their last stage.
  loaves: Loaves,
}

internal spec fn Spare.has_lapsed_by(self, at: Moment) -> Bool {
  @until is some(until) and until <= at
}

internal spec fn Spares.loaves(self) -> Int { @lots.sum(lot => lot.loaves) }

// What was spent on the cut's loaves that nobody has taken, in hundredths of a cent.
internal spec fn Spares.spent(self) -> Int {
  @spent_on_lapsed.units + @lots.sum(lot => lot.loaves * lot.spent_per_loaf.units)
}

// What the cut costs its customer, after any credits so far.
internal fn Spares.charge(self) -> Charge {
  claim if succeeds { result.units == @spent() / 100 }

  var total = @spent_on_lapsed.units
  for lot in @lots {
    spent = lot.spent_per_loaf.units.checked_mul(lot.loaves) else fail Problem.too_much_money
    total = total.checked_add(spent) else fail Problem.too_much_money
  }

  Amount.units(total / 100)
}

// When dough for this product would move on from the stage that it's at.
pub fn lapse_time(product: Product, start: Moment, at: Moment) -> Moment? {
  start + (try product.route.first_where(step => step.begins > at - start)).begins
}

// Whether these are the account's wasted or never started loaves, with its stage, cost and choices.
internal spec fn Spare.is_rest_of(self, account: Account) -> Bool {
  @batch == account.batch
    and @stage == account.stage
    and @spent_per_loaf == account.spent_per_loaf
    and @can_become == account.can_become
    and @loaves == account.loaves.wasted + account.loaves.never_started
}

// Whether these are just the cut's wasted and never started loaves, and stand at its charge.
internal spec fn Spares.are_left_by(self, cut: Cancellation) -> Bool {
  @order == cut.order
    and @loaves() == cut.loaves.wasted + cut.loaves.never_started
    and @spent() / 100 == cut.charge.units
    and every account in cut.accounts {
      account.loaves.wasted + account.loaves.never_started == 0
        or any spare in @lots { spare.is_rest_of(account) }
    }
}

// Puts a cut's wasted and never started loaves on offer. `product` is that of its order.
pub fn left_by(cut: Cancellation, product: Product, schedule: Schedule, at: Moment) -> Spares {
  claim result.are_left_by(cut)

  var lots = List<Spare>()
  for done, account in cut.accounts {
    invariant lots.sum(lot => lot.loaves)
      == cut.accounts[..done].sum(each => each.loaves.wasted)
        + cut.accounts[..done].sum(each => each.loaves.never_started)
    invariant lots.sum(lot => lot.loaves * lot.spent_per_loaf.units)
      == cut.accounts[..done].sum(each => each.waste())
    invariant every each in cut.accounts[..done] {
      each.loaves.wasted + each.loaves.never_started == 0
        or any spare in lots { spare.is_rest_of(each) }
    }

    loaves = account.loaves.wasted + account.loaves.never_started
    if loaves == 0 { continue }
    lots.push(Spare {
      batch: account.batch,
      stage: account.stage,
      spent_per_loaf: account.spent_per_loaf,
      can_become: account.can_become,
      until: lapse_time(product, schedule.mixes[account.batch].start, at),
      loaves,
    })
  }

  Spares { order: cut.order, lots }
}

// Spares of one batch that go to an order, as that order's product.
pub data SpareRedirection { batch: Text, order: Text, product: Text, loaves: Loaves }

// What becomes of one lot of the plan's spares. The claims hold whatever the pairing decides.
pub type Holding {
  pub readonly spare: Spare,
  pub readonly has_lapsed: Bool,
  pub readonly untaken: Loaves,
  pub readonly redirections: List<SpareRedirection> = [],
}
  claim @spare.loaves == @untaken + @redirections.sum(to => to.loaves)
  claim if @has_lapsed { @redirections.is_empty() }
  // allow(slow-guard): the inner list is just the products of one dough.
  claim every to in @redirections {
    to.batch == @spare.batch and @spare.can_become.has(to.product)
  }

fn Holding.new(spare: Spare, at: Moment) -> Holding {
  Holding { spare, has_lapsed: spare.until is some(until) and until <= at, untaken: spare.loaves }
}

pub fn Holding.on_offer(self) -> Loaves {
  if @has_lapsed { 0 } else { @untaken }
}

pub fn Holding.redirect(edit self, to: Order, loaves: Loaves) {
  require not @has_lapsed, loaves <= @untaken, @spare.can_become.has(to.product)

  @untaken -= loaves
  @redirections.push(SpareRedirection {
    batch: @spare.batch,
    order: to.id,
    product: to.product,
    loaves,
  })
}

// A cut from an earlier set of changes. `charge` is what it stood at before this set.
pub data EarlierCut { order: Order, charge: Charge, spent_on_lapsed: Cost, holdings: List<Holding> }

// Whether this is that entry of the plan's spares at this time, whatever has been taken.
pub spec fn EarlierCut.is_of(self, entry: Spares, at: Moment) -> Bool {
  @order.id == entry.order
    and @charge.units == entry.spent() / 100
    and @spent_on_lapsed == entry.spent_on_lapsed
    and @holdings.size == entry.lots.size
    and every place, holding in @holdings {
      holding.spare == entry.lots[place]
        and holding.has_lapsed == entry.lots[place].has_lapsed_by(at)
    }
}

pub spec fn are_of(earlier: [EarlierCut], plan: Plan, at: Moment) -> Bool {
  earlier.size == plan.spares.size and every position, cut in earlier {
    cut.is_of(plan.spares[position], at) and plan.orders.has(cut.order)
  }
}

pub spec fn EarlierCut.is_but_for_takers(self, other: EarlierCut) -> Bool {
  @order == other.order
    and @charge == other.charge
    and @spent_on_lapsed == other.spent_on_lapsed
    and @holdings.size == other.holdings.size
    and every at, holding in @holdings {
      holding.spare == other.holdings[at].spare
        and holding.has_lapsed == other.holdings[at].has_lapsed
    }
}

// What was spent on the cut's loaves that nobody takes, now or before, in hundredths of a cent.
pub spec fn EarlierCut.spent_on_untaken(self) -> Int {
  @spent_on_lapsed.units + @holdings.sum(each => each.untaken * each.spare.spent_per_loaf.units)
}

pub spec fn EarlierCut.taken(self) -> Int {
  @holdings.sum(each => each.spare.loaves - each.untaken)
}

pub spec fn EarlierCut.on_offer(self) -> Int { @holdings.sum(each => each.on_offer()) }

// The plan's spares, by cut, and which have lapsed by `at`. They have to have been checked.
pub fn carry(plan: Plan, schedule: Schedule, at: Moment) -> List<EarlierCut> {
  claim if schedule.bookings.all(booking => plan.orders.has(booking.order)) {
    are_of(result, plan, at)
  }

  claim every cut in result {
    every holding in cut.holdings { holding.redirections.is_empty() }
  }

  plan.spares.map(entry => {
    booking = schedule.find(entry.order) else panic("checked spares name an order")
    EarlierCut {
      order: schedule.bookings[booking].order,
      charge: entry.charge() catch _ { panic("checked spares have a cost that can be added up") },
      spent_on_lapsed: entry.spent_on_lapsed,
      holdings: entry.lots.map(spare => Holding.new(spare, at)),
    }
  })
}

// Whether these are the cut's spares that are still on offer, with the cost of all its untaken
// ones.
internal spec fn Spares.are_rest_of(self, cut: EarlierCut) -> Bool {
  @order == cut.order.id
    and @spent() == cut.spent_on_untaken()
    and @loaves() == cut.on_offer()
    and every holding in cut.holdings {
      holding.on_offer() == 0 or @lots.has(Spare { ..holding.spare, loaves: holding.untaken })
    }
}

// What the cut still has on offer.
pub fn EarlierCut.rest(self) -> Spares {
  claim result.are_rest_of(self)

  var lots = List<Spare>(), spent_on_lapsed = @spent_on_lapsed.units
  for done, holding in @holdings {
    invariant spent_on_lapsed + lots.sum(lot => lot.loaves * lot.spent_per_loaf.units)
      == @spent_on_lapsed.units
        + @holdings[..done].sum(each => each.untaken * each.spare.spent_per_loaf.units)

    if holding.has_lapsed {
      spent_on_lapsed += holding.untaken * holding.spare.spent_per_loaf.units
    } else if holding.untaken > 0 {
      lots.push(Spare { ..holding.spare, loaves: holding.untaken })
    }
  }

  Spares { order: @order.id, lots, spent_on_lapsed: ExactAmount.units(spent_on_lapsed) }
}

// What's given back for the `loaves` of an earlier cut that this set of changes takes.
pub data Credit {
  order: Text,
  customer: Text,
  loaves: Loaves,
  credit: Charge,
  redirections: List<SpareRedirection>,
}

pub Credit is Json

// Whether this credits the cut for all that's taken, so that it then pays for just the rest.
internal spec fn Credit.is_for(self, cut: EarlierCut) -> Bool {
  @order == cut.order.id
    and @customer == cut.order.customer
    and @loaves == cut.taken()
    and cut.charge.units - @credit.units == cut.spent_on_untaken() / 100
    and @redirections == cut.holdings.flat_map(holding => holding.redirections)
}

// Whether there's one credit for each cut that has had spares taken, in the same order.
pub spec fn are_for(credits: [Credit], earlier: [EarlierCut]) -> Bool {
  credited = earlier.filter(cut => cut.taken() > 0)
  credits.size == credited.size and every at, credit in credits { credit.is_for(credited[at]) }
}

pub fn credits(earlier: [EarlierCut]) -> List<Credit> {
  claim if succeeds { are_for(result, earlier) }
  claim if succeeds {
    result.sum(credit => credit.loaves) == earlier.sum(cut => cut.taken())
  }

  var credits = List<Credit>()
  for done, cut in earlier {
    invariant credits.sum(credit => credit.loaves) == earlier[..done].sum(each => each.taken())

    taken = cut.holdings.sum(each => each.spare.loaves - each.untaken)
    if taken > 0 { credits.push(cut.credit(taken)) }
  }

  credits
}

// The whole charge is worked out again, so that no cent is lost by rounding each credit.
fn EarlierCut.credit(self, taken: Loaves) -> Credit {
  claim if succeeds and taken == @taken() { result.is_for(self) }

  Credit {
    order: @order.id,
    customer: @order.customer,
    loaves: taken,
    credit: @charge - @rest().charge(),
    redirections: @holdings.flat_map(holding => holding.redirections),
  }
}

// `carried` were in the plan that was given, and `new` were left by this set's cuts.
pub type SpareTally {
  pub readonly carried: Loaves = 0,
  pub readonly new: Loaves = 0,
  pub readonly taken: Loaves = 0,
  pub readonly lapsed: Loaves = 0,
  pub readonly on_offer: Loaves = 0,
}
  claim @carried + @new == @taken + @lapsed + @on_offer

pub SpareTally is Json

// `planned` is the tally of the plan's other loaves.
pub fn tally(earlier: [EarlierCut], planned: Tally) -> SpareTally {
  claim result.new == planned.wasted + planned.never_started
  claim result.carried == earlier.sum(cut => cut.holdings.sum(each => each.spare.loaves))
  claim result.taken == earlier.sum(cut => cut.taken())
  claim result.on_offer == result.new + earlier.sum(cut => cut.on_offer())

  new = planned.wasted + planned.never_started
  var counts = SpareTally { new, on_offer: new }
  for cut in earlier {
    for holding in cut.holdings { counts = counts.plus(holding) }
  }

  counts
}

fn SpareTally.plus(self, holding: Holding) -> SpareTally {
  SpareTally {
    carried: @carried + holding.spare.loaves,
    new: @new,
    taken: @taken + (holding.spare.loaves - holding.untaken),
    lapsed: @lapsed + (holding.untaken - holding.on_offer()),
    on_offer: @on_offer + holding.on_offer(),
  }
}
