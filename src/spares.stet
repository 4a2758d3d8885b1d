// Loaves that a cut released and nobody took. They stay in the plan, on offer, until they lapse.
import json { Json }
import ./accounts { Account, Cancellation, Tally }
import ./plans { Order, Plan, Schedule }
import ./problems { Problem }
import ./recipes { Product, Recipes }
import ./units { Amount, Charge, Cost, ExactAmount, Loaves }

// What one cut has on offer. Its loaves that have lapsed stay charged, and its charge is only
// rounded once, so `spent_on_lapsed` is needed to work that out again.
pub data Spares { order: Text, lots: List<Spare>, spent_on_lapsed: Cost = 0 }

// Loaves of one batch, held at the stage that they had when they were cut.
pub data Spare {
  batch: Text,
  stage: Text? = none,  // This is none if the batch hadn't started.
  spent_per_loaf: Cost,
  can_become: List<Text>,
  until: Moment? = none,  // They lapse at this moment, or never if they're at their last stage.
  loaves: Loaves,
}

// What was spent on the cut's loaves that nobody has taken, in hundredths of a cent.
internal spec fn Spares.spent(self) -> Int {
  @spent_on_lapsed.units + @lots.sum(lot => lot.loaves * lot.spent_per_loaf.units)
}

// What the cut costs its customer, after any credits so far.
fn Spares.charge(self) -> Charge {
  claim if succeeds { result.units == @spent() / 100 }

  var total = @spent_on_lapsed.units
  for lot in @lots {
    spent = lot.spent_per_loaf.units.checked_mul(lot.loaves) else fail Problem.too_much_money
    total = total.checked_add(spent) else fail Problem.too_much_money
  }

  Amount.units(total / 100)
}

// When dough for this product would move on from the stage that it's at.
fn lapse_time(product: Product, start: Moment, at: Moment) -> Moment? {
  start + (try product.route.first_where(step => step.begins > at - start)).begins
}

// Whether these are the account's wasted or never started loaves, with its stage, cost and choices.
internal spec fn Spare.is_rest_of(self, account: Account) -> Bool {
  @batch == account.batch
    and @stage == account.stage
    and @spent_per_loaf == account.spent_per_loaf
    and @can_become == account.can_become
    and @loaves == account.loaves.wasted + account.loaves.never_started
}

// Puts a cut's wasted and never started loaves on offer. `product` is that of its order.
pub fn left_by(cut: Cancellation, product: Product, schedule: Schedule, at: Moment) -> Spares {
  var lots = List<Spare>()
  for account in cut.accounts {
    loaves = account.loaves.wasted + account.loaves.never_started
    if loaves == 0 { continue }
    lots.push(Spare {
      batch: account.batch,
      stage: account.stage,
      spent_per_loaf: account.spent_per_loaf,
      can_become: account.can_become,
      until: lapse_time(product, schedule.mixes[account.batch].start, at),
      loaves,
    })
  }

  Spares { order: cut.order, lots }
}

// Whether the tree of this dough has such a stage, with these choices, that lasts until then. The
// cost isn't compared, since it's the one that the cut was charged at.
fn Spare.fits(self, recipes: Recipes, dough: Size, start: Moment) -> Bool {
  choices = @can_become.filter_map(name => recipes.find(name))
  if choices.is_empty() or choices.size < @can_become.size { return false }

  product = recipes.products[choices[0]]
  last_moment = if @until is some(until) { until - 1us } else { start + product.lead_time() }
  product.dough == dough
    and product.stage_after(last_moment - start)?.name == @stage
    and lapse_time(product, start, last_moment) == @until
    and choices.all(other => product.can_become(recipes.products[other], last_moment - start))
    and (@stage is not none or @spent_per_loaf == 0)
}

// Spares of one batch that go to an order, as that order's product.
pub data SpareRedirection { batch: Text, order: Text, product: Text, loaves: Loaves }

// What becomes of one lot of the plan's spares. The claims hold whatever the pairing decides.
pub type Holding {
  pub readonly spare: Spare,
  pub readonly has_lapsed: Bool,
  pub readonly untaken: Loaves,
  pub readonly redirections: List<SpareRedirection> = [],
}
  claim @spare.loaves == @untaken + @redirections.sum(to => to.loaves)
  claim if @has_lapsed { @redirections.is_empty() }
  // allow(slow-guard): the inner list is just the products of one dough.
  claim every to in @redirections {
    to.batch == @spare.batch and @spare.can_become.has(to.product)
  }

fn Holding.new(spare: Spare, at: Moment) -> Holding {
  Holding { spare, has_lapsed: spare.until is some(until) and until <= at, untaken: spare.loaves }
}

pub fn Holding.on_offer(self) -> Loaves {
  if @has_lapsed { 0 } else { @untaken }
}

pub fn Holding.redirect(edit self, to: Order, loaves: Loaves) {
  require not @has_lapsed, loaves <= @untaken, @spare.can_become.has(to.product)

  @untaken -= loaves
  @redirections.push(SpareRedirection {
    batch: @spare.batch,
    order: to.id,
    product: to.product,
    loaves,
  })
}

// A cut from an earlier set of changes. `charge` is what it stood at before this set.
pub data EarlierCut { order: Order, charge: Charge, spent_on_lapsed: Cost, holdings: List<Holding> }

// Checks the plan's spares, and finds which have lapsed by the time of the changes.
pub fn carry(recipes: Recipes, plan: Plan, schedule: Schedule, at: Moment) -> List<EarlierCut> {
  var cuts = List<EarlierCut>(), doughs = Map<Text, Size>(), total = schedule.total_loaves
  for spares in plan.spares {
    position = schedule.find(spares.order) else fail Problem.unknown_order(spares.order)
    booking = schedule.bookings[position]
    dough = recipes.products[booking.product].dough
    for spare in spares.lots {
      mix = schedule.mixes.get(spare.batch) else fail Problem.unknown_batch(spare.batch)

      // A batch with no lines is of the same dough as its first spares.
      if doughs.get_or_insert(spare.batch, mix.dough else dough) != dough
          or not spare.fits(recipes, dough, mix.start) {
        fail Problem.unfit_spares(spares.order, spare.batch)
      }

      // Once the total is known to fit, so does every count of spares.
      total = total.checked_add(spare.loaves) else fail Problem.too_many_loaves
    }

    cuts.push(EarlierCut {
      order: booking.order,
      charge: spares.charge(),
      spent_on_lapsed: spares.spent_on_lapsed,
      holdings: spares.lots.map(spare => Holding.new(spare, at)),
    })
  }

  cuts
}

// What the cut still has on offer.
pub fn EarlierCut.rest(self) -> Spares {
  var lots = List<Spare>(), spent_on_lapsed = @spent_on_lapsed.units
  for holding in @holdings {
    if holding.has_lapsed {
      spent_on_lapsed += holding.untaken * holding.spare.spent_per_loaf.units
    } else if holding.untaken > 0 {
      lots.push(Spare { ..holding.spare, loaves: holding.untaken })
    }
  }

  Spares { order: @order.id, lots, spent_on_lapsed: ExactAmount.units(spent_on_lapsed) }
}

// What's given back for the `loaves` of an earlier cut that this set of changes takes.
pub data Credit {
  order: Text,
  customer: Text,
  loaves: Loaves,
  credit: Charge,
  redirections: List<SpareRedirection>,
}

pub Credit is Json

// There's one for each cut that has had spares taken.
pub fn credits(earlier: [EarlierCut]) -> List<Credit> {
  var credits = List<Credit>()
  for cut in earlier {
    if cut.holdings.any(holding => not holding.redirections.is_empty()) {
      credits.push(cut.credit())
    }
  }

  credits
}

// The whole charge is worked out again, so that no cent is lost by rounding each credit.
fn EarlierCut.credit(self) -> Credit {
  redirections = @holdings.flat_map(holding => holding.redirections)
  Credit {
    order: @order.id,
    customer: @order.customer,
    loaves: redirections.sum(to => to.loaves),
    credit: @charge - @rest().charge(),
    redirections,
  }
}

// `carried` were in the plan that was given, and `new` were left by this set's cuts.
pub type SpareTally {
  pub readonly carried: Loaves = 0,
  pub readonly new: Loaves = 0,
  pub readonly taken: Loaves = 0,
  pub readonly lapsed: Loaves = 0,
  pub readonly on_offer: Loaves = 0,
}
  claim @carried + @new == @taken + @lapsed + @on_offer

pub SpareTally is Json

// `planned` is the tally of the plan's other loaves.
pub fn tally(earlier: [EarlierCut], planned: Tally) -> SpareTally {
  new = planned.wasted + planned.never_started
  var counts = SpareTally { new, on_offer: new }
  for cut in earlier {
    for holding in cut.holdings { counts = counts.plus(holding) }
  }

  counts
}

fn SpareTally.plus(self, holding: Holding) -> SpareTally {
  SpareTally {
    carried: @carried + holding.spare.loaves,
    new: @new,
    taken: @taken + (holding.spare.loaves - holding.untaken),
    lapsed: @lapsed + (holding.untaken - holding.on_offer()),
    on_offer: @on_offer + holding.on_offer(),
  }
}
