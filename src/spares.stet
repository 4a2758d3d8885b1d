// Loaves that a cut released and nobody took. They stay in the plan, on offer, until they lapse.
import ./accounts { Account, Cancellation }
import ./charges { Waste }
import ./plans { Schedule }
import ./recipes { Product }
import ./units { Charge, Cost, Loaves }

// What one cut has on offer. Its loaves that have lapsed stay charged, and its charge is only
// rounded once, so `spent_on_lapsed` is needed to work that out again.
pub data Spares { order: Text, lots: List<Spare>, spent_on_lapsed: Cost = 0 }

// One of a cut's `lots`: loaves of one batch, held at the stage that they had when they were cut.
pub data Spare {
  batch: Text,
  stage: Text? = none,  // This is none if the batch hadn't started.
  spent_per_loaf: Cost,
  can_become: List<Text>,
  until: Moment? = none,  // They lapse at this moment, or never if they're at their last stage.
  loaves: Loaves,
}

internal spec fn Spare.has_lapsed_by(self, at: Moment) -> Bool {
  @until is some(until) and until <= at
}

internal spec fn Spares.loaves(self) -> Int { @lots.sum(spare => spare.loaves) }

// What was spent on the cut's loaves that nobody has taken, in hundredths of a cent.
internal spec fn Spares.spent(self) -> Int {
  @spent_on_lapsed.units + @lots.sum(spare => spare.loaves * spare.spent_per_loaf.units)
}

// What the cut costs its customer, after any credits so far.
internal fn Spares.charge(self) -> Charge {
  claim if succeeds { result.units == @spent() / 100 }

  wastes = @lots.map(spare => Waste { loaves: spare.loaves, spent_per_loaf: spare.spent_per_loaf })
  charges.for_waste(wastes, @spent_on_lapsed)
}

// When dough for this product would move on from the stage that it's at.
pub fn lapse_time(product: Product, start: Moment, at: Moment) -> Moment? {
  start + (try product.route.first_where(step => step.begins > at - start)).begins
}

// Whether these are the account's wasted or never started loaves, with its stage, cost and choices.
internal spec fn Spare.is_rest_of(self, account: Account) -> Bool {
  @batch == account.batch
    and @stage == account.stage
    and @spent_per_loaf == account.spent_per_loaf
    and @can_become == account.can_become
    and @loaves == account.loaves.wasted + account.loaves.never_started
}

// Whether these are just the cut's wasted and never started loaves, and stand at its charge.
internal spec fn Spares.are_left_by(self, cut: Cancellation) -> Bool {
  @order == cut.order
    and @loaves() == cut.loaves.wasted + cut.loaves.never_started
    and @spent() / 100 == cut.charge.units
    and every account in cut.accounts {
      account.loaves.wasted + account.loaves.never_started == 0
        or any spare in @lots { spare.is_rest_of(account) }
    }
}

// Puts a cut's wasted and never started loaves on offer. `product` is that of its order.
pub fn left_by(cut: Cancellation, product: Product, schedule: Schedule, at: Moment) -> Spares {
  claim result.are_left_by(cut)

  var lots = List<Spare>()
  for done, account in cut.accounts {
    invariant lots.sum(spare => spare.loaves)
      == cut.accounts[..done].sum(each => each.loaves.wasted)
        + cut.accounts[..done].sum(each => each.loaves.never_started)
    invariant lots.sum(spare => spare.loaves * spare.spent_per_loaf.units)
      == cut.accounts[..done].sum(each => each.waste())
    invariant every each in cut.accounts[..done] {
      each.loaves.wasted + each.loaves.never_started == 0
        or any spare in lots { spare.is_rest_of(each) }
    }

    loaves = account.loaves.wasted + account.loaves.never_started
    if loaves == 0 { continue }
    lots.push(Spare {
      batch: account.batch,
      stage: account.stage,
      spent_per_loaf: account.spent_per_loaf,
      can_become: account.can_become,
      until: lapse_time(product, schedule.mixes[account.batch].start, at),
      loaves,
    })
  }

  Spares { order: cut.order, lots }
}
