// Follows the spares of earlier cuts through a set of changes, in which they may be taken or lapse.
import ./plans { Order, Plan, Schedule }
import ./spares { Spare, Spares }
import ./units { Charge, Cost, ExactAmount, Loaves }

// Spares of one batch that go to an order, as that order's product.
pub data SpareRedirection { batch: Text, order: Text, product: Text, loaves: Loaves }

// What becomes of one of the plan's spares. The claims hold whatever the pairing decides.
pub type Holding {
  pub readonly spare: Spare,
  pub readonly has_lapsed: Bool,
  pub readonly untaken: Loaves,
  pub readonly redirections: List<SpareRedirection> = [],
}
  claim @spare.loaves == @untaken + @redirections.sum(to => to.loaves)
  claim if @has_lapsed { @redirections.is_empty() }
  // allow(slow-guard): the inner list is just the products of one dough.
  claim every to in @redirections {
    to.batch == @spare.batch and @spare.can_become.has(to.product)
  }

fn Holding.new(spare: Spare, at: Moment) -> Holding {
  Holding { spare, has_lapsed: spare.until is some(until) and until <= at, untaken: spare.loaves }
}

pub fn Holding.on_offer(self) -> Loaves {
  if @has_lapsed { 0 } else { @untaken }
}

pub fn Holding.redirect(edit self, to: Order, loaves: Loaves) {
  require not @has_lapsed, loaves <= @untaken, @spare.can_become.has(to.product)

  @untaken -= loaves
  @redirections.push(SpareRedirection {
    batch: @spare.batch,
    order: to.id,
    product: to.product,
    loaves,
  })
}

// A cut from an earlier set of changes. `charge` is what it stood at before this set.
pub data EarlierCut { order: Order, charge: Charge, spent_on_lapsed: Cost, holdings: List<Holding> }

// Whether this is that entry of the plan's spares at this time, whatever has been taken.
pub spec fn EarlierCut.is_carried_from(self, entry: Spares, at: Moment) -> Bool {
  @order.id == entry.order
    and @charge.units == entry.spent() / 100
    and @spent_on_lapsed == entry.spent_on_lapsed
    and @holdings.size == entry.lots.size
    and every place, holding in @holdings {
      holding.spare == entry.lots[place]
        and holding.has_lapsed == entry.lots[place].has_lapsed_by(at)
    }
}

// Whether there's an earlier cut for each entry of the plan's spares, in the same order.
pub spec fn are_carried_from(earlier: [EarlierCut], plan: Plan, at: Moment) -> Bool {
  earlier.size == plan.spares.size and every position, cut in earlier {
    cut.is_carried_from(plan.spares[position], at) and plan.orders.has(cut.order)
  }
}

pub spec fn EarlierCut.is_but_for_takers(self, other: EarlierCut) -> Bool {
  @order == other.order
    and @charge == other.charge
    and @spent_on_lapsed == other.spent_on_lapsed
    and @holdings.size == other.holdings.size
    and every at, holding in @holdings {
      holding.spare == other.holdings[at].spare
        and holding.has_lapsed == other.holdings[at].has_lapsed
    }
}

// What was spent on the cut's loaves that nobody takes, now or before, in hundredths of a cent.
pub spec fn EarlierCut.spent_on_untaken(self) -> Int {
  @spent_on_lapsed.units + @holdings.sum(each => each.untaken * each.spare.spent_per_loaf.units)
}

pub spec fn EarlierCut.taken(self) -> Int {
  @holdings.sum(each => each.spare.loaves - each.untaken)
}

pub spec fn EarlierCut.on_offer(self) -> Int { @holdings.sum(each => each.on_offer()) }

// The plan's spares, by cut, and which have lapsed by `at`. They have to have been checked.
pub fn carry(plan: Plan, schedule: Schedule, at: Moment) -> List<EarlierCut> {
  claim if schedule.bookings.all(booking => plan.orders.has(booking.order)) {
    are_carried_from(result, plan, at)
  }

  claim every cut in result {
    every holding in cut.holdings { holding.redirections.is_empty() }
  }

  plan.spares.map(entry => {
    booking = schedule.find(entry.order) else panic("checked spares name an order")
    EarlierCut {
      order: schedule.bookings[booking].order,
      charge: entry.charge() catch _ { panic("checked spares have a cost that can be added up") },
      spent_on_lapsed: entry.spent_on_lapsed,
      holdings: entry.lots.map(spare => Holding.new(spare, at)),
    }
  })
}

// Whether that entry has the spares that are still on offer, and the cost of all the untaken ones.
pub spec fn EarlierCut.goes_on_as(self, entry: Spares) -> Bool {
  entry.order == @order.id
    and entry.spent() == @spent_on_untaken()
    and entry.loaves() == @on_offer()
    and every holding in @holdings {
      holding.on_offer() == 0 or entry.lots.has(Spare { ..holding.spare, loaves: holding.untaken })
    }
}

// What the cut still has on offer.
pub fn EarlierCut.rest(self) -> Spares {
  claim @goes_on_as(result)

  var lots = List<Spare>(), spent_on_lapsed = @spent_on_lapsed.units
  for done, holding in @holdings {
    invariant spent_on_lapsed + lots.sum(spare => spare.loaves * spare.spent_per_loaf.units)
      == @spent_on_lapsed.units
        + @holdings[..done].sum(each => each.untaken * each.spare.spent_per_loaf.units)

    if holding.has_lapsed {
      spent_on_lapsed += holding.untaken * holding.spare.spent_per_loaf.units
    } else if holding.untaken > 0 {
      lots.push(Spare { ..holding.spare, loaves: holding.untaken })
    }
  }

  Spares { order: @order.id, lots, spent_on_lapsed: ExactAmount.units(spent_on_lapsed) }
}
