// What becomes of each planned loaf, and what a cut costs. The claims below these types hold for
// every value of them, whatever the pairing decides.
import json { Json }
import ./charges { Waste }
import ./plans { Order }
import ./recipes { Product }
import ./units { Charge, Cost, Loaves }

// `delivered` counts the loaves that go to the order that they were planned for.
pub type Tally {
  pub readonly planned: Loaves = 0,
  pub readonly delivered: Loaves = 0,
  pub readonly redirected: Loaves = 0,
  pub readonly wasted: Loaves = 0,
  pub readonly never_started: Loaves = 0,
}
  claim @planned == @delivered + @redirected + @wasted + @never_started

pub Tally is Json

internal fn Tally.all_delivered(loaves: Loaves) -> Tally {
  Tally { planned: loaves, delivered: loaves }
}

internal fn Tally.plus(self, other: Tally) -> Tally {
  Tally {
    planned: @planned + other.planned,
    delivered: @delivered + other.delivered,
    redirected: @redirected + other.redirected,
    wasted: @wasted + other.wasted,
    never_started: @never_started + other.never_started,
  }
}

// Loaves that go to another order, as that order's product.
pub data Redirection { order: Text, product: Text, loaves: Loaves }

// What becomes of the loaves that one batch was to make for an order that has been cut.
pub type Account {
  pub readonly batch: Text,
  pub readonly stage: Text?,  // This is none if the batch hasn't started.
  pub readonly spent_per_loaf: Cost,
  pub readonly can_become: List<Text>,
  pub readonly loaves: Tally,
  pub readonly redirections: List<Redirection> = [],
}
  claim @loaves.redirected == @redirections.sum(each => each.loaves)
  // allow(slow-guard): the inner list is just the products of one dough.
  claim every each in @redirections { @can_become.has(each.product) }
  claim if @stage is none {
    @loaves.wasted == 0 and @spent_per_loaf == 0
  } else {
    @loaves.never_started == 0
  }

pub Account is Json

// Whether this has the stage, the cost and all the choices of dough for `product`, `elapsed` after
// its batch starts.
internal spec fn Account.is_at(
  self,
  product: Product,
  elapsed: Duration,
  products: [Product],
) -> Bool {
  @stage == product.stage_after(elapsed)?.name
    and @spent_per_loaf == (product.stage_after(elapsed)?.cost_so_far else 0)
    and @can_become == products
      .filter(other => product.can_become(other, elapsed))
      .map(other => Text(other.name()))
}

// The account of `loaves` of `product`, `elapsed` after their batch starts, before any are
// released.
internal fn Account.new(
  batch: Str,
  loaves: Loaves,
  product: Product,
  elapsed: Duration,
  products: [Product],
) -> Account {
  claim result.loaves.planned == loaves and result.loaves.delivered == loaves
  claim result.batch == batch and result.is_at(product, elapsed, products)

  // Dough can always go on to be what it was meant for, so it's never listed as good for nothing.
  claim if products.has(product) { result.can_become.has(product.name()) }

  step = product.stage_after(elapsed)
  possible = products.filter(other => product.can_become(other, elapsed))
  Account {
    batch,
    stage: step?.name,
    spent_per_loaf: step?.cost_so_far else 0,
    can_become: possible.map(other => Text(other.name())),
    loaves: Tally.all_delivered(loaves),
  }
}

// Releases loaves to another order.
internal fn Account.redirect(edit self, to: Order, loaves: Loaves) {
  require loaves <= @loaves.delivered, @can_become.has(to.product)
  claim @loaves.planned == old @loaves.planned
  claim @loaves.redirected == old @loaves.redirected + loaves and @waste() == (old self).waste()

  @loaves = Tally {
    ..@loaves,
    delivered: @loaves.delivered - loaves,
    redirected: @loaves.redirected + loaves,
  }

  @redirections.push(Redirection { order: to.id, product: to.product, loaves })
}

// Releases loaves that nobody takes.
internal fn Account.cancel(edit self, loaves: Loaves) {
  require loaves <= @loaves.delivered
  claim @loaves.planned == old @loaves.planned
  claim @loaves.delivered == old @loaves.delivered - loaves
  claim @loaves.redirected == old @loaves.redirected

  delivered = @loaves.delivered - loaves
  @loaves = if @stage is none {
    Tally { ..@loaves, delivered, never_started: @loaves.never_started + loaves }
  } else {
    Tally { ..@loaves, delivered, wasted: @loaves.wasted + loaves }
  }
}

// What was spent on the wasted loaves, in hundredths of a cent.
internal spec fn Account.waste(self) -> Int { @loaves.wasted * @spent_per_loaf.units }

// The bill for an order that has been cut. `loaves` is the total of its accounts.
pub type Cancellation {
  pub readonly order: Text,
  pub readonly customer: Text,
  pub readonly loaves: Tally,
  pub readonly charge: Charge,
  pub readonly accounts: List<Account>,
}
  claim @loaves.planned == @accounts.sum(account => account.loaves.planned)
  claim @loaves.delivered == @accounts.sum(account => account.loaves.delivered)
  claim @loaves.redirected == @accounts.sum(account => account.loaves.redirected)
  claim @loaves.wasted == @accounts.sum(account => account.loaves.wasted)
  claim @loaves.never_started == @accounts.sum(account => account.loaves.never_started)
  claim @charge.units == @accounts.sum(account => account.waste()) / 100

  // If nothing is thrown away, there's nothing to pay.
  claim if @loaves.wasted == 0 { @charge == 0 }

pub Cancellation is Json

internal fn Cancellation.new(order: Order, take accounts: List<Account>) -> Cancellation {
  claim if succeeds { result.accounts == old accounts }
  claim if succeeds {
    result.order == order.id and result.customer == order.customer
  }

  var loaves = Tally {}
  for account in accounts { loaves = loaves.plus(account.loaves) }
  charge = charges.for_waste(accounts.map(account => Waste {
    loaves: account.loaves.wasted,
    spent_per_loaf: account.spent_per_loaf,
  }))

  Cancellation { order: order.id, customer: order.customer, loaves, charge, accounts }
}
