// The words that the claims on `revise` use. They speak of what a caller gives and gets, and never
// of the positions that the library works with.
import ./accounts { Account, Cancellation, Redirection, Tally }
import ./changes { Changes }
import ./credits { Credit }
import ./earlier_cuts { EarlierCut, SpareRedirection }
import ./increases { Increase }
import ./plans { Order, Plan }
import ./recipes { Dough, Recipes }
import ./revisions { Revision }
import ./rush { Rush }
import ./spares { Spares }

// Each order is delivered the loaves that it had and still wants. The other fates are those of the
// cancellations.
pub spec fn tally_is_true(revision: Revision, plan: Plan, changes: Changes) -> Bool {
  revision.loaves.delivered == plan.orders.sum(order => min(order.loaves, changes.total_for(order)))
    and is_total_of(revision.loaves, revision.cancellations)
}

pub spec fn is_total_of(tally: Tally, cancellations: [Cancellation]) -> Bool {
  tally.redirected == cancellations.sum(cut => cut.loaves.redirected)
    and tally.wasted == cancellations.sum(cut => cut.loaves.wasted)
    and tally.never_started == cancellations.sum(cut => cut.loaves.never_started)
}

// Each order that goes down has one cancellation, and no other has any. It covers all of the
// order's loaves, and leaves exactly those that were last asked for.
pub spec fn cuts_are_billed(cancellations: [Cancellation], plan: Plan, changes: Changes) -> Bool {
  (every order in plan.orders {
    cancellations.count(cut => cut.order == order.id)
      == (if changes.total_for(order) < order.loaves { 1 } else { 0 })
  })
    and every cut in cancellations {
      any order in plan.orders {
        cut.order == order.id
          and cut.customer == order.customer
          and cut.loaves.planned == order.loaves
          and cut.loaves.delivered == changes.total_for(order)
      }
    }
}

// Each account is for a line of its order in the batch that it names. It has the stage, the cost
// and the choices of that dough at the time of the changes, and gives only to orders that go up.
pub spec fn accounts_are_true(
  cut: Cancellation,
  recipes: Recipes,
  plan: Plan,
  changes: Changes,
) -> Bool {
  every account in cut.accounts {
    (any order in plan.orders {
      order.id == cut.order and is_account_of(account, order, recipes, plan, changes.at)
    }) and every to in account.redirections { is_wanted(to.order, to.product, plan, changes) }
  }
}

pub spec fn is_account_of(
  account: Account,
  order: Order,
  recipes: Recipes,
  plan: Plan,
  at: Moment,
) -> Bool {
  any batch in plan.batches {
    batch.id == account.batch
      and (any line in batch.lines {
        line.order == order.id and line.loaves == account.loaves.planned
      })
      and any product in recipes.products {
        product.name() == order.product
          and account.is_at(product, at - batch.start, recipes.products)
      }
  }
}

pub spec fn is_wanted(id: Str, product: Str, plan: Plan, changes: Changes) -> Bool {
  any order in plan.orders {
    order.id == id and order.product == product and changes.total_for(order) > order.loaves
  }
}

// Each order that goes up has one increase, for the difference, and no other has any. It's only
// rushed if a batch started now would be in time.
pub spec fn increases_are_answered(
  increases: [Increase],
  recipes: Recipes,
  plan: Plan,
  changes: Changes,
) -> Bool {
  (every order in plan.orders {
    increases.count(each => each.order == order.id)
      == (if changes.total_for(order) > order.loaves { 1 } else { 0 })
  })
    and every each in increases {
      any order in plan.orders {
        each.order == order.id
          and each.customer == order.customer
          and each.extra == changes.total_for(order) - order.loaves
          and (each.rushed == 0 or order.is_ready_from(changes.at, recipes))
      }
    }
}

// Each customer is judged separately, for each dough.
pub spec fn minimums_are_kept(
  increases: [Increase],
  recipes: Recipes,
  orders: [Order],
  at: Moment,
) -> Bool {
  every position, dough in recipes.doughs {
    every customer: Text {
      keeps_minimum(
        in_time_for(customer, position, increases, recipes, orders, at),
        dough.rush.min_loaves else 0,
      )
    }
  }
}

// Loaves that could be rushed are short only if all of them are, and they're under the minimum. So
// without one, none is. They're rushed only if the customer asked for at least that many more.
pub spec fn keeps_minimum(increases: [Increase], least: Int) -> Bool {
  rushed = increases.sum(each => each.rushed)
  short = increases.sum(each => each.short)
  (short == 0 or (rushed == 0 and short < least))
    and (rushed == 0 or increases.sum(each => each.extra) >= least)
}

// One customer's increases of one dough, if a batch started at `at` would be in time for them.
pub spec fn in_time_for(
  customer: Str,
  dough: Int,
  increases: [Increase],
  recipes: Recipes,
  orders: [Order],
  at: Moment,
) -> [Increase] {
  increases.filter(each => {
    each.customer == customer
      and is_of_dough(each.order, dough, recipes, orders)
      and is_in_time(each.order, recipes, orders, at)
  })
}

pub spec fn is_in_time(id: Str, recipes: Recipes, orders: [Order], start: Moment) -> Bool {
  orders.any(order => order.id == id and order.is_ready_from(start, recipes))
}

pub spec fn redirected_to(order: Str, cancellations: [Cancellation]) -> Int {
  cancellations.sum(cut => cut.accounts.sum(account => given_to(order, account.redirections)))
}

pub spec fn given_to(order: Str, redirections: [Redirection]) -> Int {
  redirections.sum(to => if to.order == order { to.loaves } else { 0 })
}

pub spec fn credited_for(order: Str, credits: [Credit]) -> Int {
  credits.sum(credit => spares_to(order, credit.redirections))
}

pub spec fn spares_to(order: Str, redirections: [SpareRedirection]) -> Int {
  redirections.sum(to => if to.order == order { to.loaves } else { 0 })
}

// Each order ends at the total that was last asked for, less what it's told that it's short.
// Nothing else about it changes, whatever other customers do.
pub spec fn orders_are_revised(revision: Revision, plan: Plan, changes: Changes) -> Bool {
  revision.plan.orders.size == plan.orders.size and every at, order in revision.plan.orders {
    is_but_for_loaves(order, plan.orders[at])
      and order.loaves
        == changes.total_for(plan.orders[at]) - shortfall(order.id, revision.increases)
  }
}

pub spec fn is_but_for_loaves(order: Order, other: Order) -> Bool {
  order == Order { ..other, loaves: order.loaves }
}

pub spec fn shortfall(order: Str, increases: [Increase]) -> Int {
  increases.sum(each => if each.order == order { each.short } else { 0 })
}

// Each dough that needs rushing has one rush, and no other has any. The claims on Rush say how its
// fees are then split.
pub spec fn rushes_are_billed(
  rushes: [Rush],
  increases: [Increase],
  recipes: Recipes,
  plan: Plan,
) -> Bool {
  (every at, dough in recipes.doughs {
    rushes.count(rush => rush.dough == dough.first_stage.name)
      == (if rushed_from(at, increases, recipes, plan.orders).is_empty() { 0 } else { 1 })
  })
    and every rush in rushes {
      any at, dough in recipes.doughs {
        is_bill_for(rush, dough, rushed_from(at, increases, recipes, plan.orders))
      }
    }
}

// The rush is on its own dough's terms, and each customer is charged once, for their own loaves.
pub spec fn is_bill_for(rush: Rush, dough: Dough, increases: [Increase]) -> Bool {
  rush.dough == dough.first_stage.name and rush.terms == dough.rush and every customer: Text {
    rush.charges.count(each => each.customer == customer) <= 1
      and rush.charges.sum(each => if each.customer == customer { each.loaves } else { 0 })
        == rushed_for(customer, increases)
  }
}

pub spec fn rushed_for(customer: Str, increases: [Increase]) -> Int {
  increases.sum(each => if each.customer == customer { each.rushed } else { 0 })
}

// `dough` is a position in the list of doughs.
pub spec fn rushed_from(
  dough: Int,
  increases: [Increase],
  recipes: Recipes,
  orders: [Order],
) -> [Increase] {
  increases.filter(each => each.rushed > 0 and is_of_dough(each.order, dough, recipes, orders))
}

pub spec fn is_of_dough(id: Str, dough: Int, recipes: Recipes, orders: [Order]) -> Bool {
  orders.any(
    order => order.id == id
      and recipes.products.any(
        product => product.name() == order.product and product.dough == dough
      )
  )
}

// No dough is thrown away while an increase that could have used it is rushed or left short.
pub spec fn nothing_wanted_is_wasted(
  cancellations: [Cancellation],
  increases: [Increase],
  recipes: Recipes,
  plan: Plan,
) -> Bool {
  every cut in cancellations {
    every account in cut.accounts {
      every each in increases {
        if account.loaves.wasted > 0 and each.rushed + each.short > 0 {
          not suits(account.batch, account.can_become, each.order, recipes, plan)
        }
      }
    }
  }
}

// Nor is a spare left on offer, whether or not it has been started.
pub spec fn nothing_wanted_is_spare(
  on_offer: [Spares],
  increases: [Increase],
  recipes: Recipes,
  plan: Plan,
) -> Bool {
  every cut in on_offer {
    every spare in cut.lots {
      every each in increases {
        if each.rushed + each.short > 0 {
          not suits(spare.batch, spare.can_become, each.order, recipes, plan)
        }
      }
    }
  }
}

spec fn suits(batch_id: Str, can_become: [Text], id: Str, recipes: Recipes, plan: Plan) -> Bool {
  any order in plan.orders {
    order.id == id and can_become.has(order.product) and any batch in plan.batches {
      batch.id == batch_id and order.is_ready_from(batch.start, recipes)
    }
  }
}

// A cut's wasted and never started loaves go on offer, as they are, and stand at its charge.
pub spec fn stays_on_offer(cut: Cancellation, on_offer: [Spares]) -> Bool {
  cut.loaves.wasted + cut.loaves.never_started == 0
    or any entry in on_offer { entry.are_left_by(cut) }
}

// `earlier` says what becomes of each of the plan's spares, and the claims on Holding say that none
// is taken twice, once it has lapsed, or as a product that it can't become. Each cut is credited
// down to what was spent on its untaken loaves, and the revised plan carries that amount on.
pub spec fn spares_are_settled(
  earlier: [EarlierCut],
  revision: Revision,
  plan: Plan,
  at: Moment,
) -> Bool {
  earlier_cuts.are_carried_from(earlier, plan, at)
    and credits.settle_each_cut(revision.credits, earlier)
    and every cut in earlier { is_carried_on(cut, revision.plan.spares) }
}

pub spec fn is_carried_on(cut: EarlierCut, on_offer: [Spares]) -> Bool {
  cut.on_offer() == 0 or any entry in on_offer { cut.goes_on_as(entry) }
}

// The claim on SpareTally then leaves just one number for `lapsed`.
pub spec fn spares_are_counted(revision: Revision, plan: Plan) -> Bool {
  counts = revision.spare_loaves
  counts.carried == plan.spares.sum(entry => entry.loaves())
    and counts.new == revision.loaves.wasted + revision.loaves.never_started
    and counts.taken == revision.credits.sum(credit => credit.loaves)
    and counts.on_offer == revision.plan.spares.sum(entry => entry.loaves())
}
