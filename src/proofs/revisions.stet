// From what's known of the schedule's positions to what a caller is promised.
part of revisions

// Whether the cancellations are those of the cuts, in the same order.
spec fn match_cuts(cancellations: [Cancellation], schedule: Schedule, requests: Requests) -> Bool {
  cancellations.size == requests.cuts.size and every at, cut in cancellations {
    schedule.bookings.get(requests.cuts[at].booking)?.order is some(order)
      and cut.order == order.id
      and cut.customer == order.customer
      and cut.loaves.planned == order.loaves
      and cut.loaves.delivered == order.loaves - requests.cuts[at].loaves
  }
}

spec fn accounts_of(released: [Release], cut: Int) -> [Account] {
  released.filter(each => each.cut == cut).map(each => each.account)
}

proof fn cuts_as_promised(
  recipes: Recipes,
  plan: Plan,
  changes: Changes,
  schedule: Schedule,
  requests: Requests,
  cancellations: [Cancellation],
) {
  require schedule.is_of(recipes, plan), requests.is_of(schedule, changes)
  require match_cuts(cancellations, schedule, requests)
  claim promises.cuts_are_billed(cancellations, plan, changes)

  prove every at, order in plan.orders {
    cancellations.count(cut => cut.order == order.id)
      == requests.cuts.count(cut => cut.booking == at)
  }
}

proof fn accounts_as_promised(
  recipes: Recipes,
  plan: Plan,
  changes: Changes,
  schedule: Schedule,
  requests: Requests,
  released: [Release],
  cancellations: [Cancellation],
) {
  require schedule.is_of(recipes, plan), requests.is_of(schedule, changes)
  require releases.account_for_cuts(released, recipes, plan, schedule, requests)
  require match_cuts(cancellations, schedule, requests)
  require every at, cut in cancellations { cut.accounts == accounts_of(released, at) }
  claim every cut in cancellations { promises.accounts_are_true(cut, recipes, plan, changes) }

  prove every each in released {
    promises.is_account_of(
      each.account,
      plan.orders[requests.cuts[each.cut].booking],
      recipes,
      plan,
      changes.at,
    )
  }

  prove every each in released {
    every to in each.account.redirections {
      promises.is_wanted(to.order, to.product, plan, changes)
    }
  }
}

proof fn kept_as_promised(
  recipes: Recipes,
  plan: Plan,
  changes: Changes,
  schedule: Schedule,
  requests: Requests,
  cancellations: [Cancellation],
) {
  require schedule.is_of(recipes, plan), requests.is_of(schedule, changes)
  require match_cuts(cancellations, schedule, requests)
  claim schedule.total_loaves - cancellations.sum(cut => cut.loaves.planned - cut.loaves.delivered)
    == plan.orders.sum(order => min(order.loaves, changes.total_for(order)))

  amounts = plan.orders.map(order => max(order.loaves - changes.total_for(order), 0))
  sum_of_requests(requests.cuts, amounts)
  prove cancellations.sum(cut => cut.loaves.planned - cut.loaves.delivered)
    == requests.cuts.sum(cut => cut.loaves)
  prove schedule.total_loaves == plan.orders.sum(order => order.loaves)
}

// If each amount but 0 has one request, the requests add up to the amounts.
proof fn sum_of_requests(requests: [Request], amounts: [Int]) {
  require every each in requests { amounts.get(each.booking) == each.loaves }
  require every at, amount in amounts {
    requests.count(each => each.booking == at) == (if amount == 0 { 0 } else { 1 })
  }

  claim requests.sum(each => each.loaves) == amounts.sum()

  if requests.last() is some(last) {
    sum_of_requests(requests[..requests.size - 1], amounts.with_item_at(last.booking, 0))
  }
}

proof fn increases_as_promised(
  recipes: Recipes,
  plan: Plan,
  changes: Changes,
  schedule: Schedule,
  requests: Requests,
  demands: [Demand],
  increases: [Increase],
) {
  require schedule.is_of(recipes, plan), requests.is_of(schedule, changes)
  require requests.has_demands(demands, recipes, schedule), match_demands(increases, demands)
  require every at, each in increases { each.rushed == 0 or demands[at].can_rush }
  claim promises.increases_are_answered(increases, recipes, plan, changes)

  prove every at, order in plan.orders {
    increases.count(each => each.order == order.id)
      == requests.increases.count(each => each.booking == at)
  }
}

// Whether each demand has the dough and the timing that the promises would find from its id.
spec fn are_looked_up(demands: [Demand], recipes: Recipes, orders: [Order], at: Moment) -> Bool {
  every demand in demands {
    demand.can_rush == promises.is_in_time(demand.booking.order.id, recipes, orders, at)
      and every dough: Int {
        promises.is_of_dough(demand.booking.order.id, dough, recipes, orders)
          == (demand.dough == dough)
      }
  }
}

proof fn demands_as_promised(
  recipes: Recipes,
  plan: Plan,
  schedule: Schedule,
  requests: Requests,
  demands: [Demand],
) {
  require schedule.is_of(recipes, plan), requests.has_demands(demands, recipes, schedule)
  claim are_looked_up(demands, recipes, plan.orders, requests.at)
}

proof fn minimums_as_promised(
  recipes: Recipes,
  plan: Plan,
  at: Moment,
  demands: [Demand],
  redirected_alone: [Loaves],
  increases: [Increase],
) {
  require are_looked_up(demands, recipes, plan.orders, at), match_demands(increases, demands)
  require follow_rush_rules(increases, recipes.doughs, demands, redirected_alone)
  claim promises.minimums_are_kept(increases, recipes, plan.orders, at)

  prove every position, dough in recipes.doughs {
    every customer: Text {
      promises.keeps_minimum(
        promises.in_time_for(customer, position, increases, recipes, plan.orders, at),
        dough.rush.min_loaves else 0,
      )
    }
  } by {
    needed = rush.needed_alone(customer, position, demands, redirected_alone)
    is_rushed = needed >= (dough.rush.min_loaves else 0)
    totals_of_one_customer(
      customer, position, is_rushed, recipes, plan.orders, at, demands, redirected_alone, increases,
    )
  }
}

// The totals of one customer and dough, if what they still need is either all rushed or all short.
proof fn totals_of_one_customer(
  customer: Str,
  dough: Int,
  is_rushed: Bool,
  recipes: Recipes,
  orders: [Order],
  at: Moment,
  demands: [Demand],
  redirected_alone: [Loaves],
  increases: [Increase],
) {
  require are_looked_up(demands, recipes, orders, at), match_demands(increases, demands)
  require every i, each in increases {
    redirected_alone.get(i) is some(alone) and alone <= each.redirected
  }

  require every i, each in increases {
    if each.customer == customer and demands[i].dough == dough and demands[i].can_rush {
      if is_rushed { each.short == 0 } else { each.rushed == 0 }
    }
  }

  spec counted = promises.in_time_for(customer, dough, increases, recipes, orders, at)
  spec needed = rush.needed_alone(customer, dough, demands, redirected_alone)
  claim counted.sum(each => each.short) <= needed <= counted.sum(each => each.extra)
  claim if is_rushed {
    counted.sum(each => each.short) == 0
  } else {
    counted.sum(each => each.rushed) == 0
  }

  if not demands.is_empty() {
    last = demands.size - 1
    totals_of_one_customer(
      customer,
      dough,
      is_rushed,
      recipes,
      orders,
      at,
      demands[..last],
      redirected_alone,
      increases[..last],
    )
  }
}

proof fn redirected_as_promised(
  released: [Release],
  cancellations: [Cancellation],
  credits: [Credit],
  increases: [Increase],
) {
  require every each in released { each.cut < cancellations.size }
  require every at, cut in cancellations { cut.accounts == accounts_of(released, at) }
  require every each in increases {
    each.redirected
      == sent_to(each.order, released, credits.flat_map(credit => credit.redirections))
  }

  claim every each in increases {
    each.redirected
      == promises.redirected_to(each.order, cancellations)
        + promises.credited_for(each.order, credits)
  } by {
    redirected_by_cuts(each.order, released, cancellations)
    taken_by_credits(each.order, credits)
  }
}

// Grouping the accounts by their cuts loses none of their redirections.
proof fn redirected_by_cuts(order: Str, released: [Release], cancellations: [Cancellation]) {
  require every at, cut in cancellations { cut.accounts == accounts_of(released, at) }
  claim promises.redirected_to(order, cancellations)
    == released.sum(each => if each.cut < cancellations.size {
      promises.given_to(order, each.account.redirections)
    } else {
      0
    })

  if not cancellations.is_empty() {
    redirected_by_cuts(order, released, cancellations[..cancellations.size - 1])
  }
}

proof fn taken_by_credits(order: Str, credits: [Credit]) {
  claim promises.credited_for(order, credits)
    == promises.spares_to(order, credits.flat_map(each => each.redirections))

  if not credits.is_empty() { taken_by_credits(order, credits[..credits.size - 1]) }
}

proof fn carried_as_promised(earlier: [EarlierCut], plan: Plan, at: Moment) {
  require earlier_cuts.are_carried_from(earlier, plan, at)
  claim earlier.sum(cut => cut.holdings.sum(each => each.spare.loaves))
    == plan.spares.sum(entry => entry.loaves())
}

proof fn takers_as_promised(
  recipes: Recipes,
  plan: Plan,
  changes: Changes,
  schedule: Schedule,
  requests: Requests,
  earlier: [EarlierCut],
  credits: [Credit],
) {
  require schedule.is_of(recipes, plan), requests.is_of(schedule, changes)
  require releases.go_to_increases(earlier, schedule, requests.increases),
    settle_each_cut(credits, earlier)
  claim every credit in credits {
    every to in credit.redirections { promises.is_wanted(to.order, to.product, plan, changes) }
  }

  prove every cut in earlier {
    every holding in cut.holdings {
      every to in holding.redirections { promises.is_wanted(to.order, to.product, plan, changes) }
    }
  }
}

proof fn orders_as_promised(
  recipes: Recipes,
  plan: Plan,
  changes: Changes,
  schedule: Schedule,
  requests: Requests,
  increases: [Increase],
  orders: [Order],
) {
  require schedule.is_of(recipes, plan), requests.is_of(schedule, changes)
  require revised_plans.match_orders(orders, schedule, requests, increases)
  claim every at, order in orders {
    order.loaves == changes.total_for(plan.orders[at]) - promises.shortfall(order.id, increases)
  }

  prove every at, order in plan.orders {
    revised_plans.asked_of(at, requests.increases) - revised_plans.asked_of(at, requests.cuts)
      == changes.total_for(order) - order.loaves
  } by {
    asked_each_time(at, requests.cuts, order.loaves - changes.total_for(order))
    asked_each_time(at, requests.increases, changes.total_for(order) - order.loaves)
  }
}

proof fn asked_each_time(booking: Int, requests: [Request], loaves: Int) {
  require every each in requests {
    if each.booking == booking { each.loaves == loaves }
  }

  claim revised_plans.asked_of(booking, requests)
    == loaves * requests.count(each => each.booking == booking)
}

proof fn rushes_as_promised(
  recipes: Recipes,
  plan: Plan,
  at: Moment,
  demands: [Demand],
  increases: [Increase],
  groups: [Rushed],
  rushes: [Rush],
) {
  require have_own_names(recipes.doughs), are_looked_up(demands, recipes, plan.orders, at)
  require match_demands(increases, demands)
  require rush.are_groups_of(groups, recipes.doughs, demands, increases)
  require rushes.size == groups.size
  require every position, group in groups {
    recipes.doughs.get(group.dough) is some(dough)
      and promises.is_bill_for(rushes[position], dough, group.increases)
  }

  claim promises.rushes_are_billed(rushes, increases, recipes, plan)

  prove every dough in 0..recipes.doughs.size {
    rush.rushed_in(dough, demands, increases)
      == promises.rushed_from(dough, increases, recipes, plan.orders)
  } by {
    group_as_promised(dough, recipes, plan.orders, at, demands, increases)
  }

  prove every position, dough in recipes.doughs {
    rushes.count(rush => rush.dough == dough.first_stage.name)
      == groups.count(group => group.dough == position)
  }
}

proof fn group_as_promised(
  dough: Int,
  recipes: Recipes,
  orders: [Order],
  at: Moment,
  demands: [Demand],
  increases: [Increase],
) {
  require are_looked_up(demands, recipes, orders, at)
  require every i, each in increases { demands.get(i)?.booking.order.id == each.order }
  claim rush.rushed_in(dough, demands, increases)
    == promises.rushed_from(dough, increases, recipes, orders)

  if not increases.is_empty() {
    group_as_promised(dough, recipes, orders, at, demands, increases[..increases.size - 1])
  }
}

proof fn leftovers_as_promised(
  recipes: Recipes,
  plan: Plan,
  schedule: Schedule,
  requests: Requests,
  demands: [Demand],
  on_offer: [Spares],
  increases: [Increase],
) {
  require schedule.is_of(recipes, plan), schedule.has_starts_of(plan)
  require requests.has_demands(demands, recipes, schedule), match_demands(increases, demands)
  require leftovers.suit_none(
    recipes,
    schedule,
    demands,
    on_offer.flat_map(cut => cut.lots),
    increases,
  )
  claim promises.nothing_wanted_is_spare(on_offer, increases, recipes, plan)
}

proof fn waste_is_among_spares(revision: Revision, recipes: Recipes, plan: Plan) {
  require every cut in revision.cancellations { promises.stays_on_offer(cut, revision.plan.spares) }
  require promises.nothing_wanted_is_spare(revision.plan.spares, revision.increases, recipes, plan)
  claim promises.nothing_wanted_is_wasted(revision.cancellations, revision.increases, recipes, plan)
}
