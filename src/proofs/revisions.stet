// From what's known of the schedule's positions to what a caller is promised.
part of revisions

// Whether the cancellations are those of the cuts, in the same order.
spec fn match_cuts(cancellations: [Cancellation], schedule: Schedule, requests: Requests) -> Bool {
  cancellations.size == requests.cuts.size and every at, cut in cancellations {
    schedule.bookings.get(requests.cuts[at].booking)?.order is some(order)
      and cut.order == order.id
      and cut.customer == order.customer
      and cut.loaves.planned == order.loaves
      and cut.loaves.delivered == order.loaves - requests.cuts[at].loaves
  }
}

spec fn accounts_of(released: [Release], cut: Int) -> [Account] {
  released.filter(each => each.cut == cut).map(each => each.account)
}

proof fn cuts_as_promised(
  recipes: Recipes,
  plan: Plan,
  changes: Changes,
  schedule: Schedule,
  requests: Requests,
  cancellations: [Cancellation],
) {
  require schedule.is_of(recipes, plan), requests.is_of(schedule, changes)
  require match_cuts(cancellations, schedule, requests)
  claim promises.cuts_are_billed(cancellations, plan, changes)

  prove every at, order in plan.orders {
    cancellations.count(cut => cut.order == order.id)
      == requests.cuts.count(cut => cut.booking == at)
  }
}

proof fn accounts_as_promised(
  recipes: Recipes,
  plan: Plan,
  changes: Changes,
  schedule: Schedule,
  requests: Requests,
  released: [Release],
  cancellations: [Cancellation],
) {
  require schedule.is_of(recipes, plan), requests.is_of(schedule, changes)
  require releases.are_of(released, recipes, plan, schedule, requests)
  require match_cuts(cancellations, schedule, requests)
  require every at, cut in cancellations { cut.accounts == accounts_of(released, at) }
  claim every cut in cancellations { promises.accounts_are_true(cut, recipes, plan, changes) }

  prove every each in released {
    promises.is_account_of(
      each.account,
      plan.orders[requests.cuts[each.cut].booking],
      recipes,
      plan,
      changes.at,
    )
  }

  prove every each in released {
    every to in each.account.redirections {
      promises.is_wanted(to.order, to.product, plan, changes)
    }
  }
}

proof fn kept_as_promised(
  recipes: Recipes,
  plan: Plan,
  changes: Changes,
  schedule: Schedule,
  requests: Requests,
  cancellations: [Cancellation],
) {
  require schedule.is_of(recipes, plan), requests.is_of(schedule, changes)
  require match_cuts(cancellations, schedule, requests)
  claim schedule.total_loaves - cancellations.sum(cut => cut.loaves.planned - cut.loaves.delivered)
    == plan.orders.sum(order => min(order.loaves, changes.total_for(order)))

  amounts = plan.orders.map(order => max(order.loaves - changes.total_for(order), 0))
  sum_of_requests(requests.cuts, amounts)
  prove cancellations.sum(cut => cut.loaves.planned - cut.loaves.delivered)
    == requests.cuts.sum(cut => cut.loaves)
  prove schedule.total_loaves == plan.orders.sum(order => order.loaves)
}

// If each amount but 0 has one request, the requests add up to the amounts.
proof fn sum_of_requests(requests: [Request], amounts: [Int]) {
  require every each in requests { amounts.get(each.booking) == each.loaves }
  require every at, amount in amounts {
    requests.count(each => each.booking == at) == (if amount == 0 { 0 } else { 1 })
  }

  claim requests.sum(each => each.loaves) == amounts.sum()

  if requests.last() is some(last) {
    sum_of_requests(requests[..requests.size - 1], amounts.with_item_at(last.booking, 0))
  }
}

// Whether the increases are those that were requested, in the same order.
spec fn match_increases(
  increases: [Increase],
  recipes: Recipes,
  schedule: Schedule,
  requests: Requests,
) -> Bool {
  increases.size == requests.increases.size and every at, each in increases {
    schedule.bookings.get(requests.increases[at].booking) is some(booking)
      and each.order == booking.order.id
      and each.customer == booking.order.customer
      and each.extra == requests.increases[at].loaves
      and booking.product < recipes.products.size
      and (each.rushed == 0 or booking.can_start_at(recipes, requests.at))
  }
}

// Whether just the loaves that are too late to rush are short.
spec fn are_short_only_if_late(
  increases: [Increase],
  recipes: Recipes,
  schedule: Schedule,
  requests: Requests,
) -> Bool {
  every at, each in increases {
    requests.increases.get(at) is some(request)
      and schedule.bookings.get(request.booking) is some(booking)
      and booking.product < recipes.products.size
      and (each.short == 0 or not booking.can_start_at(recipes, requests.at))
  }
}

proof fn increases_as_promised(
  recipes: Recipes,
  plan: Plan,
  changes: Changes,
  schedule: Schedule,
  requests: Requests,
  increases: [Increase],
) {
  require schedule.is_of(recipes, plan), requests.is_of(schedule, changes)
  require match_increases(increases, recipes, schedule, requests)
  claim promises.increases_are_answered(increases, recipes, plan, changes)

  prove every at, order in plan.orders {
    increases.count(each => each.order == order.id)
      == requests.increases.count(each => each.booking == at)
  }
}

// The totals of one customer and dough, once their rush has been either refused or left alone.
proof fn totals_once_judged(
  customer: Str,
  dough: Int,
  is_refused: Bool,
  before: [Increase],
  after: [Increase],
  recipes: Recipes,
  orders: [Order],
  at: Moment,
) {
  require after.size == before.size
  require every i, each in before {
    after[i].order == each.order
      and after[i].customer == each.customer
      and after[i].extra == each.extra
  }

  require every i, each in before {
    if each.customer == customer
        and promises.is_of_dough(each.order, dough, recipes, orders)
        and promises.is_in_time(each.order, recipes, orders, at) {
      after[i].rushed + after[i].short == each.rushed
        and if is_refused { after[i].rushed == 0 } else { after[i].short == 0 }
    }
  }

  spec asked = promises.in_time_for(customer, dough, before, recipes, orders, at)
  spec judged = promises.in_time_for(customer, dough, after, recipes, orders, at)
  spec needed = asked.sum(each => each.rushed)
  claim judged.sum(each => each.extra) == asked.sum(each => each.extra)
  claim judged.sum(each => each.rushed) == (if is_refused { 0 } else { needed })
  claim judged.sum(each => each.short) == (if is_refused { needed } else { 0 })

  if not before.is_empty() {
    last = before.size - 1
    totals_once_judged(
      customer,
      dough,
      is_refused,
      before[..last],
      after[..last],
      recipes,
      orders,
      at,
    )
  }
}

proof fn redirected_as_promised(
  released: [Release],
  cancellations: [Cancellation],
  credits: [Credit],
  increases: [Increase],
) {
  require every each in released { each.cut < cancellations.size }
  require every at, cut in cancellations { cut.accounts == accounts_of(released, at) }
  require every each in increases {
    each.redirected
      == released.sum(release => promises.given_to(each.order, release.account.redirections))
        + promises.spares_to(each.order, credits.flat_map(credit => credit.redirections))
  }

  claim every each in increases {
    each.redirected
      == promises.redirected_to(each.order, cancellations)
        + promises.credited_for(each.order, credits)
  } by {
    redirected_by_cuts(each.order, released, cancellations)
    taken_by_credits(each.order, credits)
  }
}

// Grouping the accounts by their cuts loses none of their redirections.
proof fn redirected_by_cuts(order: Str, released: [Release], cancellations: [Cancellation]) {
  require every at, cut in cancellations { cut.accounts == accounts_of(released, at) }
  claim promises.redirected_to(order, cancellations)
    == released.sum(each => if each.cut < cancellations.size {
      promises.given_to(order, each.account.redirections)
    } else {
      0
    })

  if not cancellations.is_empty() {
    redirected_by_cuts(order, released, cancellations[..cancellations.size - 1])
  }
}

proof fn taken_by_credits(order: Str, credits: [Credit]) {
  claim promises.credited_for(order, credits)
    == promises.spares_to(order, credits.flat_map(each => each.redirections))

  if not credits.is_empty() { taken_by_credits(order, credits[..credits.size - 1]) }
}

proof fn carried_as_promised(earlier: [EarlierCut], plan: Plan, at: Moment) {
  require spares.are_of(earlier, plan, at)
  claim earlier.sum(cut => cut.holdings.sum(each => each.spare.loaves))
    == plan.spares.sum(entry => entry.loaves())
}

proof fn takers_as_promised(
  recipes: Recipes,
  plan: Plan,
  changes: Changes,
  schedule: Schedule,
  requests: Requests,
  earlier: [EarlierCut],
  credits: [Credit],
) {
  require schedule.is_of(recipes, plan), requests.is_of(schedule, changes)
  require releases.go_to_increases(earlier, schedule, requests.increases),
    spares.are_for(credits, earlier)
  claim every credit in credits {
    every to in credit.redirections { promises.is_wanted(to.order, to.product, plan, changes) }
  }

  prove every cut in earlier {
    every holding in cut.holdings {
      every to in holding.redirections { promises.is_wanted(to.order, to.product, plan, changes) }
    }
  }
}

spec fn asked_of(booking: Int, requests: [Request]) -> Int {
  requests.sum(each => if each.booking == booking { each.loaves } else { 0 })
}

spec fn match_orders(
  orders: [Order],
  schedule: Schedule,
  requests: Requests,
  increases: [Increase],
) -> Bool {
  orders.size == schedule.bookings.size and every at, order in orders {
    promises.is_but_for_loaves(order, schedule.bookings[at].order)
      and order.loaves
        == schedule.bookings[at].order.loaves
          - asked_of(at, requests.cuts)
          + asked_of(at, requests.increases)
          - promises.shortfall(order.id, increases)
  }
}

proof fn orders_as_promised(
  recipes: Recipes,
  plan: Plan,
  changes: Changes,
  schedule: Schedule,
  requests: Requests,
  increases: [Increase],
  orders: [Order],
) {
  require schedule.is_of(recipes, plan), requests.is_of(schedule, changes)
  require match_orders(orders, schedule, requests, increases)
  claim every at, order in orders {
    order.loaves == changes.total_for(plan.orders[at]) - promises.shortfall(order.id, increases)
  }

  prove every at, order in plan.orders {
    asked_of(at, requests.increases) - asked_of(at, requests.cuts)
      == changes.total_for(order) - order.loaves
  } by {
    asked_each_time(at, requests.cuts, order.loaves - changes.total_for(order))
    asked_each_time(at, requests.increases, changes.total_for(order) - order.loaves)
  }
}

proof fn asked_each_time(booking: Int, requests: [Request], loaves: Int) {
  require every each in requests {
    if each.booking == booking { each.loaves == loaves }
  }

  claim asked_of(booking, requests) == loaves * requests.count(each => each.booking == booking)
}

spec fn are_groups_of(
  groups: [Rushed],
  increases: [Increase],
  recipes: Recipes,
  orders: [Order],
) -> Bool {
  (every group in groups {
    group.increases == promises.rushed_from(group.dough, increases, recipes, orders)
  })
    and every at in 0..recipes.doughs.size {
      groups.count(group => group.dough == at)
        == (if promises.rushed_from(at, increases, recipes, orders).is_empty() { 0 } else { 1 })
    }
}

proof fn rushes_as_promised(
  recipes: Recipes,
  plan: Plan,
  schedule: Schedule,
  increases: [Increase],
  groups: [Rushed],
  rushes: [Rush],
) {
  require schedule.is_of(recipes, plan), have_own_names(recipes.doughs)
  require are_groups_of(groups, increases, recipes, schedule.bookings.map(booking => booking.order))
  require rushes.size == groups.size
  require every at, group in groups {
    recipes.doughs.get(group.dough) is some(dough)
      and promises.is_bill_for(rushes[at], dough, group.increases)
  }

  claim promises.rushes_are_billed(rushes, increases, recipes, plan)

  prove schedule.bookings.map(booking => booking.order) == plan.orders
  prove every at, dough in recipes.doughs {
    rushes.count(rush => rush.dough == dough.first_stage.name)
      == groups.count(group => group.dough == at)
  }
}

proof fn sum_of_one_key(entries: [MapEntry<Text, Loaves>], key: Str) {
  require every i in 0..entries.size {
    every j in 0..i { entries[i].key != entries[j].key }
  }

  claim entries.sum(each => if each.key == key { each.value } else { 0 })
    == (entries.first_where(each => each.key == key)?.value else 0)
}

spec fn are_noted(earliest: Map<Text, Moment>, products: [Text], start: Moment) -> Bool {
  every product in products { earliest.get(product) is some(noted) and noted <= start }
}

spec fn is_noted(earliest: Map<Text, Moment>, spare: Spare, schedule: Schedule) -> Bool {
  schedule.mixes.get(spare.batch) is some(mix) and are_noted(earliest, spare.can_become, mix.start)
}

// Whether no untaken lot suits an increase that's still wanting.
spec fn match_waste(
  recipes: Recipes,
  schedule: Schedule,
  requests: Requests,
  untaken: [Spare],
  increases: [Increase],
) -> Bool {
  every spare in untaken {
    every at, each in increases {
      if each.redirected < each.extra
          and schedule.mixes.get(spare.batch) is some(mix)
          and requests.increases.get(at) is some(request)
          and schedule.bookings.get(request.booking) is some(booking)
          and booking.product < recipes.products.size
          and spare.can_become.has(booking.order.product) {
        not booking.can_start_at(recipes, mix.start)
      }
    }
  }
}

proof fn waste_as_promised(
  recipes: Recipes,
  plan: Plan,
  schedule: Schedule,
  requests: Requests,
  cancellations: [Cancellation],
  on_offer: [Spares],
  increases: [Increase],
) {
  require schedule.is_of(recipes, plan), schedule.has_starts_of(plan)
  require every cut in cancellations { promises.stays_on_offer(cut, on_offer) }
  require match_increases(increases, recipes, schedule, requests)
  require match_waste(recipes, schedule, requests, on_offer.flat_map(cut => cut.lots), increases)
  claim promises.nothing_wanted_is_spare(on_offer, increases, recipes, plan)
  claim promises.nothing_wanted_is_wasted(cancellations, increases, recipes, plan)

  prove every spare in on_offer.flat_map(cut => cut.lots) {
    every each in increases {
      if each.rushed + each.short > 0 {
        not promises.suits(spare.batch, spare.can_become, each.order, recipes, plan)
      }
    }
  }

  prove promises.nothing_wanted_is_spare(on_offer, increases, recipes, plan)
}
