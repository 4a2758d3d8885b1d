// Decides which loaves each cut releases, and which increases take them and the plan's spares.
import ./accounts { Account }
import ./changes { Demand, Request, Requests }
import ./earlier_cuts { EarlierCut }
import ./markets { Source, Supply }
import ./plans { Plan, Portion, Schedule }
import ./recipes { Recipes }
import ./units { Loaves }

// A portion of an order that has been cut. `cut` is a position in the requests' cuts.
pub data Release { cut: Size, portion: Portion, account: Account }

// Whether the account is that of its portion at the time of the changes, and gives only to
// increases.
pub spec fn Release.is_of(
  self,
  recipes: Recipes,
  plan: Plan,
  schedule: Schedule,
  requests: Requests,
) -> Bool {
  requests.cuts.get(@cut) is some(cut)
    and schedule.bookings.get(cut.booking) is some(booking)
    and recipes.products.get(booking.product) is some(product)
    and booking.portions.has(@portion)
    and plan.batches.get(@portion.batch)?.id == @account.batch
    and @account.loaves.planned == @portion.loaves
    and @account.is_at(product, requests.at - @portion.start, recipes.products)
    and every to in @account.redirections {
      goes_to_an_increase(to.order, to.product, schedule, requests.increases)
    }
}

spec fn goes_to_an_increase(
  id: Str,
  product: Str,
  schedule: Schedule,
  increases: [Request],
) -> Bool {
  any increase in increases {
    schedule.bookings.get(increase.booking)?.order is some(order)
      and order.id == id
      and order.product == product
  }
}

// Whether spares have been given only to these increases.
pub spec fn go_to_increases(
  earlier: [EarlierCut],
  schedule: Schedule,
  increases: [Request],
) -> Bool {
  every cut in earlier {
    every holding in cut.holdings {
      every to in holding.redirections {
        goes_to_an_increase(to.order, to.product, schedule, increases)
      }
    }
  }
}

// The planned loaves in the accounts of one cut.
pub spec fn planned_for(releases: [Release], cut: Int) -> Int {
  releases.sum(each => if each.cut == cut { each.account.loaves.planned } else { 0 })
}

// Whether these account for all the loaves of the orders that were cut, and for nothing else.
pub spec fn account_for_cuts(
  releases: [Release],
  recipes: Recipes,
  plan: Plan,
  schedule: Schedule,
  requests: Requests,
) -> Bool {
  (every each in releases { each.is_of(recipes, plan, schedule, requests) })
    and every at, cut in requests.cuts {
      schedule.bookings.get(cut.booking)?.order.loaves == planned_for(releases, at)
    }
}

// `redirected_alone` is that of the allocation.
pub data Outcome { releases: List<Release>, redirected_alone: List<Loaves> }

// Returns every portion of every cut order, with what becomes of its loaves, and notes in `earlier`
// which spares are taken.
pub fn release(
  recipes: Recipes,
  plan: Plan,
  schedule: Schedule,
  requests: Requests,
  demands: [Demand],
  edit earlier: List<EarlierCut>,
) -> Outcome {
  proved require requests.has_demands(demands, recipes, schedule)
  claim account_for_cuts(result.releases, recipes, plan, schedule, requests)
  claim if go_to_increases(old earlier, schedule, []) {
    go_to_increases(earlier, schedule, requests.increases)
  }

  claim if earlier_cuts.are_carried_from(old earlier, plan, requests.at) {
    earlier_cuts.are_carried_from(earlier, plan, requests.at)
  }

  var releases = open_accounts(recipes, plan, schedule, requests)
  supply = supply_of(schedule, requests, earlier, releases)
  allocation = markets.allocate(recipes, supply, demands)
  for share in allocation.shares {
    invariant account_for_cuts(releases, recipes, plan, schedule, requests)

    // Handing out spares changes who takes them, and nothing else about their cuts.
    invariant earlier.size == (old earlier).size
      and every at, cut in earlier { cut.is_but_for_takers((old earlier)[at]) }

    match (share.origin, share.fate) {
      (:release(at), :redirected(to)) => {
        // allow(slow-guard): it reads one short list of products, and holds the pairing to the rule.
        releases[at].account.redirect(demands[to].booking.order, share.loaves)
      }
      (:spare(cut, at), :redirected(to)) => {
        // allow(slow-guard): it reads one short list of products, and holds the pairing to the rule.
        earlier[cut].holdings[at].redirect(demands[to].booking.order, share.loaves)
      }
      (:release(at), :cancelled(_)) => releases[at].account.cancel(share.loaves)
      (:spare(_, _), :cancelled(_)) => {}  // It was cancelled before, and just stays on offer.
    }
  }

  Outcome { releases, redirected_alone: allocation.redirected_alone }
}

fn open_accounts(
  recipes: Recipes,
  plan: Plan,
  schedule: Schedule,
  requests: Requests,
) -> List<Release> {
  claim account_for_cuts(result, recipes, plan, schedule, requests)

  var releases = List<Release>()
  for cut, request in requests.cuts {
    invariant every each in releases {
      each.cut < cut and each.is_of(recipes, plan, schedule, requests)
    }

    booking = schedule.bookings[request.booking]
    product = recipes.products[booking.product]
    for done, portion in booking.portions {
      invariant every each in releases {
        each.cut <= cut and each.is_of(recipes, plan, schedule, requests)
      }

      invariant every at in 0..cut {
        schedule.bookings.get(requests.cuts[at].booking)?.order.loaves == planned_for(releases, at)
      }

      invariant planned_for(releases, cut) == booking.portions[..done].sum(each => each.loaves)

      batch = plan.batches[portion.batch].id
      account =
        Account.new(batch, portion.loaves, product, requests.at - portion.start, recipes.products)
      releases.push(Release { cut, portion, account })
    }
  }

  releases
}

// The spares come first, as cuts that release all that they still have on offer.
fn supply_of(
  schedule: Schedule,
  requests: Requests,
  earlier: [EarlierCut],
  releases: [Release],
) -> Supply {
  var supply = Supply { cuts: [], sources: [] }
  for position, cut in earlier {
    supply.cuts.push(cut.holdings.sum(holding => holding.on_offer()))
    for place, holding in cut.holdings {
      supply.sources.push(Source {
        origin: :spare(position, place),
        cut: position,
        customer: cut.order.customer,
        start: schedule.mixes[holding.spare.batch].start,
        is_started: holding.spare.stage is not none,
        spent_per_loaf: holding.spare.spent_per_loaf,
        can_become: holding.spare.can_become,
        loaves: holding.on_offer(),
      })
    }
  }

  for position, release in releases {
    supply.sources.push(Source {
      origin: :release(position),
      cut: earlier.size + release.cut,
      customer: schedule.bookings[requests.cuts[release.cut].booking].order.customer,
      start: release.portion.start,
      is_started: release.account.stage is not none,
      spent_per_loaf: release.account.spent_per_loaf,
      can_become: release.account.can_become,
      loaves: release.portion.loaves,
    })
  }

  for cut in requests.cuts { supply.cuts.push(cut.loaves) }
  supply
}
