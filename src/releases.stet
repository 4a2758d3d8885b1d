// Decides which loaves each cut releases, and which increases take them and the plan's spares.
import ./accounts { Account }
import ./changes { Demand, Request, Requests }
import ./earlier_cuts { EarlierCut }
import ./pairing { Market, Offer, Taker }
import ./plans { Portion, Plan, Schedule }
import ./recipes { Recipes }
import ./units { Cost, Loaves }

// A portion of an order that has been cut. `cut` is a position in the requests' cuts.
pub data Release { cut: Size, portion: Portion, account: Account }

// Whether the account is that of its portion at the time of the changes, and gives only to
// increases.
pub spec fn Release.is_of(
  self,
  recipes: Recipes,
  plan: Plan,
  schedule: Schedule,
  requests: Requests,
) -> Bool {
  requests.cuts.get(@cut) is some(cut)
    and schedule.bookings.get(cut.booking) is some(booking)
    and recipes.products.get(booking.product) is some(product)
    and booking.portions.has(@portion)
    and plan.batches.get(@portion.batch)?.id == @account.batch
    and @account.loaves.planned == @portion.loaves
    and @account.is_at(product, requests.at - @portion.start, recipes.products)
    and every to in @account.redirections {
      goes_to_an_increase(to.order, to.product, schedule, requests.increases)
    }
}

spec fn goes_to_an_increase(
  id: Str,
  product: Str,
  schedule: Schedule,
  increases: [Request],
) -> Bool {
  any increase in increases {
    schedule.bookings.get(increase.booking)?.order is some(order)
      and order.id == id
      and order.product == product
  }
}

// Whether spares have been given only to these increases.
pub spec fn go_to_increases(
  earlier: [EarlierCut],
  schedule: Schedule,
  increases: [Request],
) -> Bool {
  every cut in earlier {
    every holding in cut.holdings {
      every to in holding.redirections {
        goes_to_an_increase(to.order, to.product, schedule, increases)
      }
    }
  }
}

// The planned loaves in the accounts of one cut.
pub spec fn planned_for(releases: [Release], cut: Int) -> Int {
  releases.sum(each => if each.cut == cut { each.account.loaves.planned } else { 0 })
}

// Whether these account for all the loaves of the orders that were cut, and for nothing else.
pub spec fn are_of(
  releases: [Release],
  recipes: Recipes,
  plan: Plan,
  schedule: Schedule,
  requests: Requests,
) -> Bool {
  (every each in releases { each.is_of(recipes, plan, schedule, requests) })
    and every at, cut in requests.cuts {
      schedule.bookings.get(cut.booking)?.order.loaves == planned_for(releases, at)
    }
}

pub data Outcome {
  releases: List<Release>,

  // For each demand, the loaves that it would get if its customer's changes and spares were the
  // only ones.
  redirected_alone: List<Loaves>,
}

// Returns every portion of every cut order, with what becomes of its loaves, and notes in `earlier`
// which spares are taken.
//
// Being cancelled is treated as one more way for a loaf to be taken, which comes after all of the
// increases, and for the cheapest offers first. So serving the takers in order redirects as many
// loaves as possible, and leaves the cheapest possible ones to be cancelled. A spare that's
// "cancelled" just stays on offer.
pub fn release(
  recipes: Recipes,
  plan: Plan,
  schedule: Schedule,
  requests: Requests,
  demands: [Demand],
  edit earlier: List<EarlierCut>,
) -> Outcome {
  proved require requests.has_demands(demands, recipes, schedule)
  claim are_of(result.releases, recipes, plan, schedule, requests)
  claim if go_to_increases(old earlier, schedule, []) {
    go_to_increases(earlier, schedule, requests.increases)
  }

  claim if earlier_cuts.are_carried_from(old earlier, plan, requests.at) {
    earlier_cuts.are_carried_from(earlier, plan, requests.at)
  }

  var releases = open_accounts(recipes, plan, schedule, requests)

  // An increase that a rush batch would be too late for has no other hope, so it goes first.
  line = List.filled_by(demands.size, at => Size(at)).sorted_by(at => demands[at].can_rush)
  increases = line.map(at => requests.increases[at])

  supply = Supply.new(schedule, requests, earlier, releases)
  market = fair_market(recipes, schedule, supply, increases)
  var redirected_alone = List.filled(demands.size, Loaves(0))
  for taker, at in line { redirected_alone[at] = market.takers[taker].promised }

  shared = pairing.pair(market)
  spare_count = shared.size - releases.size
  redirect_spares(edit earlier, schedule, increases, shared[..spare_count])
  for offer, shares in shared[spare_count..] {
    invariant are_of(releases, recipes, plan, schedule, requests)

    for taker in shares.keys().sorted() {
      edit account = releases[offer].account
      if increases.get(taker) is some(increase) {
        // allow(slow-guard): it reads one short list of products, and holds the pairing to the rule.
        account.redirect(schedule.bookings[increase.booking].order, shares[taker])
      } else {
        account.cancel(shares[taker])
      }
    }
  }

  Outcome { releases, redirected_alone }
}

// `shared` has the shares of each spare, in order.
fn redirect_spares(
  edit earlier: List<EarlierCut>,
  schedule: Schedule,
  increases: [Request],
  shared: [Map<Size, Loaves>],
) {
  claim if go_to_increases(old earlier, schedule, []) {
    go_to_increases(earlier, schedule, increases)
  }

  claim earlier.size == (old earlier).size
  claim every at, cut in earlier { cut.is_but_for_takers((old earlier)[at]) }

  var offer = 0
  for edit cut in earlier {
    for edit holding in cut.holdings {
      for taker in shared[offer].keys().sorted() {
        increase = increases.get(taker) else continue

        // allow(slow-guard): it reads one short list of products, and holds the pairing to the rule.
        holding.redirect(schedule.bookings[increase.booking].order, shared[offer][taker])
      }

      offer += 1
    }
  }
}

fn open_accounts(
  recipes: Recipes,
  plan: Plan,
  schedule: Schedule,
  requests: Requests,
) -> List<Release> {
  claim are_of(result, recipes, plan, schedule, requests)

  var releases = List<Release>()
  for cut, request in requests.cuts {
    invariant every each in releases {
      each.cut < cut and each.is_of(recipes, plan, schedule, requests)
    }

    booking = schedule.bookings[request.booking]
    product = recipes.products[booking.product]
    for done, portion in booking.portions {
      invariant every each in releases {
        each.cut <= cut and each.is_of(recipes, plan, schedule, requests)
      }

      invariant every at in 0..cut {
        schedule.bookings.get(requests.cuts[at].booking)?.order.loaves == planned_for(releases, at)
      }

      invariant planned_for(releases, cut) == booking.portions[..done].sum(each => each.loaves)

      batch = plan.batches[portion.batch].id
      account =
        Account.new(batch, portion.loaves, product, requests.at - portion.start, recipes.products)
      releases.push(Release { cut, portion: portion, account })
    }
  }

  releases
}

// All that's on offer. `cuts` says how many loaves each cut releases, in order of arrival.
data Supply { cuts: List<Loaves>, sources: List<Source> }

// What the pairing needs to know of a spare or a release. `cut` is a position in the supply's cuts.
data Source {
  cut: Size,
  customer: Str,
  start: Moment,
  is_started: Bool,
  spent_per_loaf: Cost,
  can_become: [Text],
  loaves: Loaves,
}

// The spares come first, as cuts that release all that they still have on offer.
fn Supply.new(
  schedule: Schedule,
  requests: Requests,
  earlier: [EarlierCut],
  releases: [Release],
) -> Supply {
  var supply = Supply { cuts: [], sources: [] }
  for position, cut in earlier {
    supply.cuts.push(cut.holdings.sum(holding => holding.on_offer()))
    for holding in cut.holdings {
      supply.sources.push(Source {
        cut: position,
        customer: cut.order.customer,
        start: schedule.mixes[holding.spare.batch].start,
        is_started: holding.spare.stage is not none,
        spent_per_loaf: holding.spare.spent_per_loaf,
        can_become: holding.spare.can_become,
        loaves: holding.on_offer(),
      })
    }
  }

  for release in releases {
    supply.sources.push(Source {
      cut: earlier.size + release.cut,
      customer: schedule.bookings[requests.cuts[release.cut].booking].order.customer,
      start: release.portion.start,
      is_started: release.account.stage is not none,
      spent_per_loaf: release.account.spent_per_loaf,
      can_become: release.account.can_become,
      loaves: release.portion.loaves,
    })
  }

  for cut in requests.cuts { supply.cuts.push(cut.loaves) }
  supply
}

// The market in which nobody can do worse than if their changes and spares were the only ones: no
// increase gets fewer loaves, and no started source has more wasted or left on offer. What
// customers get alone has no loaf in common, so it can all be had at once, and holding to it never
// means that fewer loaves are redirected.
fn fair_market(
  recipes: Recipes,
  schedule: Schedule,
  supply: Supply,
  increases: [Request],
) -> Market {
  cancelling = cancelling_order(supply.sources)
  apart = market_for(recipes, schedule, supply, increases, cancelling, :own_loaves)
  alone = pairing.served(apart, pairing.pair(apart))

  var market = market_for(recipes, schedule, supply, increases, cancelling, :anyones)
  for taker in 0..increases.size { market.takers[taker].promised = alone[taker] }
  for place, offer in cancelling {
    // Loaves that haven't started aren't wasted, so any number of them may be cancelled.
    if not supply.sources[offer].is_started { continue }
    taker = increases.size + place
    market.takers[taker].loaves = alone[taker]
  }

  market
}

// Whose released loaves an increase may take.
type Sharing = own_loaves | anyones

// The label of the shelf on which this customer offers a product, or looks for it.
fn Sharing.label(self, customer: Str, product: Str) -> (Text, Text) {
  match self {
    :own_loaves => (customer, product)
    :anyones => ("", product)
  }
}

// The takers are `increases`, and then one that cancels each of the sources in `cancelling`.
fn market_for(
  recipes: Recipes,
  schedule: Schedule,
  supply: Supply,
  increases: [Request],
  cancelling: [Size],
  sharing: Sharing,
) -> Market {
  sources = supply.sources
  var market = Market {
    cuts: supply.cuts,
    offers: sources.map(source => Offer { cut: source.cut, loaves: source.loaves }),
  }

  var shelf_by_label = Map<(Text, Text), Size>()
  for increase in increases {
    order = schedule.bookings[increase.booking].order
    _ = shelf_by_label.get_or_insert(
      sharing.label(order.customer, order.product),
      shelf_by_label.size,
    )
  }

  // A shelf has the sources that can still become its product, the earliest batch first.
  market.shelves = List.filled(shelf_by_label.size, List<Size>())
  for offer in positions(sources).sorted_by(at => sources[at].start) {
    for product in sources[offer].can_become {
      if shelf_by_label.get(sharing.label(sources[offer].customer, product)) is some(shelf) {
        market.shelves[shelf].push(offer)
      }
    }
  }

  for increase in increases {
    booking = schedule.bookings[increase.booking]
    shelf = shelf_by_label[sharing.label(booking.order.customer, booking.order.product)]
    reach = market.shelves[shelf].partition_point(offer => {
      booking.can_start_at(recipes, sources[offer].start)
    })

    market.takers.push(Taker { loaves: increase.loaves, shelf, reach })
  }

  for offer in cancelling {
    market.takers.push(Taker {
      loaves: sources[offer].loaves,
      shelf: market.shelves.size,
      reach: 1,
    })

    market.shelves.push([offer])
  }

  market
}

// The positions of the sources, those that are best left untaken first: the cheapest, and among
// equals the unstarted, then the later cut's, so that it pays to give notice early, then the later
// batch's.
fn cancelling_order(sources: [Source]) -> List<Size> {
  positions(sources).sorted_by(at => {
    source = sources[at]
    (source.spent_per_loaf.units, source.is_started, -source.cut, -source.start.micros())
  })
}

fn positions(sources: [Source]) -> List<Size> { List.filled_by(sources.size, at => Size(at)) }
