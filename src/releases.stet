// Decides which loaves each cut releases, and which increases take them.
import ./accounts { Account }
import ./changes { Requests }
import ./pairing { Market, Offer, Taker }
import ./plans { Lot, Plan, Schedule }
import ./recipes { Recipes }

// A lot of an order that has been cut. `cut` is a position in the requests' cuts.
pub data Release { cut: Size, lot: Lot, account: Account }

// Returns every lot of every cut order, with what becomes of its loaves.
//
// Being cancelled is treated as one more way for a loaf to be taken, which comes after all of the
// increases, and for the cheapest lots first. So serving the takers in order redirects as many
// loaves as possible, and leaves the cheapest possible ones to be cancelled.
pub fn release(
  recipes: Recipes,
  plan: Plan,
  schedule: Schedule,
  requests: Requests,
) -> List<Release> {
  var releases = open_accounts(recipes, plan, schedule, requests)
  var market = Market {
    cuts: requests.cuts.map(cut => cut.loaves),
    offers: releases.map(each => Offer { cut: each.cut, loaves: each.lot.loaves }),
    shelves: shelves_by_product(recipes, releases),
  }

  // An increase that a rush batch would be too late for has no other hope, so it goes first.
  increases = requests.increases.sorted_by(increase => {
    schedule.bookings[increase.booking].can_start_at(recipes, requests.at)
  })

  for increase in increases {
    booking = schedule.bookings[increase.booking]
    reach = market.shelves[booking.product].partition_point(offer => {
      booking.can_start_at(recipes, releases[offer].lot.start)
    })

    market.takers.push(Taker { loaves: increase.loaves, shelf: booking.product, reach })
  }

  for offer in cancelling_order(releases) {
    market.takers.push(Taker {
      loaves: releases[offer].lot.loaves,
      shelf: market.shelves.size,
      reach: 1,
    })

    market.shelves.push([offer])
  }

  for offer, shares in pairing.pair(market) {
    edit account = releases[offer].account
    for taker in shares.keys().sorted() {
      if increases.get(taker) is some(increase) {
        // allow(slow-guard): it reads one short list of products, and holds the pairing to the rule.
        account.redirect(schedule.bookings[increase.booking].order, shares[taker])
      } else {
        account.cancel(shares[taker])
      }
    }
  }

  releases
}

fn open_accounts(
  recipes: Recipes,
  plan: Plan,
  schedule: Schedule,
  requests: Requests,
) -> List<Release> {
  var releases = List<Release>()
  for cut, request in requests.cuts {
    booking = schedule.bookings[request.booking]
    product = recipes.products[booking.product]
    for lot in booking.lots {
      batch = plan.batches[lot.batch].id
      account = Account.new(batch, lot.loaves, product, requests.at - lot.start, recipes.products)
      releases.push(Release { cut, lot, account })
    }
  }

  releases
}

// For each product, the positions of the lots that can still become it, the earliest batch first.
fn shelves_by_product(recipes: Recipes, releases: [Release]) -> List<List<Size>> {
  var shelves = List.filled(recipes.products.size, List<Size>())
  for offer in positions(releases).sorted_by(at => releases[at].lot.start) {
    for name in releases[offer].account.can_become {
      shelves[recipes.find(name) else panic("an account lists products")].push(offer)
    }
  }

  shelves
}

// The positions of the lots, those that are best left untaken first: the cheapest, and among equals
// the unstarted, then the later cut's, so that it pays to give notice early, then the later
// batch's.
fn cancelling_order(releases: [Release]) -> List<Size> {
  positions(releases).sorted_by(at => {
    Release { cut, lot, account } = releases[at]
    (account.spent_per_loaf.units, account.stage is not none, -cut, -lot.start.micros())
  })
}

fn positions(releases: [Release]) -> List<Size> { List.filled_by(releases.size, at => Size(at)) }
