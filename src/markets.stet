// Puts spares, released loaves and increases to the pairing as a market, and reads its answer.
//
// Being cancelled is treated as one more way for a loaf to be taken, which comes after all of the
// increases, and for the cheapest sources first. So serving the takers in order redirects as many
// loaves as possible, and leaves the cheapest possible ones to be cancelled.
import ./changes { Demand }
import ./pairing { Market, Offer, Taker }
import ./recipes { Recipes }
import ./units { Cost, Loaves }

// All that's on offer. `cuts` says how many loaves each cut releases, in order of arrival.
pub data Supply { cuts: List<Loaves>, sources: List<Source> }

// What the pairing needs to know of a spare or a release. `cut` is a position in the supply's cuts.
pub data Source {
  origin: Origin,
  cut: Size,
  customer: Str,
  start: Moment,
  is_started: Bool,
  spent_per_loaf: Cost,
  can_become: [Text],
  loaves: Loaves,
}

// These are positions in the earlier cuts and their holdings, or in this set's releases.
pub type Origin = spare(cut: Size, holding: Size) | release(Size)

// What it means for a loaf to go to a taker. These are positions in the demands, or in the sources.
pub type Fate = redirected(demand: Size) | cancelled(source: Size)

pub data Share { origin: Origin, fate: Fate, loaves: Loaves }

pub data Allocation {
  shares: List<Share>,  // These are by source, and then in the order that takers are served.

  // For each demand, the loaves that it would get if its customer's changes and spares were the
  // only ones.
  redirected_alone: List<Loaves>,
}

pub fn allocate(recipes: Recipes, supply: Supply, demands: [Demand]) -> Allocation {
  fates = serving_order(supply.sources, demands)
  market = fair_market(recipes, supply, demands, fates)

  var redirected_alone = List.filled(demands.size, Loaves(0))
  for taker, fate in fates {
    if fate is :redirected(demand) { redirected_alone[demand] = market.takers[taker].promised }
  }

  var shares = List<Share>()
  for offer, by_taker in pairing.pair(market) {
    origin = supply.sources[offer].origin
    for taker in by_taker.keys().sorted() {
      shares.push(Share { origin, fate: fates[taker], loaves: by_taker[taker] })
    }
  }

  Allocation { shares, redirected_alone }
}

// What each taker stands for, in the order that they're served.
fn serving_order(sources: [Source], demands: [Demand]) -> List<Fate> {
  // An increase that a rush batch would be too late for has no other hope, so it goes first.
  redirecting = positions(demands.size).sorted_by(at => demands[at].can_rush)

  // The sources that are best left untaken are the cheapest, and among equals the unstarted, then
  // the later cut's, so that it pays to give notice early, then the later batch's.
  cancelling = positions(sources.size).sorted_by(at => {
    source = sources[at]
    (source.spent_per_loaf.units, source.is_started, -source.cut, -source.start.micros())
  })

  redirecting.map(at => Fate.redirected(at)) + cancelling.map(at => Fate.cancelled(at))
}

// The market in which nobody can do worse than if their changes and spares were the only ones: no
// increase gets fewer loaves, and no started source has more wasted or left on offer. What
// customers get alone has no loaf in common, so it can all be had at once, and holding to it never
// means that fewer loaves are redirected.
fn fair_market(recipes: Recipes, supply: Supply, demands: [Demand], fates: [Fate]) -> Market {
  apart = market_for(recipes, supply, demands, fates, :own_loaves)
  alone = pairing.served(apart, pairing.pair(apart))

  var market = market_for(recipes, supply, demands, fates, :anyones)
  for taker, fate in fates {
    match fate {
      :redirected(_) => market.takers[taker].promised = alone[taker]

      // Loaves that haven't started aren't wasted, so any number of them may be cancelled.
      :cancelled(source) => if supply.sources[source].is_started {
        market.takers[taker].loaves = alone[taker]
      }
    }
  }

  market
}

// Whose released loaves an increase may take.
type Sharing = own_loaves | anyones

// The label of the shelf on which this customer offers a product, or looks for it.
fn Sharing.label(self, customer: Str, product: Str) -> (Str, Str) {
  match self {
    :own_loaves => (customer, product)
    :anyones => ("", product)
  }
}

// The market has an offer for each source and a taker for each fate, at the same positions.
fn market_for(
  recipes: Recipes,
  supply: Supply,
  demands: [Demand],
  fates: [Fate],
  sharing: Sharing,
) -> Market {
  sources = supply.sources
  var market = Market {
    cuts: supply.cuts,
    offers: sources.map(source => Offer { cut: source.cut, loaves: source.loaves }),
  }

  var shelf_by_label = Map<(Str, Str), Size>(), shelf_of_demand = List<Size>()
  for demand in demands {
    label = sharing.label(demand.booking.order.customer, demand.booking.order.product)
    shelf_of_demand.push(shelf_by_label.get_or_insert(label, shelf_by_label.size))
  }

  // A shelf has the sources that can still become its product, the earliest batch first.
  market.shelves = List.filled(shelf_by_label.size, List<Size>())
  for offer in positions(sources.size).sorted_by(at => sources[at].start) {
    for product in sources[offer].can_become {
      if shelf_by_label.get(sharing.label(sources[offer].customer, product)) is some(shelf) {
        market.shelves[shelf].push(offer)
      }
    }
  }

  for fate in fates {
    match fate {
      :redirected(demand) => {
        shelf = shelf_of_demand[demand]
        reach = market.shelves[shelf].partition_point(offer => {
          demands[demand].booking.can_start_at(recipes, sources[offer].start)
        })

        market.takers.push(Taker { loaves: demands[demand].extra, shelf, reach })
      }
      :cancelled(source) => {
        shelf = market.shelves.size
        market.shelves.push([source])
        market.takers.push(Taker { loaves: sources[source].loaves, shelf, reach: 1 })
      }
    }
  }

  market
}

fn positions(size: Size) -> List<Size> { List.filled_by(size, at => Size(at)) }
