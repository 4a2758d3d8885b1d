// Shares released loaves out among takers. This is a flow problem, and knows nothing of bread.
//
// A cut releases a number of loaves from its offers, and it's open which offers they come from.
// Takers are served in order. Each gets as many as it can without an earlier one getting fewer,
// though the earlier one may be moved to other offers to make room. A taker may also be promised
// some loaves, which the earlier ones then have to leave possible.
import ./units { Loaves }

// Loaves that a cut could release. `cut` is a position in the market's cuts.
pub data Offer { cut: Size, loaves: Loaves }

// A taker can use the first `reach` offers on its shelf. Takers that want the same thing by
// different times share a shelf, so the market needn't list every possible pair.
pub data Taker { loaves: Loaves, shelf: Size, reach: Size, promised: Loaves = 0 }

// `cuts` says how many loaves each cut releases. A shelf lists positions in `offers`.
pub data Market {
  cuts: List<Loaves>,
  offers: List<Offer>,
  shelves: List<List<Size>> = [],
  takers: List<Taker> = [],
}

// For each offer, how many of its loaves go to each taker. No number in it is 0.
pub type Shares = List<Map<Size, Loaves>>

// Shares the loaves out. It has to be possible to keep all of the promises at once.
//
// The promises only settle how many loaves each taker gets. Which ones it gets is then left to the
// takers' order, so promises that would have been kept anyway change nothing.
pub fn pair(market: Market) -> Shares {
  claim keeps_promises(market, result)

  var settled = copy market
  for at, loaves in allowances(market) { settled.takers[at].loaves = loaves }
  shares = serve_in_order(settled)
  if not keeps_promises(market, shares) { panic("each taker gets what it was promised") }
  shares
}

// How many loaves each taker gets.
pub fn served(market: Market, shares: Shares) -> List<Loaves> {
  var totals = List.filled(market.takers.size, Loaves(0))
  for share in shares {
    for taker, loaves in share { totals[taker] += loaves }
  }

  totals
}

fn keeps_promises(market: Market, shares: Shares) -> Bool {
  for at, loaves in served(market, shares) {
    if not (market.takers[at].promised <= loaves <= market.takers[at].loaves) { return false }
  }

  true
}

// How many loaves each taker gets if all the promises are served first. The list stops at the last
// taker with a promise, since those after it can't break one.
fn allowances(market: Market) -> List<Loaves> {
  last = market.takers.find_last_where(taker => taker.promised > 0) else return []
  takers = market.takers[..last + 1]
  promises = takers.map(taker => Taker { ..taker, loaves: taker.promised })
  rests = takers.map(taker => Taker { ..taker, loaves: taker.loaves - taker.promised })
  split = Market { ..market, takers: promises + rests }
  totals = served(split, serve_in_order(split))
  List.filled_by(takers.size, at => Loaves(totals[at] + totals[takers.size + at]))
}

fn serve_in_order(market: Market) -> Shares {
  var flow = Flow.new(market), search = Search.new(market)
  for position, taker in market.takers {
    var wanted = taker.loaves
    while wanted > 0 {
      path = search.find_path(market, flow, position) else break
      loaves = min(wanted, flow.capacity(market, path))
      flow.shift(path, loaves)
      wanted -= loaves
    }
  }

  flow.shares
}

type Node = taker(Size) | offer(Size) | cut(Size)

// A path leads from a taker to a cut that has loaves left to release. Along it:
// - a taker takes more from an offer
// - an offer takes loaves back from a taker, or has its cut release more of it
// - a cut releases less of another of its offers, or ends the path
type Path = List<Node>

// The pairing so far. `left` is what each cut has yet to release, and `released` is by offer.
type Flow { left: List<Loaves>, released: List<Loaves>, shares: Shares }

fn Flow.new(market: Market) -> Flow {
  Flow {
    left: market.cuts,
    released: List.filled(market.offers.size, Loaves(0)),
    shares: List.filled(market.offers.size, Map<Size, Loaves>()),
  }
}

// Whether the offer's cut can release more of it, without releasing less of another. Once that's
// false it stays so, since a path only passes through cuts that have nothing left.
fn Flow.is_open(self, market: Market, offer: Size) -> Bool {
  Offer { cut, loaves } = market.offers[offer]
  @left[cut] > 0 and @released[offer] < loaves
}

// The most loaves that can be shifted along the path.
fn Flow.capacity(self, market: Market, path: Path) -> Loaves {
  :cut(last) = path[path.size - 1] else panic("a path ends at a cut")
  var most = @left[last]
  for at in 1..path.size {
    match (path[at - 1], path[at]) {
      (:taker(_), :offer(_)) => {}
      (:offer(offer), :taker(taker)) => most = min(most, @shares[offer][taker])
      (:offer(offer), :cut(_)) => most = min(most, market.offers[offer].loaves - @released[offer])
      (:cut(_), :offer(offer)) => most = min(most, @released[offer])
      else => panic("every step of a path is to or from an offer")
    }
  }

  most
}

fn Flow.shift(edit self, path: Path, loaves: Loaves) {
  :cut(last) = path[path.size - 1] else panic("a path ends at a cut")
  @left[last] -= loaves
  for at in 1..path.size {
    match (path[at - 1], path[at]) {
      (:taker(taker), :offer(offer)) => @shares[offer].get_or_insert(taker, 0) += loaves
      (:offer(offer), :taker(taker)) => {
        @shares[offer][taker] -= loaves
        if @shares[offer][taker] == 0 { _ = @shares[offer].swap_remove(taker) }
      }
      (:offer(offer), :cut(_)) => @released[offer] += loaves
      (:cut(_), :offer(offer)) => @released[offer] -= loaves
      else => panic("every step of a path is to or from an offer")
    }
  }
}

// A search for a shortest path, so the number of searches doesn't depend on the number of loaves.
// Among equals, it finds the one that takes the first way on at each step.
//
// An offer's distance is how many more offers a path from it has to visit to end at an open one.
// Shifting loaves along a shortest path never shortens a distance. So the search keeps a lower
// bound on each, follows the bounds downhill, and raises one wherever it's stuck. What one search
// learns serves all the later ones, which saves each from going over the whole market.
type Search {
  offers_of_cut: List<List<Size>>,
  bounds: List<Size?>,                 // This is none for an offer that leads to no open one.
  dead_on_shelf: List<Size>,           // This many offers at the front of each shelf have no bound.
  further_on_shelf: List<List<Size>>,  // And for each distance, this many are further than that.
  steps: Int = 0,                      // This counts the work done for the current path.
}

fn Search.new(market: Market) -> Search {
  var offers_of_cut = List.filled(market.cuts.size, List<Size>())
  for position, offer in market.offers { offers_of_cut[offer.cut].push(position) }
  Search {
    offers_of_cut,
    bounds: List.filled(market.offers.size, some(Size(0))),
    dead_on_shelf: List.filled(market.shelves.size, Size(0)),
    further_on_shelf: List.filled(market.shelves.size, List<Size>()),
  }
}

// Returns none if the taker can't get any more loaves.
fn Search.find_path(edit self, market: Market, flow: Flow, taker: Size) -> Path? {
  @steps = 0
  var distance: Size = 0, budget = 0
  loop {
    if @first_within(market, taker, distance) is some(first) {
      if @descend(market, flow, [:taker(taker), :offer(first)]) is some(path) { return path }
    } else {
      distance += 1
    }

    // Raising bounds by one is slow to find a very long path, and never shows that there's none. A
    // survey does both, and may do as much work as has been done without it. The next one waits
    // until that has doubled, so that all of their budgets add up to less than twice the last.
    if @steps > 2 * budget {
      budget = @steps
      match @survey(market, flow, taker, budget) {
        :no_path => return none
        :at_least(least) => distance = max(distance, least)
      }
    }
  }
}

// Takes a path on from its last offer to an open one. It's none if that's further than its bound.
fn Search.descend(edit self, market: Market, flow: Flow, take path: Path) -> Path? {
  while path.last() is some(:offer(offer)) {
    if flow.is_open(market, offer) { return path + [:cut(market.offers[offer].cut)] }

    bound = @bounds[offer] else panic("a path only visits offers that have a bound")
    if bound > 0 and @step_within(market, flow, offer, bound - 1) is some((way, next)) {
      path.push(way)
      path.push(:offer(next))
    } else {
      @bounds[offer] = bound + 1
      path.truncate(path.size - 2)
    }
  }

  none
}

// The first offer after `from` that may be within this distance, and the cut or taker between them.
fn Search.step_within(
  edit self,
  market: Market,
  flow: Flow,
  from: Size,
  distance: Size,
) -> (Node, Size)? {
  Offer { cut, loaves } = market.offers[from]
  if flow.released[from] < loaves {
    for offer in @offers_of_cut[cut] {
      @steps += 1
      if flow.released[offer] > 0 and is_within(@bounds[offer], distance) {
        return (:cut(cut), offer)
      }
    }
  }

  for taker, _ in flow.shares[from] {
    if @first_within(market, taker, distance) is some(offer) { return (:taker(taker), offer) }
  }

  none
}

// The first offer that the taker can use, of those that may be within this distance.
fn Search.first_within(edit self, market: Market, taker: Size, distance: Size) -> Size? {
  Taker { shelf, reach, .. } = market.takers[taker]
  @steps += 1
  @further_on_shelf[shelf].grow_to(distance + 1, @dead_on_shelf[shelf])
  edit further = @further_on_shelf[shelf][distance]
  while further < reach {
    offer = market.shelves[shelf][further]
    if is_within(@bounds[offer], distance) { return offer }
    further += 1
    @steps += 1
  }

  none
}

fn is_within(bound: Size?, distance: Size) -> Bool { bound is some(least) and least <= distance }

// Surveys the ways on from the taker, and keeps what that shows for all later searches.
fn Search.survey(edit self, market: Market, flow: Flow, taker: Size, budget: Int) -> Finding {
  var walk = Walk { ways: [:taker(taker)], budget }
  finding = walk.spread(self, market, flow)
  match finding {
    :at_least(distance) => @raise_bounds(walk, distance)
    :no_path => @mark_dead(walk)
  }

  finding
}

// The taker's own offers are at least `distance` from an open one. So an offer on the walk is at
// least that far too, less its depth.
fn Search.raise_bounds(edit self, walk: Walk, distance: Size) {
  for offer, depth in walk.depths {
    @bounds[offer] = @bounds[offer].map(bound => max(bound, Size(distance - depth)))
  }
}

// Nothing on the walk leads to a loaf, so no later path can pass through it and change that.
fn Search.mark_dead(edit self, walk: Walk) {
  for offer, _ in walk.depths { @bounds[offer] = none }
  for shelf, seen in walk.seen_on_shelf { @dead_on_shelf[shelf] = seen }
}

// What's known of the distance from a taker's own offers to an open one.
type Finding = at_least(Size) | no_path

// A breadth-first walk from one taker. An offer's depth is how many others come before it.
type Walk {
  ways: List<Node>,  // These are the takers and cuts that lead to the offers at the next depth.
  budget: Int,       // This is the work that it may still do, counted like a search's steps.
  depths: Map<Size, Size> = Map(),
  seen_cuts: Set<Size> = Set(),
  seen_on_shelf: Map<Size, Size> = Map(),  // This many at the front of each shelf have been seen.
}

// Goes on until it meets an open offer, runs out of budget, or has nowhere left to go.
fn Walk.spread(edit self, search: Search, market: Market, flow: Flow) -> Finding {
  var depth: Size = 0
  while not @ways.is_empty() {
    offers = @follow_ways(search, market, flow) else return :at_least(depth)
    if offers.any(offer => flow.is_open(market, offer)) { return :at_least(depth) }

    @ways.clear()
    for offer in offers {
      if search.bounds[offer] is none or @depths.has(offer) { continue }
      @depths[offer] = depth
      @add_ways_from(market, flow, offer)
    }

    depth += 1
  }

  :no_path
}

// The offers that the ways lead to, or none if the budget doesn't cover them.
fn Walk.follow_ways(edit self, search: Search, market: Market, flow: Flow) -> List<Size>? {
  var offers = List<Size>()
  for way in @ways {
    beyond = match way {
      :taker(taker) => {
        Taker { shelf, reach, .. } = market.takers[taker]
        edit seen = @seen_on_shelf.get_or_insert(shelf, search.dead_on_shelf[shelf])
        if seen < reach { market.shelves[shelf][replace(edit seen, reach)..reach] } else { [] }
      }
      :cut(cut) => search.offers_of_cut[cut][..]
      :offer(_) => panic("a way between offers is a taker or a cut")
    }

    @budget -= 1 + beyond.size
    if @budget < 0 { return none }

    // A cut can only release less of an offer that it has released some of.
    for offer in beyond {
      if way is :taker(_) or flow.released[offer] > 0 { offers.push(offer) }
    }
  }

  offers
}

fn Walk.add_ways_from(edit self, market: Market, flow: Flow, offer: Size) {
  Offer { cut, loaves } = market.offers[offer]
  if flow.released[offer] < loaves and @seen_cuts.add(cut) { @ways.push(:cut(cut)) }
  for taker, _ in flow.shares[offer] { @ways.push(:taker(taker)) }
}
