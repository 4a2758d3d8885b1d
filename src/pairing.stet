// Shares released loaves out among takers. This is a flow problem, and knows nothing of bread.
//
// A cut releases a number of loaves from its lots, and it's open which lots they come from. Takers
// are served in order. Each gets as many as it can without an earlier one getting fewer, though the
// earlier one may be moved to other lots to make room. A taker may also be promised some loaves,
// which the earlier ones then have to leave possible.
import ./units { Loaves }

// A lot. `cut` is a position in the market's cuts.
pub data Offer { cut: Size, loaves: Loaves }

// A taker can use the first `reach` offers on its shelf. Takers that want the same thing by
// different times share a shelf, so the market needn't list every possible pair.
pub data Taker { loaves: Loaves, shelf: Size, reach: Size, promised: Loaves = 0 }

// `cuts` says how many loaves each cut releases. A shelf lists positions in `offers`.
pub data Market {
  cuts: List<Loaves>,
  offers: List<Offer>,
  shelves: List<List<Size>> = [],
  takers: List<Taker> = [],
}

// For each offer, how many of its loaves go to each taker. No number in it is 0.
pub type Shares = List<Map<Size, Loaves>>

// Shares the loaves out. It has to be possible to keep all of the promises at once.
//
// The promises only settle how many loaves each taker gets. Which ones it gets is then left to the
// takers' order, so promises that would have been kept anyway change nothing.
pub fn pair(market: Market) -> Shares {
  claim keeps_promises(market, result)

  var settled = copy market
  for at, loaves in allowances(market) { settled.takers[at].loaves = loaves }
  shares = serve_in_order(settled)
  if not keeps_promises(market, shares) { panic("each taker gets what it was promised") }
  shares
}

// How many loaves each taker gets.
pub fn served(market: Market, shares: Shares) -> List<Loaves> {
  var totals = List.filled(market.takers.size, Loaves(0))
  for share in shares {
    for taker, loaves in share { totals[taker] += loaves }
  }

  totals
}

fn keeps_promises(market: Market, shares: Shares) -> Bool {
  for at, loaves in served(market, shares) {
    if not (market.takers[at].promised <= loaves <= market.takers[at].loaves) { return false }
  }

  true
}

// How many loaves each taker gets if all the promises are served first. The list stops at the last
// taker with a promise, since those after it can't break one.
fn allowances(market: Market) -> List<Loaves> {
  last = market.takers.find_last_where(taker => taker.promised > 0) else return []
  takers = market.takers[..last + 1]
  promises = takers.map(taker => Taker { ..taker, loaves: taker.promised })
  rests = takers.map(taker => Taker { ..taker, loaves: taker.loaves - taker.promised })
  split = Market { ..market, takers: promises + rests }
  totals = served(split, serve_in_order(split))
  List.filled_by(takers.size, at => Loaves(totals[at] + totals[takers.size + at]))
}

fn serve_in_order(market: Market) -> Shares {
  var flow = Flow.new(market), search = Search.new(market)
  for position, taker in market.takers {
    var wanted = taker.loaves
    while wanted > 0 {
      path = search.find_path(market, flow, position) else break
      loaves = min(wanted, flow.capacity(market, path))
      flow.shift(path, loaves)
      wanted -= loaves
    }
  }

  flow.shares
}

type Node = taker(Size) | offer(Size) | cut(Size)

// A path leads from a taker to a cut that has loaves left to release. Along it:
// - a taker takes more from an offer
// - an offer takes loaves back from a taker, or has its cut release more of it
// - a cut releases less of another of its offers, or ends the path
type Path = List<Node>

// The pairing so far. `left` is what each cut has yet to release, and `released` is by offer.
type Flow { left: List<Loaves>, released: List<Loaves>, shares: Shares }

fn Flow.new(market: Market) -> Flow {
  Flow {
    left: market.cuts,
    released: List.filled(market.offers.size, Loaves(0)),
    shares: List.filled(market.offers.size, Map<Size, Loaves>()),
  }
}

// Whether the offer's cut can release more of it, without releasing less of another. Once that's
// false it stays so, since a path only passes through cuts that have nothing left.
fn Flow.is_open(self, market: Market, offer: Size) -> Bool {
  Offer { cut, loaves } = market.offers[offer]
  @left[cut] > 0 and @released[offer] < loaves
}

// The most loaves that can be shifted along the path.
fn Flow.capacity(self, market: Market, path: Path) -> Loaves {
  :cut(last) = path[path.size - 1] else panic("a path ends at a cut")
  var most = @left[last]
  for at in 1..path.size {
    match (path[at - 1], path[at]) {
      (:taker(_), :offer(_)) => {}
      (:offer(offer), :taker(taker)) => most = min(most, @shares[offer][taker])
      (:offer(offer), :cut(_)) => most = min(most, market.offers[offer].loaves - @released[offer])
      (:cut(_), :offer(offer)) => most = min(most, @released[offer])
      else => panic("every step of a path is to or from an offer")
    }
  }

  most
}

fn Flow.shift(edit self, path: Path, loaves: Loaves) {
  :cut(last) = path[path.size - 1] else panic("a path ends at a cut")
  @left[last] -= loaves
  for at in 1..path.size {
    match (path[at - 1], path[at]) {
      (:taker(taker), :offer(offer)) => @shares[offer].get_or_insert(taker, 0) += loaves
      (:offer(offer), :taker(taker)) => {
        @shares[offer][taker] -= loaves
        if @shares[offer][taker] == 0 { _ = @shares[offer].swap_remove(taker) }
      }
      (:offer(offer), :cut(_)) => @released[offer] += loaves
      (:cut(_), :offer(offer)) => @released[offer] -= loaves
      else => panic("every step of a path is to or from an offer")
    }
  }
}

// `from` is the position in the trail of the visit that led here.
data Visit { node: Node, from: Size? }

// A breadth-first search for a path. It finds a shortest one, so the number of searches doesn't
// depend on the number of loaves.
type Search {
  offers_of_cut: List<List<Size>>,
  seen_takers: List<Bool>,
  seen_offers: List<Bool>,
  seen_cuts: List<Bool>,
  seen_on_shelf: List<Size>,    // This many offers at the front of each shelf have been seen.
  closed_on_shelf: List<Size>,  // And this many are known not to be open.
  trail: List<Visit> = [],
}

fn Search.new(market: Market) -> Search {
  var offers_of_cut = List.filled(market.cuts.size, List<Size>())
  for position, offer in market.offers { offers_of_cut[offer.cut].push(position) }
  Search {
    offers_of_cut,
    seen_takers: List.filled(market.takers.size, false),
    seen_offers: List.filled(market.offers.size, false),
    seen_cuts: List.filled(market.cuts.size, false),
    seen_on_shelf: List.filled(market.shelves.size, Size(0)),
    closed_on_shelf: List.filled(market.shelves.size, Size(0)),
  }
}

fn Search.find_path(edit self, market: Market, flow: Flow, taker: Size) -> Path? {
  @trail.clear()
  @visit(:taker(taker), none)

  var at: Size = 0, checked: Size = 0
  while at < @trail.size {
    // Every path ends with a taker and an open offer. Looking for one as soon as a taker is on the
    // trail saves visiting the neighbors of all that's ahead of it.
    for last in checked..@trail.size {
      :taker(other) = @trail[last].node else continue
      offer = @first_open_offer(market, flow, other) else continue
      @forget_trail(market)
      return @path_to(last) + [:offer(offer), :cut(market.offers[offer].cut)]
    }

    checked = @trail.size
    @visit_neighbors(market, flow, at)
    at += 1
  }

  // Nothing on this trail leads to a loaf, so no later path can pass through it and change that.
  // It stays seen, which saves every later search from trying it again.
  none
}

fn Search.first_open_offer(edit self, market: Market, flow: Flow, taker: Size) -> Size? {
  Taker { shelf, reach, .. } = market.takers[taker]
  edit closed = @closed_on_shelf[shelf]
  while closed < reach {
    offer = market.shelves[shelf][closed]
    if flow.is_open(market, offer) { return offer }
    closed += 1
  }

  none
}

fn Search.visit_neighbors(edit self, market: Market, flow: Flow, at: Size) {
  node = @trail[at].node
  match node {
    :taker(taker) => {
      Taker { shelf, reach, .. } = market.takers[taker]
      for place in @seen_on_shelf[shelf]..reach { @visit(:offer(market.shelves[shelf][place]), at) }
      @seen_on_shelf[shelf] = max(@seen_on_shelf[shelf], reach)
    }
    :offer(offer) => {
      Offer { cut, loaves } = market.offers[offer]
      if flow.released[offer] < loaves { @visit(:cut(cut), at) }
      for taker, _ in flow.shares[offer] {
        // A taker leads nowhere new if all that it can reach has been seen.
        Taker { shelf, reach, .. } = market.takers[taker]
        if reach > @seen_on_shelf[shelf] { @visit(:taker(taker), at) }
      }
    }
    :cut(cut) => for place in 0..@offers_of_cut[cut].size {
      offer = @offers_of_cut[cut][place]
      if flow.released[offer] > 0 { @visit(:offer(offer), at) }
    }
  }
}

fn Search.is_seen(self, node: Node) -> edit Bool {
  match node {
    :taker(taker) => @seen_takers[taker]
    :offer(offer) => @seen_offers[offer]
    :cut(cut) => @seen_cuts[cut]
  }
}

fn Search.visit(edit self, node: Node, from: Size?) {
  if @is_seen(node) { return }
  @is_seen(node) = true
  @trail.push(Visit { node, from })
}

fn Search.forget_trail(edit self, market: Market) {
  for at in 0..@trail.size {
    node = @trail[at].node
    @is_seen(node) = false
    if node is :taker(taker) { @seen_on_shelf[market.takers[taker].shelf] = 0 }
  }
}

fn Search.path_to(self, end: Size) -> Path {
  var path: Path = [], next: Size? = end
  while next is some(at) {
    path.push(@trail[at].node)
    next = @trail[at].from
  }

  path.reversed()
}
