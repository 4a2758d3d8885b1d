import graph
import random

test "an earlier taker moves to another offer to make room" {
  market = Market {
    cuts: [5, 5],
    offers: [Offer { cut: 0, loaves: 5 }, Offer { cut: 1, loaves: 5 }],
    shelves: [[0, 1]],
    takers: [Taker { loaves: 5, shelf: 0, reach: 2 }, Taker { loaves: 9, shelf: 0, reach: 1 }],
  }

  expect pair(market) == [Map.of_pairs([(1, 5)]), Map.of_pairs([(0, 5)])]
}

test "a cut releases another of its offers to make room" {
  market = Market {
    cuts: [5, 5],
    offers: [Offer { cut: 0, loaves: 5 }, Offer { cut: 0, loaves: 5 }, Offer { cut: 1, loaves: 5 }],
    shelves: [[0, 2], [1]],
    takers: [Taker { loaves: 5, shelf: 0, reach: 2 }, Taker { loaves: 5, shelf: 1, reach: 1 }],
  }

  expect pair(market) == [Map(), Map.of_pairs([(1, 5)]), Map.of_pairs([(0, 5)])]
}

fn random_market(seed: u64) -> Market {
  var rng = random.new(seed)
  cuts: List<Loaves> = List.filled_by(1 + rng.below(6), _ => Loaves(rng.below(15)))
  offers =
    List.filled_by(rng.below(12), _ => Offer { cut: rng.below(cuts.size), loaves: rng.below(9) })
  var market = Market { cuts, offers }
  for _ in 0..4 {
    var shelf = List<Size>()
    for position in 0..offers.size {
      if rng.below(3) == 0 { shelf.push(position) }
    }

    rng.shuffle(edit shelf)
    market.shelves.push(shelf)
  }

  for _ in 0..rng.below(12) {
    shelf = rng.below(4)
    reach = rng.below(market.shelves[shelf].size + 1)
    market.takers.push(Taker { loaves: rng.below(9), shelf, reach })
  }

  market
}

// The most that the first `count` takers could get between them, by the graph library.
fn most_for_first(count: Int, market: Market) -> Int {
  first_offer = 2 + market.cuts.size
  first_taker = first_offer + market.offers.size
  var edges = List<(Int, Int, Int)>()
  for at, loaves in market.cuts { edges.push((0, 2 + at, loaves)) }
  for at, offer in market.offers { edges.push((2 + offer.cut, first_offer + at, offer.loaves)) }
  for at, taker in market.takers[..count] {
    edges.push((first_taker + at, 1, taker.loaves))
    for offer in market.shelves[taker.shelf][..taker.reach] {
      edges.push((first_offer + offer, first_taker + at, taker.loaves))
    }
  }

  network = graph.Network.from_edges(first_taker + count, edges.map(edge => (edge.0, edge.1)))
    else panic("the nodes exist")
  network.max_flow(0, 1, edges.map(edge => u32(edge.2))).total
}

test "each taker gets the most that the earlier ones leave possible" (seed: u64) {
  for variation in 0..20 {
    market = random_market(seed *% 20 +% u64(variation))
    shares = pair(market)
    totals = served(market, shares)
    for count in 1..=totals.size {
      expect totals[..count].sum() == most_for_first(count, market)
    }

    var released = List.filled(market.cuts.size, 0)
    for at, offer in market.offers {
      given = shares[at].values().sum()
      expect given <= offer.loaves
      released[offer.cut] += given
      for position, loaves in shares[at] {
        taker = market.takers[position]
        expect loaves > 0 and market.shelves[taker.shelf][..taker.reach].has(at)
      }
    }

    for at, loaves in market.cuts { expect released[at] <= loaves }
  }
}

test "a promise is kept at the expense of the last earlier taker that can spare the loaves" {
  taker = Taker { loaves: 4, shelf: 0, reach: 1 }
  market = Market {
    cuts: [10],
    offers: [Offer { cut: 0, loaves: 10 }],
    shelves: [[0]],
    takers: [taker, taker, Taker { ..taker, promised: 1 }, Taker { ..taker, promised: 3 }],
  }

  expect served(market, pair(market)) == [4, 2, 1, 3]
}

test "the check rejects a taker that gets less than its promise, or more than it wants" {
  market = Market {
    cuts: [9],
    offers: [Offer { cut: 0, loaves: 9 }],
    shelves: [[0]],
    takers: [Taker { loaves: 3, shelf: 0, reach: 1, promised: 2 }],
  }

  loaves = each(1, 2, 3, 4)
  expect keeps_promises(market, [Map.of_pairs([(0, loaves)])]) == (loaves is 2 | 3)
}

test "promises that would have been kept anyway change nobody's share" (seed: u64) {
  var rng = random.new(seed)
  for variation in 0..20 {
    var market = random_market(seed *% 20 +% u64(variation))
    shares = pair(market)
    for at, loaves in served(market, shares) { market.takers[at].promised = rng.below(loaves + 1) }
    expect pair(market) == shares
  }
}

// The offers stand in a ring, and each taker or cut has a few that are close together. So making
// room takes long paths, and many lead nowhere.
fn ring_market(seed: u64) -> Market {
  var rng = random.new(seed)
  cuts: List<Loaves> = List.filled_by(30, _ => Loaves(4 + rng.below(6)))
  offers = List.filled_by(60, at => Offer { cut: at / 2, loaves: rng.below(9) })
  shelves = List.filled_by(60, at => List.filled_by(5, step => Size((at + step) % offers.size)))
  takers = List.filled_by(120, _ => {
    Taker { loaves: rng.below(4), shelf: rng.below(shelves.size), reach: 3 + rng.below(3) }
  })

  Market { cuts, offers, shelves, takers }
}

// The first of the shortest paths, by a breadth-first search that remembers nothing.
fn plain_path(market: Market, flow: Flow, taker: Size) -> Path? {
  var paths = Deque<Path>(), seen = Set<Node>()
  paths.push_back([:taker(taker)])
  while paths.pop_front() is some(path) {
    node = path[path.size - 1]
    if seen.has(node) { continue }
    seen.add(node)
    match node {
      :taker(
        at
      ) => for offer in market.shelves[market.takers[at].shelf][..market.takers[at].reach] {
        paths.push_back(path + [:offer(offer)])
      }
      :offer(at) => {
        Offer { cut, loaves } = market.offers[at]
        if flow.released[at] < loaves { paths.push_back(path + [:cut(cut)]) }
        for holder, _ in flow.shares[at] { paths.push_back(path + [:taker(holder)]) }
      }
      :cut(cut) => {
        if flow.left[cut] > 0 { return path }
        for at, offer in market.offers {
          if offer.cut == cut and flow.released[at] > 0 { paths.push_back(path + [:offer(at)]) }
        }
      }
    }
  }

  none
}

// Serves the takers, and returns the number of nodes on the longest path.
fn expect_plain_paths(market: Market) -> Int {
  var flow = Flow.new(market), search = Search.new(market), longest = 0
  for position, taker in market.takers {
    var wanted = taker.loaves
    while wanted > 0 {
      found = search.find_path(market, flow, position)
      expect found == plain_path(market, flow, position)
      path = found else break
      loaves = min(wanted, flow.capacity(market, path))
      flow.shift(path, loaves)
      wanted -= loaves
      longest = max(longest, path.size)
    }
  }

  longest
}

test "whatever the search remembers, it finds the path that a plain one does" (seed: u64) {
  _ = expect_plain_paths(random_market(seed))
  _ = expect_plain_paths(ring_market(seed))
}

test "the rings often need long paths" {
  lengths = List.filled_by(40, seed => expect_plain_paths(ring_market(u64(seed))))
  expect lengths.count(nodes => nodes >= 13) >= 10
}
