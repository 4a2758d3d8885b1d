// The slow model of the pairing, which tries every fate for every loaf.
import ./nights { Night }

// The most loaves that a cut may waste, by order and batch, the fewest redirected loaves that an
// increase may get, by order, and the most started spares that may be left, by position in `past`
// and batch. What isn't listed has no limit.
pub data Limits {
  wasted: Map<(Text, Text), Int> = Map(),
  redirected: Map<Text, Int> = Map(),
  left: Map<(Size, Text), Int> = Map(),
}

// The limits that are set by doing no worse than on these nights.
pub fn limits_of(nights: [Night]) -> Limits {
  var limits = Limits {}
  for night in nights {
    revision = night.revised()
    for each in revision.increases { limits.redirected[each.order] = each.redirected }
    for cut in revision.cancellations {
      for account in cut.accounts {
        limits.wasted.get_or_insert((cut.order, account.batch), 0) += account.loaves.wasted
      }
    }

    after = night.past_after(revision)
    for at, cut in night.past {
      for loaf in night.spares_of(cut, night.changes.at) {
        if loaf.start > cut.at { continue }
        limits.left[(at, loaf.batch)] = after[at].untaken.count(each => each == loaf)
      }
    }
  }

  limits
}

pub fn limits_for(night: Night) -> Limits {
  limits_of(night.customers().map(customer => night.alone(customer)))
}

// How bad it is to cancel some loaves. Each field only settles a tie in the ones above it.
pub data Loss {
  spent: Int = 0,
  started: Int = 0,
  loaves: Int = 0,
  notice: Int = 0,     // This is higher for a cut that arrived earlier.
  earliness: Int = 0,  // This is higher for a batch that starts earlier.
}

pub Loss is Ordered

pub fn Loss.plus(self, other: Loss, times: Int = 1) -> Loss {
  Loss {
    spent: @spent + times * other.spent,
    started: @started + times * other.started,
    loaves: @loaves + times * other.loaves,
    notice: @notice + times * other.notice,
    earliness: @earliness + times * other.earliness,
  }
}

// The loss from cancelling one loaf of an order, in a batch that starts at `start`.
pub fn cancelling_loss(night: Night, order: Size, start: Moment) -> Loss {
  loss_with_notice(night, order, start, -(night.arrival(order) else panic("it was cut")))
}

// The loss from leaving one spare of a past cut on offer. Those cuts came before all of the set's.
pub fn spare_loss(night: Night, cut: Size, start: Moment) -> Loss {
  loss_with_notice(night, night.past[cut].order, start, night.past.size - cut)
}

fn loss_with_notice(night: Night, order: Size, start: Moment, notice: Int) -> Loss {
  Loss {
    spent: night.spent(night.plan.orders[order].product, start),
    started: if start <= night.changes.at { 1 } else { 0 },
    loaves: 1,
    notice,
    earliness: (night.changes.at - start) / 1m,
  }
}

// A loaf of an order that has been cut, and the increases that it would suit.
pub data Loaf { order: Size, batch: Text, loss: Loss, suits: List<Size> }

pub fn loaves_of_cut_orders(night: Night) -> List<Loaf> {
  var loaves = List<Loaf>()
  for batch in night.plan.batches {
    for line in batch.lines {
      order = night.position(line.order)
      if night.difference(order) >= 0 { continue }
      suits = night.suited_by(order, batch.start)
      loss = cancelling_loss(night, order, batch.start)
      loaves.grow_by(line.loaves, Loaf { order, batch: batch.id, loss, suits })
    }
  }

  loaves
}

// The least loss for each way that the loaves can leave the orders' differences, within the limits.
// Each loaf is kept, cancelled, or given to an increase that it suits. So is each spare, except
// that keeping it is a loss.
pub fn all_endings(night: Night, limits: Limits) -> Map<List<Int>, Loss> {
  var endings = Map.of_pairs([
    (List.filled_by(night.plan.orders.size, order => night.difference(order)), Loss {}),
  ])
  var counted = Map<(Text, Text), Int>()
  for loaf in loaves_of_cut_orders(night) {
    // An order's loaves in one batch are all alike, so it's the first few that may be wasted.
    portion = (night.plan.orders[loaf.order].id, loaf.batch)
    counted.increment(portion)
    is_spared =
      loaf.loss.started > 0 and limits.wasted.get(portion) is some(most) and counted[portion] > most

    var next = copy endings
    for left, loss in endings {
      if left[loaf.order] == 0 { continue }
      var released = copy left
      released[loaf.order] += 1
      if not is_spared { keep_least(edit next, released, loss.plus(loaf.loss)) }
      for taker in loaf.suits {
        var taken = copy released
        taken[taker] -= 1
        if taken[taker] >= 0 { keep_least(edit next, taken, loss) }
      }
    }

    endings = next
  }

  for at, cut in night.past {
    var seen = Map<Text, Int>()
    for loaf in night.spares_of(cut, night.changes.at) {
      seen.increment(loaf.batch)
      must_go = limits.left.get((at, loaf.batch)) is some(most) and seen[loaf.batch] > most
      suits = night.suited_by(cut.order, loaf.start)
      if_left = spare_loss(night, at, loaf.start)

      var next = Map<List<Int>, Loss>()
      for left, loss in endings {
        if not must_go { keep_least(edit next, left, loss.plus(if_left)) }
        for taker in suits {
          var taken = copy left
          taken[taker] -= 1
          if taken[taker] >= 0 { keep_least(edit next, taken, loss) }
        }
      }

      endings = next
    }
  }

  endings.retain((left, _) => left.all(difference => difference >= 0))
  for id, least in limits.redirected {
    order = night.position(id)
    endings.retain((left, _) => night.difference(order) - left[order] >= least)
  }

  endings
}

fn keep_least(edit endings: Map<List<Int>, Loss>, left: List<Int>, loss: Loss) {
  if endings.get(left) is some(least) and least <= loss { return }
  endings[left] = loss
}

// The fewest loaves that any pairing at all leaves to be rushed or short.
pub fn least_unfilled(night: Night) -> Int? {
  all_endings(night, Limits {}).map((left, _) => left.sum()).min()
}
