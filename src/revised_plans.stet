// Builds the orders, spares and batches of a revised plan. Its rush batches come from rush.stet.
import ./accounts { Cancellation }
import ./changes { Request, Requests }
import ./earlier_cuts { EarlierCut, SpareRedirection }
import ./increases { Increase }
import ./plans { Batch, Line, Order, Plan, Schedule }
import ./promises
import ./recipes { Recipes }
import ./releases { Release }
import ./spares { Spare, Spares }
import ./units { Loaves }

pub spec fn asked_of(booking: Int, requests: [Request]) -> Int {
  requests.sum(each => if each.booking == booking { each.loaves } else { 0 })
}

pub spec fn match_orders(
  orders: [Order],
  schedule: Schedule,
  requests: Requests,
  increases: [Increase],
) -> Bool {
  orders.size == schedule.bookings.size and every at, order in orders {
    promises.is_but_for_loaves(order, schedule.bookings[at].order)
      and order.loaves
        == schedule.bookings[at].order.loaves
          - asked_of(at, requests.cuts)
          + asked_of(at, requests.increases)
          - promises.shortfall(order.id, increases)
  }
}

// Each order at its new total, less what it's short.
pub fn orders(schedule: Schedule, requests: Requests, increases: [Increase]) -> List<Order> {
  proved require increases.size == requests.increases.size
  proved require every at, each in increases {
    schedule.bookings.get(requests.increases[at].booking)?.order.id == each.order
  }

  claim match_orders(result, schedule, requests, increases)

  var orders = schedule.bookings.map(booking => booking.order)
  for done, cut in requests.cuts {
    invariant every at, order in orders {
      promises.is_but_for_loaves(order, schedule.bookings[at].order)
        and order.loaves == schedule.bookings[at].order.loaves - asked_of(at, requests.cuts[..done])
    }

    orders[cut.booking].loaves -= cut.loaves
  }

  for position, request in requests.increases {
    invariant every at, order in orders {
      promises.is_but_for_loaves(order, schedule.bookings[at].order)
        and order.loaves
          == schedule.bookings[at].order.loaves
            - asked_of(at, requests.cuts)
            + asked_of(at, requests.increases[..position])
            - promises.shortfall(order.id, increases[..position])
    }

    orders[request.booking].loaves += request.loaves - increases[position].short
  }

  orders
}

// The cuts that have loaves on offer, oldest first.
pub fn spares(
  recipes: Recipes,
  schedule: Schedule,
  requests: Requests,
  earlier: [EarlierCut],
  cancellations: [Cancellation],
) -> List<Spares> {
  claim every cut in cancellations { promises.stays_on_offer(cut, result) }
  claim every cut in earlier { promises.is_carried_on(cut, result) }
  claim result.sum(entry => entry.loaves())
    == earlier.sum(cut => cut.on_offer())
      + cancellations.sum(cut => cut.loaves.wasted)
      + cancellations.sum(cut => cut.loaves.never_started)

  var cuts = earlier.map(cut => cut.rest())
  for position, cancellation in cancellations {
    invariant cuts.size == earlier.size + position
    invariant every at in 0..position { cuts[earlier.size + at].are_left_by(cancellations[at]) }
    invariant cuts.sum(entry => entry.loaves())
      == earlier.sum(cut => cut.on_offer())
        + cancellations[..position].sum(cut => cut.loaves.wasted)
        + cancellations[..position].sum(cut => cut.loaves.never_started)

    product = recipes.products[schedule.bookings[requests.cuts[position].booking].product]
    cuts.push(spares.left_by(cancellation, product, schedule, requests.at))
  }

  cuts.retain(cut => not cut.lots.is_empty())
  cuts
}

// The planned batches that still have something to make or to hold, with one line for each order.
pub fn batches(
  plan: Plan,
  schedule: Schedule,
  released: [Release],
  taken: [SpareRedirection],
  untaken: [Spare],
) -> List<Batch> {
  var batches = copy plan.batches
  for to in taken {
    batches[schedule.mixes[to.batch].position].lines.push(Line {
      order: to.order,
      loaves: to.loaves,
    })
  }

  for release in released {
    edit lines = batches[release.portion.batch].lines
    lines[release.portion.line].loaves = release.account.loaves.delivered
    for to in release.account.redirections {
      lines.push(Line { order: to.order, loaves: to.loaves })
    }
  }

  for edit batch in batches { batch.lines = merged(batch.lines) }
  holding = Set.of(untaken.map(spare => spare.batch))
  batches.retain(batch => not batch.lines.is_empty() or holding.has(batch.id))
  batches
}

fn merged(lines: [Line]) -> List<Line> {
  var by_order = Map<Text, Loaves>()
  for line in lines {
    if line.loaves > 0 { by_order.get_or_insert(line.order, 0) += line.loaves }
  }

  by_order.map((order, loaves) => Line { order, loaves })
}

// The orders were revised from what was asked, and the batches from what the dough does. If they
// disagree, or a loaf would be late, the fault is here and not in the input.
pub fn check_is_sound(revised: Plan, recipes: Recipes, loaves_made: Int) {
  claim revised.is_met(recipes)

  checked = Schedule.new(recipes, revised) catch problem {
    panic("the revised plan is sound, but {problem}")
  }

  if checked.total_loaves != loaves_made {
    panic("the revised plan makes the loaves that are delivered, redirected or rushed")
  }
}
