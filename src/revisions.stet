// Revises a plan: what each cut and increase comes to, and the orders and batches that result.
part proofs/revisions

import json { Json }
import ./accounts { Account, Cancellation, Redirection, Tally }
import ./changes { Changes, Demand, Request, Requests }
import ./increases { Increase, follow_rush_rules, match_demands, sent_to, settle }
import ./plans { Batch, Line, Order, Plan, Schedule }
import ./problems { Problem }
import ./promises
import ./recipes { Dough, Recipes, have_own_names }
import ./releases { Release }
import ./rush { Rush, Rushed }
import ./spares { Credit, EarlierCut, Spare, SpareRedirection, SpareTally, Spares }
import ./units { Loaves }

pub data Revision {
  cancellations: List<Cancellation>,  // These and the increases are in order of arrival.
  credits: List<Credit>,              // These are for cuts from earlier sets, oldest first.
  increases: List<Increase>,
  rushes: List<Rush>,  // There's one for each dough that needs extra batches.
  loaves: Tally,  // This covers the lines of the old plan, so not its spares, or rushed loaves.
  spare_loaves: SpareTally,
  plan: Plan,  // The revised orders and batches. Price any later changes against this.
}

pub Revision is Json

// Fails with a Problem if the input contradicts itself.
pub fn revise(doughs: [Dough], plan: Plan, changes: Changes) -> Revision {
  // The tally counts every loaf of every batch, under its real fate.
  claim if succeeds { result.loaves.planned == plan.total_loaves() }
  claim if succeeds { promises.tally_is_true(result, plan, changes) }

  // A cut is priced by what its own dough has been through.
  claim if succeeds {
    promises.cuts_are_billed(result.cancellations, plan, changes)
  }

  claim if succeeds and Recipes.new(doughs) returns recipes {
    every cut in result.cancellations { promises.accounts_are_true(cut, recipes, plan, changes) }
  }

  // Its untaken loaves stay on offer, and it's credited for those that a later set takes.
  claim if succeeds {
    every cut in result.cancellations { promises.stays_on_offer(cut, result.plan.spares) }
  }

  claim if succeeds {
    any cuts: [EarlierCut] { promises.spares_are_settled(cuts, result, plan, changes.at) }
  }

  claim if succeeds { promises.spares_are_counted(result, plan) }
  claim if succeeds {
    every credit in result.credits {
      every to in credit.redirections { promises.is_wanted(to.order, to.product, plan, changes) }
    }
  }

  // An increase gets just the loaves that cuts are let off or credited for, and pays only for its
  // own rush.
  claim if succeeds {
    every each in result.increases {
      each.redirected
        == promises.redirected_to(each.order, result.cancellations)
          + promises.credited_for(each.order, result.credits)
    }
  }

  claim if succeeds and Recipes.new(doughs) returns recipes {
    promises.increases_are_answered(result.increases, recipes, plan, changes)
      and promises.rushes_are_billed(result.rushes, result.increases, recipes, plan)
  }

  // A rush that would be in time is refused only for being under its dough's minimum.
  claim if succeeds and Recipes.new(doughs) returns recipes {
    promises.minimums_are_kept(result.increases, recipes, plan.orders, changes.at)
  }

  // The claims above know a customer by their exact name, so no stray space may make two of one.
  claim if succeeds { plans.spell_customers_one_way(plan.orders) }

  // Nobody goes without while dough that suits them is thrown away, or left on offer.
  claim if succeeds and Recipes.new(doughs) returns recipes {
    promises.nothing_wanted_is_wasted(result.cancellations, result.increases, recipes, plan)
      and promises.nothing_wanted_is_spare(result.plan.spares, result.increases, recipes, plan)
  }

  // That goes by the spares' own lists, so each given one has to have the stage and all the choices
  // that its batch really had at the plan's time.
  claim if succeeds and Recipes.new(doughs) returns recipes {
    spares.are_true(plan.spares, plan.batches, recipes, plan.revised_at else changes.at)
  }

  // Everyone gets what they last asked for, on time, or is told how many they're short.
  claim if succeeds { promises.orders_are_revised(result, plan, changes) }
  claim if succeeds and Recipes.new(doughs) returns recipes { result.plan.is_met(recipes) }

  // The plan keeps the time of its last changes, and refuses any from before it.
  claim if succeeds { result.plan.revised_at == changes.at }
  claim if succeeds and plan.revised_at is some(last) { last <= changes.at }

  if plan.revised_at is some(last) and changes.at < last {
    fail Problem.backdated(changes.at, last)
  }

  recipes = Recipes.new(doughs)
  schedule = Schedule.new(recipes, plan)
  var earlier = spares.carry(recipes, plan, schedule, changes.at)
  requests = Requests.new(schedule, changes)
  demands = requests.demands(recipes, schedule)
  outcome = releases.release(recipes, plan, schedule, requests, demands, edit earlier)
  released = outcome.releases
  cancellations = price_cuts(schedule, requests, released)
  credits = spares.credits(earlier)
  taken = credits.flat_map(credit => credit.redirections)
  increases = settle(recipes.doughs, demands, released, taken, outcome.redirected_alone)
  on_offer = revised_spares(recipes, schedule, requests, earlier, cancellations)
  untaken = on_offer.flat_map(cut => cut.lots)
  if wastes_wanted_dough(recipes, schedule, demands, untaken, increases) {
    panic("no dough is thrown away or left on offer while an increase could use it")
  }

  rushed = rush.group_by_dough(recipes.doughs, demands, increases)
  rushes = rushed.map(group => group.price(recipes))

  loaves = overall_tally(schedule, cancellations)
  spare_loaves = spares.tally(earlier, loaves)
  revised = Plan {
    orders: revised_orders(schedule, requests, increases),
    batches: revised_batches(plan, schedule, released, taken, untaken)
      + rush.planned_batches(plan, changes.at, rushed),
    spares: on_offer,
    revised_at: changes.at,
  }

  // The orders were revised from what was asked, and the batches from what the dough does. If they
  // disagree, or a loaf would be late, the fault is here and not in the input.
  checked = Schedule.new(recipes, revised) catch problem {
    panic("the revised plan is sound, but {problem}")
  }

  if checked.total_loaves
      != loaves.delivered
        + loaves.redirected
        + spare_loaves.taken
        + increases.sum(each => each.rushed) {
    panic("the revised plan makes the loaves that are delivered, redirected or rushed")
  }

  proof kept_as_promised(recipes, plan, changes, schedule, requests, cancellations)
  proof cuts_as_promised(recipes, plan, changes, schedule, requests, cancellations)
  proof accounts_as_promised(recipes, plan, changes, schedule, requests, released, cancellations)
  proof carried_as_promised(earlier, plan, changes.at)
  proof takers_as_promised(recipes, plan, changes, schedule, requests, earlier, credits)
  proof orders_as_promised(recipes, plan, changes, schedule, requests, increases, revised.orders)
  proof demands_as_promised(recipes, plan, schedule, requests, demands)
  proof rushes_as_promised(recipes, plan, changes.at, demands, increases, rushed, rushes)
  proof waste_as_promised(
    recipes, plan, schedule, requests, demands, cancellations, revised.spares, increases,
  )
  proof increases_as_promised(recipes, plan, changes, schedule, requests, demands, increases)
  proof minimums_as_promised(
    recipes, plan, changes.at, demands, outcome.redirected_alone, increases,
  )
  proof redirected_as_promised(released, cancellations, credits, increases)

  Revision { cancellations, credits, increases, rushes, loaves, spare_loaves, plan: revised }
}

// Bread never turns back into dough: a revised plan takes no changes from before its last ones.
pub proof fn time_never_runs_backwards(doughs: [Dough], plan: Plan, first: Changes, next: Changes) {
  claim if revise(doughs, plan, first) returns revision
      and revise(doughs, revision.plan, next) returns _ {
    first.at <= next.at
  }
}

fn price_cuts(schedule: Schedule, requests: Requests, released: [Release]) -> List<Cancellation> {
  proved require every at, cut in requests.cuts {
    schedule.bookings.get(cut.booking)?.order.loaves == releases.planned_for(released, at)
  }

  claim if succeeds { match_cuts(result, schedule, requests) }
  claim if succeeds {
    every at, cut in result { cut.accounts == accounts_of(released, at) }
  }

  var accounts = List.filled(requests.cuts.size, List<Account>())
  for done, release in released {
    invariant accounts.size == requests.cuts.size
    invariant every at, list in accounts { list == accounts_of(released[..done], at) }
    invariant every at, list in accounts {
      list.sum(each => each.loaves.planned) == releases.planned_for(released[..done], at)
    }

    accounts[release.cut].push(release.account)
  }

  var cancellations = List<Cancellation>()
  for position, cut in requests.cuts {
    cancellation = Cancellation.new(schedule.bookings[cut.booking].order, accounts[position])

    // This is up to the pairing, which isn't proved.
    if cancellation.loaves.planned - cancellation.loaves.delivered != cut.loaves {
      panic("a cut releases exactly the loaves that were cut")
    }

    cancellations.push(cancellation)
  }

  cancellations
}

// The orders that weren't cut have no accounts, and get all of their loaves.
fn overall_tally(schedule: Schedule, cancellations: [Cancellation]) -> Tally {
  claim result.planned == schedule.total_loaves and promises.is_total_of(result, cancellations)
  claim result.planned - result.delivered
    == cancellations.sum(cut => cut.loaves.planned - cut.loaves.delivered)

  var loaves = Tally.all_delivered(0)
  for cancellation in cancellations { loaves = loaves.plus(cancellation.loaves) }
  loaves.plus(Tally.all_delivered(schedule.total_loaves - loaves.planned))
}

// Checks the pairing, which isn't proved. `untaken` has this set's wasted loaves too.
fn wastes_wanted_dough(
  recipes: Recipes,
  schedule: Schedule,
  demands: [Demand],
  untaken: [Spare],
  increases: [Increase],
) -> Bool {
  proved require match_demands(increases, demands)
  claim result or match_waste(recipes, schedule, demands, untaken, increases)

  // For each product, the earliest start of a batch with untaken dough that could have become it.
  var earliest = Map<Text, Moment>()
  for done, spare in untaken {
    invariant every each in untaken[..done] { is_noted(earliest, each, schedule) }

    mix = schedule.mixes[spare.batch]
    for at, product in spare.can_become {
      invariant every each in untaken[..done] { is_noted(earliest, each, schedule) }
      invariant are_noted(earliest, spare.can_become[..at], mix.start)

      edit start = earliest.get_or_insert(product, mix.start)
      start = min(start, mix.start)
    }
  }

  for position, increase in increases {
    booking = demands[position].booking
    start = earliest.get(booking.order.product) else continue
    if increase.redirected < increase.extra and booking.can_start_at(recipes, start) { return true }
  }

  false
}

fn revised_orders(schedule: Schedule, requests: Requests, increases: [Increase]) -> List<Order> {
  proved require increases.size == requests.increases.size
  proved require every at, each in increases {
    schedule.bookings.get(requests.increases[at].booking)?.order.id == each.order
  }

  claim match_orders(result, schedule, requests, increases)

  var orders = schedule.bookings.map(booking => booking.order)
  for done, cut in requests.cuts {
    invariant every at, order in orders {
      promises.is_but_for_loaves(order, schedule.bookings[at].order)
        and order.loaves == schedule.bookings[at].order.loaves - asked_of(at, requests.cuts[..done])
    }

    orders[cut.booking].loaves -= cut.loaves
  }

  for position, request in requests.increases {
    invariant every at, order in orders {
      promises.is_but_for_loaves(order, schedule.bookings[at].order)
        and order.loaves
          == schedule.bookings[at].order.loaves
            - asked_of(at, requests.cuts)
            + asked_of(at, requests.increases[..position])
            - promises.shortfall(order.id, increases[..position])
    }

    orders[request.booking].loaves += request.loaves - increases[position].short
  }

  orders
}

// The cuts that have loaves on offer, oldest first.
fn revised_spares(
  recipes: Recipes,
  schedule: Schedule,
  requests: Requests,
  earlier: [EarlierCut],
  cancellations: [Cancellation],
) -> List<Spares> {
  claim every cut in cancellations { promises.stays_on_offer(cut, result) }
  claim every cut in earlier { promises.is_carried_on(cut, result) }
  claim result.sum(entry => entry.loaves())
    == earlier.sum(cut => cut.on_offer())
      + cancellations.sum(cut => cut.loaves.wasted)
      + cancellations.sum(cut => cut.loaves.never_started)

  var cuts = earlier.map(cut => cut.rest())
  for position, cancellation in cancellations {
    invariant cuts.size == earlier.size + position
    invariant every at in 0..position { cuts[earlier.size + at].are_left_by(cancellations[at]) }
    invariant cuts.sum(entry => entry.loaves())
      == earlier.sum(cut => cut.on_offer())
        + cancellations[..position].sum(cut => cut.loaves.wasted)
        + cancellations[..position].sum(cut => cut.loaves.never_started)

    product = recipes.products[schedule.bookings[requests.cuts[position].booking].product]
    cuts.push(spares.left_by(cancellation, product, schedule, requests.at))
  }

  cuts.retain(cut => not cut.lots.is_empty())
  cuts
}

// The planned batches that still have something to make or to hold, with one line for each order.
fn revised_batches(
  plan: Plan,
  schedule: Schedule,
  released: [Release],
  taken: [SpareRedirection],
  untaken: [Spare],
) -> List<Batch> {
  var batches = copy plan.batches
  for to in taken {
    batches[schedule.mixes[to.batch].position].lines.push(Line {
      order: to.order,
      loaves: to.loaves,
    })
  }

  for release in released {
    edit lines = batches[release.lot.batch].lines
    lines[release.lot.line].loaves = release.account.loaves.delivered
    for to in release.account.redirections {
      lines.push(Line { order: to.order, loaves: to.loaves })
    }
  }

  for edit batch in batches { batch.lines = merged(batch.lines) }
  holding = Set.of(untaken.map(spare => spare.batch))
  batches.retain(batch => not batch.lines.is_empty() or holding.has(batch.id))
  batches
}

fn merged(lines: [Line]) -> List<Line> {
  var by_order = Map<Text, Loaves>()
  for line in lines {
    if line.loaves > 0 { by_order.get_or_insert(line.order, 0) += line.loaves }
  }

  by_order.map((order, loaves) => Line { order, loaves })
}
