// Takes a set of changes through each step, and claims what a caller gets.
part proofs/revisions

import json { Json }
import ./accounts { Account, Cancellation, Tally }
import ./changes { Changes, Demand, Request, Requests }
import ./credits { Credit, credit_taken_spares, settle_each_cut }
import ./earlier_cuts { EarlierCut }
import ./given_spares
import ./increases { Increase, follow_rush_rules, match_demands, sent_to, settle }
import ./leftovers
import ./plans { Order, Plan, Schedule }
import ./problems { Problem }
import ./promises
import ./recipes { Dough, Recipes, have_own_names }
import ./releases { Release }
import ./revised_plans
import ./rush { Rush, Rushed }
import ./spare_counts { SpareTally }
import ./spares { Spares }
import ./units { Loaves }

pub data Revision {
  cancellations: List<Cancellation>,  // These and the increases are in order of arrival.
  credits: List<Credit>,              // These are for cuts from earlier sets, oldest first.
  increases: List<Increase>,
  rushes: List<Rush>,  // There's one for each dough that needs extra batches.
  loaves: Tally,  // This covers the lines of the old plan, so not its spares, or rushed loaves.
  spare_loaves: SpareTally,
  plan: Plan,  // The revised orders and batches. Price any later changes against this.
}

pub Revision is Json

// Fails with a Problem if the input contradicts itself.
pub fn revise(doughs: [Dough], plan: Plan, changes: Changes) -> Revision {
  // The tally counts every loaf of every batch, under its real fate.
  claim if succeeds { result.loaves.planned == plan.total_loaves() }
  claim if succeeds { promises.tally_is_true(result, plan, changes) }

  // A cut is priced by what its own dough has been through.
  claim if succeeds {
    promises.cuts_are_billed(result.cancellations, plan, changes)
  }

  claim if succeeds and Recipes.new(doughs) returns recipes {
    every cut in result.cancellations { promises.accounts_are_true(cut, recipes, plan, changes) }
  }

  // Its untaken loaves stay on offer, and it's credited for those that a later set takes.
  claim if succeeds {
    every cut in result.cancellations { promises.stays_on_offer(cut, result.plan.spares) }
  }

  claim if succeeds {
    any cuts: [EarlierCut] { promises.spares_are_settled(cuts, result, plan, changes.at) }
  }

  claim if succeeds { promises.spares_are_counted(result, plan) }
  claim if succeeds {
    every credit in result.credits {
      every to in credit.redirections { promises.is_wanted(to.order, to.product, plan, changes) }
    }
  }

  // An increase gets just the loaves that cuts are let off or credited for, and pays only for its
  // own rush.
  claim if succeeds {
    every each in result.increases {
      each.redirected
        == promises.redirected_to(each.order, result.cancellations)
          + promises.credited_for(each.order, result.credits)
    }
  }

  claim if succeeds and Recipes.new(doughs) returns recipes {
    promises.increases_are_answered(result.increases, recipes, plan, changes)
      and promises.rushes_are_billed(result.rushes, result.increases, recipes, plan)
  }

  // A rush that would be in time is refused only for being under its dough's minimum.
  claim if succeeds and Recipes.new(doughs) returns recipes {
    promises.minimums_are_kept(result.increases, recipes, plan.orders, changes.at)
  }

  // The claims above know a customer by their exact name, so no stray space may make two of one.
  claim if succeeds { plans.spell_customers_one_way(plan.orders) }

  // Nobody goes without while dough that suits them is left on offer.
  claim if succeeds and Recipes.new(doughs) returns recipes {
    promises.nothing_wanted_is_spare(result.plan.spares, result.increases, recipes, plan)
  }

  // That goes by the spares' own lists, so each given one has to have the stage and all the choices
  // that its batch really had at the plan's time.
  claim if succeeds and Recipes.new(doughs) returns recipes {
    given_spares.match_their_batches(
      plan.spares,
      plan.batches,
      recipes,
      plan.revised_at else changes.at,
    )
  }

  // Everyone gets what they last asked for, on time, or is told how many they're short.
  claim if succeeds { promises.orders_are_revised(result, plan, changes) }
  claim if succeeds and Recipes.new(doughs) returns recipes { result.plan.is_met(recipes) }

  // The plan keeps the time of its last changes, and refuses any from before it.
  claim if succeeds { result.plan.revised_at == changes.at }
  claim if succeeds and plan.revised_at is some(last) { last <= changes.at }

  if plan.revised_at is some(last) and changes.at < last {
    fail Problem.backdated(changes.at, last)
  }

  recipes = Recipes.new(doughs)
  schedule = Schedule.new(recipes, plan)
  given_spares.check(recipes, plan, schedule, changes.at)
  var earlier = earlier_cuts.carry(plan, schedule, changes.at)
  requests = Requests.new(schedule, changes)
  demands = requests.demands(recipes, schedule)
  outcome = releases.release(recipes, plan, schedule, requests, demands, edit earlier)
  released = outcome.releases
  cancellations = price_cuts(schedule, requests, released)
  credits = credit_taken_spares(earlier)
  taken = credits.flat_map(credit => credit.redirections)
  increases = settle(recipes.doughs, demands, released, taken, outcome.redirected_alone)
  on_offer = revised_plans.spares(recipes, schedule, requests, earlier, cancellations)
  untaken = on_offer.flat_map(cut => cut.lots)
  if leftovers.suit_an_unfilled_increase(recipes, schedule, demands, untaken, increases) {
    panic("no dough is thrown away or left on offer while an increase could use it")
  }

  rushed = rush.group_by_dough(recipes.doughs, demands, increases)
  rushes = rushed.map(group => group.price(recipes))

  loaves = overall_tally(schedule, cancellations)
  spare_loaves = spare_counts.tally(earlier, loaves)
  revised = Plan {
    orders: revised_plans.orders(schedule, requests, increases),
    batches: revised_plans.batches(plan, schedule, released, taken, untaken)
      + rush.planned_batches(plan, changes.at, rushed),
    spares: on_offer,
    revised_at: changes.at,
  }

  made =
    loaves.delivered + loaves.redirected + spare_loaves.taken + increases.sum(each => each.rushed)
  revised_plans.check_is_sound(revised, recipes, made)

  proof kept_as_promised(recipes, plan, changes, schedule, requests, cancellations)
  proof cuts_as_promised(recipes, plan, changes, schedule, requests, cancellations)
  proof accounts_as_promised(recipes, plan, changes, schedule, requests, released, cancellations)
  proof carried_as_promised(earlier, plan, changes.at)
  proof takers_as_promised(recipes, plan, changes, schedule, requests, earlier, credits)
  proof orders_as_promised(recipes, plan, changes, schedule, requests, increases, revised.orders)
  proof demands_as_promised(recipes, plan, schedule, requests, demands)
  proof rushes_as_promised(recipes, plan, changes.at, demands, increases, rushed, rushes)
  proof leftovers_as_promised(recipes, plan, schedule, requests, demands, revised.spares, increases)
  proof increases_as_promised(recipes, plan, changes, schedule, requests, demands, increases)
  proof minimums_as_promised(
    recipes, plan, changes.at, demands, outcome.redirected_alone, increases,
  )
  proof redirected_as_promised(released, cancellations, credits, increases)

  Revision { cancellations, credits, increases, rushes, loaves, spare_loaves, plan: revised }
}

// Bread never turns back into dough: a revised plan takes no changes from before its last ones.
pub proof fn time_never_runs_backwards(doughs: [Dough], plan: Plan, first: Changes, next: Changes) {
  claim if revise(doughs, plan, first) returns revision
      and revise(doughs, revision.plan, next) returns _ {
    first.at <= next.at
  }
}

// No dough is thrown away while it's wanted, since all that's wasted goes on offer.
pub proof fn wanted_dough_is_never_wasted(doughs: [Dough], plan: Plan, changes: Changes) {
  claim if revise(doughs, plan, changes) returns revision and Recipes.new(doughs) returns recipes {
    promises.nothing_wanted_is_wasted(revision.cancellations, revision.increases, recipes, plan)
  }

  if revise(doughs, plan, changes) returns revision and Recipes.new(doughs) returns recipes {
    waste_is_among_spares(revision, recipes, plan)
  }
}

fn price_cuts(schedule: Schedule, requests: Requests, released: [Release]) -> List<Cancellation> {
  proved require every at, cut in requests.cuts {
    schedule.bookings.get(cut.booking)?.order.loaves == releases.planned_for(released, at)
  }

  claim if succeeds { match_cuts(result, schedule, requests) }
  claim if succeeds {
    every at, cut in result { cut.accounts == accounts_of(released, at) }
  }

  var accounts = List.filled(requests.cuts.size, List<Account>())
  for done, release in released {
    invariant accounts.size == requests.cuts.size
    invariant every at, list in accounts { list == accounts_of(released[..done], at) }
    invariant every at, list in accounts {
      list.sum(each => each.loaves.planned) == releases.planned_for(released[..done], at)
    }

    accounts[release.cut].push(release.account)
  }

  var cancellations = List<Cancellation>()
  for position, cut in requests.cuts {
    cancellation = Cancellation.new(schedule.bookings[cut.booking].order, accounts[position])

    // This is up to the pairing, which isn't proved.
    if cancellation.loaves.planned - cancellation.loaves.delivered != cut.loaves {
      panic("a cut releases exactly the loaves that were cut")
    }

    cancellations.push(cancellation)
  }

  cancellations
}

// The orders that weren't cut have no accounts, and get all of their loaves.
fn overall_tally(schedule: Schedule, cancellations: [Cancellation]) -> Tally {
  claim result.planned == schedule.total_loaves and promises.is_total_of(result, cancellations)
  claim result.planned - result.delivered
    == cancellations.sum(cut => cut.loaves.planned - cut.loaves.delivered)

  var loaves = Tally.all_delivered(0)
  for cancellation in cancellations { loaves = loaves.plus(cancellation.loaves) }
  loaves.plus(Tally.all_delivered(schedule.total_loaves - loaves.planned))
}
