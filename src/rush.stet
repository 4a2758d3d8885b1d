// Extra batches: who gets one, and who pays for it.
part proofs/rush

import json { Json }
import ./changes { Demand }
import ./increases { Increase }
import ./plans { Batch, Line, Plan }
import ./problems { Problem }
import ./promises
import ./recipes { BatchSize, Dough, Recipes, RushTerms }
import ./units { Amount, Loaves }

// For each demand, whether the loaves that it still needs are rushed. They have to be in time, and
// their customer has to need the smallest rush of that dough.
//
// Loaves that a customer only gets thanks to others still count as needed. Otherwise someone else's
// cut could take them under the minimum, and leave them shorter than they'd have been alone.
pub fn which_are_rushed(
  doughs: [Dough],
  demands: [Demand],
  redirected_alone: [Loaves],
) -> List<Bool> {
  claim result.size == demands.size
  claim every at, demand in demands {
    result[at] == is_rushed(demand, doughs, demands, redirected_alone)
  }

  var needs = Map<(Text, Size), Loaves>()
  for at, demand in demands {
    invariant every customer: Text, dough: Size {
      (needs.get((customer, dough)) else 0)
        == needed_alone(customer, dough, demands[..at], redirected_alone)
    }

    if not demand.can_rush { continue }
    need = demand.extra - redirected_alone[at]
    needs.get_or_insert((demand.booking.order.customer, demand.dough), 0) += need
  }

  demands.map(demand => {
    if not demand.can_rush { return false }
    least = doughs[demand.dough].rush.min_loaves else return true
    needs[(demand.booking.order.customer, demand.dough)] >= least
  })
}

// The increases of one dough that have loaves rushed. `dough` is a position in the list of doughs.
pub data Rushed { dough: Size, increases: List<Increase> }

// There's a group for each dough that needs rushing, in the order of the doughs.
pub fn group_by_dough(doughs: [Dough], demands: [Demand], increases: [Increase]) -> List<Rushed> {
  claim are_groups_of(result, doughs, demands, increases)

  var groups = List.filled_by(doughs.size, dough => Rushed { dough, increases: [] })
  for position, increase in increases {
    invariant every at, group in groups {
      group.dough == at and group.increases == rushed_in(at, demands, increases[..position])
    }

    if increase.rushed > 0 { groups[demands[position].dough].increases.push(increase) }
  }

  groups.filter(group => not group.increases.is_empty())
}

pub fn Rushed.price(self, recipes: Recipes) -> Rush {
  claim if succeeds {
    recipes.doughs.get(@dough) is some(of) and promises.is_bill_for(result, of, @increases)
  }

  var by_customer = Map<Text, Loaves>()
  for done, increase in @increases {
    invariant every customer: Text {
      (by_customer.get(customer) else 0) == promises.rushed_for(customer, @increases[..done])
    }

    by_customer.get_or_insert(increase.customer, 0) += increase.rushed
  }

  needs = by_customer.map((customer, loaves) => Need { customer, loaves })
  prove every customer: Text { needs.count(need => need.customer == customer) <= 1 }
  prove every customer: Text {
    needs.sum(need => if need.customer == customer { need.loaves } else { 0 })
      == (by_customer.get(customer) else 0)
  } by {
    sum_of_one_key(by_customer.entry_list(), customer)
  }

  dough = recipes.doughs[@dough]
  Rush.new(dough.first_stage.name, dough.rush, needs)
}

// All that one customer needs rushed from one dough.
data Need { customer: Text, loaves: Loaves } where loaves > 0

pub data RushCharge { customer: Text, loaves: Loaves, charge: Amount }

// The extra batches of one dough. They all start at once, and customers share them.
pub type Rush {
  pub readonly dough: Text,
  pub readonly terms: RushTerms,
  pub readonly batches: Int,
  pub readonly charges: List<RushCharge>,
}
  // These are the fewest batches that hold the loaves, and the charges pay for exactly them.
  claim @batches == @charges.sum(each => each.loaves).ceil_div(@terms.batch_size)
  claim @charges.sum(each => each.charge.units) == @batches * @terms.fee.units

  // Sharing never costs a customer more than batches of their own would.
  claim every each in @charges {
    0 <= each.charge.units <= each.loaves.ceil_div(@terms.batch_size) * @terms.fee.units
  }

pub Rush is Json

// The fees are split by the batches that each customer would need alone. A split by loaves would
// make a customer who fills a batch exactly pay for most of the next one too.
internal fn Rush.new(dough: Str, terms: RushTerms, needs: [Need]) -> Rush {
  require not needs.is_empty()
  claim if succeeds { result.dough == dough and result.terms == terms }
  claim if succeeds {
    result.charges.size == needs.size and every i in 0..needs.size {
      result.charges[i].customer == needs[i].customer
        and result.charges[i].loaves == needs[i].loaves
    }
  }

  batches = needs.sum(need => need.loaves).ceil_div(terms.batch_size)
  fees = Amount.units(terms.fee.units.checked_mul(batches) else fail Problem.too_much_money)
  alone = needs.map(need => need.loaves.ceil_div(terms.batch_size))
  shares = fees.split_by_weights(alone) else panic("every need takes a batch")
  proof sharing_saves_batches(needs, terms.batch_size)
  prove batches <= alone.sum()
  prove every i in 0..needs.size { 0 <= shares[i].units <= alone[i] * terms.fee.units } by {
    prove (shares[i].units - 1) * alone.sum() < terms.fee.units * batches * alone[i]
    share_is_capped(shares[i].units, terms.fee.units, batches, alone[i], alone.sum())
  }

  charges = List.filled_by(needs.size, i => RushCharge {
    customer: needs[i].customer,
    loaves: needs[i].loaves,
    charge: shares[i],
  })

  Rush { dough, terms, batches, charges }
}

// One dough's rush batches start together, so they go into the plan as one.
pub fn planned_batches(plan: Plan, start: Moment, rushed: [Rushed]) -> List<Batch> {
  taken = Set.of(plan.batches.map(batch => batch.id))
  var batches = List<Batch>(), number = 1
  for group in rushed {
    while taken.has("rush-{number}") { number += 1 }
    lines = group.increases.map(increase => Line { order: increase.order, loaves: increase.rushed })
    batches.push(Batch { id: "rush-{number}", start, lines })
    number += 1
  }

  batches
}
