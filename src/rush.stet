// Extra batches: who gets one, and who pays for it.
import json { Json }
import ./changes { Demand }
import ./problems { Problem }
import ./recipes { BatchSize, Dough, RushTerms }
import ./units { Amount, Charge, Loaves }

// For each demand, whether the loaves that it still needs are rushed. They have to be in time, and
// their customer has to need the smallest rush of that dough.
//
// Loaves that a customer only gets thanks to others still count as needed. Otherwise someone else's
// cut could take them under the minimum, and leave them shorter than they'd have been alone.
pub fn which_are_rushed(
  doughs: [Dough],
  demands: [Demand],
  redirected_alone: [Loaves],
) -> List<Bool> {
  claim result.size == demands.size
  claim every at, demand in demands {
    result[at] == is_rushed(demand, doughs, demands, redirected_alone)
  }

  var needs = Map<(Text, Size), Loaves>()
  for at, demand in demands {
    invariant every customer: Text, dough: Size {
      (needs.get((customer, dough)) else 0)
        == needed_alone(customer, dough, demands[..at], redirected_alone)
    }

    if not demand.can_rush { continue }
    need = demand.extra - redirected_alone[at]
    needs.get_or_insert((demand.booking.order.customer, demand.dough), 0) += need
  }

  demands.map(demand => {
    if not demand.can_rush { return false }
    least = doughs[demand.dough].rush.min_loaves else return true
    needs[(demand.booking.order.customer, demand.dough)] >= least
  })
}

pub spec fn is_rushed(
  demand: Demand,
  doughs: [Dough],
  demands: [Demand],
  redirected_alone: [Loaves],
) -> Bool {
  demand.can_rush
    and needed_alone(demand.booking.order.customer, demand.dough, demands, redirected_alone)
      >= (doughs.get(demand.dough)?.rush.min_loaves else 0)
}

// The loaves of one dough that a customer would need rushed, if theirs were the only changes.
pub spec fn needed_alone(
  customer: Str,
  dough: Int,
  demands: [Demand],
  redirected_alone: [Loaves],
) -> Int {
  last = demands.last() else return 0
  at = demands.size - 1
  is_counted = last.booking.order.customer == customer and last.dough == dough and last.can_rush
  needed_alone(customer, dough, demands[..at], redirected_alone)
    + if is_counted { last.extra - (redirected_alone.get(at) else 0) } else { 0 }
}

// All that one customer needs rushed from one dough.
pub data Need { customer: Text, loaves: Loaves } where loaves > 0

pub data RushCharge { customer: Text, loaves: Loaves, charge: Amount }

// The extra batches of one dough. They all start at once, and customers share them.
pub type Rush {
  pub readonly dough: Text,
  pub readonly terms: RushTerms,
  pub readonly batches: Int,
  pub readonly charges: List<RushCharge>,
}
  // These are the fewest batches that hold the loaves, and the charges pay for exactly them.
  claim @batches == @charges.sum(each => each.loaves).ceil_div(@terms.batch_size)
  claim @charges.sum(each => each.charge.units) == @batches * @terms.fee.units

  // Sharing never costs a customer more than batches of their own would.
  claim every each in @charges {
    0 <= each.charge.units <= each.loaves.ceil_div(@terms.batch_size) * @terms.fee.units
  }

pub Rush is Json

// The fees are split by the batches that each customer would need alone. A split by loaves would
// make a customer who fills a batch exactly pay for most of the next one too.
internal fn Rush.new(dough: Str, terms: RushTerms, needs: [Need]) -> Rush {
  require not needs.is_empty()
  claim if succeeds { result.dough == dough and result.terms == terms }
  claim if succeeds {
    result.charges.size == needs.size and every i in 0..needs.size {
      result.charges[i].customer == needs[i].customer
        and result.charges[i].loaves == needs[i].loaves
    }
  }

  batches = needs.sum(need => need.loaves).ceil_div(terms.batch_size)
  fees = Amount.units(terms.fee.units.checked_mul(batches) else fail Problem.too_much_money)
  alone = needs.map(need => need.loaves.ceil_div(terms.batch_size))
  shares = fees.split_by_weights(alone) else panic("every need takes a batch")
  proof sharing_saves_batches(needs, terms.batch_size)
  prove batches <= alone.sum()
  prove every i in 0..needs.size { 0 <= shares[i].units <= alone[i] * terms.fee.units } by {
    prove (shares[i].units - 1) * alone.sum() < terms.fee.units * batches * alone[i]
    share_is_capped(shares[i].units, terms.fee.units, batches, alone[i], alone.sum())
  }

  charges = List.filled_by(needs.size, i => RushCharge {
    customer: needs[i].customer,
    loaves: needs[i].loaves,
    charge: shares[i],
  })

  Rush { dough, terms, batches, charges }
}

// Shared batches are never more than the customers would need apart.
proof fn sharing_saves_batches(needs: [Need], size: BatchSize) {
  claim needs.sum(need => need.loaves) <= needs.sum(need => need.loaves.ceil_div(size)) * size

  if not needs.is_empty() { sharing_saves_batches(needs[..needs.size - 1], size) }
}

// A share that's less than a cent above its exact part of the fees is at most the fees for `alone`.
proof fn share_is_capped(share: Int, fee: Int, batches: Int, alone: Int, all_alone: Int) {
  require fee >= 0, alone >= 0, 0 < batches <= all_alone
  require (share - 1) * all_alone < fee * batches * alone
  claim share <= alone * fee
}
