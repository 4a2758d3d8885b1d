// The terms of the claims about rushes, and the lemmas that prove them.
part of rush

pub spec fn is_rushed(
  demand: Demand,
  doughs: [Dough],
  demands: [Demand],
  redirected_alone: [Loaves],
) -> Bool {
  demand.can_rush
    and needed_alone(demand.booking.order.customer, demand.dough, demands, redirected_alone)
      >= (doughs.get(demand.dough)?.rush.min_loaves else 0)
}

// The loaves of one dough that a customer would need rushed, if theirs were the only changes.
pub spec fn needed_alone(
  customer: Str,
  dough: Int,
  demands: [Demand],
  redirected_alone: [Loaves],
) -> Int {
  last = demands.last() else return 0
  at = demands.size - 1
  is_counted = last.booking.order.customer == customer and last.dough == dough and last.can_rush
  needed_alone(customer, dough, demands[..at], redirected_alone)
    + if is_counted { last.extra - (redirected_alone.get(at) else 0) } else { 0 }
}

// The increases of one dough that have loaves rushed.
pub spec fn rushed_in(dough: Int, demands: [Demand], increases: [Increase]) -> [Increase] {
  last = increases.last() else return []
  at = increases.size - 1
  before = rushed_in(dough, demands, increases[..at])
  if last.rushed > 0 and demands.get(at)?.dough == dough { before + [last] } else { before }
}

pub spec fn are_groups_of(
  groups: [Rushed],
  doughs: [Dough],
  demands: [Demand],
  increases: [Increase],
) -> Bool {
  (every group in groups {
    group.increases == rushed_in(group.dough, demands, increases)
  })
    and every at in 0..doughs.size {
      groups.count(group => group.dough == at)
        == (if rushed_in(at, demands, increases).is_empty() { 0 } else { 1 })
    }
}

proof fn sum_of_one_key(entries: [MapEntry<Text, Loaves>], key: Str) {
  require every i in 0..entries.size {
    every j in 0..i { entries[i].key != entries[j].key }
  }

  claim entries.sum(each => if each.key == key { each.value } else { 0 })
    == (entries.first_where(each => each.key == key)?.value else 0)
}

// Shared batches are never more than the customers would need apart.
proof fn sharing_saves_batches(needs: [Need], size: BatchSize) {
  claim needs.sum(need => need.loaves) <= needs.sum(need => need.loaves.ceil_div(size)) * size

  if not needs.is_empty() { sharing_saves_batches(needs[..needs.size - 1], size) }
}

// A share that's less than a cent above its exact part of the fees is at most the fees for `alone`.
proof fn share_is_capped(share: Int, fee: Int, batches: Int, alone: Int, all_alone: Int) {
  require fee >= 0, alone >= 0, 0 < batches <= all_alone
  require (share - 1) * all_alone < fee * batches * alone
  claim share <= alone * fee
}
