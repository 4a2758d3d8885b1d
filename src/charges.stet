// What a cut costs. Its first charge and each later credit both come from here, so they agree.
import ./problems { Problem }
import ./units { Amount, Charge, Cost, Loaves }

// Loaves that were cut, and that nobody has taken.
pub data Waste { loaves: Loaves, spent_per_loaf: Cost }

// The total is rounded down to a cent, once, so nobody pays more than was spent.
pub fn for_waste(wastes: [Waste], spent_on_lapsed: Cost = 0) -> Charge {
  claim if succeeds {
    result.units
      == (spent_on_lapsed.units + wastes.sum(each => each.loaves * each.spent_per_loaf.units)) / 100
  }

  var total = spent_on_lapsed.units
  for waste in wastes {
    spent = waste.spent_per_loaf.units.checked_mul(waste.loaves) else fail Problem.too_much_money
    total = total.checked_add(spent) else fail Problem.too_much_money
  }

  Amount.units(total / 100)
}
