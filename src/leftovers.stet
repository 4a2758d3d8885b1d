// A check on the pairing, which isn't proved: nobody should want the loaves that it leaves over.
import ./changes { Demand }
import ./increases { Increase, match_demands }
import ./plans { Schedule }
import ./recipes { Recipes }
import ./spares { Spare }

// Whether an increase that's rushed or short could have used any of these. They're all the spares
// of the revised plan, so both this set's wasted and never started loaves and those still on offer.
pub fn suit_an_unfilled_increase(
  recipes: Recipes,
  schedule: Schedule,
  demands: [Demand],
  untaken: [Spare],
  increases: [Increase],
) -> Bool {
  proved require match_demands(increases, demands)
  claim result or suit_none(recipes, schedule, demands, untaken, increases)

  // For each product, the earliest start of a batch with untaken dough that could have become it.
  var earliest = Map<Text, Moment>()
  for done, spare in untaken {
    invariant every each in untaken[..done] { is_noted(earliest, each, schedule) }

    mix = schedule.mixes[spare.batch]
    for at, product in spare.can_become {
      invariant every each in untaken[..done] { is_noted(earliest, each, schedule) }
      invariant are_noted(earliest, spare.can_become[..at], mix.start)

      edit start = earliest.get_or_insert(product, mix.start)
      start = min(start, mix.start)
    }
  }

  for position, increase in increases {
    booking = demands[position].booking
    start = earliest.get(booking.order.product) else continue
    if increase.redirected < increase.extra and booking.can_start_at(recipes, start) { return true }
  }

  false
}

spec fn are_noted(earliest: Map<Text, Moment>, products: [Text], start: Moment) -> Bool {
  every product in products { earliest.get(product) is some(noted) and noted <= start }
}

spec fn is_noted(earliest: Map<Text, Moment>, spare: Spare, schedule: Schedule) -> Bool {
  schedule.mixes.get(spare.batch) is some(mix) and are_noted(earliest, spare.can_become, mix.start)
}

// Whether no untaken spare suits an increase that's still wanting.
pub spec fn suit_none(
  recipes: Recipes,
  schedule: Schedule,
  demands: [Demand],
  untaken: [Spare],
  increases: [Increase],
) -> Bool {
  every spare in untaken {
    every at, each in increases {
      if each.redirected < each.extra
          and schedule.mixes.get(spare.batch) is some(mix)
          and demands.get(at)?.booking is some(booking)
          and booking.product < recipes.products.size
          and spare.can_become.has(booking.order.product) {
        not booking.can_start_at(recipes, mix.start)
      }
    }
  }
}
