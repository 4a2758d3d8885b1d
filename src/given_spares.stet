// Checks the spares of a given plan, since it or the doughs may have been edited by hand.
import ./plans { Batch, Plan, Schedule }
import ./problems { Problem }
import ./recipes { Product, Recipes }
import ./spares { Spare, Spares, lapse_time }

// Whether each spare has the stage and the choices that its batch had at the plan's time.
pub spec fn match_their_batches(
  entries: [Spares],
  batches: [Batch],
  recipes: Recipes,
  plan_time: Moment,
) -> Bool {
  every entry in entries {
    every spare in entry.lots { matches_its_batch(spare, batches, recipes, plan_time) }
  }
}

spec fn matches_its_batch(spare: Spare, batches: [Batch], recipes: Recipes, time: Moment) -> Bool {
  every batch in batches {
    if batch.id == spare.batch { could_have_started_at(spare, batch.start, recipes, time) }
  }
}

// Whether dough that started then is like this spare at `time`. If the spare has lapsed, its dough
// has moved on, so it's compared a microsecond before that.
spec fn could_have_started_at(spare: Spare, start: Moment, recipes: Recipes, time: Moment) -> Bool {
  any product in recipes.products {
    if spare.until is some(until) and until <= time {
      has_stage_and_choices(spare, product, until - 1us - start, recipes)
    } else {
      has_stage_and_choices(spare, product, time - start, recipes)
    }
  }
}

// Whether the spare has the stage of dough for `product`, `elapsed` after its batch starts, and
// lists just the products that it can then become.
spec fn has_stage_and_choices(
  spare: Spare,
  product: Product,
  elapsed: Duration,
  recipes: Recipes,
) -> Bool {
  spare.stage == product.stage_after(elapsed)?.name
    and (every name in spare.can_become { recipes.find(name) is not none })
    and every other in recipes.products {
      spare.can_become.has(other.name()) == product.can_become(other, elapsed)
    }
}

// Fails with the first problem in the plan's spares. `at` is the time of the changes.
pub fn check(recipes: Recipes, plan: Plan, schedule: Schedule, at: Moment) {
  claim if succeeds and schedule.has_starts_of(plan) {
    match_their_batches(plan.spares, plan.batches, recipes, plan.revised_at else at)
  }

  plan_time = plan.revised_at else at
  var doughs = Map<Text, Size>(), total = schedule.total_loaves
  for entry in plan.spares {
    booking = schedule.find(entry.order) else fail Problem.unknown_order(entry.order)
    ordered = recipes.products[schedule.bookings[booking].product]
    for place, spare in entry.lots {
      invariant if schedule.has_starts_of(plan) {
        every each in entry.lots[..place] {
          matches_its_batch(each, plan.batches, recipes, plan_time)
        }
      }

      mix = schedule.mixes.get(spare.batch) else fail Problem.unknown_batch(spare.batch)

      // A batch with no lines is of the same dough as its first spares.
      if doughs.get_or_insert(spare.batch, mix.dough else ordered.dough) != ordered.dough
          or not fits(spare, recipes, ordered, mix.start, plan_time) {
        fail Problem.unfit_spares(entry.order, spare.batch)
      }

      // Once the total is known to fit, so does every count of spares.
      total = total.checked_add(spare.loaves) else fail Problem.too_many_loaves
    }

    // Likewise, if the whole charge fits, so does what's left of it after any credit.
    _ = entry.charge()
  }
}

// Whether a batch of its order's dough had reached the spare's stage by the plan's time, with just
// its choices. Its cost isn't compared with the tree's, since it's what the cut was charged at.
fn fits(
  spare: Spare,
  recipes: Recipes,
  ordered: Product,
  start: Moment,
  plan_time: Moment,
) -> Bool {
  proved require recipes.products.has(ordered)
  claim if result { could_have_started_at(spare, start, recipes, plan_time) }

  listed = listed_products(spare, recipes) else return false
  product = product_on_its_branch(spare, recipes, ordered, start)
  time = time_to_judge(spare, plan_time)

  product.dough == ordered.dough
    and is_at_its_stage(spare, product, start, time)
    and are_the_choices(listed, product, time - start, recipes)
    and (spare.stage is not none or spare.spent_per_loaf == 0)
}

// The positions of the products on the spare's list. It's none if the list is empty, names a
// product twice, or names something else.
fn listed_products(spare: Spare, recipes: Recipes) -> Set<Size>? {
  claim if result is some(listed) {
    (every name in spare.can_become { recipes.find(name) is not none })
      and every at, other in recipes.products {
        listed.has(at) == spare.can_become.has(other.name())
      }
  }

  listed = Set.of(spare.can_become.filter_map(name => recipes.find(name)))
  if listed.is_empty() or listed.size < spare.can_become.size { return none }
  listed
}

// A product that the spare is on the way to, if its list is sound.
//
// Two branches may have stages with the same name and end, so the list is only trusted to say which
// is meant if the order has since been changed to a product that has no such stage. A last stage's
// name is its product's, so that's never in doubt.
fn product_on_its_branch(
  spare: Spare,
  recipes: Recipes,
  ordered: Product,
  start: Moment,
) -> read Product {
  claim if recipes.products.has(ordered) { recipes.products.has(result) }

  if last_moment(spare) is some(last) and is_at_its_stage(spare, ordered, start, last) {
    return ordered
  }

  recipes.products[recipes.find(spare.can_become[0]) else panic("it lists only products")]
}

// A spare that had lapsed by the plan's time is judged as it was when it was last on offer.
fn time_to_judge(spare: Spare, plan_time: Moment) -> Moment {
  if last_moment(spare) is some(last) and last < plan_time { last } else { plan_time }
}

// The last moment that the spare is at its stage, or none if it never lapses. At `until` the next
// stage has already begun, and times are counted in microseconds.
fn last_moment(spare: Spare) -> Moment? { (try spare.until) - 1us }

// Whether dough for this product is at the spare's stage at `time`, and stays there until it
// lapses.
fn is_at_its_stage(spare: Spare, product: Product, start: Moment, time: Moment) -> Bool {
  product.stage_after(time - start)?.name == spare.stage
    and lapse_time(product, start, time) == spare.until
}

// Whether these are just what dough for `product` can become, `elapsed` after its batch starts.
fn are_the_choices(
  listed: Set<Size>,
  product: Product,
  elapsed: Duration,
  recipes: Recipes,
) -> Bool {
  claim result
    == every at, other in recipes.products { listed.has(at) == product.can_become(other, elapsed) }

  for position, other in recipes.products {
    if listed.has(position) != product.can_become(other, elapsed) { return false }
  }

  true
}
