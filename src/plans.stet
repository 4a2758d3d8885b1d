// The bakery's orders and the batches that make them.
import json { Json }
import unicode
import ./problems { Problem }
import ./recipes { Recipes }
import ./spares { Spares }
import ./units { Loaves }

pub data Plan {
  orders: List<Order>,
  batches: List<Batch>,
  spares: List<Spares> = [],   // There's an entry for each cut with loaves on offer, oldest first.
  revised_at: Moment? = none,  // This is the time of the last changes, if there have been any.
}

pub Plan is Json { omits_defaults = true }

internal spec fn Plan.total_loaves(self) -> Int {
  @batches.sum(batch => batch.lines.sum(line => line.loaves))
}

pub spec fn have_own_ids(batches: [Batch]) -> Bool {
  every i in 0..batches.size {
    every j in 0..i { batches[i].id != batches[j].id }
  }
}

// Whether names that look alike, but for white space at their ends, are all spelled the same.
pub spec fn spell_customers_one_way(orders: [Order]) -> Bool {
  every order in orders {
    every other in orders {
      if unicode.trim(order.customer) == unicode.trim(other.customer) {
        order.customer == other.customer
      }
    }
  }
}

// The loaves that all of the batches make for one order.
internal spec fn Plan.loaves_for(self, order: Str) -> Int {
  @batches.sum(batch => batch.loaves_for(order))
}

spec fn Batch.loaves_for(self, order: Str) -> Int {
  @lines.sum(line => if line.order == order { line.loaves } else { 0 })
}

// Whether the batches make exactly what was ordered, in time.
internal spec fn Plan.is_met(self, recipes: Recipes) -> Bool {
  (every order in @orders { @loaves_for(order.id) == order.loaves }) and every batch in @batches {
    every line in batch.lines { @is_in_time(line, batch.start, recipes) }
  }
}

spec fn Plan.is_in_time(self, line: Line, start: Moment, recipes: Recipes) -> Bool {
  any order in @orders {
    order.id == line.order and order.is_ready_from(start, recipes)
  }
}

// `due` is when the loaves have to be ready.
pub data Order { id: Text, customer: Text, product: Text, loaves: Loaves, due: Moment }

// Whether a batch that starts at this time has been through every stage when the order is due.
internal spec fn Order.is_ready_from(self, start: Moment, recipes: Recipes) -> Bool {
  any product in recipes.products {
    product.name() == @product and start + product.route[product.route.size - 1].ends <= @due
  }
}

// One mix of one dough. It may serve many orders, and an order may be spread over many batches.
pub data Batch { id: Text, start: Moment, lines: List<Line> }
pub data Line { order: Text, loaves: Loaves }

// The loaves that one batch makes for one order. `batch` and `line` are positions in the plan.
pub data Portion { batch: Size, line: Size, start: Moment, loaves: Loaves }

pub spec fn Portion.is_in(self, plan: Plan, order: Str) -> Bool {
  plan.batches.get(@batch) is some(batch)
    and batch.start == @start
    and batch.lines.get(@line) is some(line)
    and line.order == order
    and line.loaves == @loaves
}

// An order and where its loaves come from. `product` is a position in the recipes' products.
pub data Booking { order: Order, product: Size, portions: List<Portion> = [] }

// A checked batch. `position` is in the plan's batches, and `dough` is none if it has no lines.
pub data Mix { position: Size, start: Moment, dough: Size? }

// A checked plan: its batches make exactly what was ordered, in time.
pub type Schedule {
  pub readonly bookings: List<Booking>,
  pub readonly total_loaves: Loaves,
  pub readonly mixes: Map<Text, Mix>,
  by_id: Map<Text, Size>,
}
  claim every booking in @bookings {
    booking.portions.sum(portion => portion.loaves) == booking.order.loaves
  }
  claim @total_loaves == @bookings.sum(booking => booking.order.loaves)
  claim every id, at in @by_id { at < @bookings.size and @bookings[at].order.id == id }
  claim every at, booking in @bookings { @by_id.get(booking.order.id) == at }

// Whether this is the order, with its own product and portions.
pub spec fn Booking.is_of(self, order: Order, recipes: Recipes, plan: Plan) -> Bool {
  @order == order
    and @product < recipes.products.size
    and recipes.products[@product].name() == order.product
    and every portion in @portions { portion.is_in(plan, order.id) }
}

pub spec fn Schedule.is_of(self, recipes: Recipes, plan: Plan) -> Bool {
  @bookings.size == plan.orders.size
    and every at, booking in @bookings { booking.is_of(plan.orders[at], recipes, plan) }
}

pub spec fn Schedule.has_starts_of(self, plan: Plan) -> Bool {
  every batch in plan.batches { @mixes.get(batch.id)?.start == batch.start }
}

// Whether loaves from a batch that starts at this time are ready when the order is due. That goes
// for redirected dough too, since it has been through the same stages as the order's own would.
pub fn Booking.can_start_at(self, recipes: Recipes, start: Moment) -> Bool {
  start + recipes.products[@product].lead_time() <= @order.due
}

pub fn Schedule.new(recipes: Recipes, plan: Plan) -> Schedule {
  claim if succeeds { result.total_loaves == plan.total_loaves() }
  claim if succeeds { result.is_of(recipes, plan) }
  claim if succeeds { plan.is_met(recipes) and have_own_ids(plan.batches) }
  claim if succeeds { result.has_starts_of(plan) }
  claim if succeeds { spell_customers_one_way(plan.orders) }

  var bookings = List<Booking>(), by_id = Map<Text, Size>()
  for done, order in plan.orders {
    invariant bookings.size == done
    invariant every at, booking in bookings {
      booking.is_of(plan.orders[at], recipes, plan) and booking.portions.is_empty()
    }

    invariant every id, at in by_id { at < bookings.size and plan.orders[at].id == id }
    invariant every at in 0..done { by_id.get(plan.orders[at].id) == at }

    if by_id.has(order.id) { fail Problem.repeated_order(order.id) }
    product = recipes.find(order.product) else fail Problem.unknown_product(order.id, order.product)
    by_id[order.id] = bookings.size
    bookings.push(Booking { order, product })
  }

  check_customers(plan.orders)

  var mixes = Map<Text, Mix>(), total_loaves: Loaves = 0
  for position, batch in plan.batches {
    invariant have_own_ids(plan.batches[..position])
    invariant every each in plan.batches[..position] { mixes.get(each.id)?.start == each.start }
    invariant bookings.size == plan.orders.size
    invariant every at, booking in bookings { booking.is_of(plan.orders[at], recipes, plan) }
    invariant total_loaves
      == bookings.sum(booking => booking.portions.sum(portion => portion.loaves))
    invariant total_loaves
      == plan.batches[..position].sum(each => each.lines.sum(line => line.loaves))
    invariant every at, booking in bookings {
      booking.portions.sum(portion => portion.loaves)
        == plan.batches[..position].sum(each => each.loaves_for(plan.orders[at].id))
    }

    invariant every each in plan.batches[..position] {
      every line in each.lines { plan.is_in_time(line, each.start, recipes) }
    }

    if mixes.has(batch.id) { fail Problem.repeated_batch(batch.id) }

    var dough: Size? = none
    spec before = bookings
    spec total_before = total_loaves
    for place, line in batch.lines {
      invariant bookings.size == plan.orders.size
      invariant every at, booking in bookings { booking.is_of(plan.orders[at], recipes, plan) }
      invariant total_loaves
        == bookings.sum(booking => booking.portions.sum(portion => portion.loaves))
      invariant total_loaves == total_before + batch.lines[..place].sum(each => each.loaves)
      invariant every at, booking in bookings {
        booking.portions.sum(portion => portion.loaves)
          == before[at].portions.sum(portion => portion.loaves)
            + batch.lines[..place].sum(each => if each.order == plan.orders[at].id {
              each.loaves
            } else {
              0
            })
      }

      invariant every each in batch.lines[..place] { plan.is_in_time(each, batch.start, recipes) }

      edit booking = bookings[by_id.get(line.order) else fail Problem.unknown_order(line.order)]
      product = recipes.products[booking.product]
      if dough is some(first) and first != product.dough { fail Problem.mixed_doughs(batch.id) }
      dough = product.dough
      if not booking.can_start_at(recipes, batch.start) {
        fail Problem.planned_late(batch.id, line.order)
      }

      // Once the total is known to fit, so does every sum of a part of it.
      total_loaves = total_loaves.checked_add(line.loaves) else fail Problem.too_many_loaves
      booking.portions.push(Portion {
        batch: position,
        line: place,
        start: batch.start,
        loaves: line.loaves,
      })
    }

    mixes[batch.id] = Mix { position, start: batch.start, dough }
  }

  for booking in bookings {
    planned = booking.portions.sum(portion => portion.loaves)
    if planned != booking.order.loaves {
      fail Problem.not_as_ordered(booking.order.id, booking.order.loaves, planned)
    }
  }

  Schedule { bookings, total_loaves, mixes, by_id }
}

// A stray space would split a customer in two, and nobody could see it in the report.
fn check_customers(orders: [Order]) {
  claim succeeds == spell_customers_one_way(orders)

  var first_by_name = Map<Text, Size>()
  for position, order in orders {
    invariant every name, at in first_by_name {
      at < position and unicode.trim(orders[at].customer) == name
    }

    invariant every each in orders[..position] {
      first_by_name.get(unicode.trim(each.customer)) is some(at)
        and orders[at].customer == each.customer
    }

    first = orders[first_by_name.get_or_insert(unicode.trim(order.customer), position)]
    if first.customer != order.customer { fail Problem.lookalike_customers(first.id, order.id) }
  }
}

// The position in `bookings` of the order with this id.
pub fn Schedule.find(self, id: Str) -> Size? {
  claim result == @bookings.find_where(booking => booking.order.id == id)

  try @by_id.get(id)
}
