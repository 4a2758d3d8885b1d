// The bakery's orders and the batches that make them.
import json { Json }
import ./problems { Problem }
import ./recipes { Recipes }
import ./units { Loaves }

pub data Plan { orders: List<Order>, batches: List<Batch> }
pub Plan is Json

pub spec fn Plan.total_loaves(self) -> Int {
  @batches.sum(batch => batch.lines.sum(line => line.loaves))
}

// `due` is when the loaves have to be ready.
pub data Order { id: Text, customer: Text, product: Text, loaves: Loaves, due: Moment }

// One mix of one dough. It may serve many orders, and an order may be spread over many batches.
pub data Batch { id: Text, start: Moment, lines: List<Line> }
pub data Line { order: Text, loaves: Loaves }

// The loaves that one batch makes for one order. `batch` and `line` are positions in the plan.
pub data Lot { batch: Size, line: Size, start: Moment, loaves: Loaves }

// An order and where its loaves come from. `product` is a position in the recipes' products.
pub data Booking { order: Order, product: Size, lots: List<Lot> = [] }

// A checked plan: its batches make exactly what was ordered, in time.
pub type Schedule {
  pub readonly bookings: List<Booking>,
  pub readonly total_loaves: Loaves,
  by_id: Map<Text, Size>,
}
  claim every booking in @bookings { booking.lots.sum(lot => lot.loaves) == booking.order.loaves }

// Whether loaves from a batch that starts at this time are ready when the order is due. That goes
// for redirected dough too, since it has been through the same stages as the order's own would.
pub fn Booking.can_start_at(self, recipes: Recipes, start: Moment) -> Bool {
  start + recipes.products[@product].lead_time() <= @order.due
}

pub fn Schedule.new(recipes: Recipes, plan: Plan) -> Schedule {
  claim if succeeds { result.total_loaves == plan.total_loaves() }

  var bookings = List<Booking>(), by_id = Map<Text, Size>()
  for order in plan.orders {
    if by_id.has(order.id) { fail Problem.repeated_order(order.id) }
    product = recipes.find(order.product) else fail Problem.unknown_product(order.id, order.product)
    by_id[order.id] = bookings.size
    bookings.push(Booking { order, product })
  }

  var batch_ids = Set<Text>(), total_loaves: Loaves = 0
  for position, batch in plan.batches {
    if batch_ids.has(batch.id) { fail Problem.repeated_batch(batch.id) }
    batch_ids.add(batch.id)

    var dough: Size? = none
    for place, line in batch.lines {
      edit booking = bookings[by_id.get(line.order) else fail Problem.unknown_order(line.order)]
      product = recipes.products[booking.product]
      if dough is some(first) and first != product.dough { fail Problem.mixed_doughs(batch.id) }
      dough = product.dough
      if not booking.can_start_at(recipes, batch.start) {
        fail Problem.planned_late(batch.id, line.order)
      }

      // Once the total is known to fit, so does every sum of a part of it.
      total_loaves = total_loaves.checked_add(line.loaves) else fail Problem.too_many_loaves
      booking.lots.push(Lot {
        batch: position,
        line: place,
        start: batch.start,
        loaves: line.loaves,
      })
    }
  }

  for booking in bookings {
    planned = booking.lots.sum(lot => lot.loaves)
    if planned != booking.order.loaves {
      fail Problem.not_as_ordered(booking.order.id, booking.order.loaves, planned)
    }
  }

  Schedule { bookings, total_loaves, by_id }
}

// The position in `bookings` of the order with this id.
pub fn Schedule.find(self, id: Str) -> Size? { try @by_id.get(id) }
