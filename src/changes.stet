// What customers ask for, sorted into cuts and increases.
import json { Json }
import ./plans { Booking, Order, Schedule }
import ./problems { Problem }
import ./recipes { Recipes }
import ./units { Loaves }

// Changes that are priced together, in the order that they arrived. `at` is when they take effect.
pub data Changes { at: Moment, orders: List<Change> }
pub Changes is Json

// The total that was last asked for.
internal spec fn Changes.total_for(self, order: Order) -> Int {
  @orders.last_where(change => change.order == order.id)?.loaves else order.loaves
}

// `loaves` is the order's new total.
pub data Change { order: Text, loaves: Loaves }

// An order that goes down or up by `loaves`. `booking` is a position in the schedule's bookings.
pub data Request { booking: Size, loaves: Loaves } where loaves > 0

// An order is in here at most once. Each list is in order of arrival.
pub data Requests { at: Moment, cuts: List<Request> = [], increases: List<Request> = [] }

// Whether each order that goes down has one cut, each that goes up has one increase, and those are
// for the difference.
pub spec fn Requests.is_of(self, schedule: Schedule, changes: Changes) -> Bool {
  @are_for(
    schedule.bookings.map(booking => changes.total_for(booking.order) - booking.order.loaves)
  ) and @at == changes.at
}

spec fn Requests.are_for(self, differences: [Int]) -> Bool {
  (every cut in @cuts { differences.get(cut.booking) == -cut.loaves })
    and (every increase in @increases { differences.get(increase.booking) == increase.loaves })
    and every at, difference in differences {
      @cuts.count(cut => cut.booking == at) == (if difference < 0 { 1 } else { 0 })
        and @increases.count(increase => increase.booking == at)
          == (if difference > 0 { 1 } else { 0 })
    }
}

pub fn Requests.new(schedule: Schedule, changes: Changes) -> Requests {
  claim if succeeds { result.is_of(schedule, changes) }

  var latest = Map<Text, Size>()
  for position, change in changes.orders {
    invariant every id: Text {
      latest.get(id) == changes.orders[..position].find_last_where(each => each.order == id)
    }

    latest[change.order] = position
  }

  var requests = Requests { at: changes.at }, most_loaves = schedule.total_loaves
  for position, change in changes.orders {
    invariant requests.at == changes.at
    invariant requests.are_for(schedule.bookings.map(booking => {
      is_done = latest.get(booking.order.id) is some(last) and last < position
      if is_done { changes.total_for(booking.order) - booking.order.loaves } else { 0 }
    }))

    if latest[change.order] != position { continue }
    booking = schedule.find(change.order) else fail Problem.unknown_order(change.order)
    order = schedule.bookings[booking].order
    if change.loaves == order.loaves { continue }

    // Those loaves have left the bakery, so they can be neither cancelled nor given to others.
    if order.due < changes.at { fail Problem.past_due(order.id) }

    if change.loaves < order.loaves {
      requests.cuts.push(Request { booking, loaves: order.loaves - change.loaves })
    } else {
      extra = change.loaves - order.loaves
      most_loaves = most_loaves.checked_add(extra) else fail Problem.too_many_loaves
      requests.increases.push(Request { booking, loaves: extra })
    }
  }

  requests
}

// An increase that has yet to be settled, with all that the later steps need to know of it. `dough`
// is a position in the list of doughs, and `can_rush` says if a batch started now would be in time.
pub data Demand { booking: read Booking, dough: Size, extra: Loaves, can_rush: Bool }

pub spec fn Requests.has_demands(
  self,
  demands: [Demand],
  recipes: Recipes,
  schedule: Schedule,
) -> Bool {
  demands.size == @increases.size and every at, demand in demands {
    schedule.bookings.get(@increases[at].booking) == demand.booking
      and demand.extra == @increases[at].loaves
      and recipes.products.get(demand.booking.product)?.dough == demand.dough
      and demand.can_rush == demand.booking.can_start_at(recipes, @at)
  }
}

// One for each increase, in order of arrival. Every later list about increases is in this order.
pub fn Requests.demands(self, recipes: Recipes, schedule: Schedule) -> List<Demand> {
  claim @has_demands(result, recipes, schedule)

  var demands = List<Demand>()
  for request in @increases {
    booking = schedule.bookings[request.booking]
    demands.push(Demand {
      booking,
      dough: recipes.products[booking.product].dough,
      extra: request.loaves,
      can_rush: booking.can_start_at(recipes, @at),
    })
  }

  demands
}
