// What customers ask for, sorted into cuts and increases.
import json { Json }
import ./plans { Schedule }
import ./problems { Problem }
import ./units { Loaves }

// Changes that are priced together, in the order that they arrived. `at` is when they take effect.
pub data Changes { at: Moment, orders: List<Change> }
pub Changes is Json

// `loaves` is the order's new total.
pub data Change { order: Text, loaves: Loaves }

// An order that goes down or up by `loaves`. `booking` is a position in the schedule's bookings.
pub data Request { booking: Size, loaves: Loaves } where loaves > 0

// An order is in here at most once. Each list is in order of arrival.
pub data Requests { at: Moment, cuts: List<Request> = [], increases: List<Request> = [] }

pub fn Requests.new(schedule: Schedule, changes: Changes) -> Requests {
  var latest = Map<Text, Size>()
  for position, change in changes.orders { latest[change.order] = position }

  var requests = Requests { at: changes.at }, most_loaves = schedule.total_loaves
  for position, change in changes.orders {
    if latest[change.order] != position { continue }
    booking = schedule.find(change.order) else fail Problem.unknown_order(change.order)
    order = schedule.bookings[booking].order
    if change.loaves == order.loaves { continue }

    // Those loaves have left the bakery, so they can be neither cancelled nor given to others.
    if order.due < changes.at { fail Problem.past_due(order.id) }

    if change.loaves < order.loaves {
      requests.cuts.push(Request { booking, loaves: order.loaves - change.loaves })
    } else {
      extra = change.loaves - order.loaves
      most_loaves = most_loaves.checked_add(extra) else fail Problem.too_many_loaves
      requests.increases.push(Request { booking, loaves: extra })
    }
  }

  requests
}
