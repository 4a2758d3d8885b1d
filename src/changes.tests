import ./plans { Plan }
import ./samples { batch, changes, order, sample_recipes }

fn requests(at: Int, totals: [(Str, Int)]) -> Requests {
  plan = Plan {
    orders: [order("ann", "thin", 10, due: 200), order("bo", "thin", 20), order("cy", "thin", 0)],
    batches: [batch("B1", 0, [("ann", 10), ("bo", 20)])],
  }

  Requests.new(Schedule.new(sample_recipes(), plan), changes(at, totals))
}

test "a new total is a cut, an increase or nothing" {
  found = requests(0, [("ann", 3), ("bo", 20), ("cy", 4)])
  expect found.cuts == [Request { booking: 0, loaves: 7 }]
  expect found.increases == [Request { booking: 2, loaves: 4 }]
}

test "an order's last change counts, and gives it its place in the queue" {
  found = requests(0, [("ann", 0), ("bo", 21), ("ann", 12)])
  expect found.cuts.is_empty()
  expect found.increases == [Request { booking: 1, loaves: 1 }, Request { booking: 0, loaves: 2 }]
}

test "an order can be changed until it's due" {
  expect requests(200, [("ann", 0)]).cuts.size == 1
  expect requests(201, [("ann", each(0, 11))]) fails Problem.past_due("ann")
  expect requests(201, [("ann", 10)]).cuts.is_empty()
}

test "an unknown order, or more loaves than can be counted, is refused" {
  expect requests(0, [("di", 1)]) fails Problem.unknown_order("di")
  expect requests(0, [("cy", Int.max_value())]) fails Problem.too_many_loaves
}
