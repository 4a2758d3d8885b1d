import ./samples { batch, minute, order, sample_recipes }

fn schedule(orders: [Order], batches: [Batch]) -> Schedule {
  Schedule.new(sample_recipes(), Plan { orders, batches })
}

test "an order's portions are found in every batch" {
  checked = schedule(
    [order("ann", "thin", 30), order("bo", "bloomer", 5), order("cy", "rye loaf", 0)],
    [batch("B1", 0, [("bo", 5), ("ann", 10)]), batch("B2", 50, [("ann", 20)])],
  )
  expect checked.total_loaves == 35
  expect checked.find("bo") == 1 and checked.find("di") is none
  expect checked.bookings[0].portions == [
    Portion { batch: 0, line: 1, start: minute(0), loaves: 10 },
    Portion { batch: 1, line: 0, start: minute(50), loaves: 20 },
  ]
  expect checked.bookings[2].portions.is_empty()
}

test "ids are unique, and name things that exist" {
  ann = order("ann", "thin", 0)
  expect schedule([ann, ann], []) fails Problem.repeated_order("ann")
  expect schedule([], [batch("B1", 0, []), batch("B1", 5, [])]) fails Problem.repeated_batch("B1")
  expect schedule([ann], [batch("B1", 0, [("bo", 1)])]) fails Problem.unknown_order("bo")
  expect schedule([order("ann", "tin", 0)], []) fails Problem.unknown_product("ann", "tin")
}

test "a batch is of one dough" {
  orders = [order("ann", "thin", 1), order("bo", "rye loaf", 1)]
  expect schedule(orders, [batch("B1", 0, [("ann", 1), ("bo", 1)])]) fails Problem.mixed_doughs(
    "B1"
  )
}

test "a batch may finish at the minute that its order is due, and no later" {
  orders = [order("ann", "thin", 1, due: 160)]
  expect schedule(orders, [batch("B1", 0, [("ann", 1)])]).total_loaves == 1
  expect schedule(orders, [batch("B1", 1, [("ann", 1)])]) fails Problem.planned_late("B1", "ann")
}

test "the batches make exactly what was ordered" {
  planned = each(9, 11)
  expect schedule(
    [order("ann", "thin", 10)],
    [batch("B1", 0, [("ann", planned)])],
  ) fails Problem.not_as_ordered("ann", 10, planned)
}

test "loaves that can't be added up are refused" {
  lines = [("ann", Int.max_value()), ("ann", 1)]
  expect schedule([order("ann", "thin", 1)], [batch("B1", 0, lines)]) fails Problem.too_many_loaves
}
