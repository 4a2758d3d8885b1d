// The batches and the charges for customers who need these loaves, at 30.00 for a batch of 100.
fn priced(loaves: [Int]) -> Text {
  needs = loaves.map(count => Need { customer: "anyone", loaves: count })
  rush = Rush.new("white", RushTerms { batch_size: 100, fee: 30 }, needs)
  "{rush.batches}: {rush.charges.map(each => each.charge)}"
}

test priced {
  [1]                   => "1: [30.00]"
  [100]                 => "1: [30.00]"
  [101]                 => "2: [60.00]"
  [1, 99]               => "1: [15.00, 15.00]"
  [100, 1]              => "2: [30.00, 30.00]"
  [150, 50]             => "2: [40.00, 20.00]"
  [1, 1, 1, 1, 1, 1, 1] => "1: [4.29, 4.29, 4.29, 4.29, 4.28, 4.28, 4.28]"
}

test "fees that don't fit are refused" {
  expect priced([Int.max_value()]) fails Problem.too_much_money
}
