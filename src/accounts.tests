import ./problems { Problem }
import ./recipes { Recipes }
import ./samples { dough, order, sample_recipes, stage }

// An account of 100 thin loaves.
fn account_at(minute: Int) -> Account {
  products = sample_recipes().products
  Account.new("B1", 100, products[0], minute * 1m, products)
}

fn charge_for(accounts: [Account]) -> Charge {
  Cancellation.new(order("ann", "thin", 0), accounts).charge
}

test "only the loaves that nobody takes are charged for" {
  var account = account_at(60)
  expect account.stage == "tin" and account.can_become == ["thin", "thick"]

  account.redirect(order("bo", "thick", 0), 30)
  expect charge_for([account]) == 0

  account.cancel(10)
  expect account.loaves == Tally { planned: 100, delivered: 60, redirected: 30, wasted: 10 }
  expect account.redirections == [Redirection { order: "bo", product: "thick", loaves: 30 }]
  expect charge_for([account]) == 2.50
}

test "a batch that hasn't started is free to cancel" {
  var account = account_at(-1)
  account.cancel(100)
  expect account.loaves == Tally { planned: 100, never_started: 100 }
  expect charge_for([account]) == 0
}

test "each account is charged at its own stage" {
  var mixed = account_at(0), bagged = account_at(500)
  mixed.cancel(10)
  bagged.cancel(3)
  expect charge_for([mixed, bagged]) == 3.50
}

// An account whose loaves are all wasted.
fn wasted(loaves: Loaves, cost: Cost) -> Account {
  products = Recipes.new([dough(stage("roll", 1, cost))]).products
  var account = Account.new("B1", loaves, products[0], 0s, products)
  account.cancel(loaves)
  account
}

test "a charge is rounded down, once for the whole order" {
  expect charge_for([wasted(1, 0.0099)]) == 0
  expect charge_for([wasted(1, 0.0099), wasted(1, 0.0099)]) == 0.01
}

test "a charge that doesn't fit is refused" {
  expect charge_for([wasted(1 << 60, 1)]) fails Problem.too_much_money
  expect charge_for([wasted(1 << 62, 0.0001), wasted(1 << 61, 0.0002)]) fails Problem.too_much_money
}
