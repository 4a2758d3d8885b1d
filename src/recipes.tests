import ./samples { dough, sample_doughs, sample_recipes, stage }

fn product(name: Str) -> Product {
  recipes = sample_recipes()
  recipes.products[recipes.find(name) else panic("it's in the sample")]
}

fn choices(name: Str, minute: Int) -> Text {
  from = product(name)
  possible = sample_recipes().products.filter(to => from.can_become(to, minute * 1m))
  possible.map(to => Text(to.name())).join(", ")
}

test choices {
  "thin", -1      => "thin, thick, bloomer"
  "thin", 59      => "thin, thick, bloomer"
  "thin", 60      => "thin, thick"
  "thin", 149     => "thin, thick"
  "thin", 150     => "thin"
  "thin", 9999    => "thin"
  "bloomer", 59   => "thin, thick, bloomer"
  "bloomer", 60   => "bloomer"
  "rye loaf", -1  => "rye loaf"
  "rye loaf", 130 => "rye loaf"
}

fn progress(name: Str, minute: Int) -> Text {
  made = product(name)
  step = made.stage_after(minute * 1m) else return "not started"
  "{step.name} {step.cost_so_far}"
}

test progress {
  "thick", -1   => "not started"
  "thick", 0    => "white 0.2000"
  "thick", 59   => "white 0.2000"
  "thick", 60   => "tin 0.2500"
  "thick", 120  => "baked 0.4000"
  "thick", 150  => "thick 0.5200"
  "thick", 9999 => "thick 0.5200"
}

test "a product is ready when its last stage ends" {
  expect sample_recipes().products.map(made => made.lead_time() / 1m) == [160, 170, 240, 200]
}

test "two stages with one name are still different stages" {
  left = stage("shaped", 10, 0, [stage("a", 10, 0)])
  right = stage("shaped", 10, 0, [stage("b", 10, 0)])
  recipes = Recipes.new([dough(stage("white", 10, 0, [left, right]))])
  expect not recipes.products[0].can_become(recipes.products[1], 10m)
}

test "doughs and products need names of their own" {
  white = sample_doughs()[0]
  expect Recipes.new([white, white]) fails Problem.repeated_dough("white")

  brown = Dough { ..white, first_stage: stage("brown", 1, 0, [stage("thin", 1, 0)]) }
  expect Recipes.new([white, brown]) fails Problem.repeated_product("thin")
}

test "costs that can't be added up are refused" {
  huge = 900_000_000_000_000
  white = dough(stage("white", 1, Cost(huge), [stage("thin", 1, Cost(huge))]))
  expect Recipes.new([white]) fails Problem.too_much_money
}
