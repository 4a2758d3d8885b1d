// The tree of stages that shows which products share a dough, and what dough can still become.
import json { Json }
import ./problems { Problem }
import ./units { Charge, Cost, ExactAmount, Minutes }

// A dough's name is that of its first stage.
pub data Dough { first_stage: Stage, rush: RushTerms }
pub Dough is Json

// An extra batch makes at most `batch_size` loaves, and costs `fee` however full it is.
pub data RushTerms { batch_size: BatchSize, fee: Charge }
pub type BatchSize = Int where it >= 1

// Something that's done to dough, such as mixing, shaping or bagging. Each stage in `next` is one
// way to go on, and begins when this one ends. A stage with nothing after it is a product.
pub data Stage { name: Text, minutes: Minutes, cost_per_loaf: Cost, next: List<Stage> = [] }

// A stage, as seen on the way to a product.
pub data Step {
  id: Size,  // Names such as "baked" may repeat in the tree, so stages are compared by this.
  name: Text,
  begins: Duration,  // This counts from the start of the batch, and so does `ends`.
  ends: Duration,
  cost_so_far: Cost,  // This is for one loaf, and includes this stage.
}

pub type Route = List<Step> where it.size > 0

// `dough` is a position in the list of doughs.
pub data Product { dough: Size, route: Route }

pub fn Product.name(self) -> Str { @route[@route.size - 1].name }

// How long after its batch starts the product is ready.
pub fn Product.lead_time(self) -> Duration { @route[@route.size - 1].ends }

// The stage that dough for this product is at, `elapsed` after its batch starts. A stage counts
// from the moment that it begins, and a finished loaf stays at its last.
pub fn Product.stage_after(self, elapsed: Duration) -> read Step? {
  claim (result is none) == @route.all(step => step.begins > elapsed)

  @route[try @route.find_last_where(step => step.begins <= elapsed)]
}

// Whether dough for this product can still become `other`, `elapsed` after its batch starts.
pub fn Product.can_become(self, other: Product, elapsed: Duration) -> Bool {
  // It's the same dough, and all that has been done to it is part of the other recipe too.
  claim result
    == (@dough == other.dough and every i in 0..@route.size {
      if @route[i].begins <= elapsed { i < other.route.size and other.route[i].id == @route[i].id }
    })

  if @dough != other.dough { return false }
  for i, step in @route {
    is_shared = i < other.route.size and other.route[i].id == step.id
    if step.begins <= elapsed and not is_shared { return false }
  }

  true
}

// Time can't undo a stage: what dough can't become now, it can't become later.
pub proof fn choices_only_narrow(from: Product, to: Product, now: Duration, later: Duration) {
  require now <= later
  claim if from.can_become(to, later) { from.can_become(to, now) }
}

// A bakery's checked recipes.
pub type Recipes {
  pub readonly doughs: List<Dough>,
  pub readonly products: List<Product> = [],
  by_name: Map<Text, Size> = Map(),
}

pub fn Recipes.new(doughs: [Dough]) -> Recipes {
  var recipes = Recipes { doughs: copy doughs }, names = Set<Text>(), next_id: Size = 0
  for position, dough in doughs {
    name = dough.first_stage.name
    if names.has(name) { fail Problem.repeated_dough(name) }
    names.add(name)
    recipes.add_products(position, [], dough.first_stage, edit next_id)
  }

  recipes
}

// The position in `products` of the one with this name.
pub fn Recipes.find(self, name: Str) -> Size? { try @by_name.get(name) }

// Adds each product at or below `stage`, which dough reaches by the steps in `before`.
fn Recipes.add_products(edit self, dough: Size, before: [Step], stage: Stage, edit next_id: Size) {
  begins = before.last()?.ends else 0s
  spent: ExactAmount = before.last()?.cost_so_far else 0
  cost_so_far = spent.checked_add(stage.cost_per_loaf) else fail Problem.too_much_money
  var route = copy before
  route.push(Step {
    id: next_id,
    name: stage.name,
    begins,
    ends: begins + stage.minutes * 1m,
    cost_so_far,
  })

  next_id += 1

  for following in stage.next { @add_products(dough, route, following, edit next_id) }
  if stage.next.is_empty() {
    if @by_name.has(stage.name) { fail Problem.repeated_product(stage.name) }
    @by_name[stage.name] = @products.size
    @products.push(Product { dough, route })
  }
}
