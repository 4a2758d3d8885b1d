// The tree of stages that shows which products share a dough, and what dough can still become.
part proofs/recipes

import json { Json }
import ./problems { Problem }
import ./units { Charge, Cost, ExactAmount, Loaves, Minutes }

// A dough's name is that of its first stage.
pub data Dough { first_stage: Stage, rush: RushTerms }
pub Dough is Json

// An extra batch makes at most `batch_size` loaves, and costs `fee` however full it is.
// `min_loaves` is the smallest rush that's sold to one customer.
pub data RushTerms { batch_size: BatchSize, fee: Charge, min_loaves: Loaves? = none }
pub RushTerms is Json { null_is_none = false }

pub type BatchSize = Int where it >= 1

// Something that's done to dough, such as mixing, shaping or bagging. Each stage in `next` is one
// way to go on, and begins when this one ends. A stage with nothing after it is a product.
pub data Stage { name: Text, minutes: Minutes, cost_per_loaf: Cost, next: List<Stage> = [] }

// A stage, as seen on the way to a product.
pub data Step {
  // Its position in the `next` of the stage before, or 0 if it's the first. Names such as "baked"
  // may repeat in the tree, so routes are compared by this.
  branch: Size,
  name: Text,
  begins: Duration,  // This counts from the start of the batch, and so does `ends`.
  ends: Duration,
  cost_so_far: Cost,  // This is for one loaf, and includes this stage.
}

pub type Route = List<Step> where it.size > 0

// `dough` is a position in the list of doughs.
pub data Product { dough: Size, route: Route }

pub fn Product.name(self) -> Str {
  // Other claims find products by this, so it has one of its own.
  claim @route.last() is some(step) and result == step.name

  @route[@route.size - 1].name
}

// How long after its batch starts the product is ready.
pub fn Product.lead_time(self) -> Duration { @route[@route.size - 1].ends }

// The stage that dough for this product is at, `elapsed` after its batch starts. A stage counts
// from the moment that it begins, and a finished loaf stays at its last.
pub fn Product.stage_after(self, elapsed: Duration) -> read Step? {
  claim (result is none) == @route.all(step => step.begins > elapsed)

  // It's the last stage to have begun.
  claim if result is some(step) {
    any i in 0..@route.size {
      step == @route[i]
        and step.begins <= elapsed
        and every later in i + 1..@route.size { @route[later].begins > elapsed }
    }
  }

  @route[try @route.find_last_where(step => step.begins <= elapsed)]
}

// Whether dough for this product can still become `other`, `elapsed` after its batch starts.
pub fn Product.can_become(self, other: Product, elapsed: Duration) -> Bool {
  // It's the same dough, and all that has been done to it is part of the other recipe too.
  claim result
    == (@dough == other.dough and every i in 0..@route.size {
      if @route[i].begins <= elapsed {
        i < other.route.size and other.route[i].branch == @route[i].branch
      }
    })

  if @dough != other.dough { return false }
  for i, step in @route {
    is_shared = i < other.route.size and other.route[i].branch == step.branch
    if step.begins <= elapsed and not is_shared { return false }
  }

  true
}

// Time can't undo a stage: what dough can't become now, it can't become later.
pub proof fn choices_only_narrow(from: Product, to: Product, now: Duration, later: Duration) {
  require now <= later
  claim if from.can_become(to, later) { from.can_become(to, now) }
}

// The stage of the tree that these steps lead to, if they're a path through it from its first
// stage.
internal spec fn Dough.stage_at(self, steps: [Step]) -> Stage? {
  last = try steps.last()
  if steps.size == 1 {
    return if last.branch == 0 { @first_stage } else { none }
  }

  (try @stage_at(steps[..steps.size - 1])).next.get(last.branch)
}

// Whether these steps are a path through the tree, with its names, times and costs.
internal spec fn Dough.has_path(self, steps: [Step]) -> Bool {
  step = steps.last() else return true
  before = steps[..steps.size - 1]
  @has_path(before)
    and @stage_at(steps) is some(stage)
    and step.name == stage.name
    and step.begins == (before.last()?.ends else 0s)
    and step.ends == step.begins + stage.minutes * 1m
    and step.cost_so_far.units
      == (before.last()?.cost_so_far.units else 0) + stage.cost_per_loaf.units
}

// Whether the route goes all the way through the tree, to a product.
internal spec fn Dough.has_route(self, route: [Step]) -> Bool {
  @has_path(route) and @stage_at(route) is some(stage) and stage.next.is_empty()
}

// Whether there's a product with this name at or below this stage.
internal spec fn Stage.leads_to(self, product: Str) -> Bool {
  if @next.is_empty() {
    @name == product
  } else {
    any stage in @next { stage.leads_to(product) }
  }
}

pub spec fn have_own_names(doughs: [Dough]) -> Bool {
  every i in 0..doughs.size {
    every j in 0..i { doughs[i].first_stage.name != doughs[j].first_stage.name }
  }
}

// A bakery's checked recipes.
pub type Recipes {
  pub readonly doughs: List<Dough>,
  pub readonly products: List<Product> = [],
  by_name: Map<Text, Size> = Map(),
}
  claim every product in @products {
    product.dough < @doughs.size and @doughs[product.dough].has_route(product.route)
  }
  claim every name, at in @by_name { at < @products.size and @products[at].name() == name }
  claim every at, product in @products { @by_name.get(product.name()) == at }

pub fn Recipes.new(doughs: [Dough]) -> Recipes {
  claim if succeeds { result.doughs == doughs and have_own_names(doughs) }

  // No product of the tree is left out.
  claim if succeeds {
    every dough in doughs {
      every name: Text {
        if dough.first_stage.leads_to(name) { result.find(name) is not none }
      }
    }
  }

  var recipes = Recipes { doughs: copy doughs }, names = Set<Text>()
  for position, dough in doughs {
    invariant have_own_names(doughs[..position])
    invariant every each in doughs[..position] { names.has(each.first_stage.name) }

    name = dough.first_stage.name
    if names.has(name) { fail Problem.repeated_dough(name) }
    names.add(name)
    recipes.add_products(position, [], 0, dough.first_stage)
  }

  recipes
}

// The position in `products` of the one with this name.
pub fn Recipes.find(self, name: Str) -> Size? {
  claim result == @products.find_where(product => product.name() == name)

  try @by_name.get(name)
}

// Adds each product at or below `stage`, which dough reaches by the steps in `before`.
fn Recipes.add_products(edit self, dough: Size, before: [Step], branch: Size, stage: Stage) {
  proved require dough < @doughs.size and @doughs[dough].has_path(before)
  proved require if before.is_empty() {
    branch == 0 and stage == @doughs[dough].first_stage
  } else {
    @doughs[dough].stage_at(before) is some(parent) and parent.next.get(branch) == stage
  }

  claim @doughs == old @doughs
  claim if succeeds {
    every name: Text {
      @by_name.has(name) == ((old @by_name).has(name) or stage.leads_to(name))
    }
  }

  begins = before.last()?.ends else 0s
  spent: ExactAmount = before.last()?.cost_so_far else 0
  cost_so_far = spent.checked_add(stage.cost_per_loaf) else fail Problem.too_much_money
  var route = copy before
  route.push(Step {
    branch,
    name: stage.name,
    begins,
    ends: begins + stage.minutes * 1m,
    cost_so_far,
  })

  for way, following in stage.next { @add_products(dough, route, way, following) }
  if stage.next.is_empty() {
    if @by_name.has(stage.name) { fail Problem.repeated_product(stage.name) }
    @by_name[stage.name] = @products.size
    @products.push(Product { dough, route })
  }
}
