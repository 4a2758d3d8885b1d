// What comparing two routes shows about the tree that the bakery gave.
part of recipes

// If dough can still become a product, that product is below every stage that the dough has begun.
pub proof fn choices_are_below(
  recipes: Recipes,
  from: Product,
  to: Product,
  elapsed: Duration,
  at: Size,
) {
  require recipes.products.has(from), recipes.products.has(to), from.can_become(to, elapsed)
  require at < from.route.size, from.route[at].begins <= elapsed
  claim recipes.doughs[from.dough].stage_at(from.route[..at + 1]) is some(stage)
    and stage.leads_to(to.name())

  dough = recipes.doughs[from.dough]
  stages_begin_in_order(dough, from.route)
  same_branches_same_stage(dough, from.route[..at + 1], to.route[..at + 1])
  route_stays_below(dough, to.route, at + 1)
}

proof fn stages_begin_in_order(dough: Dough, steps: [Step]) {
  require dough.has_path(steps)
  claim every i in 0..steps.size {
    every j in i..steps.size { steps[i].begins <= steps[j].begins <= steps[j].ends }
  }

  if not steps.is_empty() { stages_begin_in_order(dough, steps[..steps.size - 1]) }
}

proof fn same_branches_same_stage(dough: Dough, a: [Step], b: [Step]) {
  require a.size == b.size, every i in 0..a.size { a[i].branch == b[i].branch }
  claim dough.stage_at(a) == dough.stage_at(b)

  if not a.is_empty() {
    same_branches_same_stage(dough, a[..a.size - 1], b[..b.size - 1])
  }
}

proof fn route_stays_below(dough: Dough, route: [Step], size: Int) {
  require dough.has_route(route), 0 < size <= route.size
  claim dough.stage_at(route[..size]) is some(stage) and stage.leads_to(route[route.size - 1].name)
  decreases route.size - size

  if size < route.size { route_stays_below(dough, route, size + 1) }
}
