// The small bakery that the tests share.
import ./changes { Change, Changes }
import ./plans { Batch, Line, Order }
import ./recipes { Dough, Recipes, RushTerms, Stage }
import ./units { Cost, Loaves, Minutes }

pub fn stage(
  name: Str,
  minutes: Minutes,
  cost_per_loaf: Cost,
  take next: List<Stage> = [],
) -> Stage {
  Stage { name, minutes, cost_per_loaf, next }
}

pub fn dough(take first_stage: Stage) -> Dough {
  Dough { first_stage, rush: RushTerms { batch_size: 100, fee: 30 } }
}

// The minute at which each stage begins, and what a loaf has cost by then:
//
//   white (0, 0.20) -+- tin (60, 0.25) - baked (120, 0.40) -+- thin  (150, 0.50), ready at 160
//                    |                                      +- thick (150, 0.52), ready at 170
//                    +- bloomer (60, 0.60), ready at 240
//   rye (0, 0.30) - baked (90, 0.50) - rye loaf (190, 0.55), ready at 200
pub fn sample_doughs() -> List<Dough> {
  baked = stage("baked", 30, 0.15, [stage("thin", 10, 0.10), stage("thick", 20, 0.12)])
  white = stage("white", 60, 0.20, [stage("tin", 60, 0.05, [baked]), stage("bloomer", 180, 0.40)])
  rye = stage("rye", 90, 0.30, [stage("baked", 100, 0.20, [stage("rye loaf", 10, 0.05)])])
  [dough(white), Dough { first_stage: rye, rush: RushTerms { batch_size: 40, fee: 45 } }]
}

pub fn sample_recipes() -> Recipes { Recipes.new(sample_doughs()) }

pub fn minute(number: Int) -> Moment { Moment.epoch() + number * 1m }

// The customer is the part of the id before a slash, or all of it.
pub fn order(id: Str, product: Str, loaves: Loaves, due: Int = 1000) -> Order {
  Order { id, customer: id.cut('/').0, product, loaves, due: minute(due) }
}

pub fn batch(id: Str, start: Int, lines: [(Str, Int)]) -> Batch {
  Batch { id, start: minute(start), lines: lines.map(((to, loaves)) => Line { order: to, loaves }) }
}

pub fn changes(at: Int, totals: [(Str, Int)]) -> Changes {
  Changes { at: minute(at), orders: totals.map(((id, loaves)) => Change { order: id, loaves }) }
}
