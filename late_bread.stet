// Prices last-minute changes to wholesale bread orders. `revise` is the library's one call.
pub module

import ./src/accounts
import ./src/changes
import ./src/credits
import ./src/earlier_cuts
import ./src/increases
import ./src/plans
import ./src/problems
import ./src/recipes
import ./src/revisions
import ./src/rush
import ./src/spare_counts
import ./src/spares
import ./src/units

// Returns the charges for these changes, and the orders and batches that result. The claims on
// `revisions.revise` say what's promised. Fails if the input contradicts itself.
pub fn revise(doughs: [Dough], plan: Plan, changes: Changes) -> Revision fails Problem {
  revisions.revise(doughs, plan, changes)
}

// What a caller gives.
pub type Dough = recipes.Dough
pub type Stage = recipes.Stage
pub type RushTerms = recipes.RushTerms
pub type Plan = plans.Plan
pub type Order = plans.Order
pub type Batch = plans.Batch
pub type Line = plans.Line
pub type Spares = spares.Spares
pub type Spare = spares.Spare
pub type Changes = changes.Changes
pub type Change = changes.Change

// What a caller gets.
pub type Revision = revisions.Revision
pub type Cancellation = accounts.Cancellation
pub type Account = accounts.Account
pub type Redirection = accounts.Redirection
pub type Credit = credits.Credit
pub type SpareRedirection = earlier_cuts.SpareRedirection
pub type Tally = accounts.Tally
pub type SpareTally = spare_counts.SpareTally
pub type Increase = increases.Increase
pub type Rush = rush.Rush
pub type RushCharge = rush.RushCharge
pub type Problem = problems.Problem

// The numbers in those.
pub type Loaves = units.Loaves
pub type BatchSize = recipes.BatchSize
pub type Minutes = units.Minutes
pub type ExactAmount = units.ExactAmount
pub type Cost = units.Cost
pub type Amount = units.Amount
pub type Charge = units.Charge
