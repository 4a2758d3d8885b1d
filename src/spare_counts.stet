// Counts what becomes of the spares in a set of changes.
import json { Json }
import ./accounts { Tally }
import ./earlier_cuts { EarlierCut, Holding }
import ./units { Loaves }

// `carried` were in the plan that was given, and `new` were left by this set's cuts.
pub type SpareTally {
  pub readonly carried: Loaves = 0,
  pub readonly new: Loaves = 0,
  pub readonly taken: Loaves = 0,
  pub readonly lapsed: Loaves = 0,
  pub readonly on_offer: Loaves = 0,
}
  claim @carried + @new == @taken + @lapsed + @on_offer

pub SpareTally is Json

// `planned` is the tally of the plan's other loaves.
pub fn tally(earlier: [EarlierCut], planned: Tally) -> SpareTally {
  claim result.new == planned.wasted + planned.never_started
  claim result.carried == earlier.sum(cut => cut.holdings.sum(each => each.spare.loaves))
  claim result.taken == earlier.sum(cut => cut.taken())
  claim result.on_offer == result.new + earlier.sum(cut => cut.on_offer())

  new = planned.wasted + planned.never_started
  var counts = SpareTally { new, on_offer: new }
  for cut in earlier {
    for holding in cut.holdings { counts = counts.plus(holding) }
  }

  counts
}

fn SpareTally.plus(self, holding: Holding) -> SpareTally {
  SpareTally {
    carried: @carried + holding.spare.loaves,
    new: @new,
    taken: @taken + (holding.spare.loaves - holding.untaken),
    lapsed: @lapsed + (holding.untaken - holding.on_offer()),
    on_offer: @on_offer + holding.on_offer(),
  }
}
