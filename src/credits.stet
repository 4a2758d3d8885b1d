// Pays back an earlier cut when its spares are taken.
import json { Json }
import ./earlier_cuts { EarlierCut, SpareRedirection }
import ./units { Charge, Loaves }

// What's given back for the `loaves` of an earlier cut that this set of changes takes.
pub data Credit {
  order: Text,
  customer: Text,
  loaves: Loaves,
  credit: Charge,
  redirections: List<SpareRedirection>,
}

pub Credit is Json

// Whether this credits the cut for all that's taken, so that it then pays for just the rest.
internal spec fn Credit.settles(self, cut: EarlierCut) -> Bool {
  @order == cut.order.id
    and @customer == cut.order.customer
    and @loaves == cut.taken()
    and cut.charge.units - @credit.units == cut.spent_on_untaken() / 100
    and @redirections == cut.holdings.flat_map(holding => holding.redirections)
}

// Whether there's one credit for each cut that has had spares taken, in the same order.
pub spec fn settle_each_cut(credits: [Credit], earlier: [EarlierCut]) -> Bool {
  credited = earlier.filter(cut => cut.taken() > 0)
  credits.size == credited.size and every at, credit in credits { credit.settles(credited[at]) }
}

pub fn credit_taken_spares(earlier: [EarlierCut]) -> List<Credit> {
  claim if succeeds { settle_each_cut(result, earlier) }
  claim if succeeds {
    result.sum(credit => credit.loaves) == earlier.sum(cut => cut.taken())
  }

  var credits = List<Credit>()
  for done, cut in earlier {
    invariant credits.sum(credit => credit.loaves) == earlier[..done].sum(each => each.taken())

    taken = cut.holdings.sum(each => each.spare.loaves - each.untaken)
    if taken > 0 { credits.push(credit_for(cut, taken)) }
  }

  credits
}

// The whole charge is worked out again, so that no cent is lost by rounding each credit.
fn credit_for(cut: EarlierCut, taken: Loaves) -> Credit {
  claim if succeeds and taken == cut.taken() { result.settles(cut) }

  Credit {
    order: cut.order.id,
    customer: cut.order.customer,
    loaves: taken,
    credit: cut.charge - cut.rest().charge(),
    redirections: cut.holdings.flat_map(holding => holding.redirections),
  }
}
