// Settles each order that goes up: its extra loaves are redirected, rushed or short.
import json { Json }
import ./changes { Demand }
import ./earlier_cuts { SpareRedirection }
import ./promises
import ./recipes { Dough }
import ./releases { Release }
import ./rush
import ./units { Loaves }

// How the `extra` loaves that an order asked for are found.
pub type Increase {
  pub readonly order: Text,
  pub readonly customer: Text,
  pub readonly extra: Loaves,
  pub readonly redirected: Loaves,
  pub readonly rushed: Loaves,
  pub readonly short: Loaves,  // These are too late or too few to rush, so the order goes without.
}
  claim @extra == @redirected + @rushed + @short

pub Increase is Json

// Whether there's an increase for each demand, in the same order.
pub spec fn match_demands(increases: [Increase], demands: [Demand]) -> Bool {
  increases.size == demands.size and every at, each in increases {
    each.order == demands[at].booking.order.id
      and each.customer == demands[at].booking.order.customer
      and each.extra == demands[at].extra
  }
}

// Whether what each increase still needs is all rushed or all short, as the rules for rushes say.
pub spec fn follow_rush_rules(
  increases: [Increase],
  doughs: [Dough],
  demands: [Demand],
  redirected_alone: [Loaves],
) -> Bool {
  increases.size == demands.size == redirected_alone.size and every at, each in increases {
    redirected_alone[at] <= each.redirected
      and if rush.is_rushed(demands[at], doughs, demands, redirected_alone) {
        each.short == 0
      } else {
        each.rushed == 0
      }
  }
}

// What the pairing doesn't cover is rushed if it may be, and is otherwise short.
pub fn settle(
  doughs: [Dough],
  demands: [Demand],
  released: [Release],
  taken: [SpareRedirection],
  redirected_alone: [Loaves],
) -> List<Increase> {
  require redirected_alone.size == demands.size
  claim match_demands(result, demands)
  claim follow_rush_rules(result, doughs, demands, redirected_alone)
  claim every each in result { each.redirected == sent_to(each.order, released, taken) }

  received = received_by_order(released, taken)
  is_rushed = rush.which_are_rushed(doughs, demands, redirected_alone)
  List.filled_by(demands.size, at => {
    order = demands[at].booking.order
    extra = demands[at].extra
    redirected = received.get(order.id) else 0
    if redirected < redirected_alone[at] {
      panic("no increase gets fewer loaves than it would alone")
    }

    rest = extra - redirected
    rushed = if is_rushed[at] { rest } else { 0 }
    Increase {
      order: order.id,
      customer: order.customer,
      extra,
      redirected,
      rushed,
      short: rest - rushed,
    }
  })
}

pub spec fn sent_to(order: Str, released: [Release], taken: [SpareRedirection]) -> Int {
  released.sum(release => promises.given_to(order, release.account.redirections))
    + promises.spares_to(order, taken)
}

// The released loaves and spares that each order gets.
fn received_by_order(released: [Release], taken: [SpareRedirection]) -> Map<Text, Loaves> {
  claim every order: Text {
    (result.get(order) else 0) == sent_to(order, released, taken)
  }

  var received = Map<Text, Loaves>()
  for done, to in taken {
    invariant every order: Text {
      (received.get(order) else 0) == promises.spares_to(order, taken[..done])
    }

    received.get_or_insert(to.order, 0) += to.loaves
  }

  for done, release in released {
    invariant every order: Text {
      (received.get(order) else 0)
        == released[..done].sum(each => promises.given_to(order, each.account.redirections))
          + promises.spares_to(order, taken)
    }

    spec before = received
    for at, to in release.account.redirections {
      invariant every order: Text {
        (received.get(order) else 0)
          == (before.get(order) else 0)
            + promises.given_to(order, release.account.redirections[..at])
      }

      received.get_or_insert(to.order, 0) += to.loaves
    }
  }

  received
}
