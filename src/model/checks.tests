// What the slow model expects of a revision.
import ../accounts { Tally }
import ../plans { Line, Order }
import ../revisions { Revision }
import ./nights { Night, is_in_time, makes, stages_of }
import ./pairings {
  Limits, Loss, all_endings, cancelling_loss, least_unfilled, limits_for, limits_of,
  loaves_of_cut_orders, spare_loss,
}

pub fn expect_as_modeled(night: Night) {
  for customer in night.customers() {
    alone = night.alone(customer)
    expect_the_best_pairing(alone, alone.revised(), Limits {})
  }

  revision = night.revised()
  limits = limits_for(night)
  expect_within(limits, night)
  expect_the_best_pairing(night, revision, limits)
  expect least_unfilled(night) == revision.increases.sum(each => each.rushed + each.short)
  expect_fair_cancellations(night, revision)
  expect_fair_credits(night, revision)
  expect_true_spares(night, revision)
  expect_every_order_met(night, revision)
  expect_the_books_agree(night, revision)
  expect_rushes_billed(night, revision)
}

pub fn expect_the_best_pairing(night: Night, revision: Revision, limits: Limits) {
  too_late = revision.increases.filter(each => not night.can_rush(night.position(each.order)))
  short = too_late.sum(each => each.short)
  var unfilled = List.filled(night.plan.orders.size, 0)
  for each in revision.increases {
    unfilled[night.position(each.order)] = each.rushed + each.short
  }

  var loss = Loss {}
  for cut in revision.cancellations {
    for account in cut.accounts {
      cancelled = account.loaves.wasted + account.loaves.never_started
      loss = loss.plus(
        cancelling_loss(night, night.position(cut.order), night.start_of(account.batch)),
        cancelled,
      )
    }
  }

  for at, cut in night.past_after(revision)[..night.past.size] {
    for loaf in night.spares_of(cut, night.changes.at) {
      loss = loss.plus(spare_loss(night, at, loaf.start))
    }
  }

  urgent = night.changed(1).filter(order => not night.can_rush(order))
  line = urgent + night.changed(1).filter(order => night.can_rush(order))
  endings = all_endings(night, limits)
  expect endings.get(unfilled) == loss and short == urgent.sum(order => unfilled[order])
  for left, other_loss in endings {
    expect short <= urgent.sum(order => left[order])
    expect unfilled.sum() <= left.sum() and loss <= other_loss

    // An increase could only get more at the expense of one that's ahead of it in line.
    expect line.map(order => unfilled[order]) <= line.map(order => left[order])
  }
}

fn expect_within(limits: Limits, night: Night) {
  reached = limits_of([night])
  for key, most in limits.left { expect reached.left[key] <= most }
  for key, most in limits.wasted { expect reached.wasted[key] <= most }
  for order, least in limits.redirected { expect reached.redirected[order] >= least }
}

fn expect_fair_cancellations(night: Night, revision: Revision) {
  for cut in revision.cancellations {
    order = night.position(cut.order)
    product = night.plan.orders[order].product
    expect cut.loaves.delivered == night.plan.orders[order].loaves + night.difference(order)

    expect cut.customer == night.plan.orders[order].customer

    portions = night.plan.batches.flat_map(batch => {
      batch.lines.filter(line => line.order == cut.order).map(line => (batch.id, line.loaves))
    })

    expect cut.accounts.map(account => (account.batch, account.loaves.planned)) == portions

    var waste = 0
    for account in cut.accounts {
      start = night.start_of(account.batch)
      waste += account.loaves.wasted * night.spent(product, start)
      expect account.stage == night.begun(product, start).last()?.name
      expect account.spent_per_loaf.units == night.spent(product, start)
      expect account.can_become == night.choices(product, start)
      for to in account.redirections {
        taker = night.plan.orders[night.position(to.order)]
        expect to.product == taker.product and to.loaves > 0
        expect night.can_become(product, start, taker.product)
        expect is_in_time(night.doughs, start, taker)
      }
    }

    // A cut never costs more than it would if nobody took any of its loaves.
    costs =
      loaves_of_cut_orders(night).filter(loaf => loaf.order == order).map(loaf => loaf.loss.spent)
    expect waste <= costs.sorted()[..-night.difference(order)].sum()
    expect cut.charge.units == waste / 100
  }
}

// Spares go only where they suit, and each cut ends up paying for just the loaves that nobody took.
fn expect_fair_credits(night: Night, revision: Revision) {
  for at, position in night.credited(revision) {
    credit = revision.credits[at]
    cut = night.past[position]
    expect credit.customer == night.plan.orders[cut.order].customer
    expect credit.loaves == credit.redirections.sum(to => to.loaves)
    for to in credit.redirections {
      taker = night.position(to.order)
      expect to.loaves > 0 and to.product == night.plan.orders[taker].product
      expect night.spares_of(cut, night.changes.at).any(loaf => loaf.batch == to.batch)
      expect night.suited_by(cut.order, night.start_of(to.batch)).has(taker)
    }
  }

  for cut in night.past_after(revision) {
    product = night.plan.orders[cut.order].product
    begun = cut.untaken.flat_map(loaf => night.begun_by(cut.at, product, loaf.start))
    expect cut.owed == begun.sum(stage => stage.cost_per_loaf.units) / 100
  }
}

// The revised plan offers just the loaves that the model does, and the counts are theirs.
fn expect_true_spares(night: Night, revision: Revision) {
  now = night.changes.at
  offering = night.past_after(revision).filter(cut => not night.spares_of(cut, now).is_empty())
  expect revision.plan.spares.map(cut => night.position(cut.order))
    == offering.map(cut => cut.order)
  for at, cut in offering {
    lots = revision.plan.spares[at].lots
    expect lots.flat_map(spare => List.filled(spare.loaves, spare.batch))
      == night.spares_of(cut, now).map(loaf => loaf.batch)

    product = night.plan.orders[cut.order].product
    for spare in lots {
      start = night.start_of(spare.batch)
      begun = night.begun(product, start)
      expect spare.loaves > 0 and revision.plan.batches.any(batch => batch.id == spare.batch)
      expect spare.stage == begun.last()?.name and spare.can_become == night.choices(product, start)
      expect spare.spent_per_loaf.units == night.spent(product, start)
      if begun.size == stages_of(night.doughs, product).size {
        expect spare.until is none
      } else {
        expect spare.until == start + begun.sum(stage => stage.minutes) * 1m
      }
    }
  }

  counts = revision.spare_loaves
  expect counts.carried
    == night.past.sum(cut => night.spares_of(cut, night.plan.revised_at else now).size)
  expect counts.lapsed == counts.carried - night.past.sum(cut => night.spares_of(cut, now).size)
  expect counts.new == revision.loaves.wasted + revision.loaves.never_started
  expect counts.taken == revision.credits.sum(credit => credit.loaves)
  expect counts.on_offer == offering.sum(cut => night.spares_of(cut, now).size)
}

fn loaves_for(order: Str, lines: [Line]) -> Int {
  lines.filter(line => line.order == order).sum(line => line.loaves)
}

fn expect_every_order_met(night: Night, revision: Revision) {
  expect revision.cancellations.map(cut => night.position(cut.order)) == night.changed(-1)
  expect revision.increases.map(each => night.position(each.order)) == night.changed(1)

  lines = revision.plan.batches.flat_map(batch => batch.lines)
  for at, order in night.plan.orders {
    short = revision.increases.first_where(each => each.order == order.id)?.short else 0
    loaves = order.loaves + night.difference(at) - short
    expect revision.plan.orders[at] == Order { ..order, loaves }
    expect loaves_for(order.id, lines) == loaves
  }

  // A planned batch only grows by its spares, and keeps all that it makes for an order that wasn't
  // cut.
  for batch in night.plan.batches {
    after = revision.plan.batches.filter(each => each.id == batch.id).flat_map(each => each.lines)
    spares = night.past.flat_map(cut => night.spares_of(cut, night.changes.at))
    expect after.sum(line => line.loaves)
      <= batch.lines.sum(line => line.loaves) + spares.count(loaf => loaf.batch == batch.id)
    for line in batch.lines {
      if night.difference(night.position(line.order)) >= 0 {
        expect loaves_for(line.order, after) >= loaves_for(line.order, batch.lines)
      }
    }
  }
}

fn fates(tally: Tally) -> List<Int> {
  [tally.delivered, tally.redirected, tally.wasted, tally.never_started]
}

// The tally, the increases and the revised batches all tell the same story as the accounts.
pub fn expect_the_books_agree(night: Night, revision: Revision) {
  accounts = revision.cancellations.flat_map(cut => cut.accounts)
  uncut = night.plan.orders.filter(order => night.difference(night.position(order.id)) >= 0)
  var totals = List.filled_by(4, fate => accounts.sum(account => fates(account.loaves)[fate]))
  totals[0] += uncut.sum(order => order.loaves)
  expect fates(revision.loaves) == totals

  redirections = accounts.flat_map(account => account.redirections)
  taken = revision.credits.flat_map(credit => credit.redirections)
  for each in revision.increases {
    order = night.position(each.order)
    expect each.customer == night.plan.orders[order].customer
    expect each.extra == night.difference(order)
    expect each.redirected
      == redirections.filter(to => to.order == each.order).sum(to => to.loaves)
        + taken.filter(to => to.order == each.order).sum(to => to.loaves)
    expect if night.is_rushed(revision, order) { each.short == 0 } else { each.rushed == 0 }
  }

  // The loaves that each batch makes for each order.
  var made = Map<(Text, Text), Int>()
  for batch in night.plan.batches {
    for line in batch.lines {
      if uncut.any(order => order.id == line.order) {
        made.get_or_insert((batch.id, line.order), 0) += line.loaves
      }
    }
  }

  for cut in revision.cancellations {
    for account in cut.accounts {
      made.get_or_insert((account.batch, cut.order), 0) += account.loaves.delivered
      for to in account.redirections {
        made.get_or_insert((account.batch, to.order), 0) += to.loaves
      }
    }
  }

  for to in taken { made.get_or_insert((to.batch, to.order), 0) += to.loaves }
  made.retain((_, loaves) => loaves > 0)
  for batch in revision.plan.batches {
    expect not batch.lines.is_empty()
      or revision.plan.spares.any(cut => cut.lots.any(spare => spare.batch == batch.id))
    is_rush = not night.plan.batches.any(each => each.id == batch.id)
    expect not is_rush or batch.id.starts_with("rush-")
    expect batch.start == if is_rush { night.changes.at } else { night.start_of(batch.id) }
    for line in batch.lines {
      expect is_in_time(night.doughs, batch.start, night.plan.orders[night.position(line.order)])
      if is_rush {
        expect revision.increases.any(
          each => each.order == line.order and each.rushed == line.loaves
        )
      } else {
        expect made.swap_remove((batch.id, line.order)) == line.loaves
      }
    }
  }

  expect made.is_empty()
}

// Splits cents by weight. Each odd cent goes to the first of those who are furthest below their
// exact part.
fn split(cents: Int, weights: [Int]) -> List<Int> {
  var shares = weights.map(weight => cents * weight / weights.sum())
  while shares.sum() < cents {
    owed = List.filled_by(shares.size, at => cents * weights[at] - shares[at] * weights.sum())
    shares[owed.find_where(each => each == owed.max()) else panic("someone pays")] += 1
  }

  shares
}

pub fn expect_rushes_billed(night: Night, revision: Revision) {
  var rushes = revision.rushes[..]
  for dough in night.doughs {
    rushed = revision.increases.filter(each => {
      each.rushed > 0
        and makes(dough.first_stage, night.plan.orders[night.position(each.order)].product)
    })

    if rushed.is_empty() { continue }
    rush = rushes[0]
    rushes = rushes[1..]
    batches = rushed.sum(each => each.rushed).ceil_div(dough.rush.batch_size)
    expect rush.dough == dough.first_stage.name and rush.terms == dough.rush
    expect rush.batches == batches

    var customers = List<Text>()
    for each in rushed { customers.push_unique(each.customer) }
    loaves = customers.map(customer => {
      rushed.filter(each => each.customer == customer).sum(each => each.rushed)
    })

    alone = loaves.map(count => count.ceil_div(dough.rush.batch_size))
    expect rush.charges.map(each => each.customer) == customers
    expect rush.charges.map(each => Int(each.loaves)) == loaves
    expect rush.charges.map(each => each.charge.units)
      == split(dough.rush.fee.units * batches, alone)
  }

  expect rushes.is_empty()
}

// In cents.
fn rush_charge(revision: Revision, dough: Str, customer: Str) -> Int {
  charges = revision.rushes.filter(rush => rush.dough == dough).flat_map(rush => rush.charges)
  charges.filter(each => each.customer == customer).sum(each => each.charge.units)
}

pub fn expect_no_worse_than_alone(night: Night) {
  together = night.revised()
  past = night.past_after(together)
  for customer in night.customers() {
    own_night = night.alone(customer)
    alone = own_night.revised()
    for cut in alone.cancellations {
      expect together.cancellations.any(
        each => each.order == cut.order and each.charge <= cut.charge
      )
    }

    for at, cut in own_night.past_after(alone)[..night.past.size] {
      if night.plan.orders[cut.order].customer == customer { expect past[at].owed <= cut.owed }
    }

    for increase in alone.increases {
      expect together.increases.any(
        each => each.order == increase.order and each.short <= increase.short
      )
    }

    for dough in night.doughs {
      name = dough.first_stage.name
      expect rush_charge(together, name, customer) <= rush_charge(alone, name, customer)
    }
  }

  expect_within(limits_for(night), night)
}

// What's left on offer is what its batch really holds, and no increase that goes without suits it.
pub fn expect_spares_as_their_batches_are(night: Night) {
  revision = night.revised()
  wanting = revision.increases.filter(each => each.redirected < each.extra)
  for cut in revision.plan.spares {
    order = night.position(cut.order)
    for spare in cut.lots {
      start = night.start_of(spare.batch)
      expect spare.stage == night.begun(night.plan.orders[order].product, start).last()?.name
      expect not wanting.any(each => night.suited_by(order, start).has(night.position(each.order)))
    }
  }
}
