// The slow model of a night. It shares no logic with the library: it walks the tree as given, keeps
// its own record of earlier cuts, and never goes by the plan's spares.
import ../changes { Changes }
import ../plans { Order, Plan }
import ../problems { Problem }
import ../recipes { Dough, Stage }
import ../revisions { Revision, revise }

pub data Night { doughs: List<Dough>, plan: Plan, changes: Changes, past: List<PastCut> = [] }

// A cut from an earlier set. `owed` is its charge less its credits, in cents.
pub data PastCut { order: Size, at: Moment, owed: Int, untaken: List<Untaken> }

// A loaf that was cut, and that nobody has taken. It's kept here even if it has lapsed.
pub data Untaken { batch: Text, start: Moment }

pub fn makes(stage: Stage, product: Str) -> Bool {
  if stage.next.is_empty() {
    stage.name == product
  } else {
    stage.next.any(next => makes(next, product))
  }
}

pub fn products_of(stage: Stage) -> List<Text> {
  if stage.next.is_empty() { [stage.name] } else { stage.next.flat_map(next => products_of(next)) }
}

// The stages from the dough down to the product.
pub fn stages_of(doughs: [Dough], product: Str) -> List<Stage> {
  var stages = List<Stage>(), choices = doughs.map(dough => dough.first_stage)
  while choices.first_where(stage => makes(stage, product)) is some(stage) {
    stages.push(stage)
    choices = stage.next
  }

  stages
}

pub fn is_in_time(doughs: [Dough], start: Moment, order: Order) -> Bool {
  start + stages_of(doughs, order.product).sum(stage => stage.minutes) * 1m <= order.due
}

// What has been done by now to dough for a product, in a batch that starts at `start`.
pub fn Night.begun(self, product: Str, start: Moment) -> List<Stage> {
  @begun_by(@changes.at, product, start)
}

pub fn Night.begun_by(self, at: Moment, product: Str, start: Moment) -> List<Stage> {
  var begun = List<Stage>(), clock = start
  for stage in stages_of(@doughs, product) {
    if clock <= at { begun.push(stage) }
    clock += stage.minutes * 1m
  }

  begun
}

pub fn Night.choices(self, product: Str, start: Moment) -> List<Text> {
  products_of(@begun(product, start).last() else stages_of(@doughs, product)[0])
}

pub fn Night.can_become(self, product: Str, start: Moment, other: Str) -> Bool {
  @choices(product, start).has(other)
}

// In hundredths of a cent.
pub fn Night.spent(self, product: Str, start: Moment) -> Int {
  @begun(product, start).sum(stage => stage.cost_per_loaf.units)
}

pub fn Night.position(self, id: Str) -> Size {
  @plan.orders.find_where(order => order.id == id) else panic("no order {id}")
}

// The position of the order's last change, which is its place in line.
pub fn Night.arrival(self, order: Size) -> Size? {
  @changes.orders.find_last_where(change => change.order == @plan.orders[order].id)
}

pub fn Night.difference(self, order: Size) -> Int {
  @changes.orders[@arrival(order) else return 0].loaves - @plan.orders[order].loaves
}

// The orders that go up (1) or down (-1), in order of arrival.
pub fn Night.changed(self, sign: Int) -> List<Size> {
  List
    .filled_by(@plan.orders.size, order => Size(order))
    .filter(order => @difference(order).sign() == sign)
    .sorted_by(order => @arrival(order) else 0)
}

pub fn Night.can_rush(self, order: Size) -> Bool {
  is_in_time(@doughs, @changes.at, @plan.orders[order])
}

pub fn Night.start_of(self, id: Str) -> Moment {
  @plan.batches.first_where(batch => batch.id == id)?.start else panic("no batch {id}")
}

// The increases that a loaf of this order would suit.
pub fn Night.suited_by(self, order: Size, start: Moment) -> List<Size> {
  @changed(1).filter(other => {
    taker = @plan.orders[other]
    @can_become(@plan.orders[order].product, start, taker.product)
      and is_in_time(@doughs, start, taker)
  })
}

pub fn Night.customers(self) -> List<Text> {
  Set.of(@plan.orders.map(order => order.customer)).keys()
}

// The same night, if this customer's changes and spares were the only ones.
pub fn Night.alone(self, customer: Str) -> Night {
  var night = copy self
  night.changes.orders.retain(change => @plan.orders[@position(change.order)].customer == customer)
  night.plan.spares.retain(cut => @plan.orders[@position(cut.order)].customer == customer)
  for edit cut in night.past {
    if @plan.orders[cut.order].customer != customer {
      cut = PastCut { ..cut, owed: 0, untaken: [] }
    }
  }

  night
}

pub fn Night.revised(self) -> Revision { revise(@doughs, @plan, @changes) }

pub fn Night.problem(self) -> Problem? {
  _ = @revised() catch problem { return problem }
  none
}

fn Night.dough_of(self, order: Size) -> Dough {
  product = @plan.orders[order].product
  @doughs.first_where(dough => makes(dough.first_stage, product)) else panic("no {product}")
}

// Whether this order's customer still needs the smallest rush of its dough, after the pairing.
pub fn Night.reaches_minimum(self, revision: Revision, order: Size) -> Bool {
  dough = @dough_of(order)
  least = dough.rush.min_loaves else return true
  counted = revision.increases.filter(each => {
    other = @position(each.order)
    each.customer == @plan.orders[order].customer and @dough_of(other) == dough and @can_rush(other)
  })

  counted.sum(each => each.extra - each.redirected) >= least
}

// Whether what the order still needs is rushed. Nobody loses a rush that they'd have had alone.
pub fn Night.is_rushed(self, revision: Revision, order: Size) -> Bool {
  if not @can_rush(order) { return false }
  @reaches_minimum(revision, order)
    or @reaches_minimum(@alone(@plan.orders[order].customer).revised(), order)
}

// A loaf is on offer for as long as no stage would have begun since it was cut.
pub fn Night.spares_of(self, cut: PastCut, at: Moment) -> List<Untaken> {
  product = @plan.orders[cut.order].product
  cut.untaken.filter(loaf => {
    @begun_by(at, product, loaf.start).size == @begun_by(cut.at, product, loaf.start).size
  })
}

// The position in `past` of each credit's cut. If two cuts of an order have spares in one batch,
// the older one's go first.
pub fn Night.credited(self, revision: Revision) -> List<Size> {
  var cuts = List<Size>(), next: Size = 0
  for credit in revision.credits {
    next += @past[next..].find_where(cut => {
      cut.order == @position(credit.order)
        and @spares_of(cut, @changes.at).any(loaf => loaf.batch == credit.redirections[0].batch)
    }) else panic("{credit.order} has no such spares")

    cuts.push(next)
    next += 1
  }

  cuts
}

// The record of cuts once this revision's credits are paid, and its cuts are added.
pub fn Night.past_after(self, revision: Revision) -> List<PastCut> {
  var past = copy @past
  for at, position in @credited(revision) {
    edit cut = past[position]
    cut.owed -= revision.credits[at].credit.units
    for to in revision.credits[at].redirections {
      for _ in 0..to.loaves {
        loaf = cut.untaken.find_where(each => each.batch == to.batch) else panic("it's taken twice")
        _ = cut.untaken.remove(loaf)
      }
    }
  }

  for cut in revision.cancellations {
    untaken = cut.accounts.flat_map(account => {
      loaf = Untaken { batch: account.batch, start: @start_of(account.batch) }
      List.filled(account.loaves.wasted + account.loaves.never_started, loaf)
    })

    past.push(PastCut {
      order: @position(cut.order),
      at: @changes.at,
      owed: cut.charge.units,
      untaken,
    })
  }

  past
}

// The problem with the first spare, if any, whose list isn't what the tree allows.
pub fn Night.first_untrue_list(self) -> Problem? {
  for cut in @plan.spares {
    product = @plan.orders[@position(cut.order)].product
    for spare in cut.lots {
      begun = @begun_by(@plan.revised_at else @changes.at, product, @start_of(spare.batch))
      choices = products_of(begun.last() else stages_of(@doughs, product)[0])
      if spare.can_become.sorted() != choices.sorted() {
        return Problem.unfit_spares(cut.order, spare.batch)
      }
    }
  }

  none
}

// The problem with the first spare, if any, that has been through more stages than its batch has on
// the edited night.
pub fn Night.first_spare_ahead_of(self, edited: Night) -> Problem? {
  revised_at = @plan.revised_at else panic("it has been revised")
  edited_at = edited.plan.revised_at else edited.changes.at
  for cut in @plan.spares {
    product = @plan.orders[@position(cut.order)].product
    for spare in cut.lots {
      if @begun_by(revised_at, product, @start_of(spare.batch)).size
          > @begun_by(edited_at, product, edited.start_of(spare.batch)).size {
        return Problem.unfit_spares(cut.order, spare.batch)
      }
    }
  }

  none
}
