// The morning that the tests of whole calls share. It has the example's doughs, on 2027-01-07.
import json
import time
import ./changes { Changes }
import ./plans { Order, Plan }
import ./recipes { Dough }
import ./revisions { Revision, revise }
import ./samples { batch, order }

const example_doughs: Str = embed "../examples/doughs.json"

// `time_of_day` is like "05:05" or "05:04:59".
pub fn clock(time_of_day: Str) -> Moment {
  seconds = if time_of_day.size == 5 { ":00" } else { "" }
  time.parse("2027-01-07T{time_of_day}{seconds}Z") else panic("that's a time")
}

// The same time, in the minutes that samples.tests counts in.
pub fn minute_of(time_of_day: Str) -> Int { (clock(time_of_day) - Moment.epoch()) / 1m }

pub data Morning { doughs: List<Dough>, plan: Plan }

// Every order is due at 12:00, and the only loaves are Ann's, in W1. White dough is in tins after
// 45 minutes, baked after 1:45, and at its last stage after 4:05.
pub fn morning(w1: Str = "01:00") -> Morning {
  plan = Plan { orders: [], batches: [batch("W1", minute_of(w1), [("A1", 100)])] }
  var day = Morning { doughs: json.decode<List<Dough>>(example_doughs), plan }
  day.add_order("A1", "Ann", "white medium", 100)
  day.add_order("C1", "Cy", "bloomer")
  day.add_order("D1", "Di", "white medium")
  day.add_order("E1", "Ed", "white thick")
  day
}

// The same morning, with as many loaves for Bo, in W2.
pub fn morning_with_bo(w1: Str = "01:00", w2: Str = "01:00") -> Morning {
  var day = morning(w1)
  day.add_order("B1", "Bo", "white medium", 100)
  day.plan.batches.push(batch("W2", minute_of(w2), [("B1", 100)]))
  day
}

pub fn Morning.add_order(edit self, id: Str, customer: Str, product: Str, loaves: Int = 0) {
  @plan.orders.push(Order { ..order(id, product, loaves, due: minute_of("12:00")), customer })
}

pub fn Morning.order(self, id: Str) -> edit Order {
  @plan.orders[@plan.orders.find_where(each => each.id == id) else panic("no order {id}")]
}

// Revises the plan, and keeps the revised one by way of its JSON.
pub fn Morning.revision(edit self, at: Str, totals: [(Str, Int)]) -> Revision {
  revision = revise(@doughs, @plan, Changes { ..samples.changes(0, totals), at: clock(at) })
  @plan = json.decode_strict<Plan>(json.encode(revision.plan))
  revision
}

// Revises the plan, and says who pays, gets what, or goes short.
pub fn Morning.call(edit self, at: Str, totals: [(Str, Int)]) -> List<Text> {
  revision = @revision(at, totals)
  var lines = revision.cancellations.map(cut => "{cut.customer} pays {cut.charge}")
  for each in revision.credits {
    taken = each.redirections.map(to => "{to.loaves} of {to.batch} to {to.order}")
    lines.push("{each.customer} gets {each.credit} for {taken.join(", ")}")
  }

  for rush in revision.rushes {
    for each in rush.charges {
      lines.push("{each.customer} rushes {each.loaves} for {each.charge}")
    }
  }

  for each in revision.increases {
    if each.short > 0 { lines.push("{each.customer} is {each.short} short") }
  }

  lines
}

pub fn Morning.on_offer(self) -> List<Text> {
  @plan.spares.flat_map(cut => cut.lots.map(spare => {
    until = if spare.until is some(moment) { " until {"{moment}"[11..16]}" } else { "" }
    "{spare.loaves} of {cut.order} in {spare.batch}{until}"
  }))
}
