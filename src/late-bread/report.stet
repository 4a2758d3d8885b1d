// A revision as tables for a person to read.
import late_bread { Revision, SpareTally, Tally }
import unicode { Align }

pub fn report(revision: Revision) -> Text {
  sections = [
    cancellations(revision),
    credits(revision),
    released_dough(revision),
    redirections(revision),
    increases(revision),
    rush_charges(revision),
    orders(revision),
    spare_loaves(revision),
    "Planned loaves: {balance(revision.loaves)}\n" + spare_balance(revision.spare_loaves),
  ]
  sections.filter(text => not text.is_empty()).join("\n")
}

fn cancellations(revision: Revision) -> Text {
  var rows = List<List<Text>>()
  for cut in revision.cancellations {
    loaves = cut.loaves
    rows.push([
      cut.order,
      cut.customer,
      "{loaves.planned - loaves.delivered}",
      "{loaves.redirected}",
      "{loaves.never_started}",
      "{loaves.wasted}",
      "{cut.charge}",
    ])
  }

  section(
    "Cancellation charges",
    ["order", "customer"],
    ["cut", "redirected", "never started", "wasted", "charge"],
    rows,
  )
}

fn credits(revision: Revision) -> Text {
  var rows = List<List<Text>>()
  for each in revision.credits {
    rows.push([each.order, each.customer, "{each.loaves}", "{each.credit}"])
  }

  section("Credits", ["order", "customer"], ["loaves", "credit"], rows)
}

fn released_dough(revision: Revision) -> Text {
  var rows = List<List<Text>>()
  for cut in revision.cancellations {
    for account in cut.accounts {
      released = account.loaves.planned - account.loaves.delivered
      if released == 0 { continue }
      rows.push([
        cut.order,
        account.batch,
        account.stage else "not started",
        account.can_become.join(", "),
        "{released}",
        "{account.loaves.wasted}",
        "{account.spent_per_loaf}",
      ])
    }
  }

  section(
    "Released dough",
    ["order", "batch", "stage", "can become"],
    ["released", "wasted", "spent each"],
    rows,
  )
}

fn redirections(revision: Revision) -> Text {
  var rows = List<List<Text>>()
  for credit in revision.credits {
    for to in credit.redirections {
      rows.push([credit.order, to.batch, to.order, to.product, "{to.loaves}"])
    }
  }

  for cut in revision.cancellations {
    for account in cut.accounts {
      for to in account.redirections {
        rows.push([cut.order, account.batch, to.order, to.product, "{to.loaves}"])
      }
    }
  }

  section("Redirections", ["from", "batch", "to", "as"], ["loaves"], rows)
}

fn increases(revision: Revision) -> Text {
  var rows = List<List<Text>>()
  for each in revision.increases {
    rows.push([
      each.order,
      each.customer,
      "{each.extra}",
      "{each.redirected}",
      "{each.rushed}",
      "{each.short}",
    ])
  }

  section("Increases", ["order", "customer"], ["extra", "redirected", "rushed", "short"], rows)
}

fn rush_charges(revision: Revision) -> Text {
  var rows = List<List<Text>>()
  for rush in revision.rushes {
    batches = "{rush.batches} at {rush.terms.fee}"
    for each in rush.charges {
      rows.push([rush.dough, batches, each.customer, "{each.loaves}", "{each.charge}"])
    }
  }

  section("Rush charges", ["dough", "extra batches", "customer"], ["loaves", "charge"], rows)
}

fn orders(revision: Revision) -> Text {
  var rows = List<List<Text>>()
  for order in revision.plan.orders {
    rows.push([order.id, order.customer, order.product, "{order.loaves}"])
  }

  section("Revised orders", ["order", "customer", "product"], ["loaves"], rows)
}

fn spare_loaves(revision: Revision) -> Text {
  var rows = List<List<Text>>()
  for cut in revision.plan.spares {
    for spare in cut.lots {
      until: Text = if spare.until is some(moment) { "{moment}" } else { "no limit" }
      rows.push([cut.order, spare.batch, spare.can_become.join(", "), until, "{spare.loaves}"])
    }
  }

  section("Spare loaves", ["order", "batch", "can become", "until"], ["loaves"], rows)
}

fn balance(loaves: Tally) -> Text {
  "{loaves.planned} = {loaves.delivered} delivered + {loaves.redirected} redirected"
    + " + {loaves.wasted} wasted + {loaves.never_started} never started"
}

// A whole line, or nothing if all of the counts are 0.
fn spare_balance(spares: SpareTally) -> Text {
  if spares.carried == 0 and spares.new == 0 { return "" }
  "Spare loaves: {spares.carried} carried + {spares.new} new"
    + " = {spares.taken} taken + {spares.lapsed} lapsed + {spares.on_offer} on offer\n"
}

// A table whose columns of words come before its columns of numbers. It's empty if it has no rows.
fn section(title: Str, words: List<Text>, numbers: List<Text>, rows: [List<Text>]) -> Text {
  if rows.is_empty() { return "" }
  alignments = words.map(_ => Align.left) + numbers.map(_ => Align.right)
  var table_rows: List<List<Text>> = [words + numbers]
  table_rows.extend(rows)
  "{title}\n{unicode.format_table(table_rows, alignments)}"
}
