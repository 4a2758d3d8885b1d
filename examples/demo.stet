// Calls the library: one shop cuts its order while the dough is in tins, and another wants more.
import late_bread { Batch, Change, Changes, Dough, Line, Order, Plan, RushTerms, Stage }
import time

fn main() {
  thin = Stage { name: "thin sliced", minutes: 15, cost_per_loaf: 0.06 }
  thick = Stage { name: "thick sliced", minutes: 15, cost_per_loaf: 0.06 }
  tins = Stage { name: "in tins", minutes: 120, cost_per_loaf: 0.15, next: [thin, thick] }
  white = Dough {
    first_stage: Stage { name: "white", minutes: 45, cost_per_loaf: 0.20, next: [tins] },
    rush: RushTerms { batch_size: 500, fee: 80 },
  }

  start = time.parse("2027-01-07T22:00:00Z") else panic("that's a time")
  due = start + 6h
  plan = Plan {
    orders: [
      Order { id: "A", customer: "Freshway", product: "thin sliced", loaves: 400, due },
      Order { id: "B", customer: "Cornerstore", product: "thick sliced", loaves: 0, due },
    ],
    batches: [Batch { id: "W1", start, lines: [Line { order: "A", loaves: 400 }] }],
  }

  changes = Changes {
    at: start + 1h,
    orders: [Change { order: "A", loaves: 300 }, Change { order: "B", loaves: 60 }],
  }

  revision = late_bread.revise([white], plan, changes)
  for cut in revision.cancellations {
    Console.print("{cut.customer} pays {cut.charge} for {cut.loaves.wasted} wasted loaves")
  }

  for order in revision.plan.orders {
    Console.print("{order.customer} gets {order.loaves} {order.product}")
  }
}
