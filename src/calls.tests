// Mornings on which customers ring one at a time, each against the revised plan of the call before.
import json
import ./mornings { Morning, clock, minute_of, morning, morning_with_bo }
import ./plans { Plan }
import ./problems { Problem }
import ./recipes { Stage }
import ./samples { batch }

test "spares are taken and credited until the moment that their next stage would begin" {
  var day = morning_with_bo()
  expect day.call("03:00", [("A1", 0)]) == ["Ann pays 35.45"]
  expect day.plan.batches[0] == batch("W1", minute_of("01:00"), [])
  expect day.on_offer() == ["100 of A1 in W1 until 05:05"]

  expect day.call("04:00", [("D1", 60)]) == ["Ann gets 21.27 for 60 of W1 to D1"]
  expect day.plan.batches[0] == batch("W1", minute_of("01:00"), [("D1", 60)])

  var sooner = copy day
  expect sooner.call("05:04:59", [("D1", 100)]) == ["Ann gets 14.18 for 40 of W1 to D1"]
  expect day.call("05:05", [("D1", 100)]) == ["Di rushes 40 for 85.00"]
  expect not json.encode(day.plan).contains("spares")
}

test "spares only become what their stage allows" {
  var mixed = morning_with_bo()
  expect mixed.call("01:10", [("A1", 0)]) == ["Ann pays 18.50"]
  expect mixed.call("01:30", [("C1", 100)]) == ["Ann gets 18.50 for 100 of W1 to C1"]

  var tinned = morning_with_bo()
  expect tinned.call("01:50", [("A1", 0)]) == ["Ann pays 22.70"]
  expect tinned.call("02:00", [("C1", 100)]) == ["Cy rushes 100 for 85.00"]
  expect tinned.on_offer() == ["100 of A1 in W1 until 02:45"]
  expect tinned.call("02:45", []).is_empty()
  expect tinned.plan.spares.is_empty()
  expect tinned.plan.batches.map(each => each.id) == ["W2", "rush-1"]
}

test "credits for one loaf at a time add up to the whole charge" {
  var day = morning_with_bo()
  expect day.call("06:00", [("A1", 97)]) == ["Ann pays 1.24"]
  expect day.call("09:00", [("D1", 1)]) == ["Ann gets 0.41 for 1 of W1 to D1"]
  expect day.call("09:01", [("D1", 2)]) == ["Ann gets 0.42 for 1 of W1 to D1"]
  expect day.call("09:02", [("D1", 3)]) == ["Ann gets 0.41 for 1 of W1 to D1"]
}

test "a lapsed loaf stays charged, and still counts in the rounding" {
  var day = morning_with_bo()
  day.plan.batches = [
    batch("W1", minute_of("01:00"), [("A1", 99)]),
    batch("W2", minute_of("03:00"), [("B1", 100), ("A1", 1)]),
  ]
  expect day.call("06:00", [("A1", 0)]) == ["Ann pays 41.48"]
  expect day.on_offer() == ["99 of A1 in W1", "1 of A1 in W2 until 07:05"]
  expect day.call("08:00", [("D1", 1)]) == ["Ann gets 0.41 for 1 of W1 to D1"]
  expect day.call("08:01", [("D1", 99)]) == ["Ann gets 40.72 for 98 of W1 to D1"]
}

test "loaves that were never started are on offer until their batch starts" {
  var day = morning_with_bo(w2: "07:00")
  expect day.call("06:00", [("B1", 0)]) == ["Bo pays 0.00"]
  expect day.on_offer() == ["100 of B1 in W2 until 07:00"]
  expect day.call("06:30", [("C1", 60)]) == ["Bo gets 0.00 for 60 of W2 to C1"]
  expect day.plan.batches[1] == batch("W2", minute_of("07:00"), [("C1", 60)])
  expect day.call("07:00", [("C1", 100)]) == ["Cy rushes 40 for 85.00"]
}

test "spares go before a set's own loaves, unless those have cost more" {
  totals = [("B1", 0), ("D1", 100)]
  var equal = morning_with_bo()
  expect equal.call("06:00", [("A1", 0)]) == ["Ann pays 41.55"]
  expect equal.call("07:00", totals) == ["Bo pays 41.55", "Ann gets 41.55 for 100 of W1 to D1"]
  expect equal.on_offer() == ["100 of B1 in W2"]

  var cheaper = morning_with_bo(w1: "05:30")
  expect cheaper.call("06:00", [("A1", 0)]) == ["Ann pays 18.50"]
  expect cheaper.call("06:10", totals) == ["Bo pays 0.00"]
  expect cheaper.on_offer() == ["100 of A1 in W1 until 06:15"]
}

test "spares go to whoever asks first, unless their own customer wants them" {
  var day = morning_with_bo()
  expect day.call("06:00", [("A1", 0)]) == ["Ann pays 41.55"]

  var own = copy day
  expect day.call("07:00", [("D1", 100), ("B1", 200)])
    == ["Ann gets 41.55 for 100 of W1 to D1", "Bo rushes 100 for 85.00"]
  expect own.call("07:00", [("D1", 100), ("A1", 100)])
    == ["Ann gets 41.55 for 100 of W1 to A1", "Di rushes 100 for 85.00"]
}

test "my spares are taken when I want more, though someone else's are dearer" {
  var day = morning_with_bo(w2: "05:30")
  expect day.call("05:40", [("A1", 0), ("B1", 0)]) == ["Ann pays 41.55", "Bo pays 18.50"]

  var both = copy day
  expect day.call("06:00", [("B1", 100)]) == ["Bo gets 18.50 for 100 of W2 to B1"]
  expect both.call("06:00", [("B1", 100), ("C1", 100)])
    == ["Ann gets 41.55 for 100 of W1 to B1", "Bo gets 18.50 for 100 of W2 to C1"]
}

test "two cuts of one order are credited apart, oldest first" {
  var day = morning_with_bo()
  expect day.call("06:00", [("A1", 99)]) == ["Ann pays 0.41"]
  expect day.call("06:01", [("A1", 97)]) == ["Ann pays 0.83"]
  expect day.call("06:02", [("D1", 2)])
    == ["Ann gets 0.41 for 1 of W1 to D1", "Ann gets 0.42 for 1 of W1 to D1"]
}

test "a credit is at the cut's own costs, though they've since changed" {
  var day = morning_with_bo()
  expect day.call("06:00", [("A1", 0)]) == ["Ann pays 41.55"]
  day.doughs[0].first_stage.cost_per_loaf = each(0, 5)
  expect day.call("07:00", [("D1", 60)]) == ["Ann gets 24.93 for 60 of W1 to D1"]
}

test "spares only go to an order that they'll be ready for" {
  var day = morning_with_bo()
  expect day.call("03:00", [("A1", 0)]) == ["Ann pays 35.45"]

  var in_time = copy day
  in_time.order("D1").due = clock("05:20")
  expect in_time.call("04:00", [("D1", 60)]) == ["Ann gets 21.27 for 60 of W1 to D1"]
  day.order("D1").due = clock("05:19:59")
  expect day.call("04:00", [("D1", 60)]) == ["Di is 60 short"]
}

// White dough has a smallest rush, and rye has none. Di has an order for each, and a second for
// white.
fn morning_with_minimum(min_loaves: Int = 50) -> Morning {
  var day = morning()
  day.doughs[0].rush.min_loaves = min_loaves
  day.add_order("D2", "Di", "bloomer")
  day.add_order("D3", "Di", "dark rye")
  day
}

// What comes of the first set of changes on such a morning.
fn first_call(at: Str, totals: [(Str, Int)], min_loaves: Int = 50) -> List<Text> {
  var day = morning_with_minimum(min_loaves)
  day.call(at, totals)
}

fn Morning.totals(self) -> List<Int> { @plan.orders.map(each => Int(each.loaves)) }

test "loaves under the minimum are short, and leave the plan as it was" {
  var day = morning_with_minimum()
  expect day.call("03:00", [("D1", 49)]) == ["Di is 49 short"]
  expect day.plan == Plan { ..morning_with_minimum().plan, revised_at: clock("03:00") }
  expect day.call("03:10", [("D1", 50)]) == ["Di rushes 50 for 85.00"]

  // Those 50 don't count toward a later set's minimum.
  expect day.call("03:20", [("D1", 60)]) == ["Di is 10 short"]
  expect day.totals() == [100, 0, 50, 0, 0, 0]
}

test "a customer's orders of one dough count together toward the minimum" {
  expect first_call("03:00", [("D1", 30), ("D2", 20)]) == ["Di rushes 50 for 85.00"]
  expect first_call("03:00", [("D1", 30), ("D2", 19)]) == ["Di is 30 short", "Di is 19 short"]
}

test "each customer has to reach the minimum, though someone else's rush batch has room" {
  expect first_call("03:00", [("D1", 30), ("C1", 30)]) == ["Di is 30 short", "Cy is 30 short"]
  expect first_call("03:00", [("D1", 30), ("C1", 200)])
    == ["Cy rushes 200 for 85.00", "Di is 30 short"]
  expect first_call("03:00", [("D1", 30), ("C1", 200), ("A1", 150)])
    == ["Cy rushes 200 for 42.50", "Ann rushes 50 for 42.50", "Di is 30 short"]
}

test "each dough is judged separately against its minimum" {
  expect first_call("03:00", [("D1", 45), ("D3", 5)])
    == ["Di rushes 5 for 110.00", "Di is 45 short"]
}

test "loaves that are too late to rush don't count toward the minimum" {
  expect first_call("08:00", [("D1", 40), ("D2", 40)]) == ["Di is 40 short", "Di is 40 short"]
  expect first_call("08:00", [("D1", 40), ("D2", 50)])
    == ["Di rushes 50 for 85.00", "Di is 40 short"]
}

test "my own spares come first, and don't count toward the minimum" {
  var day = morning_with_minimum()
  expect day.call("03:00", [("A1", 70)]) == ["Ann pays 10.63"]

  var more = copy day
  expect day.call("04:00", [("A1", 130)])
    == ["Ann gets 10.63 for 30 of W1 to A1", "Ann is 30 short"]
  expect day.totals() == [100, 0, 0, 0, 0, 0]
  expect more.call("04:00", [("A1", 150)])
    == ["Ann gets 10.63 for 30 of W1 to A1", "Ann rushes 50 for 85.00"]
}

test "an order under the minimum keeps what was redirected to it" {
  var day = morning_with_minimum()
  expect day.call("03:00", [("A1", 75), ("D1", 40)]) == ["Ann pays 0.00", "Di is 15 short"]
  expect day.totals() == [75, 0, 25, 0, 0, 0]
}

test "a minimum of 0 or 1 refuses nothing, and one may exceed the batch size" {
  expect first_call("03:00", [("D1", 1)], each(0, 1)) == ["Di rushes 1 for 85.00"]
  expect first_call("03:00", [("D1", 699)], 700) == ["Di is 699 short"]
  expect first_call("03:00", [("D1", 700)], 700) == ["Di rushes 700 for 170.00"]
  expect first_call("03:00", [("D1", 700)], Int.max_value()) == ["Di is 700 short"]
}

test "someone else's cut doesn't cost me a rush that I'd have had alone" {
  expect first_call("03:00", [("D1", 60)]) == ["Di rushes 60 for 85.00"]
  expect first_call("03:00", [("A1", 75), ("D1", 60)])
    == ["Ann pays 0.00", "Di rushes 35 for 85.00"]
  expect first_call("03:00", [("A1", 41), ("D1", 60)]) == ["Ann pays 0.00", "Di rushes 1 for 85.00"]
  expect first_call("03:00", [("A1", 75), ("D1", 49)]) == ["Ann pays 0.00", "Di is 24 short"]
  expect first_call("03:00", [("A1", 40), ("D1", 60)]) == ["Ann pays 0.00"]

  // It's the same if Ann's loaves fill one of Di's orders, and leave the other as it was.
  expect first_call("03:00", [("A1", 70), ("D1", 30), ("D2", 20)])
    == ["Ann pays 0.00", "Di rushes 20 for 85.00"]
}

test "someone else's spares don't cost me a rush that I'd have had alone, though my own can" {
  var day = morning_with_minimum()
  expect day.call("03:00", [("A1", 70)]) == ["Ann pays 10.63"]

  var own = copy day
  expect day.call("04:00", [("D1", 60)])
    == ["Ann gets 10.63 for 30 of W1 to D1", "Di rushes 30 for 85.00"]
  expect own.call("04:00", [("A1", 149)])
    == ["Ann gets 10.63 for 30 of W1 to A1", "Ann is 49 short"]
}

// The morning after Ann has cut all of her order.
fn after_a_cut(at: Str, charge: Str) -> Morning {
  var day = morning()
  expect day.call(at, [("A1", 0)]) == ["Ann pays {charge}"]
  day
}

// Adds a product after the baking of white dough's tins (0) or trays (1).
fn Morning.add_product(edit self, shape: Size, name: Str) {
  product = Stage { name, minutes: 15, cost_per_loaf: 0.0610 }
  @doughs[0].first_stage.next[shape].next[0].next.push(product)
}

test "a new product that spares could become has to be added to their list" {
  var day = after_a_cut("03:00", "35.45")
  day.add_product(0, "white toast")
  day.add_order("F1", "Flo", "white toast")
  expect day.call("04:00", [("F1", 60)]) fails Problem.unfit_spares("A1", "W1")

  day.plan.spares[0].lots[0].can_become.push("white toast")
  expect day.call("04:00", [("F1", 60)]) == ["Ann gets 21.27 for 60 of W1 to F1"]
}

test "a new product that spares couldn't become needs no correction" {
  var day = after_a_cut("03:00", "35.45")
  day.add_product(1, "cob")
  expect day.call("04:00", [("E1", 60)]) == ["Ann gets 21.27 for 60 of W1 to E1"]
}

test "a spare that leaves out a product is refused, even once it has lapsed" {
  var day = after_a_cut("03:00", "35.45")
  day.plan.spares[0].lots[0].can_become = List.filled(each(1, 2), Text("white medium"))
  expect day.call("04:00", [("E1", 60)]) fails Problem.unfit_spares("A1", "W1")
  expect day.call("06:00", []) fails Problem.unfit_spares("A1", "W1")
}

test "a spare may list its products in any order" {
  var day = after_a_cut("03:00", "35.45")
  day.plan.spares[0].lots[0].can_become = ["white thick", "white medium"]
  expect day.call("04:00", [("E1", 60)]) == ["Ann gets 21.27 for 60 of W1 to E1"]
}

test "spares stay what they were if their order is changed to another product of the dough" {
  var day = after_a_cut("03:00", "35.45")
  day.order("A1").product = "bloomer"
  expect day.call("04:00", [("A1", 10), ("E1", 60)])
    == ["Ann gets 21.27 for 60 of W1 to E1", "Ann rushes 10 for 85.00"]
}

test "bagged spares are refused in a batch that hadn't begun bagging when the plan was revised" {
  var day = after_a_cut("05:10", "41.55")
  day.plan.batches[0].start = clock(each("06:40", "01:06"))
  expect day.call("05:20", [(each("C1", "D1"), 100)]) fails Problem.unfit_spares("A1", "W1")
}

test "a stage that begins at the moment of the revision has begun" {
  var day = after_a_cut("05:10", "41.55")
  day.plan.batches[0].start = clock(each("01:05", "00:30"))
  expect day.call("05:20", [("D1", 100)]) == ["Ann gets 41.55 for 100 of W1 to D1"]
}

test "bagged spares are refused if a longer stage means that bagging hadn't begun" {
  var day = after_a_cut("05:10", "41.55")
  day.doughs[0].first_stage.minutes = 145
  expect day.call("05:20", [("D1", 100)]) fails Problem.unfit_spares("A1", "W1")
}

test "the spares of a plan with no time of its own go by the time of the changes" {
  var day = after_a_cut("05:10", "41.55")
  day.plan.batches[0].start = clock("01:15")
  day.plan.revised_at = none
  expect day.call("05:19", [("D1", 100)]) fails Problem.unfit_spares("A1", "W1")
  expect day.call("05:20", [("D1", 100)]) == ["Ann gets 41.55 for 100 of W1 to D1"]
}

// Di's two orders are under these names, and white dough has a minimum of 50.
fn with_second_order(first_name: Str, second_name: Str) -> Morning {
  var day = morning()
  day.doughs[0].rush.min_loaves = 50
  day.order("D1").customer = first_name
  day.add_order("D2", second_name, "white medium")
  day
}

test "names that differ only by white space at an end are refused, even with no changes" {
  var day = with_second_order("Di", each("Di ", "\tDi", "Di\u{a0}"))
  totals: List<(Str, Int)> = each([("D1", 30), ("D2", 20)], [])
  expect day.call("03:00", totals) fails Problem.lookalike_customers("D1", "D2")
}

test "names that are the same text are one customer, and names that differ within are two" {
  totals = [("D1", 30), ("D2", 20)]
  var same = with_second_order("Di ", "Di ")
  expect same.call("03:00", totals) == ["Di  rushes 50 for 85.00"]

  name = each("di", "D i")
  var other = with_second_order("Di", name)
  expect other.call("03:00", totals) == ["Di is 30 short", "{name} is 20 short"]
}

test "spares that were taken and cut again are on offer at their new stage, and the credit stands" {
  var day = after_a_cut("03:00", "35.45")
  expect day.call("04:00", [("E1", 60)]) == ["Ann gets 21.27 for 60 of W1 to E1"]
  expect day.call("05:10", [("E1", 0)]) == ["Ed pays 24.93"]
  expect day.on_offer() == ["60 of E1 in W1"]
  expect day.plan.spares[0].lots[0].can_become == ["white thick"]

  expect day.call("05:20", [("D1", 60)]) == ["Di rushes 60 for 85.00"]
  expect day.on_offer() == ["60 of E1 in W1"]
}

test "rushed loaves that are cut become spares, and their fee stands" {
  var day = morning()
  expect day.call("03:00", [("C1", 100)]) == ["Cy rushes 100 for 85.00"]
  expect day.call("03:10", [("C1", 0)]) == ["Cy pays 18.50"]
  expect day.on_offer() == ["100 of C1 in rush-1 until 03:45"]
  expect day.call("03:30", [("D1", 120)])
    == ["Cy gets 18.50 for 100 of rush-1 to D1", "Di rushes 20 for 85.00"]
  expect day.plan.batches[1..] == [
    batch("rush-1", minute_of("03:00"), [("D1", 100)]),
    batch("rush-2", minute_of("03:30"), [("D1", 20)]),
  ]
}

test "an order that's past due can't be changed, but is still credited for its spares" {
  var day = morning()
  day.order("A1").due = clock("06:00")
  expect day.call("05:30", [("A1", 0)]) == ["Ann pays 41.55"]
  expect day.call("11:00", [("D1", 40)]) == ["Ann gets 16.62 for 40 of W1 to D1"]
  expect day.call("11:01", [("A1", 10)]) fails Problem.past_due("A1")
}

test "of several problems, the date is reported first, then the names, the spares and the changes" {
  var day = after_a_cut("03:00", "35.45")
  day.plan.spares[0].lots[0].can_become = ["white medium"]
  day.order("E1").customer = "Di "
  totals = [("Z9", 1)]
  expect day.call("02:00", totals) fails Problem.backdated(clock("02:00"), clock("03:00"))
  expect day.call("04:00", totals) fails Problem.lookalike_customers("D1", "E1")

  day.order("E1").customer = "Ed"
  expect day.call("04:00", totals) fails Problem.unfit_spares("A1", "W1")

  day.plan.spares[0].lots[0].can_become = ["white medium", "white thick"]
  expect day.call("04:00", totals) fails Problem.unknown_order("Z9")
}

test "a spare of no loaves earns no credit, and leaves the plan with its batch" {
  var day = after_a_cut("03:00", "35.45")
  day.plan.spares[0].lots[0].loaves = 0
  expect day.call("04:00", [("D1", 10)]) == ["Di rushes 10 for 85.00"]
  expect not json.encode(day.plan).contains("spares")
  expect day.plan.batches.map(each => each.id) == ["rush-1"]
}

test "a zero-width space makes a second customer, who has to reach the minimum alone" {
  var day = morning()
  day.doughs[0].rush.min_loaves = 50
  day.order("E1").customer = "Di\u{200b}"
  expect day.call("03:00", [("D1", 30), ("E1", 20)]) == ["Di is 30 short", "Di\u{200b} is 20 short"]
}
