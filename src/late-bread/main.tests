// These tests run the real main on a simulated machine, with the files in examples/.
import server/scenarios { CommandResult, run_command, write_file }
import ../mornings { morning_with_bo }

const doughs_json: Str = embed "../../examples/doughs.json"
const plan_json: Str = embed "../../examples/plan.json"
const changes_json: Str = embed "../../examples/changes.json"
const expected_report: Str = embed "../../examples/report.txt"

fn with_examples(scene: fn()) {
  files = [("doughs", doughs_json), ("plan", plan_json), ("changes", changes_json)]
  scenarios.run(main, autostart: false, files: files.map(x => (x.0, x.1.bytes)), scene)
}

fn refusal(message: Str) -> CommandResult {
  CommandResult { exit_code: 1, stderr: "late-bread: {message}\n" }
}

test "the example's report" with scenarios {
  with_examples(() => {
    expect run_command("doughs plan changes") == CommandResult { stdout: expected_report }
  })
}

test "input that's malformed or contradicts itself exits with 1" with scenarios {
  with_examples(() => {
    write_file("unknown", changes_json.replace("F-101", "F-999"))
    expect run_command("doughs plan unknown") == refusal(`there's no order "F-999"`)

    write_file("negative", changes_json.replace("500", "-500"))
    expect run_command("doughs plan negative")
      == refusal(`negative: "orders[0].loaves": must be at least 0`)

    write_file("short", plan_json.replace("900", "800"))
    expect run_command("doughs short changes")
      == refusal(`order "F-101" is for 1500, but its batches make 1400`)

    write_file("misspelled", doughs_json.replace(`"next"`, `"nxet"`))
    expect run_command("misspelled plan changes") == refusal(
      `misspelled: "[0].first_stage": line 4: nxet isn't allowed here. Did you mean next?`
    )

    // Nothing else is wrong with this one.
    write_file("extra", changes_json.replace(`"at"`, `"by": "Ann", "at"`))
    expect run_command("doughs plan extra").exit_code == 1

    write_file("no_batch", doughs_json.replace("600", "0"))
    expect run_command("no_batch plan changes")
      == refusal(`no_batch: "[0].rush.batch_size": must be at least 1`)
  })
}

test "a missing file or operand exits with 2" with scenarios {
  with_examples(() => {
    expect run_command("doughs plan x")
      == CommandResult { exit_code: 2, stderr: "late-bread: \"x\": no such file or folder\n" }
    expect run_command("doughs plan").exit_code == 2
  })
}

test "the whole revision can be printed as JSON" with scenarios {
  with_examples(() => {
    printed = json.parse(run_command("doughs plan changes --print json").stdout)
    cut = printed.at("cancellations").item(0)
    expect cut.at("charge").json() == "53.17" and cut.at("loaves").at("wasted").int() == 150
    expect cut.at("accounts").item(0).at("redirections").item(0).at("order").text() == "C-201"
    expect printed.at("increases").item(2).at("short").int() == 20
    expect printed.at("rushes").item(0).at("charges").item(0).at("charge").json() == "85.00"
    expect printed.at("loaves").at("never_started").int() == 0
    expect printed.at("plan").at("orders").item(0).at("loaves").int() == 500
  })
}

test "the same changes aren't charged again against the revised plan" with scenarios {
  with_examples(() => {
    revised = run_command("doughs plan changes --print plan").stdout
    write_file("revised", revised)
    expect run_command("doughs revised changes --print plan").stdout == revised
    expect not run_command("doughs revised changes").stdout.contains("charge")
  })
}

test "the example's spares are taken by a second set, and lapse before a third" with scenarios {
  with_examples(() => {
    write_file("revised", run_command("doughs plan changes --print plan").stdout)
    write_file("second", `{"at":"2027-01-07T23:30:00Z","orders":[{"order":"C-201","loaves":650}]}`)
    second = compact(run_command("doughs revised second --print json").stdout)
    expect second.contains(`"customer":"Freshway","loaves":100,"credit":35.45,`)
    expect second.contains(`"Cornerstore","extra":100,"redirected":100,"rushed":0,"short":0}`)
    expect second.contains(`{"carried":150,"new":0,"taken":100,"lapsed":0,"on_offer":50}`)

    write_file("revised", run_command("doughs revised second --print plan").stdout)
    write_file("third", `{"at":"2027-01-08T00:35:00Z","orders":[{"order":"C-201","loaves":700}]}`)
    third = compact(run_command("doughs revised third --print json").stdout)
    expect third.contains(`"Cornerstore","extra":50,"redirected":0,"rushed":0,"short":50}`)
    expect third.contains(`{"carried":50,"new":0,"taken":0,"lapsed":50,"on_offer":0}`)
  })
}

// Ann's and Bo's loaves are mixed at 01:00, and bagged from 05:05.
fn first_plan() -> Text { json.pretty(json.encode(morning_with_bo().plan)) }

const white_to_bloomers = `{ "order": "A1", "loaves": 0 }, { "order": "C1", "loaves": 100 }`

// Runs the command on a plan, with changes at this time of 2027-01-07.
fn change(plan: Str, time: Str, totals: Str, print: Str = "plan") -> CommandResult {
  write_file("current", plan)
  write_file("asked", "\{ \"at\": \"2027-01-07T{time}\", \"orders\": [{totals}] }")
  run_command("doughs current asked --print {print}")
}

fn revised_at_six() -> Text {
  change(first_plan(), "06:00:00Z", `{ "order": "B1", "loaves": 50 }`).stdout
}

fn backdated(at: Str, revised_at: Str) -> CommandResult {
  refusal(
    "the changes are dated 2027-01-07T{at}Z, before the plan was revised at 2027-01-07T{revised_at}Z"
  )
}

test "a revised plan ends with the time of its changes" with scenarios {
  with_examples(() => {
    expect revised_at_six().ends_with("  \"revised_at\": \"2027-01-07T06:00:00.000Z\"\n}\n")

    printed = change(first_plan(), "06:00:00Z", `{ "order": "B1", "loaves": 50 }`, "json").stdout
    expect json.parse(printed).at("cancellations").item(0).at("charge").json() == "20.77"
  })
}

test "changes that are dated before the plan's last revision are refused" with scenarios {
  with_examples(() => {
    time = each("01:30:00.000", "05:59:59.000")
    expect change(revised_at_six(), "{time}Z", white_to_bloomers) == backdated(time, "06:00:00.000")
  })
}

test "changes at the same moment are accepted, in any time zone" with scenarios {
  with_examples(() => {
    printed =
      json.parse(change(revised_at_six(), "07:00:00+01:00", white_to_bloomers, "json").stdout)
    cut = printed.at("cancellations").item(0)
    expect cut.at("loaves").at("wasted").int() == 100 and cut.at("charge").json() == "41.55"

    rush = printed.at("rushes").item(0).at("charges").item(0)
    expect rush.at("customer").text() == "Cy" and rush.at("charge").json() == "85.00"
  })
}

test "an empty set of changes charges nothing, and moves the plan's time on" with scenarios {
  with_examples(() => {
    at_six = revised_at_six()
    expect not change(at_six, "08:00:00Z", "", "report").stdout.contains("charge")

    time = each("08:00:00.000", "07:00:00.000001")
    later = change(at_six, "{time}Z", "").stdout
    expect later == at_six.replace("06:00:00.000", time)
    expect change(later, "07:00:00Z", "") == backdated("07:00:00.000", time)
  })
}

// Ann's 100 loaves are baked, and on offer until 05:05.
fn cut_at_three() -> Text {
  change(first_plan(), "03:00:00Z", `{ "order": "A1", "loaves": 0 }`).stdout
}

const sixty_more = `{ "order": "B1", "loaves": 160 }`

fn compact(text: Str) -> Text { json.parse(text).root().json() }

test "a plan's spares come just before its time, and only while there are any" with scenarios {
  with_examples(() => {
    expect compact(cut_at_three()).ends_with(
      `"lines":[]},{"id":"W2","start":"2027-01-07T01:00:00.000Z",`
        + `"lines":[{"order":"B1","loaves":100}]}],`
        + `"spares":[{"order":"A1","lots":[{"batch":"W1","stage":"baked and cooled",`
        + `"spent_per_loaf":0.3545,"can_become":["white medium","white thick"],`
        + `"until":"2027-01-07T05:05:00.000Z","loaves":100}],"spent_on_lapsed":0.0000}],`
        + `"revised_at":"2027-01-07T03:00:00.000Z"}`
    )

    lapsed = change(cut_at_three(), "05:05:00Z", "").stdout
    expect lapsed.contains("W2") and not lapsed.contains("W1") and not lapsed.contains("spares")
  })
}

test "credits and the counts of spares are printed, in their places" with scenarios {
  with_examples(() => {
    printed = compact(change(cut_at_three(), "04:00:00Z", sixty_more, "json").stdout)
    expect printed.starts_with(
      `{"cancellations":[],"credits":[{"order":"A1","customer":"Ann","loaves":60,"credit":21.27,`
        + `"redirections":[{"batch":"W1","order":"B1","product":"white medium","loaves":60}]}],`
        + `"increases":`
    )
    expect printed.contains(
      `"never_started":0},"spare_loaves":{"carried":100,"new":0,"taken":60,"lapsed":0,`
        + `"on_offer":40},"plan":`
    )

    expect change(cut_at_three(), "04:00:00Z", sixty_more, "report").stdout.ends_with(
      "Planned loaves: 100 = 100 delivered + 0 redirected + 0 wasted + 0 never started\n"
        + "Spare loaves: 100 carried + 0 new = 60 taken + 0 lapsed + 40 on offer\n"
    )
  })
}

test "a plan whose spares don't belong to it exits with 1" with scenarios {
  with_examples(() => {
    plan = cut_at_three()
    expect change(plan.replace(`"id": "A1"`, `"id": "A3"`), "04:00:00Z", "")
      == refusal(`there's no order "A1"`)
    expect change(plan.replace(`"id": "W1"`, `"id": "W3"`), "04:00:00Z", "")
      == refusal(`there's no batch "W1"`)
    expect change(plan.replace("white thick", "dark rye"), "04:00:00Z", "")
      == refusal(`the spares of order "A1" don't fit the dough of batch "W1"`)
  })
}

test "a plan with a stray space in a customer's name exits with 1" with scenarios {
  with_examples(() => {
    expect change(first_plan().replace(`"Cy"`, `"Bo "`), "03:00:00Z", "") == refusal(
      `orders "C1" and "B1" have customers whose names differ only by white space at the start or end`
    )
  })
}

// Runs the command with this as the white dough's `min_loaves`, when Cy asks for some bloomers.
fn run_with_min_loaves(min_loaves: Str, loaves: Int, print: Str = "json") -> CommandResult {
  write_file("doughs", doughs_json.replace("85.00", "85.00, \"min_loaves\": {min_loaves}"))
  change(first_plan(), "03:00:00Z", "\{ \"order\": \"C1\", \"loaves\": {loaves} }", print)
}

test "a minimum that isn't a whole number from 0 up exits with 1" with scenarios {
  with_examples(() => {
    expect run_with_min_loaves("-1", 1)
      == refusal(`doughs: "[0].rush.min_loaves": must be at least 0`)

    refused = run_with_min_loaves(each("2.5", `"50"`, "null", "true", "[50]"), 1)
    expect refused.exit_code == 1 and refused.stdout.is_empty()
    expect refused.stderr.contains("[0].rush.min_loaves")
  })
}

fn first_terms(printed: CommandResult) -> Text {
  compact(json.parse(printed.stdout).at("rushes").item(0).at("terms").json())
}

test "a rush's terms repeat the minimum only if it was given" with scenarios {
  with_examples(() => {
    expect first_terms(run_command("doughs plan changes --print json"))
      == `{"batch_size":600,"fee":85.00}`

    given = each("0", "1", "50", "700")
    expect first_terms(run_with_min_loaves(given, 700))
      == "\{\"batch_size\":600,\"fee\":85.00,\"min_loaves\":{given}}"
  })
}

test "loaves under the minimum are reported like any other shortfall" with scenarios {
  with_examples(() => {
    expect run_with_min_loaves("50", 49, "report").stdout.starts_with(
      "Increases\n"
        + "order  customer  extra  redirected  rushed  short\n"
        + "C1     Cy           49           0       0     49\n"
        + "\nRevised orders\n"
    )
  })
}
