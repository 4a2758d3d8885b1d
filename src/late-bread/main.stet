// late-bread DOUGHS PLAN CHANGES [--print report|json|plan]
//
// Reads three JSON files, and prints what the library makes of them.
import cli
import io
import json { Json }
import late_bread { Changes, Dough, Plan }
import system
import ./report

// Prices late changes to bread orders.
data Options {
  doughs: cli.File,          // the tree of stages, with their times and costs
  plan: cli.File,            // the orders and their batches
  changes: cli.File,         // the orders' new totals
  output: Output = :report,  // tables, all of it as JSON, or just the revised plan as JSON
}

type Output = report | json | plan

Options is cli.Cli {
  doughs as "DOUGHS", plan as "PLAN", changes as "CHANGES", output as "--print"
}

type Failure = refused(Text) | unreadable(Text) | output_lost(Text)

// Unknown fields are refused, since a misspelled "next" would turn a stage into a product.
fn load<T: Json + Owned>(file: cli.File) -> T {
  contents = io.read(file.path()) catch e { fail Failure.unreadable("{e}") }
  json.decode_strict<T>(contents) catch e { fail Failure.refused("{file}: {e}") }
}

fn run(options: Options) {
  doughs = load<List<Dough>>(options.doughs)
  plan = load<Plan>(options.plan)
  changes = load<Changes>(options.changes)
  revision = late_bread.revise(doughs, plan, changes) catch e { fail Failure.refused("{e}") }
  text = match options.output {
    :report => report.report(revision)
    :json => json.pretty(json.encode(revision)) + "\n"
    :plan => json.pretty(json.encode(revision.plan)) + "\n"
  }

  io.write_stdout(text) catch e { fail Failure.output_lost("the output is incomplete: {e}") }
}

fn complain(exit_code: u8, message: Str) -> u8 {
  io.report(exit_code, "late-bread: {system.unquoted_line(message)}")
}

fn main() -> u8 {
  options = cli.read<Options>("late-bread") catch e { return cli.report(e) }
  run(options) catch failure {
    return match failure {
      :refused(message) => complain(1, message)
      :unreadable(message) => complain(2, message)
      :output_lost(message) => complain(3, message)
    }
  }

  0
}
