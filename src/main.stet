// The command line: reads the budget and the roll, and prints what was asked for.
import cli
import io
import system
import ./bills_csv
import ./budget { Budget }
import ./budget_file
import ./estimates { excess_estimates }
import ./ignored_columns { IgnoredColumns }
import ./layout
import ./mistake { Mistake }
import ./plan { Plan }
import ./report
import ./roll { Roll }
import ./roll_file
import ./what_if

// Finds the lowest printable property tax rates that fund a budget.
type Command =
  | rates(Inputs, Floor)  // print the rates, the surplus and each amendment's effect
  | bills(Inputs)         // print every bill and its installments, as CSV

data Inputs {
  budget: cli.File,  // a JSON file of funds, classes, districts, exemptions and amendments
  // a CSV file with the columns parcel, class, value, exemptions, and any districts or estimate
  parcels: cli.File,
  adopt: List<Text>,  // treat this amendment as passed
}

data Floor {
  add: List<Text>,  // show what adding to a fund's need would do, or with a minus sign, a cut
}

Command is cli.Cli
Floor is cli.Cli { add as "--add FUND=DOLLARS" }

Inputs is cli.Cli {
  budget as "BUDGET", parcels as "PARCELS", adopt as "--adopt AMENDMENT"
}

table Outcome | exit_code: u8 {
  funded      | 0
  short       | 1
  bad_input   | 2
  output_lost | 3
}

// Rates are only ever set on a roll that was assessed by the same budget.
claim before Plan.new(budget, roll) {
  roll.is_assessed_by(budget) and every parcel in roll.parcels { parcel.fits(budget) }
}

fn read_text(file: cli.File) -> Text {
  io.read_text(file.path()) catch e { fail Mistake { message: "{e.unquoted()}" } }
}

// All that's read from the files and the options.
type Loaded { budget: Budget, roll: Roll, ignored_columns: IgnoredColumns }

// `added` are the words of the --add options, which make one more amendment.
fn load(inputs: Inputs, added: [Text]) -> Loaded {
  budget_text = read_text(inputs.budget)
  var (proposed, ignored_columns) = budget_file.read_budget(budget_text) catch e {
    fail e.at(inputs.budget.text())
  }

  var budget = proposed.adopting(inputs.adopt) catch e { fail e.at("--adopt") }
  if not added.is_empty() {
    amendment = what_if.amendment_from(added, budget) catch e { fail e.at("--add") }
    budget.amendments.push(amendment)
  }

  roll_text = read_text(inputs.parcels)
  roll = roll_file.read_roll(roll_text, budget, edit ignored_columns) catch e {
    fail e.at(inputs.parcels.text())
  }

  Loaded { budget, roll, ignored_columns }
}

fn warn(lines: Str) {
  if not lines.is_empty() { io.print_error(lines.trim_end()) }
}

fn print_rates(inputs: Inputs, floor: Floor) -> Plan {
  Loaded { budget, roll, ignored_columns } = load(inputs, floor.add)
  plan = Plan.new(budget, roll)
  io.with_stdout(print => print(layout.hearing_report(budget, roll, plan)))
  warn(ignored_columns.warnings())
  plan
}

fn print_bills(inputs: Inputs) -> Plan {
  Loaded { budget, roll, ignored_columns } = load(inputs, added: [])
  plan = Plan.new(budget, roll)
  columns = layout.bill_columns(budget)
  io.with_stdout(print => bills_csv.write_bills(columns, budget, roll, plan, print))
  warn(ignored_columns.warnings() + report.shortfalls(plan) + excess_estimates(roll, plan))
  plan
}

fn run(command: Command) -> Outcome {
  // The outcome is that of the budget's own plan, and not of an amendment that's only proposed.
  claim if succeeds {
    Plan.new.calls.size == 1
      and any Plan.new(_, _) returned plan {
        result == if plan.is_short() { Outcome.short } else { :funded }
      }
  }

  plan = match command {
    :rates(inputs, floor) => print_rates(inputs, floor)
    :bills(inputs) => print_bills(inputs)
  }

  if plan.is_short() { :short } else { :funded }
}

fn stop(outcome: Outcome, message: Str) -> u8 {
  io.report(outcome.exit_code, "taxrate: {system.unquoted_line(message)}")
}

fn main() -> u8 {
  command = cli.read<Command>("taxrate") catch e { return cli.report(e) }
  outcome = run(command) catch e {
    return match e {
      Mistake(mistake) => stop(:bad_input, mistake.message)
      io.Error(error) => stop(:output_lost, "the output is incomplete: {error}")
    }
  }

  outcome.exit_code
}
