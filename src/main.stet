// The command line: reads the budget and the roll, and prints what was asked for.
import cli
import io
import system
import ./bills_csv
import ./budget_file
import ./mistake { Mistake }
import ./plan { Plan }
import ./report
import ./roll

// Finds the lowest printable property tax rates that fund a budget.
type Command =
  | rates(budget: cli.File, parcels: cli.File)  // print the rates and the surplus
  | bills(budget: cli.File, parcels: cli.File)  // print every bill and its installments, as CSV

Command is cli.Cli

table Outcome | exit_code: u8 {
  funded      | 0
  short       | 1
  bad_input   | 2
  output_lost | 3
}

fn read_text(file: cli.File) -> Text {
  io.read_text(file.path()) catch e { fail Mistake { message: "{e.unquoted()}" } }
}

fn run(command: Command) -> Outcome {
  (budget_name, roll_name) = match command {
    :rates(budget, parcels) | :bills(budget, parcels) => (budget, parcels)
  }

  budget_text = read_text(budget_name)
  budget = budget_file.read_budget(budget_text) catch e { fail e.at(budget_name.text()) }
  roll_text = read_text(roll_name)
  parcels = roll.read_roll(roll_text, budget) catch e { fail e.at(roll_name.text()) }
  plan = Plan.new(budget, parcels)
  match command {
    :rates(..) => io.with_stdout(print => print(report.hearing_report(budget, parcels, plan)))
    :bills(..) => {
      io.with_stdout(print => bills_csv.write_bills(budget, parcels, plan, print))
      if plan.is_short() { io.print_error(report.shortfalls(plan).trim_end()) }
    }
  }

  if plan.is_short() { :short } else { :funded }
}

fn stop(outcome: Outcome, message: Str) -> u8 {
  io.report(outcome.exit_code, "taxrate: {system.unquoted_line(message)}")
}

fn main() -> u8 {
  command = cli.read<Command>("taxrate") catch e { return cli.report(e) }
  outcome = run(command) catch e {
    return match e {
      Mistake(mistake) => stop(:bad_input, mistake.message)
      io.Error(error) => stop(:output_lost, "the output is incomplete: {error}")
    }
  }

  outcome.exit_code
}
