// Runs the real main on a simulated machine, and helps to write the files that it reads.
import server/scenarios { CommandResult, run_command }
import ./main

// The scene starts with two files, which are named budget and parcels.
pub fn in_town(budget: Str, parcels: Str, scene: fn()) {
  files: [(Str, [u8])] = [("budget", budget), ("parcels", parcels)]
  scenarios.run(main.main, autostart: false, files: files, scene)
}

// `command` may include options, as in "bills --adopt Snowplow".
pub fn run_on(command: Str, budget: Str, parcels: Str) -> CommandResult {
  var run = CommandResult {}
  in_town(budget, parcels, () => { run = run_command("{command} budget parcels") })
  run
}

pub fn refused(message: Str) -> CommandResult {
  CommandResult { exit_code: 2, stderr: "taxrate: {message}\n" }
}

// A roll's first line, with just the columns that every roll needs.
pub const header = "parcel,class,value,exemptions\n"

pub fn quoted(cell: Str) -> Text { "\"{cell.replace(`"`, `""`)}\"" }
