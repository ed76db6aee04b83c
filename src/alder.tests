// A town with one class and one fund, for tests that run the real main on a roll of their own.
import server/scenarios { CommandResult, run_command }
import ./main

// General needs $1,000.
pub const alder = """
  \{"town": "Alder", "rate_decimals": 2, "classes": [\{"name": "Home"}],
  "funds": [\{"name": "General", "needs": 1000}]}
  """

pub fn alder_with(keys: Str) -> Text { alder.replace(`"funds"`, "{keys}, \"funds\"") }

pub fn run_on(command: Str, budget: Str, parcels: Str) -> CommandResult {
  files: [(Str, [u8])] = [("budget", budget), ("parcels", parcels)]
  var run = CommandResult {}
  scenarios.run(main.main, autostart: false, files: files, () => {
    run = run_command("{command} budget parcels")
  })

  run
}

pub fn refused(message: Str) -> CommandResult {
  CommandResult { exit_code: 2, stderr: "taxrate: parcels: {message}\n" }
}
