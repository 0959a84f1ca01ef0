// Helpers for the tests in commands/, which run the real main on a simulated machine.
import server/scenarios { CommandResult }
import ./samples { glider }

pub fn with_tool(scene: fn()) {
  scenarios.run(main, autostart: false, files: [("glider", "{glider}\n")], scene)
}

pub fn printed(lines: [Text]) -> CommandResult { CommandResult { stdout: lines.join("\n") + "\n" } }

pub fn refusal(message: Str) -> CommandResult {
  CommandResult { exit_code: 2, stderr: "torus: {message}\n" }
}

// A survey's two tables, from rows that have a space for each tab.
pub fn run_table(rows: [Text]) -> CommandResult {
  tabbed("rule seed preperiod period min max", rows)
}

pub fn tally_table(rows: [Text]) -> CommandResult {
  tabbed("rule outcome runs preperiod seed", rows)
}

fn tabbed(heading: Text, rows: [Text]) -> CommandResult {
  printed(([heading] + rows).map(line => line.replace(" ", "\t")))
}
