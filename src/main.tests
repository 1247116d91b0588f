// Runs the real main, with the real Go module, on a simulated machine. The tests that use these
// helpers are in commands/, with a file for each subject.
import server/scenarios { CommandResult, run_command, write_file }

pub const examples: [u8] = embed "../examples/auctions.jsonl"

pub fn with_tool(scene: fn()) {
  scenarios.run(main, autostart: false, files: [("examples", examples.utf8_lossy())], scene)
}

pub fn run_budgeted(command: Str, budgets: Str, input: Str) -> CommandResult {
  write_file("budgets.jsonl", budgets)
  run_command("{command} --budgets budgets.jsonl", input: input)
}

// Returns the rows of the table of advertisers, with one space between cells.
pub fn advertiser_rows(output: Str) -> List<Text> {
  lines = output.lines()
  heading = lines.find_where(line => line.starts_with("advertiser")) else panic("it has a table")
  lines[heading + 1..lines.size - 1].map(line => line.words().list().join(" "))
}
