// What `generate` prints.
import server/scenarios { CommandResult, run_command }
import ../main { with_tool }

test "generate repeats its auctions for a seed, and clear reads them" with scenarios {
  with_tool(() => {
    batch = run_command("generate --count 5 --seed 7").stdout
    expect batch.lines().size == 5
    expect run_command("generate --count 9 --seed 7").stdout.starts_with(batch)
    expect run_command("generate --count 5 --seed 8").stdout != batch
    expect run_command("clear", input: batch).stdout.contains("auction-5, position 1: ")
    expect run_command("generate --count 0") == CommandResult {}
    expect run_command("generate --count -1").exit_code == 2
  })
}
