// What `probe` prints with no budgets.
import server/scenarios { CommandResult, run_command }
import ../main { with_tool }

test "probe tries each old and new price" with scenarios {
  probes = """
    news, position 1: old price 81 is too_high (80 holds, 81 holds, 82 holds)
    news, position 2: old price 10 is exact (9 loses, 10 holds, 11 holds)
    news, position 1: new price 23 is exact (22 loses, 23 holds, 24 holds)
    news, position 2: new price 10 is exact (9 loses, 10 holds, 11 holds)
    sport, position 1: old price 71 is too_high (70 holds, 71 holds, 72 holds)
    sport, position 1: new price 40 is exact (39 loses, 40 holds, 41 holds)
    games, position 1: old price 50 is exact (49 loses, 50 holds, 51 holds)
    games, position 1: new price 25 is exact (24 loses, 25 holds, 26 holds)

    """
  totals = """
    prices  exact  too_high  too_low  erratic
    old         2         2        0        0
    new         4         0        0        0

    """
  with_tool(() => {
    expect run_command("probe examples") == CommandResult { stdout: probes + totals }
    expect run_command("probe --totals examples") == CommandResult { stdout: totals }
  })
}
