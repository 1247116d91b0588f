// What `probe` prints with no budgets.
import server/scenarios { CommandResult, run_command }
import ../main { with_tool }
import ../samples { as_input, auction_of, bid }

test "probe tries each old and new price" with scenarios {
  probes = """
    news, position 1: old price 81 is too_high (80 holds, 81 holds, 82 holds)
    news, position 2: old price 10 is exact (9 loses, 10 holds, 11 holds)
    news, position 1: new price 23 is exact (22 loses, 23 holds, 24 holds)
    news, position 2: new price 10 is exact (9 loses, 10 holds, 11 holds)
    sport, position 1: old price 71 is too_high (70 holds, 71 holds, 72 holds)
    sport, position 1: new price 40 is exact (39 loses, 40 holds, 41 holds)
    games, position 1: old price 50 is exact (49 loses, 50 holds, 51 holds)
    games, position 1: new price 25 is exact (24 loses, 25 holds, 26 holds)

    """
  totals = """
    prices  exact  too_high  too_low  erratic
    old         2         2        0        0
    new         4         0        0        0

    """
  with_tool(() => {
    expect run_command("probe examples") == CommandResult { stdout: probes + totals }
    expect run_command("probe --totals examples") == CommandResult { stdout: totals }
  })
}

test "probe shows an old price that's too low, and the amounts that are out of range"
    with scenarios {
  input = as_input([
    auction_of([10], [bid(1, "ann", 90, deal: "gold")], id: "a"),
    auction_of([0], [bid(1, "ann", 5)], id: "zero"),
    auction_of([1_000_000_000_000], [bid(1, "bo", 1_000_000_000_000)], id: "top"),
  ])
  expected = """
    a, position 1: old price 10 is too_low (9 loses, 10 loses, 11 loses)
    a, position 1: new price 40 is exact (39 loses, 40 holds, 41 holds)
    zero, position 1: old price 0 is exact (-1 out_of_range, 0 holds, 1 holds)
    zero, position 1: new price 0 is exact (-1 out_of_range, 0 holds, 1 holds)
    top, position 1: old price 1000000000000 is exact (999999999999 loses, 1000000000000 holds, 1000000000001 out_of_range)
    top, position 1: new price 1000000000000 is exact (999999999999 loses, 1000000000000 holds, 1000000000001 out_of_range)
    prices  exact  too_high  too_low  erratic
    old         2         0        1        0
    new         3         0        0        0

    """
  with_tool(() => {
    expect run_command("probe", input: input) == CommandResult { stdout: expected }
  })
}
