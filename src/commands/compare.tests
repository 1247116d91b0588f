// What `compare` prints with no budgets and no rounding up.
import server/scenarios { CommandResult, run_command }
import ../main { with_tool }
import ../samples { as_input, auction_of, bid }

const example_totals = """
  cause          changes  gained  lost  net
  floors               0       0     0    0
  deal_priority        1       0    31  -31
  own_bids             1       0    57  -57
  rounding             1       0     1   -1
  ties                 1       0    25  -25
  unexplained          0       0     0    0
  3 auctions: old revenue 212, new revenue 98, change -114

  """

test "compare lists each change, and totals them by cause" with scenarios {
  changes = """
    news, position 1: own_bids -57 (bid 1 at 81 -> bid 1 at 24)
    news, position 1: rounding -1 (bid 1 at 24 -> bid 1 at 23)
    sport, position 1: deal_priority -31 (bid 2 at 71 -> bid 2 at 40)
    games, position 1: ties -25 (bid 1 at 50 -> bid 2 at 25)

    """
  with_tool(() => {
    expect run_command("compare examples") == CommandResult { stdout: changes + example_totals }
    expect run_command("compare --totals examples") == CommandResult { stdout: example_totals }
  })
}

test "a gain is shown with its sign" with scenarios {
  var auction = auction_of([3], [bid(1, "ann", 9, deal: "gold")], id: "a")
  auction.deals[0].floor = 8
  input = as_input([auction])
  with_tool(() => {
    lines = run_command("compare", input: input).stdout
    expect lines.starts_with("a, position 1: floors +5 (bid 1 at 3 -> bid 1 at 8)\n")
    expect lines.ends_with("1 auction: old revenue 3, new revenue 8, change +5\n")
  })
}

test "compare shows each change's position, and a cause's gains apart from its losses"
    with scenarios {
  bids = [bid(1, "ann", 90, deal: "gold"), bid(2, "bo", 90, deal: "silver")]
  expected = """
    home, position 1: deal_priority -50 (bid 1 at 90 -> bid 1 at 40)
    home, position 2: floors -5 (bid 2 at 10 -> bid 2 at 5)
    home, position 1: floors +30 (bid 1 at 10 -> bid 1 at 40)
    cause          changes  gained  lost  net
    floors               2      30     5  +25
    deal_priority        1       0    50  -50
    own_bids             0       0     0    0
    rounding             0       0     0    0
    ties                 0       0     0    0
    unexplained          0       0     0    0
    2 auctions: old revenue 110, new revenue 85, change -25

    """
  input = as_input([auction_of([10, 10], bids), auction_of([10], bids[..1])])
  with_tool(() => {
    expect run_command("compare", input: input) == CommandResult { stdout: expected }
  })
}

test "compare and probe leave out refused bids, and an unchanged auction still counts"
    with scenarios {
  bids = [
    bid(1, "ann", 90),
    bid(2, "bo", 9000, quality: 99),
    bid(3, "bo", 9000, category: "betting"),
    bid(4, "cy", 9000, deal: "gold"),
  ]

  probes = """
    home, position 1: old price 10 is exact (9 loses, 10 holds, 11 holds)
    home, position 1: new price 10 is exact (9 loses, 10 holds, 11 holds)

    """
  input = as_input([auction_of([10], bids)])
  with_tool(() => {
    expect run_command("compare", input: input).stdout
      .ends_with("\n1 auction: old revenue 10, new revenue 10, change 0\n")
    expect run_command("probe", input: input).stdout.starts_with(probes)
  })
}

test "each rule is named for its own changes, even one that moves no money" with scenarios {
  input = as_input([
    auction_of([10], [bid(1, "ann", 90, deal: "gold")], id: "a"),
    auction_of([10], [bid(1, "ann", 90, deal: "gold"), bid(2, "bo", 60)], id: "b"),
    auction_of([10], [bid(1, "ann", 90), bid(2, "ann", 80), bid(3, "bo", 20)], id: "c"),
    auction_of([10], [bid(1, "ann", 50), bid(2, "bo", 100, 504)], id: "d"),
    auction_of([10], [bid(1, "bo", 50), bid(2, "ann", 50)], id: "e"),
  ])
  expected = """
    a, position 1: floors +30 (bid 1 at 10 -> bid 1 at 40)
    b, position 1: deal_priority -21 (bid 1 at 61 -> bid 1 at 40)
    c, position 1: own_bids -60 (bid 1 at 81 -> bid 1 at 21)
    c, position 1: ties -1 (bid 1 at 21 -> bid 1 at 20)
    d, position 1: rounding +50 (bid 1 at 50 -> bid 2 at 100)
    e, position 1: ties 0 (bid 1 at 50 -> bid 2 at 50)
    cause          changes  gained  lost  net
    floors               1      30     0  +30
    deal_priority        1       0    21  -21
    own_bids             1       0    60  -60
    rounding             1      50     0  +50
    ties                 2       0     1   -1
    unexplained          0       0     0    0
    5 auctions: old revenue 252, new revenue 250, change -2

    """
  with_tool(() => {
    expect run_command("compare", input: input) == CommandResult { stdout: expected }
  })
}
