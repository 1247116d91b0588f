// `clear` and `compare` with `--round-to`. model.tests tries them on drawn auctions.
import server/scenarios { CommandResult, run_command }
import ../auction { Auction, Deal, Position }
import ../main { advertiser_rows, run_budgeted, with_tool }
import ../samples { as_input, auction_of, bid, budget_line }

// With `--round-to 10`, these have a price of 0, one that's set by a deal and one by a quality.
fn uneven_prices() -> Text {
  advertisers: List<Text> = ["ann", "bo", "cy"]
  news = Auction {
    id: "news",
    positions: [10, 10, 0, 5].map(floor => Position { floor }),
    advertisers,
    bids: [bid(1, "ann", 95), bid(2, "bo", 63), bid(3, "cy", 39)],
  }

  sport = Auction {
    id: "sport",
    positions: [Position { floor: 30 }],
    advertisers,
    deals: [Deal { id: "gold", priority: 1, floor: 42, advertisers: ["bo"] }],
    bids: [bid(1, "ann", 200), bid(2, "bo", 88, deal: "gold")],
  }

  games = auction_of([10], [bid(1, "ann", 90, 1500), bid(2, "bo", 70)], id: "games")
  as_input([news, sport, games])
}

// With a budget of 98, ann can afford b after paying 41 for a, but not after paying 50.
fn rounding_up_costs_a_win() -> Text {
  as_input([
    auction_of([10], [bid(1, "ann", 100), bid(2, "bo", 41)], id: "a"),
    auction_of([10], [bid(1, "ann", 100), bid(2, "bo", 55)], id: "b"),
    auction_of([10], [bid(1, "ann", 100), bid(2, "bo", 13)], id: "c"),
  ])
}

test "clear rounds each price up, and the statement counts that" with scenarios {
  sales = """
    news, position 1: ann pays 70 (bid 1 offered 95, floor 10)
    news, position 2: bo pays 40 (bid 2 offered 63, floor 10)
    news, position 3: cy pays 0 (bid 3 offered 39, floor 0)
    news, position 4: empty
    sport, position 1: bo pays 50 (bid 2 offered 88, floor 42)
    games, position 1: ann pays 50 (bid 1 offered 90, floor 10)

    """
  statement = """
    advertiser  budget  wins  spent  left
    ann              -     2    125     -
    bo               -     2    100     -
    cy               -     1      0     -
    3 auctions: revenue 225

    """
  with_tool(() => {
    expect run_command("clear --round-to 10", input: uneven_prices())
      == CommandResult { stdout: sales }
    expect run_command("clear --round-to 25 --totals", input: uneven_prices())
      == CommandResult { stdout: statement }
  })
}

test "the rounded price comes off the budget" with scenarios {
  expected = """
    a, position 1: ann pays 50 (bid 1 offered 100, cut to 98, floor 10)
    b, position 1: bo pays 50 (bid 2 offered 55, floor 10)
    c, position 1: ann pays 20 (bid 1 offered 100, cut to 48, floor 10)
    advertiser  budget  wins  spent  left
    ann             98     2     70    28
    bo               -     1     50     -
    3 auctions: revenue 120

    """
  with_tool(() => {
    expect run_budgeted("clear --round-to 10", budget_line("ann", 98), rounding_up_costs_a_win())
      == CommandResult { stdout: expected }
  })
}

test "rounding never takes a price above the bid, or above what's left" with scenarios {
  // The next multiple of 10 is above bo's bid in a, and above a budget of 47 for ann in b.
  input = as_input([
    auction_of([41], [bid(1, "bo", 45)], id: "a"),
    auction_of([41], [bid(1, "ann", 100)], id: "b"),
    auction_of([0], [bid(1, "ann", 100)], id: "c"),
  ])

  expected = """
    a, position 1: bo pays 45 (bid 1 offered 45, floor 41)
    b, position 1: ann pays 47 (bid 1 offered 100, cut to 47, floor 41)
    c, position 1: empty
    c, bid 1: refused, no_budget
    advertiser  budget  wins  spent  left
    ann             47     1     47     0
    bo               -     1     45     -
    3 auctions: revenue 92

    """
  with_tool(() => {
    expect run_budgeted("clear --round-to 10", budget_line("ann", 47), input)
      == CommandResult { stdout: expected }
  })
}

test "a price that stops short of its multiple can spend a whole budget" with scenarios {
  input = as_input([
    auction_of([31], [bid(1, "bo", 38)], id: "a"),
    auction_of([61], [bid(1, "ann", 100)], id: "b"),
    auction_of([0], [bid(1, "ann", 100)], id: "c"),
  ])
  expected = """
    a, position 1: bo pays 38 (bid 1 offered 38, floor 31)
    b, position 1: ann pays 64 (bid 1 offered 100, cut to 64, floor 61)
    c, position 1: empty
    c, bid 1: refused, no_budget
    advertiser  budget  wins  spent  left
    ann             64     1     64     0
    bo               -     1     38     -
    3 auctions: revenue 102

    """
  with_tool(() => {
    expect run_budgeted("clear --round-to 10", budget_line("ann", 64), input)
      == CommandResult { stdout: expected }
  })
}

test "compare puts rounding up down to billing" with scenarios {
  expected = """
    news, position 1: ties -1 (bid 1 at 64 -> bid 1 at 63)
    news, position 1: billing +7 (bid 1 at 63 -> bid 1 at 70)
    news, position 2: ties -1 (bid 2 at 40 -> bid 2 at 39)
    news, position 2: billing +1 (bid 2 at 39 -> bid 2 at 40)
    sport, position 1: deal_priority -46 (bid 2 at 88 -> bid 2 at 42)
    sport, position 1: billing +8 (bid 2 at 42 -> bid 2 at 50)
    games, position 1: billing +3 (bid 1 at 47 -> bid 1 at 50)
    cause          changes  gained  lost  net
    floors               0       0     0    0
    deal_priority        1       0    46  -46
    own_bids             0       0     0    0
    rounding             0       0     0    0
    ties                 2       0     2   -2
    billing              4      19     0  +19
    unexplained          0       0     0    0
    3 auctions: old revenue 239, new revenue 210, change -29

    """
  with_tool(() => {
    expect run_command("compare --round-to 10", input: uneven_prices())
      == CommandResult { stdout: expected }
  })
}

test "what rounded prices do to later auctions falls under budgets" with scenarios {
  expected = """
    a, position 1: ties -1 (bid 1 at 42 -> bid 1 at 41)
    a, position 1: billing +9 (bid 1 at 41 -> bid 1 at 50)
    b, position 1: ties -1 (bid 1 at 56 -> bid 1 at 55)
    b, position 1: budgets -6 (bid 1 at 55 -> bid 2 at 49)
    b, position 1: billing +1 (bid 2 at 49 -> bid 2 at 50)
    c, position 1: budgets +3 (bid 2 at 10 -> bid 1 at 13)
    c, position 1: billing +7 (bid 1 at 13 -> bid 1 at 20)
    cause          changes  gained  lost  net
    floors               0       0     0    0
    deal_priority        0       0     0    0
    own_bids             0       0     0    0
    rounding             0       0     0    0
    ties                 2       0     2   -2
    budgets              2       3     6   -3
    billing              3      17     0  +17
    unexplained          0       0     0    0
    advertiser  budget  old  new  change
    ann             98   98   70     -28
    bo               -   10   50     +40
    3 auctions: old revenue 108, new revenue 120, change +12

    """
  with_tool(() => {
    expect run_budgeted("compare --round-to 10", budget_line("ann", 98), rounding_up_costs_a_win())
      == CommandResult { stdout: expected }
  })
}

test "billing has its row even if it changes nothing" with scenarios {
  expected = """
    cause          changes  gained  lost  net
    floors               0       0     0    0
    deal_priority        1       0    46  -46
    own_bids             0       0     0    0
    rounding             0       0     0    0
    ties                 2       0     2   -2
    billing              0       0     0    0
    unexplained          0       0     0    0
    3 auctions: old revenue 239, new revenue 191, change -48

    """
  with_tool(() => {
    expect run_command("compare --round-to 1 --totals", input: uneven_prices())
      == CommandResult { stdout: expected }
  })
}

test "compare stops a rounded price at the bid as the new account cuts it" with scenarios {
  // After a, ann has 49 left in the old account and 45 in the new.
  input = as_input([
    auction_of([41], [bid(1, "ann", 45)], id: "a"),
    auction_of([41], [bid(1, "ann", 100)], id: "b"),
  ])
  changes = """
    a, position 1: billing +4 (bid 1 at 41 -> bid 1 at 45)
    b, position 1: billing +4 (bid 1 at 41 -> bid 1 at 45)

    """
  with_tool(() => {
    outcome = run_budgeted("compare --round-to 10", budget_line("ann", 90), input)
    expect outcome.exit_code == 0 and outcome.stdout.starts_with(changes + "cause ")
    expect advertiser_rows(outcome.stdout) == ["ann 90 82 90 +8"]
  })
}
