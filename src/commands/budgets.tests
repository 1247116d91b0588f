// The commands with `--budgets`, and the statement. model.tests tries them on drawn auctions.
import server/scenarios { CommandResult, run_command }
import ../auction { Auction, Deal, Position }
import ../main { run_budgeted, with_tool }
import ../old_module { OldModule }
import ../samples { as_input, auction_of, bid, budget_line }

// With a budget of 100, ann wins a, is outbid in b, spends the rest in c and takes no part in d.
pub fn ann_runs_out() -> Text {
  bids = [bid(1, "ann", 100), bid(2, "bo", 60)]
  as_input([
    auction_of([10], bids, id: "a"),
    auction_of([10], bids, id: "b"),
    auction_of([10], [bid(1, "bo", 40), bid(2, "ann", 100)], id: "c"),
    auction_of([10], bids, id: "d"),
  ])
}

// The old prices use up more of ann's budget in the first of these than the new ones do.
pub fn old_prices_spend_faster() -> Text {
  as_input([
    auction_of([10], [bid(1, "ann", 100), bid(2, "ann", 80), bid(3, "bo", 30)], id: "a"),
    auction_of([10], [bid(1, "ann", 100), bid(2, "bo", 50)], id: "b"),
    auction_of([15], [bid(1, "ann", 100)], id: "c"),
  ])
}

test "clear cuts bids to what's left, until a budget is spent" with scenarios {
  sales = """
    a, position 1: ann pays 60 (bid 1 offered 100, floor 10)
    b, position 1: bo pays 41 (bid 2 offered 60, floor 10)
    c, position 1: ann pays 40 (bid 2 offered 100, cut to 40, floor 10)
    d, position 1: bo pays 10 (bid 2 offered 60, floor 10)
    d, bid 1: refused, no_budget

    """
  statement = """
    advertiser  budget  wins  spent  left
    ann            100     2    100     0
    bo               -     2     51     -
    4 auctions: revenue 151

    """
  with_tool(() => {
    expect run_budgeted("clear", budget_line("ann", 100), ann_runs_out())
      == CommandResult { stdout: sales + statement }
    expect run_budgeted("clear --totals", budget_line("ann", 100), ann_runs_out())
      == CommandResult { stdout: statement }
  })
}

test "the cut amount counts for floors, deals and scores, and screening's reason comes first"
    with scenarios {
  budgets =
    budget_line("di", 0) + budget_line("bo", 30) + budget_line("Zed", 500) + budget_line("ann", 40)
  first = Auction {
    id: "a",
    positions: [Position { floor: 20 }, Position { floor: 5 }],
    advertisers: ["ann", "bo", "cy", "di"],
    deals: [Deal { id: "gold", priority: 1, floor: 50, advertisers: ["ann"] }],
    blocked_categories: ["x"],
    bids: [
      bid(1, "ann", 90, deal: "gold"),
      bid(2, "bo", 80, 2000),
      bid(3, "di", 70),
      bid(4, "cy", 45),
      bid(5, "di", 70, category: "x"),
      bid(6, "ann", 90),
    ],
  }

  second = Auction {
    id: "b",
    positions: [Position { floor: 20 }, Position { floor: 0 }],
    advertisers: first.advertisers,
    bids: [bid(1, "bo", 80, 2000), bid(2, "ann", 90), bid(3, "di", 70)],
  }

  expected = """
    a, position 1: bo pays 23 (bid 2 offered 80, cut to 30, floor 20)
    a, position 2: cy pays 41 (bid 4 offered 45, floor 5)
    a, bid 3: refused, no_budget
    a, bid 5: refused, blocked_category
    b, position 1: ann pays 20 (bid 2 offered 90, cut to 40, floor 20)
    b, position 2: bo pays 0 (bid 1 offered 80, cut to 7, floor 0)
    b, bid 3: refused, no_budget
    advertiser  budget  wins  spent  left
    Zed            500     0      0   500
    ann             40     1     20    20
    bo              30     2     23     7
    cy               -     1     41     -
    di               0     0      0     0
    2 auctions: revenue 84

    """
  with_tool(() => {
    expect run_budgeted("clear", budgets, as_input([first, second]))
      == CommandResult { stdout: expected }
  })
}

test "clear --totals prints the statement alone" with scenarios {
  expected = """
    advertiser  budget  wins  spent  left
    ann              -     4    220     -
    4 auctions: revenue 220

    """
  with_tool(() => {
    expect run_command("clear --totals", input: ann_runs_out())
      == CommandResult { stdout: expected }
    expect run_command("clear --totals", input: "").stdout
      == "advertiser  budget  wins  spent  left\n0 auctions: revenue 0\n"
  })
}

test "a statement sorts names by code point, and counts their widths in characters" with scenarios {
  names: List<Text> = [
    "😀",
    "\u{ff5e}",
    "日本語の広告",
    "e\u{301}",
    "a b",
    "a\nb",
    "Zoë Müller-Groß",
  ]
  var auction = Auction { id: "a", positions: [], advertisers: names, bids: [] }
  for at, name in names {
    auction.positions.push(Position { floor: 100_000 })
    auction.bids.push(bid(at, name, 100_000))
  }

  expected = """
    advertiser       budget  wins   spent  left
    Zoë Müller-Groß       -     1  100000     -
    a\u{fffd}b                   -     1  100000     -
    a b                   -     1  100000     -
    e\u{301}                    -     1  100000     -
    日本語の広告                -     1  100000     -
    \u{ff5e}                     -     1  100000     -
    😀                     -     1  100000     -
    1 auction: revenue 700000

    """
  with_tool(() => {
    expect run_command("clear --totals", input: as_input([auction])).stdout == expected
  })
}

test "an advertiser with too little left for any floor simply loses" with scenarios {
  command = each("clear", "clear --round-to 10")
  input = as_input([auction_of([10], [bid(1, "ann", 100), bid(2, "bo", 60)], id: "a")])
  with_tool(() => {
    expect run_budgeted(command, budget_line("ann", 9), input).stdout
      .starts_with("a, position 1: bo pays 10 (bid 2 offered 60, floor 10)\nadvertiser ")
  })
}

test "through a rival's budget, a losing bid can move a price in a later auction" with scenarios {
  // Ann's losing 55 leaves bo too little for the next top floor, so he competes for her position.
  one = auction_of([1], [bid(1, "bo", 100), bid(2, "ann", 55)], id: "one")
  two = auction_of([60, 1], [bid(1, "bo", 100), bid(2, "ann", 50)], id: "two")
  input = as_input([Auction { ..one, advertisers: ["bo", "ann"] }, two])

  // Names match exactly, so ann has no limit.
  budgets = budget_line("bo", 100) + budget_line("Ann", 0)
  expected = """
    one, position 1: bo pays 55 (bid 1 offered 100, floor 1)
    two, position 1: empty
    two, position 2: ann pays 45 (bid 2 offered 50, floor 1)
    advertiser  budget  wins  spent  left
    Ann              0     0      0     0
    ann              -     1     45     -
    bo             100     1     55    45
    2 auctions: revenue 100

    """
  with_tool(() => {
    expect run_budgeted("clear", budgets, input) == CommandResult { stdout: expected }
  })
}

test "compare keeps two accounts, and shows what their difference causes" with scenarios {
  changes = """
    a, position 1: own_bids -50 (bid 1 at 81 -> bid 1 at 31)
    a, position 1: ties -1 (bid 1 at 31 -> bid 1 at 30)
    b, position 1: budgets +30 (bid 2 at 20 -> bid 1 at 50)

    """
  totals = """
    cause          changes  gained  lost  net
    floors               0       0     0    0
    deal_priority        0       0     0    0
    own_bids             1       0    50  -50
    rounding             0       0     0    0
    ties                 1       0     1   -1
    budgets              1      30     0  +30
    unexplained          0       0     0    0
    advertiser  budget  old  new  change
    ann            100   96   95      -1
    bo               -   20    0     -20
    3 auctions: old revenue 116, new revenue 95, change -21

    """
  with_tool(() => {
    expect run_budgeted("compare", budget_line("ann", 100), old_prices_spend_faster())
      == CommandResult { stdout: changes + totals }
    expect run_budgeted("compare --totals", budget_line("ann", 100), old_prices_spend_faster())
      == CommandResult { stdout: totals }
  })
}

test "an empty budgets file still gives the row for budgets and the table of spending"
    with scenarios {
  expected = """
    cause          changes  gained  lost  net
    floors               0       0     0    0
    deal_priority        0       0     0    0
    own_bids             0       0     0    0
    rounding             0       0     0    0
    ties                 1       0     1   -1
    budgets              0       0     0    0
    unexplained          0       0     0    0
    advertiser  budget  old  new  change
    ann              -   61   60      -1
    1 auction: old revenue 61, new revenue 60, change -1

    """
  input = as_input([auction_of([10], [bid(1, "ann", 100), bid(2, "bo", 60)], id: "a")])
  with_tool(() => {
    expect run_budgeted("compare --totals", "", input) == CommandResult { stdout: expected }
    expect run_budgeted("compare --totals", "", input + "nonsense").stdout == ""
  })
}

test "probe cuts each side by its own account" with scenarios {
  expected = """
    a, position 1: old price 81 is too_high (80 holds, 81 holds, 82 holds)
    a, position 1: new price 30 is exact (29 loses, 30 holds, 31 holds)
    b, position 1: old price 20 is exact (19 loses, 20 holds, 21 holds)
    b, position 1: new price 50 is exact (49 loses, 50 holds, 51 holds)
    c, position 1: old price 15 is exact (14 loses, 15 holds, 16 holds)
    c, position 1: new price 15 is exact (14 loses, 15 holds, 16 holds)
    prices  exact  too_high  too_low  erratic
    old         2         1        0        0
    new         3         0        0        0

    """
  with_tool(() => {
    expect run_budgeted("probe", budget_line("ann", 100), old_prices_spend_faster())
      == CommandResult { stdout: expected }
  })
}

test "a probe tries one unit more than is left, and a spent advertiser takes no part in it"
    with scenarios {
  // The tie in a goes to bo under the old rules. Under the new, it goes to ann, who spends all 40.
  input = as_input([
    auction_of([0], [bid(1, "bo", 40), bid(2, "ann", 100)], id: "a"),
    auction_of([0], [bid(1, "ann", 100), bid(2, "bo", 60)], id: "b"),
  ])
  expected = """
    a, position 1: old price 40 is exact (39 loses, 40 holds, 41 holds)
    a, position 1: new price 40 is exact (39 loses, 40 holds, 41 holds)
    b, position 1: old price 41 is exact (40 loses, 41 holds, 42 holds)
    b, position 1: new price 0 is exact (-1 out_of_range, 0 holds, 1 holds)

    """
  with_tool(() => {
    expect run_budgeted("probe", budget_line("ann", 40), input).stdout.starts_with(expected)
    expect OldModule.screen.calls.any(call => call.args.auction.bids.has(bid(2, "ann", 41)))
  })
}
