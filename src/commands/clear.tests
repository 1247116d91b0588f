// What `clear` prints with no budgets and no rounding up.
import server/scenarios { CommandResult, run_command }
import ../main { with_tool }
import ../samples { as_input, auction_of, bid }

test "clear prints winners, prices, empty positions and refused bids" with scenarios {
  expected = """
    news, position 1: ann pays 23 (bid 1 offered 90, floor 10)
    news, position 2: bo pays 10 (bid 3 offered 45, floor 10)
    news, bid 4: refused, unknown_advertiser
    sport, position 1: bo pays 40 (bid 2 offered 90, floor 40)
    games, position 1: ann pays 25 (bid 2 offered 25, floor 10)
    games, position 2: empty

    """
  with_tool(() => {
    expect run_command("clear examples") == CommandResult { stdout: expected }
  })
}

test "clear shows the floor that applies to each winner, and each reason for a refusal"
    with scenarios {
  bids = [
    bid(1, "cy", 30),
    bid(2, "cy", 99, deal: "gold"),
    bid(3, "bo", 90, deal: "gold"),
    bid(4, "ann", 99, deal: "tin"),
    bid(5, "ann", 99, quality: 99),
    bid(6, "ann", 99, category: "betting"),
    bid(7, "ann", 9),
  ]

  expected = """
    home, position 1: bo pays 40 (bid 3 offered 90, floor 40)
    home, position 2: cy pays 20 (bid 1 offered 30, floor 20)
    home, position 3: ann pays 7 (bid 7 offered 9, floor 7)
    home, bid 2: refused, not_invited
    home, bid 4: refused, unknown_deal
    home, bid 5: refused, low_quality
    home, bid 6: refused, blocked_category

    """
  with_tool(() => {
    expect run_command("clear", input: as_input([auction_of([50, 20, 7], bids)]))
      == CommandResult { stdout: expected }
  })
}

test "each auction stands alone, even if it has another's id" with scenarios {
  first = auction_of([10], [bid(1, "ann", 90), bid(2, "bo", 50)])
  second = auction_of([10], [bid(1, "ann", 30)])
  expected = """
    home, position 1: ann pays 50 (bid 1 offered 90, floor 10)
    home, position 1: ann pays 10 (bid 1 offered 30, floor 10)

    """
  with_tool(() => {
    expect run_command("clear", input: as_input([first, second]))
      == CommandResult { stdout: expected }
  })
}
