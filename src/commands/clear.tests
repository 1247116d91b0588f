// What `clear` prints with no budgets and no rounding up.
import server/scenarios { CommandResult, run_command, write_file }
import ../auction { Auction, Deal }
import ../main { with_tool }
import ../samples { as_input, auction_of, bid }

test "clear prints winners, prices, empty positions and refused bids" with scenarios {
  expected = """
    news, position 1: ann pays 23 (bid 1 offered 90, floor 10)
    news, position 2: bo pays 10 (bid 3 offered 45, floor 10)
    news, bid 4: refused, unknown_advertiser
    sport, position 1: bo pays 40 (bid 2 offered 90, floor 40)
    games, position 1: ann pays 25 (bid 2 offered 25, floor 10)
    games, position 2: empty

    """
  with_tool(() => {
    expect run_command("clear examples") == CommandResult { stdout: expected }
  })
}

test "clear shows the floor that applies to each winner, and each reason for a refusal"
    with scenarios {
  bids = [
    bid(1, "cy", 30),
    bid(2, "cy", 99, deal: "gold"),
    bid(3, "bo", 90, deal: "gold"),
    bid(4, "ann", 99, deal: "tin"),
    bid(5, "ann", 99, quality: 99),
    bid(6, "ann", 99, category: "betting"),
    bid(7, "ann", 9),
  ]

  expected = """
    home, position 1: bo pays 40 (bid 3 offered 90, floor 40)
    home, position 2: cy pays 20 (bid 1 offered 30, floor 20)
    home, position 3: ann pays 7 (bid 7 offered 9, floor 7)
    home, bid 2: refused, not_invited
    home, bid 4: refused, unknown_deal
    home, bid 5: refused, low_quality
    home, bid 6: refused, blocked_category

    """
  with_tool(() => {
    expect run_command("clear", input: as_input([auction_of([50, 20, 7], bids)]))
      == CommandResult { stdout: expected }
  })
}

test "each auction stands alone, even if it has another's id" with scenarios {
  first = auction_of([10], [bid(1, "ann", 90), bid(2, "bo", 50)])
  second = auction_of([10], [bid(1, "ann", 30)])
  expected = """
    home, position 1: ann pays 50 (bid 1 offered 90, floor 10)
    home, position 1: ann pays 10 (bid 1 offered 30, floor 10)

    """
  with_tool(() => {
    expect run_command("clear", input: as_input([first, second]))
      == CommandResult { stdout: expected }
  })
}

test "a bid is refused for its first fault, and names and categories match exactly" with scenarios {
  bids = [
    bid(1, "zed", 900, quality: 100, deal: "tin", category: "betting"),
    bid(2, "bo", 900, quality: 100, deal: "tin", category: "betting"),
    bid(3, "bo", 900, quality: 499, deal: "tin"),
    bid(4, "bo", 900, deal: "tin"),
    bid(5, "bo", 900, deal: "gold"),
    bid(6, "Ann", 900),
    bid(7, "cy", 80, quality: 500, category: "Betting"),
    bid(8, "ann", 30),
  ]

  auction = Auction {
    ..auction_of([10], bids),
    deals: [Deal { id: "gold", priority: 1, floor: 20, advertisers: ["ann"] }],
    min_quality: 500,
  }

  expected = """
    home, position 1: cy pays 61 (bid 7 offered 80, floor 10)
    home, bid 1: refused, unknown_advertiser
    home, bid 2: refused, blocked_category
    home, bid 3: refused, low_quality
    home, bid 4: refused, unknown_deal
    home, bid 5: refused, not_invited
    home, bid 6: refused, unknown_advertiser

    """
  with_tool(() => {
    write_file("day.jsonl", as_input([auction]))
    expect run_command("clear day.jsonl") == CommandResult { stdout: expected }
  })
}

test "ties follow the declared order and then the lower id, however the bids arrive"
    with scenarios {
  bids = [bid(5, "ann", 50), bid(9, "bo", 50), bid(3, "bo", 25, 2000), bid(7, "cy", 20)]
  first = Auction { ..auction_of([10, 10], bids, id: "tie"), advertisers: ["bo", "ann", "cy"] }
  second = Auction { ..first, bids: bids.reversed() }
  input = "\n{as_input([first]).trim_end()}\r\n \n{as_input([second]).trim_end()}"
  expected = """
    tie, position 1: bo pays 25 (bid 3 offered 25, floor 10)
    tie, position 2: ann pays 20 (bid 5 offered 50, floor 10)
    tie, position 1: bo pays 25 (bid 3 offered 25, floor 10)
    tie, position 2: ann pays 20 (bid 5 offered 50, floor 10)

    """
  with_tool(() => {
    expect run_command("clear -", input: input) == CommandResult { stdout: expected }
  })
}

test "a deal's floor counts alone, a best bid is priced alone, and the largest bids are exact"
    with scenarios {
  var free = auction_of([100], [bid(1, "ann", 900), bid(2, "bo", 500, deal: "gold")], id: "free")
  free.deals[0].floor = 0
  var under = auction_of([10], [bid(1, "bo", 70, deal: "gold")], id: "under")
  under.deals[0].floor = 80

  // Ann's first bid would have held the position for 38.
  alone = [bid(1, "ann", 40, 1200), bid(2, "ann", 100, 500), bid(3, "bo", 45)]
  top = [bid(1, "ann", 999_999_999_999, 1_000_000), bid(2, "bo", 1_000_000_000_000, 1_000_000)]
  input =
    as_input([free, under, auction_of([1], alone, id: "alone"), auction_of([0], top, id: "top")])
  expected = """
    free, position 1: bo pays 0 (bid 2 offered 500, floor 0)
    under, position 1: empty
    alone, position 1: ann pays 90 (bid 2 offered 100, floor 1)
    top, position 1: bo pays 1000000000000 (bid 2 offered 1000000000000, floor 0)

    """
  with_tool(() => {
    expect run_command("clear", input: input) == CommandResult { stdout: expected }
  })
}
