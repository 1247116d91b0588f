import ./admission
import ./auction { Auction, Bid, Money }
import ./old_module { OldModule }
import ./samples { Floors, Offers, account_with, bid, auction_of, small_auction, sold }

const primes = [101, 211, 307, 401, 503, 601, 701, 809, 907, 1009, 1103, 1201]

fn compared(auction: Auction, round_to: Multiple? = none) -> Comparison {
  entries = admission.screen(auction).entries
  compare(auction.positions, entries, entries, OldModule.run(auction), round_to)
}

fn amounts(floors: [Money], bids: [Bid]) -> List<(Cause, Int)> {
  compared(auction_of(floors, bids)).changes.map(change => (change.cause, change.amount()))
}

test "each rule is named when it alone changes a price" {
  expect amounts([10], [bid(1, "ann", 90, deal: "gold")]) == [(:rule(:floors), 30)]
  expect amounts([10], [bid(1, "ann", 90, deal: "silver")]) == [(:rule(:floors), -5)]
  expect amounts([10], [bid(1, "ann", 90, deal: "gold"), bid(2, "cy", 60)])
    == [(:rule(:deal_priority), -21)]
  expect amounts([10], [bid(1, "ann", 90), bid(2, "ann", 80)]) == [(:rule(:own_bids), -71)]
  expect amounts([10], [bid(1, "bo", 90), bid(2, "ann", 45, 500)]) == [(:rule(:rounding), -1)]
  expect amounts([10], [bid(1, "ann", 90), bid(2, "bo", 50)]) == [(:rule(:ties), -1)]
  expect amounts([10], [bid(1, "bo", 90), bid(2, "ann", 50)]).is_empty()
}

test "a new winner at the same price is still a change" {
  expect compared(auction_of([10], [bid(1, "bo", 50), bid(2, "ann", 50)])).changes
    == [Change { position: 0, cause: :rule(:ties), before: sold(1, 50), after: sold(2, 50) }]
}

test "a position that a new winner leaves empty loses its whole price" {
  expect amounts([10, 40], [bid(1, "bo", 25, 2000), bid(2, "ann", 50)])
    == [(:rule(:ties), 25), (:rule(:ties), -40)]
}

test "a price that the old rules don't give is unexplained" {
  auction = auction_of([10], [bid(1, "ann", 90)])
  OldModule.run.answer_next([sold(1, 17)])
  expect compared(auction).changes
    == [Change { position: 0, cause: :unexplained, before: sold(1, 17), after: sold(1, 10) }]
}

test "a position's changes lead from its old sale to its new one" (floors: Floors, offers: Offers) {
  comparison = compared(small_auction(floors, offers), each(none, 7))
  var sales = copy comparison.old_sales
  for change in comparison.changes {
    expect change.cause != :unexplained and change.before == sales[change.position]
    sales[change.position] = change.after
  }

  expect sales == comparison.new_sales
}

test "a rule isn't blamed in an auction that gives it nothing to do" (
  floors: Floors,
  offers: Offers,
) {
  var auction = small_auction(floors, offers)
  rule = each(Rule.all)
  var seen = Set<Text>()
  for at, edit offer in auction.bids {
    match rule {
      :floors => offer.deal = none
      :deal_priority => offer.deal = offer.deal.map(_ => "level")
      :own_bids => {
        if seen.has(offer.advertiser) { offer.advertiser = "zed" }
        seen.add(offer.advertiser)
      }
      :rounding => offer.quality = 1000 * (1 + at % 2)
      // The qualities are primes above every amount, so no bid can match another's score.
      :ties => (offer.amount, offer.quality) = (offer.amount + 1, primes[at])
    }
  }

  expect compared(auction).changes.all(change => change.cause != :rule(rule))
}

test "changes are listed by position, and then by step" {
  // Ann's deal wins first. Bo's price is then set by its own other bid, until that's switched.
  bids = [bid(1, "ann", 90, deal: "gold"), bid(2, "bo", 60), bid(3, "bo", 30), bid(4, "cy", 20)]
  expect compared(auction_of([10, 10], bids)).changes.map(change => (change.position, change.cause))
    == [(0, :rule(:deal_priority)), (1, :rule(:own_bids)), (1, :rule(:ties))]

  // Here the later step changes the better position.
  expect amounts([10, 10], [bid(1, "ann", 90, deal: "level"), bid(2, "bo", 50, deal: "level")])
    == [(:rule(:ties), -1), (:rule(:floors), 10)]
}

test "changes that cancel out are all listed" {
  // Bo scores 24.25, which was rounded down to 24. Ann's 97 at a quarter weight matches it exactly.
  expect amounts([10], [bid(1, "ann", 200, 250), bid(2, "bo", 97, 250)])
    == [(:rule(:rounding), 1), (:rule(:ties), -1)]
}

test "totals keep gains and losses apart" {
  var totals = Totals.new()
  for deal in ["gold", "silver", "gold"] {
    totals.add(compared(auction_of([10], [bid(1, "ann", 90, deal: deal)])))
  }

  expect (totals.auctions, totals.old_revenue, totals.new_revenue) == (3, 30, 85)
  expect totals.tally(:rule(:floors)) == Tally { changes: 3, gained: 60, lost: 5 }
  expect totals.tally(:rule(:ties)) == Tally {}
}

test "the switch of accounts comes after the rules, and rounding up after that" {
  auction = auction_of([10], [bid(1, "ann", 90), bid(2, "bo", 50)])
  entries = admission.screen(auction).entries
  new_entries = account_with([("ann", 20)]).cut_entries(auction, entries)
  old_sales = OldModule.run(auction)
  unrounded: List<Change> = [
    Change { position: 0, cause: :rule(:ties), before: sold(1, 51), after: sold(1, 50) },
    Change { position: 0, cause: :budgets, before: sold(1, 50), after: sold(2, 21) },
  ]

  expect compare(auction.positions, entries, new_entries, old_sales, none).changes == unrounded
  expect compare(auction.positions, entries, new_entries, old_sales, 10).changes
    == unrounded
      + [Change { position: 0, cause: :billing, before: sold(2, 21), after: sold(2, 30) }]
}
