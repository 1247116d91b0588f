import ./auction { Auction, Bid, Money, max_money }
import ./samples { Floors, Offers, bid, auction_of, small_auction, sold }

fn verdict_on(offer: Bid) -> Verdict { OldModule.screen(auction_of([10], [offer]))[0] }

test "screening gives each of its reasons" {
  expect verdict_on(bid(1, "ann", 50, deal: "gold", category: "shoes")) == :admitted
  expect verdict_on(bid(1, "zed", 50)) == :unknown_advertiser
  expect verdict_on(bid(1, "ann", 50, category: "betting")) == :blocked_category
  expect verdict_on(bid(1, "ann", 50, quality: 99)) == :low_quality
  expect verdict_on(bid(1, "ann", 50, quality: 100)) == :admitted
  expect verdict_on(bid(1, "ann", 50, deal: "tin")) == :unknown_deal
  expect verdict_on(bid(1, "ann", 50, deal: "")) == :unknown_deal
  expect verdict_on(bid(1, "cy", 50, deal: "gold")) == :not_invited
}

test "a bid with several faults is refused for the first, in the order of NOTES.md" {
  advertiser = each("ann", "cy", "zed")
  category = each(none, "shoes", "betting")
  quality = each(99, 100)
  deal = each(none, "gold", "tin")
  faults = [
    (Verdict.unknown_advertiser, advertiser == "zed"),
    (Verdict.blocked_category, category == "betting"),
    (Verdict.low_quality, quality == 99),
    (Verdict.unknown_deal, deal == "tin"),
    (Verdict.not_invited, deal is not none and advertiser != "ann"),
  ]

  expected = faults.first_where(fault => fault.1)?.0 else Verdict.admitted
  expect verdict_on(bid(1, advertiser, 50, quality, deal, category)) == expected
}

test "names match exactly" {
  expect verdict_on(bid(1, each("Ann", "ann ", "an", "ann\0", ""), 50)) == :unknown_advertiser
  expect verdict_on(bid(1, "ann", 50, deal: each("Gold", " gold", "gol"))) == :unknown_deal
  expect verdict_on(bid(1, "ann", 50, category: each("Betting", "betting ", "bet"))) == :admitted
}

test "an invitation is to one deal, and doesn't list an advertiser" {
  var auction = auction_of(
    [10],
    [
      bid(1, "ann", 50, deal: "gold"),
      bid(2, "cy", 50, deal: "gold"),
      bid(3, "cy", 50, deal: "silver"),
      bid(4, "zed", 50, deal: "gold"),
      bid(5, "ann", 50, deal: "level"),
    ],
  )
  auction.deals[0].advertisers = ["Ann", "cy", "zed"]
  auction.deals[2].advertisers = []
  expect OldModule.screen(auction)
    == [:not_invited, :admitted, :not_invited, :unknown_advertiser, :not_invited]
}

test "every blocked category counts, and a bid with no category is in none" {
  bids = [bid(1, "ann", 50), bid(2, "ann", 50, category: ""), bid(3, "ann", 50, category: "cars")]
  expect OldModule.screen(Auction { ..auction_of([10], bids), blocked_categories: ["", "cars"] })
    == [:admitted, :blocked_category, :blocked_category]
}

test "screening leaves floors to pricing" { expect verdict_on(bid(1, "ann", 0)) == :admitted }

test "verdicts come in the order of the bids" {
  bids = [bid(9, "zed", 50), bid(3, "bo", 50)]
  expect OldModule.screen(auction_of([10], bids)) == [:unknown_advertiser, :admitted]
  expect OldModule.screen(auction_of([10], [])).is_empty()
}

test "a verdict doesn't depend on the other bids, or on their order" (offers: Offers) {
  auction = small_auction([10], offers)
  expect OldModule.screen(auction) == auction.bids.map(offer => verdict_on(offer))
}

test "a verdict doesn't depend on amounts or floors" (
  floors: Floors,
  offers: Offers,
  any_amount: Money,
) {
  var changed = small_auction(floors, offers)
  amount = each(0, any_amount, max_money)
  for edit offer in changed.bids { offer.amount = amount }
  expect OldModule.screen(changed) == OldModule.screen(small_auction([10], offers))
}

test "a winner pays one more than the runner-up, or else the floor" {
  bids = [bid(1, "cy", 30), bid(2, "zed", 99), bid(3, "bo", 70)]
  expect OldModule.run(auction_of([10, 10, 10], bids)) == [sold(3, 31), sold(1, 10), none]
}

test "the largest numbers don't overflow" {
  bids = [bid(1, "bo", max_money - 7, 1_000_000), bid(2, "ann", max_money, 1_000_000)]
  expect OldModule.run(auction_of([10], bids)) == [sold(2, max_money - 6)]
}

test "the largest ids, priorities and floors reach the module whole" {
  id = each(Int.min_value(), Int.max_value())
  var auction = auction_of(
    [max_money - 1, 0],
    [
      bid(1, "bo", max_money, deal: "silver"),
      bid(2, "bo", max_money - 1, 2000, deal: "level"),
      bid(id, "ann", max_money - 2, deal: "gold"),
    ],
  )
  auction.deals[0].priority = Int.max_value()
  auction.deals[1].priority = 1
  auction.deals[2].priority = 2
  auction.deals[2].floor = max_money
  expect OldModule.run(auction) == [sold(id, max_money - 2), sold(1, 0)]
  expect OldModule.run(auction_of([max_money - 1], [bid(1, "cy", max_money)]))
    == [sold(1, max_money - 1)]
}

// The rest are the habits that the new rules change.

test "scores are rounded, so 50.4 ties with 50.0" {
  expect OldModule.run(auction_of([10], [bid(1, "ann", 50), bid(2, "bo", 100, 504)]))
    == [sold(1, 50)]
}

test "a tie goes to the bid that arrived first" {
  expect OldModule.run(auction_of([10], [bid(1, "cy", 50), bid(2, "ann", 50)])) == [sold(1, 50)]
}

test "a half is rounded up, and anything less is rounded down" {
  expect OldModule.run(auction_of([0], [bid(1, "bo", 90), bid(2, "ann", 1, 1500)])) == [sold(1, 3)]
  expect OldModule.run(auction_of([0], [bid(1, "bo", 90), bid(2, "ann", 1, 1499)])) == [sold(1, 2)]
}

test "an advertiser's own bid can be its runner-up" {
  expect OldModule.run(auction_of([10], [bid(1, "ann", 90), bid(2, "ann", 80)])) == [sold(1, 81)]
}

test "a runner-up of lower priority sets a deal's price" {
  bids = [bid(1, "ann", 90, deal: "gold"), bid(2, "cy", 200)]
  expect OldModule.run(auction_of([10], bids)) == [sold(1, 90)]
}

test "a deal's floor decides who competes, but the position's floor sets the price" {
  expect OldModule.run(auction_of([10], [bid(1, "ann", 39, deal: "gold")])) == [none]
  expect OldModule.run(auction_of([10], [bid(1, "ann", 40, deal: "gold")])) == [sold(1, 10)]
}
