import random
import ./admission
import ./auction { Auction, Bid, max_money }
import ./old_module { OldModule }
import ./samples { Floors, Offers, bid, auction_of, small_auction, sold }

fn run(auction: Auction) -> List<Sale?> {
  sales(auction.positions, admission.screen(auction).entries)
}

test "a winner pays the least that beats its rival, or else the floor" {
  bids = [bid(1, "ann", 30), bid(2, "bo", 70)]
  expect run(auction_of([10, 10, 10], bids)) == [sold(2, 31), sold(1, 10), none]
  expect run(auction_of([45], bids)) == [sold(2, 45)]
}

test "quality weights are exact" {
  // 100 at 0.504 scores 50.4 against 50, and 99 would score only 49.896.
  expect run(auction_of([10], [bid(1, "ann", 50), bid(2, "bo", 100, 504)])) == [sold(2, 100)]
  expect run(auction_of([10], [bid(1, "ann", 40, 2000), bid(2, "bo", 61)])) == [sold(1, 31)]
}

test "a tie follows the declared order, and whoever would win it pays no extra unit" {
  expect run(auction_of([10], [bid(1, "cy", 50), bid(2, "ann", 50)])) == [sold(2, 50)]
  expect run(auction_of([10], [bid(1, "cy", 50), bid(2, "ann", 90)])) == [sold(2, 50)]
  expect run(auction_of([10], [bid(8, "bo", 50), bid(3, "bo", 25, 2000)])) == [sold(3, 10)]
}

test "an advertiser's other bids neither win nor set its price" {
  bids = [bid(1, "ann", 90), bid(2, "ann", 80), bid(3, "bo", 20)]
  expect run(auction_of([10, 10], bids)) == [sold(1, 20), sold(3, 10)]
}

test "a deal beats any score of lower priority, and pays only its own floor for that" {
  bids = [bid(1, "ann", 90, deal: "gold"), bid(2, "bo", 95, deal: "silver"), bid(3, "cy", 200)]
  expect run(auction_of([10, 10, 10], bids)) == [sold(1, 40), sold(2, 5), sold(3, 10)]
}

test "a bid under one position's floor doesn't set its price, and may win the next" {
  bids = [bid(1, "ann", 49, 2000), bid(2, "bo", 60)]
  expect run(auction_of([50, 10], bids)) == [sold(2, 50), sold(1, 10)]
  expect run(auction_of([70, 10], bids)) == [none, sold(1, 30)]
}

test "a bid that's screened out neither wins nor sets a price" {
  bids = [bid(1, "ann", 50), bid(2, "bo", 99, category: "betting"), bid(3, "cy", 40, deal: "gold")]
  expect run(auction_of([10, 10], bids)) == [sold(1, 10), none]
}

test "empty auctions, and the smallest and largest numbers" {
  expect run(auction_of([], [bid(1, "ann", 5)])).is_empty()
  expect run(auction_of([0], [])) == [none]
  expect run(auction_of([0], [bid(1, "bo", 0), bid(2, "ann", 0)])) == [sold(2, 0)]
  bids = [bid(1, "bo", max_money, 1_000_000), bid(2, "ann", max_money - 1, 1_000_000)]
  expect run(auction_of([0], bids)) == [sold(1, max_money)]
}

// A slow model, written from the rules in README.md and NOTES.md. It works on the bids as they were
// given, and finds a price by running the whole auction again with every amount from 0 up.

fn model_winners(auction: Auction, bids: [Bid]) -> List<Bid?> {
  ranked = bids.sorted_by(
    offer => (
      -(auction.deals.first_where(deal => offer.deal == deal.id)?.priority else 0),
      -offer.amount * offer.quality,
      auction.advertisers.find(offer.advertiser) else panic("it was admitted"),
      offer.id,
    )
  )

  var winners = List<Bid?>()
  for position in auction.positions {
    winner = ranked.first_where(offer => {
      floor = auction.deals.first_where(deal => offer.deal == deal.id)?.floor else position.floor
      offer.amount >= floor and not winners.any(other => other?.advertiser == offer.advertiser)
    })

    winners.push(winner)
  }

  winners
}

fn model_price(auction: Auction, bids: [Bid], winner: Bid, position: Int) -> Money {
  others = bids.filter(offer => offer.advertiser != winner.advertiser)
  for amount in 0..=winner.amount {
    winners = model_winners(auction, others + [Bid { ..winner, amount }])
    if winners[position]?.id == winner.id { return amount }
  }

  panic("the winner's own amount holds its position")
}

fn model_sales(auction: Auction) -> List<Sale?> {
  var admitted = List<Bid>(), expected = List<Sale?>()
  for at, verdict in OldModule.screen(auction) {
    if verdict == :admitted { admitted.push(auction.bids[at]) }
  }

  for position, winner in model_winners(auction, admitted) {
    expected.push(winner.map(won => {
      Sale { bid: won.id, price: model_price(auction, admitted, won, position) }
    }))
  }

  expected
}

test "the sales agree with the slow model" (floors: Floors, offers: Offers) {
  auction = small_auction(floors, offers)
  expect run(auction) == model_sales(auction)
}

test "shuffling the bids changes nothing" (floors: Floors, offers: Offers, seed: Int) {
  auction = small_auction(floors, offers)
  var shuffled = copy auction, rng = random.new(seed)
  rng.shuffle(edit shuffled.bids)
  expect run(shuffled) == run(auction)
}
