// Auctions for the other tests.
import ./auction { Auction, Bid, Deal, Money, Position, Quality, Sale }

// Ties go to ann, then bo, then cy. Only ann and bo are invited to the deals.
pub fn page(floors: [Money], bids: [Bid]) -> Auction {
  Auction {
    id: "home",
    positions: floors.map(floor => Position { floor }),
    advertisers: ["ann", "bo", "cy"],
    deals: [
      Deal { id: "gold", priority: 2, floor: 40, advertisers: ["ann", "bo"] },
      Deal { id: "silver", priority: 1, floor: 5, advertisers: ["ann", "bo"] },
      Deal { id: "level", priority: 0, floor: 20, advertisers: ["ann", "bo"] },
    ],
    blocked_categories: ["betting"],
    min_quality: 100,
    bids: copy bids,
  }
}

pub fn bid(
  id: Int,
  advertiser: Str,
  amount: Money,
  quality: Quality = 1000,
  deal: Str? = none,
  category: Str? = none,
) -> Bid {
  Bid { id, advertiser, amount, quality, deal, category }
}

pub fn sold(winner: Int, price: Money) -> Sale? { Sale { bid: winner, price } }
