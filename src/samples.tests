// Auctions for the other tests.
import json
import ./accounts { Account }
import ./auction { Auction, Bid, Deal, Money, Position, Quality, Sale }

// Ties go to ann, then bo, then cy. Only ann and bo are invited to the deals.
pub fn auction_of(floors: [Money], bids: [Bid], id: Str = "home") -> Auction {
  Auction {
    id,
    positions: floors.map(floor => Position { floor }),
    advertisers: ["ann", "bo", "cy"],
    deals: [
      Deal { id: "gold", priority: 2, floor: 40, advertisers: ["ann", "bo"] },
      Deal { id: "silver", priority: 1, floor: 5, advertisers: ["ann", "bo"] },
      Deal { id: "level", priority: 0, floor: 20, advertisers: ["ann", "bo"] },
    ],
    blocked_categories: ["betting"],
    min_quality: 100,
    bids: copy bids,
  }
}

pub fn bid(
  id: Int,
  advertiser: Str,
  amount: Money,
  quality: Quality = 1000,
  deal: Str? = none,
  category: Str? = none,
) -> Bid {
  Bid { id, advertiser, amount, quality, deal, category }
}

pub fn sold(winner: Int, price: Money) -> Sale? { Sale { bid: winner, price } }

// Returns the auctions as a command's input, with one on each line.
pub fn as_input(auctions: [Auction]) -> Text {
  auctions.map(auction => json.encode(auction) + "\n").join("")
}

pub fn budget_line(advertiser: Str, budget: Int) -> Text {
  "\{\"advertiser\":{json.quote(advertiser)},\"budget\":{budget}}\n"
}

pub fn account_with(budgets: [(Str, Int)]) -> Account {
  var account = Account.new()
  for (advertiser, budget) in budgets { account.add_budget(budget_line(advertiser, budget)) }
  account
}

// Generated auctions are drawn from a few values, so that ties and near misses are common.
pub type Small = Int where 0 <= it <= 60
pub type Bidder = ann | bo | cy | zed
pub type Market = gold | silver | level | tin

pub table Weight | quality: Quality {
  neutral        | 1000
  half           | 500
  double         | 2000
  third          | 333
  nearly_neutral | 1001
  refused        | 99
}

pub data Offer { bidder: Bidder, amount: Small, weight: Weight, market: Market? }
pub type Offers = List<Offer> where it.size <= 12
pub type Floors = List<Small> where it.size <= 4

// The ids are in neither rising nor falling order.
pub fn small_auction(floors: Floors, offers: Offers) -> Auction {
  var bids = List<Bid>()
  for at, offer in offers {
    deal = offer.market?.name
    bids.push(bid(at * 5 % 13, offer.bidder.name, offer.amount, offer.weight.quality, deal))
  }

  auction_of(floors.map(floor => Money(floor)), bids)
}
