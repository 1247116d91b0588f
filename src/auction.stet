// An auction as the exchange records it, which is one line of JSON.
import json { Json }

// The old module multiplies an amount by a quality in 64 bits, and these ranges keep that exact.
pub const max_money = 1_000_000_000_000
pub type Money = Int where 0 <= it <= max_money
pub type Quality = Int where 1 <= it <= 1_000_000

// Qualities are in thousandths, so this one leaves a bid's weight as it is.
pub const neutral_quality = 1000

// A higher priority beats any score. Bids that are outside a deal have priority 0.
pub type Priority = Int where it >= 0

pub data Auction is Json {
  id: Text,
  positions: List<Position>,  // The best position comes first.
  advertisers: List<Text>,    // Those who may bid, in the order that settles ties.
  deals: List<Deal> = [],
  blocked_categories: List<Text> = [],
  min_quality: Quality = 1,
  bids: List<Bid>,
}

pub fn Auction.bid(self, id: Int) -> read Bid? { @bids.first_where(bid => bid.id == id) }

pub data Position { floor: Money }

pub data Deal {
  id: Text,
  priority: Priority,
  floor: Money,             // For the deal's bids, this replaces each position's floor.
  advertisers: List<Text>,  // Those who are invited.
}

pub data Bid {
  id: Int,
  advertiser: Text,
  amount: Money,
  quality: Quality = neutral_quality,
  deal: Text? = none,
  category: Text? = none,
}

// A position's winner, by the id of its bid, and what it pays.
pub data Sale { bid: Int, price: Money }

// With a repeat, an answer could depend on which of the two came first.
pub type Repeat = advertiser(Text) | deal(Text) | bid(Int)

pub Repeat is Shown {
  fn text(self) -> LogLine {
    match self {
      :advertiser(name) => "advertiser {name} is listed twice"
      :deal(id) => "deal {id} is listed twice"
      :bid(id) => "two bids have the id {id}"
    }
  }
}

pub spec fn has_no_repeats(auction: Auction) -> Bool {
  auction.advertisers.all_distinct(name => name)
    and auction.deals.all_distinct(deal => deal.id)
    and auction.bids.all_distinct(bid => bid.id)
}

pub fn parse(line: [u8]) -> Auction {
  // A line that decodes is accepted, as it is, exactly if nothing in it is repeated.
  claim if succeeds { has_no_repeats(result) }
  claim if json.decode_strict<Auction>(line) returns decoded {
    if has_no_repeats(decoded) { succeeds and result == decoded } else { fails Repeat }
  }

  // An unknown field is refused, since a misspelled "deal" or "quality" would change a price.
  auction = json.decode_strict<Auction>(line)
  if first_repeat(auction.advertisers) is some(name) { fail Repeat.advertiser(name) }
  if first_repeat(auction.deals.map(deal => deal.id)) is some(id) { fail Repeat.deal(id) }
  if first_repeat(auction.bids.map(bid => bid.id)) is some(id) { fail Repeat.bid(id) }
  auction
}

fn first_repeat<T: Key + Copy>(items: [T]) -> T? {
  claim (result is none) == items.all_distinct(item => item)

  var seen = Set<T>()
  for at, item in items {
    invariant every known in seen { items[..at].has(known) }

    if seen.has(item) { return item }
    seen.add(item)
  }

  none
}
