// What each advertiser may spend over a run, and what it has spent.
import json { Json }
import ./admission { Entry, Refusal }
import ./auction { Auction, Bid, Money, Repeat, Sale }

// A line of the budgets file.
data Budget is Json { advertiser: Text, budget: Money }

pub data Balance { budget: Money? = none, wins: Int = 0, spent: i128 = 0 }

// This is none if there's no limit.
pub fn Balance.left(self) -> Money? { @budget.map(budget => Money(budget - @spent)) }

// A sale that names none of its auction's bids, or costs more than its advertiser has left.
pub data Unpayable { sale: Sale }

pub type Account {
  pub readonly auctions: Int = 0,
  pub readonly revenue: i128 = 0,
  pub readonly balances: Map<Text, Balance> = Map(),  // Those who have a budget or have won.
}

pub fn Account.new() -> Account { Account {} }

pub fn Account.add_budget(edit self, line: [u8]) {
  Budget { advertiser, budget } = json.decode_strict<Budget>(line)
  if @balances.has(advertiser) { fail Repeat.advertiser(advertiser) }
  @balances[advertiser] = Balance { budget }
}

pub fn Account.balance(self, advertiser: Str) -> Balance {
  @balances.get(advertiser) else Balance {}
}

// Returns what a bid of this amount counts as, or none if its advertiser takes no part.
fn Account.allowed(self, advertiser: Str, amount: Money) -> Money? {
  left = @balance(advertiser).left() else return amount
  if left == 0 { none } else { min(amount, left) }
}

pub fn Account.cut(self, auction: Auction) -> Auction {
  bids =
    auction.bids.filter_map(bid => Bid { ..bid, amount: try @allowed(bid.advertiser, bid.amount) })
  Auction { ..auction, bids }
}

// Screening ignores amounts, so the bids that it has admitted can be cut afterward.
pub fn Account.cut_entries(self, auction: Auction, entries: [Entry]) -> List<Entry> {
  entries.filter_map(entry => {
    Entry { ..entry, amount: try @allowed(auction.advertisers[entry.advertiser], entry.amount) }
  })
}

// Returns screening's refusals and those for want of a budget, in the order of the bids.
pub fn Account.refusals(self, auction: Auction, screened_out: [Refusal]) -> List<Refusal> {
  reasons = Map.of(screened_out, refusal => (refusal.bid, refusal.reason))
  auction.bids.filter_map(bid => {
    if reasons.get(bid.id) is some(reason) { return Refusal { bid: bid.id, reason } }
    if @allowed(bid.advertiser, bid.amount) is not none { return none }
    Refusal { bid: bid.id, reason: :no_budget }
  })
}

// Charges each of an auction's sales to the advertiser whose bid won it.
pub fn Account.charge(edit self, auction: Auction, sales: [Sale?]) {
  @auctions += 1
  for sale in sales {
    sold = sale else continue
    winner = auction.bid(sold.bid) else fail Unpayable { sale: sold }
    if @balance(winner.advertiser).left() is some(left) and sold.price > left {
      fail Unpayable { sale: sold }
    }

    edit balance = @balances.get_or_insert(winner.advertiser, Balance {})
    balance.wins += 1
    balance.spent += sold.price
    @revenue += sold.price
  }
}
