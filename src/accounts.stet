// What each advertiser has spent over a run.
import ./auction { Auction, Sale }

pub data Balance { wins: Int = 0, spent: i128 = 0 }

pub type Account {
  pub readonly auctions: Int = 0,
  pub readonly revenue: i128 = 0,
  pub readonly balances: Map<Text, Balance> = Map(),  // It has those who have won a position.
}

pub fn Account.new() -> Account { Account {} }

pub fn Account.balance(self, advertiser: Str) -> Balance {
  @balances.get(advertiser) else Balance {}
}

// Charges each of an auction's sales to the advertiser whose bid won it.
pub fn Account.charge(edit self, auction: Auction, sales: [Sale?]) {
  @auctions += 1
  for sale in sales {
    sold = sale else continue
    winner = auction.bid(sold.bid) else panic("a sale names one of its auction's bids")
    edit balance = @balances.get_or_insert(winner.advertiser, Balance {})
    balance.wins += 1
    balance.spent += sold.price
    @revenue += sold.price
  }
}
