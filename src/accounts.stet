// What each advertiser may spend over a run, and what it has spent.
import json { Json }
import ./admission { Entry, Reason, Refusal, are_entries }
import ./auction { Auction, Bid, Money, Repeat, Sale, has_no_repeats }

// A line of the budgets file.
data Budget is Json { advertiser: Text, budget: Money }

pub data Balance { budget: Money? = none, wins: Int = 0, spent: i128 = 0 }

// This is none if there's no limit.
pub fn Balance.left(self) -> Money? { @budget.map(budget => Money(budget - @spent)) }

// A sale that names none of its auction's bids, or costs more than its advertiser has left.
pub data Unpayable { sale: Sale }

pub Unpayable is Shown {
  fn text(self) -> LogLine {
    "bid {@sale.bid} was sold at {@sale.price}, which no budget covers"
  }
}

pub type Account {
  pub readonly auctions: Int = 0,
  pub readonly revenue: i128 = 0,
  pub readonly balances: Map<Text, Balance> = Map(),  // Those who have a budget or have won.
}
  // No advertiser ever spends more than its budget.
  claim every _, balance in @balances {
    balance.spent >= 0 and (if balance.budget is some(budget) { balance.spent <= budget })
  }

  // Advertisers' spending adds up to the revenue.
  claim @balances.values().sum(balance => balance.spent) == @revenue

pub fn Account.new() -> Account { Account {} }

spec fn left_for(account: Account, advertiser: Str) -> Int? {
  balance = try account.balances.get(advertiser)
  (try balance.budget) - balance.spent
}

spec fn takes_part(account: Account, advertiser: Str) -> Bool { left_for(account, advertiser) != 0 }

spec fn cut_amount(account: Account, advertiser: Str, amount: Money) -> Money {
  if left_for(account, advertiser) is some(left) and 0 <= left < amount { left } else { amount }
}

pub fn Account.add_budget(edit self, line: [u8]) {
  // A line that decodes gives its advertiser that budget, unless it has one, and changes no other.
  claim if json.decode_strict<Budget>(line) returns decoded {
    if (old @balances).has(decoded.advertiser) {
      fails Repeat
    } else {
      succeeds
        and @balances.get(decoded.advertiser) == Balance { budget: decoded.budget }
        and every name: Text {
          name == decoded.advertiser or @balances.get(name) == (old @balances).get(name)
        }
    }
  }

  Budget { advertiser, budget } = json.decode_strict<Budget>(line)
  if @balances.has(advertiser) { fail Repeat.advertiser(advertiser) }
  @balances[advertiser] = Balance { budget }
}

pub fn Account.balance(self, advertiser: Str) -> Balance {
  @balances.get(advertiser) else Balance {}
}

// Returns what a bid of this amount counts as, or none if its advertiser takes no part.
fn Account.allowed(self, advertiser: Str, amount: Money) -> Money? {
  claim (result is not none) == takes_part(self, advertiser)
  claim if result is some(offered) { offered == cut_amount(self, advertiser, amount) }

  left = @balance(advertiser).left() else return amount
  if left == 0 { none } else { min(amount, left) }
}

pub fn Account.cut(self, auction: Auction) -> Auction {
  claim Auction { ..result, bids: auction.bids } == auction
  claim result.bids == auction.bids
    .filter(bid => takes_part(self, bid.advertiser))
    .map(bid => Bid { ..bid, amount: cut_amount(self, bid.advertiser, bid.amount) })
  claim if has_no_repeats(auction) { has_no_repeats(result) }

  bids =
    auction.bids.filter_map(bid => Bid { ..bid, amount: try @allowed(bid.advertiser, bid.amount) })
  Auction { ..auction, bids }
}

// Screening ignores amounts, so the bids that it has admitted can be cut afterward.
pub fn Account.cut_entries(self, auction: Auction, entries: [Entry]) -> List<Entry> {
  // These are the entries of the cut auction, so every rule about an auction holds of that one.
  claim every admitted: List<Int> {
    if are_entries(entries, auction, admitted) { are_entries(result, @cut(auction), admitted) }
  }

  // They keep their order of arrival, which the old rules' ties depend on.
  claim result.map(entry => entry.bid)
    == entries
      .filter(entry => takes_part(self, auction.advertisers.get(entry.advertiser) else ""))
      .map(entry => entry.bid)
  claim if entries.all_distinct(entry => entry.bid) { result.all_distinct(entry => entry.bid) }

  entries.filter_map(entry => {
    Entry { ..entry, amount: try @allowed(auction.advertisers[entry.advertiser], entry.amount) }
  })
}

spec fn reason_for(account: Account, bid: Bid, screened_out: [Refusal]) -> Reason? {
  if screened_out.find_where(refusal => refusal.bid == bid.id) is some(at) {
    return screened_out[at].reason
  }

  if takes_part(account, bid.advertiser) { none } else { :no_budget }
}

// Returns screening's refusals and the `no_budget` ones, in the order of the bids.
pub fn Account.refusals(self, auction: Auction, screened_out: [Refusal]) -> List<Refusal> {
  claim if screened_out.all_distinct(refusal => refusal.bid) {
    result == auction.bids.filter_map(bid => Refusal {
      bid: bid.id,
      reason: try reason_for(self, bid, screened_out),
    })
  }

  reasons = Map.of(screened_out, refusal => (refusal.bid, refusal.reason))
  auction.bids.filter_map(bid => {
    if reasons.get(bid.id) is some(reason) { return Refusal { bid: bid.id, reason } }
    if @allowed(bid.advertiser, bid.amount) is not none { return none }
    Refusal { bid: bid.id, reason: :no_budget }
  })
}

spec fn payer(sale: Sale?, auction: Auction) -> Text? {
  sold = try sale
  auction.bids[try auction.bids.find_where(bid => bid.id == sold.bid)].advertiser
}

spec fn bill(advertiser: Str, sales: [Sale?], auction: Auction) -> Int {
  sales.sum(sale => if payer(sale, auction) == advertiser { sale?.price else 0 } else { 0 })
}

// Whether the advertiser has been charged for its own sales and no others, and keeps its budget.
spec fn is_charged(
  advertiser: Str,
  before: Balance,
  after: Balance,
  sales: [Sale?],
  auction: Auction,
) -> Bool {
  after.budget == before.budget
    and after.spent == before.spent + bill(advertiser, sales, auction)
    and after.wins == before.wins + sales.count(sale => payer(sale, auction) == advertiser)
}

// Whether each sale goes to a different advertiser, who has its price left.
pub spec fn can_pay(account: Account, auction: Auction, sales: [Sale?]) -> Bool {
  every at, sale in sales {
    if sale is some(sold) {
      payer(sale, auction) is some(name)
        and sold.price <= (left_for(account, name) else sold.price)
        and every earlier in 0..at { payer(sales[earlier], auction) != name }
    }
  }
}

// Charges each of an auction's sales to the advertiser whose bid won it.
pub fn Account.charge(edit self, auction: Auction, sales: [Sale?]) {
  claim if can_pay(old self, auction, sales) { succeeds }
  claim if succeeds {
    @auctions == old @auctions + 1
      and @revenue == old @revenue + sales.sum(sale => sale?.price else 0)
  }

  claim if succeeds {
    every name: Text {
      is_charged(name, (old self).balance(name), @balance(name), sales, auction)
    }
  }

  @auctions += 1
  for at, sale in sales {
    invariant every name: Text {
      is_charged(
        name,
        (old self).balance(name),
        @balances.get(name) else Balance {},
        sales[..at],
        auction,
      )
    }

    invariant every name: Text {
      @balances.get(name) == (old @balances).get(name)
        or any earlier in 0..at { payer(sales[earlier], auction) == name }
    }

    sold = sale else continue
    winner = auction.bid(sold.bid) else fail Unpayable { sale: sold }
    if @balance(winner.advertiser).left() is some(left) and sold.price > left {
      fail Unpayable { sale: sold }
    }

    edit balance = @balances.get_or_insert(winner.advertiser, Balance {})
    balance.wins += 1
    balance.spent += sold.price
    @revenue += sold.price
  }
}
