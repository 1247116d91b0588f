// One side's books for a run. The commands take the same steps with budgets and without, and it's
// here that a run without them skips the work of cutting and charging.
import ./accounts { Account }
import ./admission { Entry, Screened }
import ./auction { Auction, Sale, has_no_repeats }

pub type Ledger =
  | budgeted(Account)   // There's a budgets file, even if it's empty.
  | unlimited(Account)  // Sales are charged only so that there's a statement.
  | unkept              // Nothing is cut or charged.

// Returns the ledger that counts spending whether or not there are budgets.
pub fn Ledger.with_statement(take self) -> Ledger {
  if self is :unkept { :unlimited(Account.new()) } else { self }
}

pub fn Ledger.account(self) -> read Account? {
  match self {
    :budgeted(account) | :unlimited(account) => account
    :unkept => none
  }
}

// Runs the auction with its bids cut. This is for code that screens the bids itself, as the old
// module and the probes do. It takes a closure so that an auction with no budgets isn't copied.
pub fn Ledger.run_cut<T: Owned, E>(self, auction: Auction, run: fn(Auction) -> T fails E) -> T {
  // A probe needs this of what it's given, and cutting keeps it true.
  proved require has_no_repeats(auction)

  if self is :budgeted(account) { run(account.cut(auction)) } else { run(auction) }
}

// Cuts bids that were already screened, so that one screening can serve two ledgers.
pub fn Ledger.cut_entries(self, auction: Auction, entries: [Entry]) -> List<Entry> {
  if self is :budgeted(account) { account.cut_entries(auction, entries) } else { copy entries }
}

// Does the same, and also refuses the bids of those who have nothing left.
pub fn Ledger.cut_screened(self, auction: Auction, take screened: Screened) -> Screened {
  :budgeted(account) = self else return screened
  Screened {
    entries: account.cut_entries(auction, screened.entries),
    refusals: account.refusals(auction, screened.refusals),
  }
}

pub fn Ledger.charge(edit self, auction: Auction, sales: [Sale?]) {
  match edit self {
    :budgeted(account) | :unlimited(account) => account.charge(auction, sales)
    :unkept => {}
  }
}
