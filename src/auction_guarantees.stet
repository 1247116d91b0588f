// The rules of guarantees.stet, carried from entries to the auctions that they come from. Nothing
// here is built into the program.
//
// `auction.parse` claims `has_no_repeats`, and `admission.screen` claims `are_entries`. Two runs
// share one list of `admitted` ids, which supposes that screening judges each bid alone.
import ./accounts { Account, can_pay }
import ./admission { Entry, are_entries, stands_for }
import ./auction { Auction, Bid, Money, Sale, has_no_repeats }
import ./billing { Multiple }
import ./clearing { Award, clear }
import ./guarantees { has_no_clashing_ids }

pub spec fn differ_only_in_bids(a: Auction, b: Auction) -> Bool {
  a.positions == b.positions and a.advertisers == b.advertisers and a.deals == b.deals
}

spec fn floor_of(bid: Bid, auction: Auction, position: Int) -> Int? {
  id = bid.deal else return auction.positions.get(position)?.floor
  auction.deals.get(try auction.deals.find_where(deal => deal.id == id))?.floor
}

// A winner is an admitted bid of the auction, and pays between its floor and its amount as the
// auction gives them. With no `round_to`, this is about the prices as they're cleared.
pub proof fn winner_is_billed_within_its_bid(
  auction: Auction,
  admitted: [Int],
  entries: [Entry],
  round_to: Multiple?,
  at: Size,
  billed: Award,
) {
  require has_no_repeats(auction), are_entries(entries, auction, admitted)
  require at < auction.positions.size
  require billing.round_up(clear(auction.positions, entries), round_to)[at] == billed
  claim any bid in auction.bids {
    bid.id == billed.winner.bid
      and admitted.has(bid.id)
      and billed.price <= bid.amount
      and floor_of(bid, auction, at) is some(floor)
      and floor <= billed.price
  }
}

// The order of an auction's bids changes no winner and no price.
pub proof fn order_of_bids_is_ignored(
  auction: Auction,
  shuffled: Auction,
  admitted: [Int],
  entries: [Entry],
  shuffled_entries: [Entry],
) {
  require has_no_repeats(auction), differ_only_in_bids(auction, shuffled)
  require is_permutation(auction.bids, shuffled.bids)
  require are_entries(entries, auction, admitted), are_entries(shuffled_entries, shuffled, admitted)
  claim clear(auction.positions, entries) == clear(shuffled.positions, shuffled_entries)

  // With no repeats, just one entry can stand for a bid, so both runs have the same entries.
  ids_do_not_clash(auction, admitted, entries)
  guarantees.order_of_entries_is_ignored(auction.positions, entries, shuffled_entries)
}

// Withdrawing any of an advertiser's losing bids from an auction changes no winner, and leaves that
// advertiser its price.
pub proof fn withdrawn_losing_bids_are_ignored(
  auction: Auction,
  fewer: Auction,
  admitted: [Int],
  entries: [Entry],
  kept: [Entry],
  advertiser: Size,
  at: Size,
) {
  require has_no_repeats(auction), differ_only_in_bids(auction, fewer)
  require are_entries(entries, auction, admitted), are_entries(kept, fewer, admitted)
  require advertiser < auction.advertisers.size, at < auction.positions.size
  require every bid in fewer.bids { auction.bids.has(bid) }
  require every bid in auction.bids {
    fewer.bids.has(bid)
      or (bid.advertiser == auction.advertisers[advertiser]
        and every award in clear(auction.positions, entries) { award?.winner.bid != bid.id })
  }

  claim clear(fewer.positions, kept)[at]?.winner == clear(auction.positions, entries)[at]?.winner
  claim if clear(auction.positions, entries)[at] is some(won)
      and won.winner.advertiser == advertiser {
    clear(fewer.positions, kept)[at] == won
  }

  guarantees.own_losing_bids_are_ignored(auction.positions, entries, kept, advertiser, at)
}

// Bids that screening refuses can come, go or change, and no winner or price does.
pub proof fn refused_bids_are_ignored(
  auction: Auction,
  other: Auction,
  admitted: [Int],
  entries: [Entry],
  other_entries: [Entry],
) {
  require has_no_repeats(auction), differ_only_in_bids(auction, other)
  require are_entries(entries, auction, admitted), are_entries(other_entries, other, admitted)
  require every bid in auction.bids { other.bids.has(bid) or not admitted.has(bid.id) }
  require every bid in other.bids { auction.bids.has(bid) or not admitted.has(bid.id) }
  claim clear(auction.positions, entries) == clear(other.positions, other_entries)

  guarantees.order_of_entries_is_ignored(auction.positions, entries, other_entries)
}

// Whatever the new rules sell in an auction that an account has cut, that account can pay for, with
// any `round_to` or none. So it's the cut that keeps the new prices within budgets, and
// `Account.charge` never refuses them.
pub proof fn rounded_prices_are_within_budgets(
  account: Account,
  auction: Auction,
  admitted: [Int],
  entries: [Entry],
  round_to: Multiple?,
) {
  require has_no_repeats(auction), are_entries(entries, account.cut(auction), admitted)
  claim can_pay(
    account,
    auction,
    clearing.sales_of(billing.round_up(clear(auction.positions, entries), round_to)),
  )
}

// Whether these are the new rules' sales for the auction, when screening admits the given ids.
pub spec fn are_sales(sales: [Sale?], auction: Auction, admitted: [Int]) -> Bool {
  any entries: List<Entry> {
    are_entries(entries, auction, admitted)
      and are_awarded(sales, clear(auction.positions, entries))
  }
}

spec fn are_awarded(sales: [Sale?], awards: [Award?]) -> Bool {
  sales.size == awards.size and every at, award in awards {
    sales[at]?.bid == award?.winner.bid and sales[at]?.price == award?.price
  }
}

// Whether `changed` is the auction with the winner's bid at another amount, and without its
// advertiser's other bids.
pub spec fn is_rebid(changed: Auction, auction: Auction, winner: Bid, amount: Money) -> Bool {
  rebid = Bid { ..winner, amount }
  has_no_others = every bid in changed.bids {
    bid == rebid or (auction.bids.has(bid) and bid.advertiser != winner.advertiser)
  }

  differ_only_in_bids(auction, changed)
    and changed.bids.has(rebid)
    and has_no_others
    and every bid in auction.bids { bid.advertiser == winner.advertiser or changed.bids.has(bid) }
}

pub spec fn holds(id: Int, position: Int, sales: [Sale?]) -> Bool {
  any at, sale in sales { at <= position and sale?.bid == id }
}

// Whether the bid wins this position at this price, under the new rules.
pub spec fn pays(winner: Bid, price: Int, at: Int, auction: Auction, admitted: [Int]) -> Bool {
  any entries: List<Entry> {
    are_entries(entries, auction, admitted)
      and is_sold(winner, price, at, clear(auction.positions, entries))
  }
}

spec fn is_sold(winner: Bid, price: Int, at: Int, awards: [Award?]) -> Bool {
  0 <= at < awards.size
    and awards[at] is some(won)
    and won.winner.bid == winner.id
    and won.price == price
}

// A winner that bids any other amount, with its advertiser's other bids withdrawn, wins its
// position or a better one exactly if that amount is at least its price.
pub proof fn rebid_holds_from_the_price_up(
  auction: Auction,
  at: Size,
  winner: Bid,
  amount: Money,
  changed: Auction,
  changed_sales: [Sale?],
) {
  require has_no_repeats(auction),
    auction.bids.has(winner),
    is_rebid(changed, auction, winner, amount)
  claim every admitted: List<Int> {
    every price: Money {
      if pays(winner, price, at, auction, admitted)
          and are_sales(changed_sales, changed, admitted) {
        holds(winner.id, at, changed_sales) == (amount >= price)
      }
    }
  } by {
    prove every entries: List<Entry> {
      every changed_entries: List<Entry> {
        if are_entries(entries, auction, admitted)
            and is_sold(winner, price, at, clear(auction.positions, entries))
            and are_entries(changed_entries, changed, admitted)
            and are_awarded(changed_sales, clear(changed.positions, changed_entries)) {
          holds(winner.id, at, changed_sales) == (amount >= price)
        }
      }
    } by {
      if clear(auction.positions, entries)[at] is some(won) {
        rebid = Entry { ..won.winner, amount }
        rebid_changes_one_entry(
          auction, admitted, entries, winner, won.winner, amount, changed, changed_entries,
        )
        ids_do_not_clash(auction, admitted, entries)
        guarantees.price_is_the_least_that_holds(
          auction.positions, entries, at, won, rebid, changed_entries,
        )
      }
    }
  }
}

// These are the entries that `price_is_the_least_that_holds` asks for.
proof fn rebid_changes_one_entry(
  auction: Auction,
  admitted: [Int],
  entries: [Entry],
  winner: Bid,
  won: Entry,
  amount: Money,
  changed: Auction,
  changed_entries: [Entry],
) {
  require has_no_repeats(auction), are_entries(entries, auction, admitted)
  require auction.bids.has(winner), entries.has(won), won.bid == winner.id
  require is_rebid(changed, auction, winner, amount),
    are_entries(changed_entries, changed, admitted)
  claim changed_entries.has(Entry { ..won, amount })
  claim every entry in changed_entries {
    entry == Entry { ..won, amount } or (entries.has(entry) and entry.advertiser != won.advertiser)
  }

  claim every entry in entries {
    entry.advertiser == won.advertiser or changed_entries.has(entry)
  }
}

// `guarantees` asks this of the entries in each of its rules.
proof fn ids_do_not_clash(auction: Auction, admitted: [Int], entries: [Entry]) {
  require has_no_repeats(auction), are_entries(entries, auction, admitted)
  claim has_no_clashing_ids(entries)
}
