// The rules of guarantees.stet, carried from entries to the auctions that they come from. Nothing
// here is built into the program.
//
// `auction.parse` claims `has_no_repeats`, and `admission.screen` claims `are_entries`. Two runs
// share one list of `admitted` ids, which supposes that screening judges each bid alone.
import ./admission { Entry, are_entries, stands_for }
import ./auction { Auction, Bid, has_no_repeats }
import ./clearing { Award, clear }
import ./guarantees { has_unique_ids }

pub spec fn differ_only_in_bids(a: Auction, b: Auction) -> Bool {
  a.positions == b.positions and a.advertisers == b.advertisers and a.deals == b.deals
}

spec fn floor_of(bid: Bid, auction: Auction, position: Int) -> Int? {
  id = bid.deal else return auction.positions.get(position)?.floor
  auction.deals.get(try auction.deals.find_where(deal => deal.id == id))?.floor
}

// A winner is an admitted bid of the auction, and pays between its floor and its amount as the
// auction gives them.
pub proof fn winner_pays_within_its_bid(
  auction: Auction,
  admitted: [Int],
  entries: [Entry],
  at: Size,
  won: Award,
) {
  require has_no_repeats(auction), are_entries(entries, auction, admitted)
  require at < auction.positions.size, clear(auction.positions, entries)[at] == won
  claim any bid in auction.bids {
    bid.id == won.winner.bid
      and admitted.has(bid.id)
      and won.price <= bid.amount
      and floor_of(bid, auction, at) is some(floor)
      and floor <= won.price
  }
}

// The order of an auction's bids changes no winner and no price.
pub proof fn order_of_bids_is_ignored(
  auction: Auction,
  shuffled: Auction,
  admitted: [Int],
  entries: [Entry],
  shuffled_entries: [Entry],
) {
  require has_no_repeats(auction), differ_only_in_bids(auction, shuffled)
  require is_permutation(auction.bids, shuffled.bids)
  require are_entries(entries, auction, admitted), are_entries(shuffled_entries, shuffled, admitted)
  claim clear(auction.positions, entries) == clear(shuffled.positions, shuffled_entries)

  ids_are_unique(auction, admitted, entries)
  prove every entry in entries { shuffled_entries.has(entry) } by {
    entry_is_kept(entry, auction, admitted, shuffled, shuffled_entries)
  }

  prove every entry in shuffled_entries { entries.has(entry) } by {
    entry_is_kept(entry, shuffled, admitted, auction, entries)
  }

  guarantees.order_is_ignored(auction.positions, entries, shuffled_entries)
}

// Withdrawing any of an advertiser's losing bids from an auction changes no winner, and leaves that
// advertiser its price.
pub proof fn withdrawn_losing_bids_are_ignored(
  auction: Auction,
  fewer: Auction,
  admitted: [Int],
  entries: [Entry],
  kept: [Entry],
  advertiser: Size,
  at: Size,
) {
  require has_no_repeats(auction), differ_only_in_bids(auction, fewer)
  require are_entries(entries, auction, admitted), are_entries(kept, fewer, admitted)
  require advertiser < auction.advertisers.size, at < auction.positions.size
  require every bid in fewer.bids { auction.bids.has(bid) }
  require every bid in auction.bids {
    fewer.bids.has(bid)
      or (bid.advertiser == auction.advertisers[advertiser]
        and every award in clear(auction.positions, entries) { award?.winner.bid != bid.id })
  }

  claim clear(fewer.positions, kept)[at]?.winner == clear(auction.positions, entries)[at]?.winner
  claim if clear(auction.positions, entries)[at] is some(won)
      and won.winner.advertiser == advertiser {
    clear(fewer.positions, kept)[at] == won
  }

  ids_are_unique(auction, admitted, entries)
  prove every entry in kept { entries.has(entry) } by {
    entry_is_kept(entry, fewer, admitted, auction, entries)
  }

  prove every entry in entries {
    kept.has(entry)
      or (entry.advertiser == advertiser
        and not guarantees.has_won(entry, clear(auction.positions, entries)))
  } by {
    entry_is_kept(entry, auction, admitted, fewer, kept)
  }

  guarantees.own_losing_bids_are_ignored(auction.positions, entries, kept, advertiser, at)
}

// Bids that screening refuses can come, go or change, and no winner or price does.
pub proof fn refused_bids_are_ignored(
  auction: Auction,
  other: Auction,
  admitted: [Int],
  entries: [Entry],
  other_entries: [Entry],
) {
  require has_no_repeats(auction), differ_only_in_bids(auction, other)
  require are_entries(entries, auction, admitted), are_entries(other_entries, other, admitted)
  require every bid in auction.bids { other.bids.has(bid) or not admitted.has(bid.id) }
  require every bid in other.bids { auction.bids.has(bid) or not admitted.has(bid.id) }
  claim clear(auction.positions, entries) == clear(other.positions, other_entries)

  ids_are_unique(auction, admitted, entries)
  prove every entry in entries { other_entries.has(entry) } by {
    entry_is_kept(entry, auction, admitted, other, other_entries)
  }

  prove every entry in other_entries { entries.has(entry) } by {
    entry_is_kept(entry, other, admitted, auction, entries)
  }

  guarantees.order_is_ignored(auction.positions, entries, other_entries)
}

pub proof fn ids_are_unique(auction: Auction, admitted: [Int], entries: [Entry]) {
  require has_no_repeats(auction), are_entries(entries, auction, admitted)
  claim has_unique_ids(entries)
}

// If an entry's bid is in the other auction too, the entry is among that one's.
pub proof fn entry_is_kept(
  entry: Entry,
  auction: Auction,
  admitted: [Int],
  other: Auction,
  other_entries: [Entry],
) {
  require has_no_repeats(auction) or has_no_repeats(other), differ_only_in_bids(auction, other)
  require are_entries(other_entries, other, admitted)
  claim every bid in other.bids {
    if admitted.has(bid.id) and stands_for(entry, bid, auction) { other_entries.has(entry) }
  }
}
