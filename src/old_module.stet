// The exchange's old Go module, which is in exchange/. old_module.go converts to and from its
// types.
import ./auction { Auction }

// What screening says of a bid. It doesn't depend on the bid's amount, or on the other bids.
pub type Verdict =
  | admitted
  | unknown_advertiser
  | blocked_category
  | low_quality
  | unknown_deal
  | not_invited

pub port OldModule {
  // Returns a verdict for each bid, in the order of the bids.
  screen(auction: Auction) readonly -> List<Verdict>
}
