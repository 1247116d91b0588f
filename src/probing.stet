// Tests a price from the outside. The whole auction is run again, screening included, with the
// winning bid set to one unit below the price, to the price, and to one unit above it.
import ./admission
import ./auction { Auction, Bid, Money, Sale, has_no_repeats, max_money }
import ./auction_guarantees { are_sales, holds, is_rebid, pays }
import ./clearing
import ./old_module { OldModule, has_admitted_just }

pub table Engine | label: Str {
  old_module     | "old"
  new_rules      | "new"
}

fn Engine.run(self, auction: Auction) -> List<Sale?> {
  proved require has_no_repeats(auction)

  // Go is given the auction as it is, and the old sales are its answer.
  claim before OldModule.screen(asked) { asked == auction }
  claim before OldModule.run(asked) { asked == auction }
  claim if succeeds and self == :old_module {
    any OldModule.run returned sales { sales == result }
  }

  claim every admitted: List<Int> {
    if succeeds and self == :new_rules and has_admitted_just(admitted) {
      are_sales(result, auction, admitted)
    }
  }

  match self {
    :old_module => OldModule.run(auction)
    :new_rules => clearing.sales(auction.positions, admission.screen(auction).entries)
  }
}

// A bid holds if it wins its position or a better one. An amount that nobody can bid, such as one
// below zero, is out of range.
pub type Outcome = holds | loses | out_of_range

pub data Probe { position: Size, price: Money, below: Outcome, at: Outcome, above: Outcome }

pub type Finding =
  | exact     // The price is the least that holds the position.
  | too_high  // A lower bid would hold it.
  | too_low   // A bid of the price wouldn't hold it.
  | erratic   // A lower bid holds it where a higher one doesn't.

pub fn Probe.finding(self) -> Finding {
  claim (result == :exact) == (@below != :holds and @at == :holds and @above != :loses)
  claim (result == :erratic)
    == ((@below == :holds and @at != :holds) or (@at == :holds and @above == :loses))
  claim if result == :too_high { @below == :holds }
  claim if result == :too_low { @at != :holds }

  judge(@below, @at, @above)
}

table judge(below: Outcome, at: Outcome, above: Outcome) -> Finding {
  _      | :holds | :loses => :erratic
  :holds | :holds | _      => :too_high
  _      | :holds | _      => :exact
  :holds | _      | _      => :erratic
  _      | _      | _      => :too_low
}

// Whether this is what came of trying the bid `id` at that amount, for that position.
spec fn was_tried(id: Int, position: Int, amount: Int, found: Outcome) -> Bool {
  any outcome(_, _, winner, at, offered) returned got {
    winner.id == id and at == position and offered == amount and got == found
  }
}

// Whether the probe tried the sale's bid at its price, and at one unit either side.
spec fn is_probe_of(found: Probe, position: Int, sold: Sale) -> Bool {
  found.position == position
    and found.price == sold.price
    and was_tried(sold.bid, position, sold.price - 1, found.below)
    and was_tried(sold.bid, position, sold.price, found.at)
    and was_tried(sold.bid, position, sold.price + 1, found.above)
}

// Whether every sale has its probe, and there are no other probes.
spec fn are_probes_of(probes: [Probe], sales: [Sale?]) -> Bool {
  probes.size == sales.count(sale => sale is not none) and every at, sale in sales {
    if sale is some(sold) {
      any found in probes { is_probe_of(found, at, sold) }
    }
  }
}

pub data Probed { sales: List<Sale?>, probes: List<Probe> }

// Returns the engine's sales, and a probe of each price.
pub fn probe(engine: Engine, auction: Auction) -> Probed {
  proved require has_no_repeats(auction)

  claim before outcome(ran, asked) { ran == engine and asked == auction }
  claim if succeeds {
    any Engine.run(ran, asked) returned sales {
      ran == engine
        and asked == auction
        and result.sales == sales
        and are_probes_of(result.probes, sales)
    }
  }

  // As long as screening keeps its verdicts, every new price is found to be exact.
  claim every admitted: List<Int> {
    if succeeds and engine == :new_rules and has_admitted_just(admitted) {
      every found in result.probes { found.finding() == :exact }
    }
  }

  sales = engine.run(auction)
  var probes = List<Probe>()
  for position, sale in sales {
    invariant are_probes_of(probes, sales[..position])
    invariant every admitted: List<Int> {
      if engine == :new_rules and has_admitted_just(admitted) {
        every found in probes { found.finding() == :exact }
      }
    }

    Sale { bid, price } = sale else continue
    winner = auction.bid(bid) else panic("a sale names one of its auction's bids")

    probes.push(Probe {
      position,
      price,
      below: outcome(engine, auction, winner, position, price - 1),
      at: outcome(engine, auction, winner, position, price),
      above: outcome(engine, auction, winner, position, price + 1),
    })
  }

  Probed { sales, probes }
}

fn outcome(engine: Engine, auction: Auction, winner: Bid, position: Size, amount: Int) -> Outcome {
  proved require has_no_repeats(auction), auction.bids.has(winner)
  claim if succeeds {
    (result == :out_of_range) == (amount < 0 or amount > max_money)
  }

  // The same engine reruns the auction that `rebid` gives, and its sales decide the outcome.
  claim before Engine.run(ran, changed) {
    ran == engine
      and Money.of(amount) is some(offered)
      and changed == rebid(auction, winner, offered)
  }

  claim if succeeds and result != :out_of_range {
    any Engine.run returned sales { (result == :holds) == holds(winner.id, position, sales) }
  }

  // Under the new rules, any amount holds exactly if it's at least the winner's price.
  claim every admitted: List<Int> {
    if succeeds
        and engine == :new_rules
        and result != :out_of_range
        and has_admitted_just(admitted) {
      every price: Money {
        if pays(winner, price, position, auction, admitted) {
          (result == :holds) == (amount >= price)
        }
      }
    }
  }

  offered = Money.of(amount) else return :out_of_range
  changed = rebid(auction, winner, offered)
  sales = engine.run(changed)
  proof auction_guarantees.rebid_holds_from_the_price_up(
    auction, position, winner, offered, changed, sales,
  )
  if sales[..position + 1].any(sale => sale?.bid == winner.id) { :holds } else { :loses }
}

// The winner keeps its place in the order of arrival, which the old module's ties depend on. Its
// advertiser's other bids are withdrawn, since they mustn't count toward its price.
fn rebid(auction: Auction, winner: Bid, amount: Money) -> Auction {
  proved require has_no_repeats(auction), auction.bids.has(winner)
  claim has_no_repeats(result) and is_rebid(result, auction, winner, amount)

  // Screening's settings stay as they were too.
  claim Auction { ..result, bids: auction.bids } == auction

  // So does the order of arrival.
  claim result.bids.map(bid => bid.id)
    == auction.bids
      .filter(bid => bid == winner or bid.advertiser != winner.advertiser)
      .map(bid => bid.id)

  bids = auction.bids.filter_map(bid => {
    if bid.id == winner.id { return Bid { ..bid, amount } }
    if bid.advertiser == winner.advertiser { none } else { bid }
  })

  Auction { ..auction, bids }
}

pub type Totals { counts: Map<(Engine, Finding), Int> }

pub fn Totals.new() -> Totals { Totals { counts: Map() } }

pub fn Totals.add(edit self, engine: Engine, finding: Finding) {
  @counts.increment((engine, finding))
}

pub fn Totals.count(self, engine: Engine, finding: Finding) -> Int {
  @counts.get((engine, finding)) else 0
}
