// Replays an auction with some of the rules old and the rest new, which neither the old module nor
// the new code can do. It only explains prices, and nobody is charged by it.
import ./admission { Entry }
import ./auction { Money, Position, Sale, neutral_quality }

// The ways in which the new rules differ from the old, in the order that they're switched. Rounding
// and ties come last, so that they aren't blamed for a price set by a rival that no longer counts.
pub type Rule =
  | floors         // A deal's floor, and not the position's, is the least that the deal's bid pays.
  | deal_priority  // A rival of lower priority doesn't set the price.
  | own_bids       // The winner's own bids don't set the price.
  | rounding       // Scores aren't rounded.
  | ties           // Ties follow the declared order, and whoever would win one pays no extra unit.

pub fn run(positions: [Position], entries: [Entry], new_rules: [Rule]) -> List<Sale?> {
  // The sort is stable, so the old rule leaves ties in their order of arrival.
  var ranked = entries.sorted_by(entry => {
    tie = if new_rules.has(:ties) { tie_order(entry) } else { (0, 0) }
    (-entry.priority, -score(entry, new_rules), tie)
  })

  var sales = List<Sale?>()
  for position in positions {
    contenders = ranked.filter(entry => entry.amount >= (entry.deal_floor else position.floor))
    if contenders.first() is some(winner) {
      sales.push(Sale {
        bid: winner.bid,
        price: price(position, winner, contenders[1..], new_rules),
      })

      ranked.retain(entry => entry.advertiser != winner.advertiser)
    } else {
      sales.push(none)
    }
  }

  sales
}

fn price(position: Position, winner: Entry, losers: [Entry], new_rules: [Rule]) -> Money {
  floor = if new_rules.has(:floors) {
    winner.deal_floor else position.floor
  } else {
    position.floor
  }

  rival = losers.first_where(loser => {
    if new_rules.has(:deal_priority) and loser.priority < winner.priority { return false }
    not (new_rules.has(:own_bids) and loser.advertiser == winner.advertiser)
  })

  asked = max(floor, rival.map(entry => price_against(winner, entry, new_rules)) else 0)

  // The old rules can ask for more than the bid, and cap the price there.
  min(asked, winner.amount)
}

fn price_against(winner: Entry, rival: Entry, new_rules: [Rule]) -> Int {
  if new_rules.has(:ties) and tie_order(winner) < tie_order(rival) {
    score(rival, new_rules).ceil_div(winner.quality)
  } else {
    score(rival, new_rules) / winner.quality + 1
  }
}

// A score is in thousandths of a unit, and the old rule rounds it to the nearest whole unit.
fn score(entry: Entry, new_rules: [Rule]) -> Int {
  exact = entry.amount * entry.quality
  if new_rules.has(:rounding) { return exact }
  (exact + neutral_quality / 2) / neutral_quality * neutral_quality
}

fn tie_order(entry: Entry) -> (Int, Int) { (entry.advertiser, entry.bid) }
