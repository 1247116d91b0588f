// Replays an auction with some of the rules old and the rest new, which neither the old module nor
// the new code can do. It only explains prices, and nobody is charged by it.
import ./admission { Entry }
import ./auction { Money, Position, Sale, neutral_quality }
import ./clearing { Award, clear }
import ./clearing_spec

// The ways in which the new rules differ from the old, in the order that they're switched. Rounding
// and ties come last, so that they aren't blamed for a price set by a rival that no longer counts.
pub type Rule =
  | floors         // A deal's floor, and not the position's, is the least that the deal's bid pays.
  | deal_priority  // A rival of lower priority doesn't set the price.
  | own_bids       // The winner's own bids don't set the price.
  | rounding       // Scores aren't rounded.
  | ties           // Ties follow the declared order, and whoever would win one pays no extra unit.

pub spec fn are_all(new_rules: [Rule]) -> Bool {
  every rule: Rule { new_rules.has(rule) }
}

spec fn is_ranked(entries: [Entry]) -> Bool {
  every j in 0..entries.size {
    every i in 0..j {
      not clearing_spec.beats(entries[j], entries[j].amount, entries[i])
    }
  }
}

pub fn run(positions: [Position], entries: [Entry], new_rules: [Rule]) -> List<Sale?> {
  spec is_new = are_all(new_rules) and entries.all_distinct(entry => entry.bid)
  spec awards = clear(positions, entries)
  claim result.size == positions.size

  // With every rule new, the replay gives the new sales.
  claim if is_new { result == clearing.sales(positions, entries) }

  // The sort is stable, so the old rule leaves ties in their order of arrival.
  var ranked = entries.sorted_by(entry => {
    tie = if new_rules.has(:ties) { tie_order(entry) } else { (0, 0) }
    (-entry.priority, -score(entry, new_rules), tie)
  })

  var sales = List<Sale?>()
  for at, position in positions {
    invariant if is_new { is_ranked(ranked) }
    invariant if is_new {
      every entry in ranked {
        entries.has(entry) and clearing_spec.is_unplaced(entry.advertiser, awards[..at])
      }
    }

    invariant if is_new {
      every entry in entries {
        if clearing_spec.is_unplaced(entry.advertiser, awards[..at]) { ranked.has(entry) }
      }
    }

    contenders = ranked.filter(entry => entry.amount >= (entry.deal_floor else position.floor))
    prove if is_new { is_ranked(contenders) }
    proof if is_new {
      first_contender_wins(awards[at], position, entries, awards[..at], contenders)
    }

    if contenders.first() is some(winner) {
      sales.push(Sale {
        bid: winner.bid,
        price: price(position, winner, contenders[1..], new_rules),
      })

      ranked.retain(entry => entry.advertiser != winner.advertiser)
    } else {
      sales.push(none)
    }
  }

  sales
}

// Whether this is the least that meets the floor and beats every other advertiser among the losers.
spec fn is_least(least: Int, position: Position, winner: Entry, losers: [Entry]) -> Bool {
  are_behind = every loser in losers { not clearing_spec.beats(loser, loser.amount, winner) }
  are_behind
    and least <= winner.amount
    and is_enough(least, position, winner, losers)
    and not is_enough(least - 1, position, winner, losers)
}

spec fn is_enough(amount: Int, position: Position, winner: Entry, losers: [Entry]) -> Bool {
  amount >= clearing_spec.floor_of(winner, position) and every loser in losers {
    loser.advertiser == winner.advertiser or clearing_spec.beats(winner, amount, loser)
  }
}

// The first contender in rank is the new rules' winner, and the others set its price.
proof fn first_contender_wins(
  award: Award?,
  position: Position,
  entries: [Entry],
  earlier: [Award?],
  contenders: [Entry],
) {
  require entries.all_distinct(entry => entry.bid),
    clearing_spec.is_right(award, position, entries, earlier)
  require is_ranked(contenders)
  require every entry in contenders {
    entries.has(entry) and clearing_spec.contends(entry, position, earlier)
  }

  require every entry in entries {
    if clearing_spec.contends(entry, position, earlier) { contenders.has(entry) }
  }

  claim contenders.first() == award?.winner
  claim if award is some(won) {
    contenders.size > 0
      and is_ranked(contenders[1..])
      and is_least(won.price, position, won.winner, contenders[1..])
  }
}

fn price(position: Position, winner: Entry, losers: [Entry], new_rules: [Rule]) -> Money {
  claim every least: Money {
    if are_all(new_rules) and is_ranked(losers) and is_least(least, position, winner, losers) {
      result == least
    }
  }

  floor = if new_rules.has(:floors) {
    winner.deal_floor else position.floor
  } else {
    position.floor
  }

  rival = losers.first_where(loser => {
    if new_rules.has(:deal_priority) and loser.priority < winner.priority { return false }
    not (new_rules.has(:own_bids) and loser.advertiser == winner.advertiser)
  })

  asked = max(floor, rival.map(entry => price_against(winner, entry, new_rules)) else 0)

  // The old rules can ask for more than the bid, and cap the price there.
  min(asked, winner.amount)
}

fn price_against(winner: Entry, rival: Entry, new_rules: [Rule]) -> Int {
  if new_rules.has(:ties) and tie_order(winner) < tie_order(rival) {
    score(rival, new_rules).ceil_div(winner.quality)
  } else {
    score(rival, new_rules) / winner.quality + 1
  }
}

// A score is in thousandths of a unit, and the old rule rounds it to the nearest whole unit.
fn score(entry: Entry, new_rules: [Rule]) -> Int {
  exact = entry.amount * entry.quality
  if new_rules.has(:rounding) { return exact }
  (exact + neutral_quality / 2) / neutral_quality * neutral_quality
}

fn tie_order(entry: Entry) -> (Int, Int) { (entry.advertiser, entry.bid) }
