// The new ranking and pricing. All of its arithmetic is exact.
import ./admission { Entry }
import ./auction { Money, Position, Sale }
import ./clearing_spec

pub data Award { winner: Entry, price: Money }

pub fn sales(positions: [Position], entries: [Entry]) -> List<Sale?> {
  claim result.size == positions.size
  claim every at, award in clear(positions, entries) {
    result[at]?.bid == award?.winner.bid and result[at]?.price == award?.price
  }

  sales_of(clear(positions, entries))
}

pub fn sales_of(awards: [Award?]) -> List<Sale?> {
  awards.map(award => award.map(won => Sale { bid: won.winner.bid, price: won.price }))
}

// Sells the positions from the best down. An advertiser that wins one takes no part in the rest.
pub fn clear(positions: [Position], entries: [Entry]) -> List<Award?> {
  claim never panics
  claim clearing_spec.is_outcome(result, positions, entries)

  // No winner pays more than its bid, or less than its floor.
  claim every at, award in result {
    if award is some(won) {
      clearing_spec.floor_of(won.winner, positions[at]) <= won.price <= won.winner.amount
    }
  }

  // No advertiser pays for two positions.
  claim every at, award in result {
    if award is some(won) {
      clearing_spec.is_unplaced(won.winner.advertiser, result[..at])
    }
  }

  var awards = List<Award?>(), remaining = copy entries
  for at, position in positions {
    invariant clearing_spec.is_outcome(awards, positions[..at], entries)
    invariant every entry in remaining {
      entries.has(entry) and clearing_spec.is_unplaced(entry.advertiser, awards)
    }

    invariant every entry in entries {
      if clearing_spec.is_unplaced(entry.advertiser, awards) { remaining.has(entry) }
    }

    award = sell(position, remaining)
    prove clearing_spec.is_right(award, position, entries, awards)
    if award is some(won) {
      remaining.retain(entry => entry.advertiser != won.winner.advertiser)
    }

    awards.push(award)
  }

  awards
}

fn sell(position: Position, entries: [Entry]) -> Award? {
  claim clearing_spec.is_right(result, position, entries, [])
  claim if result is some(won) { won.price <= won.winner.amount }

  contenders = entries.filter(entry => entry.amount >= floor_for(entry, position))
  winner = try best(contenders)
  floor = floor_for(winner, position)
  rivals = contenders.filter(entry => entry.advertiser != winner.advertiser)
  rival = best(rivals) else return Award { winner, price: floor }
  Award { winner, price: max(floor, least_to_outrank(winner, rival)) }
}

pub fn floor_for(entry: Entry, position: Position) -> Money { entry.deal_floor else position.floor }

fn best(entries: [Entry]) -> Entry? {
  claim (result is none) == entries.is_empty()
  claim if result is some(top) {
    entries.has(top)
      and every entry in entries { not clearing_spec.beats(entry, entry.amount, top) }
  }

  var leader = try entries.first()
  for entry in entries {
    if outranks(entry, leader) { leader = entry }
  }

  leader
}

fn outranks(a: Entry, b: Entry) -> Bool {
  if a.priority != b.priority { return a.priority > b.priority }
  if score(a) != score(b) { return score(a) > score(b) }
  wins_tie(a, b)
}

fn score(entry: Entry) -> Int { entry.amount * entry.quality }

fn wins_tie(a: Entry, b: Entry) -> Bool {
  if a.advertiser != b.advertiser { a.advertiser < b.advertiser } else { a.bid < b.bid }
}

// Returns the least that the winner could have bid and still come before the rival.
fn least_to_outrank(winner: Entry, rival: Entry) -> Money {
  require outranks(winner, rival)
  claim result <= winner.amount and clearing_spec.beats(winner, result, rival)
  claim result == 0 or not clearing_spec.beats(winner, result - 1, rival)

  if winner.priority > rival.priority { return 0 }
  needed_score = if wins_tie(winner, rival) { score(rival) } else { score(rival) + 1 }
  needed_score.ceil_div(winner.quality)
}
