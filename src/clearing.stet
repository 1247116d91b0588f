// The new ranking and pricing. All of its arithmetic is exact.
import ./admission { Entry }
import ./auction { Money, Position, Sale }

pub data Award { winner: Entry, price: Money }

pub fn sales(positions: [Position], entries: [Entry]) -> List<Sale?> {
  clear(positions, entries)
    .map(award => award.map(won => Sale { bid: won.winner.bid, price: won.price }))
}

// Sells the positions from the best down. An advertiser that wins one takes no part in the rest.
pub fn clear(positions: [Position], entries: [Entry]) -> List<Award?> {
  var awards = List<Award?>(), remaining = copy entries
  for position in positions {
    award = sell(position, remaining)
    if award is some(won) {
      remaining.retain(entry => entry.advertiser != won.winner.advertiser)
    }

    awards.push(award)
  }

  awards
}

fn sell(position: Position, entries: [Entry]) -> Award? {
  contenders = entries.filter(entry => entry.amount >= floor_for(entry, position))
  winner = try best(contenders)
  floor = floor_for(winner, position)
  rivals = contenders.filter(entry => entry.advertiser != winner.advertiser)
  rival = best(rivals) else return Award { winner, price: floor }
  Award { winner, price: max(floor, least_to_outrank(winner, rival)) }
}

pub fn floor_for(entry: Entry, position: Position) -> Money { entry.deal_floor else position.floor }

fn best(entries: [Entry]) -> Entry? {
  var leader = try entries.first()
  for entry in entries {
    if outranks(entry, leader) { leader = entry }
  }

  leader
}

fn outranks(a: Entry, b: Entry) -> Bool {
  if a.priority != b.priority { return a.priority > b.priority }
  if score(a) != score(b) { return score(a) > score(b) }
  wins_tie(a, b)
}

fn score(entry: Entry) -> Int { entry.amount * entry.quality }

fn wins_tie(a: Entry, b: Entry) -> Bool {
  if a.advertiser != b.advertiser { a.advertiser < b.advertiser } else { a.bid < b.bid }
}

// Returns the least that the winner could have bid and still come before the rival.
fn least_to_outrank(winner: Entry, rival: Entry) -> Money {
  require outranks(winner, rival)

  if winner.priority > rival.priority { return 0 }
  needed_score = if wins_tie(winner, rival) { score(rival) } else { score(rival) + 1 }
  needed_score.ceil_div(winner.quality)
}
