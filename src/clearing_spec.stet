// What a right outcome is, in terms that only claims use. None of it calls the code that it judges.
// `earlier` is always the awards of the positions above the one in question.
import ./admission { Entry }
import ./auction { Position }
import ./clearing { Award }

pub spec fn floor_of(entry: Entry, position: Position) -> Int {
  if entry.deal_floor is some(floor) { floor } else { position.floor }
}

// Whether `entry` would come before `other` if it offered `amount`.
pub spec fn beats(entry: Entry, amount: Int, other: Entry) -> Bool {
  ours = amount * entry.quality
  theirs = other.amount * other.quality
  has_tie = entry.advertiser < other.advertiser
    or (entry.advertiser == other.advertiser and entry.bid < other.bid)
  entry.priority > other.priority
    or (entry.priority == other.priority and (ours > theirs or (ours == theirs and has_tie)))
}

pub spec fn is_unplaced(advertiser: Int, earlier: [Award?]) -> Bool {
  every award in earlier {
    if award is some(won) { won.winner.advertiser != advertiser }
  }
}

pub spec fn contends(entry: Entry, position: Position, earlier: [Award?]) -> Bool {
  entry.amount >= floor_of(entry, position) and is_unplaced(entry.advertiser, earlier)
}

// Whether an offer of `amount` would meet the floor and beat every other advertiser that contends.
pub spec fn is_enough(
  winner: Entry,
  amount: Int,
  position: Position,
  entries: [Entry],
  earlier: [Award?],
) -> Bool {
  amount >= floor_of(winner, position) and every rival in entries {
    if rival.advertiser != winner.advertiser and contends(rival, position, earlier) {
      beats(winner, amount, rival)
    }
  }
}

pub spec fn is_best(
  winner: Entry,
  position: Position,
  entries: [Entry],
  earlier: [Award?],
) -> Bool {
  entries.has(winner) and contends(winner, position, earlier) and every other in entries {
    if contends(other, position, earlier) { not beats(other, other.amount, winner) }
  }
}

pub spec fn is_right(
  award: Award?,
  position: Position,
  entries: [Entry],
  earlier: [Award?],
) -> Bool {
  if award is some(won) {
    is_best(won.winner, position, entries, earlier)
      and is_enough(won.winner, won.price, position, entries, earlier)
      and not is_enough(won.winner, won.price - 1, position, entries, earlier)
  } else {
    every entry in entries { not contends(entry, position, earlier) }
  }
}

pub spec fn is_outcome(awards: [Award?], positions: [Position], entries: [Entry]) -> Bool {
  awards.size == positions.size
    and every at in 0..awards.size { is_right(awards[at], positions[at], entries, awards[..at]) }
}
