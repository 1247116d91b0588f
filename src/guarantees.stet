// Rules that compare two runs of ranking and pricing. Nothing here is built into the program.
import ./admission { Entry }
import ./auction { Money, Position }
import ./clearing { Award, clear }
import ./clearing_spec { is_outcome, is_right }

// Whether no two different entries share a bid. This asks less than `all_distinct`, which the other
// modules use, since it lets one entry be listed twice. The rules here need no more, and no more
// follows from `admission.are_entries`, which is all that auction_guarantees.stet knows of entries.
pub spec fn has_no_clashing_ids(entries: [Entry]) -> Bool {
  claim if entries.all_distinct(entry => entry.bid) { result }

  every a in entries {
    every b in entries {
      if a.bid == b.bid { a == b }
    }
  }
}

pub spec fn has_won(entry: Entry, awards: [Award?]) -> Bool {
  any award in awards { award?.winner == entry }
}

// The order of the bids changes no winner and no price.
pub proof fn order_of_entries_is_ignored(
  positions: [Position],
  entries: [Entry],
  shuffled: [Entry],
) {
  require has_no_clashing_ids(entries)
  require every entry in entries { shuffled.has(entry) }
  require every entry in shuffled { entries.has(entry) }
  claim clear(positions, entries) == clear(positions, shuffled)

  first = clear(positions, entries)
  second = clear(positions, shuffled)
  same_winners(positions, entries, first, shuffled, second, positions.size)
  prove every at in 0..positions.size { first[at] == second[at] } by {
    same_unplaced(first, second, at)
  }
}

// Withdrawing any of an advertiser's losing bids leaves it the same position at the same price.
pub proof fn own_losing_bids_are_ignored(
  positions: [Position],
  entries: [Entry],
  kept: [Entry],
  advertiser: Size,
  at: Size,
) {
  require has_no_clashing_ids(entries), at < positions.size
  require every entry in kept { entries.has(entry) }
  require every entry in entries {
    kept.has(entry)
      or (entry.advertiser == advertiser and not has_won(entry, clear(positions, entries)))
  }

  claim clear(positions, kept)[at]?.winner == clear(positions, entries)[at]?.winner
  claim if clear(positions, entries)[at] is some(won) and won.winner.advertiser == advertiser {
    clear(positions, kept)[at] == won
  }

  // The winners are the same, so the advertiser faces the same rivals in both runs.
  first = clear(positions, entries)
  second = clear(positions, kept)
  same_winners(positions, entries, first, kept, second, positions.size)
  same_unplaced(first, second, at)
}

// What a probe tries for three amounts holds for them all. Suppose that a winner's advertiser had
// made only that bid, for another amount. It would get this position or a better one if the amount
// is at least the price, and not otherwise.
pub proof fn price_is_the_least_that_holds(
  positions: [Position],
  entries: [Entry],
  at: Size,
  won: Award,
  rebid: Entry,
  changed: [Entry],
) {
  require has_no_clashing_ids(entries), at < positions.size, clear(positions, entries)[at] == won
  require rebid == Entry { ..won.winner, amount: rebid.amount }, changed.has(rebid)
  require every entry in changed {
    entry == rebid or (entries.has(entry) and entry.advertiser != rebid.advertiser)
  }

  require every entry in entries { entry.advertiser == rebid.advertiser or changed.has(entry) }
  claim has_won(rebid, clear(positions, changed)[..at + 1]) == (rebid.amount >= won.price)

  first = clear(positions, entries)
  second = clear(positions, changed)
  winner = won.winner
  prove is_right(first[at], positions[at], entries, first[..at])

  // The two runs agree until the changed bid wins, or its old position comes up.
  turn = second[..at].find_where(award => award?.winner == rebid) else at

  same_winners(positions, entries, first, changed, second, turn)
  same_unplaced(first, second, turn)
  prove is_right(first[turn], positions[turn], entries, first[..turn])
  prove is_right(second[turn], positions[turn], changed, second[..turn])
  prove clearing_spec.is_unplaced(winner.advertiser, first[..turn])
  if turn < at {
    // Only a larger amount can win a better position.
    prove second[turn]?.winner == rebid
    prove rebid.amount > winner.amount
  } else {
    prove (second[at]?.winner == rebid)
      == clearing_spec.is_enough(winner, rebid.amount, positions[at], entries, first[..at])
  }
}

// Two runs agree on their first `count` winners if each had the other's winners to choose from.
proof fn same_winners(
  positions: [Position],
  entries: [Entry],
  awards: [Award?],
  other_entries: [Entry],
  other_awards: [Award?],
  count: Int,
) {
  require is_outcome(awards, positions, entries), is_outcome(other_awards, positions, other_entries)
  require has_no_clashing_ids(entries), 0 <= count <= positions.size
  require every at in 0..count {
    if awards[at] is some(won) { other_entries.has(won.winner) }
  }

  require every at in 0..count {
    if other_awards[at] is some(won) { entries.has(won.winner) }
  }

  claim every at in 0..count { awards[at]?.winner == other_awards[at]?.winner }
  decreases count

  if count > 0 {
    last = count - 1
    same_winners(positions, entries, awards, other_entries, other_awards, last)

    // Both winners contend in both runs, so neither beats the other, and they're the same bid.
    prove awards[last]?.winner == other_awards[last]?.winner
  }
}

proof fn same_unplaced(awards: [Award?], other_awards: [Award?], count: Int) {
  require 0 <= count <= awards.size, count <= other_awards.size
  require every at in 0..count { awards[at]?.winner == other_awards[at]?.winner }
  claim every advertiser: Size {
    clearing_spec.is_unplaced(advertiser, awards[..count])
      == clearing_spec.is_unplaced(advertiser, other_awards[..count])
  }
}
