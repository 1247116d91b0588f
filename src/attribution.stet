// Attributes the change in revenue to rules. It goes from the old module's sales to the new ones by
// switching one rule at a time, and whatever changes at a step is put down to that step's rule. The
// next step goes from the bids as the old account cuts them to the bids as the new one does, and
// the last rounds the prices up.
import ./admission { Entry }
import ./auction { Position, Sale }
import ./billing { Multiple }
import ./clearing
import ./replay { Rule }

// A change is unexplained if the replay doesn't start at the old module's sales, or doesn't end at
// the new ones. That means that the two differ in a way that no Rule describes.
pub type Cause = rule(Rule) | budgets | billing | unexplained

pub const causes: List<Cause> =
  Rule.all.map(rule => Cause.rule(rule)) + [Cause.budgets, Cause.billing, Cause.unexplained]

// A position whose winner or price changed at one step.
pub data Change { position: Size, cause: Cause, before: Sale?, after: Sale? }

pub fn Change.amount(self) -> Int { paid(@after) - paid(@before) }

pub type Comparison {
  pub readonly old_sales: List<Sale?>,
  pub readonly new_sales: List<Sale?>,
  pub readonly changes: List<Change>,  // These are by position, and then by step.
}
  claim net_of(@changes) == takings(@new_sales) - takings(@old_sales)

spec fn price_of(sale: Sale?) -> Int {
  if sale is some(sold) { sold.price } else { 0 }
}

spec fn takings(sales: [Sale?]) -> Int { sales.sum(sale => price_of(sale)) }

spec fn net_of(changes: [Change]) -> Int {
  changes.sum(change => price_of(change.after) - price_of(change.before))
}

// Whether the change is a real difference between these two lists of sales.
spec fn is_between(change: Change, before: [Sale?], after: [Sale?]) -> Bool {
  change.position < before.size
    and change.position < after.size
    and change.before == before[change.position]
    and change.after == after[change.position]
    and change.before != change.after
}

// Whether the changes that have this cause are the differences between the two, each listed once.
spec fn lists(changes: [Change], cause: Cause, before: [Sale?], after: [Sale?]) -> Bool {
  opaque
  are_real = every change in changes {
    if change.cause == cause { is_between(change, before, after) }
  }

  are_real and every at in 0..before.size {
    changes.count(change => change.cause == cause and change.position == at)
      == if before.get(at) == after.get(at) { 0 } else { 1 }
  }
}

// Whether each of the first `count` rules is the cause of just the changes at its own step.
spec fn are_attributed(
  changes: [Change],
  count: Int,
  positions: [Position],
  entries: [Entry],
) -> Bool {
  every step, rule in Rule.all {
    if step < count {
      lists(
        changes,
        :rule(rule),
        replay.run(positions, entries, Rule.all[..step]),
        replay.run(positions, entries, Rule.all[..step + 1]),
      )
    }
  }
}

// `entries` are cut by the old account, and `new_entries` by the new one.
pub fn compare(
  positions: [Position],
  entries: [Entry],
  new_entries: [Entry],
  old_sales: [Sale?],
  round_to: Multiple?,
) -> Comparison {
  require old_sales.size == positions.size
  claim result.old_sales == old_sales
  claim result.new_sales
    == clearing.sales_of(billing.round_up(clearing.clear(positions, new_entries), round_to))

  // A rule gets just the changes that come of switching it, once those above it are switched.
  claim are_attributed(result.changes, Rule.all.size, positions, entries)

  // Budgets get just the changes that come of switching accounts, once every rule is new.
  claim lists(
    result.changes,
    :budgets,
    clearing.sales(positions, entries),
    clearing.sales(positions, new_entries),
  )

  // Billing gets just the changes that come of rounding up the new account's prices.
  claim lists(result.changes, :billing, clearing.sales(positions, new_entries), result.new_sales)

  // A change is unexplained just where the old module departs from the old rules.
  claim if entries.all_distinct(entry => entry.bid) {
    lists(result.changes, :unexplained, old_sales, replay.run(positions, entries, []))
  }

  var changes = List<Change>(), sales = replay.run(positions, entries, [])
  spec start = sales
  changes += differences(:unexplained, old_sales, sales)
  for step, rule in Rule.all {
    invariant sales == replay.run(positions, entries, Rule.all[..step])
    invariant lists(changes, :unexplained, old_sales, start)
    invariant every change in changes {
      if change.cause is :rule(earlier) { Int(earlier) < step }
    }

    invariant are_attributed(changes, step, positions, entries)

    switched = replay.run(positions, entries, Rule.all[..step + 1])
    proof causes_stay_apart(changes, differences(:rule(rule), sales, switched))
    changes += differences(:rule(rule), sales, switched)
    sales = switched
  }

  awards = clearing.clear(positions, entries)
  cleared = clearing.sales_of(awards)
  prove replay.are_all(Rule.all)
  proof causes_stay_apart(changes, differences(:unexplained, sales, cleared))
  changes += differences(:unexplained, sales, cleared)
  new_awards = if new_entries == entries { awards } else { clearing.clear(positions, new_entries) }
  unrounded = clearing.sales_of(new_awards)
  proof causes_stay_apart(changes, differences(:budgets, cleared, unrounded))
  changes += differences(:budgets, cleared, unrounded)
  prove are_attributed(changes, Rule.all.size, positions, entries)
  prove lists(changes, :budgets, cleared, unrounded)
  prove if entries.all_distinct(entry => entry.bid) {
    lists(changes, :unexplained, old_sales, start)
  }

  prove every change in changes { change.cause != :billing }
  new_sales = clearing.sales_of(billing.round_up(new_awards, round_to))
  proof causes_stay_apart(changes, differences(:billing, unrounded, new_sales))
  changes += differences(:billing, unrounded, new_sales)
  prove are_attributed(changes, Rule.all.size, positions, entries)
  spec unsorted = changes
  changes.sort_by(change => change.position)
  proof order_is_ignored(unsorted, changes)
  Comparison { old_sales, new_sales, changes }
}

// Adding changes of other causes leaves a cause's own as they were.
proof fn causes_stay_apart(first: [Change], second: [Change]) {
  claim every cause: Cause {
    every before: List<Sale?> {
      every after: List<Sale?> {
        if (lists(first, cause, before, after) and second.all(change => change.cause != cause))
            or (lists(second, cause, before, after)
              and first.all(change => change.cause != cause)) {
          lists(first + second, cause, before, after)
        }
      }
    }
  }
}

// So does sorting them.
proof fn order_is_ignored(changes: [Change], sorted: [Change]) {
  require is_permutation(changes, sorted)
  claim every cause: Cause {
    every before: List<Sale?> {
      every after: List<Sale?> {
        if lists(changes, cause, before, after) { lists(sorted, cause, before, after) }
      }
    }
  }
}

fn differences(cause: Cause, before: [Sale?], after: [Sale?]) -> List<Change> {
  require before.size == after.size
  claim net_of(result) == takings(after) - takings(before)
  claim lists(result, cause, before, after) and every change in result { change.cause == cause }

  var changes = List<Change>()
  for position in 0..before.size {
    invariant every change in changes { change.cause == cause and change.position < position }

    if before[position] != after[position] {
      changes.push(Change { position, cause, before: before[position], after: after[position] })
    }
  }

  changes
}

fn paid(sale: Sale?) -> Int { sale?.price else 0 }

pub data Tally { changes: Int = 0, gained: i128 = 0, lost: i128 = 0 }

pub fn Tally.net(self) -> i128 { @gained - @lost }

pub type Totals {
  pub readonly auctions: Int = 0,
  pub readonly old_revenue: i128 = 0,
  pub readonly new_revenue: i128 = 0,
  by_cause: Map<Cause, Tally> = Map(),
}
  // The changes by cause add up to exactly the new revenue less the old.
  claim @by_cause.values().sum(tally => tally.gained - tally.lost) == @new_revenue - @old_revenue

pub fn Totals.new() -> Totals { Totals {} }

pub fn Totals.tally(self, cause: Cause) -> Tally { @by_cause.get(cause) else Tally {} }

spec fn has_grown_by(changes: [Change], cause: Cause, before: Tally, after: Tally) -> Bool {
  own = changes.filter(change => change.cause == cause)
  after.changes == before.changes + own.size
    and after.gained
      == before.gained + own.sum(change => max(price_of(change.after) - price_of(change.before), 0))
    and after.lost
      == before.lost + own.sum(change => max(price_of(change.before) - price_of(change.after), 0))
}

pub fn Totals.add(edit self, comparison: Comparison) {
  claim @old_revenue == old @old_revenue + takings(comparison.old_sales)
  claim @new_revenue == old @new_revenue + takings(comparison.new_sales)
  claim @auctions == old @auctions + 1

  // Each change is tallied under its own cause, as a gain or as a loss.
  claim every cause: Cause {
    has_grown_by(comparison.changes, cause, (old self).tally(cause), @tally(cause))
  }

  @auctions += 1
  @old_revenue += revenue(comparison.old_sales)
  @new_revenue += revenue(comparison.new_sales)
  for at, change in comparison.changes {
    invariant @by_cause.values().sum(tally => tally.gained - tally.lost)
      == old @new_revenue - old @old_revenue + net_of(comparison.changes[..at])
    invariant every cause: Cause {
      has_grown_by(
        comparison.changes[..at],
        cause,
        (old self).tally(cause),
        @by_cause.get(cause) else Tally {},
      )
    }

    edit tally = @by_cause.get_or_insert(change.cause, Tally {})
    tally.changes += 1
    if change.amount() > 0 {
      tally.gained += change.amount()
    } else {
      tally.lost -= change.amount()
    }
  }
}

fn revenue(sales: [Sale?]) -> i128 {
  claim result == takings(sales)

  var total: i128 = 0
  for sale in sales { total += paid(sale) }
  total
}
