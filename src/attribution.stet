// Attributes the change in revenue to rules. It goes from the old module's sales to the new ones by
// switching one rule at a time, and whatever changes at a step is put down to that step's rule. The
// next step goes from the bids as the old account cuts them to the bids as the new one does, and
// the last rounds the prices up.
import ./admission { Entry }
import ./auction { Position, Sale }
import ./billing { Multiple }
import ./clearing
import ./replay { Rule }

// A change is unexplained if the replay doesn't start at the old module's sales, or doesn't end at
// the new ones. That means that the two differ in a way that no Rule describes.
pub type Cause = rule(Rule) | budgets | billing | unexplained

pub const causes: List<Cause> =
  Rule.all.map(rule => Cause.rule(rule)) + [Cause.budgets, Cause.billing, Cause.unexplained]

// A position whose winner or price changed at one step.
pub data Change { position: Size, cause: Cause, before: Sale?, after: Sale? }

pub fn Change.amount(self) -> Int { paid(@after) - paid(@before) }

// While `compare` builds this a step at a time, the new sales are those of its latest step.
pub type Comparison {
  pub readonly old_sales: List<Sale?>,
  pub readonly new_sales: List<Sale?>,
  pub readonly changes: List<Change>,  // These are by position, and then by step.
}
  claim net_of(@changes) == takings(@new_sales) - takings(@old_sales)

spec fn price_of(sale: Sale?) -> Int {
  if sale is some(sold) { sold.price } else { 0 }
}

spec fn takings(sales: [Sale?]) -> Int { sales.sum(sale => price_of(sale)) }

spec fn net_of(changes: [Change]) -> Int {
  changes.sum(change => price_of(change.after) - price_of(change.before))
}

// Whether the change is a real difference between these two lists of sales.
spec fn is_between(change: Change, before: [Sale?], after: [Sale?]) -> Bool {
  change.position < before.size
    and change.position < after.size
    and change.before == before[change.position]
    and change.after == after[change.position]
    and change.before != change.after
}

// Whether the changes that have this cause are the differences between the two, each listed once.
spec fn lists(changes: [Change], cause: Cause, before: [Sale?], after: [Sale?]) -> Bool {
  opaque
  are_real = every change in changes {
    if change.cause == cause { is_between(change, before, after) }
  }

  are_real and every at in 0..before.size {
    changes.count(change => change.cause == cause and change.position == at)
      == if before.get(at) == after.get(at) { 0 } else { 1 }
  }
}

// Whether the later list still has the cause's changes as the earlier one did.
spec fn keeps(earlier: [Change], later: [Change], cause: Cause) -> Bool {
  every before: List<Sale?> {
    every after: List<Sale?> {
      if lists(earlier, cause, before, after) { lists(later, cause, before, after) }
    }
  }
}

// Whether each of the first `count` rules is the cause of just the changes at its own step.
spec fn are_attributed(
  changes: [Change],
  count: Int,
  positions: [Position],
  entries: [Entry],
) -> Bool {
  every step, rule in Rule.all {
    if step < count {
      lists(
        changes,
        :rule(rule),
        replay.run(positions, entries, Rule.all[..step]),
        replay.run(positions, entries, Rule.all[..step + 1]),
      )
    }
  }
}

// `old_entries` are the bids as the old account cuts them, and `new_entries` as the new one does.
pub fn compare(
  positions: [Position],
  old_entries: [Entry],
  new_entries: [Entry],
  old_sales: [Sale?],
  round_to: Multiple?,
) -> Comparison {
  require old_sales.size == positions.size
  claim result.old_sales == old_sales
  claim result.new_sales
    == clearing.sales_of(billing.round_up(clearing.clear(positions, new_entries), round_to))

  // A rule gets just the changes that come of switching it, once those above it are switched.
  claim are_attributed(result.changes, Rule.all.size, positions, old_entries)

  // Budgets get just the changes that come of switching accounts, once every rule is new.
  claim lists(
    result.changes,
    :budgets,
    clearing.sales(positions, old_entries),
    clearing.sales(positions, new_entries),
  )

  // Billing gets just the changes that come of rounding up the new account's prices.
  claim lists(result.changes, :billing, clearing.sales(positions, new_entries), result.new_sales)

  // A change is unexplained just where the old module departs from the old rules.
  claim if old_entries.all_distinct(entry => entry.bid) {
    lists(result.changes, :unexplained, old_sales, replay.run(positions, old_entries, []))
  }

  var comparison = Comparison { old_sales, new_sales: old_sales, changes: [] }
  comparison.step(:unexplained, replay.run(positions, old_entries, []))
  comparison.switch_rules(positions, old_entries)
  var awards = clearing.clear(positions, old_entries)
  comparison.step(:unexplained, clearing.sales_of(awards))

  // This saves clearing the same bids twice, which every auction would do if there were no budgets.
  if new_entries != old_entries { awards = clearing.clear(positions, new_entries) }
  comparison.step(:budgets, clearing.sales_of(awards))
  comparison.step(:billing, clearing.sales_of(billing.round_up(awards, round_to)))
  comparison.sort_by_position()
  comparison
}

// Goes from the replay with every rule old to the replay with every rule new.
fn Comparison.switch_rules(edit self, positions: [Position], entries: [Entry]) {
  proved require @new_sales == replay.run(positions, entries, [])
  proved require every change in @changes { change.cause == :unexplained }
  claim @old_sales == old @old_sales
  claim @new_sales == replay.run(positions, entries, Rule.all)
  claim are_attributed(@changes, Rule.all.size, positions, entries)
  claim keeps(old @changes, @changes, :unexplained)
  claim every change in @changes { change.cause is :unexplained | :rule(_) }

  for switched, rule in Rule.all {
    invariant @new_sales == replay.run(positions, entries, Rule.all[..switched])
    invariant every change in @changes {
      change.cause == :unexplained or (change.cause is :rule(earlier) and Int(earlier) < switched)
    }

    // The rules that are already switched keep their changes, since each step has a new cause.
    invariant are_attributed(@changes, switched, positions, entries)

    @step(:rule(rule), replay.run(positions, entries, Rule.all[..switched + 1]))
  }
}

// Moves on to the next sales, and puts whatever that changes down to the cause.
fn Comparison.step(edit self, cause: Cause, take sales: List<Sale?>) {
  require sales.size == @new_sales.size
  claim @old_sales == old @old_sales and @new_sales == sales
  claim every change in @changes { change.cause == cause or (old @changes).has(change) }

  // The first step for a cause gives all of its changes.
  claim if (old @changes).all(change => change.cause != cause) {
    lists(@changes, cause, old @new_sales, sales)
  }

  claim every other: Cause {
    if other != cause or sales == old @new_sales { keeps(old @changes, @changes, other) }
  }

  added = differences(cause, @new_sales, sales)
  @changes += added
  @new_sales = sales
}

// The sort is stable, so a position's changes stay in the order of their steps.
fn Comparison.sort_by_position(edit self) {
  claim @old_sales == old @old_sales and @new_sales == old @new_sales
  claim every cause: Cause { keeps(old @changes, @changes, cause) }

  @changes.sort_by(change => change.position)
}

fn differences(cause: Cause, before: [Sale?], after: [Sale?]) -> List<Change> {
  require before.size == after.size
  claim net_of(result) == takings(after) - takings(before)
  claim lists(result, cause, before, after) and every change in result { change.cause == cause }

  var changes = List<Change>()
  for position in 0..before.size {
    invariant every change in changes { change.cause == cause and change.position < position }

    if before[position] != after[position] {
      changes.push(Change { position, cause, before: before[position], after: after[position] })
    }
  }

  changes
}

fn paid(sale: Sale?) -> Int { sale?.price else 0 }

pub data Tally { changes: Int = 0, gained: i128 = 0, lost: i128 = 0 }

pub fn Tally.net(self) -> i128 { @gained - @lost }

pub type Totals {
  pub readonly auctions: Int = 0,
  pub readonly old_revenue: i128 = 0,
  pub readonly new_revenue: i128 = 0,
  by_cause: Map<Cause, Tally> = Map(),
}
  // The changes by cause add up to exactly the new revenue less the old.
  claim @by_cause.values().sum(tally => tally.gained - tally.lost) == @new_revenue - @old_revenue

pub fn Totals.new() -> Totals { Totals {} }

pub fn Totals.tally(self, cause: Cause) -> Tally { @by_cause.get(cause) else Tally {} }

spec fn has_grown_by(changes: [Change], cause: Cause, before: Tally, after: Tally) -> Bool {
  own = changes.filter(change => change.cause == cause)
  after.changes == before.changes + own.size
    and after.gained
      == before.gained + own.sum(change => max(price_of(change.after) - price_of(change.before), 0))
    and after.lost
      == before.lost + own.sum(change => max(price_of(change.before) - price_of(change.after), 0))
}

pub fn Totals.add(edit self, comparison: Comparison) {
  claim @old_revenue == old @old_revenue + takings(comparison.old_sales)
  claim @new_revenue == old @new_revenue + takings(comparison.new_sales)
  claim @auctions == old @auctions + 1

  // Each change is tallied under its own cause, as a gain or as a loss.
  claim every cause: Cause {
    has_grown_by(comparison.changes, cause, (old self).tally(cause), @tally(cause))
  }

  @auctions += 1
  @old_revenue += revenue(comparison.old_sales)
  @new_revenue += revenue(comparison.new_sales)
  for at, change in comparison.changes {
    invariant @by_cause.values().sum(tally => tally.gained - tally.lost)
      == old @new_revenue - old @old_revenue + net_of(comparison.changes[..at])
    invariant every cause: Cause {
      has_grown_by(
        comparison.changes[..at],
        cause,
        (old self).tally(cause),
        @by_cause.get(cause) else Tally {},
      )
    }

    edit tally = @by_cause.get_or_insert(change.cause, Tally {})
    tally.changes += 1
    if change.amount() > 0 {
      tally.gained += change.amount()
    } else {
      tally.lost -= change.amount()
    }
  }
}

fn revenue(sales: [Sale?]) -> i128 {
  claim result == takings(sales)

  var total: i128 = 0
  for sale in sales { total += paid(sale) }
  total
}
