// Attributes the change in revenue to rules. It goes from the old module's sales to the new ones by
// switching one rule at a time, and whatever changes at a step is put down to that step's rule.
import ./admission { Entry }
import ./auction { Position, Sale }
import ./clearing
import ./replay { Rule }

// A change is unexplained if the replay doesn't start at the old module's sales, or doesn't end at
// the new ones. That means that the two differ in a way that no Rule describes.
pub type Cause = rule(Rule) | unexplained

pub const causes: List<Cause> = Rule.all.map(rule => Cause.rule(rule)) + [Cause.unexplained]

// A position whose winner or price changed at one step.
pub data Change { position: Size, cause: Cause, before: Sale?, after: Sale? }

pub fn Change.amount(self) -> Int { paid(@after) - paid(@before) }

pub type Comparison {
  pub readonly old_sales: List<Sale?>,
  pub readonly new_sales: List<Sale?>,
  pub readonly changes: List<Change>,  // These are by position, and then by step.
}
  claim net_of(@changes) == takings(@new_sales) - takings(@old_sales)

spec fn price_of(sale: Sale?) -> Int {
  if sale is some(sold) { sold.price } else { 0 }
}

spec fn takings(sales: [Sale?]) -> Int { sales.sum(sale => price_of(sale)) }

spec fn net_of(changes: [Change]) -> Int {
  changes.sum(change => price_of(change.after) - price_of(change.before))
}

pub fn compare(positions: [Position], entries: [Entry], old_sales: [Sale?]) -> Comparison {
  require old_sales.size == positions.size
  claim result.old_sales == old_sales and result.new_sales == clearing.sales(positions, entries)

  var changes = List<Change>(), sales = replay.run(positions, entries, [])
  changes += differences(:unexplained, old_sales, sales)
  for step, rule in Rule.all {
    switched = replay.run(positions, entries, Rule.all[..step + 1])
    changes += differences(:rule(rule), sales, switched)
    sales = switched
  }

  new_sales = clearing.sales(positions, entries)
  changes += differences(:unexplained, sales, new_sales)
  changes.sort_by(change => change.position)
  Comparison { old_sales, new_sales, changes }
}

fn differences(cause: Cause, before: [Sale?], after: [Sale?]) -> List<Change> {
  require before.size == after.size
  claim net_of(result) == takings(after) - takings(before)

  var changes = List<Change>()
  for position in 0..before.size {
    if before[position] != after[position] {
      changes.push(Change { position, cause, before: before[position], after: after[position] })
    }
  }

  changes
}

fn paid(sale: Sale?) -> Int { sale?.price else 0 }

pub data Tally { changes: Int = 0, gained: i128 = 0, lost: i128 = 0 }

pub fn Tally.net(self) -> i128 { @gained - @lost }

pub type Totals {
  pub readonly auctions: Int = 0,
  pub readonly old_revenue: i128 = 0,
  pub readonly new_revenue: i128 = 0,
  by_cause: Map<Cause, Tally> = Map(),
}
  // The changes by cause add up to exactly the new revenue less the old.
  claim @by_cause.values().sum(tally => tally.gained - tally.lost) == @new_revenue - @old_revenue

pub fn Totals.new() -> Totals { Totals {} }

pub fn Totals.tally(self, cause: Cause) -> Tally { @by_cause.get(cause) else Tally {} }

pub fn Totals.add(edit self, comparison: Comparison) {
  claim @old_revenue == old @old_revenue + takings(comparison.old_sales)
  claim @new_revenue == old @new_revenue + takings(comparison.new_sales)

  @auctions += 1
  @old_revenue += revenue(comparison.old_sales)
  @new_revenue += revenue(comparison.new_sales)
  for at, change in comparison.changes {
    invariant @by_cause.values().sum(tally => tally.gained - tally.lost)
      == old @new_revenue - old @old_revenue + net_of(comparison.changes[..at])

    edit tally = @by_cause.get_or_insert(change.cause, Tally {})
    tally.changes += 1
    if change.amount() > 0 {
      tally.gained += change.amount()
    } else {
      tally.lost -= change.amount()
    }
  }
}

fn revenue(sales: [Sale?]) -> i128 {
  claim result == takings(sales)

  var total: i128 = 0
  for sale in sales { total += paid(sale) }
  total
}
