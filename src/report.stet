// The text that the commands print. Positions are numbered from 1.
import printf
import unicode
import ./accounts { Account }
import ./admission { Reason, Refusal }
import ./attribution { Cause, Change }
import ./auction { Auction, Money, Sale }
import ./clearing { Award }
import ./ledger { Ledger }
import ./probing { Engine, Finding, Probe }

pub fn awards(auction: Auction, outcome: [Award?], refusals: [Refusal]) -> Text {
  var text = ""
  for position, award in outcome {
    text.add(position_line(auction, position, describe_award(auction, position, award)))
  }

  for refusal in refusals {
    text.add(line("{auction.id}, bid {refusal.bid}: refused, {reason_name(refusal.reason)}"))
  }

  text
}

fn describe_award(auction: Auction, position: Int, award: Award?) -> Text {
  Award { winner, price } = award else return "empty"
  floor = clearing.floor_for(winner, auction.positions[position])
  offered = auction.bid(winner.bid)?.amount else panic("a winner is one of its auction's bids")
  cut = if winner.amount < offered { ", cut to {winner.amount}" } else { "" }
  "{auction.advertisers[winner.advertiser]} pays {price}"
    + " (bid {winner.bid} offered {offered}{cut}, floor {floor})"
}

fn reason_name(reason: Reason) -> Str {
  match reason {
    :screening(verdict) => verdict.name
    :no_budget => "no_budget"
  }
}

pub fn statement(account: Account) -> Text {
  var rows: List<List<Text>> = [["advertiser", "budget", "wins", "spent", "left"]]
  for name in account.balances.keys().sorted() {
    balance = account.balance(name)
    rows.push([
      name,
      limit(balance.budget),
      "{balance.wins}",
      "{balance.spent}",
      limit(balance.left()),
    ])
  }

  advertiser_table(rows)
    + "{account.auctions.with_noun("auction", "auctions")}: revenue {account.revenue}\n"
}

fn limit(amount: Money?) -> Text {
  if amount is some(money) { "{money}" } else { "-" }
}

// Widths are counted in characters, where `unicode.format_table` would count terminal columns.
fn advertiser_table(rows: [List<Text>]) -> Text {
  var widths = List.filled(rows[0].size, 0), text = ""
  for row in rows {
    for column, cell in row { widths[column] = max(widths[column], cell.char_count()) }
  }

  for row in rows {
    var cells = row[0].pad_end(widths[0])
    for column in 1..row.size { cells.add("  " + row[column].pad_start(widths[column])) }
    text.add(line(cells))
  }

  text
}

pub fn changes(auction: Auction, steps: [Change]) -> Text {
  steps.map(step => change(auction, step)).join("")
}

fn change(auction: Auction, step: Change) -> Text {
  from_to = "{describe_sale(step.before)} -> {describe_sale(step.after)}"
  position_line(
    auction,
    step.position,
    "{cause_name(step.cause)} {signed(step.amount())} ({from_to})",
  )
}

fn describe_sale(sale: Sale?) -> Text {
  if sale is some(sold) { "bid {sold.bid} at {sold.price}" } else { "empty" }
}

pub fn comparison_totals(
  totals: attribution.Totals,
  old_ledger: Ledger,
  new_ledger: Ledger,
  has_billing: Bool,
) -> Text {
  var text = cause_table(totals, old_ledger is :budgeted(_), has_billing)
  if old_ledger is :budgeted(old_account) and new_ledger is :budgeted(new_account) {
    text.add(spending_table(old_account, new_account))
  }

  text + revenue_change(totals)
}

fn cause_table(totals: attribution.Totals, has_budgets: Bool, has_billing: Bool) -> Text {
  var rows: List<List<Text>> = [["cause", "changes", "gained", "lost", "net"]]
  for cause in attribution.causes {
    if cause == :budgets and not has_budgets { continue }
    if cause == :billing and not has_billing { continue }
    tally = totals.tally(cause)
    rows.push([
      cause_name(cause),
      "{tally.changes}",
      "{tally.gained}",
      "{tally.lost}",
      signed(tally.net()),
    ])
  }

  unicode.format_table(rows, [:left, :right, :right, :right, :right])
}

fn spending_table(old_account: Account, new_account: Account) -> Text {
  names = Set.of(old_account.balances.keys() + new_account.balances.keys())
  var rows: List<List<Text>> = [["advertiser", "budget", "old", "new", "change"]]
  for name in names.keys().sorted() {
    before = old_account.balance(name)
    after = new_account.balance(name)
    rows.push([
      name,
      limit(before.budget),
      "{before.spent}",
      "{after.spent}",
      signed(after.spent - before.spent),
    ])
  }

  advertiser_table(rows)
}

fn revenue_change(totals: attribution.Totals) -> Text {
  "{totals.auctions.with_noun("auction", "auctions")}: old revenue {totals.old_revenue},"
    + " new revenue {totals.new_revenue}, change {signed(totals.new_revenue - totals.old_revenue)}\n"
}

fn cause_name(cause: Cause) -> Str {
  match cause {
    :rule(rule) => rule.name
    :budgets => "budgets"
    :billing => "billing"
    :unexplained => "unexplained"
  }
}

fn signed(amount: i128) -> Text {
  if amount > 0 { "+{amount}" } else { "{amount}" }
}

pub fn probe(auction: Auction, engine: Engine, result: Probe) -> Text {
  Probe { position, price, below, at, above } = result
  outcomes = "{price - 1} {below.name}, {price} {at.name}, {price + 1} {above.name}"
  position_line(
    auction,
    position,
    "{engine.label} price {price} is {result.finding().name} ({outcomes})",
  )
}

pub fn probe_totals(totals: probing.Totals) -> Text {
  var rows = List<List<Text>>()
  rows.push(["prices"] + Finding.all.map(finding => "{finding.name}"))
  for engine in Engine.all {
    rows.push(["{engine.label}"] + Finding.all.map(finding => "{totals.count(engine, finding)}"))
  }

  unicode.format_table(rows, [:left, :right, :right, :right, :right])
}

fn position_line(auction: Auction, position: Int, text: Str) -> Text {
  line("{auction.id}, position {position + 1}: {text}")
}

// Names come from the input, so one mustn't be able to start a line of its own.
fn line(text: Str) -> Text { printf.replace_control_chars(text) + "\n" }
