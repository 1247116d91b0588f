// Runs the commands.
import cli
import io
import json
import ./admission
import ./attribution
import ./auction { has_no_repeats }
import ./billing { Multiple }
import ./clearing
import ./command_line { Batch, Command, RunOptions }
import ./failure { Failure }
import ./input
import ./made_up
import ./old_module { OldModule }
import ./probing { Engine, Finding }
import ./report

// What guarantees.stet supposes of its input is true of every auction that a command runs.
claim before admission.screen(auction) { has_no_repeats(auction) }
claim before clearing.clear(_, entries) { entries.all_distinct(entry => entry.bid) }

fn main() -> u8 {
  command = cli.read<Command>("clearing", reject_repeats: true) catch e { return cli.report(e) }
  run(command) catch failure {
    return io.report(failure.exit.code, "clearing: {failure.message}")
  }

  0
}

fn run(command: Command) {
  match command {
    :generate(batch) => generate(batch)
    :clear(options, billing_options) => clear(options, billing_options.round_to)
    :compare(options, billing_options) => compare(options, billing_options.round_to)
    :probe(options) => probe(options)
  }
}

fn generate(batch: Batch) {
  for number in 1..=batch.count {
    print(json.encode(made_up.auction(batch.seed, number)) + "\n")
  }
}

fn clear(options: RunOptions, round_to: Multiple?) {
  has_budgets = options.budgets is not none
  has_statement = has_budgets or options.totals
  var account = input.opening_account(options.budgets)
  input.each_auction(options, auction => {
    var screened = admission.screen(auction)
    if has_budgets {
      screened.entries = account.cut_entries(auction, screened.entries)
      screened.refusals = account.refusals(auction, screened.refusals)
    }

    awards = billing.round_up(clearing.clear(auction.positions, screened.entries), round_to)
    if has_statement { account.charge(auction, clearing.sales_of(awards)) }
    if not options.totals { print(report.awards(auction, awards, screened.refusals)) }
  })

  if has_statement { print(report.statement(account)) }
}

fn compare(options: RunOptions, round_to: Multiple?) {
  has_budgets = options.budgets is not none
  var old_account = input.opening_account(options.budgets), new_account = copy old_account
  var totals = attribution.Totals.new()
  input.each_auction(options, auction => {
    entries = admission.screen(auction).entries
    comparison = attribution.compare(
      auction.positions,
      old_account.cut_entries(auction, entries),
      new_account.cut_entries(auction, entries),
      if has_budgets { OldModule.run(old_account.cut(auction)) } else { OldModule.run(auction) },
      round_to,
    )

    if has_budgets {
      old_account.charge(auction, comparison.old_sales)
      new_account.charge(auction, comparison.new_sales)
    }

    totals.add(comparison)
    if not options.totals {
      print(comparison.changes.map(change => report.change(auction, change)).join(""))
    }
  })

  print(report.cause_table(totals, has_budgets, round_to is not none))
  if has_budgets { print(report.spending_table(old_account, new_account)) }
  print(report.revenue_change(totals))
  if totals.tally(:unexplained).changes > 0 {
    fail Failure { exit: :check_failed, message: "no rule explains some of the changes" }
  }
}

fn probe(options: RunOptions) {
  has_budgets = options.budgets is not none
  var by_engine = List.filled(Engine.all.size, input.opening_account(options.budgets))
  var totals = probing.Totals.new()
  input.each_auction(options, auction => {
    var text = ""
    for engine in Engine.all {
      edit account = by_engine[Int(engine)]
      probed = if has_budgets {
        probing.probe(engine, account.cut(auction))
      } else {
        probing.probe(engine, auction)
      }

      if has_budgets { account.charge(auction, probed.sales) }
      for result in probed.probes {
        totals.add(engine, result.finding())
        if not options.totals { text.add(report.probe(auction, engine, result)) }
      }
    }

    print(text)
  })

  print(report.probe_totals(totals))
  if Finding.all.any(finding => finding != :exact and totals.count(:new_rules, finding) > 0) {
    fail Failure {
      exit: :check_failed,
      message: "a new price isn't the least that holds its position",
    }
  }
}

fn print(text: Str) {
  io.with_stdout(add => add(text)) catch e {
    fail Failure { exit: :output_lost, message: "the output is incomplete: {e}" }
  }
}
